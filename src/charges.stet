// Charges a rider's journeys in order, each up to what the daily and weekly caps still allow.
import json { Json }
import ./accounts { SettledJourney }
import ./calendar { Day }
import ./journeys { Journey }
import ./tariff { Cap, Cents, Tariff }

// What a journey costs the rider, and why that's less than its fare.
pub data Charge is Json {
  journey: Journey,
  capped_by: Cap?,
  cap_discount: Cents,
  waived: Cents,  // owed, but found out too late to collect
  charged: Cents,
}

pub fn Charge.settled(self) -> SettledJourney {
  SettledJourney { taps: @journey.taps, charged: @charged }
}

// The claims' own statement of which journeys a cap covers. Keep it apart from `period_of`.
pub spec fn counts_toward(tariff: Tariff, cap: Cap, period: Day, journey: Journey) -> Bool {
  start = journey.taps[0].at
  (journey.outcome is :complete or tariff.rules.penalty.is_capped)
    and (if cap.zones is some(zones) {
      zones.first <= journey.zones.first and journey.zones.last <= zones.last
    } else {
      true
    })
    and period
      == if cap.period is :daily {
        tariff.calendar.day_of(start)
      } else {
        tariff.calendar.week_of(start)
      }
}

pub spec fn paid_toward(tariff: Tariff, cap: Cap, period: Day, charges: [Charge]) -> Int {
  charges.sum(charge => if counts_toward(tariff, cap, period, charge.journey) {
    charge.charged
  } else {
    0
  })
}

pub spec fn keeps_caps(tariff: Tariff, charges: [Charge]) -> Bool {
  every cap in tariff.rules.caps {
    every period: Day { paid_toward(tariff, cap, period, charges) <= cap.cents }
  }
}

// A fare is cut only by a cap that applies to it, and only to what that cap has left.
pub spec fn has_just_discount(tariff: Tariff, earlier: [Charge], next: Charge) -> Bool {
  cap = next.capped_by else return next.cap_discount == 0
  period = period_of(tariff, cap, next.journey) else return false
  tariff.rules.caps.has(cap)
    and paid_toward(tariff, cap, period, earlier) + next.charged + next.waived == cap.cents
}

// What a rider has paid toward one cap, for each day or week.
type Meter { cap: Cap, paid: Map<Day, Cents> }

fn Meter.paid_in(self, period: Day) -> Cents { @paid.get(period) else 0 }

// Returns the day or week in which the journey counts toward the cap, or none if it doesn't count.
fn period_of(tariff: Tariff, cap: Cap, journey: Journey) -> Day? {
  claim every period: Day {
    (result == period) == counts_toward(tariff, cap, period, journey)
  }

  if journey.outcome is not :complete and not tariff.rules.penalty.is_capped { return none }
  if cap.zones is some(zones) and not zones.contains(journey.zones) { return none }
  match cap.period {
    :daily => tariff.calendar.day_of(journey.start())
    :weekly => tariff.calendar.week_of(journey.start())
  }
}

spec fn Meter.has_room(self, tariff: Tariff, journey: Journey, cents: Int) -> Bool {
  every period: Day {
    if counts_toward(tariff, @cap, period, journey) { @paid_in(period) + cents <= @cap.cents }
  }
}

spec fn Meter.is_filled_by(self, tariff: Tariff, journey: Journey, cents: Int) -> Bool {
  period_of(tariff, @cap, journey) is some(period) and @paid_in(period) + cents == @cap.cents
}

// Returns as much of the fare as the caps allow, and the tightest cap if that's not all of it.
fn capped_fare(tariff: Tariff, meters: [Meter], journey: Journey) -> (Cents, Cap?) {
  claim result.0 <= journey.fare
  claim every meter in meters { meter.has_room(tariff, journey, result.0) }
  claim if result.1 is some(cap) {
    any meter in meters {
      meter.cap == cap and meter.is_filled_by(tariff, journey, result.0)
    }
  } else {
    result.0 == journey.fare
  }

  var allowed = journey.fare
  var capped_by: Cap? = none
  for meter in meters {
    period = period_of(tariff, meter.cap, journey) else continue
    room = meter.cap.cents - meter.paid_in(period)
    if room < allowed {
      allowed = room
      capped_by = meter.cap
    }
  }

  (allowed, capped_by)
}

spec fn Meter.tracks(self, tariff: Tariff, charges: [Charge]) -> Bool {
  every period: Day {
    @paid_in(period) == paid_toward(tariff, @cap, period, charges) <= @cap.cents
  }
}

fn Meter.record(edit self, tariff: Tariff, charge: Charge) {
  claim @cap == old @cap
  claim every period: Day {
    counts = counts_toward(tariff, @cap, period, charge.journey)
    @paid_in(period) == (old self).paid_in(period) + if counts { charge.charged } else { 0 }
  }

  period = period_of(tariff, @cap, charge.journey) else return
  @paid[period] = @paid_in(period) + charge.charged
}

fn add_charge(
  tariff: Tariff,
  edit meters: List<Meter>,
  edit charges: List<Charge>,
  take next: Charge,
) {
  proved require every meter in meters {
    meter.tracks(tariff, charges) and meter.has_room(tariff, next.journey, next.charged)
  }

  claim charges == old charges + [old next]
  claim meters.size == (old meters).size
  claim every i in 0..meters.size {
    meters[i].cap == (old meters)[i].cap and meters[i].tracks(tariff, charges)
  }

  for i in 0..meters.size { meters[i].record(tariff, next) }

  charges.push(next)
}

// The limits under which nothing is waived.
pub fn full_fares(journeys: [Journey]) -> List<Cents> { journeys.map(journey => journey.fare) }

// Each journey has a limit, above which its fare is waived. What's waived counts toward no cap.
pub fn charge(tariff: Tariff, journeys: [Journey], limits: [Cents]) -> List<Charge> {
  require limits.size == journeys.size

  claim keeps_caps(tariff, result)
  claim result.map(each => each.journey) == journeys
  claim every each in result {
    each.charged + each.waived + each.cap_discount == each.journey.fare
  }

  claim every i in 0..result.size { has_just_discount(tariff, result[..i], result[i]) }
  claim every i in 0..result.size {
    result[i].charged == min(result[i].charged + result[i].waived, limits[i])
  }

  claim result.sum(each => each.charged) <= limits.sum()

  var meters = tariff.rules.caps.map(cap => Meter { cap, paid: Map() })
  var charges = List<Charge>()
  for i, journey in journeys {
    invariant every m in 0..meters.size {
      meters[m].cap == tariff.rules.caps[m] and meters[m].tracks(tariff, charges)
    }

    invariant every done in 0..charges.size {
      has_just_discount(tariff, charges[..done], charges[done])
    }

    (owed, capped_by) = capped_fare(tariff, meters, journey)
    charged = min(owed, limits[i])
    add_charge(tariff, edit meters, edit charges, Charge {
      journey,
      capped_by,
      cap_discount: journey.fare - owed,
      waived: owed - charged,
      charged,
    })
  }

  charges
}

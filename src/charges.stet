// Charges a rider's journeys in order, each up to what the daily and weekly caps still allow.
import json { Json }
import ./accounts { SettledJourney }
import ./calendar { Day }
import ./caps { Meters, Payment }
import ./journeys { Journey }
import ./tariff { Cap, Cents, Tariff }
import ./transfers

// What a journey costs the rider, and why that's less than its fare.
pub data Charge is Json {
  journey: Journey,
  capped_by: Cap?,
  cap_discount: Cents,
  transfer_discount: Cents,  // what it would still cost above separate trips
  waived: Cents,             // owed, but found out too late to collect
  charged: Cents,
}

pub fn Charge.settled(self) -> SettledJourney {
  SettledJourney { taps: @journey.taps, charged: @charged }
}

pub fn settle(charges: [Charge]) -> List<SettledJourney> { charges.map(each => each.settled()) }

// The claims' own statement of which journeys a cap covers. Keep it apart from `caps.period_of`.
pub spec fn counts_toward(tariff: Tariff, cap: Cap, period: Day, journey: Journey) -> Bool {
  start = journey.taps[0].at
  (journey.outcome is :complete or tariff.rules.penalty.is_capped)
    and (if cap.zones is some(zones) {
      zones.first <= journey.zones.first and journey.zones.last <= zones.last
    } else {
      true
    })
    and period
      == if cap.period is :daily {
        tariff.calendar.day_of(start)
      } else {
        tariff.calendar.week_of(start)
      }
}

pub spec fn paid_toward(tariff: Tariff, cap: Cap, period: Day, charges: [Charge]) -> Int {
  charges.sum(charge => if counts_toward(tariff, cap, period, charge.journey) {
    charge.charged
  } else {
    0
  })
}

pub spec fn keeps_caps(tariff: Tariff, charges: [Charge]) -> Bool {
  every cap in tariff.rules.caps {
    every period: Day { paid_toward(tariff, cap, period, charges) <= cap.cents }
  }
}

pub spec fn payments(tariff: Tariff, charges: [Charge]) -> [Payment] {
  charges.map(each => Payment { travel: each.journey.travel(tariff), cents: each.charged })
}

// A fare is cut only by a cap that applies to it, and only to what that cap has left.
pub spec fn has_just_discount(tariff: Tariff, earlier: [Charge], next: Charge) -> Bool {
  cap = next.capped_by else return next.cap_discount == 0
  period = caps.period_of(cap, next.journey.travel(tariff)) else return false
  tariff.rules.caps.has(cap)
    and counts_toward(tariff, cap, period, next.journey)
    and paid_toward(tariff, cap, period, earlier) + next.journey.fare - next.cap_discount
      == cap.cents
}

// The meters count just what the claims' own statement of the caps does.
proof fn meters_agree(tariff: Tariff, charges: [Charge], cap: Cap, period: Day) {
  about paid_toward(tariff, cap, period, charges)
  claim paid_toward(tariff, cap, period, charges)
    == caps.spent(cap, period, payments(tariff, charges))
}

// The limits under which nothing is waived.
pub fn full_fares(journeys: [Journey]) -> List<Cents> { journeys.map(journey => journey.fare) }

// Each journey has a limit, above which its fare is waived. What's waived counts toward no cap.
pub fn charge(tariff: Tariff, journeys: [Journey], limits: [Cents]) -> List<Charge> {
  require limits.size == journeys.size

  claim keeps_caps(tariff, result)
  claim result.map(each => each.journey) == journeys
  claim every each in result {
    each.charged + each.waived + each.transfer_discount + each.cap_discount == each.journey.fare
  }

  claim every i in 0..result.size { has_just_discount(tariff, result[..i], result[i]) }
  claim every i in 0..result.size {
    result[i].charged == min(result[i].charged + result[i].waived, limits[i])
  }

  claim result.sum(each => each.charged) <= limits.sum()
  claim result.sum(each => each.charged)
    <= transfers.cost_without_transfers(tariff.rules.caps, journeys)

  var meters = Meters(tariff.rules.caps), charges = List<Charge>()

  // A transfer can also keep a cap from filling, and so make a later journey dearer. So the trips
  // are charged separately too, and no week's journeys get ahead of what their trips came to.
  var apart = Meters(tariff.rules.caps), saved = Map<Day, Cents>()
  for i, journey in journeys {
    invariant meters.caps == tariff.rules.caps and meters.paid == payments(tariff, charges)
    invariant apart.caps == tariff.rules.caps
      and apart.paid == transfers.without_transfers(apart.caps, journeys[..i])
    invariant charges.sum(each => each.charged) + saved.values().sum()
      == apart.paid.sum(each => each.cents)
    invariant every done in 0..charges.size {
      has_just_discount(tariff, charges[..done], charges[done])
    }

    travel = journey.travel(tariff)
    (capped, capped_by) = meters.allowed(travel)
    allowance = (saved.get(travel.week) else 0) + transfers.charge_apart(edit apart, journey.legs)
    owed = min(capped, min(transfers.limit(meters, journey.legs), allowance))
    charged = min(owed, limits[i])
    meters.record(travel, charged)
    saved[travel.week] = allowance - charged
    charges.push(Charge {
      journey,
      capped_by,
      cap_discount: journey.fare - capped,
      transfer_discount: capped - owed,
      waived: owed - charged,
      charged,
    })
  }

  charges
}

// Charges a rider's journeys in order, each up to what the daily and weekly caps still allow.
import json { Json }
import ./accounts { SettledJourney }
import ./calendar { Day }
import ./journeys { Journey }
import ./tariff { Cap, Cents, Tariff }

// What a journey costs the rider, and why that's less than its fare.
pub data Charge is Json {
  journey: Journey,
  capped_by: Cap?,
  cap_discount: Cents,
  waived: Cents,  // owed, but found out too late to collect
  charged: Cents,
}

pub fn Charge.settled(self) -> SettledJourney {
  SettledJourney { taps: @journey.taps, charged: @charged }
}

// What a rider has paid toward one cap, for each day or week.
type Meter { cap: Cap, paid: Map<Day, Cents> }

// Returns the day or week in which the journey counts toward the cap, or none if it doesn't count.
fn period_of(tariff: Tariff, cap: Cap, journey: Journey) -> Day? {
  if journey.outcome is not :complete and not tariff.rules.penalty.is_capped { return none }
  if cap.zones is some(zones) and not zones.contains(journey.zones) { return none }
  match cap.period {
    :daily => tariff.calendar.day_of(journey.start())
    :weekly => tariff.calendar.week_of(journey.start())
  }
}

// Returns as much of the fare as the caps allow, and the tightest cap if that's not all of it.
fn capped_fare(tariff: Tariff, meters: [Meter], journey: Journey) -> (Cents, Cap?) {
  var allowed = journey.fare
  var capped_by: Cap? = none
  for meter in meters {
    period = period_of(tariff, meter.cap, journey) else continue
    room = meter.cap.cents - (meter.paid.get(period) else 0)
    if room < allowed {
      allowed = room
      capped_by = meter.cap
    }
  }

  (allowed, capped_by)
}

fn Meter.record(edit self, tariff: Tariff, charge: Charge) {
  period = period_of(tariff, @cap, charge.journey) else return
  @paid.get_or_insert(period, 0) += charge.charged
}

// The limits under which nothing is waived.
pub fn full_fares(journeys: [Journey]) -> List<Cents> { journeys.map(journey => journey.fare) }

// Each journey has a limit, above which its fare is waived. What's waived counts toward no cap.
pub fn charge(tariff: Tariff, journeys: [Journey], limits: [Cents]) -> List<Charge> {
  require limits.size == journeys.size

  var meters = tariff.rules.caps.map(cap => Meter { cap, paid: Map() })
  var charges = List<Charge>()
  for i, journey in journeys {
    (owed, capped_by) = capped_fare(tariff, meters, journey)
    charged = min(owed, limits[i])
    next = Charge {
      journey,
      capped_by,
      cap_discount: journey.fare - owed,
      waived: owed - charged,
      charged,
    }

    for edit meter in meters { meter.record(tariff, next) }
    charges.push(next)
  }

  charges
}

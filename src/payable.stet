// Finds the trips that are known only from overdue taps, and prices each journey without them.
// The other trips stay in their own journeys, so one can't turn into another's free transfer.
import ./caps { Travel }
import ./journeys { Journey, Leg, Payable }
import ./tariff { Tariff }
import ./trips { Tap }

// Says what's payable in each journey that has such a trip.
pub fn set_aside(tariff: Tariff, take made: List<Journey>, overdue: [Tap]) -> List<Journey> {
  if overdue.is_empty() { return made }

  late = Set.of(overdue)
  for edit journey in made { journey.payable = payable_part(tariff, journey, late) }
  made
}

fn payable_part(tariff: Tariff, journey: Journey, overdue: Set<Tap>) -> Payable? {
  if not journey.taps.any(tap => overdue.has(tap)) { return none }

  var others = List<Leg>(), late = List<Leg>(), from = 0
  for leg in journey.legs {
    taps = journey.taps[from..from + leg.tap_count]
    from += leg.tap_count
    if taps.all(tap => overdue.has(tap)) {
      late.push(leg)
    } else {
      others.push(Leg { ..leg, so_far: joined(tariff, others, taps, leg.alone) })
    }
  }

  if late.is_empty() { none } else { Payable { count: others.size, legs: others + late } }
}

// Returns the journey that the earlier legs make with one more trip.
fn joined(tariff: Tariff, earlier: [Leg], trip: [Tap], alone: Travel) -> Travel {
  so_far = earlier.last()?.so_far else return alone
  prices = tariff.prices_on(so_far.day)
  zones = so_far.zones.widened(trips.zones_of(prices, trip))
  fare = journeys.joined_fare(prices, zones, earlier.size, so_far.fare + alone.fare)
  Travel { ..so_far, zones, fare }
}

// Prices a journey without its late trips, which are those that are known only from late taps.
// Every pass does that for the overdue taps, and waivers.stet does it for stragglers too. The other
// trips stay in their own journeys, so one can't turn into another's free transfer.
import ./caps { Travel }
import ./journeys { Journey, Leg, are_joined, has_right_fare }
import ./tariff { Prices, Tariff }
import ./trips { Tap }

pub data Payable {
  legs: List<Leg>,       // the journey as it would be without its late trips
  set_aside: List<Leg>,  // those trips
}

// The taps of the trips that aren't known only from late ones.
spec fn other_taps(taps: [Tap], legs: [Leg], late: [Tap]) -> [Tap] {
  leg = legs.last() else return []
  from = taps.size - leg.tap_count
  if from < 0 { return [] }

  earlier = other_taps(taps[..from], legs[..legs.size - 1], late)
  if taps[from..].all(tap => late.has(tap)) { earlier } else { earlier + taps[from..] }
}

// The legs are the tariff's for one journey of just these taps, on the day of the first.
spec fn are_legs_of(tariff: Tariff, taps: [Tap], legs: [Leg]) -> Bool {
  first = legs.first() else return taps.is_empty()
  are_joined(tariff, tariff.prices_on(first.alone.day), taps, legs) and every leg in legs {
    leg.so_far == Travel { ..first.alone, zones: leg.so_far.zones, fare: leg.so_far.fare }
  }
}

spec fn count_of(legs: [Leg], trip: Travel) -> Int { legs.count(leg => leg.alone == trip) }

// What's payable is the journey without just its late trips.
pub spec fn is_payable(tariff: Tariff, journey: Journey, late: [Tap], found: Payable?) -> Bool {
  opaque
  (taps, legs) = (journey.taps, journey.legs)
  if not taps.any(tap => late.has(tap)) { return found is none }
  if taps.all(tap => late.has(tap)) {
    return found is some(whole) and whole.legs.is_empty() and whole.set_aside == legs
  }

  if journey.outcome is not :complete { return found is none }

  others = other_taps(taps, legs, late)
  part = found else return others == taps
  (every trip: Travel {
    count_of(part.legs, trip) + count_of(part.set_aside, trip) == count_of(legs, trip)
  }) and are_legs_of(tariff, others, part.legs)
}

// Returns what's payable in each journey, or none where it has no such trip.
pub fn parts(tariff: Tariff, made: [Journey], late: [Tap]) -> List<Payable?> {
  proved require every journey in made { has_right_fare(tariff, journey) }

  claim if trips.has_stops(tariff.rules, made.flat_map(journey => journey.taps)) { succeeds }
  claim if succeeds {
    result.size == made.size and every i, journey in made {
      is_payable(tariff, journey, late, result[i])
        and (result[i] is none or journey.transfers == 0 or journeys.has_late_trip(journey, late))
    }
  }

  taps = Set.of(late)
  var found = List<Payable?>()
  for journey in made {
    found.push(payable_part(tariff, journey, taps, proof_only(late)))
  }

  found
}

fn payable_part(
  tariff: Tariff,
  journey: Journey,
  late: Set<Tap>,
  listed: ProofOnly<[Tap]>,
) -> Payable? {
  proved require has_right_fare(tariff, journey)
  proved require every tap: Tap { late.has(tap) == listed.has(tap) }

  claim if trips.has_stops(tariff.rules, journey.taps) { succeeds }
  claim if succeeds { is_payable(tariff, journey, listed, result) }

  claim if succeeds {
    result is none or journey.transfers == 0 or journeys.has_late_trip(journey, listed)
  }

  spec prices = tariff.prices_on(tariff.calendar.day_of(journey.start()))
  proof each_trip(tariff, prices, journey.taps, journey.legs, 0)
  if not journey.taps.any(tap => late.has(tap)) { return none }
  if journey.taps.all(tap => late.has(tap)) { return Payable { legs: [], set_aside: journey.legs } }
  if journey.outcome is not :complete { return none }

  var others = List<Leg>(), set_aside = List<Leg>(), from = 0
  for i, leg in journey.legs {
    spec kept = other_taps(journey.taps[..from], journey.legs[..i], listed)

    invariant from == journey.legs[..i].sum(earlier => earlier.tap_count)
      and 0 <= from <= journey.taps.size
    invariant are_legs_of(tariff, kept, others)
    invariant every trip: Travel {
      count_of(others, trip) + count_of(set_aside, trip) == count_of(journey.legs[..i], trip)
    }

    invariant if set_aside.is_empty() {
      kept == journey.taps[..from]
    } else {
      journeys.has_late_trip(journey, listed)
    }

    proof each_trip(tariff, prices, journey.taps, journey.legs, i)
    taps = journey.taps[from..from + leg.tap_count]
    from += leg.tap_count
    if taps.all(tap => late.has(tap)) {
      set_aside.push(leg)
    } else {
      others.push(joined(tariff, others, taps, leg.alone, proof_only(kept)))
    }
  }

  if set_aside.is_empty() { none } else { Payable { legs: others, set_aside } }
}

proof fn each_trip(tariff: Tariff, prices: Prices, taps: [Tap], legs: [Leg], i: Int) {
  claim if are_joined(tariff, prices, taps, legs) { taps.size == legs.sum(leg => leg.tap_count) }
  claim if are_joined(tariff, prices, taps, legs) and legs.get(i) is some(leg) {
    from = legs[..i].sum(earlier => earlier.tap_count)
    from + leg.tap_count <= taps.size
      and journeys.is_priced_alone(tariff, taps[from..from + leg.tap_count], leg.alone)
  }

  if legs.last() is some(last) and last.tap_count <= taps.size {
    each_trip(tariff, prices, taps[..taps.size - last.tap_count], legs[..legs.size - 1], i)
  }
}

// Returns the leg that one more trip adds to the earlier ones.
fn joined(
  tariff: Tariff,
  earlier: [Leg],
  trip: [Tap],
  alone: Travel,
  earlier_taps: ProofOnly<[Tap]>,
) -> Leg {
  proved require are_legs_of(tariff, earlier_taps, earlier),
    journeys.is_priced_alone(tariff, trip, alone)

  claim if trips.has_stops(tariff.rules, trip) { succeeds }
  claim if succeeds { result.alone == alone }
  claim if succeeds { are_legs_of(tariff, earlier_taps + trip, earlier + [result]) }

  so_far = earlier.last()?.so_far else return Leg { tap_count: trip.size, alone, so_far: alone }
  prices = tariff.prices_on(so_far.day)
  zones = so_far.zones.widened(trips.zones_of(prices, trip))
  prove trips.spans(prices, earlier_taps, so_far.zones)
  fare = journeys.joined_fare(prices, zones, earlier.size, so_far.fare + alone.fare)
  Leg { tap_count: trip.size, alone, so_far: Travel { ..so_far, zones, fare } }
}

// The order in which the late taps are listed doesn't matter.
pub proof fn same_late_taps(tariff: Tariff, made: [Journey], late: [Tap], same: [Tap]) {
  require every tap: Tap { late.has(tap) == same.has(tap) }

  claim every journey in made {
    every found: Payable? {
      is_payable(tariff, journey, late, found) == is_payable(tariff, journey, same, found)
    }
  } by {
    same_other_taps(journey.taps, journey.legs, late, same)
  }
}

proof fn same_other_taps(taps: [Tap], legs: [Leg], late: [Tap], same: [Tap]) {
  require every tap: Tap { late.has(tap) == same.has(tap) }

  claim other_taps(taps, legs, late) == other_taps(taps, legs, same)
}

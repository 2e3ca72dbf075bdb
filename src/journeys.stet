// Joins trips into journeys, and works out what each costs before any cap.
import json { Json }
import ./caps { Travel }
import ./tariff { Cents, Rules, Tariff, Zones }
import ./trips { Outcome, Tap, Trip }

pub type Taps = List<Tap> where it.size > 0, "can't be empty"

// One of a journey's trips by itself, and the journey as it would be if it ended with that trip.
pub data Leg { tap_count: Size, alone: Travel, so_far: Travel }

// One or more trips that are paid for together. An unfinished trip is always a journey by itself,
// whose fare is the penalty.
pub data Journey {
  taps: Taps,
  outcome: Outcome,
  zones: Zones,
  transfers: Size,
  fare: Cents,
  legs: List<Leg> = [],
}

Journey is Json { skip legs }

// A journey belongs to the day and the week in which it starts.
pub fn Journey.start(self) -> Moment { @taps[0].at }

pub fn Journey.travel(self, tariff: Tariff) -> Travel {
  travel_at(tariff, @start(), @outcome, @zones, @fare)
}

fn travel_at(tariff: Tariff, start: Moment, outcome: Outcome, zones: Zones, fare: Cents) -> Travel {
  Travel {
    day: tariff.calendar.day_of(start),
    week: tariff.calendar.week_of(start),
    is_capped: outcome is :complete or tariff.rules.penalty.is_capped,
    zones,
    fare,
  }
}

// A journey's zones are those of its taps, and its fare is the tariff's, or the penalty.
pub spec fn has_right_fare(tariff: Tariff, journey: Journey) -> Bool {
  legs = journey.legs
  trips.spans(tariff.rules, journey.taps, journey.zones)
    and legs.size == journey.transfers + 1
    and legs[0].so_far == legs[0].alone
    and legs[legs.size - 1].so_far == journey.travel(tariff)
    and if journey.outcome is :complete {
      (every leg in legs { leg.alone.fare == listed_fare(tariff, leg.alone.zones) })
        and every i in 1..legs.size { is_joined(tariff, i, legs[i - 1].so_far, legs[i]) }
    } else {
      journey.transfers == 0 and journey.fare == tariff.rules.penalty.cents
    }
}

spec fn listed_fare(tariff: Tariff, zones: Zones) -> Int {
  tariff.rules.fares.get(zones.last - zones.first) else 0
}

// With one more trip, a journey costs the lower of one fare with its fees, and the two fares apart.
spec fn is_joined(tariff: Tariff, transfers: Int, before: Travel, leg: Leg) -> Bool {
  through = listed_fare(tariff, leg.so_far.zones) + transfers * tariff.rules.transfers.fee
  leg.so_far.zones == before.zones.widened(leg.alone.zones)
    and leg.so_far.fare == min(through, before.fare + leg.alone.fare)
}

// Returns a rider's journeys in order of time. The taps may be in any order.
pub fn assemble(tariff: Tariff, taps: [Tap]) -> List<Journey> {
  claim if trips.has_stops(tariff.rules, taps) { succeeds }
  claim if succeeds {
    every journey in result { has_right_fare(tariff, journey) }
  }

  claim if succeeds {
    is_permutation(result.flat_map(journey => journey.taps), taps)
  }

  ordered = trips.in_order(tariff.rules, taps)
  var journeys = List<Journey>(), used = 0
  while used < ordered.size {
    invariant 0 <= used <= ordered.size
      and journeys.flat_map(journey => journey.taps) == ordered[..used]

    journey = first_journey(tariff, ordered[used..])
    used += journey.taps.size
    journeys.push(journey)
  }

  journeys
}

fn first_journey(tariff: Tariff, taps: [Tap]) -> Journey {
  require taps.size > 0

  claim if trips.has_stops(tariff.rules, taps) { succeeds }
  claim if succeeds { has_right_fare(tariff, result) }
  claim if succeeds {
    result.taps.size <= taps.size and result.taps == taps[..result.taps.size]
  }

  rules = tariff.rules
  first = trips.first_trip(rules, taps)
  var journey = Journey {
    taps: taps[..first.tap_count],
    outcome: first.outcome,
    zones: first.zones,
    transfers: 0,
    fare: if first.outcome is :complete { tariff.fare(first.zones) } else { rules.penalty.cents },
  }

  start = journey.travel(tariff)
  journey.legs.push(Leg { tap_count: first.tap_count, alone: start, so_far: start })
  while journey.taps.size < taps.size {
    invariant has_right_fare(tariff, journey)
    invariant start == Travel { ..journey.travel(tariff), zones: start.zones, fare: start.fare }

    rest = taps[journey.taps.size..]
    next = trips.first_trip(rules, rest)
    if next.outcome is not :complete or not journey.allows_transfer(rules, rest[0].at) { break }
    journey.fare = joined_fare(tariff, journey, next)
    journey.zones = journey.zones.widened(next.zones)
    journey.transfers += 1
    journey.taps.extend(rest[..next.tap_count])
    journey.legs.push(Leg {
      tap_count: next.tap_count,
      alone: travel_at(tariff, rest[0].at, :complete, next.zones, tariff.fare(next.zones)),
      so_far: Travel { ..start, zones: journey.zones, fare: journey.fare },
    })
  }

  journey
}

fn Journey.allows_transfer(self, rules: Rules, boarded: Moment) -> Bool {
  @outcome is :complete
    and @transfers < rules.transfers.max_count
    and boarded - @start() <= 1m * Int(rules.transfers.window_minutes)
}

// One fare covers all of the zones, unless it's cheaper to pay for the next trip separately.
fn joined_fare(tariff: Tariff, journey: Journey, next: Trip) -> Cents {
  claim result <= journey.fare + tariff.fare(next.zones)

  fees = tariff.rules.transfers.fee * (journey.transfers + 1)
  through = tariff.fare(journey.zones.widened(next.zones)) + fees
  min(through, journey.fare + tariff.fare(next.zones))
}

// Joins trips into journeys, and works out what each costs before any cap.
import json { Json }
import time { Date }
import ./calendar { Day }
import ./caps { Travel }
import ./tariff { Cents, Prices, Tariff, Transfers, Zones }
import ./trips { Outcome, Tap, Trip }

pub type Taps = List<Tap> where it.size > 0, "can't be empty"

// One of a journey's trips by itself, and the journey as it would be if it ended with that trip.
pub data Leg { tap_count: Size, alone: Travel, so_far: Travel }

// One or more trips that are paid for together. An unfinished trip is always a journey by itself,
// whose fare is the penalty.
pub data Journey {
  taps: Taps,
  outcome: Outcome,
  zones: Zones,
  transfers: Size,
  fare: Cents,
  prices_from: Date?,  // the latest change that's in force on its day
  legs: List<Leg> = [],
}

Journey is Json {
  skip legs
  writes_null = true
}

// A journey belongs to the day and the week in which it starts.
pub fn Journey.start(self) -> Moment { @taps[0].at }

pub fn Journey.travel(self, tariff: Tariff) -> Travel {
  travel_on(tariff, tariff.calendar.day_of(@start()), @outcome, @zones, @fare)
}

fn travel_on(tariff: Tariff, day: Day, outcome: Outcome, zones: Zones, fare: Cents) -> Travel {
  Travel {
    day,
    week: tariff.calendar.week_with(day),
    is_capped: outcome is :complete or tariff.prices_on(day).penalty.is_capped,
    zones,
    fare,
  }
}

// A journey's zones are those of its taps, and its fare is the tariff's, or the penalty. They all
// go by the day of its first tap.
pub spec fn has_right_fare(tariff: Tariff, journey: Journey) -> Bool {
  legs = journey.legs
  prices = tariff.prices_on(tariff.calendar.day_of(journey.taps[0].at))
  trips.spans(prices, journey.taps, journey.zones)
    and journey.prices_from == prices.from
    and legs.size == journey.transfers + 1
    and legs[legs.size - 1].so_far == journey.travel(tariff)
    and if journey.outcome is :complete {
      are_joined(tariff, prices, journey.taps, legs)
    } else {
      journey.transfers == 0
        and legs[0].so_far == legs[0].alone
        and journey.fare == prices.penalty.cents
    }
}

spec fn listed_fare(prices: Prices, zones: Zones) -> Int {
  prices.fares.get(zones.last - zones.first) else 0
}

// A finished trip by itself goes by the day of its own first tap.
pub spec fn is_priced_alone(tariff: Tariff, taps: [Tap], alone: Travel) -> Bool {
  first = taps.first() else return false
  prices = tariff.prices_on(tariff.calendar.day_of(first.at))
  alone.day == tariff.calendar.day_of(first.at)
    and alone.week == tariff.calendar.week_of(first.at)
    and alone.is_capped
    and trips.spans(prices, taps, alone.zones)
    and alone.fare == listed_fare(prices, alone.zones)
}

// With one more trip, a journey costs the lower of one fare with its fees, and the two fares apart.
pub spec fn are_joined(tariff: Tariff, prices: Prices, taps: [Tap], legs: [Leg]) -> Bool {
  leg = legs.last() else return taps.is_empty()
  (earlier, from) = (legs[..legs.size - 1], taps.size - leg.tap_count)
  through = listed_fare(prices, leg.so_far.zones) + earlier.size * prices.transfers.fee
  from >= 0
    and are_joined(tariff, prices, taps[..from], earlier)
    and is_priced_alone(tariff, taps[from..], leg.alone)
    and if earlier.last() is some(before) {
      trips.spans(prices, taps, leg.so_far.zones)
        and leg.so_far.fare == min(through, before.so_far.fare + leg.alone.fare)
    } else {
      leg.so_far == leg.alone
    }
}

// One of the journey's trips is known only from the late taps.
pub spec fn has_late_trip(journey: Journey, late: [Tap]) -> Bool {
  any i, leg in journey.legs {
    from = journey.legs[..i].sum(earlier => earlier.tap_count)
    from + leg.tap_count <= journey.taps.size
      and journey.taps[from..from + leg.tap_count].all(tap => late.has(tap))
  }
}

// Returns a rider's journeys in order of time. The taps may be in any order.
pub fn assemble(tariff: Tariff, taps: [Tap]) -> List<Journey> {
  claim if trips.has_stops(tariff.rules, taps) { succeeds }
  claim if succeeds {
    every journey in result { has_right_fare(tariff, journey) }
  }

  claim if succeeds {
    is_permutation(result.flat_map(journey => journey.taps), taps)
  }

  ordered = trips.in_order(tariff.rules, taps)
  var journeys = List<Journey>(), used = 0
  while used < ordered.size {
    invariant 0 <= used <= ordered.size
      and journeys.flat_map(journey => journey.taps) == ordered[..used]

    journey = first_journey(tariff, ordered[used..])
    used += journey.taps.size
    journeys.push(journey)
  }

  journeys
}

fn first_journey(tariff: Tariff, taps: [Tap]) -> Journey {
  require taps.size > 0

  claim if trips.has_stops(tariff.rules, taps) { succeeds }
  claim if succeeds { has_right_fare(tariff, result) }

  claim if succeeds {
    result.taps.size <= taps.size and result.taps == taps[..result.taps.size]
  }

  day = tariff.calendar.day_of(taps[0].at)
  prices = tariff.prices_on(day)
  first = trips.first_trip(tariff.rules, prices, taps)
  var journey = Journey {
    taps: taps[..first.tap_count],
    outcome: first.outcome,
    zones: first.zones,
    transfers: 0,
    fare: if first.outcome is :complete { prices.fare(first.zones) } else { prices.penalty.cents },
    prices_from: prices.from,
  }

  start = travel_on(tariff, day, journey.outcome, journey.zones, journey.fare)
  journey.legs.push(Leg { tap_count: first.tap_count, alone: start, so_far: start })
  while journey.taps.size < taps.size {
    invariant has_right_fare(tariff, journey)
    invariant start == Travel { ..journey.travel(tariff), zones: start.zones, fare: start.fare }

    rest = taps[journey.taps.size..]
    if not journey.allows_transfer(prices.transfers, rest[0].at) { break }
    next = trips.first_trip(tariff.rules, prices, rest)
    if next.outcome is not :complete { break }

    alone = by_itself(tariff, rest[..next.tap_count])
    journey.zones = journey.zones.widened(next.zones)
    journey.transfers += 1
    journey.fare = joined_fare(prices, journey.zones, journey.transfers, journey.fare + alone.fare)
    journey.taps.extend(rest[..next.tap_count])
    journey.legs.push(Leg {
      tap_count: next.tap_count,
      alone,
      so_far: Travel { ..start, zones: journey.zones, fare: journey.fare },
    })
  }

  journey
}

// Prices a finished trip by its own day, which may be after a change that its journey's isn't.
fn by_itself(tariff: Tariff, trip: [Tap]) -> Travel {
  require trip.size > 0

  claim if trips.has_stops(tariff.rules, trip) { succeeds }
  claim if succeeds { is_priced_alone(tariff, trip, result) }

  day = tariff.calendar.day_of(trip[0].at)
  prices = tariff.prices_on(day)
  zones = trips.zones_of(prices, trip)
  travel_on(tariff, day, :complete, zones, prices.fare(zones))
}

fn Journey.allows_transfer(self, rules: Transfers, boarded: Moment) -> Bool {
  @outcome is :complete
    and @transfers < rules.max_count
    and boarded - @start() <= 1m * Int(rules.window_minutes)
}

// One fare covers all of the zones, unless it's cheaper to pay for the next trip separately.
pub fn joined_fare(prices: Prices, zones: Zones, transfers: Size, separately: Cents) -> Cents {
  claim result <= separately

  min(prices.fare(zones) + prices.transfers.fee * transfers, separately)
}

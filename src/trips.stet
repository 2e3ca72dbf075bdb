// Taps, and how they pair up into trips. A trip is a ride on one vehicle.
import json { Json }
import ./tariff { Prices, Rules, Zones }

pub type Name = Text where it.size > 0, "can't be empty"

pub type Kind = on | off

// Two taps by one rider that are equal are the same tap.
pub data Tap is Json { at: Moment, kind: Kind, stop: Name, vehicle: Name }

pub type Outcome = complete | no_tap_off | no_tap_on

pub data Trip { tap_count: Size, outcome: Outcome, zones: Zones }

pub data UnknownStop { stop: Text }

// Sorts taps by time, and then by all of their other fields, so that no two different taps tie.
pub fn by_time(taps: [Tap]) -> List<Tap> {
  claim is_permutation(result, taps)

  taps.sorted_by(tap => (tap.at, tap.vehicle[..], Int(tap.kind), tap.stop[..]))
}

pub proof fn one_order(some_taps: [Tap], same_taps: [Tap]) {
  require is_permutation(some_taps, same_taps)

  claim by_time(some_taps) == by_time(same_taps)
}

// Puts a rider's taps in the order that they were made, whatever order they were uploaded in.
pub fn in_order(rules: Rules, taps: [Tap]) -> List<Tap> {
  claim is_permutation(result, taps)

  var queue = by_time(taps), ordered = List<Tap>()
  var boarded = 0  // where in `ordered` the latest tap that isn't a repeat is
  while ordered.size < queue.size {
    invariant ordered.size <= queue.size and is_permutation(ordered + queue[ordered.size..], taps)

    done = ordered.size
    if ordered.get(boarded) is some(start) { finish_first(rules, start, edit queue[done..]) }
    tied = first_instant(queue[done..])
    ordered.append(untied(rules, ordered.last(), tied, first_instant(queue[done + tied.size..])))
    for i in done..ordered.size {
      if not is_repeat(rules, ordered[boarded], ordered[i]) { boarded = i }
    }
  }

  ordered
}

fn first_instant(taps: [Tap]) -> [Tap] {
  taps[..taps.find_where(tap => tap.at != taps[0].at) else taps.size]
}

// The taps have to be in order of time.
fn stamped_by(taps: [Tap], last: Moment) -> [Tap] {
  taps[..taps.partition_point(tap => tap.at <= last)]
}

// Two readers' clocks may disagree. If the next vehicle seems to be boarded just before this trip's
// tap off, this moves the rest of the trip, with its repeats, to the front of the later taps.
fn finish_first(rules: Rules, start: Tap, edit later: [Tap]) {
  claim is_permutation(later, old later)

  exit = overlapped_exit(rules, start, later) else return
  var near = stamped_by(later, exit.at + 1s * Int(rules.repeat_seconds))

  // Once the rider is back on this vehicle, a tap off is no longer a repeat.
  if near.first_where(
    tap => tap.vehicle == start.vehicle and not is_in_trip(rules, start, exit, tap)
  ) is some(other) {
    near = stamped_by(near, other.at)
  }

  count = near.size
  later[..count].sort_by(tap => not is_in_trip(rules, start, exit, tap))
}

// Returns the trip's tap off, if all that's in its way is taps on to other vehicles that are
// stamped within the slack before it.
fn overlapped_exit(rules: Rules, start: Tap, later: [Tap]) -> Tap? {
  if rules.clock_slack_seconds == 0 or start.kind is :off { return none }
  early = try first_instant(later).first_where(tap => boards_another(start, tap))
  within = stamped_by(later, early.at + 1s * rules.clock_slack_seconds)
  next = try within.find_where(
    tap => not boards_another(start, tap) and not is_repeat(rules, start, tap)
  )
  first_instant(within[next..]).first_where(tap => ends_trip(rules, start, tap))
}

fn boards_another(start: Tap, tap: Tap) -> Bool { tap.kind is :on and tap.vehicle != start.vehicle }

fn is_in_trip(rules: Rules, start: Tap, exit: Tap, tap: Tap) -> Bool {
  is_repeat(rules, exit, tap) or (tap.at <= exit.at and is_repeat(rules, start, tap))
}

// A reader's clock may be too coarse to tell taps apart. Those at one instant go in this order.
type Turn = fumble | leaving | whole_trip | boarding | leaving_last | boarding_last

fn untied(rules: Rules, previous: Tap?, tied: [Tap], next: [Tap]) -> List<Tap> {
  claim is_permutation(result, tied)

  if tied.size <= 1 { return copy tied }
  other_exits = tied.filter(tap => tap.kind is :off and not ends_trip(rules, previous, tap))
  exited = Set.of(other_exits.map(tap => tap.vehicle))
  boarded = Set.of(tied.filter(tap => tap.kind is :on).map(tap => tap.vehicle))
  (stays_on, exits_again) = followed_by(rules, tied, next)
  tied.sorted_by(tap => {
    // It only looks like a fumble if it's needed to begin or end another trip.
    is_needed = if tap.kind is :on {
      stays_on.has(tap.vehicle)
    } else {
      boarded.has(tap.vehicle) and not stays_on.has(tap.vehicle)
    }

    turn: Turn = if previous is some(last) and is_repeat(rules, last, tap) and not is_needed {
      :fumble
    } else if ends_trip(rules, previous, tap) {
      :leaving
    } else if exited.has(tap.vehicle) {
      if exits_again.has(tap.vehicle) { :leaving_last } else { :whole_trip }
    } else {
      if stays_on.has(tap.vehicle) { :boarding_last } else { :boarding }
    }

    Int(turn)
  })
}

// Returns the vehicles that the next instant finds the rider on, and those whose tap off it
// repeats.
fn followed_by(rules: Rules, tied: [Tap], next: [Tap]) -> (Set<Name>, Set<Name>) {
  known = Set.of(tied)
  var stays_on = Set<Name>(), exits_again = Set<Name>()
  for tap in next {
    same = Tap { ..tap, at: tied[0].at }
    if known.has(same) and is_repeat(rules, same, tap) {
      if tap.kind is :on { stays_on.add(tap.vehicle) } else { exits_again.add(tap.vehicle) }
    } else if ends_trip(rules, Tap { ..same, kind: :on }, tap) {
      stays_on.add(tap.vehicle)
    }
  }

  (stays_on, exits_again)
}

pub fn ends_trip(rules: Rules, previous: Tap?, tap: Tap) -> Bool {
  previous is some(start)
    and start.kind is :on
    and tap.kind is :off
    and tap.vehicle == start.vehicle
    and tap.at - start.at <= 1m * Int(rules.max_trip_minutes)
}

fn is_repeat(rules: Rules, first: Tap, tap: Tap) -> Bool {
  tap.kind == first.kind
    and tap.stop == first.stop
    and tap.vehicle == first.vehicle
    and tap.at - first.at <= 1s * Int(rules.repeat_seconds)
}

// Returns the position that follows the tap at `from` and its repeats.
fn after_repeats(rules: Rules, taps: [Tap], from: Size) -> Size {
  require from < taps.size

  claim from < result <= taps.size
  claim every i in from..result { taps[i].stop == taps[from].stop }

  var next = from + 1
  while next < taps.size and is_repeat(rules, taps[from], taps[next]) { next += 1 }
  next
}

fn zone_of(prices: Prices, tap: Tap) -> Zones {
  Zones.only(prices.stops.get(tap.stop) else fail UnknownStop { stop: tap.stop })
}

pub spec fn has_stops(rules: Rules, taps: [Tap]) -> Bool {
  every tap in taps { rules.stops.has(tap.stop) }
}

// The zones run from the lowest of the taps' stops to the highest.
pub spec fn spans(prices: Prices, taps: [Tap], zones: Zones) -> Bool {
  taps.all(tap => prices.stops.get(tap.stop) is some(zone) and zones.first <= zone <= zones.last)
    and taps.any(tap => prices.stops.get(tap.stop) == zones.first)
    and taps.any(tap => prices.stops.get(tap.stop) == zones.last)
}

pub fn zones_of(prices: Prices, taps: [Tap]) -> Zones {
  require taps.size > 0

  claim if taps.all(tap => prices.stops.has(tap.stop)) { succeeds }
  claim if succeeds { spans(prices, taps, result) }

  var zones = zone_of(prices, taps[0])
  for i in 1..taps.size { zones = zones.widened(zone_of(prices, taps[i])) }

  zones
}

// Returns the trip that these taps begin with, in the zones of these prices. The taps have to be in
// order.
pub fn first_trip(rules: Rules, prices: Prices, taps: [Tap]) -> Trip {
  require taps.size > 0

  claim if taps.all(tap => prices.stops.has(tap.stop)) { succeeds }
  claim if succeeds { 0 < result.tap_count <= taps.size }
  claim if succeeds { spans(prices, taps[..result.tap_count], result.zones) }

  start = taps[0]
  zones = zone_of(prices, start)
  next = after_repeats(rules, taps, 0)
  if next < taps.size and ends_trip(rules, start, taps[next]) {
    return Trip {
      tap_count: after_repeats(rules, taps, next),
      outcome: :complete,
      zones: zones.widened(zone_of(prices, taps[next])),
    }
  }

  Trip { tap_count: next, outcome: if start.kind is :on { :no_tap_off } else { :no_tap_on }, zones }
}

pub spec fn are_distinct(taps: [Tap]) -> Bool {
  every tap: Tap { taps.count_of(tap) <= 1 }
}

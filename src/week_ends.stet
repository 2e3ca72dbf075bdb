// A tap just after the start of a fare week can extend or cut short a journey of the week before.
// It's a straggler if it arrives in time for its own week, but after that journey's deadline.
import ./accounts { Arrival, SettledJourney, charged_for }
import ./agreements { Agreement, Index }
import ./carrying { carried_over }
import ./charges
import ./journeys { Journey, Taps }
import ./proofs/lists { max_list_size }
import ./tariff { Cents, Rules, Tariff }
import ./terms { Rebuilt }
import ./trips { Tap, are_distinct }

// A rider's taps that missed a deadline, in this run or an earlier one.
pub data LateTaps { overdue: [Tap], stragglers: [Arrival] }

// No tap that's longer than this after a journey's start can change its fare.
fn reach(rules: Rules, window_minutes: u32) -> Duration {
  1m * (Int(window_minutes) + Int(rules.max_trip_minutes)) + 1s * Int(rules.repeat_seconds)
}

// It's the journey's own transfer window that counts, whatever the window is when the tap is made.
fn reach_from(tariff: Tariff, start: Moment) -> Duration {
  reach(tariff.rules, tariff.prices_at(start).transfers.window_minutes)
}

// The journey that such a tap changes may only be uploaded later, so the account keeps them all.
pub fn may_straggle(tariff: Tariff, tap: Tap, received: Moment) -> Bool {
  calendar = tariff.calendar
  farthest = calendar.day_of(tap.at - reach(tariff.rules, tariff.widest_window))
  if not calendar.is_closed(farthest, received) { return false }

  // Under each set of prices, the earliest journey that the tap reaches has the first deadline.
  in_force = tariff.prices_between(farthest, calendar.day_of(tap.at))
  for i, prices in in_force {
    earliest = tap.at - reach(tariff.rules, prices.transfers.window_minutes)
    replaced = if in_force.get(i + 1) is some(next) { next.from } else { none }

    // Finding a fare day is slow, and each starts less than two days after its date does in UTC.
    if replaced is some(date) and earliest - date.start_of_day() >= 48h { continue }

    reached = calendar.day_of(earliest)
    if replaced is some(date) and reached >= date.day_number() { continue }

    day = if prices.from is some(date) { max(reached, date.day_number()) } else { reached }
    if calendar.is_closed(day, received) { return true }
  }

  false
}

pub fn is_straggler(tariff: Tariff, journey: Journey, tap: Tap, received: Moment) -> Bool {
  tap.at - journey.start() <= reach_from(tariff, journey.start())
    and tariff.calendar.is_past_deadline(journey.start(), received)
}

pub spec fn has_straggler(tariff: Tariff, journey: Journey, stragglers: [Arrival]) -> Bool {
  any each in stragglers { is_straggler(tariff, journey, each.tap, each.received) }
}

// Says for each journey whether a straggler could ever have lowered it. For a penalty, that takes
// its tap off.
pub fn are_reached(tariff: Tariff, made: [Journey], stragglers: [Arrival]) -> List<Bool> {
  claim result.size == made.size and every i, journey in made {
    if result[i] { has_straggler(tariff, journey, stragglers) }
  }

  sorted = stragglers.sorted_by(each => each.tap.at)
  made.map(journey => {
    within_reach(tariff, journey.start(), sorted).any(each => {
      is_straggler(tariff, journey, each.tap, each.received)
        and (journey.outcome is :complete
          or trips.ends_trip(tariff.rules, journey.taps[0], each.tap))
    })
  })
}

fn within_reach(tariff: Tariff, start: Moment, sorted: [Arrival]) -> [Arrival] {
  later = sorted[sorted.partition_point(each => each.tap.at < start)..]
  farthest = reach_from(tariff, start)
  later[..later.partition_point(each => each.tap.at - start <= farthest)]
}

// Returns the taps that could change an agreed journey, and that arrived after its deadline. The
// stragglers have to be in order of time.
pub fn too_late_for(tariff: Tariff, agreement: Agreement, sorted: [Arrival]) -> List<Tap> {
  start = trips.by_time(agreement.taps)[0].at
  within_reach(tariff, start, sorted)
    .filter(each => tariff.calendar.is_past_deadline(start, each.received))
    .map(each => each.tap)
}

// Says whether a straggler could share a journey with the agreed taps. One that's in time for them
// can still join them to the week before.
pub fn is_near(tariff: Tariff, agreement: Agreement, sorted: [Arrival]) -> Bool {
  (at, farthest) = (agreement.taps[0].at, reach(tariff.rules, tariff.widest_window))
  next = sorted.get(sorted.partition_point(each => at - each.tap.at > farthest)) else return false
  next.tap.at - at <= farthest
}

// The taps that missed their own deadline, or that of the journey that they're in.
pub spec fn late_taps(tariff: Tariff, made: [Journey], late: LateTaps) -> [Tap] {
  late.overdue + made.flat_map(journey => journey.taps.filter(tap => {
    late.stragglers.any(
      each => each.tap == tap and is_straggler(tariff, journey, tap, each.received)
    )
  }))
}

// Returns the taps that are stragglers for the journey that they're in.
pub fn straggling_taps(tariff: Tariff, made: [Journey], stragglers: [Arrival]) -> List<Tap> {
  claim every tap in result {
    late_taps(tariff, made, LateTaps { overdue: [], stragglers }).has(tap)
  }

  arrivals = Map.of(stragglers, each => (each.tap, each.received))
  made.flat_map(journey => journey.taps.filter(tap => {
    arrivals.get(tap) is some(received) and is_straggler(tariff, journey, tap, received)
  }))
}

spec fn had_arrived(tariff: Tariff, late: LateTaps, traveled: Moment, tap: Tap) -> Bool {
  not late.overdue.has(tap) and every each in late.stragglers {
    each.tap != tap or not tariff.calendar.is_past_deadline(traveled, each.received)
  }
}

type ByTap = Map<Tap, List<Arrival>>

fn index(stragglers: [Arrival]) -> ByTap { stragglers.group_by(each => each.tap) }

// Returns the journeys that the known taps make. Nothing is waived but what stragglers add to an
// earlier week's, since that mustn't count toward this week's caps.
fn priced_with(tariff: Tariff, known: [Tap], agreed: Index, by_tap: ByTap) -> List<SettledJourney> {
  claim if trips.has_stops(tariff.rules, known) { succeeds }

  rebuilt = Rebuilt.in_time(tariff, known, agreed)
  straggling = Set.of(
    straggling_taps(tariff, rebuilt.journeys, known.flat_map(tap => by_tap.get(tap) else []))
  )
  var most = charges.full_fares(rebuilt.journeys)
  if not straggling.is_empty() {
    without = charges.by_tariff(tariff, known.filter(tap => not straggling.has(tap)), agreed)
    for i, share in carried_over(without, rebuilt.journeys) {
      if rebuilt.journeys[i].taps.any(tap => straggling.has(tap)) { most[i] = share }
    }
  }

  charges.settle(charges.charge(tariff, rebuilt, most))
}

// With just the `known` taps, the tariff charges this much for the journey's.
spec fn is_price_with(
  tariff: Tariff,
  known: [Tap],
  agreed: Index,
  by_tap: ByTap,
  journey: Journey,
  cents: Int,
) -> Bool {
  opaque
  known.size <= max_list_size
    and priced_with(tariff, known, agreed, by_tap) returns priced
    and cents == charged_for(priced, journey.taps)
}

// The journey has a straggler, and this is its price at the deadline: the tariff's, with the taps
// of its week and the two beside it that had arrived by then. Keep it apart from
// `straggler_limits`.
pub spec fn is_price_at_deadline(
  tariff: Tariff,
  rebuilt: [Journey],
  late: LateTaps,
  agreed: [Agreement],
  journey: Journey,
  cents: Int,
) -> Bool {
  opaque
  weeks = rebuilt.chunks_by(each => tariff.calendar.week_of(each.start()))
  has_straggler(tariff, journey, late.stragglers)
    and any i in 0..weeks.size { is_price_in(tariff, weeks, i, late, agreed, journey, cents) }
}

spec fn is_price_in(
  tariff: Tariff,
  weeks: [[Journey]],
  i: Int,
  late: LateTaps,
  agreed: [Agreement],
  journey: Journey,
  cents: Int,
) -> Bool {
  opaque
  week = weeks.get(i) else return false
  beside = weeks[max(i - 1, 0)..min(i + 2, weeks.size)].flat_map(run => run)
  week.has(journey)
    and is_price_with(
      tariff,
      taps_at_deadline(tariff, late, week[0].start(), beside),
      agreements.index(agreed),
      index(late.stragglers),
      journey,
      cents,
    )
}

spec fn taps_at_deadline(
  tariff: Tariff,
  late: LateTaps,
  traveled: Moment,
  made: [Journey],
) -> [Tap] {
  taps_of(made).filter(tap => had_arrived(tariff, late, traveled, tap))
}

spec fn taps_of(made: [Journey]) -> [Tap] { made.flat_map(journey => journey.taps) }

// Returns the most that each journey may be charged, so that no straggler raises it. The
// agreements are those that count in a price at the deadline.
pub fn straggler_limits(
  tariff: Tariff,
  rebuilt: Rebuilt,
  late: LateTaps,
  agreed: [Agreement],
) -> List<Cents> {
  claim if has_stops(tariff, rebuilt.journeys) { succeeds }
  claim if succeeds {
    are_limits(tariff, rebuilt.journeys, late, agreed, rebuilt.journeys, result)
  }

  if late.stragglers.is_empty() { return charges.full_fares(rebuilt.journeys) }

  by_tap = index(late.stragglers)
  overdue = Set.of(late.overdue)
  agreed_charges = agreements.index(agreed)
  still_agreed = rebuilt.agreed_starts()
  weeks = rebuilt.journeys.chunks_by(journey => tariff.calendar.week_of(journey.start()))
  var most = List<Cents>()
  for i, week in weeks {
    invariant are_limits(
      tariff,
      rebuilt.journeys,
      late,
      agreed,
      weeks[..i].flat_map(run => run),
      most,
    )

    // Only its neighbors can change a week's journeys or their caps.
    near = weeks[max(i - 1, 0)..min(i + 2, weeks.size)].flat_map(run => run)
    prove if has_stops(tariff, rebuilt.journeys) { has_stops(tariff, near) } by {
      prove every run in weeks { has_stops(tariff, run) }
    }

    prove if are_distinct(taps_of(rebuilt.journeys)) { are_distinct(taps_of(week)) } by {
      prove weeks[..i + 1] + weeks[i + 1..] == weeks
      flat_map_join(weeks[..i + 1], weeks[i + 1..], run => run)
      part_is_distinct(weeks[..i].flat_map(run => run), week, weeks[i + 1..].flat_map(run => run))
    }

    split = split_at_deadline(tariff, week[0].start(), near, overdue, by_tap, proof_only(late))
    found = week_at_deadline(tariff, week, split, agreed_charges, by_tap, still_agreed)
    prove every at, journey in week {
      if is_price_with(tariff, split.known, agreed_charges, by_tap, journey, found[at]) {
        is_price_in(tariff, weeks, i, late, agreed, journey, found[at])
      }
    }

    prove every journey in week {
      if has_straggler(tariff, journey, split.too_late) {
        has_straggler(tariff, journey, late.stragglers)
      }
    }

    prove every at, journey in week {
      if has_straggler(tariff, journey, late.stragglers)
          and is_price_in(tariff, weeks, i, late, agreed, journey, found[at]) {
        is_price_at_deadline(tariff, rebuilt.journeys, late, agreed, journey, found[at])
      }
    }

    prove are_limits(tariff, rebuilt.journeys, late, agreed, week, found)
    most.append(found)
  }

  most
}

proof fn part_is_distinct(before: [Journey], week: [Journey], after: [Journey]) {
  claim if are_distinct(taps_of(before + week + after)) { are_distinct(taps_of(week)) }
}

// The taps that had arrived by a deadline, and the stragglers that hadn't.
data Split { known: List<Tap>, too_late: List<Arrival> }

fn split_at_deadline(
  tariff: Tariff,
  traveled: Moment,
  near: [Journey],
  overdue: Set<Tap>,
  by_tap: ByTap,
  late: ProofOnly<LateTaps>,
) -> Split {
  proved require every tap: Tap { overdue.has(tap) == late.overdue.has(tap) }
  proved require every tap: Tap {
    (by_tap.get(tap) else []) == late.stragglers.filter(each => each.tap == tap)
  }

  claim result.known == taps_at_deadline(tariff, late, traveled, near)
  claim if has_stops(tariff, near) { trips.has_stops(tariff.rules, result.known) }
  claim every each in result.too_late { late.stragglers.has(each) }

  taps = near.flat_map(journey => journey.taps)
  prove if has_stops(tariff, near) { trips.has_stops(tariff.rules, taps) }
  too_late = taps
    .flat_map(tap => by_tap.get(tap) else [])
    .filter(each => tariff.calendar.is_past_deadline(traveled, each.received))
  prove every each: Arrival {
    too_late.has(each)
      == (taps.has(each.tap)
        and late.stragglers.has(each)
        and tariff.calendar.is_past_deadline(traveled, each.received))
  }

  unknown = Set.of(too_late.map(each => each.tap))
  prove every tap in taps {
    unknown.has(tap) == any each in late.stragglers {
      each.tap == tap and tariff.calendar.is_past_deadline(traveled, each.received)
    }
  } by {
    prove unknown.has(tap) == too_late.any(each => each.tap == tap)
  }

  prove every tap in taps {
    had_arrived(tariff, late, traveled, tap) == (not overdue.has(tap) and not unknown.has(tap))
  }

  Split { known: taps.filter(tap => not overdue.has(tap) and not unknown.has(tap)), too_late }
}

spec fn has_stops(tariff: Tariff, made: [Journey]) -> Bool {
  every journey in made { trips.has_stops(tariff.rules, journey.taps) }
}

spec fn are_limits(
  tariff: Tariff,
  rebuilt: [Journey],
  late: LateTaps,
  agreed: [Agreement],
  made: [Journey],
  most: [Cents],
) -> Bool {
  most.size == made.size
    and if are_distinct(taps_of(rebuilt)) {
      every i, journey in made {
        most[i] == journey.fare
          or is_price_at_deadline(tariff, rebuilt, late, agreed, journey, most[i])
      }
    }
}

// A journey that stragglers have changed costs at most what its taps did at the deadline. So do the
// ones after it, since it may have made room under their caps.
fn week_at_deadline(
  tariff: Tariff,
  week: [Journey],
  split: Split,
  agreed: Index,
  by_tap: ByTap,
  still_agreed: Set<Tap>,
) -> List<Cents> {
  claim if trips.has_stops(tariff.rules, split.known) { succeeds }
  claim if succeeds { result.size == week.size }
  claim if succeeds and are_distinct(taps_of(week)) {
    every i, journey in week {
      result[i] == journey.fare
        or (has_straggler(tariff, journey, split.too_late)
          and is_price_with(tariff, split.known, agreed, by_tap, journey, result[i]))
    }
  }

  first = split.too_late.min_by(each => each.tap.at) else return charges.full_fares(week)
  at_deadline = priced_with(tariff, split.known, agreed, by_tap)
  shares = carried_over(at_deadline, week)
  changed =
    first_changed(tariff, week, at_deadline, first, split.too_late, still_agreed) else week.size
  List.filled_by(week.size, i => {
    is_reached = is_straggler(tariff, week[i], first.tap, first.received)
    if is_reached and i >= changed { shares[i] } else { week[i].fare }
  })
}

// Returns the first journey that the first straggler reaches and that may not be as it was at the
// deadline.
fn first_changed(
  tariff: Tariff,
  week: [Journey],
  at_deadline: [SettledJourney],
  first: Arrival,
  too_late: [Arrival],
  still_agreed: Set<Tap>,
) -> Size? {
  var positions = Map<Taps, Size>()
  for at, journey in at_deadline { positions[journey.taps] = at }

  reached = are_reached(tariff, week, too_late)
  for i, journey in week {
    if not is_straggler(tariff, journey, first.tap, first.received) { continue }
    at = positions.get(journey.taps) else return i

    // Stragglers can end an agreement in one run, and give the journey its old taps in the next.
    if at_deadline[at].agreed and not still_agreed.has(journey.taps[0]) { return i }

    // A penalty that was lifted in an earlier run stays lower, even if it's a penalty again.
    if reached[i] and journey.outcome is not :complete { return i }

    // A later tap can also reorder journeys that start at one instant, and leave their taps alone.
    ahead = at_deadline.get(at - 1) else continue
    is_still_ahead = i > 0 and week[i - 1].taps[0] == ahead.taps[0]
    if ahead.taps[0].at == journey.start() and not is_still_ahead { return i }
  }

  none
}

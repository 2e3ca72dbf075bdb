// A tap just after the start of a fare week can extend or cut short a journey of the week before.
// It's a straggler if it arrives in time for its own week, but after that journey's deadline.
import ./accounts { Arrival }
import ./charges
import ./deadlines
import ./journeys { Journey }
import ./tariff { Cents, Rules, Tariff }
import ./trips { Tap }

// All of a rider's taps that missed a deadline, in this run or an earlier one.
pub data Missed { overdue: List<Tap>, stragglers: List<Arrival> }

// No tap that's longer than this after a journey's start can change its fare.
fn reach(rules: Rules) -> Duration {
  1m * (Int(rules.transfers.window_minutes) + Int(rules.max_trip_minutes))
    + 1s * Int(rules.repeat_seconds)
}

// The journey that such a tap changes may only be uploaded later, so the account keeps them all.
pub fn may_straggle(tariff: Tariff, tap: Tap, received: Moment) -> Bool {
  tariff.calendar.is_past_deadline(tap.at - reach(tariff.rules), received)
}

pub fn is_straggler(tariff: Tariff, journey: Journey, tap: Tap, received: Moment) -> Bool {
  tap.at - journey.start() <= reach(tariff.rules)
    and tariff.calendar.is_past_deadline(journey.start(), received)
}

pub spec fn has_straggler(tariff: Tariff, journey: Journey, stragglers: [Arrival]) -> Bool {
  any each in stragglers { is_straggler(tariff, journey, each.tap, each.received) }
}

// Says for each journey whether a straggler could ever have lowered it. For a penalty, that takes
// its tap off.
pub fn are_reached(tariff: Tariff, made: [Journey], stragglers: [Arrival]) -> List<Bool> {
  claim result.size == made.size and every i, journey in made {
    if result[i] { has_straggler(tariff, journey, stragglers) }
  }

  sorted = stragglers.sorted_by(each => each.tap.at)
  made.map(journey => {
    later = sorted[sorted.partition_point(each => each.tap.at < journey.start())..]
    near =
      later[..later.partition_point(each => each.tap.at - journey.start() <= reach(tariff.rules))]
    near.any(each => {
      is_straggler(tariff, journey, each.tap, each.received)
        and (journey.outcome is :complete
          or trips.ends_trip(tariff.rules, journey.taps[0], each.tap))
    })
  })
}

// Returns the taps that are stragglers for the journey that they're in.
pub fn straggling_taps(tariff: Tariff, made: [Journey], stragglers: [Arrival]) -> List<Tap> {
  arrivals = Map.of(stragglers, each => (each.tap, each.received))
  made.flat_map(journey => journey.taps.filter(tap => {
    arrivals.get(tap) is some(received) and is_straggler(tariff, journey, tap, received)
  }))
}

// Returns the most that each journey may be charged, so that no straggler raises it.
pub fn limits(tariff: Tariff, rebuilt: [Journey], missed: Missed) -> List<Cents> {
  claim if has_stops(tariff, rebuilt) { succeeds }
  claim if succeeds { are_limits(tariff, rebuilt, missed.stragglers, result) }

  if missed.stragglers.is_empty() { return charges.full_fares(rebuilt) }

  by_tap = Map.of(missed.stragglers, each => (each.tap, each))
  overdue = Set.of(missed.overdue)
  weeks = rebuilt.chunks_by(journey => tariff.calendar.week_of(journey.start()))
  var most = List<Cents>()
  for i, week in weeks {
    invariant are_limits(tariff, weeks[..i].flat_map(run => run), missed.stragglers, most)

    // Only its neighbors can change a week's journeys or their caps.
    near = weeks[max(i - 1, 0)..min(i + 2, weeks.size)].flat_map(run => run)
    prove if has_stops(tariff, rebuilt) { has_stops(tariff, near) } by {
      prove every run in weeks { has_stops(tariff, run) }
    }

    most.append(week_limits(tariff, week, taps_except(near, overdue), by_tap))
  }

  most
}

fn taps_except(made: [Journey], left_out: Set<Tap>) -> List<Tap> {
  claim every tap in result { made.any(journey => journey.taps.has(tap)) }

  made.flat_map(journey => journey.taps).filter(tap => not left_out.has(tap))
}

spec fn has_stops(tariff: Tariff, made: [Journey]) -> Bool {
  every journey in made { trips.has_stops(tariff.rules, journey.taps) }
}

spec fn are_limits(tariff: Tariff, made: [Journey], stragglers: [Arrival], most: [Cents]) -> Bool {
  most.size == made.size and every i, journey in made {
    most[i] == journey.fare or has_straggler(tariff, journey, stragglers)
  }
}

// A journey that stragglers have changed costs at most what its taps did at the deadline. So do the
// ones after it, since it may have made room under their caps.
fn week_limits(
  tariff: Tariff,
  week: [Journey],
  near: [Tap],
  suspects: Map<Tap, Arrival>,
) -> List<Cents> {
  claim if trips.has_stops(tariff.rules, near) { succeeds }
  claim if succeeds { are_limits(tariff, week, suspects.values(), result) }

  late = near
    .filter_map(tap => suspects.get(tap))
    .filter(each => tariff.calendar.is_past_deadline(week[0].start(), each.received))
  first = late.min_by(each => each.tap.at) else return charges.full_fares(week)

  unknown = Set.of(late.map(each => each.tap))
  at_deadline = charges.by_tariff(tariff, near.filter(tap => not unknown.has(tap)))
  unchanged = Set.of(at_deadline.map(journey => journey.taps))
  shares = deadlines.carried_over(at_deadline, week)
  changed = week.find_where(journey => {
    is_straggler(tariff, journey, first.tap, first.received) and not unchanged.has(journey.taps)
  }) else week.size

  List.filled_by(week.size, i => {
    is_reached = is_straggler(tariff, week[i], first.tap, first.received)
    if is_reached and i >= changed { shares[i] } else { week[i].fare }
  })
}

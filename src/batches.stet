// Divides a rider's new taps into the timely ones and the overdue ones. A tap is overdue if it
// arrived after the collection deadline of its own week.
import ./accounts { Arrival }
import ./tariff { Tariff }
import ./trips { Tap }
import ./week_ends

// A run's new taps for one rider. They're sorted, so that the order of uploads can't matter.
pub data Batch { timely: List<Tap>, overdue: List<Tap>, timing: Timing }

// When the first of a run's timely taps arrived, and when each did.
pub data Timing { first: Moment?, arrivals: List<Arrival> }

pub fn Timing.stragglers(self, tariff: Tariff) -> List<Arrival> {
  @arrivals.filter(each => week_ends.may_straggle(tariff, each.tap, each.received))
}

pub spec fn is_timely(tariff: Tariff, arrivals: Map<Tap, Moment>, tap: Tap) -> Bool {
  arrivals.get(tap) is some(received) and not tariff.calendar.is_past_deadline(tap.at, received)
}

pub spec fn is_split(tariff: Tariff, arrivals: Map<Tap, Moment>, batch: Batch) -> Bool {
  (every tap: Tap {
    batch.timely.count_of(tap) == if is_timely(tariff, arrivals, tap) { 1 } else { 0 }
  })
    and (every tap: Tap {
      is_overdue = arrivals.has(tap) and not is_timely(tariff, arrivals, tap)
      batch.overdue.count_of(tap) == if is_overdue { 1 } else { 0 }
    })
    and batch.timing.arrivals.size == batch.timely.size
    and (every i, each in batch.timing.arrivals {
      each.tap == batch.timely[i] and arrivals.get(each.tap) == each.received
    })
    and if batch.timing.first is some(first) {
      batch.timely.any(tap => arrivals.get(tap) == first)
        and batch.timely.all(tap => arrivals.get(tap) is some(received) and first <= received)
    } else {
      batch.timely.is_empty()
    }
}

pub fn split(tariff: Tariff, arrivals: Map<Tap, Moment>) -> Batch {
  claim is_split(tariff, arrivals, result)
  claim result.timely == trips.by_time(result.timely)
    and result.overdue == trips.by_time(result.overdue)

  var timely = List<Tap>(), overdue = List<Tap>()
  var first_timely: Moment? = none
  for tap, received in arrivals {
    invariant every other: Tap {
      is_done = arrivals.has(other) and not _rest.has(other)
      timely.count_of(other) == (if is_done and is_timely(tariff, arrivals, other) { 1 } else { 0 })
        and overdue.count_of(other)
          == if is_done and not is_timely(tariff, arrivals, other) { 1 } else { 0 }
    }

    invariant every other in timely {
      first_timely is some(first) and arrivals.get(other) is some(at) and first <= at
    }

    invariant if first_timely is some(first) { timely.any(other => arrivals.get(other) == first) }

    if tariff.calendar.is_past_deadline(tap.at, received) {
      overdue.push(tap)
    } else {
      timely.push(tap)
      first_timely = min(first_timely else received, received)
    }
  }

  proof trips.one_order(timely, trips.by_time(timely))
  proof trips.one_order(overdue, trips.by_time(overdue))
  sorted = trips.by_time(timely)
  Batch {
    timely: sorted,
    overdue: trips.by_time(overdue),
    timing: Timing {
      first: first_timely,
      arrivals: sorted.map(tap => Arrival { tap, received: arrivals[tap] }),
    },
  }
}

// A journey that late taps have lowered costs less than it would without them. So the ceilings
// leave room to collect what was waived on it, when an older upload opens its week again.
import ./accounts { Arrival, SettledJourney, charged_for }
import ./charges
import ./deadlines { carried_over }
import ./journeys { Journey }
import ./late_agreements { is_agreed_late }
import ./payable
import ./tariff { Cents, Tariff }
import ./trips { Tap }
import ./week_ends { Missed }

// What the earlier runs have left. For a rider with no overdue taps, the two lists are the same.
pub data History {
  settled: [SettledJourney],
  without_overdue: [SettledJourney],
  stragglers: [Arrival],
}

// An earlier run's late taps may have lowered the journey, and this is no less than was settled.
// That's no reason to waive anything on a journey that gains a tap which beat its deadline, unless
// it has a late transfer.
pub spec fn stays_lowered(
  tariff: Tariff,
  past: History,
  missed: Missed,
  rebuilt: [Journey],
  journey: Journey,
  cents: Int,
) -> Bool {
  opaque
  paid = charged_for(past.settled, journey.taps)
  late = week_ends.late_taps(tariff, rebuilt, missed)
  paid <= cents
    and (paid < charged_for(past.without_overdue, journey.taps)
      or past.settled.any(
        each => is_agreed_late(each, missed.overdue) and each.taps.any(tap => journey.taps.has(tap))
      )
      or week_ends.has_straggler(tariff, journey, past.stragglers))
    and (journey.taps.all(tap => accounts.taps_in(past.settled).has(tap) or late.has(tap))
      or (journey.transfers > 0 and journeys.has_late_trip(journey, late)))
}

// Returns the most that each journey may be charged, now that the timely taps have rebuilt it.
pub fn limits(
  tariff: Tariff,
  past: History,
  timely: [Tap],
  missed: Missed,
  rebuilt: [Journey],
  ceilings: [Cents],
) -> List<Cents> {
  spec taps = rebuilt.flat_map(journey => journey.taps)
  require ceilings.size == rebuilt.size
  proved require every tap in taps { accounts.taps_in(past.settled).has(tap) or timely.has(tap) }

  claim if trips.has_stops(tariff.rules, taps) { succeeds }
  claim if succeeds { result.size == rebuilt.size }
  claim if succeeds and trips.are_distinct(taps) {
    every i, journey in rebuilt {
      result[i] == journey.fare or stays_lowered(tariff, past, missed, rebuilt, journey, result[i])
    }
  }

  paid = carried_over(past.settled, rebuilt)
  if_lost = carried_over(past.without_overdue, rebuilt)
  are_reached = week_ends.are_reached(tariff, rebuilt, past.stragglers)

  // An agreement lowers both lists alike, which hides what its overdue taps had taken off.
  agreed = late_agreements.with_overdue_taps(past.settled, missed.overdue)
  agreed_taps = Set.of(agreed.flat_map(each => each.taps))

  straggling = week_ends.straggling_taps(tariff, rebuilt, missed.stragglers)
  late = missed.overdue + straggling
  in_time = Set.of(timely).difference(Set.of(late))

  spec all_late = week_ends.late_taps(tariff, rebuilt, missed)
  prove every tap in late { all_late.has(tap) }
  prove every tap: Tap {
    if agreed_taps.has(tap) {
      past.settled.any(each => is_agreed_late(each, missed.overdue) and each.taps.has(tap))
    }
  }

  prove every journey in rebuilt {
    every tap in journey.taps {
      in_time.has(tap) or accounts.taps_in(past.settled).has(tap) or all_late.has(tap)
    }
  }

  are_lowered = List.filled_by(rebuilt.size, i => {
    paid[i] < if_lost[i]
      or rebuilt[i].taps.any(tap => agreed_taps.has(tap))
      or (are_reached[i] and rebuilt[i].outcome is not :complete)
  })

  held: List<Cents> = List.filled_by(rebuilt.size, i => {
    stays = are_lowered[i] and not rebuilt[i].taps.any(tap => in_time.has(tap))
    if stays { paid[i] } else { rebuilt[i].fare }
  })

  if straggling.is_empty() { return held }

  // Where such a journey does rise, it's not for a trip whose taps all missed its deadline.
  on_time = payable.set_aside(tariff, copy rebuilt, late)
  other_trips = charges.charge(tariff, on_time, deadlines.lower_of(ceilings, held))
  List.filled_by(rebuilt.size, i => {
    has_late_transfer = rebuilt[i].transfers > 0 and on_time[i].payable is not none
    if has_late_transfer and (are_lowered[i] or are_reached[i]) {
      max(paid[i], other_trips[i].charged)
    } else {
      held[i]
    }
  })
}

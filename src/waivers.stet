// A journey that late taps have lowered costs less than it would without them. So the ceilings
// leave room to collect what was waived on it, when an older upload opens its week again.
import ./accounts { Arrival, SettledJourney, charged_for }
import ./charges { Charge }
import ./deadlines { carried_over }
import ./journeys { Journey }
import ./late_agreements { is_agreed_late }
import ./tariff { Cents, Tariff }
import ./trips { Tap }
import ./week_ends { Missed }

// What the earlier runs have left. For a rider with no overdue taps, the two lists are the same.
pub data History {
  settled: [SettledJourney],
  without_overdue: [SettledJourney],
  stragglers: [Arrival],
}

// An earlier run's late taps may have lowered the journey, and this is no less than was settled.
// That's no reason to waive anything on a journey that gains a tap which beat its deadline, unless
// the rider has a late transfer.
pub spec fn stays_lowered(
  tariff: Tariff,
  past: History,
  missed: Missed,
  rebuilt: [Journey],
  journey: Journey,
  cents: Int,
) -> Bool {
  opaque
  paid = charged_for(past.settled, journey.taps)
  late = week_ends.late_taps(tariff, rebuilt, missed)
  paid <= cents
    and (paid < charged_for(past.without_overdue, journey.taps)
      or past.settled.any(
        each => is_agreed_late(each, missed.overdue) and each.taps.any(tap => journey.taps.has(tap))
      )
      or week_ends.has_straggler(tariff, journey, past.stragglers))
    and (journey.taps.all(tap => accounts.taps_in(past.settled).has(tap) or late.has(tap))
      or rebuilt.any(each => journeys.has_late_transfer(each, late)))
}

// Returns the most that each journey may be charged, given what the timely taps would make of it.
pub fn limits(
  tariff: Tariff,
  past: History,
  timely: [Tap],
  missed: Missed,
  reopened: [Charge],
) -> List<Cents> {
  proved require every tap in charges.taps_in(reopened) {
    accounts.taps_in(past.settled).has(tap) or timely.has(tap)
  }

  claim if trips.has_stops(tariff.rules, charges.taps_in(reopened)) { succeeds }
  claim if succeeds { result.size == reopened.size }
  claim if succeeds and trips.are_distinct(charges.taps_in(reopened)) {
    every i, each in reopened {
      result[i] == each.journey.fare
        or stays_lowered(
          tariff,
          past,
          missed,
          charges.journeys_of(reopened),
          each.journey,
          result[i],
        )
    }
  }

  rebuilt = reopened.map(each => each.journey)
  proof flat_map_same(rebuilt, journey => journey.taps, reopened, each => each.journey.taps)
  paid = carried_over(past.settled, rebuilt)
  if_lost = carried_over(past.without_overdue, rebuilt)
  are_reached = week_ends.are_reached(tariff, rebuilt, past.stragglers)

  // An agreement lowers both lists alike, which hides what its overdue taps had taken off.
  agreed = late_agreements.with_overdue_taps(past.settled, missed.overdue)
  agreed_taps = Set.of(agreed.flat_map(each => each.taps))

  late = missed.overdue + week_ends.straggling_taps(tariff, rebuilt, missed.stragglers)
  in_time = Set.of(timely).difference(Set.of(late))
  late_trips = deadlines.overdue_trips(reopened, late)
  other_trips = if late_trips.is_empty() {
    reopened.map(each => each.charged)
  } else {
    carried_over(deadlines.charged_without(tariff, reopened, late_trips), rebuilt)
  }

  spec all_late = week_ends.late_taps(tariff, rebuilt, missed)
  prove rebuilt == charges.journeys_of(reopened)
  prove every tap in late { all_late.has(tap) }
  prove late_trips.is_empty()
      or rebuilt.any(each => journeys.has_late_transfer(each, all_late)) by {
    prove every each in rebuilt {
      if journeys.has_late_transfer(each, late) { journeys.has_late_transfer(each, all_late) }
    }
  }

  prove every tap: Tap {
    if agreed_taps.has(tap) {
      past.settled.any(each => is_agreed_late(each, missed.overdue) and each.taps.has(tap))
    }
  }

  prove every journey in rebuilt {
    every tap in journey.taps {
      in_time.has(tap) or accounts.taps_in(past.settled).has(tap) or all_late.has(tap)
    }
  }

  List.filled_by(rebuilt.size, i => {
    is_lowered = paid[i] < if_lost[i] or rebuilt[i].taps.any(tap => agreed_taps.has(tap))
    if not is_lowered and not are_reached[i] { return rebuilt[i].fare }

    // `reopened` counts fares toward the caps that will be waived, so it may charge too little.
    gains_tap = rebuilt[i].taps.any(tap => in_time.has(tap))
    if gains_tap and late_trips.is_empty() { return rebuilt[i].fare }

    // No record says whether a straggler lowered a fare, or a cap or an undercharge did.
    may_rise = gains_tap or (not is_lowered and rebuilt[i].outcome is :complete)
    if may_rise { max(paid[i], other_trips[i]) } else { paid[i] }
  })
}

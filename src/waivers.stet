// A journey that late taps have lowered costs less than it would without them. So the ceilings
// leave room to collect what was waived on it, when an older upload opens its week again.
import ./accounts { Arrival, SettledJourney, charged_for, taps_in }
import ./agreements
import ./carrying { carried_over }
import ./charges
import ./journeys { Journey }
import ./late_agreements { is_agreed_late }
import ./late_terms { as_counted, as_settled }
import ./payable
import ./tariff { Cents, Tariff }
import ./terms { Rebuilt, Terms }
import ./trips { Tap }
import ./week_ends { LateTaps }

// What the earlier runs have left. For a rider with no overdue taps, the two lists are the same.
pub data History {
  settled: [SettledJourney],
  without_overdue: [SettledJourney],
  stragglers: [Arrival],
}

// An earlier run's late taps may have lowered the journey, and this is no less than was settled.
// That's no reason to waive anything on a journey that gains a tap which beat its deadline, unless
// it has a late transfer.
pub spec fn stays_lowered(
  tariff: Tariff,
  past: History,
  late: LateTaps,
  rebuilt: [Journey],
  journey: Journey,
  cents: Int,
) -> Bool {
  opaque
  paid = charged_for(past.settled, journey.taps)
  too_late = week_ends.late_taps(tariff, rebuilt, late)
  paid <= cents
    and (paid < charged_for(past.without_overdue, journey.taps)
      or was_lowered_unmarked(tariff, past, late, journey, cents)
      or week_ends.has_straggler(tariff, journey, past.stragglers))
    and (journey.taps.all(tap => taps_in(past.settled).has(tap) or too_late.has(tap))
      or (journey.transfers > 0 and journeys.has_late_trip(journey, too_late)))
}

// This run has ended an agreement for a journey with overdue taps. With what was forgiven added
// back, they had lowered it, and this is no less than it cost then.
spec fn was_lowered_unmarked(
  tariff: Tariff,
  past: History,
  late: LateTaps,
  journey: Journey,
  cents: Int,
) -> Bool {
  was_agreed_late(past, late, journey)
    and as_counted(tariff, past.settled, late, past.without_overdue) returns paid
    and as_counted(tariff, past.without_overdue, late, none) returns if_lost
    and charged_for(paid, journey.taps) <= cents
    and charged_for(paid, journey.taps) < charged_for(if_lost, journey.taps)
}

spec fn was_agreed_late(past: History, late: LateTaps, journey: Journey) -> Bool {
  agreements.is_agreed_charge(past.settled, journey, none) and any tap in journey.taps {
    past.settled.any(each => is_agreed_late(each, late.overdue) and each.taps.has(tap))
  }
}

// What a journey was paid before this run, and whether overdue taps had lowered it.
data Standing { paid: Cents, is_lowered: Bool }

// An agreement lowers both lists alike. So once it ends, its journey goes by what it would have
// cost. That's slow to work out, and doesn't matter for one with a tap that's `charged_anyway`.
fn standings(
  tariff: Tariff,
  past: History,
  late: LateTaps,
  rebuilt: Rebuilt,
  charged_anyway: Set<Tap>,
) -> List<Standing> {
  claim if trips.has_stops(tariff.rules, taps_in(past.settled) + taps_in(past.without_overdue)) {
    succeeds
  }

  claim if succeeds { result.size == rebuilt.journeys.size }
  claim if succeeds and trips.are_distinct(rebuilt.journeys.flat_map(journey => journey.taps)) {
    every i, journey in rebuilt.journeys {
      settled = charged_for(past.settled, journey.taps)
      settled <= result[i].paid
        and (not result[i].is_lowered
          or settled < charged_for(past.without_overdue, journey.taps)
          or was_lowered_unmarked(tariff, past, late, journey, result[i].paid))
    }
  }

  (paid, if_lost) = (
    carried_over(past.settled, rebuilt.journeys),
    carried_over(past.without_overdue, rebuilt.journeys),
  )
  plain = List.filled_by(rebuilt.journeys.size, i => Standing {
    paid: paid[i],
    is_lowered: paid[i] < if_lost[i],
  })

  marked = Set.of(agreements.marked_in(past.settled).flat_map(each => each.taps))
  if not any i, journey in rebuilt.journeys {
    has_lost_mark(rebuilt, i, marked) and not journey.taps.any(tap => charged_anyway.has(tap))
  } {
    return plain
  }

  agreed_late = late_agreements.with_overdue_taps(past.settled, late.overdue)
  marked_late = Set.of(agreed_late.flat_map(each => each.taps))
  prove every tap: Tap {
    if marked_late.has(tap) {
      past.settled.any(each => is_agreed_late(each, late.overdue) and each.taps.has(tap))
    }
  }

  prove every i, journey in rebuilt.journeys {
    if has_lost_mark(rebuilt, i, marked_late) { was_agreed_late(past, late, journey) }
  }

  in_full =
    carried_over(as_counted(tariff, past.settled, late, past.without_overdue), rebuilt.journeys)
  in_full_if_lost =
    carried_over(as_counted(tariff, past.without_overdue, late, none), rebuilt.journeys)
  List.filled_by(rebuilt.journeys.size, i => {
    if not has_lost_mark(rebuilt, i, marked) { return plain[i] }
    is_hidden = has_lost_mark(rebuilt, i, marked_late) and in_full[i] < in_full_if_lost[i]
    Standing { paid: max(paid[i], in_full[i]), is_lowered: plain[i].is_lowered or is_hidden }
  })
}

fn has_lost_mark(rebuilt: Rebuilt, i: Int, marked: Set<Tap>) -> Bool {
  rebuilt.terms[i].agreed_charge is none and rebuilt.journeys[i].taps.any(tap => marked.has(tap))
}

// A straggler that finishes a trip lifts a penalty, which is still in the price at the deadline. So
// that price doesn't keep such a journey's waiver. This returns the taps of those that have one.
fn waived_since_lifted(
  tariff: Tariff,
  past: History,
  late: LateTaps,
  rebuilt: [Journey],
) -> Set<Tap> {
  claim if trips.has_stops(tariff.rules, taps_in(past.settled)) { succeeds }

  too_late = Set.of(week_ends.straggling_taps(tariff, rebuilt, past.stragglers))
  lifted =
    rebuilt.filter(journey => has_half_trip(journey, too_late)).flat_map(journey => journey.taps)
  if lifted.is_empty() { return Set() }

  waived =
    as_settled(tariff, past.settled, late, none).filter(each => each.counted < each.collectable)
  Set.of(lifted).intersection(Set.of(waived.flat_map(each => each.journey.taps)))
}

fn has_half_trip(journey: Journey, too_late: Set<Tap>) -> Bool {
  var from = 0
  for leg in journey.legs {
    count = journey.taps[from..from + leg.tap_count].count(tap => too_late.has(tap))
    if 0 < count < leg.tap_count { return true }
    from += leg.tap_count
  }

  false
}

// Returns the most that each journey may be charged, now that the timely taps have rebuilt it.
pub fn limits(
  tariff: Tariff,
  past: History,
  timely: [Tap],
  late: LateTaps,
  rebuilt: Rebuilt,
  ceilings: [Cents],
) -> List<Cents> {
  spec taps = rebuilt.journeys.flat_map(journey => journey.taps)
  require ceilings.size == rebuilt.journeys.size
  proved require every journey in rebuilt.journeys { journeys.has_right_fare(tariff, journey) }
  proved require every tap in taps { taps_in(past.settled).has(tap) or timely.has(tap) }

  claim if trips.has_stops(
    tariff.rules,
    taps + taps_in(past.settled) + taps_in(past.without_overdue),
  ) {
    succeeds
  }

  claim if succeeds { result.size == rebuilt.journeys.size }
  claim if succeeds and trips.are_distinct(taps) {
    every i, journey in rebuilt.journeys {
      result[i] == journey.fare
        or stays_lowered(tariff, past, late, rebuilt.journeys, journey, result[i])
    }
  }

  are_reached = week_ends.are_reached(tariff, rebuilt.journeys, past.stragglers)
  waived = waived_since_lifted(tariff, past, late, rebuilt.journeys)
  straggling = week_ends.straggling_taps(tariff, rebuilt.journeys, late.stragglers)
  too_late = late.overdue + straggling
  in_time = Set.of(timely).difference(Set.of(too_late))
  before =
    standings(tariff, past, late, rebuilt, if straggling.is_empty() { in_time } else { Set() })

  spec all_late = week_ends.late_taps(tariff, rebuilt.journeys, late)
  prove every tap in too_late { all_late.has(tap) }
  prove every journey in rebuilt.journeys {
    every tap in journey.taps {
      in_time.has(tap) or taps_in(past.settled).has(tap) or all_late.has(tap)
    }
  }

  are_lowered = List.filled_by(rebuilt.journeys.size, i => {
    is_lifted = rebuilt.journeys[i].outcome is not :complete
      or rebuilt.journeys[i].taps.any(tap => waived.has(tap))
    before[i].is_lowered or (are_reached[i] and is_lifted)
  })

  held: List<Cents> = List.filled_by(rebuilt.journeys.size, i => {
    stays = are_lowered[i] and not rebuilt.journeys[i].taps.any(tap => in_time.has(tap))
    if stays { before[i].paid } else { rebuilt.journeys[i].fare }
  })

  if straggling.is_empty() { return held }

  // Where such a journey does rise, it's not for a trip whose taps all missed its deadline.
  parts = payable.parts(tariff, rebuilt.journeys, too_late)
  terms = List.filled_by(parts.size, i => Terms { ..rebuilt.terms[i], payable: parts[i] })
  on_time = Rebuilt { journeys: rebuilt.journeys, terms }
  prove every journey in rebuilt.journeys {
    if journeys.has_late_trip(journey, too_late) { journeys.has_late_trip(journey, all_late) }
  }

  prove every i, journey in rebuilt.journeys {
    if journey.transfers > 0 and parts[i] is not none { journeys.has_late_trip(journey, all_late) }
  }

  other_trips = charges.charge(tariff, on_time, charges.lower_of(ceilings, held))
  List.filled_by(rebuilt.journeys.size, i => {
    has_late_transfer = rebuilt.journeys[i].transfers > 0 and parts[i] is not none
    if has_late_transfer and (are_lowered[i] or are_reached[i]) {
      max(before[i].paid, other_trips[i].charged)
    } else {
      held[i]
    }
  })
}

// Keeps what an earlier run waived from being collected when an older upload opens its week again.
// The deadlines' limits aren't enough for that, since a journey that late taps have lowered costs
// less than it would without them.
import ./accounts { Arrival, SettledJourney, charged_for, taps_in }
import ./agreements
import ./carrying { carried_over }
import ./charges
import ./journeys { Journey }
import ./late_agreements { is_agreed_late }
import ./late_terms { as_counted, as_settled }
import ./tariff { Cents, Tariff }
import ./terms { Rebuilt }
import ./trips { Tap }
import ./week_ends { LateTaps }

// What the earlier runs have left. For a rider with no overdue taps, the two lists are the same.
pub data History {
  settled: [SettledJourney],
  without_overdue: [SettledJourney],
  stragglers: [Arrival],
}

spec fn History.taps(self) -> [Tap] { taps_in(@settled) + taps_in(@without_overdue) }

// An earlier run's late taps may have lowered the journey, and this is no less than was settled.
// That's no reason to waive anything on a journey that gains a tap which beat its deadline, unless
// it has a late transfer.
pub spec fn stays_lowered(
  tariff: Tariff,
  past: History,
  late: LateTaps,
  rebuilt: [Journey],
  journey: Journey,
  cents: Int,
) -> Bool {
  opaque
  paid = charged_for(past.settled, journey.taps)
  too_late = week_ends.late_taps(tariff, rebuilt, late)
  paid <= cents
    and (paid < charged_for(past.without_overdue, journey.taps)
      or was_lowered_unmarked(tariff, past, late, journey, cents)
      or week_ends.has_straggler(tariff, journey, past.stragglers))
    and (journey.taps.all(tap => taps_in(past.settled).has(tap) or too_late.has(tap))
      or (journey.transfers > 0 and journeys.has_late_trip(journey, too_late)))
}

// This run has ended an agreement for a journey with overdue taps. With what was forgiven added
// back, they had lowered it, and this is no less than it cost then.
spec fn was_lowered_unmarked(
  tariff: Tariff,
  past: History,
  late: LateTaps,
  journey: Journey,
  cents: Int,
) -> Bool {
  was_agreed_late(past, late, journey)
    and as_counted(tariff, past.settled, late, past.without_overdue) returns paid
    and as_counted(tariff, past.without_overdue, late, none) returns without_overdue
    and charged_for(paid, journey.taps) <= cents
    and charged_for(paid, journey.taps) < charged_for(without_overdue, journey.taps)
}

spec fn was_agreed_late(past: History, late: LateTaps, journey: Journey) -> Bool {
  agreements.is_agreed_charge(past.settled, journey, none) and any tap in journey.taps {
    past.settled.any(each => is_agreed_late(each, late.overdue) and each.taps.has(tap))
  }
}

// What earlier runs and this one have done to a rebuilt journey.
data Standing {
  paid: Cents,
  is_lowered_by_overdue: Bool,  // it was paid less than its taps cost without the overdue ones
  is_near_straggler: Bool,      // an earlier run's straggler could have changed it
  is_penalty: Bool,
  is_waived_since_lifted: Bool,  // it has a waiver, and a straggler finished one of its trips
  gains_timely_tap: Bool,        // this run adds a tap that beat the journey's deadline
  has_late_transfer: Bool,       // it has several trips, and all of one's taps missed a deadline
}

// No record says whether a straggler had lifted a penalty before another tap brought it back, so
// any penalty near one is taken to have been lowered.
fn Standing.is_lowered(self) -> Bool {
  @is_lowered_by_overdue or (@is_near_straggler and (@is_penalty or @is_waived_since_lifted))
}

// A journey that late taps have lowered rises again only if it gains a tap that beat its deadline.
fn Standing.stays_as_paid(self) -> Bool { @is_lowered() and not @gains_timely_tap }

// Neither that nor any other journey near a straggler rises for a late transfer.
fn Standing.is_spared_transfer(self) -> Bool {
  @has_late_transfer and (@is_lowered() or @is_near_straggler)
}

// Says whether either of those two rules would apply, if the journey had been lowered.
fn Standing.can_be_held(self) -> Bool { not @gains_timely_tap or @has_late_transfer }

// Returns the most that each journey may be charged, now that the timely taps have rebuilt it. The
// other limits decide how much room the earlier journeys leave under the caps.
pub fn limits_keeping_waivers(
  tariff: Tariff,
  past: History,
  timely: [Tap],
  late: LateTaps,
  rebuilt: Rebuilt,
  other_limits: [Cents],
) -> List<Cents> {
  require other_limits.size == rebuilt.journeys.size
  proved require are_rebuilt_from(tariff, past, timely, rebuilt)

  claim if trips.has_stops(tariff.rules, rebuilt.taps() + past.taps()) { succeeds }
  claim if succeeds { result.size == rebuilt.journeys.size }
  claim if succeeds and trips.are_distinct(rebuilt.taps()) {
    every i, journey in rebuilt.journeys {
      result[i] == journey.fare
        or stays_lowered(tariff, past, late, rebuilt.journeys, journey, result[i])
    }
  }

  straggling = week_ends.straggling_taps(tariff, rebuilt.journeys, late.stragglers)
  settled = standings_as_settled(tariff, past, timely, late, straggling, rebuilt.journeys)
  standings = before_ended_marks(tariff, past, late, rebuilt, settled)

  spec all_late = week_ends.late_taps(tariff, rebuilt.journeys, late)
  prove every tap in late.overdue + straggling { all_late.has(tap) }
  prove every journey in rebuilt.journeys {
    if journeys.has_late_trip(journey, late.overdue + straggling) {
      journeys.has_late_trip(journey, all_late)
    }
  }

  prove if trips.are_distinct(rebuilt.taps()) {
    every i, journey in rebuilt.journeys {
      if standings[i].has_late_transfer {
        journey.transfers > 0 and journeys.has_late_trip(journey, all_late)
      }
    }
  }

  held: List<Cents> = List.filled_by(standings.size, i => {
    if standings[i].stays_as_paid() { standings[i].paid } else { rebuilt.journeys[i].fare }
  })

  if not standings.any(standing => standing.is_spared_transfer()) { return held }

  // A journey that's spared its late transfer may still rise to what its other trips cost.
  in_time = rebuilt.setting_aside(tariff, late.overdue + straggling)
  other_trips = charges.charge(tariff, in_time, charges.lower_of(other_limits, held))
  List.filled_by(standings.size, i => {
    standing = standings[i]
    if standing.is_spared_transfer() { max(standing.paid, other_trips[i].charged) } else { held[i] }
  })
}

spec fn are_rebuilt_from(tariff: Tariff, past: History, timely: [Tap], rebuilt: Rebuilt) -> Bool {
  every i, journey in rebuilt.journeys {
    journeys.has_right_fare(tariff, journey)
      and agreements.is_agreed_charge(past.settled, journey, rebuilt.terms[i].agreed_charge)
      and journey.taps.all(tap => taps_in(past.settled).has(tap) or timely.has(tap))
  }
}

fn standings_as_settled(
  tariff: Tariff,
  past: History,
  timely: [Tap],
  late: LateTaps,
  straggling: [Tap],
  rebuilt: [Journey],
) -> List<Standing> {
  claim if trips.has_stops(tariff.rules, taps_in(past.settled)) { succeeds }
  claim if succeeds { result.size == rebuilt.size }
  claim if succeeds and trips.are_distinct(rebuilt.flat_map(journey => journey.taps)) {
    every i, journey in rebuilt {
      result[i].paid == charged_for(past.settled, journey.taps)
        and result[i].is_lowered_by_overdue
          == (result[i].paid < charged_for(past.without_overdue, journey.taps))
    }
  }

  claim if succeeds {
    missed = late.overdue + straggling
    every i, journey in rebuilt {
      (not result[i].is_near_straggler or week_ends.has_straggler(tariff, journey, past.stragglers))
        and (result[i].gains_timely_tap
          or journey.taps.all(tap => not timely.has(tap) or missed.has(tap)))
        and (not result[i].has_late_transfer
          or (journey.transfers > 0 and journeys.has_late_trip(journey, missed)))
    }
  }

  paid = carried_over(past.settled, rebuilt)
  without_overdue = carried_over(past.without_overdue, rebuilt)
  are_reached = week_ends.are_reached(tariff, rebuilt, past.stragglers)
  waived = waived_since_lifted(tariff, past, late, rebuilt)
  too_late = Set.of(late.overdue + straggling)
  in_time = Set.of(timely).difference(too_late)
  List.filled_by(rebuilt.size, i => {
    journey = rebuilt[i]
    Standing {
      paid: paid[i],
      is_lowered_by_overdue: paid[i] < without_overdue[i],
      is_near_straggler: are_reached[i],
      is_penalty: journey.outcome is not :complete,
      is_waived_since_lifted: journey.taps.any(tap => waived.has(tap)),
      gains_timely_tap: journey.taps.any(tap => in_time.has(tap)),
      // With no straggler, every late trip is an overdue one, which the terms already set aside.
      has_late_transfer: not straggling.is_empty() and has_late_transfer(journey, too_late),
    }
  })
}

fn has_late_transfer(journey: Journey, too_late: Set<Tap>) -> Bool {
  claim if result {
    journey.transfers > 0 and journeys.has_late_trip(journey, too_late.keys())
  }

  if journey.transfers == 0 { return false }

  var from = 0
  for leg in journey.legs {
    if journey.taps[from..from + leg.tap_count].all(tap => too_late.has(tap)) { return true }
    from += leg.tap_count
  }

  false
}

// A straggler that finishes a trip lifts a penalty, which is still in the price at the deadline. So
// that price doesn't keep such a journey's waiver. This returns the taps of those that have one.
fn waived_since_lifted(
  tariff: Tariff,
  past: History,
  late: LateTaps,
  rebuilt: [Journey],
) -> Set<Tap> {
  claim if trips.has_stops(tariff.rules, taps_in(past.settled)) { succeeds }

  straggling = Set.of(week_ends.straggling_taps(tariff, rebuilt, past.stragglers))
  lifted =
    rebuilt.filter(journey => has_half_trip(journey, straggling)).flat_map(journey => journey.taps)
  if lifted.is_empty() { return Set() }

  waived =
    as_settled(tariff, past.settled, late, none).filter(each => each.counted < each.collectable)
  Set.of(lifted).intersection(Set.of(waived.flat_map(each => each.journey.taps)))
}

fn has_half_trip(journey: Journey, straggling: Set<Tap>) -> Bool {
  var from = 0
  for leg in journey.legs {
    count = journey.taps[from..from + leg.tap_count].count(tap => straggling.has(tap))
    if 0 < count < leg.tap_count { return true }
    from += leg.tap_count
  }

  false
}

// An agreement lowers a journey both with and without its overdue taps, and so hides whether those
// had lowered it. So once it ends, the journey goes by what it would have cost with no mark.
fn before_ended_marks(
  tariff: Tariff,
  past: History,
  late: LateTaps,
  rebuilt: Rebuilt,
  take standings: List<Standing>,
) -> List<Standing> {
  require standings.size == rebuilt.journeys.size
  proved require every i, journey in rebuilt.journeys {
    agreements.is_agreed_charge(past.settled, journey, rebuilt.terms[i].agreed_charge)
  }

  claim if trips.has_stops(tariff.rules, past.taps()) { succeeds }
  claim if succeeds { result.size == rebuilt.journeys.size }
  claim if succeeds and trips.are_distinct(rebuilt.taps()) {
    every i, journey in rebuilt.journeys {
      (was, now) = ((old standings)[i], result[i])
      now == Standing { ..was, paid: now.paid, is_lowered_by_overdue: now.is_lowered_by_overdue }
        and was.paid <= now.paid
        and (now.is_lowered_by_overdue == was.is_lowered_by_overdue
          or was_lowered_unmarked(tariff, past, late, journey, now.paid))
    }
  }

  marked = Set.of(agreements.marked_in(past.settled).flat_map(each => each.taps))
  if marked.is_empty() { return standings }

  // Pricing the settled journeys again is slow, so it's done only if it can change a limit.
  matters = any i, standing in standings {
    standing.can_be_held() and has_lost_mark(rebuilt, i, marked)
  }

  if not matters { return standings }

  agreed_late = late_agreements.with_overdue_taps(past.settled, late.overdue)
  marked_late = Set.of(agreed_late.flat_map(each => each.taps))
  prove every tap: Tap {
    if marked_late.has(tap) {
      past.settled.any(each => is_agreed_late(each, late.overdue) and each.taps.has(tap))
    }
  }

  prove every i, journey in rebuilt.journeys {
    if has_lost_mark(rebuilt, i, marked_late) { was_agreed_late(past, late, journey) }
  }

  paid =
    carried_over(as_counted(tariff, past.settled, late, past.without_overdue), rebuilt.journeys)
  without_overdue =
    carried_over(as_counted(tariff, past.without_overdue, late, none), rebuilt.journeys)
  List.filled_by(standings.size, i => {
    standing = standings[i]
    if not has_lost_mark(rebuilt, i, marked) { return standing }

    was_lowered = has_lost_mark(rebuilt, i, marked_late) and paid[i] < without_overdue[i]
    Standing {
      ..standing,
      paid: max(standing.paid, paid[i]),
      is_lowered_by_overdue: standing.is_lowered_by_overdue or was_lowered,
    }
  })
}

fn has_lost_mark(rebuilt: Rebuilt, i: Int, marked: Set<Tap>) -> Bool {
  rebuilt.terms[i].agreed_charge is none and rebuilt.journeys[i].taps.any(tap => marked.has(tap))
}

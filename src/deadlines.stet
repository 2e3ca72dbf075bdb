// Works out the most that each rebuilt journey may be charged, so that an overdue tap, which is one
// that arrived after the collection deadline, never raises a charge.
import ./accounts { Account, Arrival, SettledJourney, charged_for, taps_in, total }
import ./agreements
import ./batches { Batch }
import ./carrying { carried_over }
import ./charges { Charge, lower_of }
import ./journeys { Journey }
import ./late_agreements
import ./late_terms { allow_for, rebuild }
import ./payable
import ./promises
import ./tariff { Cents, Tariff }
import ./trips { Tap, are_distinct }
import ./waivers { History }
import ./week_ends { Missed }

// A week is open if one of the run's timely taps arrived before its deadline. So a tap that's in
// time for its own week doesn't reopen an older one, and overdue taps open none.
pub fn is_open(tariff: Tariff, journey: Journey, first_timely: Moment?) -> Bool {
  first_timely is some(received) and not tariff.calendar.is_past_deadline(journey.start(), received)
}

// The journey's fare, up to each ceiling's charges for its taps and, unless its week is open, up to
// the settled ones.
spec fn ceiling_for(
  tariff: Tariff,
  settled: [SettledJourney],
  first_timely: Moment?,
  ceiling: [SettledJourney]?,
  second_ceiling: [SettledJourney]?,
  journey: Journey,
) -> Int {
  var most: Int = journey.fare
  if ceiling is some(earlier) { most = min(most, charged_for(earlier, journey.taps)) }
  if second_ceiling is some(earlier) { most = min(most, charged_for(earlier, journey.taps)) }
  if is_open(tariff, journey, first_timely) {
    most
  } else {
    min(most, charged_for(settled, journey.taps))
  }
}

// The journey is charged all that's owed, up to that. Only its price at the deadline can hold it
// lower.
pub spec fn is_held(
  tariff: Tariff,
  settled: [SettledJourney],
  first_timely: Moment?,
  missed: Missed,
  ceiling: [SettledJourney]?,
  second_ceiling: [SettledJourney]?,
  after: [Charge],
  made: Charge,
) -> Bool {
  ceilings = ceiling_for(tariff, settled, first_timely, ceiling, second_ceiling, made.journey)
  most = min(charges.due(made), ceilings)
  made.charged == most
    or (made.charged < most
      and week_ends.is_price_at_deadline(
        tariff,
        charges.journeys_of(after),
        missed,
        made.journey,
        made.charged,
      ))
}

// Where only timely taps are added, an earlier waiver can hold it lower too.
pub spec fn is_held_or_lowered(
  tariff: Tariff,
  past: History,
  first_timely: Moment?,
  missed: Missed,
  ceiling: [SettledJourney]?,
  after: [Charge],
  made: Charge,
) -> Bool {
  ceilings = ceiling_for(tariff, past.settled, first_timely, ceiling, none, made.journey)
  rebuilt = charges.journeys_of(after)
  is_held(tariff, past.settled, first_timely, missed, ceiling, none, after, made)
    or (made.charged < min(charges.due(made), ceilings)
      and waivers.stays_lowered(tariff, past, missed, rebuilt, made.journey, made.charged))
}

// Rebuilds the settled journeys with the new taps. None is charged more than a ceiling has for its
// taps, or in a closed week, more than was settled for them.
fn recharge(
  tariff: Tariff,
  past: History,
  new_taps: [Tap],
  first_timely: Moment?,
  missed: Missed,
  ceiling: [SettledJourney]?,
  second_ceiling: [SettledJourney]? = none,
) -> List<Charge> {
  spec taps = taps_in(past.settled) + new_taps
  claim if trips.has_stops(tariff.rules, taps + taps_in(ceiling else [])) { succeeds }
  claim if succeeds { charges.follow_tariff(tariff, result) }
  claim if succeeds {
    allow_for(tariff, charges.journeys_of(result), missed, ceiling)
  }

  claim if succeeds { is_permutation(charges.taps_in(result), taps) }
  claim if succeeds {
    agreements.have_marks(past.settled, charges.journeys_of(result))
  }

  claim if succeeds and ceiling is some(most) { charges.total(result) <= total(most) }
  claim if succeeds and second_ceiling is some(most) { charges.total(result) <= total(most) }
  claim if succeeds and first_timely is none { charges.total(result) <= total(past.settled) }
  claim if succeeds and are_distinct(taps) {
    every made in result {
      is_held(tariff, past.settled, first_timely, missed, ceiling, second_ceiling, result, made)
    }
  }

  rebuilt = rebuild(tariff, past.settled, new_taps, missed, ceiling)
  limits = limits_for(tariff, past.settled, rebuilt, first_timely, missed, ceiling, second_ceiling)
  after = charges.charge(tariff, rebuilt, limits)
  proof flat_map_same(after, made => made.journey.taps, rebuilt, journey => journey.taps)
  after
}

// Does the same for an account's timely taps, without collecting what an earlier run waived.
fn add_timely(
  tariff: Tariff,
  past: History,
  timely: [Tap],
  first_timely: Moment?,
  missed: Missed,
  ceiling: [SettledJourney]?,
) -> List<Charge> {
  spec taps = taps_in(past.settled) + timely
  spec compared = taps_in(past.without_overdue) + taps_in(ceiling else [])
  claim if trips.has_stops(tariff.rules, taps + compared) { succeeds }
  claim if succeeds { charges.follow_tariff(tariff, result) }
  claim if succeeds {
    allow_for(tariff, charges.journeys_of(result), missed, ceiling)
  }

  claim if succeeds { is_permutation(charges.taps_in(result), taps) }
  claim if succeeds {
    agreements.have_marks(past.settled, charges.journeys_of(result))
  }

  claim if succeeds and ceiling is some(most) { charges.total(result) <= total(most) }
  claim if succeeds and first_timely is none { charges.total(result) <= total(past.settled) }
  claim if succeeds and are_distinct(taps) {
    every made in result {
      is_held_or_lowered(tariff, past, first_timely, missed, ceiling, result, made)
    }
  }

  rebuilt = rebuild(tariff, past.settled, timely, missed, ceiling)
  var limits = limits_for(tariff, past.settled, rebuilt, first_timely, missed, ceiling, none)
  if not missed.overdue.is_empty() or not past.stragglers.is_empty() {
    limits = lower_of(limits, waivers.limits(tariff, past, timely, missed, rebuilt, limits))
  }

  after = charges.charge(tariff, rebuilt, limits)
  proof flat_map_same(after, made => made.journey.taps, rebuilt, journey => journey.taps)
  after
}

fn limits_for(
  tariff: Tariff,
  settled: [SettledJourney],
  rebuilt: [Journey],
  first_timely: Moment?,
  missed: Missed,
  ceiling: [SettledJourney]?,
  second_ceiling: [SettledJourney]?,
) -> List<Cents> {
  spec taps = rebuilt.flat_map(journey => journey.taps)
  claim if trips.has_stops(tariff.rules, taps) { succeeds }
  claim if succeeds { result.size == rebuilt.size }
  claim if succeeds and ceiling is some(most) { result.sum() <= total(most) }
  claim if succeeds and second_ceiling is some(most) { result.sum() <= total(most) }
  claim if succeeds and first_timely is none { result.sum() <= total(settled) }
  claim if succeeds and are_distinct(taps) {
    every i, journey in rebuilt {
      most = ceiling_for(tariff, settled, first_timely, ceiling, second_ceiling, journey)
      cents = min(result[i], journey.fare)
      cents == most
        or (cents < most
          and week_ends.is_price_at_deadline(tariff, rebuilt, missed, journey, cents))
    }
  }

  paid = carried_over(settled, rebuilt)
  (first, second) = (allowed_by(ceiling, rebuilt), allowed_by(second_ceiling, rebuilt))
  at_deadline = week_ends.limits(tariff, rebuilt, missed)
  List.filled_by(rebuilt.size, i => {
    owed = min(at_deadline[i], min(first[i], second[i]))
    if is_open(tariff, rebuilt[i], first_timely) { owed } else { min(owed, paid[i]) }
  })
}

inline fn allowed_by(ceiling: [SettledJourney]?, rebuilt: [Journey]) -> List<Cents> {
  if ceiling is some(most) { carried_over(most, rebuilt) } else { charges.full_fares(rebuilt) }
}

// The journeys have just those of the account's taps that aren't overdue.
pub spec fn are_others(account: Account, others: [SettledJourney]) -> Bool {
  every tap: Tap {
    taps_in(others).has(tap)
      == (taps_in(account.journeys).has(tap) and not account.overdue_taps.has(tap))
  }
}

// Returns the account's journeys as they'd be settled if its overdue taps had been lost.
pub fn without_overdue(tariff: Tariff, account: Account) -> List<SettledJourney> {
  claim if trips.has_stops(tariff.rules, taps_in(account.journeys)) { succeeds }
  claim if account.overdue_taps.is_empty() { succeeds and result == account.journeys }
  claim if succeeds { are_others(account, result) }
  claim if succeeds and accounts.has_no_agreement(account) { accounts.are_unmarked(result) }

  // If the office has changed nothing, it's just what the last run left.
  claim if not account.overdue_taps.is_empty()
      and account.without_overdue is some(kept)
      and are_others(account, kept)
      and agreements.marked_in(account.journeys) == (account.copied_agreements else []) {
    succeeds and result == kept
  }

  if account.overdue_taps.is_empty() { return account.journeys }
  others = Set.of(account.taps()).difference(Set.of(account.overdue_taps))

  // An account that lacks the record is taken to have been charged by the tariff.
  kept = account.without_overdue else {
    marked = agreements.marked_in(account.journeys)
    priced = charges.by_tariff(tariff, others.keys(), agreements.index(marked))
    return late_agreements.shared(marked, priced)
  }

  // Since the last run, the office may have dropped old weeks and settled new journeys.
  added = others.difference(Set.of(accounts.list_taps(kept)))
  current = accounts.only_taps(kept, others) + accounts.only_taps(account.journeys, added)
  late_agreements.with_edits(account, current)
}

// Returns the journeys that a run's timely taps would be added to, if every overdue tap were lost.
pub fn before_timely(
  tariff: Tariff,
  account: Account,
  timely: [Tap],
  stragglers: [Arrival],
) -> List<SettledJourney> {
  claim if trips.has_stops(tariff.rules, taps_in(account.journeys) + timely) { succeeds }
  claim if account.overdue_taps.is_empty() { succeeds and result == account.journeys }
  claim if succeeds and accounts.has_no_agreement(account) { accounts.are_unmarked(result) }
  claim if succeeds {
    without_overdue(tariff, account) returns before
      and late_agreements.without_ended(tariff, account, before, timely, stragglers) returns start
      and result == start
  }

  before = without_overdue(tariff, account)
  late_agreements.without_ended(tariff, account, before, timely, stragglers)
}

// Returns the journeys as they'd be settled after this run, if every overdue tap had been lost.
inline fn if_overdue_lost(
  tariff: Tariff,
  account: Account,
  before: [SettledJourney],
  batch: Batch,
  missed: Missed,
) -> List<SettledJourney> {
  if batch.timely.is_empty() { return before }

  start =
    late_agreements.without_ended(tariff, account, copy before, batch.timely, missed.stragglers)
  past = history_if_lost(account, start)
  others = Missed { ..missed, overdue: [] }
  charges.settle(add_timely(tariff, past, batch.timely, batch.timing.first, others, none))
}

pub spec fn history_of(tariff: Tariff, account: Account) -> History {
  if not account.overdue_taps.is_empty() and without_overdue(tariff, account) returns if_lost {
    history(account, if_lost)
  } else {
    history(account, account.journeys)
  }
}

fn history(account: Account, if_lost: [SettledJourney]) -> History {
  History { settled: account.journeys, without_overdue: if_lost, stragglers: account.stragglers }
}

fn history_if_lost(account: Account, if_lost: [SettledJourney]) -> History {
  History { settled: if_lost, without_overdue: if_lost, stragglers: account.stragglers }
}

pub spec fn fits(account: Account, batch: Batch) -> Bool {
  are_distinct(taps_in(account.journeys) + batch.timely + batch.overdue)
    and batch.timely.is_empty() == (batch.timing.first is none)
}

pub spec fn are_all_overdue(account: Account, batch: Batch, overdue: [Tap]) -> Bool {
  overdue.size == account.overdue_taps.size + batch.overdue.size and every tap: Tap {
    overdue.has(tap) == (account.overdue_taps.has(tap) or batch.overdue.has(tap))
  }
}

// Returns the rider's new charges, and if they have overdue taps, their journeys without those.
pub fn apply(
  tariff: Tariff,
  account: Account,
  batch: Batch,
  missed: Missed,
) -> (List<Charge>, List<SettledJourney>?) {
  spec taps = taps_in(account.journeys) + batch.timely + batch.overdue
  proved require fits(account, batch), are_all_overdue(account, batch, missed.overdue)

  claim if trips.has_stops(tariff.rules, taps) { succeeds }
  claim if succeeds { charges.follow_tariff(tariff, result.0) }
  claim if succeeds {
    promises.allows_for_late_taps(tariff, result.0, missed.overdue, missed.stragglers)
  }

  claim if succeeds { is_permutation(charges.taps_in(result.0), taps) }
  claim if succeeds {
    agreements.have_marks(account.journeys, charges.journeys_of(result.0))
  }

  claim if succeeds and batch.timely.is_empty() {
    charges.total(result.0) <= total(account.journeys)
  }

  claim if succeeds and result.1 is some(if_lost) { charges.are_within(result.0, if_lost) }
  claim if succeeds {
    every made in result.0 {
      is_open(tariff, made.journey, batch.timing.first)
        or made.charged <= charged_for(account.journeys, made.journey.taps)
    }
  }

  claim if succeeds {
    (result.1 is none) == (account.overdue_taps.is_empty() and batch.overdue.is_empty())
  }

  claim if succeeds and batch.overdue.is_empty() {
    earlier = Missed { ..missed, overdue: account.overdue_taps }
    past = history_of(tariff, account)
    every made in result.0 {
      is_held_or_lowered(tariff, past, batch.timing.first, earlier, result.1, result.0, made)
    }
  }

  claim if succeeds and result.1 is some(if_lost) {
    every tap: Tap {
      taps_in(if_lost).has(tap)
        == (batch.timely.has(tap)
          or (taps_in(account.journeys).has(tap) and not account.overdue_taps.has(tap)))
    }
  }

  claim if succeeds and result.1 is some(if_lost) {
    others = Missed { ..missed, overdue: [] }
    without_overdue(tariff, account) returns before
      and if batch.timely.is_empty() {
        if_lost == before
      } else {
        late_agreements.without_ended(
          tariff, account, before, batch.timely, missed.stragglers,
        ) returns start
          and add_timely(
            tariff,
            history_if_lost(account, start),
            batch.timely,
            batch.timing.first,
            others,
            none,
          ) returns after
          and if_lost == charges.settle(after)
      }
  }

  claim if succeeds and result.1 is none {
    past = history_if_lost(account, account.journeys)
    add_timely(tariff, past, batch.timely, batch.timing.first, missed, none) returns after
      and result.0 == after
  }

  // The overdue taps leave each journey all that's owed of what the timely ones alone would charge.
  claim if succeeds {
    ceiling = if account.overdue_taps.is_empty() { none } else { result.1 }
    past = history_of(tariff, account)
    earlier = Missed { ..missed, overdue: account.overdue_taps }
    in_time = add_timely(tariff, past, batch.timely, batch.timing.first, earlier, ceiling)
    if batch.overdue.is_empty() {
      result.0 == in_time
    } else {
      most = charges.settle(in_time)
      charges.total(result.0) <= charges.total(in_time) and every made in result.0 {
        made.charged <= charged_for(most, made.journey.taps)
          and is_held(
            tariff, past.settled, batch.timing.first, missed, ceiling, most, result.0, made,
          )
      }
    }
  }

  if missed.overdue.is_empty() {
    past = history(account, account.journeys)
    return (add_timely(tariff, past, batch.timely, batch.timing.first, missed, none), none)
  }

  // The timely taps come first, which also refunds any overcharge. That's the only step that can
  // raise a charge, and it mustn't collect what an earlier run waived.
  before = without_overdue(tariff, account)
  past = history(account, before)
  if_lost = if_overdue_lost(tariff, account, before, batch, missed)
  ceiling: [SettledJourney]? = if account.overdue_taps.is_empty() { none } else { if_lost[..] }
  earlier = Missed { ..missed, overdue: account.overdue_taps }
  collectable = add_timely(tariff, past, batch.timely, batch.timing.first, earlier, ceiling)

  if batch.overdue.is_empty() {
    proof payable.same_overdue(
      tariff,
      charges.journeys_of(collectable),
      account.overdue_taps,
      missed.overdue,
    )
    return (collectable, if_lost)
  }

  // An overdue tap may split a journey that earlier ones joined, so the ceiling applies again.
  (new_taps, most) = (batch.timely + batch.overdue, charges.settle(collectable))
  (recharge(tariff, past, new_taps, batch.timing.first, missed, ceiling, most), if_lost)
}

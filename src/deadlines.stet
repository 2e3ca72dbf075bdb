// Takes a rider's new taps through the passes that keep an overdue tap from raising a charge.
import ./accounts { Account, Arrival, SettledJourney, charged_for, taps_in, total }
import ./agreements
import ./batches { Batch }
import ./carrying { carried_over }
import ./charges { Charge, lower_of }
import ./journeys { Journey }
import ./late_agreements
import ./passes { Pass, is_open }
import ./payable
import ./promises
import ./tariff { Cents, Tariff }
import ./trips { Tap, are_distinct }
import ./waivers { History }
import ./week_ends { Missed }
import ./without_overdue { settled_without_overdue }

// Returns the journeys that a run's timely taps would be added to, if every overdue tap were lost.
pub fn before_timely(
  tariff: Tariff,
  account: Account,
  timely: [Tap],
  stragglers: [Arrival],
) -> List<SettledJourney> {
  claim if trips.has_stops(tariff.rules, taps_in(account.journeys) + timely) { succeeds }
  claim if account.overdue_taps.is_empty() { succeeds and result == account.journeys }
  claim if succeeds and accounts.has_no_agreement(account) { accounts.are_unmarked(result) }
  claim if succeeds {
    settled_without_overdue(tariff, account) returns before
      and late_agreements.without_ended(tariff, account, before, timely, stragglers) returns start
      and result == start
  }

  before = settled_without_overdue(tariff, account)
  late_agreements.without_ended(tariff, account, before, timely, stragglers)
}

// Returns the journeys as they'd be settled after this run, if every overdue tap had been lost.
inline fn if_overdue_lost(
  tariff: Tariff,
  account: Account,
  before: [SettledJourney],
  batch: Batch,
  missed: Missed,
) -> List<SettledJourney> {
  if batch.timely.is_empty() { return before }

  start =
    late_agreements.without_ended(tariff, account, copy before, batch.timely, missed.stragglers)
  charges.settle(pass_without_overdue(account, start, batch, missed).charge(tariff))
}

pub spec fn history_of(tariff: Tariff, account: Account) -> History {
  if not account.overdue_taps.is_empty()
      and settled_without_overdue(tariff, account) returns if_lost {
    history(account, if_lost)
  } else {
    history(account, account.journeys)
  }
}

fn history(account: Account, if_lost: [SettledJourney]) -> History {
  History { settled: account.journeys, without_overdue: if_lost, stragglers: account.stragglers }
}

fn pass_without_overdue(
  account: Account,
  start: [SettledJourney],
  batch: Batch,
  missed: Missed,
) -> Pass {
  Pass {
    past: History { settled: start, without_overdue: start, stragglers: account.stragglers },
    timely: batch.timely,
    first_timely: batch.timing.first,
    stage: :timely,
    missed: Missed { ..missed, overdue: [] },
    without_overdue: none,
  }
}

pub fn timely_pass(
  account: Account,
  past: History,
  batch: Batch,
  missed: Missed,
  if_lost: [SettledJourney]?,
) -> Pass {
  Pass {
    past,
    timely: batch.timely,
    first_timely: batch.timing.first,
    stage: :timely,
    missed: Missed { ..missed, overdue: account.overdue_taps },
    without_overdue: if account.overdue_taps.is_empty() { none } else { if_lost },
  }
}

pub spec fn fits(account: Account, batch: Batch) -> Bool {
  are_distinct(taps_in(account.journeys) + batch.timely + batch.overdue)
    and batch.timely.is_empty() == (batch.timing.first is none)
}

pub spec fn are_all_overdue(account: Account, batch: Batch, overdue: [Tap]) -> Bool {
  overdue.size == account.overdue_taps.size + batch.overdue.size and every tap: Tap {
    overdue.has(tap) == (account.overdue_taps.has(tap) or batch.overdue.has(tap))
  }
}

// Returns the rider's new charges, and if they have overdue taps, their journeys without those.
pub fn apply(
  tariff: Tariff,
  account: Account,
  batch: Batch,
  missed: Missed,
) -> (List<Charge>, List<SettledJourney>?) {
  spec taps = taps_in(account.journeys) + batch.timely + batch.overdue
  proved require fits(account, batch), are_all_overdue(account, batch, missed.overdue)

  claim if trips.has_stops(tariff.rules, taps) { succeeds }
  claim if succeeds { charges.follow_tariff(tariff, result.0) }
  claim if succeeds {
    promises.allows_for_late_taps(tariff, result.0, missed.overdue, missed.stragglers)
  }

  claim if succeeds { is_permutation(charges.taps_in(result.0), taps) }
  claim if succeeds {
    agreements.have_marks(account.journeys, charges.journeys_of(result.0))
  }

  claim if succeeds and batch.timely.is_empty() {
    charges.total(result.0) <= total(account.journeys)
  }

  claim if succeeds and result.1 is some(if_lost) { charges.are_within(result.0, if_lost) }
  claim if succeeds {
    every made in result.0 {
      is_open(tariff, made.journey, batch.timing.first)
        or made.charged <= charged_for(account.journeys, made.journey.taps)
    }
  }

  claim if succeeds {
    (result.1 is none) == (account.overdue_taps.is_empty() and batch.overdue.is_empty())
  }

  claim if succeeds and batch.overdue.is_empty() {
    pass = timely_pass(account, history_of(tariff, account), batch, missed, result.1)
    every made in result.0 { pass.is_held(tariff, result.0, made) }
  }

  claim if succeeds and result.1 is some(if_lost) {
    every tap: Tap {
      taps_in(if_lost).has(tap)
        == (batch.timely.has(tap)
          or (taps_in(account.journeys).has(tap) and not account.overdue_taps.has(tap)))
    }
  }

  claim if succeeds and result.1 is some(if_lost) {
    settled_without_overdue(tariff, account) returns before
      and if batch.timely.is_empty() {
        if_lost == before
      } else {
        late_agreements.without_ended(
          tariff, account, before, batch.timely, missed.stragglers,
        ) returns start
          and pass_without_overdue(account, start, batch, missed).charge(tariff) returns after
          and if_lost == charges.settle(after)
      }
  }

  claim if succeeds and result.1 is none {
    pass_without_overdue(account, account.journeys, batch, missed).charge(tariff) returns after
      and result.0 == after
  }

  // The overdue taps leave each journey all that's owed of what the timely ones alone would charge.
  claim if succeeds {
    first = timely_pass(account, history_of(tariff, account), batch, missed, result.1)
    in_time = first.charge(tariff)
    if batch.overdue.is_empty() {
      result.0 == in_time
    } else {
      most = charges.settle(in_time)
      second = Pass { ..first, missed, stage: :overdue(batch.overdue, most) }
      charges.total(result.0) <= charges.total(in_time) and every made in result.0 {
        made.charged <= charged_for(most, made.journey.taps)
          and second.is_held(tariff, result.0, made)
      }
    }
  }

  if missed.overdue.is_empty() {
    return (pass_without_overdue(account, account.journeys, batch, missed).charge(tariff), none)
  }

  // The timely taps come first, which also refunds any overcharge. That's the only step that can
  // raise a charge, and it mustn't collect what an earlier run waived.
  before = settled_without_overdue(tariff, account)
  if_lost = if_overdue_lost(tariff, account, before, batch, missed)
  pass = timely_pass(account, history(account, before), batch, missed, if_lost)
  collectable = pass.charge(tariff)

  if batch.overdue.is_empty() {
    proof payable.same_overdue(
      tariff,
      charges.journeys_of(collectable),
      account.overdue_taps,
      missed.overdue,
    )
    return (collectable, if_lost)
  }

  // An overdue tap may split a journey that earlier ones joined, so the same limits apply again.
  most = charges.settle(collectable)
  (Pass { ..pass, missed, stage: :overdue(batch.overdue, most) }.charge(tariff), if_lost)
}

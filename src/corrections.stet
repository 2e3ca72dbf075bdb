// Corrects one rider's charges.
part two_runs, proofs/corrections, proofs/two_runs

import json { Json }
import ./accounts { Account, Arrival, SettledJourney, Upload, taps_in }
import ./agreements { Agreement }
import ./batches { Batch }
import ./charges { Charge }
import ./passes
import ./promises { is_new, is_overdue }
import ./proofs/lists { max_list_size }
import ./runs { Run }
import ./tariff { Cents, Tariff }
import ./trips { Name, Tap }
import ./week_ends
import ./without_overdue {
  WithoutOverdue, without_overdue_for_claims, lack_just_overdue, settled_without_overdue,
}

pub data Correction is Json {
  rider: Name,
  adjustment: Int,  // the cents to collect, or if it's negative, to refund
  before: List<SettledJourney>,
  after: List<Charge>,
  overdue_taps: List<Tap>,                     // from this run and earlier ones
  without_overdue: List<SettledJourney>?,      // for the account to keep
  stragglers: List<Arrival>,                   // from this run and earlier ones
  lapsed_agreements: List<Agreement>? = none,  // from this run and earlier ones
}

pub type Problem = settled_twice(Tap) | received_too_soon(Tap) | total_too_large

// Returns none if every upload is a duplicate of a settled tap.
pub fn correct_rider(tariff: Tariff, account: Account, uploads: [Upload]) -> Correction? {
  require uploads.all(upload => upload.rider == account.rider)

  // Duplicates change nothing, and a new tap is never ignored.
  claim if uploads.all(upload => not is_new(account, upload)) {
    succeeds and result is none
  } else {
    fails or result is not none
  }

  claim if promises.are_usable(tariff, account, uploads) { succeeds }
  claim if succeeds and result is some(made) { promises.explains_adjustment(account, made) }
  claim if succeeds and result is some(made) { promises.places_each_tap(account, uploads, made) }
  claim if succeeds and result is some(made) { charges.follow_tariff(tariff, made.after) }
  claim if succeeds and result is some(made) { promises.keeps_agreements(account, made.after) }
  claim if succeeds and result is some(made) {
    promises.allows_for_late_taps(tariff, made.after, made.overdue_taps, made.stragglers)
  }

  claim if succeeds and result is some(made) {
    promises.keeps_deadlines(tariff, account, uploads, made)
  }

  claim if succeeds and result is some(made) {
    promises.lists_overdue_taps(tariff, account, uploads, made)
  }

  claim if succeeds and result is some(made) {
    promises.lists_stragglers(tariff, account, uploads, made)
  }

  claim if succeeds and result is some(made) {
    promises.waives_no_more(tariff, account, uploads, made)
  }

  claim if succeeds and result is some(made) {
    if made.without_overdue is some(without_overdue) {
      not made.overdue_taps.is_empty() and charges.are_within(made.after, without_overdue)
    } else {
      made.overdue_taps.is_empty()
    }
  }

  // Only the batch of new taps matters, which is what the rules in two_runs.stet rest on.
  claim if succeeds and result is some(made) {
    batch = batches.split(tariff, arrivals_of(account, uploads))
    runs.fits(account, batch)
      and Run.new(tariff, account, batch) returns run
      and is_made_by(tariff, run, made)
  }

  arrivals = arrivals_of(account, uploads)
  if arrivals.is_empty() { return none }
  prove uploads.any(upload => is_new(account, upload))

  settled = account.taps()
  check_settled_once(settled)
  check_arrivals(arrivals)
  paid = total_paid(0, account.journeys)
  if account.without_overdue is some(without_overdue) {
    check_settled_once(accounts.list_taps(without_overdue))
    _ = total_paid(paid, without_overdue)
  }

  batch = batches.split(tariff, arrivals)
  proof batch_has_new_taps(tariff, account, uploads, arrivals, batch)
  run = Run.new(tariff, account, batch)
  proof stragglers_are_new(tariff, account, uploads, arrivals, batch)
  prove every each: Arrival {
    run.stragglers.has(each)
      == (account.stragglers.has(each) or promises.is_new_straggler(tariff, account, uploads, each))
  }

  without_overdue = run.next_without_overdue(tariff)
  after = run.charge(tariff, without_overdue)
  proof placed_once(account, uploads, batch, after)
  proof marks_are_kept(tariff, account, after)
  proof open_weeks(tariff, account, uploads, arrivals, batch, after)

  spec whole_run = run  // The correction takes its lists.
  made = Correction {
    rider: account.rider,
    adjustment: after.sum(charge => charge.charged) - paid,
    before: account.journeys,
    after,
    overdue_taps: run.overdue,
    without_overdue,
    stragglers: run.stragglers,
    lapsed_agreements: run.lapsed_agreements(tariff),
  }

  proof waivers_are_bounded(tariff, account, uploads, whole_run, made)
  made
}

fn arrivals_of(account: Account, uploads: [Upload]) -> Map<Tap, Moment> {
  claim accounts.are_arrivals(taps_in(account.journeys), uploads, result)

  accounts.new_taps(account.taps(), uploads)
}

// The correction holds just what the run gives.
spec fn is_made_by(tariff: Tariff, run: Run, made: Correction) -> Bool {
  if run.next_without_overdue(tariff) returns without_overdue
      and run.charge(tariff, without_overdue) returns after
      and run.lapsed_agreements(tariff) returns lapsed {
    return made.after == after
      and made.overdue_taps == run.overdue
      and made.without_overdue == without_overdue
      and made.stragglers == run.stragglers
      and made.lapsed_agreements == lapsed
  }

  false
}

// The agreements that count in this run's prices at the deadline.
pub spec fn agreed_at_deadline(
  tariff: Tariff,
  account: Account,
  uploads: [Upload],
) -> List<Agreement> {
  opaque
  if uploads.size <= max_list_size
      and arrivals_of(account, uploads) returns arrivals
      and batches.split(tariff, arrivals) returns batch
      and runs.fits(account, batch)
      and Run.new(tariff, account, batch) returns run {
    return run.agreed_at_deadline
  }

  []
}

// The account to keep once the adjustment is made, and to pass in with the next late taps.
pub fn Correction.account(self) -> Account {
  claim promises.records(result, self)
  claim result.journeys == charges.settle(@after)
  claim @without_overdue is none
    or agreements.marked_in(result.journeys) == (result.copied_agreements else [])
  claim taps_in(result.journeys) == charges.taps_in(@after)
    and accounts.total(result.journeys) == charges.total(@after)

  journeys = charges.settle(@after)
  marked = agreements.marked_in(journeys)
  Account {
    rider: @rider,
    journeys,
    overdue_taps: @overdue_taps,
    without_overdue: @without_overdue,
    copied_agreements: if @without_overdue is none or marked.is_empty() { none } else { marked },
    stragglers: @stragglers,
    lapsed_agreements: @lapsed_agreements,
  }
}

fn check_settled_once(settled: [Tap]) {
  claim succeeds == trips.are_distinct(settled)

  var seen = Set<Tap>()
  for i, tap in settled {
    invariant every other: Tap { seen.has(other) == settled[..i].has(other) }

    if seen.has(tap) { fail Problem.settled_twice(tap) }
    seen.add(tap)
  }
}

// Such a tap comes from a reader whose clock is wrong, and would be charged to the wrong day.
fn check_arrivals(arrivals: Map<Tap, Moment>) {
  claim succeeds == every tap, received in arrivals { tap.at <= received }

  for tap, received in arrivals {
    if received < tap.at { fail Problem.received_too_soon(tap) }
  }
}

fn total_paid(start: Cents, settled: [SettledJourney]) -> Cents {
  claim succeeds == (start + accounts.total(settled) <= Int.max_value())
  claim if succeeds { result == start + accounts.total(settled) }

  var total = start
  for journey in settled {
    total = total.checked_add(journey.charged) else fail Problem.total_too_large
  }

  total
}

// Corrects one rider's charges.
import json { Json }
import ./accounts { Account, SettledJourney, Upload }
import ./charges { Charge }
import ./deadlines
import ./tariff { Cents, Tariff }
import ./trips { Name, Tap }

pub data Correction is Json {
  rider: Name,
  adjustment: Int,  // the cents to collect, or if it's negative, to refund
  before: List<SettledJourney>,
  after: List<Charge>,
  overdue_taps: List<Tap>,                 // from this run and earlier ones
  without_overdue: List<SettledJourney>?,  // for the account to keep
}

pub type Problem = settled_twice(Tap) | received_too_soon(Tap) | total_too_large

// Returns none if every upload is a duplicate of a settled tap.
pub fn correct_rider(tariff: Tariff, account: Account, uploads: [Upload]) -> Correction? {
  require uploads.all(upload => upload.rider == account.rider)

  // Duplicates change nothing, and a new tap is never ignored.
  claim if uploads.all(upload => account.taps().has(upload.tap)) {
    succeeds and result is none
  } else {
    fails or result is not none
  }

  claim if succeeds and result is some(made) {
    made.rider == account.rider and made.before == account.journeys
  }

  claim if succeeds and result is some(made) {
    made.adjustment
      == made.after.sum(charge => charge.charged) - made.before.sum(journey => journey.charged)
  }

  claim if succeeds and result is some(made) { charges.keeps_caps(tariff, made.after) }

  // Every tap is in exactly one journey, and none is made up.
  claim if succeeds and result is some(made) {
    every tap: Tap {
      is_known = account.taps().has(tap) or uploads.any(upload => upload.tap == tap)
      made.after.flat_map(charge => charge.journey.taps).count_of(tap)
        == if is_known { 1 } else { 0 }
    }
  }

  // Overdue taps alone never cost the rider anything.
  claim if succeeds and result is some(made) {
    if uploads.all(
      upload => account.taps().has(upload.tap)
        or tariff.calendar.is_past_deadline(upload.tap.at, upload.received)
    ) {
      made.adjustment <= 0
    }
  }

  settled = account.taps()
  arrivals = accounts.new_taps(settled, uploads)
  if arrivals.is_empty() { return none }

  check_settled_once(settled)
  check_arrivals(arrivals)
  paid = total_paid(0, account.journeys)
  if account.without_overdue is some(kept) {
    check_settled_once(accounts.taps_in(kept))
    _ = total_paid(paid, kept)
  }

  batch = deadlines.split(tariff, arrivals)
  (after, without_overdue) = deadlines.apply(tariff, account, batch)
  Correction {
    rider: account.rider,
    adjustment: after.sum(charge => charge.charged) - paid,
    before: account.journeys,
    after,
    overdue_taps: trips.in_order(tariff.rules, account.overdue_taps + batch.overdue),
    without_overdue,
  }
}

// The account to keep once the adjustment is made, and to pass in with the next late taps.
pub fn Correction.account(self) -> Account {
  Account {
    rider: @rider,
    journeys: charges.settle(@after),
    overdue_taps: @overdue_taps,
    without_overdue: @without_overdue,
  }
}

fn check_settled_once(settled: [Tap]) {
  claim succeeds == settled.all_distinct(tap => tap)

  var seen = Set<Tap>()
  for i, tap in settled {
    invariant every other: Tap { seen.has(other) == settled[..i].has(other) }
    invariant settled[..i].all_distinct(each => each)

    if seen.has(tap) { fail Problem.settled_twice(tap) }
    seen.add(tap)
  }
}

// Such a tap comes from a reader whose clock is wrong, and would be charged to the wrong day.
fn check_arrivals(arrivals: Map<Tap, Moment>) {
  for tap, received in arrivals {
    if received < tap.at { fail Problem.received_too_soon(tap) }
  }
}

fn total_paid(start: Cents, settled: [SettledJourney]) -> Cents {
  claim if succeeds { result == start + settled.sum(journey => journey.charged) }

  var total = start
  for journey in settled {
    total = total.checked_add(journey.charged) else fail Problem.total_too_large
  }

  total
}

// Corrects one rider's charges.
import json { Json }
import ./accounts { Account, SettledJourney, Upload }
import ./charges { Charge }
import ./deadlines
import ./journeys
import ./tariff { Cents, Tariff }
import ./trips { Name, Tap }

pub data Correction is Json {
  rider: Name,
  adjustment: Int,  // the cents to collect, or if it's negative, to refund
  before: List<SettledJourney>,
  after: List<Charge>,
  overdue_taps: List<Tap>,  // from this run and earlier ones
}

pub type Problem = settled_twice(Tap) | received_too_soon(Tap) | total_too_large

// Returns none if every upload is a duplicate of a settled tap.
pub fn correct_rider(tariff: Tariff, account: Account, uploads: [Upload]) -> Correction? {
  settled = account.taps()
  arrivals = accounts.new_taps(settled, uploads)
  if arrivals.is_empty() { return none }

  check_settled_once(settled)
  check_arrivals(arrivals)
  paid = total_paid(account)

  var timely = Map<Tap, Moment>(), overdue_taps = account.overdue_taps
  for tap, received in arrivals {
    if tariff.calendar.is_past_deadline(tap.at, received) {
      overdue_taps.push(tap)
    } else {
      timely[tap] = received
    }
  }

  rebuilt = journeys.assemble(tariff, settled + arrivals.keys())
  limits = deadlines.carried_over(deadlines.collectable(tariff, account, timely), rebuilt)
  after = charges.charge(tariff, rebuilt, limits)
  Correction {
    rider: account.rider,
    adjustment: after.sum(charge => charge.charged) - paid,
    before: account.journeys,
    after,
    overdue_taps: trips.in_order(tariff.rules, overdue_taps),
  }
}

// The account to keep once the adjustment is made, and to pass in with the next late taps.
pub fn Correction.account(self) -> Account {
  Account {
    rider: @rider,
    journeys: @after.map(charge => charge.settled()),
    overdue_taps: @overdue_taps,
  }
}

fn check_settled_once(settled: [Tap]) {
  var seen = Set<Tap>()
  for tap in settled {
    if seen.has(tap) { fail Problem.settled_twice(tap) }
    seen.add(tap)
  }
}

// Such a tap comes from a reader whose clock is wrong, and would be charged to the wrong day.
fn check_arrivals(arrivals: Map<Tap, Moment>) {
  for tap, received in arrivals {
    if received < tap.at { fail Problem.received_too_soon(tap) }
  }
}

fn total_paid(account: Account) -> Cents {
  var total = 0
  for journey in account.journeys {
    total = total.checked_add(journey.charged) else fail Problem.total_too_large
  }

  total
}

// A rider never pays more than if their overdue taps had been lost. So the account keeps the
// journeys as they'd be settled without those taps, and each run brings that record up to date.
import ./accounts { Account, Arrival, SettledJourney, taps_in }
import ./agreements
import ./charges
import ./late_agreements
import ./tariff { Tariff }
import ./trips { Tap }

// Those journeys as a run finds them. For most riders they're the account's own, and aren't copied.
pub type WithoutOverdue =
  | same([SettledJourney])
  | apart(settled: List<SettledJourney>, before_timely: List<SettledJourney>)

pub fn WithoutOverdue.of(
  tariff: Tariff,
  account: Account,
  timely: [Tap],
  stragglers: [Arrival],
) -> WithoutOverdue {
  from account

  claim if trips.has_stops(tariff.rules, taps_in(account.journeys) + timely) { succeeds }
  claim if succeeds {
    result.settled() == without_overdue_for_claims(tariff, account)
  }

  claim if succeeds { lack_just_overdue(account, result.settled()) }
  claim if succeeds { taps_in(result.before_timely()) == taps_in(result.settled()) }
  claim if succeeds and accounts.has_no_agreement(account) {
    accounts.are_unmarked(result.before_timely())
  }

  claim if account.overdue_taps.is_empty() {
    succeeds and result.settled() == account.journeys and result.before_timely() == account.journeys
  } else if succeeds {
    settled_without_overdue(tariff, account) returns settled
      and result.settled() == settled
      and late_agreements.without_ended(
        tariff, account, settled, timely, stragglers,
      ) returns before_timely
      and result.before_timely() == before_timely
  }

  if account.overdue_taps.is_empty() { return :same(account.journeys) }

  settled = settled_without_overdue(tariff, account)
  before_timely = late_agreements.without_ended(tariff, account, copy settled, timely, stragglers)
  :apart(settled, before_timely)
}

// As the last run and the office have left them.
pub fn WithoutOverdue.settled(self) -> [SettledJourney] {
  match self {
    :same(journeys) => journeys
    :apart(settled, _) => settled
  }
}

// The same, less the marks of any agreement that only the real journeys show this run to end.
pub fn WithoutOverdue.before_timely(self) -> [SettledJourney] {
  match self {
    :same(journeys) => journeys
    :apart(_, before_timely) => before_timely
  }
}

// The journeys have just those of the account's taps that aren't overdue.
pub spec fn lack_just_overdue(account: Account, without_overdue: [SettledJourney]) -> Bool {
  every tap: Tap {
    taps_in(without_overdue).has(tap)
      == (taps_in(account.journeys).has(tap) and not account.overdue_taps.has(tap))
  }
}

// Returns the account's journeys as they'd be settled if its overdue taps had been lost.
pub fn settled_without_overdue(tariff: Tariff, account: Account) -> List<SettledJourney> {
  claim if trips.has_stops(tariff.rules, taps_in(account.journeys)) { succeeds }
  claim if account.overdue_taps.is_empty() { succeeds and result == account.journeys }
  claim if succeeds { lack_just_overdue(account, result) }
  claim if succeeds and accounts.has_no_agreement(account) { accounts.are_unmarked(result) }

  // If the office has changed nothing, it's just what the last run left.
  claim if not account.overdue_taps.is_empty()
      and account.without_overdue is some(without_overdue)
      and lack_just_overdue(account, without_overdue)
      and agreements.marked_in(account.journeys) == (account.copied_agreements else []) {
    succeeds and result == without_overdue
  }

  if account.overdue_taps.is_empty() { return account.journeys }
  taps = Set.of(account.taps()).difference(Set.of(account.overdue_taps))

  // An account that lacks the record is taken to have been charged by the tariff.
  without_overdue = account.without_overdue else {
    marked = agreements.marked_in(account.journeys)
    agreed = agreements.index(marked)
    prove if accounts.has_no_agreement(account) { marked.is_empty() and agreed.is_empty() }
    priced = charges.by_tariff(tariff, taps.keys(), agreed)
    return late_agreements.shared(marked, priced)
  }

  // Since the last run, the office may have dropped old weeks and settled new journeys.
  added = taps.difference(Set.of(accounts.list_taps(without_overdue)))
  current = accounts.only_taps(without_overdue, taps) + accounts.only_taps(account.journeys, added)
  prove lack_just_overdue(account, current)
  late_agreements.with_edits(account, current)
}

// The same for the claims, which need a value even for an account that's refused.
pub spec fn without_overdue_for_claims(tariff: Tariff, account: Account) -> List<SettledJourney> {
  if not account.overdue_taps.is_empty()
      and settled_without_overdue(tariff, account) returns settled {
    return settled
  }

  account.journeys
}

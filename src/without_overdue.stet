// A rider never pays more than if their overdue taps had been lost. So the account keeps the
// journeys as they'd be settled without those taps, and each run brings that record up to date.
import ./accounts { Account, SettledJourney, taps_in }
import ./agreements
import ./charges
import ./late_agreements
import ./tariff { Tariff }
import ./trips { Tap }

// The journeys have just those of the account's taps that aren't overdue.
pub spec fn lack_just_overdue(account: Account, without_overdue: [SettledJourney]) -> Bool {
  every tap: Tap {
    taps_in(without_overdue).has(tap)
      == (taps_in(account.journeys).has(tap) and not account.overdue_taps.has(tap))
  }
}

// Returns the account's journeys as they'd be settled if its overdue taps had been lost.
pub fn settled_without_overdue(tariff: Tariff, account: Account) -> List<SettledJourney> {
  claim if trips.has_stops(tariff.rules, taps_in(account.journeys)) { succeeds }
  claim if account.overdue_taps.is_empty() { succeeds and result == account.journeys }
  claim if succeeds { lack_just_overdue(account, result) }
  claim if succeeds and accounts.has_no_agreement(account) { accounts.are_unmarked(result) }

  // If the office has changed nothing, it's just what the last run left.
  claim if not account.overdue_taps.is_empty()
      and account.without_overdue is some(without_overdue)
      and lack_just_overdue(account, without_overdue)
      and agreements.marked_in(account.journeys) == (account.copied_agreements else []) {
    succeeds and result == without_overdue
  }

  if account.overdue_taps.is_empty() { return account.journeys }
  taps = Set.of(account.taps()).difference(Set.of(account.overdue_taps))

  // An account that lacks the record is taken to have been charged by the tariff.
  without_overdue = account.without_overdue else {
    marked = agreements.marked_in(account.journeys)
    priced = charges.by_tariff(tariff, taps.keys(), agreements.index(marked))
    return late_agreements.shared(marked, priced)
  }

  // Since the last run, the office may have dropped old weeks and settled new journeys.
  added = taps.difference(Set.of(accounts.list_taps(without_overdue)))
  late_agreements.with_edits(
    account,
    accounts.only_taps(without_overdue, taps) + accounts.only_taps(account.journeys, added),
  )
}

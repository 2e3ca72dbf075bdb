// Works out the most that each rebuilt journey may be charged, so that an overdue tap, which is one
// that arrived after the collection deadline, never raises a charge.
import ./accounts { Account, SettledJourney, charged_for, total }
import ./charges { Charge }
import ./journeys { Journey }
import ./tariff { Cents, Tariff }
import ./trips { Tap, are_distinct }

// A run's new taps for one rider. They're sorted, so that the order of uploads can't matter.
pub data Batch {
  timely: List<Tap>,
  overdue: List<Tap>,
  first_timely: Moment?,  // when the first of the timely taps arrived
}

pub fn split(tariff: Tariff, arrivals: Map<Tap, Moment>) -> Batch {
  var timely = List<Tap>(), overdue = List<Tap>()
  var first_timely: Moment? = none
  for tap, received in arrivals {
    if tariff.calendar.is_past_deadline(tap.at, received) {
      overdue.push(tap)
    } else {
      timely.push(tap)
      first_timely = min(first_timely else received, received)
    }
  }

  Batch { timely: trips.by_time(timely), overdue: trips.by_time(overdue), first_timely }
}

// Moves each earlier charge to the rebuilt journey that now has its first tap. So a journey that
// joins two others gets both of their charges, and one that's wholly new gets nothing.
fn carried_over(earlier: [SettledJourney], rebuilt: [Journey]) -> List<Cents> {
  claim result.size == rebuilt.size
  claim result.sum() <= total(earlier)
  claim if are_distinct(rebuilt.flat_map(journey => journey.taps)) {
    every i in 0..result.size { result[i] == charged_for(earlier, rebuilt[i].taps) }
  }

  var unclaimed = Map<Tap, Cents>()
  for i, journey in earlier {
    invariant unclaimed.values().sum() == total(earlier[..i])
    invariant every tap: Tap {
      (unclaimed.get(tap) else 0) == charged_for(earlier[..i], [tap])
    }

    unclaimed.get_or_insert(journey.first_tap(), 0) += journey.charged
  }

  spec is_once = are_distinct(rebuilt.flat_map(journey => journey.taps))
  var shares = List<Cents>()
  for i, journey in rebuilt {
    spec seen = rebuilt[..i].flat_map(each => each.taps)

    invariant shares.size == i and shares.sum() + unclaimed.values().sum() == total(earlier)
    invariant every tap: Tap {
      seen.has(tap) or (unclaimed.get(tap) else 0) == charged_for(earlier, [tap])
    }

    invariant if is_once {
      every done in 0..i { shares[done] == charged_for(earlier, rebuilt[done].taps) }
    }

    prove if is_once { are_distinct(seen + journey.taps) } by {
      flat_map_join(rebuilt[..i + 1], rebuilt[i + 1..], each => each.taps)
      prove rebuilt[..i + 1] + rebuilt[i + 1..] == rebuilt
    }

    var share = 0
    for at, tap in journey.taps {
      invariant share >= 0 and shares.sum() + share + unclaimed.values().sum() == total(earlier)
      invariant every other: Tap {
        seen.has(other)
          or journey.taps[..at].has(other)
          or (unclaimed.get(other) else 0) == charged_for(earlier, [other])
      }

      invariant if is_once { share == charged_for(earlier, journey.taps[..at]) }

      prove if is_once { not seen.has(tap) and not journey.taps[..at].has(tap) } by {
        prove (seen + journey.taps).count_of(tap) <= 1
      }

      proof one_more_tap(earlier, journey.taps[..at], tap)
      prove journey.taps[..at + 1] == journey.taps[..at] + [tap]
      if unclaimed.swap_remove(tap) is some(charged) { share += charged }
    }

    shares.push(share)
  }

  shares
}

proof fn one_more_tap(settled: [SettledJourney], taps: [Tap], tap: Tap) {
  claim if not taps.has(tap) {
    charged_for(settled, taps + [tap]) == charged_for(settled, taps) + charged_for(settled, [tap])
  }
}

// A week is open if one of the run's timely taps arrived before its deadline. So a tap that's in
// time for its own week doesn't reopen an older one, and overdue taps open none.
fn is_open(tariff: Tariff, journey: Journey, first_timely: Moment?) -> Bool {
  first_timely is some(received) and not tariff.calendar.is_past_deadline(journey.start(), received)
}

// Rebuilds the settled journeys with the new taps. None is charged more than `ceiling` has for its
// taps, or in a closed week, more than was settled for them.
fn recharge(
  tariff: Tariff,
  settled: [SettledJourney],
  new_taps: [Tap],
  first_timely: Moment?,
  ceiling: [SettledJourney]?,
) -> List<Charge> {
  rebuilt = journeys.assemble(tariff, accounts.taps_in(settled) + new_taps)
  paid = carried_over(settled, rebuilt)
  owed = if ceiling is some(most) {
    carried_over(most, rebuilt)
  } else {
    charges.full_fares(rebuilt)
  }

  limits: List<Cents> = List.filled_by(rebuilt.size, i => {
    if is_open(tariff, rebuilt[i], first_timely) { owed[i] } else { min(owed[i], paid[i]) }
  })

  charges.charge(tariff, rebuilt, limits)
}

// Returns the account's journeys as they'd be settled if its overdue taps had been lost.
pub fn without_overdue(tariff: Tariff, account: Account) -> List<SettledJourney> {
  if account.overdue_taps.is_empty() { return account.journeys }
  others = Set.of(account.taps()).difference(Set.of(account.overdue_taps))

  // An account that lacks the record is taken to have been charged by the tariff.
  kept = account.without_overdue else {
    rebuilt = journeys.assemble(tariff, others.keys())
    return charges.settle(charges.charge(tariff, rebuilt, charges.full_fares(rebuilt)))
  }

  // Since the last run, the office may have dropped old weeks and settled new journeys.
  added = others.difference(Set.of(accounts.taps_in(kept)))
  accounts.only_taps(kept, others) + accounts.only_taps(account.journeys, added)
}

// Returns the journeys as they'd be settled after this run, if every overdue tap had been lost.
pub fn if_overdue_lost(tariff: Tariff, account: Account, batch: Batch) -> List<SettledJourney> {
  settled = without_overdue(tariff, account)
  if batch.timely.is_empty() { return settled }
  charges.settle(recharge(tariff, settled, batch.timely, batch.first_timely, none))
}

// Returns the rider's new charges, and what to keep as the account's `without_overdue`.
pub fn apply(
  tariff: Tariff,
  account: Account,
  batch: Batch,
) -> (List<Charge>, List<SettledJourney>?) {
  if account.overdue_taps.is_empty() and batch.overdue.is_empty() {
    return (recharge(tariff, account.journeys, batch.timely, batch.first_timely, none), none)
  }

  // The timely taps come first, which also refunds any overcharge. That's the only step that can
  // raise a charge, and it mustn't collect what an earlier run waived.
  if_lost = if_overdue_lost(tariff, account, batch)
  ceiling: [SettledJourney]? = if account.overdue_taps.is_empty() { none } else { if_lost[..] }
  collectable = recharge(tariff, account.journeys, batch.timely, batch.first_timely, ceiling)
  if batch.overdue.is_empty() { return (collectable, if_lost) }

  taps = batch.timely + batch.overdue
  after = recharge(tariff, account.journeys, taps, batch.first_timely, charges.settle(collectable))
  (after, if_lost)
}

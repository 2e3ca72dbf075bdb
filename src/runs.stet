// A run takes one rider's new taps through up to three passes, so that an overdue tap never raises
// a charge. Each pass limits the next.
//
// 1. If the rider has any overdue tap, the timely taps are added to the journeys without those.
// 2. The timely taps are added to the real journeys. Only this pass can raise a real charge.
// 3. If any new tap is overdue, all of the new taps are added to the real journeys.
import ./accounts { Account, Arrival, SettledJourney, charged_for, taps_in, total }
import ./agreements { Agreement }
import ./batches { Batch }
import ./charges { Charge }
import ./late_agreements
import ./passes { Pass }
import ./payable
import ./promises
import ./tariff { Tariff }
import ./trips { Tap }
import ./waivers { History }
import ./week_ends { LateTaps }
import ./without_overdue { WithoutOverdue, without_overdue_for_claims, lack_just_overdue }

// All that the passes start from, which is worked out once.
pub type Run {
  pub readonly account: read Account,
  pub readonly batch: read Batch,
  pub readonly overdue: List<Tap>,         // the account's and the batch's
  pub readonly stragglers: List<Arrival>,  // the account's and the batch's
  pub readonly without_overdue: WithoutOverdue,
  // what would be agreed, had late taps been lost
  pub readonly agreed_at_deadline: List<Agreement>,
}
  claim fits(@account, @batch)
  claim @overdue.size == @account.overdue_taps.size + @batch.overdue.size
  claim every tap: Tap {
    @overdue.has(tap) == (@account.overdue_taps.has(tap) or @batch.overdue.has(tap))
  }

  claim lack_just_overdue(@account, @without_overdue.settled())
  claim taps_in(@without_overdue.before_timely()) == taps_in(@without_overdue.settled())
  claim if @account.overdue_taps.is_empty() {
    @without_overdue.settled() == @account.journeys
      and @without_overdue.before_timely() == @account.journeys
  }

pub spec fn fits(account: Account, batch: Batch) -> Bool {
  trips.are_distinct(taps_in(account.journeys) + batch.timely + batch.overdue)
    and batch.timely.is_empty() == (batch.timing.first is none)
}

pub fn Run.new(tariff: Tariff, account: Account, batch: Batch) -> Run {
  proved require fits(account, batch)

  claim if trips.has_stops(tariff.rules, taps_in(account.journeys) + batch.timely) { succeeds }
  claim if succeeds { result.account == account and result.batch == batch }
  claim if succeeds {
    result.stragglers == account.stragglers + batch.timing.stragglers(tariff)
  }

  claim if succeeds {
    WithoutOverdue.of(tariff, account, batch.timely, result.stragglers) returns without_overdue
      and result.without_overdue == without_overdue
      and result.without_overdue.settled() == without_overdue_for_claims(tariff, account)
  }

  claim if succeeds and accounts.has_no_agreement(account) { result.agreed_at_deadline.is_empty() }
  claim if succeeds {
    if result.stragglers.is_empty() {
      result.agreed_at_deadline.is_empty()
    } else {
      without_overdue = result.without_overdue.before_timely()
      late_agreements.at_deadline(
        tariff, without_overdue, batch.timely, result.stragglers,
      ) returns marked and result.agreed_at_deadline == (account.lapsed_agreements else []) + marked
    }
  }

  overdue = trips.in_order(tariff.rules, account.overdue_taps + batch.overdue)
  stragglers = all_stragglers(tariff, account, batch)
  without_overdue = WithoutOverdue.of(tariff, account, batch.timely, stragglers)
  var agreed_at_deadline = List<Agreement>()
  if not stragglers.is_empty() {
    marked =
      late_agreements.at_deadline(tariff, without_overdue.before_timely(), batch.timely, stragglers)
    agreed_at_deadline = (account.lapsed_agreements else []) + marked
  }

  Run { account, batch, overdue, stragglers, without_overdue, agreed_at_deadline }
}

pub fn all_stragglers(tariff: Tariff, account: Account, batch: Batch) -> List<Arrival> {
  account.stragglers + batch.timing.stragglers(tariff)
}

pub fn Run.pass_without_overdue(self) -> Pass {
  without_overdue = @without_overdue.before_timely()
  Pass {
    past: History { settled: without_overdue, without_overdue, stragglers: @account.stragglers },
    timely: @batch.timely,
    first_timely: @batch.timing.first,
    stage: :timely,
    late: LateTaps { overdue: [], stragglers: @stragglers },
    agreed_at_deadline: @agreed_at_deadline,
    without_overdue: none,
  }
}

// Until the account has an overdue tap, this is just `pass_without_overdue`, and isn't held to it.
pub fn Run.timely_pass(self, without_overdue: [SettledJourney]?) -> Pass {
  Pass {
    past: History {
      settled: @account.journeys,
      without_overdue: @without_overdue.settled(),
      stragglers: @account.stragglers,
    },
    timely: @batch.timely,
    first_timely: @batch.timing.first,
    stage: :timely,
    late: LateTaps { overdue: @account.overdue_taps, stragglers: @stragglers },
    agreed_at_deadline: @agreed_at_deadline,
    without_overdue: if @account.overdue_taps.is_empty() { none } else { without_overdue },
  }
}

// An overdue tap may split a journey that earlier ones joined, so the same limits apply again.
pub fn Run.overdue_pass(
  self,
  without_overdue: [SettledJourney]?,
  after_timely: [SettledJourney],
) -> Pass {
  Pass {
    ..@timely_pass(without_overdue),
    stage: :overdue(@batch.overdue, after_timely),
    late: LateTaps { overdue: @overdue, stragglers: @stragglers },
  }
}

// Returns the journeys as this run would leave them if every overdue tap had been lost, or none if
// the rider has no such tap.
pub fn Run.next_without_overdue(self, tariff: Tariff) -> List<SettledJourney>? {
  claim if succeeds { (result is none) == @overdue.is_empty() }
  claim if succeeds and result is some(without_overdue) {
    every tap: Tap {
      taps_in(without_overdue).has(tap)
        == (@batch.timely.has(tap)
          or (taps_in(@account.journeys).has(tap) and not @account.overdue_taps.has(tap)))
    }
  }

  claim if trips.has_stops(tariff.rules, taps_in(@account.journeys) + @batch.timely) {
    succeeds and trips.has_stops(tariff.rules, taps_in(result else []))
  }

  claim if succeeds and result is some(without_overdue) {
    if @batch.timely.is_empty() {
      without_overdue == @without_overdue.before_timely()
    } else {
      @pass_without_overdue().charge(tariff) returns after
        and without_overdue == charges.settle(after)
    }
  }

  if @overdue.is_empty() { return none }
  if @batch.timely.is_empty() { return copy @without_overdue.before_timely() }
  charges.settle(@pass_without_overdue().charge(tariff))
}

// Returns the rider's real journeys, with their new charges. Pass it `next_without_overdue`.
pub fn Run.charge(self, tariff: Tariff, without_overdue: List<SettledJourney>?) -> List<Charge> {
  spec taps = taps_in(@account.journeys) + @batch.timely + @batch.overdue
  claim if trips.has_stops(tariff.rules, taps + taps_in(without_overdue else [])) { succeeds }
  claim if succeeds { charges.follow_tariff(tariff, result) }
  claim if succeeds {
    promises.allows_for_late_taps(tariff, result, @overdue, @stragglers)
  }

  claim if succeeds { is_permutation(charges.taps_in(result), taps) }
  claim if succeeds { charges.keep_marks(@account.journeys, result) }

  claim if succeeds { @raises_only_open_weeks(tariff, result) }
  claim if succeeds { @follows_timely_pass(tariff, without_overdue, result) }
  claim if succeeds
      and @next_without_overdue(tariff) returns some(next)
      and without_overdue == next {
    charges.are_within(result, next)
  }

  prove every tap in taps_in(@without_overdue.settled()) { taps_in(@account.journeys).has(tap) }
  prove if @account.overdue_taps.is_empty() {
    @timely_pass(without_overdue) == @pass_without_overdue()
  }

  // The timely taps come first, so an overcharge is refunded before an overdue fare can fill it.
  after_timely = @timely_pass(without_overdue).charge(tariff)
  if @batch.overdue.is_empty() {
    proof payable.same_late_taps(
      tariff,
      charges.journeys_of(after_timely),
      @account.overdue_taps,
      @overdue,
    )
    return after_timely
  }

  @overdue_pass(without_overdue, charges.settle(after_timely)).charge(tariff)
}

spec fn Run.raises_only_open_weeks(self, tariff: Tariff, after: [Charge]) -> Bool {
  (not @batch.timely.is_empty() or charges.total(after) <= total(@account.journeys))
    and every made in after {
      passes.is_open(tariff, made.journey, @batch.timing.first)
        or made.charged <= charged_for(@account.journeys, made.journey.taps)
    }
}

// The overdue taps leave each journey all that's due of what the timely ones alone would charge.
spec fn Run.follows_timely_pass(
  self,
  tariff: Tariff,
  without_overdue: List<SettledJourney>?,
  after: [Charge],
) -> Bool {
  pass = @timely_pass(without_overdue)
  pass.charge(tariff) returns after_timely
    and if @batch.overdue.is_empty() {
      after == after_timely and every made in after { pass.is_held(tariff, after, made) }
    } else {
      most = charges.settle(after_timely)
      charges.are_within(after, most) and every made in after {
        @overdue_pass(without_overdue, most).is_held(tariff, after, made)
      }
    }
}

// Returns the agreements that a straggler may have ended, in this run or an earlier one.
pub fn Run.lapsed_agreements(self, tariff: Tariff) -> List<Agreement>? {
  claim if trips.has_stops(tariff.rules, taps_in(@account.journeys) + @batch.timely) { succeeds }
  claim if succeeds {
    if @agreed_at_deadline.is_empty() or @batch.timely.is_empty() {
      result == @account.lapsed_agreements
    } else {
      late_agreements.lapsed(
        tariff,
        @account.lapsed_agreements,
        @without_overdue.before_timely(),
        @batch.timely,
        @stragglers,
        @agreed_at_deadline,
      ) returns all and result == all
    }
  }

  if @agreed_at_deadline.is_empty() or @batch.timely.is_empty() {
    return @account.lapsed_agreements
  }

  late_agreements.lapsed(
    tariff,
    @account.lapsed_agreements,
    @without_overdue.before_timely(),
    @batch.timely,
    @stragglers,
    @agreed_at_deadline,
  )
}

// The lemmas behind two_runs.stet.
part of corrections

proof fn same_missed(
  tariff: Tariff,
  account: Account,
  batch: Batch,
  if_lost: Account,
  plain: Batch,
  missed: Missed,
  plain_missed: Missed,
) {
  require plain.timely == batch.timely, plain.timing == batch.timing
  require if_lost.overdue_taps.is_empty(), if_lost.stragglers == account.stragglers
  require if_lost.lapsed_agreements == account.lapsed_agreements
  require missed_by(tariff, account, batch) returns found and found == missed
  require missed_by(tariff, if_lost, plain) returns found and found == plain_missed
  require deadlines.before_timely(tariff, account, batch.timely, missed.stragglers) returns before
    and before == if_lost.journeys

  claim plain_missed.stragglers == missed.stragglers and plain_missed.agreed == missed.agreed
}

proof fn same_if_lost(
  tariff: Tariff,
  account: Account,
  batch: Batch,
  if_lost: Account,
  plain: Batch,
  missed: Missed,
  plain_missed: Missed,
) {
  require deadlines.fits(account, batch), plain.timely.is_empty() or deadlines.fits(if_lost, plain)
  require plain.timely == batch.timely, plain.timing == batch.timing, plain.overdue.is_empty()
  require if_lost.overdue_taps.is_empty(), if_lost.stragglers == account.stragglers
  require deadlines.are_all_overdue(account, batch, missed.overdue)
  require plain_missed == Missed { ..missed, overdue: [] }
  require deadlines.before_timely(tariff, account, batch.timely, missed.stragglers) returns before
    and if_lost.journeys == before

  claim if deadlines.apply(tariff, account, batch, missed) returns (after, kept) {
    if batch.timely.is_empty() {
      kept is none or kept == if_lost.journeys
    } else if deadlines.apply(tariff, if_lost, plain, plain_missed) returns (in_time, _)
        and charges.settle(in_time) returns next {
      if kept is some(journeys) { journeys == next } else { after == in_time }
    }
  }
}

proof fn record_is_kept(
  tariff: Tariff,
  account: Account,
  batch: Batch,
  missed: Missed,
  next: Account,
) {
  require deadlines.fits(account, batch), deadlines.are_all_overdue(account, batch, missed.overdue)
  require every tap: Tap {
    not (batch.timely.has(tap) and account.overdue_taps.has(tap))
  }

  require every tap: Tap {
    next.overdue_taps.has(tap) == (account.overdue_taps.has(tap) or batch.overdue.has(tap))
  }

  claim if deadlines.apply(tariff, account, batch, missed) returns (after, some(kept))
      and taps_in(next.journeys) == charges.taps_in(after) {
    lack_just_overdue(next, kept)
  }

  prove every tap: Tap {
    taps_in(account.journeys).count_of(tap)
        + batch.timely.count_of(tap)
        + batch.overdue.count_of(tap)
      <= 1
  } by {
    prove (taps_in(account.journeys) + batch.timely + batch.overdue).count_of(tap) <= 1
  }
}

proof fn no_overdue(tariff: Tariff, arrivals: Map<Tap, Moment>, batch: Batch) {
  require batches.is_split(tariff, arrivals, batch)
  require every tap: Tap {
    arrivals.has(tap) == batches.is_timely(tariff, arrivals, tap)
  }

  claim batch.overdue.is_empty() and batch.timely.is_empty() == arrivals.is_empty()
}

proof fn only_timely(
  tariff: Tariff,
  account: Account,
  other: Account,
  uploads: [Upload],
  in_time: [Upload],
  a: Map<Tap, Moment>,
  b: Map<Tap, Moment>,
) {
  require lacks_overdue(tariff, account, uploads, in_time)
  require every tap: Tap {
    account.overdue_taps.has(tap)
      or taps_in(account.journeys).has(tap) == taps_in(other.journeys).has(tap)
  }

  require accounts.are_arrivals(taps_in(account.journeys), uploads, a)
  require accounts.are_arrivals(taps_in(other.journeys), in_time, b)

  claim every tap: Tap {
    b.get(tap) == if batches.is_timely(tariff, a, tap) { a.get(tap) } else { none }
  }
}

proof fn same_timely(tariff: Tariff, a: Map<Tap, Moment>, b: Map<Tap, Moment>) {
  require every tap: Tap {
    if batches.is_timely(tariff, a, tap) or batches.is_timely(tariff, b, tap) {
      a.get(tap) == b.get(tap)
    }
  }

  claim if batches.split(tariff, a) returns one and batches.split(tariff, b) returns other {
    one.timely == other.timely
      and one.timing == other.timing
      and if every tap: Tap { a.has(tap) == b.has(tap) } { one.overdue == other.overdue }
  }

  if batches.split(tariff, a) returns one and batches.split(tariff, b) returns other {
    prove every tap: Tap { one.timely.count_of(tap) == other.timely.count_of(tap) }
    trips.one_order(one.timely, other.timely)
    prove every i, tap in one.timely { one.timely.count_of(tap) > 0 and a.get(tap) == b.get(tap) }
    prove every i, each in one.timing.arrivals { each == other.timing.arrivals[i] }
    if every tap: Tap { a.has(tap) == b.has(tap) } {
      prove every tap: Tap { one.overdue.count_of(tap) == other.overdue.count_of(tap) }
      trips.one_order(one.overdue, other.overdue)
    }
  }
}

proof fn same_in_time(
  tariff: Tariff,
  account: Account,
  batch: Batch,
  plain: Batch,
  missed: Missed,
  plain_missed: Missed,
) {
  require deadlines.are_all_overdue(account, batch, missed.overdue)
  require deadlines.are_all_overdue(account, plain, plain_missed.overdue)
  require plain_missed == Missed { ..missed, overdue: plain_missed.overdue }
  require deadlines.fits(account, batch), deadlines.fits(account, plain)
  require plain.timely == batch.timely, plain.timing == batch.timing, plain.overdue.is_empty()

  claim if deadlines.apply(tariff, account, batch, missed) returns (after, kept)
      and deadlines.apply(tariff, account, plain, plain_missed) returns (in_time, _)
      and charges.settle(in_time) returns without {
    first =
      deadlines.timely_pass(account, deadlines.history_of(tariff, account), batch, missed, kept)
    second = Pass { ..first, missed, stage: :overdue(batch.overdue, without) }
    charges.total(after) <= charges.total(in_time)
      and (after == in_time or every each in after {
        each.charged <= accounts.charged_for(without, each.journey.taps)
          and second.is_held(tariff, after, each)
      })
  }
}

proof fn within_fares(tariff: Tariff, after: [Charge]) {
  require charges.follow_tariff(tariff, after)

  claim every each in after { charges.due(each) <= each.journey.fare }
}

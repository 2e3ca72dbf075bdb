// The lemmas behind two_runs.stet.
part of corrections

// The runs have the same timely taps and start from the same journeys without overdue taps, but
// `plain` has no new overdue tap.
spec fn differ_by_overdue(run: Run, plain: Run) -> Bool {
  plain.batch.timely == run.batch.timely
    and plain.batch.timing == run.batch.timing
    and plain.batch.overdue.is_empty()
    and plain.account.stragglers == run.account.stragglers
    and plain.account.lapsed_agreements == run.account.lapsed_agreements
    and plain.stragglers == run.stragglers
    and plain.without_overdue.before_timely() == run.without_overdue.before_timely()
    and plain.agreed_at_deadline == run.agreed_at_deadline
}

proof fn same_without_overdue(
  tariff: Tariff,
  run: Run,
  made: Correction,
  plain: Run,
  other: Correction,
) {
  require differ_by_overdue(run, plain), plain.overdue.is_empty(), not run.batch.timely.is_empty()
  require is_made_by(tariff, run, made), is_made_by(tariff, plain, other)

  claim made.lapsed_agreements == other.lapsed_agreements
  claim if made.without_overdue is some(without_overdue) {
    without_overdue == charges.settle(other.after)
  } else {
    made.after == other.after
  }

  // The real rider's first pass is the only one that the other rider has.
  prove plain.timely_pass(none) == run.pass_without_overdue()
}

proof fn record_is_kept(tariff: Tariff, run: Run, made: Correction, next: Account) {
  spec settled = taps_in(run.account.journeys)

  require is_made_by(tariff, run, made)
  require taps_in(next.journeys) == charges.taps_in(made.after), next.overdue_taps == run.overdue
  require every tap: Tap {
    not (run.batch.timely.has(tap) and run.account.overdue_taps.has(tap))
  }

  claim if made.without_overdue is some(without_overdue) {
    lack_just_overdue(next, without_overdue)
  }

  prove every tap: Tap {
    settled.count_of(tap) + run.batch.timely.count_of(tap) + run.batch.overdue.count_of(tap) <= 1
  } by {
    prove (settled + run.batch.timely + run.batch.overdue).count_of(tap) <= 1
  }
}

proof fn no_overdue(tariff: Tariff, arrivals: Map<Tap, Moment>, batch: Batch) {
  require batches.is_split(tariff, arrivals, batch)
  require every tap: Tap {
    arrivals.has(tap) == batches.is_timely(tariff, arrivals, tap)
  }

  claim batch.overdue.is_empty() and batch.timely.is_empty() == arrivals.is_empty()
}

proof fn only_timely(
  tariff: Tariff,
  account: Account,
  other: Account,
  uploads: [Upload],
  in_time: [Upload],
  a: Map<Tap, Moment>,
  b: Map<Tap, Moment>,
) {
  require lacks_overdue(tariff, account, uploads, in_time)
  require every tap: Tap {
    account.overdue_taps.has(tap)
      or taps_in(account.journeys).has(tap) == taps_in(other.journeys).has(tap)
  }

  require accounts.are_arrivals(taps_in(account.journeys), uploads, a)
  require accounts.are_arrivals(taps_in(other.journeys), in_time, b)

  claim every tap: Tap {
    b.get(tap) == if batches.is_timely(tariff, a, tap) { a.get(tap) } else { none }
  }
}

proof fn same_timely(tariff: Tariff, a: Map<Tap, Moment>, b: Map<Tap, Moment>) {
  require every tap: Tap {
    if batches.is_timely(tariff, a, tap) or batches.is_timely(tariff, b, tap) {
      a.get(tap) == b.get(tap)
    }
  }

  claim if batches.split(tariff, a) returns one and batches.split(tariff, b) returns other {
    one.timely == other.timely
      and one.timing == other.timing
      and if every tap: Tap { a.has(tap) == b.has(tap) } { one.overdue == other.overdue }
  }

  if batches.split(tariff, a) returns one and batches.split(tariff, b) returns other {
    prove every tap: Tap { one.timely.count_of(tap) == other.timely.count_of(tap) }
    trips.one_order(one.timely, other.timely)
    prove every i, tap in one.timely { one.timely.count_of(tap) > 0 and a.get(tap) == b.get(tap) }
    prove every i, each in one.timing.arrivals { each == other.timing.arrivals[i] }
    if every tap: Tap { a.has(tap) == b.has(tap) } {
      prove every tap: Tap { one.overdue.count_of(tap) == other.overdue.count_of(tap) }
      trips.one_order(one.overdue, other.overdue)
    }
  }
}

proof fn same_after_timely(
  tariff: Tariff,
  run: Run,
  made: Correction,
  plain: Run,
  other: Correction,
) {
  require differ_by_overdue(run, plain)
  require plain.account == run.account, plain.without_overdue == run.without_overdue
  require is_made_by(tariff, run, made), is_made_by(tariff, plain, other)

  claim if charges.settle(other.after) returns after_timely {
    pass = run.overdue_pass(made.without_overdue, after_timely)
    charges.total(made.after) <= charges.total(other.after)
      and (made.after == other.after or every each in made.after {
        each.charged <= accounts.charged_for(after_timely, each.journey.taps)
          and pass.is_held(tariff, made.after, each)
      })
  }

  // The two runs differ only in the overdue pass.
  prove plain.timely_pass(other.without_overdue) == run.timely_pass(made.without_overdue)
}

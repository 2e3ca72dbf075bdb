// Ties a batch to the uploads that it was made from, in the words of promises.stet.
part of corrections

proof fn batch_has_new_taps(
  tariff: Tariff,
  account: Account,
  uploads: [Upload],
  arrivals: Map<Tap, Moment>,
  batch: Batch,
) {
  require accounts.are_arrivals(taps_in(account.journeys), uploads, arrivals)
  require batches.is_split(tariff, arrivals, batch)

  claim if promises.are_usable(tariff, account, uploads) {
    trips.has_stops(tariff.rules, taps_in(account.journeys) + batch.timely + batch.overdue)
  }

  claim every tap: Tap {
    is_uploaded =
      uploads.any(upload => upload.tap == tap) and not taps_in(account.journeys).has(tap)
    batch.timely.count_of(tap) + batch.overdue.count_of(tap) == if is_uploaded { 1 } else { 0 }
  }

  claim every tap: Tap {
    is_overdue(tariff, account, uploads, tap)
      == (account.overdue_taps.has(tap) or batch.overdue.has(tap))
  }

  claim batch.timely.is_empty() or any upload in uploads {
    is_new(account, upload) and not tariff.calendar.is_past_deadline(upload.tap.at, upload.received)
  }

  claim batch.overdue.is_empty()
    or any upload in uploads { is_new(account, upload) and batch.overdue.has(upload.tap) }

  prove batch.overdue.is_empty() or batch.overdue.count_of(batch.overdue[0]) > 0
}

proof fn open_weeks(
  tariff: Tariff,
  account: Account,
  uploads: [Upload],
  arrivals: Map<Tap, Moment>,
  batch: Batch,
  after: [Charge],
) {
  require accounts.are_arrivals(taps_in(account.journeys), uploads, arrivals)
  require batches.is_split(tariff, arrivals, batch)
  require not arrivals.is_empty()

  claim every each in after {
    if passes.is_open(tariff, each.journey, batch.timing.first) {
      any upload in uploads {
        is_new(account, upload)
          and not tariff.calendar.is_past_deadline(upload.tap.at, upload.received)
          and not tariff.calendar.is_past_deadline(each.journey.start(), upload.received)
      }
    }
  }

  claim every each in after {
    if batch.overdue.is_empty() and not passes.is_open(tariff, each.journey, batch.timing.first) {
      any first in uploads {
        is_new(account, first)
          and tariff.calendar.is_past_deadline(each.journey.start(), first.received)
          and uploads.all(other => not is_new(account, other) or first.received <= other.received)
      }
    }
  }
}

proof fn stragglers_are_new(
  tariff: Tariff,
  account: Account,
  uploads: [Upload],
  arrivals: Map<Tap, Moment>,
  batch: Batch,
) {
  require accounts.are_arrivals(taps_in(account.journeys), uploads, arrivals)
  require batches.is_split(tariff, arrivals, batch)

  claim every each: Arrival {
    promises.is_new_straggler(tariff, account, uploads, each)
      == (batch.timing.arrivals.has(each)
        and week_ends.may_straggle(tariff, each.tap, each.received))
  }

  prove every each: Arrival {
    batch.timing.arrivals.has(each)
      == (batch.timely.count_of(each.tap) > 0 and arrivals.get(each.tap) == each.received)
  }
}

proof fn placed_once(account: Account, uploads: [Upload], batch: Batch, after: [Charge]) {
  spec settled = taps_in(account.journeys)

  require trips.are_distinct(settled)
  require is_permutation(charges.taps_in(after), settled + batch.timely + batch.overdue)
  require every tap: Tap {
    is_uploaded = uploads.any(upload => upload.tap == tap) and not settled.has(tap)
    batch.timely.count_of(tap) + batch.overdue.count_of(tap) == if is_uploaded { 1 } else { 0 }
  }

  claim every tap: Tap {
    is_known = settled.has(tap) or uploads.any(upload => upload.tap == tap)
    charges.taps_in(after).count_of(tap) == if is_known { 1 } else { 0 }
  }
}

proof fn marks_are_kept(tariff: Tariff, account: Account, after: [Charge]) {
  require trips.are_distinct(taps_in(account.journeys)), charges.follow_tariff(tariff, after)
  require charges.keep_marks(account.journeys, after)

  claim promises.keeps_agreements(account, after)

  prove every each in after {
    every one in account.journeys {
      every other in account.journeys {
        if agreements.is_mark_for(one, each.journey)
            and agreements.is_mark_for(other, each.journey) {
          one.charged == other.charged
        }
      }
    }
  } by {
    in_one_journey(account.journeys, each.journey.taps[0])
  }
}

proof fn in_one_journey(settled: [SettledJourney], tap: Tap) {
  require taps_in(settled).count_of(tap) <= 1

  claim every one in settled {
    every other in settled {
      if one.taps.has(tap) and other.taps.has(tap) { one.charged == other.charged }
    }
  }

  if settled.last() is some(last) {
    earlier = settled[..settled.size - 1]
    in_one_journey(earlier, tap)
    prove if last.taps.has(tap) { not taps_in(earlier).has(tap) }
  }
}

spec fn is_run_for(tariff: Tariff, account: Account, uploads: [Upload], run: Run) -> Bool {
  if uploads.size <= max_list_size
      and arrivals_of(account, uploads) returns arrivals
      and batches.split(tariff, arrivals) returns batch
      and runs.fits(account, batch)
      and Run.new(tariff, account, batch) returns found {
    return not arrivals.is_empty() and found == run
  }

  false
}

proof fn waivers_are_bounded(
  tariff: Tariff,
  account: Account,
  uploads: [Upload],
  run: Run,
  made: Correction,
) {
  require is_run_for(tariff, account, uploads, run), is_made_by(tariff, run, made)

  claim promises.waives_no_more(tariff, account, uploads, made)

  if arrivals_of(account, uploads) returns arrivals {
    batch_has_new_taps(tariff, account, uploads, arrivals, run.batch)
    open_weeks(tariff, account, uploads, arrivals, run.batch, made.after)
    within_fares(tariff, made.after)
    prove agreed_at_deadline(tariff, account, uploads) == run.agreed_at_deadline
    prove run.without_overdue.settled() == without_overdue_for_claims(tariff, account)
  }
}

proof fn within_fares(tariff: Tariff, after: [Charge]) {
  require charges.follow_tariff(tariff, after)

  claim every each in after { charges.due(each) <= each.journey.fare }
}

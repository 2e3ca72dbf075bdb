// The rules of NOTES.md that compare one run with another. Nothing here is run.
part of corrections

spec fn are_for(account: Account, uploads: [Upload]) -> Bool {
  uploads.all(upload => upload.rider == account.rider)
}

// Each upload is of a tap that's settled, or that `others` has from no later.
spec fn add_nothing(account: Account, uploads: [Upload], others: [Upload]) -> Bool {
  every upload in uploads {
    not is_new(account, upload)
      or others.any(other => other.tap == upload.tap and other.received <= upload.received)
  }
}

// Neither duplicates nor the order of uploads change a correction.
pub proof fn duplicates_change_nothing(
  tariff: Tariff,
  account: Account,
  uploads: [Upload],
  noisy: [Upload],
) {
  require are_for(account, uploads), are_for(account, noisy)
  require add_nothing(account, uploads, noisy), add_nothing(account, noisy, uploads)

  claim if correct_rider(tariff, account, uploads) returns made
      and correct_rider(tariff, account, noisy) returns other {
    made == other
  }

  if arrivals_of(account, uploads) returns a and arrivals_of(account, noisy) returns b {
    prove every tap: Tap { a.get(tap) == b.get(tap) }
    same_timely(tariff, a, b)
  }
}

// `in_time` has the same uploads, but for those of overdue taps. An account that lists a tap as
// overdue still has to hold it, if it's uploaded again.
spec fn lacks_overdue(
  tariff: Tariff,
  account: Account,
  uploads: [Upload],
  in_time: [Upload],
) -> Bool {
  (every upload in uploads {
    if is_overdue(tariff, account, uploads, upload.tap) {
      not in_time.has(upload)
    } else {
      in_time.has(upload)
    }
  })
    and in_time.all(upload => uploads.has(upload))
    and not uploads.any(upload => is_new(account, upload) and account.overdue_taps.has(upload.tap))
}

// In a batch with timely and overdue taps, the overdue ones raise neither the total nor any
// journey. And a fare is waived only down to what it would be without them, to what was settled for
// it in a closed week, or to its price at the deadline.
pub proof fn overdue_taps_raise_nothing(
  tariff: Tariff,
  account: Account,
  uploads: [Upload],
  in_time: [Upload],
) {
  require are_for(account, uploads), lacks_overdue(tariff, account, uploads, in_time)

  claim if correct_rider(tariff, account, uploads) returns some(made)
      and correct_rider(tariff, account, in_time) returns some(other)
      and charges.settle(other.after) returns after_timely {
    agreed = agreed_at_deadline(tariff, account, uploads)
    made.adjustment <= other.adjustment
      and (made.after == other.after or every each in made.after {
        most = accounts.charged_for(after_timely, each.journey.taps)
        each.charged <= most
          and (each.charged == charges.due(each)
            or each.charged == most
            or promises.is_left_as_settled(tariff, account, in_time, each)
            or (made.without_overdue is some(without_overdue)
              and each.charged == accounts.charged_for(without_overdue, each.journey.taps))
            or promises.is_priced_at_deadline(tariff, made.overdue_taps, agreed, made, each))
      })
  }

  if arrivals_of(account, uploads) returns a and arrivals_of(account, in_time) returns b {
    only_timely(tariff, account, account, uploads, in_time, a, b)
    same_timely(tariff, a, b)
    if batches.split(tariff, a) returns batch
        and batches.split(tariff, b) returns timely
        and correct_rider(tariff, account, uploads) returns some(made)
        and correct_rider(tariff, account, in_time) returns some(other)
        and Run.new(tariff, account, batch) returns run
        and Run.new(tariff, account, timely) returns plain {
      no_overdue(tariff, b, timely)
      same_after_timely(tariff, run, made, plain, other)
      prove agreed_at_deadline(tariff, account, uploads) == run.agreed_at_deadline
      prove promises.explains_adjustment(account, made)
        and promises.explains_adjustment(account, other)
      open_weeks(tariff, account, in_time, b, timely, made.after)
      within_fares(tariff, made.after)
    }
  }
}

spec fn starts_from(
  tariff: Tariff,
  account: Account,
  uploads: [Upload],
  without_overdue: Account,
) -> Bool {
  if uploads.size <= max_list_size
      and arrivals_of(account, uploads) returns arrivals
      and batches.split(tariff, arrivals) returns batch
      and runs.all_stragglers(tariff, account, batch) returns stragglers
      and WithoutOverdue.of(tariff, account, batch.timely, stragglers) returns found {
    return without_overdue.journeys == found.before_timely()
  }

  false
}

// Say that a rider's overdue taps are always lost, in this run and in those before it. Then their
// account is the real one's `without_overdue`, after this run as it was before it, and they've paid
// at least as much for each journey. So an overdue tap costs nothing in any later run.
// If the office agreed a journey with overdue taps, that rider's share of it is agreed too, until a
// run's timely taps end the real one's agreement. `before_timely` then takes just those marks off.
pub proof fn overdue_taps_never_cost(
  tariff: Tariff,
  account: Account,
  uploads: [Upload],
  without_overdue: Account,
  in_time: [Upload],
) {
  require are_for(account, uploads), lacks_overdue(tariff, account, uploads, in_time)
  require without_overdue.rider == account.rider, without_overdue.overdue_taps.is_empty()
  require without_overdue.stragglers == account.stragglers
  require without_overdue.lapsed_agreements == account.lapsed_agreements
  require starts_from(tariff, account, uploads, without_overdue)

  claim if correct_rider(tariff, account, uploads) returns some(made)
      and correct_rider(tariff, without_overdue, in_time) returns other {
    next = if other is some(found) { found.account() } else { without_overdue }
    next.overdue_taps.is_empty()
      and next.stragglers == made.stragglers
      and next.lapsed_agreements == made.lapsed_agreements
      and charges.total(made.after) <= accounts.total(next.journeys)
      and (made.overdue_taps.is_empty() or charges.are_within(made.after, next.journeys))
      and if settled_without_overdue(tariff, made.account()) returns settled {
        settled == next.journeys
      }
  }

  // A run that has no news for the real account has none for the other.
  claim if correct_rider(tariff, account, uploads) returns none
      and correct_rider(tariff, without_overdue, in_time) returns other {
    other is none
  }

  if arrivals_of(account, uploads) returns a and arrivals_of(without_overdue, in_time) returns b {
    only_timely(tariff, account, without_overdue, uploads, in_time, a, b)
    same_timely(tariff, a, b)
    if batches.split(tariff, a) returns batch and batches.split(tariff, b) returns timely {
      no_overdue(tariff, b, timely)

      if correct_rider(tariff, account, uploads) returns some(made)
          and correct_rider(tariff, without_overdue, in_time) returns other
          and Run.new(tariff, account, batch) returns run {
        prove (other is none) == batch.timely.is_empty()
        prove run.without_overdue.before_timely() == without_overdue.journeys
        if other is some(found) and Run.new(tariff, without_overdue, timely) returns plain {
          same_without_overdue(tariff, run, made, plain, found)
        }

        record_is_kept(tariff, run, made, made.account())
      }
    }
  }
}

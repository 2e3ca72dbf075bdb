// The rules of NOTES.md that compare one run with another. Nothing here is run.
part of corrections

spec fn are_for(account: Account, uploads: [Upload]) -> Bool {
  uploads.all(upload => upload.rider == account.rider)
}

// Each upload is of a tap that's settled, or that `others` has from no later.
spec fn add_nothing(account: Account, uploads: [Upload], others: [Upload]) -> Bool {
  every upload in uploads {
    not is_new(account, upload)
      or others.any(other => other.tap == upload.tap and other.received <= upload.received)
  }
}

// Neither duplicates nor the order of uploads change a correction.
pub proof fn duplicates_change_nothing(
  tariff: Tariff,
  account: Account,
  uploads: [Upload],
  noisy: [Upload],
) {
  require are_for(account, uploads), are_for(account, noisy)
  require add_nothing(account, uploads, noisy), add_nothing(account, noisy, uploads)

  claim if correct_rider(tariff, account, uploads) returns made
      and correct_rider(tariff, account, noisy) returns other {
    made == other
  }

  if arrivals_of(account, uploads) returns a and arrivals_of(account, noisy) returns b {
    prove every tap: Tap { a.get(tap) == b.get(tap) }
    same_timely(tariff, a, b)
  }
}

// `in_time` has the same uploads, but for those of overdue taps. An account that lists a tap as
// overdue still has to hold it, if it's uploaded again.
spec fn lacks_overdue(
  tariff: Tariff,
  account: Account,
  uploads: [Upload],
  in_time: [Upload],
) -> Bool {
  (every upload in uploads {
    if is_overdue(tariff, account, uploads, upload.tap) {
      not in_time.has(upload)
    } else {
      in_time.has(upload)
    }
  })
    and in_time.all(upload => uploads.has(upload))
    and not uploads.any(upload => is_new(account, upload) and account.overdue_taps.has(upload.tap))
}

// In a batch with timely and overdue taps, the overdue ones raise neither the total nor any
// journey. And a fare is waived only down to what it would be without them, to what was settled for
// it in a closed week, or to its price at the deadline.
pub proof fn overdue_taps_raise_nothing(
  tariff: Tariff,
  account: Account,
  uploads: [Upload],
  in_time: [Upload],
) {
  require are_for(account, uploads), lacks_overdue(tariff, account, uploads, in_time)

  claim if correct_rider(tariff, account, uploads) returns some(made)
      and correct_rider(tariff, account, in_time) returns some(other)
      and charges.settle(other.after) returns without {
    agreed = agreed_at_deadline(tariff, account, uploads)
    made.adjustment <= other.adjustment
      and (made.after == other.after or every each in made.after {
        most = accounts.charged_for(without, each.journey.taps)
        each.charged <= most
          and (each.charged == charges.due(each)
            or each.charged == most
            or promises.is_left_as_settled(tariff, account, in_time, each)
            or (made.without_overdue is some(if_lost)
              and each.charged == accounts.charged_for(if_lost, each.journey.taps))
            or promises.is_priced_at_deadline(tariff, made.overdue_taps, agreed, made, each))
      })
  }

  if arrivals_of(account, uploads) returns a and arrivals_of(account, in_time) returns b {
    only_timely(tariff, account, account, uploads, in_time, a, b)
    same_timely(tariff, a, b)
    if batches.split(tariff, a) returns batch
        and batches.split(tariff, b) returns plain
        and missed_by(tariff, account, batch) returns missed
        and missed_by(tariff, account, plain) returns plain_missed {
      no_overdue(tariff, b, plain)
      prove plain_missed.agreed == missed.agreed
      prove plain_missed.stragglers == missed.stragglers
      if deadlines.fits(account, batch) and deadlines.fits(account, plain) {
        same_in_time(tariff, account, batch, plain, missed, plain_missed)
        if correct_rider(tariff, account, uploads) returns some(made)
            and correct_rider(tariff, account, in_time) returns some(other)
            and charges.settle(other.after) returns _ {
          prove deadlines.apply(tariff, account, batch, missed) returns (after, kept)
            and after == made.after
            and kept == made.without_overdue
          prove deadlines.apply(tariff, account, plain, plain_missed) returns (after, _)
            and after == other.after
          prove agreed_at_deadline(tariff, account, uploads) == missed.agreed
          prove promises.explains_adjustment(account, made)
            and promises.explains_adjustment(account, other)
          prove charges.total(made.after) <= charges.total(other.after)
          prove made.adjustment <= other.adjustment
          open_weeks(tariff, account, in_time, b, plain, made.after)
          prove missed == Missed {
            overdue: made.overdue_taps,
            stragglers: made.stragglers,
            agreed: missed.agreed,
          }

          prove every each in made.after {
            promises.is_priced_at_deadline(tariff, made.overdue_taps, missed.agreed, made, each)
              == week_ends.is_price_at_deadline(
                tariff,
                charges.journeys_of(made.after),
                missed,
                each.journey,
                each.charged,
              )
          }

          within_fares(tariff, made.after)
        }
      }
    }
  }
}

spec fn starts_from(tariff: Tariff, account: Account, uploads: [Upload], if_lost: Account) -> Bool {
  if uploads.size <= 1 << 48
      and arrivals_of(account, uploads) returns arrivals
      and batches.split(tariff, arrivals) returns batch
      and all_stragglers(tariff, account, batch) returns stragglers
      and deadlines.before_timely(tariff, account, batch.timely, stragglers) returns before {
    return if_lost.journeys == before
  }

  false
}

// Say that a rider's overdue taps are always lost, in this run and in those before it. Then their
// account is the real one's `without_overdue`, after this run as it was before it, and they've paid
// at least as much for each journey. So an overdue tap costs nothing in any later run.
// If the office agreed a journey with overdue taps, that rider's share of it is agreed too, until a
// run's timely taps end the real one's agreement. `before_timely` then takes just those marks off.
pub proof fn overdue_taps_never_cost(
  tariff: Tariff,
  account: Account,
  uploads: [Upload],
  if_lost: Account,
  in_time: [Upload],
) {
  require are_for(account, uploads), lacks_overdue(tariff, account, uploads, in_time)
  require if_lost.rider == account.rider, if_lost.overdue_taps.is_empty()
  require if_lost.stragglers == account.stragglers
  require if_lost.lapsed_agreements == account.lapsed_agreements
  require starts_from(tariff, account, uploads, if_lost)

  claim if correct_rider(tariff, account, uploads) returns some(made)
      and correct_rider(tariff, if_lost, in_time) returns other {
    next = if other is some(found) { found.account() } else { if_lost }
    next.overdue_taps.is_empty()
      and next.stragglers == made.stragglers
      and next.lapsed_agreements == made.lapsed_agreements
      and charges.total(made.after) <= accounts.total(next.journeys)
      and (made.overdue_taps.is_empty() or charges.are_within(made.after, next.journeys))
      and if settled_without_overdue(tariff, made.account()) returns kept { kept == next.journeys }
  }

  // A run that has no news for the real account has none for the other.
  claim if correct_rider(tariff, account, uploads) returns none
      and correct_rider(tariff, if_lost, in_time) returns other {
    other is none
  }

  if arrivals_of(account, uploads) returns a and arrivals_of(if_lost, in_time) returns b {
    only_timely(tariff, account, if_lost, uploads, in_time, a, b)
    same_timely(tariff, a, b)
    if batches.split(tariff, a) returns batch
        and batches.split(tariff, b) returns plain
        and missed_by(tariff, account, batch) returns missed {
      no_overdue(tariff, b, plain)

      if correct_rider(tariff, account, uploads) returns some(made)
          and correct_rider(tariff, if_lost, in_time) returns other {
        prove (other is none) == batch.timely.is_empty()
        prove deadlines.before_timely(
          tariff, account, batch.timely, missed.stragglers,
        ) returns before and before == if_lost.journeys

        if deadlines.apply(tariff, account, batch, missed) returns (after, kept) {
          prove made.after == after and made.without_overdue == kept
          if missed_by(tariff, if_lost, plain) returns plain_missed {
            same_missed(tariff, account, batch, if_lost, plain, missed, plain_missed)
            same_if_lost(tariff, account, batch, if_lost, plain, missed, plain_missed)
          }

          record_is_kept(tariff, account, batch, missed, made.account())
        }
      }
    }
  }
}

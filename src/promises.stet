// The rules of NOTES.md, as the claims state them. Nothing here is run.
//
// Most are worded from a rider's account, their uploads and the calendar. Two also take terms from
// the code that corrects them, and so say nothing about whether that code is right:
// - `lists_stragglers` takes which taps could be stragglers from `week_ends.may_straggle`.
// - `waives_no_more` takes the agreements that count at a deadline from `Run.new`, and the settled
//   journeys without overdue taps from `settled_without_overdue`. It takes a straggler's reach and
//   the pricing at the deadline from week_ends.stet, and a cost with no mark from `as_counted`.
import ./accounts { Account, Arrival, SettledJourney, Upload, charged_for, taps_in }
import ./agreements { Agreement, is_mark_for }
import ./charges { Charge }
import ./corrections { Correction }
import ./payable
import ./tariff { Tariff }
import ./trips { Name, Tap }
import ./waivers { History }
import ./week_ends { LateTaps }
import ./without_overdue { without_overdue_for_claims }

pub spec fn is_new(account: Account, upload: Upload) -> Bool {
  not taps_in(account.journeys).has(upload.tap)
}

// Says whether the tap is overdue from an earlier run, or is new and first arrived too late.
pub spec fn is_overdue(tariff: Tariff, account: Account, uploads: [Upload], tap: Tap) -> Bool {
  account.overdue_taps.has(tap) or any first in uploads {
    first.tap == tap
      and is_new(account, first)
      and tariff.calendar.is_past_deadline(tap.at, first.received)
      and uploads.all(other => other.tap != tap or first.received <= other.received)
  }
}

// Each tap is in exactly one journey, and none is made up.
pub spec fn places_each_tap(account: Account, uploads: [Upload], made: Correction) -> Bool {
  every tap: Tap {
    is_known = taps_in(account.journeys).has(tap) or uploads.any(upload => upload.tap == tap)
    charges.taps_in(made.after).count_of(tap) == if is_known { 1 } else { 0 }
  }
}

pub spec fn keeps_taps(made: Correction) -> Bool {
  every tap in taps_in(made.before) { charges.taps_in(made.after).has(tap) }
}

pub spec fn explains_adjustment(account: Account, made: Correction) -> Bool {
  made.rider == account.rider
    and made.before == account.journeys
    and made.adjustment == charges.total(made.after) - accounts.total(made.before)
}

// A journey costs more than was settled for its taps only if a new tap beat both its own deadline
// and the journey's. So overdue taps alone raise no journey, and nor do they raise the total.
pub spec fn keeps_deadlines(
  tariff: Tariff,
  account: Account,
  uploads: [Upload],
  made: Correction,
) -> Bool {
  calendar = tariff.calendar
  (every each in made.after {
    each.charged <= charged_for(account.journeys, each.journey.taps) or any upload in uploads {
      is_new(account, upload)
        and not calendar.is_past_deadline(upload.tap.at, upload.received)
        and not calendar.is_past_deadline(each.journey.start(), upload.received)
    }
  })
    and (made.adjustment <= 0 or any upload in uploads {
      is_new(account, upload) and not calendar.is_past_deadline(upload.tap.at, upload.received)
    })
}

// A journey is agreed just if the office marked one with the same taps. It then never costs more
// than was settled, and what's forgiven is exactly what's owed above that.
pub spec fn keeps_agreements(account: Account, after: [Charge]) -> Bool {
  opaque
  every each in after {
    owed = each.charged + each.waived + each.forgiven
    each.agreed == account.journeys.any(marked => is_mark_for(marked, each.journey))
      and (each.agreed or each.forgiven == 0)
      and every marked in account.journeys {
        if is_mark_for(marked, each.journey) {
          each.charged <= marked.charged and each.forgiven == max(owed - marked.charged, 0)
        }
      }
  }
}

// So if no tap has missed a deadline, it's charged just what was agreed, or what's owed if that's
// less. That holds in a closed week too.
pub proof fn nothing_agreed_is_waived(
  tariff: Tariff,
  account: Account,
  uploads: [Upload],
  made: Correction,
) {
  require are_kept(tariff, account, uploads, made)
  require made.overdue_taps.is_empty(), made.stragglers.is_empty()

  claim every each in made.after { not each.agreed or each.waived == 0 }

  prove keeps_agreements(account, made.after)
  prove lists_overdue_taps(tariff, account, uploads, made)
  prove waives_no_more(tariff, account, uploads, made)
  prove every each in made.after {
    every marked in account.journeys {
      if is_mark_for(marked, each.journey) {
        marked.charged <= charged_for(account.journeys, each.journey.taps)
      }
    }
  } by {
    counts_each(account.journeys, each.journey.taps)
  }

  if account.overdue_taps.first() is some(tap) { prove is_overdue(tariff, account, uploads, tap) }
}

proof fn counts_each(settled: [SettledJourney], taps: [Tap]) {
  claim every each in settled {
    if is_permutation(each.taps, taps) { each.charged <= charged_for(settled, taps) }
  }
}

// Just the trips that are known only from overdue taps are left out of what's collectable. And only
// late taps limit how much of what's forgiven counts as paid.
pub spec fn allows_for_late_taps(
  tariff: Tariff,
  after: [Charge],
  overdue: [Tap],
  stragglers: [Arrival],
) -> Bool {
  every each in after {
    payable.is_payable(tariff, each.journey, overdue, each.terms.payable)
      and (each.terms.unmarked_limit is none or not overdue.is_empty() or not stragglers.is_empty())
  }
}

// What's waived never counts as paid. With no overdue taps, all that's owed is collectable, and
// with no stragglers either, all that's forgiven counts.
pub proof fn what_counts(tariff: Tariff, account: Account, uploads: [Upload], made: Correction) {
  require are_kept(tariff, account, uploads, made)

  claim every each in made.after { each.charged <= each.counted <= each.charged + each.forgiven }
  claim every each in made.after { each.agreed or each.charged <= each.collectable }
  claim if made.overdue_taps.is_empty() {
    every each in made.after {
      charges.due(each) == each.charged + each.waived
        and (not made.stragglers.is_empty() or each.counted == each.charged + each.forgiven)
    }
  }

  prove charges.follow_tariff(tariff, made.after)
  prove allows_for_late_taps(tariff, made.after, made.overdue_taps, made.stragglers)
  prove if made.overdue_taps.is_empty() { not charges.have_late_trip(made.after) }
}

pub spec fn lists_overdue_taps(
  tariff: Tariff,
  account: Account,
  uploads: [Upload],
  made: Correction,
) -> Bool {
  every tap: Tap {
    made.overdue_taps.has(tap) == is_overdue(tariff, account, uploads, tap)
  }
}

// Says whether this is a new tap's first arrival, in time for its week but not for the one before.
pub spec fn is_new_straggler(
  tariff: Tariff,
  account: Account,
  uploads: [Upload],
  first: Arrival,
) -> Bool {
  uploads.any(
    upload => upload.tap == first.tap
      and upload.received == first.received
      and is_new(account, upload)
  )
    and uploads.all(other => other.tap != first.tap or first.received <= other.received)
    and not tariff.calendar.is_past_deadline(first.tap.at, first.received)
    and week_ends.may_straggle(tariff, first.tap, first.received)
}

// No straggler is forgotten, and none is made up.
pub spec fn lists_stragglers(
  tariff: Tariff,
  account: Account,
  uploads: [Upload],
  made: Correction,
) -> Bool {
  every each: Arrival {
    made.stragglers.has(each)
      == (account.stragglers.has(each) or is_new_straggler(tariff, account, uploads, each))
  }
}

// The run's first new tap arrived after the journey's deadline, and the journey stays as settled.
pub spec fn is_left_as_settled(
  tariff: Tariff,
  account: Account,
  uploads: [Upload],
  made: Charge,
) -> Bool {
  made.charged == charged_for(account.journeys, made.journey.taps) and any first in uploads {
    is_new(account, first)
      and tariff.calendar.is_past_deadline(made.journey.start(), first.received)
      and uploads.all(other => not is_new(account, other) or first.received <= other.received)
  }
}

pub spec fn is_priced_at_deadline(
  tariff: Tariff,
  overdue: List<Tap>,
  agreed: List<Agreement>,
  made: Correction,
  each: Charge,
) -> Bool {
  late = LateTaps { overdue, stragglers: made.stragglers }
  rebuilt = charges.journeys_of(made.after)
  week_ends.is_price_at_deadline(tariff, rebuilt, late, agreed, each.journey, each.charged)
}

// An earlier run's late taps may have lowered the journey, and it costs no less than was settled.
// It has no new tap that beat its deadline, unless it has a late transfer.
spec fn keeps_waiver(tariff: Tariff, account: Account, made: Correction, each: Charge) -> Bool {
  without_overdue = without_overdue_for_claims(tariff, account)
  past = History { settled: account.journeys, without_overdue, stragglers: account.stragglers }
  late = LateTaps { overdue: account.overdue_taps, stragglers: made.stragglers }
  rebuilt = charges.journeys_of(made.after)
  waivers.stays_lowered(tariff, past, late, rebuilt, each.journey, each.charged)
}

// When no new tap is overdue, a fare is waived only down to what was settled for it after its
// deadline or since late taps lowered it, to what its taps cost without the rider's earlier overdue
// ones, or if it has a straggler, to its price at the deadline.
pub spec fn waives_no_more(
  tariff: Tariff,
  account: Account,
  uploads: [Upload],
  made: Correction,
) -> Bool {
  agreed = corrections.agreed_at_deadline(tariff, account, uploads)
  uploads.any(
    upload => is_new(account, upload) and is_overdue(tariff, account, uploads, upload.tap)
  )
    or every each in made.after {
      each.charged == charges.due(each)
        or is_left_as_settled(tariff, account, uploads, each)
        or is_priced_at_deadline(tariff, account.overdue_taps, agreed, made, each)
        or keeps_waiver(tariff, account, made, each)
        or (not account.overdue_taps.is_empty()
          and made.without_overdue is some(without_overdue)
          and each.charged == charged_for(without_overdue, each.journey.taps))
    }
}

pub spec fn are_kept(
  tariff: Tariff,
  account: Account,
  uploads: [Upload],
  made: Correction,
) -> Bool {
  opaque
  explains_adjustment(account, made)
    and places_each_tap(account, uploads, made)
    and keeps_taps(made)
    and charges.follow_tariff(tariff, made.after)
    and keeps_agreements(account, made.after)
    and allows_for_late_taps(tariff, made.after, made.overdue_taps, made.stragglers)
    and keeps_deadlines(tariff, account, uploads, made)
    and lists_overdue_taps(tariff, account, uploads, made)
    and lists_stragglers(tariff, account, uploads, made)
    and waives_no_more(tariff, account, uploads, made)
}

// Records like these are never refused.
pub spec fn are_usable(tariff: Tariff, account: Account, uploads: [Upload]) -> Bool {
  without_overdue = account.without_overdue else []
  trips.are_distinct(taps_in(account.journeys))
    and trips.are_distinct(taps_in(without_overdue))
    and accounts.total(account.journeys) + accounts.total(without_overdue) <= Int.max_value()
    and trips.has_stops(tariff.rules, taps_in(account.journeys))
    and every upload in uploads {
      tariff.rules.stops.has(upload.tap.stop) and upload.tap.at <= upload.received
    }
}

// A rider's account in a batch. A new rider's is empty.
pub spec fn account_of(settled: [Account], rider: Name) -> Account {
  settled.first_where(account => account.rider == rider) else Account { rider, journeys: [] }
}

pub spec fn uploads_of(late: [Upload], rider: Name) -> [Upload] {
  late.filter(upload => upload.rider == rider)
}

pub spec fn has_news(settled: [Account], late: [Upload], rider: Name) -> Bool {
  uploads_of(late, rider).any(upload => is_new(account_of(settled, rider), upload))
}

// The account has the corrected journeys at their new charges, and all that the next run needs.
pub spec fn records(account: Account, made: Correction) -> Bool {
  account.rider == made.rider
    and account.journeys.size == made.after.size
    and (every i, journey in account.journeys {
      journey.taps == made.after[i].journey.taps
        and journey.charged == made.after[i].charged
        and journey.agreed == made.after[i].agreed
    })
    and account.overdue_taps == made.overdue_taps
    and account.without_overdue == made.without_overdue
    and account.stragglers == made.stragglers
    and account.lapsed_agreements == made.lapsed_agreements
}

spec fn last_for(made: [Correction], rider: Name) -> Correction? {
  last = try made.last()
  if last.rider == rider { last } else { last_for(made[..made.size - 1], rider) }
}

// The correction starts from its rider's journeys, as the corrections ahead of it have left them.
pub spec fn is_current(before: [Account], ahead: [Correction], made: Correction) -> Bool {
  if last_for(ahead, made.rider) is some(last) {
    made.before == last.after.map(charge => charge.settled())
  } else {
    made.before == account_of(before, made.rider).journeys
  }
}

pub spec fn are_current(before: [Account], made: [Correction]) -> Bool {
  every i, each in made { is_current(before, made[..i], each) }
}

pub spec fn are_settled(before: [Account], made: [Correction], after: [Account]) -> Bool {
  after.size >= before.size
    and (every i, account in before { after[i].rider == account.rider })
    and (every each in made { after.any(account => account.rider == each.rider) })
    and every i, account in after {
      if last_for(made, account.rider) is some(last) {
        records(account, last)
      } else {
        i < before.size and account == before[i]
      }
    }
}

pub spec fn lose_no_tap(before: [Account], after: [Account]) -> Bool {
  after.size >= before.size and every i, account in before {
    after[i].rider == account.rider
      and taps_in(account.journeys).all(tap => taps_in(after[i].journeys).has(tap))
  }
}

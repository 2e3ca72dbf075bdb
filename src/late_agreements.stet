// A rider is held to what they'd have paid without their late taps. This carries the office's
// agreements into that comparison, so that a late tap that ends one can't bring its fare back.
import ./accounts { Account, Arrival, SettledJourney, are_unmarked, taps_in }
import ./agreements { Agreement, marked_in }
import ./charges
import ./tariff { Tariff }
import ./terms { Rebuilt }
import ./trips { Tap }
import ./week_ends

// Brings the journeys without overdue taps up to date with the marks that the office has made or
// taken off since the last run. Older marks are left to last or end by those journeys' own taps.
pub fn with_edits(
  account: Account,
  take without_overdue: List<SettledJourney>,
) -> List<SettledJourney> {
  claim taps_in(result) == taps_in(old without_overdue)
  claim if marked_in(account.journeys) == (account.copied_agreements else []) {
    result == old without_overdue
  }

  claim if are_unmarked(account.journeys) and are_unmarked(old without_overdue) {
    are_unmarked(result)
  }

  (marked, copied) = (marked_in(account.journeys), account.copied_agreements else [])
  if marked == copied { return without_overdue }

  // What overdue taps had waived on a journey mustn't be collected along with what was forgiven.
  (now, before, overdue) = (Set.of(marked), Set.of(copied), Set.of(account.overdue_taps))
  withdrawn = copied.filter(each => not now.has(each) and not each.has_any(overdue))
  shared(marked.filter(each => not before.has(each)), unmarked(withdrawn, without_overdue))
}

// The office agreed the journey after overdue taps had changed it.
pub spec fn is_agreed_late(journey: SettledJourney, overdue: [Tap]) -> Bool {
  journey.agreed and journey.taps.any(tap => overdue.has(tap))
}

pub spec fn has_late_agreement(account: Account) -> Bool {
  account.journeys.any(journey => is_agreed_late(journey, account.overdue_taps))
}

pub fn with_overdue_taps(settled: [SettledJourney], overdue: [Tap]) -> List<Agreement> {
  claim every each in result {
    settled.any(journey => journey.taps == each.taps and is_agreed_late(journey, overdue))
  }

  marked = marked_in(settled)
  if marked.is_empty() { return marked }

  late = Set.of(overdue)
  marked.filter(each => each.has_any(late))
}

// The journeys are the same, but some may have lost the mark that such an agreement gave them.
pub spec fn lack_late_marks(
  account: Account,
  before: [SettledJourney],
  after: [SettledJourney],
) -> Bool {
  after.size == before.size and every i, journey in before {
    after[i] == journey
      or (after[i] == SettledJourney { ..journey, agreed: false }
        and account.journeys.any(
          each => is_agreed_late(each, account.overdue_taps) and each.taps.has(journey.first_tap())
        ))
  }
}

// A tap that beat its deadline may end such an agreement, and yet change none of the journeys
// without overdue taps. So this takes its marks off those.
pub fn without_ended(
  tariff: Tariff,
  account: Account,
  take without_overdue: List<SettledJourney>,
  timely: [Tap],
  stragglers: [Arrival],
) -> List<SettledJourney> {
  claim if trips.has_stops(tariff.rules, taps_in(account.journeys) + timely) { succeeds }
  claim if timely.is_empty() or not has_late_agreement(account) {
    succeeds and result == old without_overdue
  }

  claim if succeeds { lack_late_marks(account, old without_overdue, result) }
  claim if succeeds { taps_in(result) == taps_in(old without_overdue) }

  agreed = with_overdue_taps(account.journeys, account.overdue_taps)
  if timely.is_empty() or agreed.is_empty() { return without_overdue }

  late = too_late(tariff, agreed, stragglers)
  ended = Set.of(ended_by(tariff, account.journeys, timely.filter(tap => not late.has(tap))))
  unmarked(agreed.filter(each => ended.has(each)), without_overdue)
}

// Returns what's agreed for the journeys as they were at their deadlines. Stragglers may have
// changed one before the office agreed it.
pub fn at_deadline(
  tariff: Tariff,
  without_overdue: [SettledJourney],
  timely: [Tap],
  stragglers: [Arrival],
) -> List<Agreement> {
  claim if trips.has_stops(tariff.rules, taps_in(without_overdue) + timely) { succeeds }
  claim if are_unmarked(without_overdue) { succeeds and result.is_empty() }

  marked = marked_in(without_overdue)
  late = too_late(tariff, marked, stragglers)
  if late.is_empty() { return marked }

  ended = Set.of(ended_by(tariff, without_overdue, timely.filter(tap => not late.has(tap))))
  known = accounts.list_taps(without_overdue).filter(tap => not late.has(tap))
  priced = charges.by_tariff(tariff, known, agreements.index(marked))
  marked_in(shared(marked.filter(each => not ended.has(each)), priced)) + marked
}

// Adds the agreements that a straggler could have ended in this run to those from earlier runs.
pub fn lapsed(
  tariff: Tariff,
  earlier: List<Agreement>?,
  without_overdue: [SettledJourney],
  timely: [Tap],
  stragglers: [Arrival],
  agreed: [Agreement],
) -> List<Agreement>? {
  claim if trips.has_stops(tariff.rules, taps_in(without_overdue) + timely) { succeeds }

  ended = Set.of(ended_by(tariff, without_overdue, timely).flat_map(each => each.taps))
  sorted = stragglers.sorted_by(each => each.tap.at)
  found = agreed.filter(each => each.has_any(ended) and week_ends.is_near(tariff, each, sorted))
  if found.is_empty() { earlier } else { agreements.latest((earlier else []) + found) }
}

fn too_late(tariff: Tariff, agreed: [Agreement], stragglers: [Arrival]) -> Set<Tap> {
  sorted = stragglers.sorted_by(each => each.tap.at)
  Set.of(agreed.flat_map(each => week_ends.too_late_for(tariff, each, sorted)))
}

// Returns the agreements whose journeys the new taps would change.
fn ended_by(tariff: Tariff, settled: [SettledJourney], new_taps: [Tap]) -> List<Agreement> {
  claim if trips.has_stops(tariff.rules, taps_in(settled) + new_taps) { succeeds }

  (marked, taps) = (marked_in(settled), accounts.list_taps(settled) + new_taps)
  lasting = Rebuilt.in_time(tariff, taps, agreements.index(marked)).agreed_starts()
  marked.filter(each => not each.has_any(lasting))
}

// Marks the journeys that begin with one of an agreement's taps, and divides its charge among them.
pub fn shared(agreed: [Agreement], take settled: List<SettledJourney>) -> List<SettledJourney> {
  claim taps_in(result) == taps_in(old settled)
  claim if agreed.is_empty() { result == old settled }

  var positions = Map<Tap, Size>()
  for at, journey in settled { positions[journey.first_tap()] = at }

  for agreement in agreed {
    pieces = agreement.taps.filter_map(tap => positions.get(tap)).sorted()
    var left = agreement.charged
    for i, at in pieces {
      edit piece = settled[at]
      piece.charged = if i == pieces.size - 1 { left } else { min(piece.charged, left) }
      piece.agreed = true
      left -= piece.charged
    }
  }

  settled
}

fn unmarked(ended: [Agreement], settled: [SettledJourney]) -> List<SettledJourney> {
  claim taps_in(result) == taps_in(settled)
  claim result.size == settled.size and every i, journey in settled {
    result[i] == journey
      or (result[i] == SettledJourney { ..journey, agreed: false }
        and ended.any(each => each.taps.has(journey.first_tap())))
  }

  taps = Set.of(ended.flat_map(each => each.taps))
  settled.map(journey => {
    SettledJourney { ..journey, agreed: journey.agreed and not taps.has(journey.first_tap()) }
  })
}

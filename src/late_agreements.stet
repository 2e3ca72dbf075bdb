// A rider is held to what they'd have paid without their late taps. This carries the office's
// agreements into that comparison, so that what's forgiven fills no cap there, and a late tap that
// ends an agreement can't bring its fare back.
import ./accounts { Account, SettledJourney, taps_in }
import ./agreements { Agreement, marked_in }
import ./trips { Tap }

// Brings the journeys without overdue taps up to date with the marks that the office has made or
// taken off since the last run. Older marks are left to last or end by those journeys' own taps.
pub fn with_edits(account: Account, take others: List<SettledJourney>) -> List<SettledJourney> {
  claim taps_in(result) == taps_in(old others)
  claim if marked_in(account.journeys) == (account.copied_agreements else []) {
    result == old others
  }

  (marked, copied) = (marked_in(account.journeys), account.copied_agreements else [])
  if marked == copied { return others }

  // What overdue taps had waived on a journey mustn't be collected along with what was forgiven.
  (now, before, overdue) = (Set.of(marked), Set.of(copied), Set.of(account.overdue_taps))
  withdrawn = copied.filter(each => not now.has(each) and not each.has_any(overdue))
  shared(marked.filter(each => not before.has(each)), unmarked(withdrawn, others))
}

// Marks the journeys that begin with one of an agreement's taps, and divides its charge among them.
pub fn shared(agreed: [Agreement], take others: List<SettledJourney>) -> List<SettledJourney> {
  claim taps_in(result) == taps_in(old others)

  var positions = Map<Tap, Size>()
  for at, journey in others { positions[journey.first_tap()] = at }

  for agreement in agreed {
    pieces = agreement.taps.filter_map(tap => positions.get(tap)).sorted()
    var left = agreement.charged
    for i, at in pieces {
      edit piece = others[at]
      piece.charged = if i == pieces.size - 1 { left } else { min(piece.charged, left) }
      piece.agreed = true
      left -= piece.charged
    }
  }

  others
}

fn unmarked(ended: [Agreement], others: [SettledJourney]) -> List<SettledJourney> {
  claim taps_in(result) == taps_in(others)

  taps = Set.of(ended.flat_map(each => each.taps))
  others.map(journey => {
    SettledJourney { ..journey, agreed: journey.agreed and not taps.has(journey.first_tap()) }
  })
}

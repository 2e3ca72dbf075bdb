// What the fare office has settled with a rider, and which of the uploaded taps are news to it.
import json { Json }
import ./agreements { Agreement }
import ./journeys { Taps }
import ./tariff { Cents }
import ./trips { Name, Tap }

pub data SettledJourney {
  taps: Taps,
  charged: Cents,
  agreed: Bool = false,  // the office's mark, which keeps the charge while the taps are the same
}

SettledJourney is Json { omits_defaults = true }

pub fn SettledJourney.first_tap(self) -> Tap {
  claim @taps.has(result) and @taps.all(tap => result.at <= tap.at)

  @taps.min_by(tap => tap.at) else panic("a journey has a tap")
}

pub data Arrival is Json { tap: Tap, received: Moment }

pub data Account is Json {
  rider: Name,
  journeys: List<SettledJourney>,
  overdue_taps: List<Tap> = [],  // those of the journeys' taps that arrived after their deadline
  // If there are any, the journeys as they'd be settled had those taps been lost. The journeys
  // above can't tell, since an overdue tap may have merged their charges.
  without_overdue: List<SettledJourney>? = none,
  // The marks that `without_overdue` already allows for, so that a run can tell which are new.
  copied_agreements: List<Agreement>? = none,
  // Taps from early in a week that arrived in time for it, but not for the week before.
  stragglers: List<Arrival> = [],
  // Agreements that a straggler may have ended. They still count in a price at the deadline.
  lapsed_agreements: List<Agreement>? = none,
}

pub data Upload { rider: Name, tap: Tap, received: Moment }

pub spec fn taps_in(settled: [SettledJourney]) -> [Tap] {
  settled.flat_map(journey => journey.taps)
}

pub fn list_taps(settled: [SettledJourney]) -> List<Tap> {
  claim result == taps_in(settled)

  settled.flat_map(journey => journey.taps)
}

pub spec fn total(settled: [SettledJourney]) -> Int { settled.sum(journey => journey.charged) }

// What was charged for the journeys that began with one of these taps.
pub spec fn charged_for(settled: [SettledJourney], taps: [Tap]) -> Int {
  settled.sum(journey => if taps.has(journey.first_tap()) { journey.charged } else { 0 })
}

pub spec fn are_unmarked(settled: [SettledJourney]) -> Bool {
  settled.all(journey => not journey.agreed)
}

pub spec fn has_no_agreement(account: Account) -> Bool {
  are_unmarked(account.journeys)
    and are_unmarked(account.without_overdue else [])
    and account.lapsed_agreements is none
}

pub fn Account.taps(self) -> List<Tap> { list_taps(@journeys) }

// Leaves out the taps that aren't wanted, and any journey that's left with none.
pub fn only_taps(settled: [SettledJourney], wanted: Set<Tap>) -> List<SettledJourney> {
  claim every tap: Tap {
    taps_in(result).has(tap) == (taps_in(settled).has(tap) and wanted.has(tap))
  }

  claim if taps_in(settled).all(tap => wanted.has(tap)) { result == settled }
  claim if not taps_in(settled).any(tap => wanted.has(tap)) { result.is_empty() }
  claim if are_unmarked(settled) { are_unmarked(result) }

  var kept = List<SettledJourney>()
  for i, journey in settled {
    invariant every tap: Tap {
      taps_in(kept).has(tap) == (taps_in(settled[..i]).has(tap) and wanted.has(tap))
    }

    taps = journey.taps.filter(tap => wanted.has(tap))
    if not taps.is_empty() { kept.push(SettledJourney { ..journey, taps }) }
  }

  kept
}

pub spec fn are_arrivals(settled: [Tap], uploads: [Upload], arrivals: Map<Tap, Moment>) -> Bool {
  (every tap: Tap {
    arrivals.has(tap) == (uploads.any(upload => upload.tap == tap) and not settled.has(tap))
  })
    and (every tap, first in arrivals {
      uploads.any(upload => upload.tap == tap and upload.received == first)
    })
    and every upload in uploads {
      if arrivals.get(upload.tap) is some(first) { first <= upload.received }
    }
}

// Returns each uploaded tap that isn't settled, with the time when it first arrived.
pub fn new_taps(settled: [Tap], uploads: [Upload]) -> Map<Tap, Moment> {
  claim are_arrivals(settled, uploads, result)

  known = Set.of(settled)
  var arrivals = Map<Tap, Moment>()
  for upload in uploads {
    if known.has(upload.tap) { continue }
    if arrivals.get(upload.tap) is some(earlier) and earlier <= upload.received { continue }
    arrivals[upload.tap] = upload.received
  }

  arrivals
}

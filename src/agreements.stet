// The charges that the office has agreed with a rider, and which rebuilt journeys they're for.
import json { Json }
import ./accounts { SettledJourney }
import ./journeys { Journey, Taps, has_right_fare }
import ./tariff { Cents, Tariff }
import ./trips { Tap }

pub data Agreement is Json { taps: Taps, charged: Cents }

pub fn Agreement.has_any(self, taps: Set<Tap>) -> Bool { @taps.any(tap => taps.has(tap)) }

pub fn marked_in(settled: [SettledJourney]) -> List<Agreement> {
  settled
    .filter(journey => journey.agreed)
    .map(journey => Agreement { taps: journey.taps, charged: journey.charged })
}

// Agreed charges by their taps, which are sorted so that their order can't matter.
pub type Index = Map<List<Tap>, Cents>

// Of two agreements for the same taps, the later one counts.
pub fn index(agreed: [Agreement]) -> Index {
  claim every each in agreed { result.has(trips.by_time(each.taps)) }
  claim every taps, charged in result {
    agreed.any(each => trips.by_time(each.taps) == taps and each.charged == charged)
  }

  var by_taps = Index()
  for each in agreed { by_taps[trips.by_time(each.taps)] = each.charged }
  by_taps
}

pub fn latest(agreed: [Agreement]) -> List<Agreement> {
  index(agreed).map((taps, charged) => Agreement { taps, charged })
}

fn charge_for(by_taps: Index, taps: [Tap]) -> Cents? { by_taps.get(trips.by_time(taps)) }

// Returns the journeys that the taps make. One that has just an agreement's taps gets its charge.
pub fn rebuild(tariff: Tariff, taps: [Tap], agreed: Index) -> List<Journey> {
  claim if trips.has_stops(tariff.rules, taps) { succeeds }
  claim if succeeds {
    every journey in result {
      has_right_fare(tariff, journey) and journey.unmarked_limit is none
    }
  }

  claim if succeeds {
    is_permutation(result.flat_map(journey => journey.taps), taps)
  }

  claim if succeeds {
    every journey in result { journey.agreed_charge == charge_for(agreed, journey.taps) }
  }

  rebuilt = journeys.assemble(tariff, taps)
  if agreed.is_empty() { return rebuilt }

  marked = rebuilt.map(each => Journey { ..each, agreed_charge: charge_for(agreed, each.taps) })
  proof flat_map_same(marked, journey => journey.taps, rebuilt, journey => journey.taps)
  marked
}

pub spec fn is_mark_for(marked: SettledJourney, journey: Journey) -> Bool {
  marked.agreed and is_permutation(marked.taps, journey.taps)
}

pub spec fn have_marks(settled: [SettledJourney], rebuilt: [Journey]) -> Bool {
  opaque
  every journey in rebuilt {
    if journey.agreed_charge is some(cents) {
      settled.any(each => is_mark_for(each, journey) and each.charged == cents)
    } else {
      not settled.any(each => is_mark_for(each, journey))
    }
  }
}

// Rebuilds the settled journeys, with the marks of those that the new taps leave alone.
pub fn with_new_taps(tariff: Tariff, settled: [SettledJourney], new_taps: [Tap]) -> List<Journey> {
  spec taps = accounts.taps_in(settled) + new_taps
  claim if trips.has_stops(tariff.rules, taps) { succeeds }
  claim if succeeds {
    every journey in result {
      has_right_fare(tariff, journey) and journey.unmarked_limit is none
    }
  }

  claim if succeeds {
    is_permutation(result.flat_map(journey => journey.taps), taps)
  }

  claim if succeeds { have_marks(settled, result) }

  rebuilt = rebuild(tariff, accounts.list_taps(settled) + new_taps, index(marked_in(settled)))
  prove every journey in rebuilt {
    every each in settled {
      is_permutation(each.taps, journey.taps)
        == (trips.by_time(each.taps) == trips.by_time(journey.taps))
    }
  } by {
    same_key(each.taps, journey.taps)
  }

  rebuilt
}

proof fn same_key(one: [Tap], other: [Tap]) {
  claim is_permutation(one, other) == (trips.by_time(one) == trips.by_time(other))

  if is_permutation(one, other) { trips.one_order(one, other) }
}

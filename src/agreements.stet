// The charges that the office has agreed with a rider, and which rebuilt journeys they're for.
import json { Json }
import ./accounts { SettledJourney }
import ./journeys { Journey, Taps }
import ./tariff { Cents }
import ./trips { Tap }

pub data Agreement is Json { taps: Taps, charged: Cents }

pub fn Agreement.has_any(self, taps: Set<Tap>) -> Bool { @taps.any(tap => taps.has(tap)) }

pub fn marked_in(settled: [SettledJourney]) -> List<Agreement> {
  settled
    .filter(journey => journey.agreed)
    .map(journey => Agreement { taps: journey.taps, charged: journey.charged })
}

// Agreed charges by their taps, which are sorted so that their order can't matter.
pub type Index = Map<List<Tap>, Cents>

// Of two agreements for the same taps, the later one counts.
pub fn index(agreed: [Agreement]) -> Index {
  claim every each in agreed { result.has(trips.by_time(each.taps)) }
  claim every taps, charged in result {
    agreed.any(each => trips.by_time(each.taps) == taps and each.charged == charged)
  }

  var by_taps = Index()
  for each in agreed { by_taps[trips.by_time(each.taps)] = each.charged }
  by_taps
}

pub fn latest(agreed: [Agreement]) -> List<Agreement> {
  index(agreed).map((taps, charged) => Agreement { taps, charged })
}

// Returns each journey's agreed charge, if it has just an agreement's taps.
pub fn charges_for(agreed: Index, made: [Journey]) -> List<Cents?> {
  claim result.size == made.size
  claim every i, journey in made { result[i] == agreed.get(trips.by_time(journey.taps)) }

  if agreed.is_empty() { return List.filled(made.size, none) }
  made.map(journey => agreed.get(trips.by_time(journey.taps)))
}

pub spec fn is_mark_for(marked: SettledJourney, journey: Journey) -> Bool {
  marked.agreed and is_permutation(marked.taps, journey.taps)
}

pub spec fn is_agreed_charge(settled: [SettledJourney], journey: Journey, agreed: Cents?) -> Bool {
  opaque
  if agreed is some(cents) {
    settled.any(each => is_mark_for(each, journey) and each.charged == cents)
  } else {
    not settled.any(each => is_mark_for(each, journey))
  }
}

// Returns each rebuilt journey's agreed charge, if it has just the taps of a marked one.
pub fn lasting_charges(settled: [SettledJourney], rebuilt: [Journey]) -> List<Cents?> {
  claim result.size == rebuilt.size
  claim every i, journey in rebuilt { is_agreed_charge(settled, journey, result[i]) }

  prove every journey in rebuilt {
    every each in settled {
      is_permutation(each.taps, journey.taps)
        == (trips.by_time(each.taps) == trips.by_time(journey.taps))
    }
  } by {
    same_key(each.taps, journey.taps)
  }

  charges_for(index(marked_in(settled)), rebuilt)
}

proof fn same_key(one: [Tap], other: [Tap]) {
  claim is_permutation(one, other) == (trips.by_time(one) == trips.by_time(other))

  if is_permutation(one, other) { trips.one_order(one, other) }
}

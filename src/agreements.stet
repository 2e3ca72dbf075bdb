// The charges that the office has agreed with a rider, and which rebuilt journeys they're for.
import json { Json }
import ./accounts { SettledJourney }
import ./journeys { Journey, Taps, has_right_fare }
import ./tariff { Cents, Tariff }
import ./trips { Tap }

pub data Agreement is Json { taps: Taps, charged: Cents }

pub fn Agreement.has_any(self, taps: Set<Tap>) -> Bool { @taps.any(tap => taps.has(tap)) }

pub fn marked_in(settled: [SettledJourney]) -> List<Agreement> {
  settled
    .filter(journey => journey.agreed)
    .map(journey => Agreement { taps: journey.taps, charged: journey.charged })
}

// Agreed charges by their taps, which are sorted so that their order can't matter.
pub type Index = Map<List<Tap>, Cents>

// Of two agreements for the same taps, the later one counts.
pub fn index(agreed: [Agreement]) -> Index {
  var by_taps = Index()
  for each in agreed { by_taps[trips.by_time(each.taps)] = each.charged }
  by_taps
}

pub fn latest(agreed: [Agreement]) -> List<Agreement> {
  index(agreed).map((taps, charged) => Agreement { taps, charged })
}

fn charge_for(by_taps: Index, taps: [Tap]) -> Cents? { by_taps.get(trips.by_time(taps)) }

// Returns the journeys that the taps make. One that has just an agreement's taps gets its charge.
pub fn rebuild(tariff: Tariff, taps: [Tap], agreed: Index) -> List<Journey> {
  claim if trips.has_stops(tariff.rules, taps) { succeeds }
  claim if succeeds {
    every journey in result { has_right_fare(tariff, journey) }
  }

  claim if succeeds {
    is_permutation(result.flat_map(journey => journey.taps), taps)
  }

  rebuilt = journeys.assemble(tariff, taps)
  if agreed.is_empty() { return rebuilt }

  rebuilt.map(journey => Journey { ..journey, agreed_charge: charge_for(agreed, journey.taps) })
}

// Rebuilds the settled journeys, with the marks of those that the new taps leave alone.
pub inline fn with_new_taps(
  tariff: Tariff,
  settled: [SettledJourney],
  new_taps: [Tap],
) -> List<Journey> {
  rebuild(tariff, accounts.list_taps(settled) + new_taps, index(marked_in(settled)))
}

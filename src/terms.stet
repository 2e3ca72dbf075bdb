// What decides a journey's charge besides its own taps: the office's agreement, and late taps.
import ./agreements { Index }
import ./calendar { Day }
import ./journeys { Journey, Leg }
import ./payable { Payable }
import ./tariff { Cents, Tariff }
import ./trips { Tap }

pub data Terms {
  agreed_charge: Cents? = none,   // if the office has agreed one for just the journey's taps
  payable: Payable? = none,       // if any of its trips is known only from late taps
  unmarked_limit: Cents? = none,  // what late taps would hold it to, if nothing were agreed
}

pub fn Terms.forgiven(self, owed: Cents) -> Cents {
  if @agreed_charge is some(agreed) { max(owed - agreed, 0) } else { 0 }
}

// Returns what's charged if no limit holds it lower. An agreed charge may cover a late trip.
pub fn Terms.due(self, owed: Cents, collectable: Cents) -> Cents {
  if @agreed_charge is some(agreed) { min(owed, agreed) } else { collectable }
}

// Returns what counts as paid. What's forgiven does, as far as it would be charged with no mark.
pub fn Terms.counted(self, charged: Cents, forgiven: Cents, collectable: Cents) -> Cents {
  if_unmarked = min(collectable, @unmarked_limit else collectable)
  max(charged, min(charged + forgiven, if_unmarked))
}

pub fn Terms.payable_legs(self, journey: Journey) -> [Leg] {
  if @payable is some(part) { part.legs } else { journey.legs }
}

// The order in which the journey's trips are charged, when they're compared with separate ones.
pub fn Terms.separate_legs(self, journey: Journey) -> List<Leg> {
  if @payable is some(part) { part.legs + part.set_aside } else { journey.legs }
}

// A late trip may have drawn the others into the week before their own.
pub fn Terms.payable_week(self) -> Day? {
  part = try @payable
  part.legs.first()?.so_far.week
}

// A rider's journeys in order of time, and the terms for each.
pub data Rebuilt { journeys: List<Journey>, terms: List<Terms> } where journeys.size == terms.size

pub spec fn Rebuilt.taps(self) -> [Tap] { @journeys.flat_map(journey => journey.taps) }

// Returns the first tap of each agreed journey.
pub fn Rebuilt.agreed_starts(self) -> Set<Tap> {
  var starts = Set<Tap>()
  for i, journey in @journeys {
    if @terms[i].agreed_charge is not none { starts.add(journey.taps[0]) }
  }

  starts
}

// Returns the journeys that the taps make, as if none of them were late.
pub fn Rebuilt.in_time(tariff: Tariff, taps: [Tap], agreed: Index) -> Rebuilt {
  claim if trips.has_stops(tariff.rules, taps) { succeeds }
  claim if succeeds {
    result.journeys.all(journey => journeys.has_right_fare(tariff, journey))
  }

  claim if succeeds { is_permutation(result.taps(), taps) }
  claim if succeeds {
    every i, journey in result.journeys {
      result.terms[i] == Terms { agreed_charge: agreed.get(trips.by_time(journey.taps)) }
    }
  }

  made = journeys.assemble(tariff, taps)
  terms = agreements.charges_for(agreed, made).map(agreed_charge => Terms { agreed_charge })
  Rebuilt { journeys: made, terms }
}

// Returns the same journeys, with the trips that are known only from these taps set aside.
pub fn Rebuilt.setting_aside(self, tariff: Tariff, late: [Tap]) -> Rebuilt {
  proved require every journey in @journeys { journeys.has_right_fare(tariff, journey) }

  claim if trips.has_stops(tariff.rules, @taps()) { succeeds }
  claim if succeeds { result.journeys == @journeys }

  parts = payable.parts(tariff, @journeys, late)
  terms = List.filled_by(parts.size, i => Terms { ..@terms[i], payable: parts[i] })
  Rebuilt { journeys: @journeys, terms }
}

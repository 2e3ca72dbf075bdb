// Keeps what late taps added to a journey from being collected, or from counting as paid.
import ./accounts { SettledJourney, taps_in }
import ./agreements
import ./carrying { carried_over }
import ./charges { Charge, lower_of }
import ./journeys { Journey }
import ./payable
import ./tariff { Cents, Tariff }
import ./terms { Rebuilt, Terms }
import ./trips { Tap }
import ./week_ends { LateTaps }

// Just the overdue trips are set aside, and only late taps limit how much that's forgiven counts.
pub spec fn allow_for(
  tariff: Tariff,
  journey: Journey,
  terms: Terms,
  late: LateTaps,
  without_overdue: [SettledJourney]?,
) -> Bool {
  payable.is_payable(tariff, journey, late.overdue, terms.payable)
    and (terms.unmarked_limit is none
      or not late.stragglers.is_empty()
      or without_overdue is not none)
}

// Adds the new taps to the settled journeys, and works out the terms of those that they make.
pub fn with_new_taps(
  tariff: Tariff,
  settled: [SettledJourney],
  new_taps: [Tap],
  late: LateTaps,
  without_overdue: [SettledJourney]?,
) -> Rebuilt {
  spec taps = taps_in(settled) + new_taps
  claim if trips.has_stops(tariff.rules, taps + taps_in(without_overdue else [])) { succeeds }
  claim if succeeds {
    result.journeys.all(journey => journeys.has_right_fare(tariff, journey))
  }

  claim if succeeds { is_permutation(result.taps(), taps) }
  claim if succeeds {
    every i, journey in result.journeys {
      agreements.is_agreed_charge(settled, journey, result.terms[i].agreed_charge)
        and allow_for(tariff, journey, result.terms[i], late, without_overdue)
    }
  }

  made = journeys.assemble(tariff, accounts.list_taps(settled) + new_taps)
  agreed = agreements.lasting_charges(settled, made)
  parts = payable.parts(tariff, made, late.overdue)
  var terms = List<Terms>()
  terms.reserve(made.size)
  for i, part in take parts {
    terms.push(Terms { agreed_charge: agreed[i], payable: part })
  }

  var rebuilt = Rebuilt { journeys: made, terms }
  if late.stragglers.is_empty() and without_overdue is none { return rebuilt }
  if agreed.all(charge => charge is none) { return rebuilt }

  limits = unmarked_limits(tariff, rebuilt, late, without_overdue)
  for i, edit each in rebuilt.terms { each.unmarked_limit = limits[i] }
  rebuilt
}

// Returns what late taps would hold each journey to, if the office had agreed nothing.
fn unmarked_limits(
  tariff: Tariff,
  rebuilt: Rebuilt,
  late: LateTaps,
  without_overdue: [SettledJourney]?,
) -> List<Cents> {
  spec taps = rebuilt.taps() + taps_in(without_overdue else [])
  claim if trips.has_stops(tariff.rules, taps) { succeeds }
  claim if succeeds { result.size == rebuilt.journeys.size }

  at_deadline = week_ends.straggler_limits(tariff, rebuilt, late, [])
  settled = without_overdue else return at_deadline

  // Pricing those again is slow, and overdue taps have seldom changed an agreed journey.
  unchanged = Set.of(settled.map(journey => journey.taps))
  for i, journey in rebuilt.journeys {
    if rebuilt.terms[i].agreed_charge is none or unchanged.has(journey.taps) { continue }
    counted = as_counted(tariff, settled, late, none)
    return lower_of(at_deadline, carried_over(counted, rebuilt.journeys))
  }

  at_deadline
}

// Prices the settled journeys again, to see what had been forgiven or waived.
pub fn as_settled(
  tariff: Tariff,
  settled: [SettledJourney],
  late: LateTaps,
  without_overdue: [SettledJourney]?,
) -> List<Charge> {
  claim if trips.has_stops(tariff.rules, taps_in(settled) + taps_in(without_overdue else [])) {
    succeeds
  }

  rebuilt = with_new_taps(tariff, settled, [], late, without_overdue)
  charges.charge(tariff, rebuilt, carried_over(settled, rebuilt.journeys))
}

// Returns the journeys at what counts as paid for them, which includes what was forgiven.
pub fn as_counted(
  tariff: Tariff,
  settled: [SettledJourney],
  late: LateTaps,
  without_overdue: [SettledJourney]?,
) -> List<SettledJourney> {
  claim if trips.has_stops(tariff.rules, taps_in(settled) + taps_in(without_overdue else [])) {
    succeeds
  }

  as_settled(tariff, settled, late, without_overdue)
    .map(each => SettledJourney { taps: each.journey.taps, charged: each.counted })
}

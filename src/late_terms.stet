// Keeps what late taps added to a journey from being collected, or from counting as paid.
import ./accounts { SettledJourney, taps_in }
import ./agreements
import ./carrying { carried_over }
import ./charges { Charge, lower_of }
import ./journeys { Journey }
import ./payable
import ./tariff { Cents, Tariff }
import ./trips { Tap }
import ./week_ends { LateTaps }

// Just the overdue trips are set aside, and only late taps limit how much that's forgiven counts.
pub spec fn allow_for(
  tariff: Tariff,
  rebuilt: [Journey],
  late: LateTaps,
  without_overdue: [SettledJourney]?,
) -> Bool {
  every journey in rebuilt {
    payable.is_set_aside(tariff, journey, late.overdue)
      and (journey.unmarked_limit is none
        or not late.stragglers.is_empty()
        or without_overdue is not none)
  }
}

// Returns the journeys that the new taps make, each knowing what its late taps mustn't count for.
pub fn rebuild(
  tariff: Tariff,
  settled: [SettledJourney],
  new_taps: [Tap],
  late: LateTaps,
  without_overdue: [SettledJourney]?,
) -> List<Journey> {
  spec taps = taps_in(settled) + new_taps
  claim if trips.has_stops(tariff.rules, taps + taps_in(without_overdue else [])) { succeeds }
  claim if succeeds {
    result.all(journey => journeys.has_right_fare(tariff, journey))
  }

  claim if succeeds {
    is_permutation(result.flat_map(journey => journey.taps), taps)
  }

  claim if succeeds { agreements.have_marks(settled, result) }
  claim if succeeds { allow_for(tariff, result, late, without_overdue) }

  marked = agreements.with_new_taps(tariff, settled, new_taps)
  var rebuilt = payable.set_aside(tariff, marked, late.overdue)
  if late.stragglers.is_empty() and without_overdue is none { return rebuilt }
  if rebuilt.all(journey => journey.agreed_charge is none) { return rebuilt }

  most = unmarked_limits(tariff, rebuilt, late, without_overdue)
  for i, edit journey in rebuilt { journey.unmarked_limit = most[i] }
  rebuilt
}

// Returns what late taps would hold each journey to, if the office had agreed nothing.
fn unmarked_limits(
  tariff: Tariff,
  rebuilt: [Journey],
  late: LateTaps,
  without_overdue: [SettledJourney]?,
) -> List<Cents> {
  spec taps = rebuilt.flat_map(journey => journey.taps) + taps_in(without_overdue else [])
  claim if trips.has_stops(tariff.rules, taps) { succeeds }
  claim if succeeds { result.size == rebuilt.size }

  at_deadline = week_ends.straggler_limits(tariff, rebuilt, late, [])
  settled = without_overdue else return at_deadline

  // Pricing those again is slow, and overdue taps have seldom changed an agreed journey.
  unchanged = Set.of(settled.map(journey => journey.taps))
  if rebuilt.all(each => each.agreed_charge is none or unchanged.has(each.taps)) {
    return at_deadline
  }

  lower_of(at_deadline, carried_over(as_counted(tariff, settled, late, none), rebuilt))
}

// Prices the settled journeys again, to see what had been forgiven or waived.
pub fn as_settled(
  tariff: Tariff,
  settled: [SettledJourney],
  late: LateTaps,
  without_overdue: [SettledJourney]?,
) -> List<Charge> {
  claim if trips.has_stops(tariff.rules, taps_in(settled) + taps_in(without_overdue else [])) {
    succeeds
  }

  made = rebuild(tariff, settled, [], late, without_overdue)
  charges.charge(tariff, made, carried_over(settled, made))
}

// Returns the journeys at what counts as paid for them, which includes what was forgiven.
pub fn as_counted(
  tariff: Tariff,
  settled: [SettledJourney],
  late: LateTaps,
  without_overdue: [SettledJourney]?,
) -> List<SettledJourney> {
  claim if trips.has_stops(tariff.rules, taps_in(settled) + taps_in(without_overdue else [])) {
    succeeds
  }

  as_settled(tariff, settled, late, without_overdue)
    .map(each => SettledJourney { taps: each.journey.taps, charged: each.counted })
}

// Charges a rider's journeys in order, each up to what the daily and weekly caps still allow.
part pricing_rules

import json { Json }
import ./accounts { SettledJourney }
import ./agreements { Index }
import ./calendar { Day }
import ./caps { Meters, Payment }
import ./journeys { Journey, Leg, has_right_fare }
import ./tariff { Cap, Cents, Tariff }
import ./terms { Rebuilt, Terms }
import ./transfers { Covered }
import ./trips { Tap }

// What a journey costs the rider, and why that's less than its fare.
pub data Charge {
  journey: Journey,
  capped_by: Cap?,
  cap_discount: Cents,
  transfer_discount: Cents,  // what it would still cost above separate trips
  agreed: Bool,
  forgiven: Cents,  // owed, but above the agreed charge
  waived: Cents,    // owed, but found out too late to collect
  charged: Cents,
  terms: Terms = Terms {},
  collectable: Cents = 0,  // as much of what's owed as would be without any overdue trips
  counted: Cents = 0,      // what counts as paid
  covered: Covered = Covered {},
}

Charge is Json {
  skip terms
  skip collectable
  skip counted
  skip covered
}

pub fn Charge.settled(self) -> SettledJourney {
  SettledJourney { taps: @journey.taps, charged: @charged, agreed: @agreed }
}

pub fn settle(charges: [Charge]) -> List<SettledJourney> {
  claim accounts.total(result) == total(charges) and accounts.taps_in(result) == taps_in(charges)

  settled = charges.map(each => each.settled())
  proof flat_map_same(settled, each => each.taps, charges, each => each.journey.taps)
  settled
}

// The limits under which nothing is waived.
pub fn full_fares(journeys: [Journey]) -> List<Cents> { journeys.map(journey => journey.fare) }

pub fn lower_of(limits: [Cents], others: [Cents]) -> List<Cents> {
  require limits.size == others.size

  List.filled_by(limits.size, i => min(limits[i], others[i]))
}

// Each journey has a limit, above which its fare is waived. What's waived counts toward no cap.
pub fn charge(tariff: Tariff, rebuilt: Rebuilt, limits: [Cents]) -> List<Charge> {
  require limits.size == rebuilt.journeys.size

  claim keeps_caps(tariff, result)
  claim journeys_of(result) == rebuilt.journeys
  claim every i, made in result { made.terms == rebuilt.terms[i] }
  claim are_priced(tariff, result)
  claim are_collectable(tariff, has_overdue_trip(result), result)
  claim beats_separate_trips(tariff, result)
  claim every i in 0..result.size { result[i].charged == min(due(result[i]), limits[i]) }

  claim total(result) <= limits.sum()

  var meters = Meters(tariff), charges = List<Charge>()

  // An overdue trip can take a journey out of a cap's zones, so these meters leave such trips out.
  var if_lost = Meters(tariff)
  has_overdue = rebuilt.terms.any(terms => terms.payable is not none)

  // A transfer can also keep a cap from filling, and so make a later journey dearer. So the trips
  // are charged separately too, and no week's journeys get ahead of what their trips came to.
  var apart = Meters(tariff), saved = Map<Day, Cents>()
  for i, journey in rebuilt.journeys {
    invariant identical(meters.tariff, tariff) and meters.paid == payments(tariff, charges)
    invariant identical(apart.tariff, tariff) and apart.paid == without_transfers(tariff, charges)
    invariant journeys_of(charges) == rebuilt.journeys[..i]
    invariant every at, made in charges { made.terms == rebuilt.terms[at] }
    invariant charges.sum(each => each.counted) + saved.values().sum()
      == apart.paid.sum(each => each.cents)
    invariant every week: Day {
      paid_in(tariff, week, charges) + (saved.get(week) else 0)
        == week_without_transfers(tariff, week, charges)
    }

    invariant are_priced(tariff, charges)
    invariant identical(if_lost.tariff, tariff)
      and if has_overdue { if_lost.paid == payable_payments(charges) }
    invariant are_collectable(tariff, has_overdue, charges)

    terms = rebuilt.terms[i]
    (travel, payable) = (journey.travel(tariff), terms.payable_legs(journey))
    week = terms.payable_week() else travel.week
    savings = saved.get(week) else 0
    (capped, capped_by) = meters.allowed(travel)
    in_full = savings + transfers.cost_apart(apart, terms.separate_legs(journey))
    owing = min(capped, min(transfers.limit(meters, journey.legs), in_full))
    var collectable: Cents = owing
    if has_overdue {
      separately = savings + transfers.cost_apart(apart, payable)
      collectable = min(owing, min(transfers.limit(if_lost, payable), separately))
    }

    unforgiven = min(owing, terms.agreed_charge else owing)
    forgiven = owing - unforgiven
    charged = min(if terms.agreed_charge is none { collectable } else { unforgiven }, limits[i])

    unmarked = min(collectable, terms.unmarked_limit else collectable)
    counted = max(charged, min(charged + forgiven, unmarked))
    covered = transfers.covered_by(payable, counted, collectable, savings)
    meters.record(travel, counted)
    saved[week] =
      savings + transfers.charge_apart(edit apart, terms.separate_legs(journey), covered) - counted
    if has_overdue and payable.last() is some(leg) {
      if_lost.record(leg.so_far, min(counted, collectable))
    }

    charges.push(Charge {
      journey,
      capped_by,
      cap_discount: journey.fare - capped,
      transfer_discount: capped - owing,
      agreed: terms.agreed_charge is not none,
      forgiven,
      waived: unforgiven - charged,
      charged,
      terms,
      collectable,
      counted,
      covered,
    })
  }

  charges
}

// Returns the journeys that these taps make, with nothing waived.
pub fn by_tariff(tariff: Tariff, taps: [Tap], agreed: Index) -> List<SettledJourney> {
  claim if trips.has_stops(tariff.rules, taps) { succeeds }
  claim if succeeds { is_permutation(accounts.taps_in(result), taps) }
  claim if succeeds and agreed.is_empty() { accounts.are_unmarked(result) }

  rebuilt = Rebuilt.in_time(tariff, taps, agreed)
  priced = charge(tariff, rebuilt, full_fares(rebuilt.journeys))
  proof flat_map_same(priced, made => made.journey.taps, rebuilt.journeys, journey => journey.taps)
  settle(priced)
}

// Charges a rider's journeys in order, each up to what the daily and weekly caps still allow.
import json { Json }
import ./accounts { SettledJourney }
import ./agreements { Index }
import ./calendar { Day }
import ./caps { Meters, Payment }
import ./journeys { Journey, Leg, has_right_fare }
import ./tariff { Cap, Cents, Tariff }
import ./terms { Rebuilt, Terms }
import ./transfers { Covered }
import ./trips { Tap }

// What a journey costs the rider, and why that's less than its fare.
pub data Charge {
  journey: Journey,
  capped_by: Cap?,
  cap_discount: Cents,
  transfer_discount: Cents,  // what it would still cost above separate trips
  agreed: Bool,
  forgiven: Cents,  // owed, but above the agreed charge
  waived: Cents,    // owed, but found out too late to collect
  charged: Cents,
  terms: Terms = Terms {},
  collectable: Cents = 0,  // as much of what's owed as would be without any overdue trips
  counted: Cents = 0,      // what counts as paid
  covered: Covered = Covered {},
}

Charge is Json {
  skip terms
  skip collectable
  skip counted
  skip covered
}

pub fn Charge.settled(self) -> SettledJourney {
  SettledJourney { taps: @journey.taps, charged: @charged, agreed: @agreed }
}

pub fn settle(charges: [Charge]) -> List<SettledJourney> {
  claim accounts.total(result) == total(charges) and accounts.taps_in(result) == taps_in(charges)

  settled = charges.map(each => each.settled())
  proof flat_map_same(settled, each => each.taps, charges, each => each.journey.taps)
  settled
}

// The claims' own statement of which journeys a cap covers. Keep it apart from `caps.period_of`.
pub spec fn counts_toward(tariff: Tariff, cap: Cap, period: Day, journey: Journey) -> Bool {
  start = journey.taps[0].at
  (journey.outcome is :complete
      or tariff.prices_on(tariff.calendar.day_of(start)).penalty.is_capped)
    and (if cap.zones is some(zones) {
      zones.first <= journey.zones.first and journey.zones.last <= zones.last
    } else {
      true
    })
    and period
      == if cap.period is :daily {
        tariff.calendar.day_of(start)
      } else {
        tariff.calendar.week_of(start)
      }
}

pub spec fn paid_toward(tariff: Tariff, cap: Cap, period: Day, charges: [Charge]) -> Int {
  charges.sum(charge => if counts_toward(tariff, cap, period, charge.journey) {
    charge.counted
  } else {
    0
  })
}

// A day is held to the daily caps of that day, and a week to the weekly caps of its first day.
pub spec fn keeps_caps(tariff: Tariff, charges: [Charge]) -> Bool {
  every period: Day {
    every cap in tariff.prices_on(period).caps {
      paid_toward(tariff, cap, period, charges) <= cap.cents
    }
  }
}

pub spec fn payments(tariff: Tariff, charges: [Charge]) -> [Payment] {
  charges.map(each => Payment { travel: each.journey.travel(tariff), cents: each.counted })
}

// A fare is cut only by a cap that applies to it, and only to what that cap has left.
pub spec fn has_just_discount(tariff: Tariff, earlier: [Charge], next: Charge) -> Bool {
  cap = next.capped_by else return next.cap_discount == 0
  period = caps.period_of(cap, next.journey.travel(tariff)) else return false
  tariff.prices_on(period).caps.has(cap)
    and counts_toward(tariff, cap, period, next.journey)
    and paid_toward(tariff, cap, period, earlier) + next.journey.fare - next.cap_discount
      == cap.cents
}

pub spec fn total(charges: [Charge]) -> Int { charges.sum(each => each.charged) }

pub spec fn journeys_of(charges: [Charge]) -> [Journey] { charges.map(each => each.journey) }

pub spec fn taps_in(charges: [Charge]) -> [Tap] { charges.flat_map(each => each.journey.taps) }

// Each journey is charged under the mark that the settled ones have for its taps, if there is one.
pub spec fn keep_marks(settled: [SettledJourney], charges: [Charge]) -> Bool {
  opaque
  every each in charges {
    agreements.is_agreed_charge(settled, each.journey, each.terms.agreed_charge)
  }
}

// Neither the total nor any journey costs more than `most` has for its taps.
pub spec fn are_within(charges: [Charge], most: [SettledJourney]) -> Bool {
  total(charges) <= accounts.total(most) and every each in charges {
    each.charged <= accounts.charged_for(most, each.journey.taps)
  }
}

pub spec fn paid_in(tariff: Tariff, week: Day, charges: [Charge]) -> Int {
  charges.sum(each => if transfers.week_for(tariff, each.journey, each.terms) == week {
    each.counted
  } else {
    0
  })
}

// What the transfers earlier in a journey's week have saved.
spec fn savings_for(tariff: Tariff, earlier: [Charge], journey: Journey, terms: Terms) -> Int {
  week = transfers.week_for(tariff, journey, terms)
  transfers.week_without_transfers(tariff, week, earlier) - paid_in(tariff, week, earlier)
}

// That, and what these trips would come to separately.
spec fn allowance(
  tariff: Tariff,
  earlier: [Charge],
  journey: Journey,
  terms: Terms,
  legs: [Leg],
) -> Int {
  savings_for(tariff, earlier, journey, terms)
    + transfers.in_full_apart(tariff, transfers.without_transfers(tariff, earlier), legs)
}

// What's owed for a journey is exactly the least of its fare under the caps, its cost trip by trip,
// and what its week has left of the cost without transfers. Its own agreement comes after those.
pub spec fn owed_for(tariff: Tariff, earlier: [Charge], journey: Journey, terms: Terms) -> Int {
  paid = payments(tariff, earlier)
  min(
    caps.capped_fare(tariff, paid, journey.travel(tariff)),
    min(
      transfers.trip_by_trip(tariff, paid, journey.legs),
      allowance(tariff, earlier, journey, terms, terms.separate_legs(journey)),
    ),
  )
}

// The same payments, for the journeys as they'd be without their overdue trips.
spec fn payable_payments(charges: [Charge]) -> [Payment] {
  last = charges.last() else return []
  earlier = payable_payments(charges[..charges.size - 1])
  leg = last.terms.payable_legs(last.journey).last() else return earlier
  earlier + [Payment { travel: leg.so_far, cents: min(last.counted, last.collectable) }]
}

// What would be owed for a journey if neither it nor the earlier ones had their overdue trips.
spec fn payable_for(tariff: Tariff, earlier: [Charge], journey: Journey, terms: Terms) -> Int {
  min(
    transfers.trip_by_trip(tariff, payable_payments(earlier), terms.payable_legs(journey)),
    allowance(tariff, earlier, journey, terms, terms.payable_legs(journey)),
  )
}

pub spec fn owed(made: Charge) -> Int { made.charged + made.waived + made.forgiven }

// What the journey is charged if no limit holds it lower.
pub spec fn due(made: Charge) -> Int {
  if made.agreed { made.charged + made.waived } else { made.collectable }
}

// What's charged counts as paid, and so does what's forgiven, unless it's what late taps added.
spec fn counts_what_is_paid(tariff: Tariff, earlier: [Charge], made: Charge) -> Bool {
  unmarked = min(made.collectable, made.terms.unmarked_limit else made.collectable)
  made.counted == max(made.charged, min(made.charged + made.forgiven, unmarked))
    and Cents.of(savings_for(tariff, earlier, made.journey, made.terms)) is some(savings)
    and made.covered == transfers.covered_by(
      made.terms.payable_legs(made.journey),
      made.counted,
      made.collectable,
      savings,
    )
}

// All that's owed above an agreed charge is forgiven, and nothing else is.
pub spec fn forgives_excess(made: Charge) -> Bool {
  most = made.terms.agreed_charge else return not made.agreed and made.forgiven == 0
  made.agreed
    and made.charged + made.waived == min(made.charged + made.waived + made.forgiven, most)
}

// Every cent of the fare is charged, waived, forgiven, or taken off by one of the tariff's rules.
pub spec fn is_priced(tariff: Tariff, earlier: [Charge], next: Charge) -> Bool {
  owed(next) + next.transfer_discount + next.cap_discount == next.journey.fare
    and owed(next) == owed_for(tariff, earlier, next.journey, next.terms)
    and next.collectable <= owed(next)
    and next.charged <= due(next)
    and forgives_excess(next)
    and counts_what_is_paid(tariff, earlier, next)
    and has_just_discount(tariff, earlier, next)
}

pub spec fn are_priced(tariff: Tariff, charges: [Charge]) -> Bool {
  every i in 0..charges.size { is_priced(tariff, charges[..i], charges[i]) }
}

// All that's owed is collectable, but for what a rider's overdue trips add.
spec fn are_collectable(tariff: Tariff, has_overdue: Bool, charges: [Charge]) -> Bool {
  every i, each in charges {
    each.collectable
      == if has_overdue {
        min(owed(each), payable_for(tariff, charges[..i], each.journey, each.terms))
      } else {
        owed(each)
      }
  }
}

pub spec fn has_overdue_trip(charges: [Charge]) -> Bool {
  charges.any(each => each.terms.payable is not none)
}

// The rider pays no more than if every trip were a journey by itself, in all and in each week.
pub spec fn beats_separate_trips(tariff: Tariff, charges: [Charge]) -> Bool {
  charges.sum(each => each.counted) <= transfers.cost_without_transfers(tariff, charges)
    and every week: Day {
      paid_in(tariff, week, charges) <= transfers.week_without_transfers(tariff, week, charges)
    }
}

// All that the tariff says about a rider's charges, apart from the deadline.
pub spec fn follow_tariff(tariff: Tariff, charges: [Charge]) -> Bool {
  opaque
  charges.all(each => has_right_fare(tariff, each.journey))
    and are_priced(tariff, charges)
    and are_collectable(tariff, has_overdue_trip(charges), charges)
    and keeps_caps(tariff, charges)
    and beats_separate_trips(tariff, charges)
}

// The meters count just what the claims' own statement of the caps does.
proof fn meters_agree(tariff: Tariff, charges: [Charge], cap: Cap, period: Day) {
  about paid_toward(tariff, cap, period, charges)
  claim paid_toward(tariff, cap, period, charges)
    == caps.spent(cap, period, payments(tariff, charges))
}

// The limits under which nothing is waived.
pub fn full_fares(journeys: [Journey]) -> List<Cents> { journeys.map(journey => journey.fare) }

pub fn lower_of(limits: [Cents], others: [Cents]) -> List<Cents> {
  require limits.size == others.size

  List.filled_by(limits.size, i => min(limits[i], others[i]))
}

// Each journey has a limit, above which its fare is waived. What's waived counts toward no cap.
pub fn charge(tariff: Tariff, rebuilt: Rebuilt, limits: [Cents]) -> List<Charge> {
  require limits.size == rebuilt.journeys.size

  claim keeps_caps(tariff, result)
  claim journeys_of(result) == rebuilt.journeys
  claim every i, made in result { made.terms == rebuilt.terms[i] }
  claim are_priced(tariff, result)
  claim are_collectable(tariff, has_overdue_trip(result), result)
  claim beats_separate_trips(tariff, result)
  claim every i in 0..result.size { result[i].charged == min(due(result[i]), limits[i]) }

  claim total(result) <= limits.sum()

  var meters = Meters(tariff), charges = List<Charge>()

  // An overdue trip can take a journey out of a cap's zones, so these meters leave such trips out.
  var if_lost = Meters(tariff)
  has_overdue = rebuilt.terms.any(terms => terms.payable is not none)

  // A transfer can also keep a cap from filling, and so make a later journey dearer. So the trips
  // are charged separately too, and no week's journeys get ahead of what their trips came to.
  var apart = Meters(tariff), saved = Map<Day, Cents>()
  for i, journey in rebuilt.journeys {
    invariant identical(meters.tariff, tariff) and meters.paid == payments(tariff, charges)
    invariant identical(apart.tariff, tariff)
      and apart.paid == transfers.without_transfers(tariff, charges)
    invariant journeys_of(charges) == rebuilt.journeys[..i]
    invariant every at, made in charges { made.terms == rebuilt.terms[at] }
    invariant charges.sum(each => each.counted) + saved.values().sum()
      == apart.paid.sum(each => each.cents)
    invariant every week: Day {
      paid_in(tariff, week, charges) + (saved.get(week) else 0)
        == transfers.week_without_transfers(tariff, week, charges)
    }

    invariant are_priced(tariff, charges)
    invariant identical(if_lost.tariff, tariff)
      and if has_overdue { if_lost.paid == payable_payments(charges) }
    invariant are_collectable(tariff, has_overdue, charges)

    terms = rebuilt.terms[i]
    (travel, payable) = (journey.travel(tariff), terms.payable_legs(journey))
    week = terms.payable_week() else travel.week
    savings = saved.get(week) else 0
    (capped, capped_by) = meters.allowed(travel)
    in_full = savings + transfers.cost_apart(apart, terms.separate_legs(journey))
    owing = min(capped, min(transfers.limit(meters, journey.legs), in_full))
    var collectable: Cents = owing
    if has_overdue {
      separately = savings + transfers.cost_apart(apart, payable)
      collectable = min(owing, min(transfers.limit(if_lost, payable), separately))
    }

    unforgiven = min(owing, terms.agreed_charge else owing)
    forgiven = owing - unforgiven
    charged = min(if terms.agreed_charge is none { collectable } else { unforgiven }, limits[i])

    unmarked = min(collectable, terms.unmarked_limit else collectable)
    counted = max(charged, min(charged + forgiven, unmarked))
    covered = transfers.covered_by(payable, counted, collectable, savings)
    meters.record(travel, counted)
    saved[week] =
      savings + transfers.charge_apart(edit apart, terms.separate_legs(journey), covered) - counted
    if has_overdue and payable.last() is some(leg) {
      if_lost.record(leg.so_far, min(counted, collectable))
    }

    charges.push(Charge {
      journey,
      capped_by,
      cap_discount: journey.fare - capped,
      transfer_discount: capped - owing,
      agreed: terms.agreed_charge is not none,
      forgiven,
      waived: unforgiven - charged,
      charged,
      terms,
      collectable,
      counted,
      covered,
    })
  }

  charges
}

// Returns the journeys that these taps make, with nothing waived.
pub fn by_tariff(tariff: Tariff, taps: [Tap], agreed: Index) -> List<SettledJourney> {
  claim if trips.has_stops(tariff.rules, taps) { succeeds }
  claim if succeeds { is_permutation(accounts.taps_in(result), taps) }
  claim if succeeds and agreed.is_empty() { accounts.are_unmarked(result) }

  rebuilt = Rebuilt.in_time(tariff, taps, agreed)
  priced = charge(tariff, rebuilt, full_fares(rebuilt.journeys))
  proof flat_map_same(priced, made => made.journey.taps, rebuilt.journeys, journey => journey.taps)
  settle(priced)
}

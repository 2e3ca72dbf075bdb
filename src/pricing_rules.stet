// What the tariff says about a rider's charges, as the claims state it. Nothing here is run, and
// it's kept apart from the code in charges.stet so that one slip can't change both.
part of charges

// The claims' own statement of which journeys a cap covers. Keep it apart from `caps.period_of`.
pub spec fn counts_toward(tariff: Tariff, cap: Cap, period: Day, journey: Journey) -> Bool {
  start = journey.taps[0].at
  (journey.outcome is :complete
      or tariff.prices_on(tariff.calendar.day_of(start)).penalty.is_capped)
    and (if cap.zones is some(zones) {
      zones.first <= journey.zones.first and journey.zones.last <= zones.last
    } else {
      true
    })
    and period
      == if cap.period is :daily {
        tariff.calendar.day_of(start)
      } else {
        tariff.calendar.week_of(start)
      }
}

pub spec fn paid_toward(tariff: Tariff, cap: Cap, period: Day, charges: [Charge]) -> Int {
  charges.sum(charge => if counts_toward(tariff, cap, period, charge.journey) {
    charge.counted
  } else {
    0
  })
}

// A day is held to the daily caps of that day, and a week to the weekly caps of its first day.
pub spec fn keeps_caps(tariff: Tariff, charges: [Charge]) -> Bool {
  every period: Day {
    every cap in tariff.prices_on(period).caps {
      paid_toward(tariff, cap, period, charges) <= cap.cents
    }
  }
}

pub spec fn payments(tariff: Tariff, charges: [Charge]) -> [Payment] {
  charges.map(each => Payment { travel: each.journey.travel(tariff), cents: each.counted })
}

// A fare is cut only by a cap that applies to it, and only to what that cap has left.
pub spec fn has_just_discount(tariff: Tariff, earlier: [Charge], next: Charge) -> Bool {
  cap = next.capped_by else return next.cap_discount == 0
  period = caps.period_of(cap, next.journey.travel(tariff)) else return false
  tariff.prices_on(period).caps.has(cap)
    and counts_toward(tariff, cap, period, next.journey)
    and paid_toward(tariff, cap, period, earlier) + next.journey.fare - next.cap_discount
      == cap.cents
}

pub spec fn total(charges: [Charge]) -> Int { charges.sum(each => each.charged) }

pub spec fn journeys_of(charges: [Charge]) -> [Journey] { charges.map(each => each.journey) }

pub spec fn taps_in(charges: [Charge]) -> [Tap] { charges.flat_map(each => each.journey.taps) }

// Each journey is charged under the mark that the settled ones have for its taps, if there is one.
pub spec fn keep_marks(settled: [SettledJourney], charges: [Charge]) -> Bool {
  opaque
  every each in charges {
    agreements.is_agreed_charge(settled, each.journey, each.terms.agreed_charge)
  }
}

// Neither the total nor any journey costs more than `most` has for its taps.
pub spec fn are_within(charges: [Charge], most: [SettledJourney]) -> Bool {
  total(charges) <= accounts.total(most) and every each in charges {
    each.charged <= accounts.charged_for(most, each.journey.taps)
  }
}

// What the rider would have paid for these journeys' trips if there were no transfers.
spec fn without_transfers(tariff: Tariff, made: [Charge]) -> [Payment] {
  last = made.last() else return []
  earlier = without_transfers(tariff, made[..made.size - 1])
  transfers.paid_apart(tariff, earlier, last.terms.separate_legs(last.journey), last.covered)
}

spec fn cost_without_transfers(tariff: Tariff, made: [Charge]) -> Int {
  without_transfers(tariff, made).sum(each => each.cents)
}

spec fn week_for(tariff: Tariff, journey: Journey, terms: Terms) -> Day {
  terms.payable_week() else journey.travel(tariff).week
}

// The part of that cost which is for the trips of one week's journeys.
spec fn week_without_transfers(tariff: Tariff, week: Day, made: [Charge]) -> Int {
  last = made.last() else return 0
  earlier = made[..made.size - 1]
  own = cost_without_transfers(tariff, made) - cost_without_transfers(tariff, earlier)
  week_without_transfers(tariff, week, earlier)
    + if week_for(tariff, last.journey, last.terms) == week { own } else { 0 }
}

pub spec fn paid_in(tariff: Tariff, week: Day, charges: [Charge]) -> Int {
  charges.sum(each => if week_for(tariff, each.journey, each.terms) == week {
    each.counted
  } else {
    0
  })
}

// What the transfers earlier in a journey's week have saved.
spec fn savings_for(tariff: Tariff, earlier: [Charge], journey: Journey, terms: Terms) -> Int {
  week = week_for(tariff, journey, terms)
  week_without_transfers(tariff, week, earlier) - paid_in(tariff, week, earlier)
}

// That, and what these trips would come to separately.
spec fn allowance(
  tariff: Tariff,
  earlier: [Charge],
  journey: Journey,
  terms: Terms,
  legs: [Leg],
) -> Int {
  savings_for(tariff, earlier, journey, terms)
    + transfers.in_full_apart(tariff, without_transfers(tariff, earlier), legs)
}

// What's owed for a journey is exactly the least of its fare under the caps, its cost trip by trip,
// and what its week has left of the cost without transfers. Its own agreement comes after those.
pub spec fn owed_for(tariff: Tariff, earlier: [Charge], journey: Journey, terms: Terms) -> Int {
  paid = payments(tariff, earlier)
  min(
    caps.capped_fare(tariff, paid, journey.travel(tariff)),
    min(
      transfers.trip_by_trip(tariff, paid, journey.legs),
      allowance(tariff, earlier, journey, terms, terms.separate_legs(journey)),
    ),
  )
}

// The same payments, for the journeys as they'd be without their late trips.
spec fn payable_payments(charges: [Charge]) -> [Payment] {
  last = charges.last() else return []
  earlier = payable_payments(charges[..charges.size - 1])
  leg = last.terms.payable_legs(last.journey).last() else return earlier
  earlier + [Payment { travel: leg.so_far, cents: min(last.counted, last.collectable) }]
}

// What would be owed for a journey if neither it nor the earlier ones had their late trips.
spec fn payable_for(tariff: Tariff, earlier: [Charge], journey: Journey, terms: Terms) -> Int {
  min(
    transfers.trip_by_trip(tariff, payable_payments(earlier), terms.payable_legs(journey)),
    allowance(tariff, earlier, journey, terms, terms.payable_legs(journey)),
  )
}

pub spec fn owed(made: Charge) -> Int { made.charged + made.waived + made.forgiven }

// What the journey is charged if no limit holds it lower.
pub spec fn due(made: Charge) -> Int {
  if made.agreed { made.charged + made.waived } else { made.collectable }
}

// What's charged counts as paid, and so does what's forgiven, unless it's what late taps added.
spec fn counts_what_is_paid(tariff: Tariff, earlier: [Charge], made: Charge) -> Bool {
  unmarked = min(made.collectable, made.terms.unmarked_limit else made.collectable)
  made.counted == max(made.charged, min(made.charged + made.forgiven, unmarked))
    and Cents.of(savings_for(tariff, earlier, made.journey, made.terms)) is some(savings)
    and made.covered == transfers.covered_by(
      made.terms.payable_legs(made.journey),
      made.counted,
      made.collectable,
      savings,
    )
}

// All that's owed above an agreed charge is forgiven, and nothing else is.
pub spec fn forgives_excess(made: Charge) -> Bool {
  most = made.terms.agreed_charge else return not made.agreed and made.forgiven == 0
  made.agreed
    and made.charged + made.waived == min(made.charged + made.waived + made.forgiven, most)
}

// Every cent of the fare is charged, waived, forgiven, or taken off by one of the tariff's rules.
pub spec fn is_priced(tariff: Tariff, earlier: [Charge], next: Charge) -> Bool {
  owed(next) + next.transfer_discount + next.cap_discount == next.journey.fare
    and owed(next) == owed_for(tariff, earlier, next.journey, next.terms)
    and next.collectable <= owed(next)
    and next.charged <= due(next)
    and forgives_excess(next)
    and counts_what_is_paid(tariff, earlier, next)
    and has_just_discount(tariff, earlier, next)
}

pub spec fn are_priced(tariff: Tariff, charges: [Charge]) -> Bool {
  every i in 0..charges.size { is_priced(tariff, charges[..i], charges[i]) }
}

// All that's owed is collectable, but for what a rider's late trips add.
spec fn are_collectable(tariff: Tariff, has_late_trip: Bool, charges: [Charge]) -> Bool {
  every i, each in charges {
    each.collectable
      == if has_late_trip {
        min(owed(each), payable_for(tariff, charges[..i], each.journey, each.terms))
      } else {
        owed(each)
      }
  }
}

pub spec fn have_late_trip(charges: [Charge]) -> Bool {
  charges.any(each => each.terms.payable is not none)
}

// The rider pays no more than if every trip were a journey by itself, in all and in each week.
pub spec fn beats_separate_trips(tariff: Tariff, charges: [Charge]) -> Bool {
  charges.sum(each => each.counted) <= cost_without_transfers(tariff, charges) and every week: Day {
    paid_in(tariff, week, charges) <= week_without_transfers(tariff, week, charges)
  }
}

// All that the tariff says about a rider's charges, apart from the deadline.
pub spec fn follow_tariff(tariff: Tariff, charges: [Charge]) -> Bool {
  opaque
  charges.all(each => has_right_fare(tariff, each.journey))
    and are_priced(tariff, charges)
    and are_collectable(tariff, have_late_trip(charges), charges)
    and keeps_caps(tariff, charges)
    and beats_separate_trips(tariff, charges)
}

// The ledger has recorded just these charges.
spec fn Ledger.holds(self, tariff: Tariff, charges: [Charge]) -> Bool {
  identical(@journeys.tariff, tariff)
    and identical(@payable.tariff, tariff)
    and identical(@separate.tariff, tariff)
    and @journeys.paid == payments(tariff, charges)
    and (not @has_late_trip or @payable.paid == payable_payments(charges))
    and @separate.paid == without_transfers(tariff, charges)
    and charges.sum(each => each.counted) + @saved.values().sum()
      == @separate.paid.sum(each => each.cents)
    and every week: Day {
      paid_in(tariff, week, charges) + (@saved.get(week) else 0)
        == week_without_transfers(tariff, week, charges)
    }
}

// The meters count just what the claims' own statement of the caps does.
proof fn meters_agree(tariff: Tariff, charges: [Charge], cap: Cap, period: Day) {
  about paid_toward(tariff, cap, period, charges)
  claim paid_toward(tariff, cap, period, charges)
    == caps.spent(cap, period, payments(tariff, charges))
}

// Charges a rider's journeys in order, each up to what the daily and weekly caps still allow.
part pricing_rules

import json { Json }
import ./accounts { SettledJourney }
import ./agreements { Index }
import ./calendar { Day }
import ./caps { Meters, Payment, Travel }
import ./journeys { Journey, Leg, has_right_fare }
import ./tariff { Cap, Cents, Tariff }
import ./terms { Rebuilt, Terms }
import ./transfers { Covered }
import ./trips { Tap }

// What a journey costs the rider, and why that's less than its fare.
pub data Charge {
  journey: Journey,
  capped_by: Cap?,
  cap_discount: Cents,
  transfer_discount: Cents,  // what it would still cost above separate trips
  agreed: Bool,
  forgiven: Cents,  // owed, but above the agreed charge
  waived: Cents,    // owed, but found out too late to collect
  charged: Cents,
  terms: Terms = Terms {},
  collectable: Cents = 0,  // as much of what's owed as would be without any late trips
  counted: Cents = 0,      // what counts as paid
  covered: Covered = Covered {},
}

Charge is Json {
  skip terms
  skip collectable
  skip counted
  skip covered
}

pub fn Charge.settled(self) -> SettledJourney {
  SettledJourney { taps: @journey.taps, charged: @charged, agreed: @agreed }
}

pub fn settle(charges: [Charge]) -> List<SettledJourney> {
  claim accounts.total(result) == total(charges) and accounts.taps_in(result) == taps_in(charges)

  settled = charges.map(each => each.settled())
  proof flat_map_same(settled, each => each.taps, charges, each => each.journey.taps)
  settled
}

// The limits under which nothing is waived.
pub fn full_fares(journeys: [Journey]) -> List<Cents> { journeys.map(journey => journey.fare) }

pub fn lower_of(limits: [Cents], others: [Cents]) -> List<Cents> {
  require limits.size == others.size

  List.filled_by(limits.size, i => min(limits[i], others[i]))
}

// Each journey has a limit, above which its fare is waived. What's waived counts toward no cap.
pub fn charge(tariff: Tariff, rebuilt: Rebuilt, limits: [Cents]) -> List<Charge> {
  require limits.size == rebuilt.journeys.size
  proved require every journey in rebuilt.journeys { has_right_fare(tariff, journey) }

  claim keeps_caps(tariff, result)
  claim journeys_of(result) == rebuilt.journeys
  claim every i, made in result { made.terms == rebuilt.terms[i] }
  claim are_priced(tariff, result)
  claim are_collectable(tariff, have_late_trip(result), result)
  claim beats_separate_trips(tariff, result)
  claim every i in 0..result.size { result[i].charged == min(due(result[i]), limits[i]) }

  claim total(result) <= limits.sum()

  has_late_trip = rebuilt.terms.any(terms => terms.payable is not none)
  var ledger = Ledger(tariff, has_late_trip), charges = List<Charge>()
  for i, journey in rebuilt.journeys {
    invariant ledger.holds(tariff, charges) and ledger.has_late_trip == has_late_trip
    invariant journeys_of(charges) == rebuilt.journeys[..i]
    invariant every at, made in charges { made.terms == rebuilt.terms[at] }
    invariant are_priced(tariff, charges)
    invariant are_collectable(tariff, has_late_trip, charges)

    entry = Entry(journey, rebuilt.terms[i])
    prove entry.travel == journey.travel(tariff)
    made = ledger.price(entry, limits[i])
    ledger.record(entry, made)
    charges.push(made)
  }

  charges
}

// Returns the journeys that these taps make, with nothing waived.
pub fn by_tariff(tariff: Tariff, taps: [Tap], agreed: Index) -> List<SettledJourney> {
  claim if trips.has_stops(tariff.rules, taps) { succeeds }
  claim if succeeds { is_permutation(accounts.taps_in(result), taps) }
  claim if succeeds and agreed.is_empty() { accounts.are_unmarked(result) }

  rebuilt = Rebuilt.in_time(tariff, taps, agreed)
  priced = charge(tariff, rebuilt, full_fares(rebuilt.journeys))
  proof flat_map_same(priced, made => made.journey.taps, rebuilt.journeys, journey => journey.taps)
  settle(priced)
}

// A journey that's about to be charged, and where it goes in the ledger.
data Entry {
  journey: read Journey,
  terms: read Terms,
  travel: Travel,
  week: Day,  // the one in which it's compared with separate trips
  separate_legs: List<Leg>,
}

fn Entry.new(journey: Journey, terms: Terms) -> Entry {
  travel = journey.legs[journey.transfers].so_far
  week = terms.payable_week() else travel.week
  Entry { journey, terms, travel, week, separate_legs: terms.separate_legs(journey) }
}

// What a rider has paid so far, counted in each of the ways that a rule needs.
type Ledger {
  journeys: Meters,
  // A late trip can take a journey out of a cap's zones, so these meters leave such trips out.
  // They're used only if the rider has one.
  payable: Meters,
  has_late_trip: Bool,
  // A transfer can keep a cap from filling, and so make a later journey dearer. So the trips are
  // charged separately too, and no week's journeys get ahead of what their trips came to.
  separate: Meters,
  saved: Map<Day, Cents>,  // how far each week's journeys are behind that
}

fn Ledger.new(tariff: Tariff, has_late_trip: Bool) -> Ledger {
  Ledger {
    journeys: Meters(tariff),
    payable: Meters(tariff),
    has_late_trip,
    separate: Meters(tariff),
    saved: Map(),
  }
}

fn Ledger.savings(self, week: Day) -> Cents { @saved.get(week) else 0 }

// The most that these trips may cost, if their week isn't to get ahead of separate trips.
fn Ledger.allowance(self, week: Day, legs: [Leg]) -> Cents {
  @savings(week) + transfers.cost_apart(@separate, legs)
}

// Returns what the transfer rules leave of the capped fare.
fn Ledger.owed(self, entry: Entry, capped: Cents) -> Cents {
  trip_by_trip = transfers.limit(@journeys, entry.journey.legs)
  min(capped, min(trip_by_trip, @allowance(entry.week, entry.separate_legs)))
}

// Returns as much of that as would be owed if the rider had no late trips.
fn Ledger.collectable(self, entry: Entry, owed: Cents) -> Cents {
  if not @has_late_trip { return owed }

  legs = entry.terms.payable_legs(entry.journey)
  min(owed, min(transfers.limit(@payable, legs), @allowance(entry.week, legs)))
}

// What's owed is forgiven above an agreed charge, waived above the limit, and otherwise charged.
fn Ledger.price(self, entry: Entry, limit: Cents) -> Charge {
  (journey, terms) = (entry.journey, entry.terms)
  (capped, capped_by) = @journeys.allowed(entry.travel)
  owed = @owed(entry, capped)
  collectable = @collectable(entry, owed)
  forgiven = terms.forgiven(owed)
  charged = min(terms.due(owed, collectable), limit)
  counted = terms.counted(charged, forgiven, collectable)
  Charge {
    journey,
    capped_by,
    cap_discount: journey.fare - capped,
    transfer_discount: capped - owed,
    agreed: terms.agreed_charge is not none,
    forgiven,
    waived: owed - forgiven - charged,
    charged,
    terms,
    collectable,
    counted,
    covered: transfers.covered_by(
      terms.payable_legs(journey),
      counted,
      collectable,
      @savings(entry.week),
    ),
  }
}

inline fn Ledger.record(edit self, entry: Entry, made: Charge) {
  @journeys.record(entry.travel, made.counted)
  separately = transfers.charge_apart(edit @separate, entry.separate_legs, made.covered)
  @saved[entry.week] = @savings(entry.week) + separately - made.counted
  if @has_late_trip and entry.terms.payable_legs(entry.journey).last() is some(leg) {
    @payable.record(leg.so_far, min(made.counted, made.collectable))
  }
}

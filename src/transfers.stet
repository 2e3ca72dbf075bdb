// Stops a transfer from costing more than separate trips once the caps are counted. A joined fare
// is never the higher one, but the joined journey may fall outside a cap that its trips are under.
import ./caps { Meters, Payment, Pending, capped_fare }
import ./journeys { Leg }
import ./tariff { Cents, Tariff }

// What a journey may cost after these payments, if no transfer adds more than the caps would let
// that trip be charged as a new journey.
pub spec fn trip_by_trip(tariff: Tariff, paid: [Payment], legs: [Leg]) -> Int {
  last = legs.last() else return 0
  joined = capped_fare(tariff, paid, last.so_far)
  if legs.size == 1 { return joined }

  so_far = Payment {
    travel: legs[legs.size - 2].so_far,
    cents: trip_by_trip(tariff, paid, legs[..legs.size - 1]),
  }

  min(joined, so_far.cents + capped_fare(tariff, paid + [so_far], last.alone))
}

pub fn limit(meters: Meters, legs: [Leg]) -> Cents {
  claim result == trip_by_trip(meters.tariff, meters.paid, legs)

  var owed = 0
  for i, leg in legs {
    (joined, _) = meters.allowed(leg.so_far)
    owed = if i == 0 {
      joined
    } else {
      so_far = Pending { travel: legs[i - 1].so_far, cents: owed }
      min(joined, owed + meters.allowed_after([so_far], leg.alone))
    }
  }

  owed
}

// How far a journey's trips count when they're charged separately. A waived one mustn't, since it
// would bring a cap forward.
pub data Covered {
  trips: Size = 0,   // how many are paid for in full
  part: Cents = 0,   // what's paid for the next one
  least: Cents = 0,  // what they have to come to, since the week's savings don't pay for it
}

// Says which of a journey's payable trips are covered, if `paid` of what's collectable is paid.
pub fn covered_by(legs: [Leg], paid: Cents, collectable: Cents, savings: Cents) -> Covered {
  claim result.trips <= legs.size and result.part <= paid and result.least <= paid
  claim if paid >= collectable {
    result.trips == legs.size
  } else {
    legs[..result.trips].all(leg => leg.so_far.fare <= paid)
  }

  least = max(paid - savings, 0)
  if paid >= collectable { return Covered { trips: legs.size, least } }

  trips = legs.find_where(leg => leg.so_far.fare > paid) else legs.size
  Covered { trips, part: paid - (legs.get(trips - 1)?.so_far.fare else 0), least }
}

// These payments, followed by one for each trip as if it were a journey by itself.
pub spec fn paid_apart(
  tariff: Tariff,
  paid: [Payment],
  legs: [Leg],
  covered: Covered?,
) -> [Payment] {
  last = legs.last() else return paid
  before = paid_apart(tariff, paid, legs[..legs.size - 1], covered)
  var cents = capped_fare(tariff, before, last.alone)
  if covered is some(share) and legs.size > share.trips {
    part = if legs.size - 1 == share.trips { share.part } else { 0 }
    cents = min(cents, max(part, share.least - added(paid, before)))
  }

  before + [Payment { travel: last.alone, cents }]
}

pub spec fn in_full_apart(tariff: Tariff, paid: [Payment], legs: [Leg]) -> Int {
  added(paid, paid_apart(tariff, paid, legs, none))
}

pub spec fn added(before: [Payment], after: [Payment]) -> Int {
  after.sum(each => each.cents) - before.sum(each => each.cents)
}

// Charges each trip as if it were a journey by itself, and returns what they come to.
pub fn charge_apart(edit meters: Meters, legs: [Leg], covered: Covered) -> Cents {
  claim identical(meters.tariff, old meters.tariff)
  claim meters.paid == paid_apart(meters.tariff, old meters.paid, legs, covered)
  claim result == added(old meters.paid, meters.paid)

  var total = 0
  for i, leg in legs {
    invariant identical(meters.tariff, old meters.tariff)
      and total == added(old meters.paid, meters.paid)

    (capped, _) = meters.allowed(leg.alone)
    part = if i == covered.trips { covered.part } else { 0 }
    cents = if i < covered.trips { capped } else { min(capped, max(part, covered.least - total)) }
    meters.record(leg.alone, cents)
    total += cents
  }

  total
}

// Returns what the trips would come to, without charging them.
pub fn cost_apart(meters: Meters, legs: [Leg]) -> Cents {
  claim result == in_full_apart(meters.tariff, meters.paid, legs)

  var pending = List<Pending>()
  for i, leg in legs {
    invariant meters.paid + caps.as_paid(pending)
      == paid_apart(meters.tariff, meters.paid, legs[..i], none)

    pending.push(Pending { travel: leg.alone, cents: meters.allowed_after(pending, leg.alone) })
  }

  pending.sum(each => each.cents)
}

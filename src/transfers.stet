// Stops a transfer from costing more than separate trips once the caps are counted. A joined fare
// is never the higher one, but the joined journey may fall outside a cap that its trips are under.
import ./caps { Meters, Payment, capped_fare }
import ./journeys { Leg }
import ./tariff { Cap, Cents }

// What a journey may cost after these payments, if no transfer adds more than the caps would let
// that trip be charged as a new journey.
pub spec fn trip_by_trip(in_force: [Cap], paid: [Payment], legs: [Leg]) -> Int {
  last = legs.last() else return 0
  joined = capped_fare(in_force, paid, last.so_far)
  if legs.size == 1 { return joined }

  so_far = Payment {
    travel: legs[legs.size - 2].so_far,
    cents: trip_by_trip(in_force, paid, legs[..legs.size - 1]),
  }

  min(joined, so_far.cents + capped_fare(in_force, paid + [so_far], last.alone))
}

pub fn limit(meters: Meters, legs: [Leg]) -> Cents {
  claim result == trip_by_trip(meters.caps, meters.paid, legs)

  var owed = 0
  for i, leg in legs {
    invariant owed >= 0 and owed == trip_by_trip(meters.caps, meters.paid, legs[..i])

    (joined, _) = meters.allowed(leg.so_far)
    owed = if i == 0 {
      joined
    } else {
      min(joined, owed + meters.allowed_after(legs[i - 1].so_far, owed, leg.alone))
    }
  }

  owed
}

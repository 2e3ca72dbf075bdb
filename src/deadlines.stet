// Works out the most that each rebuilt journey may be charged, so that an overdue tap, which is one
// that arrived after the collection deadline, never raises a charge.
import ./accounts { Account, SettledJourney }
import ./charges
import ./journeys { Journey }
import ./tariff { Cents, Tariff }
import ./trips { Tap }

// Divides new taps into those that arrived in time, with their arrivals, and those that are
// overdue.
pub fn split(tariff: Tariff, arrivals: Map<Tap, Moment>) -> (Map<Tap, Moment>, List<Tap>) {
  claim every tap, received in result.0 {
    arrivals.get(tap) == received and not tariff.calendar.is_past_deadline(tap.at, received)
  }

  var timely = Map<Tap, Moment>(), overdue = List<Tap>()
  for tap, received in arrivals {
    if tariff.calendar.is_past_deadline(tap.at, received) {
      overdue.push(tap)
    } else {
      timely[tap] = received
    }
  }

  (timely, overdue)
}

// Moves each earlier charge to the rebuilt journey that now has its first tap. So a journey that
// joins two others gets both of their charges, and one that's wholly new gets nothing.
pub fn carried_over(earlier: [SettledJourney], rebuilt: [Journey]) -> List<Cents> {
  claim result.size == rebuilt.size
  claim result.sum() <= earlier.sum(journey => journey.charged)

  var unclaimed = Map<Tap, Cents>()
  for i, journey in earlier {
    invariant unclaimed.values().sum() <= earlier[..i].sum(each => each.charged)

    unclaimed[journey.first_tap()] = journey.charged
  }

  spec total = unclaimed.values().sum()

  var shares = List<Cents>()
  for journey in rebuilt {
    invariant shares.sum() + unclaimed.values().sum() == total

    var share = 0
    for tap in journey.taps {
      invariant share >= 0 and shares.sum() + share + unclaimed.values().sum() == total

      if unclaimed.swap_remove(tap) is some(charged) { share += charged }
    }

    shares.push(share)
  }

  shares
}

// Returns the rider's charges once the new taps that arrived in time are counted. This is the only
// step that can raise one, and it never sees the new overdue taps.
pub fn collectable(
  tariff: Tariff,
  account: Account,
  timely: Map<Tap, Moment>,
) -> List<SettledJourney> {
  claim if succeeds and timely.is_empty() { result == account.journeys }

  first_arrival = timely.values().min() else return account.journeys
  taps = account.taps() + timely.keys()
  rebuilt = journeys.assemble(tariff, taps)

  // Without this limit, a timely tap would collect what an earlier run waived.
  owed = if account.overdue_taps.is_empty() {
    charges.full_fares(rebuilt)
  } else {
    carried_over(charged_without(tariff, taps, account.overdue_taps), rebuilt)
  }

  // A tap that's in time for its own week doesn't reopen an older one.
  paid = carried_over(account.journeys, rebuilt)
  limits: List<Cents> = List.filled_by(rebuilt.size, i => {
    is_closed = tariff.calendar.is_past_deadline(rebuilt[i].start(), first_arrival)
    if is_closed { min(owed[i], paid[i]) } else { owed[i] }
  })

  charges.charge(tariff, rebuilt, limits).map(charge => charge.settled())
}

// Returns what the rider would be charged if the overdue taps had never arrived.
fn charged_without(tariff: Tariff, taps: [Tap], overdue: [Tap]) -> List<SettledJourney> {
  left_out = Set.of(overdue)
  rebuilt = journeys.assemble(tariff, taps.filter(tap => not left_out.has(tap)))
  charges.charge(tariff, rebuilt, charges.full_fares(rebuilt)).map(charge => charge.settled())
}

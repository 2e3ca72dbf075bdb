// Works out the most that each rebuilt journey may be charged, so that an overdue tap, which is one
// that arrived after the collection deadline, never raises a charge.
import ./accounts { Account, SettledJourney }
import ./charges { Charge }
import ./journeys { Journey }
import ./tariff { Cents, Tariff }
import ./trips { Tap }

// Divides new taps into those that arrived in time, with their arrivals, and those that are
// overdue.
pub fn split(tariff: Tariff, arrivals: Map<Tap, Moment>) -> (Map<Tap, Moment>, List<Tap>) {
  claim every tap, received in result.0 {
    arrivals.get(tap) == received and not tariff.calendar.is_past_deadline(tap.at, received)
  }

  var timely = Map<Tap, Moment>(), overdue = List<Tap>()
  for tap, received in arrivals {
    if tariff.calendar.is_past_deadline(tap.at, received) {
      overdue.push(tap)
    } else {
      timely[tap] = received
    }
  }

  (timely, overdue)
}

// Moves each earlier charge to the rebuilt journey that now has its first tap. So a journey that
// joins two others gets both of their charges, and one that's wholly new gets nothing.
pub fn carried_over(earlier: [SettledJourney], rebuilt: [Journey]) -> List<Cents> {
  claim result.size == rebuilt.size
  claim result.sum() <= earlier.sum(journey => journey.charged)

  var unclaimed = Map<Tap, Cents>()
  for i, journey in earlier {
    invariant unclaimed.values().sum() <= earlier[..i].sum(each => each.charged)

    unclaimed[journey.first_tap()] = journey.charged
  }

  spec total = unclaimed.values().sum()

  var shares = List<Cents>()
  for journey in rebuilt {
    invariant shares.sum() + unclaimed.values().sum() == total

    var share = 0
    for tap in journey.taps {
      invariant share >= 0 and shares.sum() + share + unclaimed.values().sum() == total

      if unclaimed.swap_remove(tap) is some(charged) { share += charged }
    }

    shares.push(share)
  }

  shares
}

// A week is open if one of the run's timely taps arrived before its deadline. So a tap that's in
// time for its own week doesn't reopen an older one, and overdue taps open none.
fn is_open(tariff: Tariff, journey: Journey, first_timely: Moment?) -> Bool {
  first_timely is some(received) and not tariff.calendar.is_past_deadline(journey.start(), received)
}

// Rebuilds the settled journeys with the new taps. None is charged more than `ceiling` has for its
// taps, or in a closed week, more than was settled for them.
pub fn recharge(
  tariff: Tariff,
  settled: [SettledJourney],
  new_taps: [Tap],
  first_timely: Moment?,
  ceiling: [Charge]?,
) -> List<Charge> {
  rebuilt = journeys.assemble(tariff, accounts.taps_in(settled) + new_taps)
  paid = carried_over(settled, rebuilt)
  owed = if ceiling is some(charged) {
    carried_over(charges.settle(charged), rebuilt)
  } else {
    charges.full_fares(rebuilt)
  }

  limits: List<Cents> = List.filled_by(rebuilt.size, i => {
    if is_open(tariff, rebuilt[i], first_timely) { owed[i] } else { min(owed[i], paid[i]) }
  })

  charges.charge(tariff, rebuilt, limits)
}

// Returns the rider's charges once the new taps that arrived in time are counted, and any
// overcharge is refunded. This is the only step that can raise a charge, and it never sees the new
// overdue taps.
pub fn collectable(tariff: Tariff, account: Account, timely: Map<Tap, Moment>) -> List<Charge> {
  // Without this limit, a timely tap would collect what an earlier run waived.
  ceiling: List<Charge>? = if account.overdue_taps.is_empty() {
    none
  } else {
    charged_without(tariff, account.taps() + timely.keys(), account.overdue_taps)
  }

  recharge(tariff, account.journeys, timely.keys(), timely.values().min(), ceiling)
}

// Returns what the rider would be charged if the overdue taps had never arrived.
fn charged_without(tariff: Tariff, taps: [Tap], overdue: [Tap]) -> List<Charge> {
  left_out = Set.of(overdue)
  rebuilt = journeys.assemble(tariff, taps.filter(tap => not left_out.has(tap)))
  charges.charge(tariff, rebuilt, charges.full_fares(rebuilt))
}

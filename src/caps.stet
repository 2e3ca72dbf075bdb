// Keeps count of what a rider has paid toward each daily and weekly cap.
import ./calendar { Day }
import ./tariff { Cap, Cents, Tariff, Zones }

// All that a cap asks about a journey or a trip.
pub data Travel { day: Day, week: Day, is_capped: Bool, zones: Zones, fare: Cents }

pub spec data Payment { travel: Travel, cents: Int }

// A payment that's only being tried out.
pub data Pending { travel: Travel, cents: Cents }

pub spec fn as_paid(pending: [Pending]) -> [Payment] {
  pending.map(each => Payment { travel: each.travel, cents: each.cents })
}

// Returns the day or week in which the travel counts toward the cap, or none if it doesn't count.
pub fn period_of(cap: Cap, travel: Travel) -> Day? {
  if not travel.is_capped { return none }
  if cap.zones is some(zones) and not zones.contains(travel.zones) { return none }
  match cap.period {
    :daily => travel.day
    :weekly => travel.week
  }
}

pub spec fn spent(cap: Cap, period: Day, paid: [Payment]) -> Int {
  paid.sum(each => if period_of(cap, each.travel) == period { each.cents } else { 0 })
}

// A day has the daily caps that are in force on it, and a week has the weekly caps of its first
// day. So whichever kind a cap is, it holds in a period if it's listed here.
pub fn listed_for(tariff: Tariff, period: Day) -> [Cap] { tariff.prices_on(period).caps }

// The fare, or the least that one of its caps has left after these payments if that's lower.
pub spec fn capped_fare(tariff: Tariff, paid: [Payment], travel: Travel) -> Int {
  min(
    capped_in(listed_for(tariff, travel.day), travel.day, paid, travel),
    capped_in(listed_for(tariff, travel.week), travel.week, paid, travel),
  )
}

spec fn capped_in(caps: [Cap], period: Day, paid: [Payment], travel: Travel) -> Int {
  claim result <= travel.fare
  claim every cap in caps {
    if period_of(cap, travel) == period { spent(cap, period, paid) + result <= cap.cents }
  }

  cap = caps.last() else return travel.fare
  by_others = capped_in(caps[..caps.size - 1], period, paid, travel)
  if period_of(cap, travel) != period { return by_others }
  min(by_others, cap.cents - spent(cap, period, paid))
}

// What a rider has paid in each day or week, toward the cap at each position in that period's list.
type Totals = Map<(Day, Size), Cents>

fn total_of(totals: Totals, period: Day, at: Size) -> Cents { totals.get((period, at)) else 0 }

// No payment can be recorded that would take a rider over a cap.
pub type Meters {
  pub readonly tariff: read Tariff,
  totals: Totals,
  pub readonly paid: ProofOnly<List<Payment>>,
}
  claim every period: Day {
    every at, cap in listed_for(@tariff, period) {
      total_of(@totals, period, at) == spent(cap, period, @paid) <= cap.cents
    }
  }

pub fn Meters.new(tariff: Tariff) -> Meters {
  claim identical(result.tariff, tariff) and result.paid.is_empty()

  Meters { tariff, totals: Map(), paid: proof_only([]) }
}

// Returns as much of the fare as the caps allow, and the tightest cap if that's not all of it.
pub fn Meters.allowed(self, travel: Travel) -> (Cents, Cap?) {
  claim result.0 == capped_fare(@tariff, @paid, travel)
  claim if result.1 is some(cap) {
    period_of(cap, travel) is some(period)
      and listed_for(@tariff, period).has(cap)
      and spent(cap, period, @paid) + result.0 == cap.cents
  } else {
    result.0 == travel.fare
  }

  // Of two caps that are as tight, the one that's listed first is named.
  (in_day, in_week) = (@allowed_in(travel.day, travel), @allowed_in(travel.week, travel))
  ((allowed, at), period) = if in_day <= in_week {
    (in_day, travel.day)
  } else {
    (in_week, travel.week)
  }

  (allowed, if allowed < travel.fare { listed_for(@tariff, period)[at] } else { none })
}

// Returns what one period's caps allow, and if that's not the whole fare, the tightest one's
// position.
fn Meters.allowed_in(self, period: Day, travel: Travel) -> (Cents, Size) {
  spec listed = listed_for(@tariff, period)
  claim result.0 == capped_in(listed, period, @paid, travel)
  claim result.0 == travel.fare
    or (listed.get(result.1) is some(cap)
      and period_of(cap, travel) == period
      and spent(cap, period, @paid) + result.0 == cap.cents)

  var allowed = travel.fare, tightest = 0
  for at, cap in listed_for(@tariff, period) {
    if period_of(cap, travel) != period { continue }
    room = cap.cents - total_of(@totals, period, at)
    if room < allowed {
      allowed = room
      tightest = at
    }
  }

  (allowed, tightest)
}

// Returns what would be allowed for `next`, if the pending payments were made before it.
pub fn Meters.allowed_after(self, pending: [Pending], next: Travel) -> Cents {
  claim result == capped_fare(@tariff, @paid + as_paid(pending), next)

  min(@allowed_in_after(next.day, pending, next), @allowed_in_after(next.week, pending, next))
}

fn Meters.allowed_in_after(self, period: Day, pending: [Pending], next: Travel) -> Cents {
  spec paid = @paid + as_paid(pending)
  claim result == capped_in(listed_for(@tariff, period), period, paid, next)

  listed = listed_for(@tariff, period)
  var allowed = next.fare
  for at, cap in listed {
    invariant allowed == capped_in(listed[..at], period, paid, next)

    if period_of(cap, next) != period { continue }
    more = pending.sum(each => if period_of(cap, each.travel) == period { each.cents } else { 0 })
    allowed = min(allowed, cap.cents - total_of(@totals, period, at) - more)
  }

  allowed
}

pub fn Meters.record(edit self, travel: Travel, cents: Cents) {
  proved require cents <= capped_fare(@tariff, @paid, travel)

  claim identical(@tariff, old @tariff) and @paid == old @paid + [Payment { travel, cents }]

  record_in(edit @totals, listed_for(@tariff, travel.week), travel.week, travel, cents)
  if travel.day != travel.week {
    record_in(edit @totals, listed_for(@tariff, travel.day), travel.day, travel, cents)
  }

  @paid = proof_only(@paid + [Payment { travel, cents }])
}

fn record_in(edit totals: Totals, listed: [Cap], period: Day, travel: Travel, cents: Cents) {
  claim every other: Day, at: Size {
    counts = other == period and listed.get(at) is some(cap) and period_of(cap, travel) == period
    total_of(totals, other, at) == total_of(old totals, other, at) + if counts { cents } else { 0 }
  }

  for at, cap in listed {
    if period_of(cap, travel) == period { totals.get_or_insert((period, at), 0) += cents }
  }
}

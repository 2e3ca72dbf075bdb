// Keeps count of what a rider has paid toward each daily and weekly cap.
import ./calendar { Day }
import ./tariff { Cap, Cents, Zones }

// All that a cap asks about a journey or a trip.
pub data Travel { day: Day, week: Day, is_capped: Bool, zones: Zones, fare: Cents }

pub spec data Payment { travel: Travel, cents: Int }

// Returns the day or week in which the travel counts toward the cap, or none if it doesn't count.
pub fn period_of(cap: Cap, travel: Travel) -> Day? {
  if not travel.is_capped { return none }
  if cap.zones is some(zones) and not zones.contains(travel.zones) { return none }
  match cap.period {
    :daily => travel.day
    :weekly => travel.week
  }
}

pub spec fn spent(cap: Cap, period: Day, paid: [Payment]) -> Int {
  paid.sum(each => if period_of(cap, each.travel) == period { each.cents } else { 0 })
}

// The fare, or the least that one of its caps has left after these payments if that's lower.
pub spec fn capped_fare(caps: [Cap], paid: [Payment], travel: Travel) -> Int {
  claim result <= travel.fare
  claim every cap in caps {
    if period_of(cap, travel) is some(period) { spent(cap, period, paid) + result <= cap.cents }
  }

  cap = caps.last() else return travel.fare
  by_others = capped_fare(caps[..caps.size - 1], paid, travel)
  period = period_of(cap, travel) else return by_others
  min(by_others, cap.cents - spent(cap, period, paid))
}

// What a rider has paid toward one cap, for each day or week.
type Meter { cap: Cap, totals: Map<Day, Cents> }

fn Meter.total(self, period: Day) -> Cents { @totals.get(period) else 0 }

spec fn Meter.tracks(self, cap: Cap, paid: [Payment]) -> Bool {
  @cap == cap and every period: Day { @total(period) == spent(cap, period, paid) <= cap.cents }
}

fn Meter.record(edit self, travel: Travel, cents: Cents) {
  claim @cap == old @cap
  claim every period: Day {
    counts = period_of(@cap, travel) == period
    @total(period) == (old self).total(period) + if counts { cents } else { 0 }
  }

  period = period_of(@cap, travel) else return
  @totals[period] = @total(period) + cents
}

// No payment can be recorded that would take a rider over a cap.
pub type Meters {
  meters: List<Meter>,
  pub readonly caps: ProofOnly<List<Cap>>,
  pub readonly paid: ProofOnly<List<Payment>>,
}
  claim @meters.size == @caps.size
  claim every i in 0..@meters.size { @meters[i].tracks(@caps[i], @paid) }

pub fn Meters.new(caps: [Cap]) -> Meters {
  claim result.caps == caps and result.paid.is_empty()

  Meters {
    meters: caps.map(cap => Meter { cap, totals: Map() }),
    caps: proof_only(caps),
    paid: proof_only([]),
  }
}

// Returns as much of the fare as the caps allow, and the tightest cap if that's not all of it.
pub fn Meters.allowed(self, travel: Travel) -> (Cents, Cap?) {
  claim result.0 == capped_fare(@caps, @paid, travel)
  claim if result.1 is some(cap) {
    @caps.has(cap)
      and period_of(cap, travel) is some(period)
      and spent(cap, period, @paid) + result.0 == cap.cents
  } else {
    result.0 == travel.fare
  }

  var allowed = travel.fare
  var capped_by: Cap? = none
  for meter in @meters {
    period = period_of(meter.cap, travel) else continue
    room = meter.cap.cents - meter.total(period)
    if room < allowed {
      allowed = room
      capped_by = meter.cap
    }
  }

  (allowed, capped_by)
}

// Returns what would be allowed for `next`, if `cents` were paid for `first` before it.
pub fn Meters.allowed_after(self, first: Travel, cents: Cents, next: Travel) -> Cents {
  proved require cents <= capped_fare(@caps, @paid, first)

  claim result == capped_fare(@caps, @paid + [Payment { travel: first, cents }], next)

  var allowed = next.fare
  for i, meter in @meters {
    invariant allowed == capped_fare(@caps[..i], @paid + [Payment { travel: first, cents }], next)

    period = period_of(meter.cap, next) else continue
    pending = if period_of(meter.cap, first) == period { cents } else { 0 }
    allowed = min(allowed, meter.cap.cents - meter.total(period) - pending)
  }

  allowed
}

pub fn Meters.record(edit self, travel: Travel, cents: Cents) {
  proved require cents <= capped_fare(@caps, @paid, travel)

  claim @caps == old @caps and @paid == old @paid + [Payment { travel, cents }]

  for i in 0..@meters.size { @meters[i].record(travel, cents) }
  @paid = proof_only(@paid + [Payment { travel, cents }])
}

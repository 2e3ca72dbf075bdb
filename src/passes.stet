// A pass adds new taps to a rider's settled journeys, and charges the rebuilt ones within the
// limits that the deadlines set.
import ./accounts { SettledJourney, charged_for, taps_in, total }
import ./agreements { Agreement }
import ./carrying { carried_over }
import ./charges { Charge, lower_of }
import ./journeys { Journey }
import ./late_terms
import ./tariff { Cents, Tariff }
import ./terms { Rebuilt }
import ./trips { Tap, are_distinct }
import ./waivers { History }
import ./week_ends { LateTaps }

pub data Pass {
  past: History,
  timely: [Tap],
  first_timely: Moment?,  // when the first of those arrived
  stage: Stage,
  late: LateTaps,
  agreed_at_deadline: [Agreement],
  // What this run charges if every overdue tap is lost. No journey may cost more.
  without_overdue: [SettledJourney]?,
}

// A pass adds the timely taps alone, or the overdue ones too. Then no journey may cost more than it
// did with the timely ones alone.
pub type Stage = timely | overdue(taps: [Tap], after_timely: [SettledJourney])

fn Pass.new_overdue(self) -> [Tap] {
  match @stage {
    :timely => []
    :overdue(taps, _) => taps
  }
}

// A week is open if one of the run's timely taps arrived before its deadline. So a tap that's in
// time for its own week doesn't reopen an older one, and overdue taps open none.
pub fn is_open(tariff: Tariff, journey: Journey, first_timely: Moment?) -> Bool {
  first_timely is some(received) and not tariff.calendar.is_past_deadline(journey.start(), received)
}

// The journey's fare, but no more than its taps cost without the overdue ones, nor in a closed week
// than was settled for them.
spec fn Pass.most_for(self, tariff: Tariff, journey: Journey) -> Int {
  var most: Int = journey.fare
  if @without_overdue is some(without_overdue) {
    most = min(most, charged_for(without_overdue, journey.taps))
  }

  if @stage is :overdue(_, after_timely) {
    most = min(most, charged_for(after_timely, journey.taps))
  }

  if is_open(tariff, journey, @first_timely) {
    most
  } else {
    min(most, charged_for(@past.settled, journey.taps))
  }
}

// The same for all of the journeys together, where every week is closed if no tap is timely.
spec fn Pass.allows_total(self, cents: Int) -> Bool {
  (@without_overdue is not some(without_overdue) or cents <= total(without_overdue))
    and (@stage is not :overdue(_, after_timely) or cents <= total(after_timely))
    and (@first_timely is not none or cents <= total(@past.settled))
}

spec fn Pass.is_price_at_deadline(
  self,
  tariff: Tariff,
  rebuilt: [Journey],
  journey: Journey,
  cents: Int,
) -> Bool {
  week_ends.is_price_at_deadline(tariff, rebuilt, @late, @agreed_at_deadline, journey, cents)
}

// The journey is charged all that's due, up to that. Only its price at the deadline can hold it
// lower, or where just timely taps are added, an earlier waiver.
pub spec fn Pass.is_held(self, tariff: Tariff, after: [Charge], made: Charge) -> Bool {
  most = min(charges.due(made), @most_for(tariff, made.journey))
  (rebuilt, cents) = (charges.journeys_of(after), made.charged)
  cents == most
    or (cents < most
      and (@is_price_at_deadline(tariff, rebuilt, made.journey, cents)
        or (@stage is :timely
          and waivers.stays_lowered(tariff, @past, @late, rebuilt, made.journey, cents))))
}

pub fn Pass.charge(self, tariff: Tariff) -> List<Charge> {
  spec taps = taps_in(@past.settled) + @timely + @new_overdue()
  spec compared = taps_in(@past.without_overdue) + taps_in(@without_overdue else [])
  claim if trips.has_stops(tariff.rules, taps + compared) { succeeds }
  claim if succeeds { charges.follow_tariff(tariff, result) }
  claim if succeeds {
    every made in result {
      late_terms.allow_for(tariff, made.journey, made.terms, @late, @without_overdue)
    }
  }

  claim if succeeds { is_permutation(charges.taps_in(result), taps) }
  claim if succeeds { charges.keep_marks(@past.settled, result) }

  claim if succeeds { @allows_total(charges.total(result)) }
  claim if succeeds and are_distinct(taps) {
    every made in result { @is_held(tariff, result, made) }
  }

  new_taps = @timely + @new_overdue()
  rebuilt = late_terms.with_new_taps(tariff, @past.settled, new_taps, @late, @without_overdue)
  var limits = @deadline_limits(tariff, rebuilt)

  // The overdue stage is held to the timely one's charges, and so keeps the same waivers.
  if @stage is :timely and (not @late.overdue.is_empty() or not @past.stragglers.is_empty()) {
    held = waivers.limits_keeping_waivers(tariff, @past, @timely, @late, rebuilt, limits)
    limits = lower_of(limits, held)
  }

  after = charges.charge(tariff, rebuilt, limits)
  proof flat_map_same(after, made => made.journey.taps, rebuilt.journeys, journey => journey.taps)
  after
}

// Returns the most that each journey may be charged, so that no tap raises it after its deadline.
fn Pass.deadline_limits(self, tariff: Tariff, rebuilt: Rebuilt) -> List<Cents> {
  claim if trips.has_stops(tariff.rules, rebuilt.taps()) { succeeds }
  claim if succeeds { result.size == rebuilt.journeys.size }
  claim if succeeds { @allows_total(result.sum()) }
  claim if succeeds and are_distinct(rebuilt.taps()) {
    every i, journey in rebuilt.journeys {
      (cents, most) = (min(result[i], journey.fare), @most_for(tariff, journey))
      cents == most
        or (cents < most and @is_price_at_deadline(tariff, rebuilt.journeys, journey, cents))
    }
  }

  settled = carried_over(@past.settled, rebuilt.journeys)
  without_overdue = if @without_overdue is some(earlier) {
    carried_over(earlier, rebuilt.journeys)
  } else {
    charges.full_fares(rebuilt.journeys)
  }

  after_timely = match @stage {
    :timely => charges.full_fares(rebuilt.journeys)
    :overdue(_, earlier) => carried_over(earlier, rebuilt.journeys)
  }

  at_deadline = week_ends.straggler_limits(tariff, rebuilt, @late, @agreed_at_deadline)
  List.filled_by(rebuilt.journeys.size, i => {
    most = min(at_deadline[i], min(without_overdue[i], after_timely[i]))
    if is_open(tariff, rebuilt.journeys[i], @first_timely) { most } else { min(most, settled[i]) }
  })
}

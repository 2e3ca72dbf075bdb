// The fare office's rules: zones, fares, transfers, penalties and caps, and the dates on which they
// change.
part proofs/tariff

import json { Json }
import time { Date }
import ./calendar { Calendar, CalendarRules, Day }

pub type Cents = Int where 0 <= it

// An amount in a tariff. The limit keeps any sum of fares from overflowing.
pub type Price = Int where 0 <= it <= 1_000_000_000

pub type Seconds = Int where 0 <= it

pub type Zone = u16

// A range of zones, with both of its ends.
pub data Zones is Json { first: Zone, last: Zone }
  where first <= last, "the first zone is above the last"

pub fn Zones.only(zone: Zone) -> Zones { Zones { first: zone, last: zone } }

pub fn Zones.widened(self, other: Zones) -> Zones {
  Zones { first: min(@first, other.first), last: max(@last, other.last) }
}

pub fn Zones.contains(self, other: Zones) -> Bool { @first <= other.first and other.last <= @last }

pub fn Zones.count(self) -> Int { Int(@last) - Int(@first) + 1 }

pub type Period = daily | weekly

// The most that a rider pays in a period for the journeys that stay inside `zones`, or for all
// journeys if that's none.
pub data Cap is Json { period: Period, cents: Price, zones: Zones? }

pub data Transfers is Json {
  window_minutes: u32,  // from a journey's first tap on to its last
  max_count: u32,       // in one journey
  fee: Price,           // for each
}

// What a trip costs if its tap on or its tap off is missing.
pub data Penalty is Json { cents: Price, is_capped: Bool }

// New prices, from the start of a fare day. What's left out carries on from the day before.
pub data Change {
  from: Date,
  fares: List<Price>? = none,
  penalty: Penalty? = none,
  transfers: Transfers? = none,
  caps: List<Cap>? = none,
  stops: Map<Text, Zone> = Map(),  // just those that move
}

// A null could mean either no caps or the same ones, so it's refused.
Change is Json { null_is_none = false }

pub data Rules is Json {
  calendar: CalendarRules,
  stops: Map<Text, Zone>,
  fares: List<Price>,     // for travel in one zone, across two, and so on
  max_trip_minutes: u32,  // a later tap off doesn't end the trip
  repeat_seconds: u32,    // the same tap again within this time is a fumble, and not a new trip
  transfers: Transfers,
  penalty: Penalty,
  caps: List<Cap>,
  clock_slack_seconds: Seconds = 0,  // how far two readers' clocks may disagree at a transfer
  changes: List<Change> = [],        // in order of date
}

// The settings that a change can replace, as they stand on some day.
pub data Prices {
  from: Date?,  // the date of the latest change, if there has been one
  stops: Map<Text, Zone>,
  fares: List<Price>,
  transfers: Transfers,
  penalty: Penalty,
  caps: List<Cap>,
}

// The fare for travel across these zones, which have to lie between the stops.
pub fn Prices.fare(self, zones: Zones) -> Price { @fares[zones.count() - 1] }

fn Prices.fares_needed(self) -> Int {
  zones = @stops.values()
  (some(first), some(last)) = (zones.min(), zones.max()) else return 0
  Zones { first, last }.count()
}

fn Prices.after(self, change: Change) -> Prices fails ChangeFault {
  claim if succeeds { is_next(self, change, result) }

  if @from is some(earlier) and change.from.day_number() <= earlier.day_number() {
    fail ChangeFault.out_of_order
  }

  var stops = @stops
  for stop, zone in change.stops {
    invariant every other: Text {
      is_moved = change.stops.has(other) and not _rest.has(other)
      stops.get(other) == if is_moved { change.stops.get(other) } else { @stops.get(other) }
    }

    if not stops.has(stop) { fail ChangeFault.unknown_stop(stop) }
    stops[stop] = zone
  }

  next = Prices {
    from: change.from,
    stops,
    fares: change.fares else @fares,
    transfers: change.transfers else @transfers,
    penalty: change.penalty else @penalty,
    caps: change.caps else @caps,
  }

  needed = next.fares_needed()
  if next.fares.size < needed { fail ChangeFault.too_few_fares(needed) }
  next
}

pub type InvalidTariff =
  | unknown_time_zone(Text)
  | no_stops
  | too_few_fares(needed: Int)
  | bad_change(index: Size, from: Date, fault: ChangeFault)

pub type ChangeFault = out_of_order | unknown_stop(Text) | too_few_fares(needed: Int)

pub InvalidTariff is Shown {
  fn text(self) -> Text {
    match self {
      :unknown_time_zone(name) => "there's no time zone {json.quote(name)}"
      :no_stops => "there are no stops"
      :too_few_fares(needed) => ask_for_fares(needed)
      :bad_change(index, from, fault) => "changes[{index}], from {from}: {fault.explanation()}"
    }
  }
}

fn ChangeFault.explanation(self) -> Text {
  match self {
    :out_of_order => "its date has to be later than the one before it"
    :unknown_stop(stop) => "{json.quote(stop)} isn't in the main stops, where a new stop belongs"
    :too_few_fares(needed) => ask_for_fares(needed)
  }
}

fn ask_for_fares(needed: Int) -> Text {
  "there has to be a fare for each number of zones up to {needed}"
}

// Rules that have been checked, so that any journey between their stops has a fare on any day.
pub type Tariff {
  pub readonly rules: Rules,
  pub readonly calendar: Calendar,
  pub readonly widest_window: u32,  // for transfers on any day, in minutes
  schedule: List<Prices>,           // the main prices, and then those after each change
  change_days: List<Day>,
}
  claim @schedule.size == @change_days.size + 1
  claim every prices in @schedule {
    every stop, _ in @rules.stops { prices.stops.has(stop) }
  }

  claim is_schedule(@rules, @schedule, @change_days)

pub fn Tariff.new(take rules: Rules) -> Tariff fails InvalidTariff {
  claim if succeeds { identical(result.rules, old rules) }

  calendar =
    Calendar.of(rules.calendar) else fail InvalidTariff.unknown_time_zone(rules.calendar.time_zone)
  if rules.stops.is_empty() { fail InvalidTariff.no_stops }

  main = Prices {
    from: none,
    stops: rules.stops,
    fares: rules.fares,
    transfers: rules.transfers,
    penalty: rules.penalty,
    caps: rules.caps,
  }

  needed = main.fares_needed()
  if rules.fares.size < needed { fail InvalidTariff.too_few_fares(needed) }

  var schedule: List<Prices> = [main], widest_window = rules.transfers.window_minutes
  for i, change in rules.changes {
    invariant schedule.size == i + 1 and are_in_force(rules, [], 0, schedule[0])
    invariant every at in 0..i { is_next(schedule[at], rules.changes[at], schedule[at + 1]) }

    next = schedule[i].after(change) catch fault {
      fail InvalidTariff.bad_change(i, change.from, fault)
    }

    widest_window = max(widest_window, next.transfers.window_minutes)
    schedule.push(next)
  }

  change_days: List<Day> = rules.changes.map(change => change.from.day_number())
  Tariff { rules, calendar, widest_window, schedule, change_days }
}

fn Tariff.changes_by(self, day: Day) -> Size { @change_days.partition_point(first => first <= day) }

pub fn Tariff.prices_on(self, day: Day) -> read Prices { @schedule[@changes_by(day)] }

pub fn Tariff.prices_at(self, at: Moment) -> read Prices {
  // Finding the day takes longer than the rest.
  if @change_days.is_empty() { @schedule[0] } else { @prices_on(@calendar.day_of(at)) }
}

// Returns all of the prices that are in force on some day from `first` to `last`.
pub fn Tariff.prices_between(self, first: Day, last: Day) -> [Prices] {
  require first <= last

  @schedule[@changes_by(first)..@changes_by(last) + 1]
}

spec data Settings {
  from: Date?,
  fares: [Price],
  transfers: Transfers,
  penalty: Penalty,
  caps: [Cap],
}

// Each setting comes from the last change that gives it and has begun, or else from the main ones.
// This is the claims' own statement of that, so keep it apart from `Prices.after`.
spec fn settings_on(rules: Rules, changes: [Change], day: Day) -> Settings {
  last = changes.last() else return Settings {
    from: none,
    fares: rules.fares,
    transfers: rules.transfers,
    penalty: rules.penalty,
    caps: rules.caps,
  }

  var settings = settings_on(rules, changes[..changes.size - 1], day)
  if day < last.from.day_number() { return settings }

  settings.from = last.from
  if last.fares is some(fares) { settings.fares = fares }
  if last.transfers is some(transfers) { settings.transfers = transfers }
  if last.penalty is some(penalty) { settings.penalty = penalty }
  if last.caps is some(caps) { settings.caps = caps }
  settings
}

spec fn zone_on(rules: Rules, changes: [Change], day: Day, stop: Text) -> Zone? {
  last = changes.last() else return rules.stops.get(stop)
  if last.from.day_number() <= day and last.stops.has(stop) { return last.stops.get(stop) }
  zone_on(rules, changes[..changes.size - 1], day, stop)
}

spec fn are_in_force(rules: Rules, changes: [Change], day: Day, prices: Prices) -> Bool {
  settings = settings_on(rules, changes, day)
  (prices.from, prices.transfers, prices.penalty)
      == (settings.from, settings.transfers, settings.penalty)
    and prices.fares == settings.fares
    and prices.caps == settings.caps
    and every stop: Text { prices.stops.get(stop) == zone_on(rules, changes, day, stop) }
}

// A day's prices follow from the changes that have begun by then, and no later one affects them.
pub proof fn prices_follow_changes(tariff: Tariff, day: Day) {
  claim are_in_force(tariff.rules, tariff.rules.changes, day, tariff.prices_on(day))

  in_order(tariff.rules, tariff.schedule, tariff.change_days, tariff.change_days.size)
  in_force_after(tariff, day, tariff.rules.changes.size)
}

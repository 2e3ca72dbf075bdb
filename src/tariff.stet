// The fare office's rules: zones, fares, transfers, penalties and caps.
import json { Json }
import ./calendar { Calendar, CalendarRules }

pub type Cents = Int where 0 <= it

// An amount in a tariff. The limit keeps any sum of fares from overflowing.
pub type Price = Int where 0 <= it <= 1_000_000_000

pub type Seconds = Int where 0 <= it

pub type Zone = u16

// A range of zones, with both of its ends.
pub data Zones is Json { first: Zone, last: Zone }
  where first <= last, "the first zone is above the last"

pub fn Zones.only(zone: Zone) -> Zones { Zones { first: zone, last: zone } }

pub fn Zones.widened(self, other: Zones) -> Zones {
  Zones { first: min(@first, other.first), last: max(@last, other.last) }
}

pub fn Zones.contains(self, other: Zones) -> Bool { @first <= other.first and other.last <= @last }

pub fn Zones.count(self) -> Int { Int(@last) - Int(@first) + 1 }

pub type Period = daily | weekly

// The most that a rider pays in a period for the journeys that stay inside `zones`, or for all
// journeys if that's none.
pub data Cap is Json { period: Period, cents: Price, zones: Zones? }

pub data Transfers is Json {
  window_minutes: u32,  // from a journey's first tap on to its last
  max_count: u32,       // in one journey
  fee: Price,           // for each
}

// What a trip costs if its tap on or its tap off is missing.
pub data Penalty is Json { cents: Price, is_capped: Bool }

pub data Rules is Json {
  calendar: CalendarRules,
  stops: Map<Text, Zone>,
  fares: List<Price>,     // for travel in one zone, across two, and so on
  max_trip_minutes: u32,  // a later tap off doesn't end the trip
  repeat_seconds: u32,    // the same tap again within this time is a fumble, and not a new trip
  transfers: Transfers,
  penalty: Penalty,
  caps: List<Cap>,
  clock_slack_seconds: Seconds = 0,  // how far two readers' clocks may disagree at a transfer
}

pub type InvalidTariff = unknown_time_zone(Text) | no_stops | too_few_fares(needed: Int)

pub InvalidTariff is Shown {
  fn text(self) -> Text {
    match self {
      :unknown_time_zone(name) => "there's no time zone {json.quote(name)}"
      :no_stops => "there are no stops"
      :too_few_fares(needed) => "there has to be a fare for each number of zones up to {needed}"
    }
  }
}

// Rules that have been checked, so that any journey between their stops has a fare.
pub type Tariff { pub readonly rules: Rules, pub readonly calendar: Calendar }

pub fn Tariff.new(take rules: Rules) -> Tariff fails InvalidTariff {
  calendar =
    Calendar.of(rules.calendar) else fail InvalidTariff.unknown_time_zone(rules.calendar.time_zone)
  zones = rules.stops.values()
  (some(first), some(last)) = (zones.min(), zones.max()) else fail InvalidTariff.no_stops
  needed = Zones { first, last }.count()
  if rules.fares.size < needed { fail InvalidTariff.too_few_fares(needed) }

  Tariff { rules, calendar }
}

// The fare for travel across these zones, which have to lie between the tariff's stops.
pub fn Tariff.fare(self, zones: Zones) -> Price { @rules.fares[zones.count() - 1] }

// The sample tariff, and shorthand for taps and accounts. cases.tests has that for whole runs.
import time
import ./accounts { Account, SettledJourney, Upload }
import ./calendar { CalendarRules }
import ./tariff { Cap, Penalty, Rules, Tariff, Transfers, Zones }
import ./trips { Kind, Tap }

// Stops a and b are in zone 1, c is in zone 2 and d is in zone 3.
pub fn sample_rules() -> Rules {
  Rules {
    calendar: CalendarRules {
      time_zone: "UTC",
      day_starts: time.TimeOfDay { hour: 4, minute: 0, second: 0, ms: 0 },
      week_starts: :monday,
      collection_days: 3,
    },
    stops: Map.of_pairs([("a", 1), ("b", 1), ("c", 2), ("d", 3)]),
    fares: [200, 300, 450],
    max_trip_minutes: 90,
    repeat_seconds: 60,
    transfers: Transfers { window_minutes: 60, max_count: 2, fee: 25 },
    penalty: Penalty { cents: 500, is_capped: false },
    caps: [
      Cap { period: :daily, cents: 550, zones: Zones.only(1) },
      Cap { period: :daily, cents: 1000, zones: none },
      Cap { period: :weekly, cents: 1500, zones: none },
    ],
  }
}

pub fn sample_tariff(rules: Rules = sample_rules()) -> Tariff {
  Tariff(rules) catch e { panic("a test's tariff is invalid: {e}") }
}

pub fn in_january(day: Int) -> time.Date { time.Date.of(2027, 1, day) else panic("not a date") }

// Reads a time such as "4 08:30", which is on Monday 4 January 2027.
pub fn january(day_and_time: Str) -> Moment {
  (day, some(clock)) = day_and_time.cut(' ') else panic("expected a day and a time")
  date = in_january(day.to_int() else panic("not a day"))
  date.at(time.TimeOfDay.parse(clock) else panic("not a time"))
}

pub fn on(at: Str, stop: Str = "a", vehicle: Str = "bus") -> Tap {
  Tap { at: january(at), kind: :on, stop, vehicle }
}

pub fn off(at: Str, stop: Str = "b", vehicle: Str = "bus") -> Tap {
  Tap { at: january(at), kind: :off, stop, vehicle }
}

// The two taps of a ten-minute trip.
pub fn ride(at: Str, from: Str = "a", to: Str = "b") -> List<Tap> {
  [on(at, from), Tap { ..off(at, to), at: january(at) + 10m }]
}

// A trip in zone 1 at each of these times.
pub fn rides(times: [Str]) -> List<Tap> { times.flat_map(at => ride(at)) }

pub fn settled(journeys: [(List<Tap>, Int)], rider: Str = "ann") -> Account {
  Account { rider, journeys: journeys.map(((taps, charged)) => SettledJourney { taps, charged }) }
}

// The deadline for the week of 4 January is 14 January at 04:00.
pub const in_time = "13 12:00"
pub const overdue = "14 12:00"

pub fn uploaded(taps: [Tap], received: Str = in_time, rider: Str = "ann") -> List<Upload> {
  taps.map(tap => Upload { rider, tap, received: january(received) })
}

// Fare days, fare weeks and collection deadlines, by the operator's local clock.
import json { Json }
import time
import tzdata
import zone

const day_ms = 86_400_000

pub type Weekday = monday | tuesday | wednesday | thursday | friday | saturday | sunday

// The part of a tariff that says when days and weeks begin.
pub data CalendarRules is Json {
  time_zone: Text,             // an IANA name, such as Europe/London
  day_starts: time.TimeOfDay,  // an earlier tap belongs to the day before
  week_starts: Weekday,
  collection_days: u32,  // how long after a week ends its charges may still rise
}

// A fare day, counted from 1 January 1970.
pub type Day = Int

pub type Calendar { rules: CalendarRules, zone: zone.Zone }

// Returns none if there's no such time zone.
pub fn Calendar.of(rules: CalendarRules) -> Calendar? {
  Calendar { rules, zone: try tzdata.load(rules.time_zone) }
}

// This goes by the clock on the wall, so a fare day has 23 or 25 hours when the clocks change.
// A day that has begun goes on, even if the clocks are then put back to before its start.
pub fn Calendar.day_of(self, at: Moment) -> Day {
  shown = @day_shown(at)
  change = @zone.previous_change(at + 1ms) else return shown  // It sees only milliseconds.
  max(shown, @day_shown(change - 1us))
}

fn Calendar.day_shown(self, at: Moment) -> Day {
  wall_ms = at.ms() + @zone.offset_at(at).seconds * 1000
  (wall_ms - @rules.day_starts.ms_since_midnight()).floor_div(day_ms)
}

// Returns the first day of the fare week.
pub fn Calendar.week_of(self, at: Moment) -> Day { @week_with(@day_of(at)) }

pub fn Calendar.week_with(self, day: Day) -> Day {
  weekday = day + Int(Weekday.thursday)  // Day 0 was a Thursday.
  day - (weekday - Int(@rules.week_starts)).floor_mod(7)
}

// Says whether news of travel at `traveled` is too late to raise its charge.
pub fn Calendar.is_past_deadline(self, traveled: Moment, received: Moment) -> Bool {
  @is_closed(@day_of(traveled), received)
}

pub fn Calendar.is_closed(self, day: Day, received: Moment) -> Bool {
  @day_of(received) >= @week_with(day) + 7 + Int(@rules.collection_days)
}

// Formats an instant as the operator's clocks showed it, by a strftime pattern.
pub fn Calendar.format(self, pattern: Str, at: Moment) -> Text { @zone.format(pattern, at) }

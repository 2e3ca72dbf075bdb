fn at(text: Str) -> Moment { time.parse(text) else panic("not a time") }

fn day(text: Str) -> Day {
  (time.Date.parse(text) else panic("not a date")).day_number()
}

fn rules_in(time_zone: Str) -> CalendarRules {
  day_starts = time.TimeOfDay { hour: 4, minute: 30, second: 0, ms: 0 }
  CalendarRules { time_zone, day_starts, week_starts: :monday, collection_days: 3 }
}

fn calendar(rules: CalendarRules = rules_in("Europe/London")) -> Calendar {
  Calendar.of(rules) else panic("not a time zone")
}

test "a night bus belongs to the day before" {
  expect calendar().day_of(at("2027-01-05T04:29:59Z")) == day("2027-01-04")
  expect calendar().day_of(at("2027-01-05T04:30:00Z")) == day("2027-01-05")
}

test "days follow the local clock when it changes" {
  expect calendar().day_of(at("2027-03-28T03:29:59Z")) == day("2027-03-27")
  expect calendar().day_of(at("2027-03-28T03:30:00Z")) == day("2027-03-28")
  expect calendar().day_of(at("2027-10-31T04:29:59Z")) == day("2027-10-30")
  expect calendar().day_of(at("2027-10-31T04:30:00Z")) == day("2027-10-31")
}

test "across any change of the clocks, the fare day is the latest that they've shown" (
  half_hours: u8,
) {
  // These change by 30 minutes, by 2 hours, at midnight, just after it, and by a whole day.
  name = each(
    "Europe/Berlin",
    "Australia/Lord_Howe",
    "Antarctica/Troll",
    "America/Santiago",
    "America/St_Johns",
    "Pacific/Apia",
  )
  clocks = tzdata.load(name) else panic("not a time zone")
  day_starts = time.time_of_day(at("2027-01-01T00:00:00Z") + 30m * Int(half_hours))
  fare_days = calendar(CalendarRules { ..rules_in(name), day_starts })
  var change = at("2010-01-01T00:00:00Z")
  for _ in 0..6 {
    change = clocks.next_change(change) else panic("the clocks don't change")
    var latest = 0
    for step in -20..20 {
      for moment in [change + 10m * step - 1us, change + 10m * step] {
        wall = clocks.to_local(moment)
        latest = max(latest, wall.date.day_number() - if wall.time < day_starts { 1 } else { 0 })
        expect fare_days.day_of(moment) == latest
      }
    }
  }
}

test "a week is the seven days from the tariff's first weekday" (days: i16, week_starts: Weekday) {
  noon = at("1970-01-01T12:00:00Z") + 24h * Int(days)
  week = calendar(CalendarRules { ..rules_in("UTC"), week_starts }).week_of(noon)
  expect week <= Int(days) < week + 7
  first = time.Date.from_day_number(week)
  expect first.weekday() == Int(week_starts) + 1
}

test "a whole week shares one deadline" {
  traveled = at(each("2027-01-04T04:30:00Z", "2027-01-11T04:29:59Z"))
  expect not calendar().is_past_deadline(traveled, at("2027-01-14T04:29:59Z"))
  expect calendar().is_past_deadline(traveled, at("2027-01-14T04:30:00Z"))
}

test "a deadline that has passed stays passed when the clocks go back" {
  day_starts = time.TimeOfDay { hour: 1, minute: 30, second: 0, ms: 0 }
  london = calendar(CalendarRules { ..rules_in("Europe/London"), day_starts, collection_days: 6 })
  traveled = at("2027-10-20T08:00:00Z")
  expect not london.is_past_deadline(traveled, at("2027-10-31T01:29:59+01:00"))
  expect london.is_past_deadline(traveled, at("2027-10-31T01:30:00+01:00"))
  expect london.is_past_deadline(traveled, at("2027-10-31T01:10:00+00:00"))
}

test "the first and last years have weeks and deadlines" {
  first = at("0000-01-01T00:00:00Z")
  last = at("9999-12-31T23:59:59Z")
  expect calendar().is_past_deadline(first, last)
  expect not calendar().is_past_deadline(last, last)
}

expect Calendar.of(rules_in("Europe/Atlantis")) is none

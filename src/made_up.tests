// Makes up tariffs and travel for the drawn tests.
import random { Rng }
import time
import ./calendar { CalendarRules, Weekday }
import ../fares { Kind, Rules, SettledJourney, Tap, Upload }
import ./helpers { january, sample_rules }
import ./tariff { Cap, Change, Penalty, Price, Transfers, Zone, Zones }

// A time zone's offsets on each side of one change of its clocks. They're written out so that the
// model doesn't share the library's time zone data.
pub data Place { time_zone: Text, change: Moment, before: Duration, after: Duration }

pub data City { rules: Rules, place: Place }

fn place(time_zone: Str, change: Str, before: Duration, after: Duration) -> Place {
  Place { time_zone, change: time.parse(change) else panic("not a time"), before, after }
}

fn places() -> List<Place> {
  [
    place("Europe/London", "2027-03-28T01:00:00Z", 0m, 60m),
    place("Europe/London", "2027-10-31T01:00:00Z", 60m, 0m),
    place("America/New_York", "2027-03-14T07:00:00Z", -5h, -4h),
    place("America/New_York", "2027-11-07T06:00:00Z", -4h, -5h),
    place("Australia/Lord_Howe", "2027-04-03T15:00:00Z", 11h, 630m),
    place("Asia/Kathmandu", "1969-12-31T12:00:00Z", 330m, 330m),
  ]
}

pub fn pick<T: Copy>(edit rng: Rng, choices: [T]) -> T { choices[rng.below(choices.size)] }

// Half of the cities change their prices, on or just after the days that their riders travel.
pub fn city(edit rng: Rng) -> City {
  var town = steady_city(edit rng)
  if rng.below(2) == 0 { return town }

  first_day = change_date(town)
  for day in Set.of(busy_days(town).flat_map(day => [day, day + 1])).keys().sorted() {
    from = first_day.plus_days(day) else panic("no such day")
    if rng.below(2) == 0 { town.rules.changes.push(change(edit rng, town.rules, from)) }
  }

  town
}

pub fn change(edit rng: Rng, rules: Rules, from: time.Date) -> Change {
  var made = Change { from }
  if rng.below(2) == 0 { made.fares = fares(edit rng) }
  if rng.below(2) == 0 { made.penalty = penalty(edit rng) }
  if rng.below(2) == 0 { made.caps = caps(edit rng, rules.stops["a"]) }
  if rng.below(2) == 0 { made.transfers = transfers(edit rng) }
  for stop, _ in rules.stops {
    if rng.below(5) == 0 { made.stops[stop] = pick(edit rng, rules.stops.values()) }
  }

  made
}

// One city in four has the sample tariff. In the others, caps may overlap in any way, a wider
// journey may have a lower fare, and a fare day may start in the hour that the clocks repeat.
fn steady_city(edit rng: Rng) -> City {
  if rng.below(4) == 0 {
    usual = Penalty { cents: 500, is_capped: rng.below(2) == 0 }
    return City {
      rules: Rules {
        ..sample_rules(),
        penalty: usual,
        clock_slack_seconds: pick(edit rng, [0, 120]),
      },
      place: Place { time_zone: "UTC", change: january("10 12:00"), before: 0m, after: 0m },
    }
  }

  local = pick(edit rng, places())
  day_starts = pick(edit rng, ["00:00", "01:30", "04:00", "04:30", "23:00"])
  rules = Rules {
    calendar: CalendarRules {
      time_zone: local.time_zone,
      day_starts: time.TimeOfDay.parse(day_starts) else panic("not a time"),
      week_starts: pick(edit rng, Weekday.all),
      collection_days: pick(edit rng, [0, 1, 3, 9]),
    },
    stops: Map.of_pairs([("a", 4), ("b", 4), ("c", 5), ("d", 6)]),
    fares: fares(edit rng),
    max_trip_minutes: pick(edit rng, [10, 30, 90, 90]),
    repeat_seconds: pick(edit rng, [0, 20, 60, 300]),
    transfers: transfers(edit rng),
    penalty: penalty(edit rng),
    caps: caps(edit rng, 4),
    clock_slack_seconds: pick(edit rng, [0, 10, 120, 120, 1800]),
  }

  City { rules, place: local }
}

fn fares(edit rng: Rng) -> List<Price> {
  [
    pick(edit rng, [0, 150, 200, 200]),
    pick(edit rng, [100, 200, 300, 300]),
    pick(edit rng, [300, 450, 900]),
  ]
}

fn transfers(edit rng: Rng) -> Transfers {
  Transfers {
    window_minutes: pick(edit rng, [0, 30, 60, 180]),
    max_count: pick(edit rng, [0, 1, 2, 9]),
    fee: pick(edit rng, [0, 25, 250]),
  }
}

fn penalty(edit rng: Rng) -> Penalty {
  Penalty { cents: pick(edit rng, [0, 120, 500]), is_capped: rng.below(2) == 0 }
}

fn caps(edit rng: Rng, lowest: Zone) -> List<Cap> {
  var made = List<Cap>()
  for _ in 0..rng.below(5) { made.push(cap(edit rng, lowest)) }
  made
}

fn cap(edit rng: Rng, lowest: Zone) -> Cap {
  (first, last) = pick(edit rng, [(0, 0), (0, 0), (0, 1), (1, 2), (2, 2)])
  zones = Zones { first: lowest + u16(first), last: lowest + u16(last) }
  Cap {
    period: if rng.below(2) == 0 { :daily } else { :weekly },
    cents: pick(edit rng, [0, 201, 350, 550, 900, 1500]),
    zones: if rng.below(3) == 0 { none } else { zones },
  }
}

// The days of travel, counted from the one when the clocks change.
fn busy_days(town: City) -> List<Int> {
  first = week_start(town)
  Set.of([0, first - 6, first - 1, first, first + 1]).keys()
}

fn week_start(town: City) -> Int {
  Int(town.rules.calendar.week_starts) + 1 - change_date(town).weekday()
}

fn change_date(town: City) -> time.Date { time.date(town.place.change + town.place.before) }

// When the fare day would start, if the clocks didn't change.
fn start_of(town: City, day: Int) -> Moment {
  change_date(town).at(town.rules.calendar.day_starts) - town.place.before + 24h * day
}

// Busy hours around the start of a fare day, of a fare week and of the day when the clocks change,
// with some taps lost, fumbled or stamped early. Half of the riders meet readers whose clocks are
// so coarse that many taps are at the same instant.
pub fn taps(edit rng: Rng, town: City) -> List<Tap> {
  tick = pick(edit rng, [1ms, 1ms, 10m, 30m])
  var made = Set<Tap>()
  for day in busy_days(town) {
    var at = start_of(town, day) - 1h
    for _ in 0..rng.below(7) {
      vehicle = pick(edit rng, ["bus", "tram"])
      for is_on in [true, false] {
        at += if is_on and rng.below(5) == 0 {
          pick(edit rng, [0s, -10s, -1m, -2m, -5m])
        } else {
          pick(edit rng, [1m, 5m, 10m, 10m, 20m, 30m, 90m])
        }

        stop = pick(edit rng, ["a", "a", "b", "b", "c", "d"])
        tap = Tap { at: rounded(at, tick), kind: if is_on { :on } else { :off }, stop, vehicle }
        if rng.below(12) > 0 { made.add(tap) }
        if rng.below(12) == 0 { made.add(Tap { ..tap, at: rounded(at + 20s, tick) }) }
      }
    }
  }

  var shuffled = made.keys()
  rng.shuffle(edit shuffled)
  shuffled
}

fn rounded(at: Moment, tick: Duration) -> Moment {
  Moment.from_ms(at.ms().floor_div(tick.ms()) * tick.ms())
}

pub fn uploads(edit rng: Rng, made: [Tap]) -> List<Upload> {
  made.map(tap => {
    delay = 24h * pick(edit rng, [0, 0, 0, 0, 1, 3, 6, 12])
    Upload { rider: "ann", tap, received: tap.at + delay }
  })
}

// A few runs' uploads, of trips that mostly make transfers. A trip's taps mostly come together, so
// many whole trips are late.
pub fn runs(edit rng: Rng, town: City) -> List<List<Upload>> {
  delays = [0h, 0h, 0h, 24h * 5, 24h * 30]
  var made = List.filled(1 + rng.below(5), List<Upload>())
  for day in busy_days(town) {
    var at = start_of(town, day) - 50m
    for _ in 0..rng.below(6) {
      vehicle = pick(edit rng, ["bus", "tram"])
      var run = rng.below(made.size), delay = pick(edit rng, delays)
      for kind in Kind.all {
        at += pick(edit rng, [6m, 10m, 10m, 20m])
        tap = Tap { at, kind, stop: pick(edit rng, ["a", "a", "b", "b", "c", "d"]), vehicle }
        if rng.below(3) == 0 {
          (run, delay) = (rng.below(made.size), pick(edit rng, delays))
        }

        if rng.below(12) > 0 {
          made[run].push(Upload { rider: "ann", tap, received: at + delay })
        }
      }
    }
  }

  made
}

// Journeys that something other than the library has settled, which may be divided and charged in
// any way.
pub fn settled_anyhow(edit rng: Rng, made: [Tap]) -> List<SettledJourney> {
  var journeys = List<SettledJourney>()
  for tap in made.sorted_by(tap => tap.at) {
    if edit journeys.last() is some(journey)
        and rng.below(3) < if tap.kind is :off { 2 } else { 1 } {
      journey.taps.push(tap)
    } else {
      journeys.push(SettledJourney { taps: [tap], charged: pick(edit rng, [0, 0, 100, 200, 900]) })
    }
  }

  journeys
}

// The office agrees some of the journeys, at their charge or less.
pub fn appeals(edit rng: Rng, edit journeys: [SettledJourney]) {
  for edit journey in journeys {
    if rng.below(4) > 0 { continue }
    journey.charged = pick(edit rng, [0, journey.charged / 2, journey.charged])
    journey.agreed = true
  }
}

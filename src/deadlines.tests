// Trips that are known only from overdue taps, on the example tariff.
import ../fares { Tap, Tariff, Upload }
import ./cases {
  agree, amounts, bus, lone_tap, next_day, night_ride, night_tram, outcome, run, straggling_tram,
  tariff_file, to_airport, tram,
}
import ./formats
import ./helpers { off, on, settled, uploaded }

fn capped_penalties() -> Tariff {
  formats.read_tariff(tariff_file.replace(`"is_capped": false`, `"is_capped": true`))
}

// These finish the lone tap's ride on the 4th, and take it on to the airport.
fn overdue_transfer() -> List<Upload> {
  uploaded([off("4 08:10", "Station")] + tram("4 08:20", "Airport"), "20 12:00")
}

test "an overdue transfer isn't charged for when a timely tap makes room under a cap" {
  account = settled([([on("4 06:00", "Market")], 500), (lone_tap(4), 50)])
  first = run(account, overdue_transfer(), capped_penalties())
  expect first.adjustment == 0

  tap_off = uploaded([off("4 06:10", "Station")], "6 12:00")
  second = run(first.account(), tap_off, capped_penalties())
  expect second.adjustment == -150 and amounts(second) == [(200, 0, 0), (200, 0, 275)]
}

test "an overdue ride isn't charged for in place of a trip that it splits off" {
  account = settled([(bus("4 08:30") + tram("4 09:20", "Airport"), 475)])
  expect outcome(run(account, uploaded(bus("4 08:00", "Airport"), "20 12:00"))) == (-275, [200, 0])
}

test "a ride that came in time is charged, though it would be a transfer but for an overdue trip" {
  night = uploaded(bus("11 03:25") + tram("11 03:55", "Market"), "16 12:00")
  last = uploaded(bus("11 04:40"), "16 12:00")
  made = each(run(settled([]), night + last), run(run(settled([]), night).account(), last))
  expect outcome(made) == (200, [0, 200])
  expect outcome(run(made.account(), uploaded(lone_tap(5), "18 12:00"))) == (0, [0, 0, 200])
}

test "a waived transfer fills no cap in its own week" {
  week = settled([(lone_tap(4), 500), (to_airport([5]), 450), (to_airport([6]), 450)])
  expect outcome(run(week, overdue_transfer())) == (-300, [200, 450, 450])
}

fn full_week() -> List<(List<Tap>, Int)> {
  [(to_airport([12]), 450), (to_airport([13]), 450), (to_airport([14]), 300)]
}

test "a waived transfer fills no cap in the next week, whether it's overdue or a straggler" {
  account = settled([(night_ride(), 200)] + full_week())
  late = uploaded(night_tram(), each("25 12:00", "16 12:00"))
  expect outcome(run(account, late)) == (0, [200, 450, 450, 300])

  timely = uploaded(night_tram(), "13 12:00")
  expect outcome(run(account, timely)) == (-175, [475, 450, 300, 0])
}

test "a waived transfer fills no cap in the next week's price at the deadline" {
  var account = settled([(night_ride(), 200)] + full_week()[..2] + [(bus("18 03:40"), 200)])
  account = run(account, straggling_tram()).account()
  late = uploaded(night_tram(18), "23 12:00")
  expect outcome(run(account, late)) == (0, [200, 450, 450, 200])
}

test "a wholly waived journey fills no cap, but the rides that its timely trip capped stay so" {
  night = night_ride() + night_tram()
  expect outcome(run(settled(full_week()), uploaded(night, "25 12:00"))) == (0, [0, 450, 450, 300])

  // This tram is in time, and fills the cap by itself. The overdue ride can't raise the others
  // again.
  expect outcome(run(settled(full_week()), uploaded(night, "16 12:00"))).1 == [0, 450, 300, 0]
}

test "a waived transfer fills no cap if an earlier one's saving paid for the ride that it joins" {
  week = [
    (bus("4 08:00") + bus("4 08:20") + bus("4 08:40"), 250),
    (to_airport([5]), 450),
    (bus("6 08:00"), 200),
  ]
  account = settled(week + [(night_ride(), 200)] + full_week())
  late = uploaded(night_tram(), each("25 12:00", "16 12:00"))
  expect run(account, late).adjustment == 0
}

test "a waived ride fills no cap by drawing a journey and its saving into the week before" {
  account = settled([
    (bus("11 04:10") + bus("11 04:30"), 225),
    (to_airport([12]), 450),
    (to_airport([13]), 450),
  ])
  expect outcome(run(account, uploaded(night_ride(), "25 12:00"))) == (0, [225, 450, 450])
}

test "a waived transfer fills no cap once the office has agreed its journey's charge" {
  week = settled([(bus("4 08:00"), 200), (to_airport([5]), 450), (to_airport([6]), 450)])
  joined = run(week, overdue_transfer()).account()
  expect outcome(run(agree(joined, 0, 0), next_day(to_airport([7])))) == (100, [0, 450, 450, 100])

  late = uploaded(night_tram(), each("25 12:00", "16 12:00"))
  night = run(settled([(night_ride(), 200)] + full_week()), late).account()
  expect run(agree(night, 0, 0), next_day(bus("15 08:00"))).adjustment == 0
}

test "a straggling transfer that was paid for still counts once it's forgiven" {
  late = uploaded([off("11 04:05", "Station")] + night_tram(), "16 12:00")
  made = run(settled([([on("11 03:40", "Market")], 500)] + full_week()), late)
  expect outcome(made).1 == [475, 450, 300, 0]
  expect run(agree(made.account(), 0, 0), next_day(bus("15 08:00"))).adjustment == 0
}

test "agreeing a second half that's free doesn't make its waived fare count" {
  week =
    settled([(bus("4 08:30", "Airport") + tram("4 09:20", "Airport"), 475), (to_airport([5]), 450)])
  split = run(week, uploaded(bus("4 08:00"), "20 12:00"))
  expect outcome(split).1 == [450, 0, 450]
  expect run(agree(split.account(), 1, 0), next_day(bus("12 08:00"))).adjustment == 200
}

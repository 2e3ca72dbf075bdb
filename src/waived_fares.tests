// A waived fare counts toward no cap, whether an overdue tap or a straggler brought it.
import ../fares { Tap }
import ./cases {
  after_run, agree, bus, itemized, lone_tap, next_day, night_ride, night_tram, outcome,
  overdue_transfer, run, run_on_sample, straggling_tram, to_airport, tram,
}
import ./helpers { off, on, overdue, ride, settled, uploaded }

test "a waived transfer fills no cap in its own week" {
  week = settled([(lone_tap(4), 500), (to_airport([5]), 450), (to_airport([6]), 450)])
  expect outcome(run(week, overdue_transfer())) == (-300, [200, 450, 450])
}

fn full_week() -> List<(List<Tap>, Int)> {
  [(to_airport([12]), 450), (to_airport([13]), 450), (to_airport([14]), 300)]
}

test "a waived transfer fills no cap in the next week, whether it's overdue or a straggler" {
  account = settled([(night_ride(), 200)] + full_week())
  late = uploaded(night_tram(), each("25 12:00", "16 12:00"))
  expect outcome(run(account, late)) == (0, [200, 450, 450, 300])

  timely = uploaded(night_tram(), "13 12:00")
  expect outcome(run(account, timely)) == (-175, [475, 450, 300, 0])
}

test "a waived transfer fills no cap in the next week's price at the deadline" {
  var account = settled([(night_ride(), 200)] + full_week()[..2] + [(bus("18 03:40"), 200)])
  account = run(account, straggling_tram()).account()
  late = uploaded(night_tram(18), "23 12:00")
  expect outcome(run(account, late)) == (0, [200, 450, 450, 200])
}

test "a wholly waived journey fills no cap, but the rides that its timely trip capped stay so" {
  night = night_ride() + night_tram()
  expect outcome(run(settled(full_week()), uploaded(night, "25 12:00"))) == (0, [0, 450, 450, 300])

  // This tram is in time, and fills the cap by itself. The overdue ride can't raise the others
  // again.
  expect outcome(run(settled(full_week()), uploaded(night, "16 12:00"))).1 == [0, 450, 300, 0]
}

test "a waived transfer fills no cap if an earlier one's saving paid for the ride that it joins" {
  week = [
    (bus("4 08:00") + bus("4 08:20") + bus("4 08:40"), 250),
    (to_airport([5]), 450),
    (bus("6 08:00"), 200),
  ]
  account = settled(week + [(night_ride(), 200)] + full_week())
  late = uploaded(night_tram(), each("25 12:00", "16 12:00"))
  expect run(account, late).adjustment == 0
}

test "a waived ride fills no cap by drawing a journey and its saving into the week before" {
  account = settled([
    (bus("11 04:10") + bus("11 04:30"), 225),
    (to_airport([12]), 450),
    (to_airport([13]), 450),
  ])
  expect outcome(run(account, uploaded(night_ride(), "25 12:00"))) == (0, [225, 450, 450])
}

test "a waived transfer fills no cap once the office has agreed its journey's charge" {
  week = settled([(bus("4 08:00"), 200), (to_airport([5]), 450), (to_airport([6]), 450)])
  joined = run(week, overdue_transfer()).account()
  expect outcome(run(agree(joined, 0, 0), next_day(to_airport([7])))) == (100, [0, 450, 450, 100])

  late = uploaded(night_tram(), each("25 12:00", "16 12:00"))
  night = run(settled([(night_ride(), 200)] + full_week()), late).account()
  expect run(agree(night, 0, 0), next_day(bus("15 08:00"))).adjustment == 0
}

test "a straggling transfer that was paid for still counts once it's forgiven" {
  late = uploaded([off("11 04:05", "Station")] + night_tram(), "16 12:00")
  made = run(settled([([on("11 03:40", "Market")], 500)] + full_week()), late)
  expect outcome(made).1 == [475, 450, 300, 0]
  expect run(agree(made.account(), 0, 0), next_day(bus("15 08:00"))).adjustment == 0
}

test "agreeing a second half that's free doesn't make its waived fare count" {
  week =
    settled([(bus("4 08:30", "Airport") + tram("4 09:20", "Airport"), 475), (to_airport([5]), 450)])
  split = run(week, uploaded(bus("4 08:00"), "20 12:00"))
  expect outcome(split).1 == [450, 0, 450]
  expect run(agree(split.account(), 1, 0), next_day(bus("12 08:00"))).adjustment == 200
}

// Monday's ride stays at 2.00, though it's now known to have gone to the airport.
test "a fare that stays waived doesn't fill a cap against a timely transfer" {
  var kept = settled([
    ([on("4 08:00", "Market")], 500),
    (ride("5 08:00", "Market", "Airport"), 450),
    ([on("6 08:00", "Market")], 500),
  ])
  kept = after_run(kept, uploaded([off("4 08:10", "Station"), off("6 08:10", "Station")], overdue))
  kept = after_run(kept, uploaded([off("4 08:05", "Airport")], overdue))
  late = uploaded(ride("6 08:20", "Station", "Hospital"))
  expect itemized(run(kept, late)) == (125, [(0, 200, 250), (0, 0, 500), (0, 450, 0), (1, 325, 0)])
}

test "waived overdue fares fill no cap in the price at the deadline" {
  dear = ["4 08:00", "5 08:00", "6 08:00", "7 08:00"].flat_map(at => ride(at, "a", "d"))
  account = run_on_sample(settled([(ride("11 03:40"), 200)]), uploaded(dear, overdue)).account()
  transfer = uploaded(ride("11 04:10", "a", "d"), "16 12:00")
  expect outcome(run_on_sample(account, transfer)) == (0, [0, 0, 0, 0, 200])
}

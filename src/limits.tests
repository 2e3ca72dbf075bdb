// The limits that README.md gives. If one of these stops holding, take it out there too.
import ../fares { Refusal, Tap }
import ./cases {
  after_run, agree, agreed_at, amounts, bus, lone_tap, next_day, night_ride, night_tram, outcome,
  run, run_on_sample, straggling_tram, to_airport, tram,
}
import ./helpers { off, on, overdue, ride, settled, uploaded }

test "an agreed journey with late taps across a week's end can be waived further" {
  var account = run(settled([]), uploaded(tram("11 04:20"), "12 12:00")).account()
  account = run(account, uploaded([off("11 04:05", "Station")], "16 12:00")).account()
  account = run(account, uploaded([on("11 03:40", "Market")], "20 12:00")).account()
  expect amounts(run(agree(account, 0, 100), next_day(bus("25 08:00"))))[0] == (0, 225, 100)
}

test "even a repeat of a tap ends an agreement" {
  expect run(agreed_at(lone_tap(4), 0), next_day([on("4 08:00:05", "Market")])).adjustment == 500
}

test "a tap on between a tap off and its repeat costs three penalties" {
  tram = [on("4 08:10:20", "Station", "tram"), off("4 08:20", "Hospital", "tram")]
  expect run(settled([]), next_day(bus("4 08:00") + tram)).adjustment == 325

  repeat = off("4 08:10:30", "Station")
  expect run(settled([]), next_day(bus("4 08:00") + tram + [repeat])).adjustment == 1700
}

test "names are compared exactly, spaces included" {
  again = bus("4 08:00").map(tap => Tap { ..tap, vehicle: "bus " })
  expect run(settled([(bus("4 08:00"), 200)]), next_day(again)).adjustment == 1000
}

test "dropping a week whose last journey runs into the next can raise that week's fares" {
  taps = night_ride() + night_tram() + to_airport([12, 13])
  var account = run(settled([]), next_day(taps)).account()
  account.journeys.remove(0)
  expect run(account, next_day(bus("18 08:00"))).adjustment == 350
}

test "the slack doesn't excuse a tap that's received before its stamp" {
  expect run(settled([]), uploaded(lone_tap(4), "4 07:59:55")) fails Refusal {
    rider: "ann",
    reason: :bad_record(:received_too_soon(_)),
  }
}

test "a charge that the office raises is refunded after its deadline, if a tap was ever overdue" {
  undercharged = settled([(ride("12 08:00"), 50)])
  var account = run_on_sample(undercharged, uploaded([on("4 08:00")], overdue)).account()
  account.journeys = settled([(ride("12 08:00"), 200)]).journeys
  expect outcome(run_on_sample(account, uploaded(ride("23 08:00"), "24 12:00"))) == (50, [50, 200])
}

test "a charge that the office raises stays, if it's raised without the overdue taps too" {
  var account = run(settled([(bus("12 08:00"), 50)]), uploaded(lone_tap(4), "14 12:00")).account()
  expect account.journeys.map(journey => journey.charged) == [0, 50]

  account.journeys[1].charged = 200
  account.without_overdue = settled([(bus("12 08:00"), 200)]).journeys
  expect outcome(run(account, uploaded(bus("23 08:00"), "24 12:00"))) == (200, [0, 200, 200])
}

test "with stragglers at both ends of a week, a waived transfer can count toward its cap" {
  account = settled([
    ([on("11 03:40", "Market")], 500),
    (to_airport([12]), 450),
    (to_airport([13]), 450),
    (bus("18 03:40"), 200),
  ])
  lifted = run(account, uploaded([off("11 04:05", "Station")], "15 12:00"))
  expect lifted.adjustment == -300

  joined = run(lifted.account(), straggling_tram())
  expect joined.adjustment == 0
  expect outcome(run(joined.account(), uploaded(night_tram(18), "23 12:00")))
    == (-200, [200, 450, 450, 0])
}

test "an old upload is charged again if its week has been dropped from the account" {
  uploads = uploaded(ride("4 08:00")) + uploaded(ride("20 08:00"), "21 12:00")
  var account = run_on_sample(settled([]), uploads).account()
  account.journeys.remove(0)
  expect outcome(run_on_sample(account, uploads)) == (200, [200, 200])
}

test "a waived transfer counts once its journey is agreed, if a straggler had lifted its penalty" {
  var account =
    settled([(night_ride()[..1], 500), (to_airport([12]), 450), (to_airport([13]), 450)])
  account = after_run(account, uploaded([off("11 04:05", "Station")], "15 12:00"))
  account = after_run(account, straggling_tram())
  later = next_day(bus("19 08:00"))
  expect outcome(run(account, later)) == (200, [200, 450, 450, 200])
  expect outcome(run(agree(account, 0, 0), later)) == (50, [0, 450, 300, 200])
}

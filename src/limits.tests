// The limits that README.md gives. If one of these stops holding, take it out there too.
import ./cases { agree, agreed_at, amounts, bus, lone_tap, next_day, run, to_airport, tram }
import ./helpers { off, on, settled, uploaded }
import ../fares { Refusal, Tap }

test "an agreed journey with late taps across a week's end can be waived further" {
  var account = run(settled([]), uploaded(tram("11 04:20"), "12 12:00")).account()
  account = run(account, uploaded([off("11 04:05", "Station")], "16 12:00")).account()
  account = run(account, uploaded([on("11 03:40", "Market")], "20 12:00")).account()
  expect amounts(run(agree(account, 0, 100), next_day(bus("25 08:00"))))[0] == (0, 225, 100)
}

test "even a repeat of a tap ends an agreement" {
  expect run(agreed_at(lone_tap(4), 0), next_day([on("4 08:00:05", "Market")])).adjustment == 500
}

test "names are compared exactly, spaces included" {
  again = bus("4 08:00").map(tap => Tap { ..tap, vehicle: "bus " })
  expect run(settled([(bus("4 08:00"), 200)]), next_day(again)).adjustment == 1000
}

test "dropping a week whose last journey runs into the next can raise that week's fares" {
  taps = bus("11 03:40") + tram("11 04:10", "Airport") + to_airport([12, 13])
  var account = run(settled([]), next_day(taps)).account()
  account.journeys.remove(0)
  expect run(account, next_day(bus("18 08:00"))).adjustment == 350
}

test "the slack doesn't excuse a tap that's received before its stamp" {
  expect run(settled([]), uploaded(lone_tap(4), "4 07:59:55")) fails Refusal {
    rider: "ann",
    reason: :bad_record(:received_too_soon(_)),
  }
}

// Charges that the office has agreed, on the example tariff.
import ../fares { Account, Correction, Upload }
import ./cases {
  agree, agreed_at, amounts, bus, example, lone_tap, next_day, night_ride, outcome, run,
  straggling_tram, tariff_file, to_airport, tram,
}
import ./formats
import ./helpers { off, on, settled, uploaded }
import ./report

fn marks_written(made: Correction) -> Int { json.encode(made.account()).count("agreed") }

test "a forgiven penalty isn't collected by later rides" {
  made = run(agreed_at(lone_tap(4), 0), next_day(bus("5 08:00")))
  expect made.adjustment == 200
  lines = report.explain(example(), made).lines()
  expect not lines[1].contains("*") and not lines[2].contains("*")
  expect lines[2].ends_with("penalty 5.00 for no tap off, 5.00 forgiven")
  expect made.account().journeys[0].agreed and marks_written(made) == 1
  expect run(made.account(), next_day(bus("6 08:00"))).adjustment == 200

  expect run(settled([(lone_tap(4), 0)]), next_day(bus("5 08:00"))).adjustment == 700
}

test "what's forgiven counts toward a cap, whatever order its taps are in" {
  late = uploaded(to_airport([5, 6, 7]), "8 12:00")
  made = run(agreed_at(to_airport([4]).reversed(), 100), late)
  expect made.adjustment == 750
  expect amounts(made) == [(100, 350, 0), (450, 0, 0), (300, 0, 0), (0, 0, 0)]
  expect json.encode(made.after[0]).contains(`"agreed":true,"forgiven":350,`)
  expect json.encode(made).count(`"agreed":false,"forgiven":0,`) == 3
}

test "a tap off ends the agreement for a lone tap" {
  made = run(agreed_at(lone_tap(4), 0), uploaded([off("4 08:10", "Station")], "6 12:00"))
  expect made.adjustment == 200 and marks_written(made) == 0
  expect report.explain(example(), made).ends_with("fare 2.00\n")
}

test "a transfer ends the agreement for a ride" {
  made = run(agreed_at(bus("4 08:00"), 50), uploaded(tram("4 08:20"), "6 12:00"))
  expect made.adjustment == 275 and marks_written(made) == 0
  expect amounts(made) == [(325, 0, 0)]
}

test "what's forgiven goes by its day's prices, and isn't called waived in a closed week" {
  change = `"changes": [{"from": "2027-01-04", "penalty": {"cents": 800, "is_capped": false}}]`
  dearer = formats.read_tariff(tariff_file.replace(`"fares"`, change + `, "fares"`))
  made = run(agreed_at(lone_tap(4), 200), next_day(bus("18 08:00")), dearer)
  expect made.adjustment == 200 and amounts(made)[0] == (200, 600, 0)
  expect report.explain(dearer, made)
    .contains("penalty 8.00 for no tap off, 6.00 forgiven, prices from 2027-01-04\n")
}

test "a journey that loses a tap loses its mark" {
  made = run(agreed_at(bus("4 08:00"), 50), next_day([on("4 08:05", "Market", "ferry")]))
  expect made.adjustment == 1450 and marks_written(made) == 0
}

test "what's forgiven is counted after the caps" {
  account = agreed_at(to_airport([6]), 100)
  made = run(account, next_day(to_airport([4, 5])))
  expect report.explain(example(), made)
    .ends_with("1.00  fare 4.50, 1.50 over the weekly cap, 2.00 forgiven\n")
}

test "an agreed charge gives way to a cap or to the fare, and keeps its mark" {
  capped = run(agreed_at(to_airport([6]), 400), next_day(to_airport([4, 5])))
  expect amounts(capped)[2] == (300, 0, 0) and capped.after[2].agreed
  expect not report.explain(example(), capped).contains("forgiven")

  dear = run(agreed_at(bus("4 08:00"), each(201, Int.max_value())), next_day(bus("5 08:00")))
  expect amounts(dear)[0] == (200, 0, 0) and dear.after[0].agreed
}

fn airport_week(charged: [Int]) -> Account {
  settled(List.filled_by(charged.size, i => (to_airport([4 + i]), charged[i])))
}

test "a refund in a capped week isn't taken back from its other rides" {
  made = run(agree(airport_week([450, 450, 300, 0]), 0, 0), uploaded(to_airport([8]), "9 12:00"))
  expect made.adjustment == 0
  expect run(made.account(), uploaded(bus("11 08:00"), "12 12:00")).adjustment == 200
}

test "a refund that was already taken back is an overcharge" {
  made = run(agree(airport_week([0, 450, 450, 300]), 0, 0), uploaded(bus("18 08:00"), "19 12:00"))
  expect outcome(made) == (-250, [0, 450, 300, 0, 200])
}

test "what's forgiven counts toward a day's cap" {
  made = run(agreed_at(bus("4 08:00"), 0), uploaded(bus("4 12:00") + bus("4 17:00"), "5 12:00"))
  expect outcome(made) == (350, [0, 200, 150])
}

test "a correction that was made before a journey was marked can't be settled" {
  account = settled([(lone_tap(4), 0)])
  made = run(account, next_day(bus("5 08:00")))
  expect fares.settle([agree(account, 0, 0)], [made]) fails fares.Refusal {
    rider: "ann",
    reason: :stale_correction,
  }
}

// The transfer keeps the zone's cap from filling, so the last ride is cut from 1.50 to 1.25.
fn dear_transfer() -> List<Tap> {
  ["5 08:00", "5 10:00", "5 12:00", "5 17:00"].flat_map(at => bus(at)) + tram("5 12:20")
}

test "what's forgiven doesn't pay for a dearer transfer later that week" {
  made = run(agreed_at(each(lone_tap(4), bus("4 08:00")), 0), next_day(dear_transfer()))
  expect made.adjustment == 850 and amounts(made)[4] == (125, 0, 0)
}

test "what an agreed journey's own transfer saved can pay for a dearer transfer" {
  account = agreed_at(bus("4 08:00") + bus("4 08:30"), each(0, 225))
  expect run(account, next_day(dear_transfer())).adjustment == 875
}

test "what's forgiven is counted after the transfer rules" {
  account = agree(run(settled([]), next_day(dear_transfer())).account(), 3, 100)
  expect report.explain(example(), run(account, next_day(bus("6 08:00"))))
    .contains("0.25 over the cost of separate trips, 0.25 forgiven\n")
}

fn after_overdue(account: Account, taps: [Tap]) -> Account {
  run(account, uploaded(taps, "20 12:00")).account()
}

test "the office needn't mark the journeys without overdue taps" {
  account = agree(after_overdue(settled([(lone_tap(5), 500)]), bus("4 08:00")), 1, 100)
  made = run(account, uploaded(bus("6 08:00"), "7 12:00"))
  expect made.adjustment == 200
  expect amounts(made) == [(0, 0, 200), (100, 400, 0), (200, 0, 0)]
}

test "what's forgiven counts toward caps for a rider with overdue taps" {
  var account = agree(after_overdue(settled([(to_airport([4]), 450)]), lone_tap(9)), 0, 100)
  if each(false, true) { account.without_overdue = none }
  expect amounts(run(account, next_day(to_airport([5, 6, 7]))))
    == [(100, 350, 0), (450, 0, 0), (300, 0, 0), (0, 0, 0), (0, 0, 500)]
}

test "for a rider with overdue taps, the office can change an agreed charge or take a mark off" {
  var account = after_overdue(agreed_at(lone_tap(5), 100), bus("4 08:00"))
  cents = each(0, 300)
  later = next_day(bus(each("6 08:00", "25 08:00")))
  expect amounts(run(agree(account, 1, cents), later))[1] == (cents, 500 - cents, 0)

  account.journeys[1].agreed = false
  expect amounts(run(account, next_day(bus("6 08:00"))))[1] == (500, 0, 0)
}

test "an overdue tap ends an agreement, but no later run collects for that" {
  (taps, late) = each((lone_tap(4), bus("4 08:00")), (bus("4 08:00"), tram("4 08:20")))
  var account = after_overdue(agreed_at(taps, 50), late)
  if each(false, true) {
    account = after_overdue(account, [on("4 08:15", "Market", "ferry")])
  }

  for day in [5, 6] {
    made = run(account, next_day(bus("{day} 08:00")))
    expect made.adjustment == 200 and not made.after[0].agreed
    expect made.after[0].charged == 50 and made.after[0].forgiven == 0
    account = made.account()
  }
}

// But for the overdue stray tap, the tram would have joined the agreed ride and ended its mark.
test "a mark that only an overdue tap has kept doesn't raise the journeys after it" {
  var account = after_overdue(agreed_at(to_airport([4]), 0), [on("4 08:15", "Market", "ferry")])
  for taps in [tram("4 08:20"), [on("4 08:17", "Market", "boat")], to_airport([5, 6])] {
    account = run(account, next_day(taps)).account()
  }

  expect account.journeys.map(journey => journey.charged) == [0, 0, 500, 300, 450, 0]
}

// This is in time for the tram's week, but not for the night ride's.
fn straggler_to_hospital(at: Str = "11 04:10") -> List<Upload> { uploaded(tram(at), "16 12:00") }

test "a straggler ends an agreement, but neither its run nor a later one collects for that" {
  (account, older) = (agreed_at(night_ride(), 50), next_day(bus("12 08:00")))
  made = each(
    run(account, straggler_to_hospital() + older),
    run(run(account, straggler_to_hospital()).account(), older),
  )
  expect amounts(made) == [(50, 0, 275), (200, 0, 0)] and marks_written(made) == 0

  // A tap that beat the deadline would have ended it anyway.
  expect amounts(run(made.account(), next_day(bus("11 03:20"))))[0] == (225, 0, 125)
}

test "stragglers that join an agreed journey to a trip, and later part them, don't raise it" {
  var account = run(agreed_at(night_ride(), 50), straggler_to_hospital()).account()
  account = run(account, uploaded([on("11 04:05", "Market", "ferry")], "16 12:00")).account()
  expect amounts(run(account, next_day(bus("12 08:00"))))[0] == (50, 0, 150)
}

test "a straggler doesn't raise a journey that the office agreed after an earlier straggler" {
  account = agree(run(settled([(night_ride(), 200)]), straggler_to_hospital()).account(), 0, 50)
  older = next_day(bus("12 08:00"))
  expect amounts(run(account, older))[0] == (50, 275, 0)
  expect amounts(run(run(account, straggler_to_hospital("11 04:30")).account(), older))[0]
    == (50, 0, 300)
}

test "what's forgiven counts toward caps in a price at the deadline" {
  full = [(to_airport([4]), 450), (to_airport([5]), 450), (to_airport([6]), 450)]
  account = agree(settled(full + [(night_ride(), 200)]), 0, 0)
  expect amounts(run(account, straggler_to_hospital()))[3] == (0, 0, 0)

  sunday = settled([(bus("10 08:00"), 200), (bus("10 12:00"), 200), (night_ride(), 150)])
  late = straggler_to_hospital() + next_day(bus("12 08:00"))
  expect amounts(run(agree(sunday, 0, 0), late))[2] == (150, 0, 175)
}

test "what's forgiven on a journey that has overdue taps counts toward caps" {
  joined = after_overdue(settled([(to_airport([4]), 450)]), tram("4 08:20"))
  expect amounts(run(agree(joined, 0, 100), next_day(to_airport([5, 6, 7]))))
    == [(100, 375, 0), (450, 0, 0), (300, 0, 0), (0, 0, 0)]
}

test "a journey with overdue taps is priced like any other once a timely tap ends its agreement" {
  lifted = after_overdue(settled([(lone_tap(4), 500)]), bus("4 08:00") + each([], tram("4 08:20")))
  var account = agree(lifted, 0, 0)
  if each(false, true) { account = run(account, next_day(bus("5 08:00"))).account() }

  earlier = next_day(bus("4 07:40"))
  expect run(account, earlier).after[0] == run(lifted, earlier).after[0]
  expect run(account, earlier).adjustment == 225
}

test "no waiver is lost when an overdue tap ends an agreement, or the office takes its mark off" {
  lifted = after_overdue(settled([(lone_tap(4), 500)]), bus("4 08:00") + tram("4 08:20"))
  var account = run(agree(lifted, 0, 50), next_day(bus("5 08:00"))).account()
  if each(false, true) {
    account = after_overdue(account, tram("4 08:40"))
  } else {
    account.journeys[0].agreed = false
  }

  expect run(account, next_day(bus("6 08:00"))).adjustment == 200
}

test "a charge that's raised and agreed stays, unless only overdue taps show the trip" {
  account = after_overdue(settled([(bus("5 08:00"), 50)]), bus("4 08:00"))
  made = run(agree(agree(account, 0, 150), 1, 150), next_day(bus("25 08:00")))
  expect amounts(made) == [(0, 50, 150), (150, 50, 0), (200, 0, 0)]
}

test "an unrelated overdue tap doesn't hold an agreed journey to its cost without a transfer" {
  lifted = after_overdue(settled([(lone_tap(4), 500)]), bus("4 08:00") + tram("4 08:20"))
  expect amounts(run(agree(lifted, 0, 300), uploaded(lone_tap(5), "20 12:00")))[0] == (300, 25, 0)
}

test "an overdue transfer that's waived doesn't fill an agreed journey's cap" {
  week = settled([(lone_tap(4), 500), (to_airport([5]), 450), (to_airport([6]), 450)])
  late = uploaded(bus("4 08:00") + tram("4 08:20", "Airport"), "20 12:00")
  expect amounts(run(agree(week, 2, 400), late)) == [(200, 0, 275), (450, 0, 0), (400, 50, 0)]
}

fn older_ride() -> List<Upload> { uploaded(bus("12 08:00"), "13 12:00") }

test "what's waived when a straggler ends an agreement isn't collected by an older upload" {
  lone_taps =
    settled([([on("11 03:40", "Market")], 500), ([on("11 04:20", "Station", "tram")], 500)])
  first = run(agree(lone_taps, 1, 0), uploaded([off("11 04:05", "Station")], "16 12:00"))
  expect first.adjustment == -300

  second = run(first.account(), uploaded([off("11 04:30", "Airport", "tram")], "17 12:00"))
  expect amounts(second) == [(200, 0, 275)]
  expect outcome(run(second.account(), older_ride())) == (200, [200, 200])
}

test "a timely tap that ends an agreement near a straggler is charged for in its own run" {
  account = run(settled([]), uploaded([on("11 03:25", "Market")], "25 12:00")).account()
  taps_off = uploaded([off("11 03:45", "Station")], "13 12:00")
    + uploaded([off("11 04:08", "Airport")], "17 12:00")
  second = run(account, taps_off)
  expect outcome(second).1 == [200, 500]

  third = run(agree(second.account(), 0, 0), uploaded([on("11 03:48", "Airport")], "13 12:00"))
  expect outcome(third) == (-100, [400]) and not third.after[0].agreed
  expect run(third.account(), older_ride()).adjustment == 200
}

test "a timely tap that splits an agreed journey leaves it priced like any other" {
  lifted = after_overdue(settled([(lone_tap(4), 500)]), bus("4 08:00"))
  stray = next_day([on("4 08:05", "Market", "ferry")])
  expect outcome(run(each(lifted, agree(lifted, 0, 0)), stray)).1 == [200, 500, 0]
}

test "marks go when a run joins their journeys, though neither has a new tap" {
  halves = settled([(lone_tap(4), 0), ([off("4 08:10", "Station")], 0)])
  account = agree(agree(halves, 0, 0), 1, 0)
  in_open_week = run(account, uploaded(bus("5 08:00"), "6 12:00"))
  expect outcome(in_open_week) == (400, [200, 200]) and marks_written(in_open_week) == 0

  in_closed_week = run(account, uploaded(bus("18 08:00"), "19 12:00"))
  expect outcome(in_closed_week) == (200, [0, 200]) and marks_written(in_closed_week) == 0
}

test "the account keeps a straggler and the agreement that it ended, and needs them both" {
  var account = run(agreed_at(night_ride(), 50), straggling_tram()).account()
  file = json.encode(account)
  arrivals = straggling_tram()
    .map(each => `{"tap":` + json.encode(each.tap) + `,"received":"2027-01-16T12:00:00.000Z"}`)
  expect file.contains(`"stragglers":[` + arrivals.join(",") + "]")
  expect file.contains(
    `"lapsed_agreements":[{"taps":` + json.encode(night_ride()) + `,"charged":50}]`
  )
  expect not file.contains("without_overdue") and not file.contains("copied_agreements")
  expect run(account, older_ride()).adjustment == 200

  account.lapsed_agreements = none
  expect run(account, older_ride()).adjustment == 350

  account.stragglers = []
  expect run(account, older_ride()).adjustment == 625
}

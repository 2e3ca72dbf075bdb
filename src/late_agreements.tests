// Agreed charges for riders who have overdue taps or stragglers.
import json
import ../fares { Upload }
import ./cases {
  after_run, agree, agreed_at, amounts, bus, charges_in, lone_tap, marks_written, next_day,
  night_ride, old_file, outcome, run, straggling_tram, to_airport, tram,
}
import ./helpers { in_time, off, on, sample_tariff, settled, uploaded }

fn after_overdue(account: Account, taps: [Tap]) -> Account {
  run(account, uploaded(taps, "20 12:00")).account()
}

test "the office needn't mark the journeys without overdue taps" {
  account = agree(after_overdue(settled([(lone_tap(5), 500)]), bus("4 08:00")), 1, 100)
  made = run(account, uploaded(bus("6 08:00"), "7 12:00"))
  expect made.adjustment == 200
  expect amounts(made) == [(0, 0, 200), (100, 400, 0), (200, 0, 0)]
}

test "what's forgiven counts toward caps for a rider with overdue taps" {
  var account = agree(after_overdue(settled([(to_airport([4]), 450)]), lone_tap(9)), 0, 100)
  if each(false, true) { account.without_overdue = none }
  expect amounts(run(account, next_day(to_airport([5, 6, 7]))))
    == [(100, 350, 0), (450, 0, 0), (300, 0, 0), (0, 0, 0), (0, 0, 500)]
}

test "for a rider with overdue taps, the office can change an agreed charge or take a mark off" {
  var account = after_overdue(agreed_at(lone_tap(5), 100), bus("4 08:00"))
  cents = each(0, 300)
  later = next_day(bus(each("6 08:00", "25 08:00")))
  expect amounts(run(agree(account, 1, cents), later))[1] == (cents, 500 - cents, 0)

  account.journeys[1].agreed = false
  expect amounts(run(account, next_day(bus("6 08:00"))))[1] == (500, 0, 0)
}

test "an overdue tap ends an agreement, but no later run collects for that" {
  (taps, late) = each((lone_tap(4), bus("4 08:00")), (bus("4 08:00"), tram("4 08:20")))
  var account = after_overdue(agreed_at(taps, 50), late)
  if each(false, true) {
    account = after_overdue(account, [on("4 08:15", "Market", "ferry")])
  }

  for day in [5, 6] {
    made = run(account, next_day(bus("{day} 08:00")))
    expect made.adjustment == 200 and not made.after[0].agreed
    expect made.after[0].charged == 50 and made.after[0].forgiven == 0
    account = made.account()
  }
}

// But for the overdue stray tap, the tram would have joined the agreed ride and ended its mark.
test "a mark that only an overdue tap has kept doesn't raise the journeys after it" {
  var account = after_overdue(agreed_at(to_airport([4]), 0), [on("4 08:15", "Market", "ferry")])
  for taps in [tram("4 08:20"), [on("4 08:17", "Market", "boat")], to_airport([5, 6])] {
    account = run(account, next_day(taps)).account()
  }

  expect account.journeys.map(journey => journey.charged) == [0, 0, 500, 300, 450, 0]
}

// This is in time for the tram's week, but not for the night ride's.
fn straggler_to_hospital(at: Str = "11 04:10") -> List<Upload> { uploaded(tram(at), "16 12:00") }

test "a straggler ends an agreement, but neither its run nor a later one collects for that" {
  (account, older) = (agreed_at(night_ride(), 50), next_day(bus("12 08:00")))
  made = each(
    run(account, straggler_to_hospital() + older),
    run(run(account, straggler_to_hospital()).account(), older),
  )
  expect amounts(made) == [(50, 0, 275), (200, 0, 0)] and marks_written(made) == 0

  // A tap that beat the deadline would have ended it anyway.
  expect amounts(run(made.account(), next_day(bus("11 03:20"))))[0] == (225, 0, 125)
}

test "stragglers that join an agreed journey to a trip, and later part them, don't raise it" {
  var account = run(agreed_at(night_ride(), 50), straggler_to_hospital()).account()
  account = run(account, uploaded([on("11 04:05", "Market", "ferry")], "16 12:00")).account()
  expect amounts(run(account, next_day(bus("12 08:00"))))[0] == (50, 0, 150)
}

test "a straggler doesn't raise a journey that the office agreed after an earlier straggler" {
  account = agree(run(settled([(night_ride(), 200)]), straggler_to_hospital()).account(), 0, 50)
  older = next_day(bus("12 08:00"))
  expect amounts(run(account, older))[0] == (50, 275, 0)
  expect amounts(run(run(account, straggler_to_hospital("11 04:30")).account(), older))[0]
    == (50, 0, 300)
}

test "what's forgiven counts toward caps in a price at the deadline" {
  full = [(to_airport([4]), 450), (to_airport([5]), 450), (to_airport([6]), 450)]
  account = agree(settled(full + [(night_ride(), 200)]), 0, 0)
  expect amounts(run(account, straggler_to_hospital()))[3] == (0, 0, 0)

  sunday = settled([(bus("10 08:00"), 200), (bus("10 12:00"), 200), (night_ride(), 150)])
  late = straggler_to_hospital() + next_day(bus("12 08:00"))
  expect amounts(run(agree(sunday, 0, 0), late))[2] == (150, 0, 175)
}

test "what's forgiven on a journey that has overdue taps counts toward caps" {
  joined = after_overdue(settled([(to_airport([4]), 450)]), tram("4 08:20"))
  expect amounts(run(agree(joined, 0, 100), next_day(to_airport([5, 6, 7]))))
    == [(100, 375, 0), (450, 0, 0), (300, 0, 0), (0, 0, 0)]
}

test "a journey with overdue taps is priced like any other once a timely tap ends its agreement" {
  lifted = after_overdue(settled([(lone_tap(4), 500)]), bus("4 08:00") + each([], tram("4 08:20")))
  var account = agree(lifted, 0, 0)
  if each(false, true) { account = run(account, next_day(bus("5 08:00"))).account() }

  earlier = next_day(bus("4 07:40"))
  expect run(account, earlier).after[0] == run(lifted, earlier).after[0]
  expect run(account, earlier).adjustment == 225
}

test "no waiver is lost when an overdue tap ends an agreement, or the office takes its mark off" {
  lifted = after_overdue(settled([(lone_tap(4), 500)]), bus("4 08:00") + tram("4 08:20"))
  var account = run(agree(lifted, 0, 50), next_day(bus("5 08:00"))).account()
  if each(false, true) {
    account = after_overdue(account, tram("4 08:40"))
  } else {
    account.journeys[0].agreed = false
  }

  expect run(account, next_day(bus("6 08:00"))).adjustment == 200
}

test "a charge that's raised and agreed stays, unless only overdue taps show the trip" {
  account = after_overdue(settled([(bus("5 08:00"), 50)]), bus("4 08:00"))
  made = run(agree(agree(account, 0, 150), 1, 150), next_day(bus("25 08:00")))
  expect amounts(made) == [(0, 50, 150), (150, 50, 0), (200, 0, 0)]
}

test "an unrelated overdue tap doesn't hold an agreed journey to its cost without a transfer" {
  lifted = after_overdue(settled([(lone_tap(4), 500)]), bus("4 08:00") + tram("4 08:20"))
  expect amounts(run(agree(lifted, 0, 300), uploaded(lone_tap(5), "20 12:00")))[0] == (300, 25, 0)
}

test "an overdue transfer that's waived doesn't fill an agreed journey's cap" {
  week = settled([(lone_tap(4), 500), (to_airport([5]), 450), (to_airport([6]), 450)])
  late = uploaded(bus("4 08:00") + tram("4 08:20", "Airport"), "20 12:00")
  expect amounts(run(agree(week, 2, 400), late)) == [(200, 0, 275), (450, 0, 0), (400, 50, 0)]
}

fn older_ride() -> List<Upload> { uploaded(bus("12 08:00"), "13 12:00") }

test "what's waived when a straggler ends an agreement isn't collected by an older upload" {
  lone_taps =
    settled([([on("11 03:40", "Market")], 500), ([on("11 04:20", "Station", "tram")], 500)])
  first = run(agree(lone_taps, 1, 0), uploaded([off("11 04:05", "Station")], "16 12:00"))
  expect first.adjustment == -300

  second = run(first.account(), uploaded([off("11 04:30", "Airport", "tram")], "17 12:00"))
  expect amounts(second) == [(200, 0, 275)]
  expect outcome(run(second.account(), older_ride())) == (200, [200, 200])
}

test "a timely tap that ends an agreement near a straggler is charged for in its own run" {
  account = run(settled([]), uploaded([on("11 03:25", "Market")], "25 12:00")).account()
  taps_off = uploaded([off("11 03:45", "Station")], "13 12:00")
    + uploaded([off("11 04:08", "Airport")], "17 12:00")
  second = run(account, taps_off)
  expect outcome(second).1 == [200, 500]

  third = run(agree(second.account(), 0, 0), uploaded([on("11 03:48", "Airport")], "13 12:00"))
  expect outcome(third) == (-100, [400]) and not third.after[0].agreed
  expect run(third.account(), older_ride()).adjustment == 200
}

test "a timely tap that splits an agreed journey leaves it priced like any other" {
  lifted = after_overdue(settled([(lone_tap(4), 500)]), bus("4 08:00"))
  stray = next_day([on("4 08:05", "Market", "ferry")])
  expect outcome(run(each(lifted, agree(lifted, 0, 0)), stray)).1 == [200, 500, 0]
}

test "the account keeps a straggler and the agreement that it ended, and needs them both" {
  var account = run(agreed_at(night_ride(), 50), straggling_tram()).account()
  file = json.encode(account)
  arrivals = straggling_tram()
    .map(each => `{"tap":` + json.encode(each.tap) + `,"received":"2027-01-16T12:00:00.000Z"}`)
  expect file.contains(`"stragglers":[` + arrivals.join(",") + "]")
  expect file.contains(
    `"lapsed_agreements":[{"taps":` + json.encode(night_ride()) + `,"charged":50}]`
  )
  expect not file.contains("without_overdue") and not file.contains("copied_agreements")
  expect run(account, older_ride()).adjustment == 200

  account.lapsed_agreements = none
  expect run(account, older_ride()).adjustment == 350

  account.stragglers = []
  expect run(account, older_ride()).adjustment == 625
}

test "an old upload raises no journey after stragglers finish trips, whichever one was agreed" {
  set_time_limit(120s)
  taps = [
    off("11 04:05", "d"),
    off("11 04:10"),
    on("11 04:20", "b", "tram"),
    off("11 04:30", "d", "tram"),
  ]
  var runs = List.filled(4, List<Upload>())
  for tap in taps {
    at = each(0..4)  // The last run is never made.
    runs[at].extend(uploaded([tap], if at == 0 { in_time } else { "16 12:00" }))
  }

  rules = sample_tariff()
  var account = settled([([on("11 03:40")], 500)])
  (appeal_after, position) = (each(0..2), each(0..4))
  for i, batch in runs[..3] {
    account = after_run(account, batch, rules)
    if i == appeal_after and position < account.journeys.size {
      account = agree(account, position, 0)
    }
  }

  expect charges_in(after_run(account, old_file(), rules))[1..] == charges_in(account)
}

test "a timely tap that ends an agreement leaves every charge as if there had been none" {
  set_time_limit(120s)
  var taps: List<Tap> = [
    on("11 03:25"),
    off("11 03:45", each("b", "d")),
    on(each("11 03:35", "11 03:48"), "b", "tram"),
    off(each("11 03:58", "11 04:08"), "d", "tram"),
  ]
  last = uploaded([taps.remove(each(0..4))], in_time)
  rules = sample_tariff()
  var account = settled([])
  for tap in taps {
    account = after_run(account, uploaded([tap], each(in_time, "16 12:00")), rules)
  }

  at = each(0..account.journeys.size)
  agreed = agree(account, at, each(0, account.journeys[at].charged / 2))
  after = after_run(agreed, last, rules).journeys
  expect after.any(each => each.agreed) or after == after_run(account, last, rules).journeys
}

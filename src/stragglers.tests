// Taps that arrive in time for their own week, but after the deadline of a journey that they
// change. A week ends on the 11th at 04:00, and its deadline is on the 14th at 04:00.
import ../fares { SettledJourney, Upload }
import ./cases {
  after_run, bus, charges_in, itemized, night_ride, night_tram, old_file, outcome, run,
  run_on_sample, straggling_tram,
}
import ./helpers { in_time, january, off, on, ride, sample_rules, sample_tariff, settled, uploaded }
import ./model

test "an unrelated tap doesn't let a transfer raise a journey after that journey's deadline" {
  account = settled([(ride("11 03:40"), 200)])
  transfer = uploaded(ride("11 04:10", "a", "d"), "16 12:00")
  expect outcome(run_on_sample(account, transfer)) == (0, [200])
  expect outcome(run_on_sample(account, transfer + uploaded(ride("12 08:00"), in_time)))
    == (200, [200, 200])
}

test "a straggler's fare isn't collected in a later run, whenever that run's uploads arrived" {
  transfer = uploaded(ride("11 04:10", "a", "d"), "16 12:00")
  account = run_on_sample(settled([(ride("11 03:40"), 200)]), transfer).account()
  expect outcome(run_on_sample(account, uploaded(ride("12 08:00"), "17 12:00")))
    == (200, [200, 200])
  expect outcome(run_on_sample(account, uploaded(ride("12 08:00"), in_time))) == (200, [200, 200])
}

test "what's waived for a straggler stays waived when an older upload is run" {
  account = settled([(night_ride(), 200)])
  expect itemized(run(account, straggling_tram())) == (0, [(1, 200, 275)])

  kept = after_run(account, straggling_tram())
  expect itemized(run(kept, uploaded(bus("12 08:00")))) == (200, [(1, 200, 275), (0, 200, 0)])
  expect itemized(run(kept, uploaded(bus("10 12:00")))) == (200, [(0, 200, 0), (1, 200, 275)])
}

test "a straggler is waived even if it's run before the ride that it extends" {
  kept = after_run(settled([]), straggling_tram())
  expect itemized(run(kept, uploaded(night_ride()))) == (-250, [(1, 200, 275)])
}

test "a tap that beat the deadline still raises or lowers a journey that has a straggler" {
  kept = after_run(settled([(night_ride(), 200)]), straggling_tram())
  expect itemized(run(kept, uploaded(bus("11 03:20")))) == (25, [(2, 225, 275)])

  sunday = ["10 08:00", "10 12:00"].flat_map(at => bus(at))
  expect itemized(run(kept, uploaded(sunday))) == (350, [(0, 200, 0), (0, 200, 0), (1, 150, 325)])
}

test "a straggler's journey is waived only down to its price at the deadline" {
  late = straggling_tram() + uploaded(bus("12 08:00"))
  expect itemized(run(settled([(night_ride(), 200)]), late)) == (200, [(1, 200, 275), (0, 200, 0)])
}

test "a straggler's journey still rises to its price at the deadline, if it was below that" {
  undercharged = after_run(settled([(night_ride(), 50)]), straggling_tram())
  expect itemized(run(undercharged, uploaded(bus("12 08:00"))))
    == (350, [(1, 200, 275), (0, 200, 0)])

  // The stray tap turns a capped fare into penalties, which makes room under the day's cap.
  full = settled([(bus("10 08:00"), 200), (bus("10 12:00"), 200), (night_ride(), 150)])
  stray = uploaded([on("10 08:05", "Market", "tram")])
  expect itemized(run(after_run(full, straggling_tram()), stray)).1.last() == (1, 200, 275)
}

// The transfer on the 4th counts toward the cap of the night ride's week, so the price at the
// deadline has to start from the week before.
test "a straggler doesn't raise a ride that a transfer from the week before made free" {
  to_airport = [5, 6].map(day => [on("{day} 08:00", "Market"), off("{day} 08:40", "Airport")])
  account = settled([
    (bus("4 03:40") + night_tram(4), 475),
    (to_airport[0], 450),
    (to_airport[1], 300),
    (night_ride(), 0),
  ])
  (adjustment, after) = itemized(run(account, straggling_tram() + uploaded(bus("12 08:00"))))
  expect (adjustment, after.map(each => each.1)) == (200, [475, 450, 300, 0, 200])
}

test "stragglers that join two journeys and later split them can put an undercharge right" {
  account = settled([(ride("11 03:40"), 50), ([off("11 04:30", "d", "tram")], 500)])
  joined = run_on_sample(account, uploaded([on("11 04:10", "b", "tram")], "15 12:00")).account()
  expect joined.journeys.map(journey => journey.charged) == [475]
  expect outcome(run_on_sample(joined, uploaded([on("11 04:20", "b", "tram")], "16 12:00"))).1[0]
    == 200
}

// With the slack, a late tap off can finish a trip that comes before another of the same week.
test "a straggler that makes room under a cap doesn't raise the journey after its own" {
  var rules = sample_rules()
  rules.clock_slack_seconds = 120
  rules.penalty.is_capped = true
  rules.transfers.max_count = 0
  tram = [on("11 03:59:55", "b", "tram"), off("11 04:10", "a", "tram")]
  account = settled([([on("10 08:00", "d")], 500), ([on("11 03:50")], 500), (tram, 0)])
  late = uploaded([off("11 04:00:05")], "16 12:00") + uploaded([on("12 08:00")], in_time)
  expect charges_in(after_run(account, late, sample_tariff(rules))).map(each => each.1)
    == [500, 200, 0, 500]
}

// The tap off shows which of the two vehicles was boarded last, and so which penalty comes first.
test "a straggler that reorders two taps at one instant doesn't move a charge between them" {
  var rules = sample_rules()
  rules.penalty.is_capped = true
  account = settled([([on("11 03:50")], 500), ([on("11 03:50", "a", "tram")], 50)])
  late = uploaded([off("11 04:10")], "16 12:00") + uploaded([on("12 08:00")], in_time)
  expect charges_in(after_run(account, late, sample_tariff(rules))).map(each => each.1)
    == [50, 200, 500]
}

// The stray tap parts the ride from its straggling tap off, but the penalty doesn't come back.
test "a penalty that a straggler lifted doesn't leave its room under a cap to the next journey" {
  var rules = sample_rules()
  rules.penalty.is_capped = true
  tariff = sample_tariff(rules)
  lifted =
    after_run(settled([([on("11 03:50")], 500)]), uploaded([off("11 04:10")], "16 12:00"), tariff)
  stray = uploaded([off("11 03:55", "a", "tram")], in_time)
  expect charges_in(after_run(lifted, stray, tariff)).map(each => each.1)[..2] == [200, 50]
}

test "a waiver on a journey whose penalty was lifted late survives an older upload" {
  overdue_transfer = [on("11 03:52", "Station", "tram"), off("11 03:58", "Airport", "tram")]
  (left, transfer) = each(
    ("11 04:05", straggling_tram()),
    ("11 03:50", straggling_tram()),
    ("11 03:50", uploaded(overdue_transfer, "16 12:00")),
  )
  tap_off = uploaded([off(left, "Station")], "15 12:00")
  kept = after_run(after_run(settled([(night_ride()[..1], 500)]), tap_off), transfer)
  expect kept.journeys.map(journey => journey.charged) == [200]

  expect itemized(run(kept, uploaded(bus("12 08:00")))) == (200, [(1, 200, 275), (0, 200, 0)])
  expect itemized(run(kept, uploaded(bus("11 03:20")))) == (25, [(2, 225, 275)])
}

test "an older upload doesn't bring back a penalty that was lifted and then waived" {
  (left, stray) = each(("11 04:15", "11 04:10"), ("11 03:50", "11 03:45"))
  var kept = settled([(night_ride()[..1], 500)])
  kept = after_run(kept, uploaded([off(left, "Station")], "15 12:00"))
  kept = after_run(kept, uploaded([on(stray, "Station", "tram")], "16 12:00"))
  (adjustment, charged) = itemized(run(kept, uploaded(bus("12 08:00"))))
  expect adjustment == 200 and charged[0] == (0, 200, 300)
}

type Known = never_known | when_settled | before_deadline | after_deadline

// The taps from 04:00 on are in time for their own week either way.
test "no tap of the next week raises a journey once that journey's deadline has passed" {
  week_end = january("11 04:00")
  taps = [
    on("11 03:40"),
    off(each("11 03:50", "11 04:15")),
    on("11 04:10", "b", "tram"),
    on("11 04:20", "b", "tram"),
    off("11 04:30", "d", "tram"),
  ]
  (charged, agreed) = each((0, false), (500, false), (100, true))
  var account = settled([]), early = uploaded([on("12 08:00")], in_time), late = List<Upload>()
  for tap in taps {
    match each(Known.all) {
      :never_known => {}
      :when_settled => account.journeys.push(SettledJourney { taps: [tap], charged, agreed })
      :before_deadline => early.extend(uploaded([tap], in_time))
      :after_deadline => late.extend(uploaded([tap], "16 12:00"))
    }
  }

  at_deadline = charges_in(after_run(account, early, sample_tariff()))
  late_first = after_run(after_run(account, late, sample_tariff()), early, sample_tariff())
  for journey in after_run(account, early + late, sample_tariff()).journeys + late_first.journeys {
    if journey.taps[0].at < week_end {
      expect journey.charged <= model.paid_for(at_deadline, journey.taps)
    }
  }
}

test "whenever the taps around a week's end arrived, an unrelated old upload raises no journey" {
  taps = [
    on("11 03:40"),
    off(each("11 03:50", "11 04:05", "11 04:15")),
    on(each("11 03:55", "11 04:10"), "b", "tram"),
    off(each("11 03:58", "11 04:30"), "d", "tram"),
    on("11 04:40", "d", "ferry"),
  ]
  times = [in_time, "15 12:00", "16 12:00"]
  var uploads = List<Upload>(), account = settled([])
  for tap in taps { uploads.extend(uploaded([tap], times[each(0..3)])) }

  rules = sample_tariff()
  for time in times {
    account = after_run(account, uploads.filter(upload => upload.received == january(time)), rules)
  }

  expect charges_in(after_run(account, old_file(), rules))[1..] == charges_in(account)
}

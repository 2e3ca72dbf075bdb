// Changes of prices, on the example tariff.
import time
import ../fares { Correction, Tap }
import ./cases {
  bus, charged, example, next_day, night_ride, night_tram, run, straggling_tram, to_airport,
}
import ./helpers { in_january, on, sample_tariff, settled, uploaded }
import ./report
import ./tariff { Cap, Change, Penalty, Price, Rules, Transfers, Zone, Zones }

fn rise(day: Int) -> Change { Change { from: in_january(day), fares: [220, 330, 500] } }
fn cut(day: Int) -> Change { Change { from: in_january(day), fares: [100, 150, 200] } }

// Corrects a new rider whose taps each arrive a day after they're made.
fn first_run(changes: List<Change>, taps: [Tap]) -> Correction {
  run(settled([]), next_day(taps), example(changes))
}

fn waivers(made: Correction) -> List<Int> { made.after.map(each => each.waived) }
fn dates(made: Correction) -> List<time.Date?> { made.after.map(each => each.journey.prices_from) }

test "a rise or a cut leaves the earlier rides as they were settled" {
  account = settled([(bus("4 08:00"), 200), (bus("5 08:00"), 200)])
  (change, fare) = each((rise(11), 220), (cut(11), 100))
  made = run(account, uploaded(bus("12 08:00"), "13 12:00"), example([change]))
  expect (made.adjustment, charged(made)) == (fare, [200, 200, fare])
  expect dates(made) == [none, none, in_january(11)]
}

test "a change starts with its fare day by the local clock, and carries on through the next" {
  (first, third) = (try time.Date.of(2027, 7, 1), try time.Date.of(2027, 7, 3))
  changes: List<Change> = [
    Change { from: first, penalty: Penalty { cents: 800, is_capped: false } },
    Change { ..rise(1), from: third },
  ]
  cases: List<(Str, Int, time.Date?)> = [
    ("2027-07-01T02:59:59Z", 500, none),
    ("2027-07-01T03:00:00Z", 800, first),
    ("2027-07-03T08:00:00Z", 800, third),
  ]
  for (at, cents, from) in cases {
    made = first_run(changes, [Tap { ..on("4 08:00", "Market"), at: try time.parse(at) }])
    expect (charged(made), dates(made)) == ([cents], [from])
  }
}

test "a journey across a change keeps its day's rules, and its later trip is compared at the new" {
  no_window = Transfers { window_minutes: 0, max_count: 2, fee: 50 }
  (change, fare) = each((Change { ..rise(6), transfers: no_window }, 475), (cut(6), 400))
  made = first_run([change], bus("6 03:40") + night_tram(6))
  expect (charged(made), dates(made)) == ([fare], [none])
}

test "a trip by itself has the zones of its own day, and its journey has those of the first" {
  moved = Change { from: in_january(6), stops: Map.of_pairs([("Airport", 1)]) }
  [joined] = first_run([moved], bus("6 03:40") + night_tram(6)).after else panic("not one journey")
  expect (joined.charged, joined.journey.zones.last) == (400, 3)
}

test "a stop that moves takes the fares and the caps of its new zone" {
  moved = Change { from: in_january(6), stops: Map.of_pairs([("Hospital", 1)]) }
  taps = ["5 08:00", "6 08:00", "6 12:00", "6 17:00"].flat_map(at => bus(at, "Hospital"))
  made = first_run([moved], taps)
  expect charged(made) == [300, 200, 200, 150]
  expect made.after[3].capped_by == example().rules.caps[0]
}

test "a stop can move to a new zone, if the change gives a fare for it" {
  stops: Map<Text, Zone> = Map.of_pairs([("Airport", 4)])
  moved = Change { from: in_january(6), stops, fares: [220, 330, 500, 600] }
  expect charged(first_run([moved], bus("6 08:00", "Airport"))) == [600]
}

test "an overdue tap off finishes its ride at the prices of that ride's day" {
  account = settled([(bus("4 08:00")[..1], 500)])
  made = run(account, uploaded(bus("4 08:00")[1..], "20 12:00"), example([rise(11)]))
  expect made.adjustment == -300
}

test "a change that's entered after its date is collected only in open weeks, but always refunded" {
  account = settled([(bus("4 08:00"), 200), (bus("11 08:00"), 200)])
  late = uploaded(bus("12 08:00"), "15 12:00")
  made = run(account, late, example([rise(4)]))
  expect (made.adjustment, charged(made), waivers(made)) == (240, [200, 220, 220], [20, 0, 0])
  expect charged(run(account, late, example([cut(4)]))) == [100, 100, 100]
}

fn daily(cents: Price) -> Cap { Cap { period: :daily, cents, zones: none } }
fn weekly(cents: Price) -> Cap { Cap { period: :weekly, cents, zones: none } }

test "a midweek change brings its daily caps at once, and its weekly caps the week after" {
  taps = to_airport([5, 6, 7, 8, 11, 12, 13, 14, 15, 16])
  change = Change { from: in_january(6), caps: [daily(400), weekly(2000)] }
  expect charged(first_run([change], taps)) == [450, 400, 350, 0, 400, 400, 400, 400, 400, 0]
  expect charged(first_run([Change { ..change, caps: [] }], taps))
    == [450, 450, 300, 0, 450, 450, 450, 450, 450, 450]
}

test "a change on a week's first day brings its weekly caps at once" {
  taps = bus("11 03:40", "Airport") + bus("11 08:00", "Airport") + bus("12 08:00")
  change = Change { from: in_january(11), caps: [weekly(300)] }
  expect charged(first_run([change], taps)) == [450, 300, 0]
}

test "a transfer across a change adds no more than the new caps would let its trip be charged" {
  change = Change { from: in_january(6), caps: [daily(100)] }
  [joined] = first_run([change], bus("6 03:40") + night_tram(6)).after else panic("not one journey")
  expect (joined.charged, joined.transfer_discount) == (300, 175)
}

test "of two caps that are as tight, the one that's listed first is named" {
  (first, second) = each((daily(100), weekly(100)), (weekly(100), daily(100)))
  changes: List<Change> = [Change { from: in_january(4), caps: [first, second] }, rise(5)]
  expect first_run(changes, bus(each("4 08:00", "5 08:00"))).after[0].capped_by == first
}

fn window(day: Int, window_minutes: u32) -> Change {
  Change { from: in_january(day), transfers: Transfers { window_minutes, max_count: 2, fee: 25 } }
}

test "a straggler is waived as far back as its journey's own window reaches" {
  changes: List<Change> = [window(6, 180), window(11, 60)]
  account = settled([(bus("11 01:30"), 200)])
  (straggler, tuesday) = (straggling_tram(), uploaded(bus("12 08:00"), "13 12:00"))
  kept = run(account, straggler, example(changes)).account()
  for made in [
    run(account, straggler + tuesday, example(changes)),
    run(kept, tuesday, example(changes)),
  ] {
    expect (made.adjustment, charged(made), waivers(made)) == (200, [200, 200], [275, 0])
  }

  expect run(account, uploaded(night_tram(), "13 12:00") + tuesday, example(changes)).adjustment
    == 475
}

test "a straggler is kept if only an earlier day's window reaches it" {
  changes: List<Change> = [window(9, 3 * 24 * 60), window(10, 0)]
  kept =
    run(settled([]), uploaded(bus("11 20:00", "Airport"), "16 12:00"), example(changes)).account()
  made = run(kept, uploaded(bus("9 08:00"), "13 12:00"), example(changes))
  expect (charged(made), waivers(made)) == ([200], [275])
}

test "a wide window makes no straggler of a tap that none of its closed days can reach" {
  changes: List<Change> =
    each([window(11, 600)], [window(20, 600)], [window(5, 600), window(10, 60)])
  expect run(settled([]), uploaded(bus("11 08:00"), "16 12:00"), example(changes)).stragglers == []
}

// But for the stray tap, the journey ran on past 04:00.
test "a piece that an overdue tap cuts from a journey across a change costs no more than it did" {
  late = uploaded(bus("6 03:40") + night_tram(6))
    + uploaded([on("6 03:45", "Market", "ferry")], "20 12:00")
  expect charged(run(settled([]), late)) == [475, 0, 0, 0]
  expect charged(run(settled([]), late, example([cut(6)]))) == [400, 0, 0, 0]
}

// This is why README.md says to enter a wider window before its date.
test "a tap that was run before a wider window was entered isn't known to be a straggler" {
  late = uploaded(bus("11 08:00", "Airport"), "16 12:00")
  wider: List<Change> = [window(6, 360)]
  (aware, unaware) = (run(settled([]), late, example(wider)), run(settled([]), late))
  expect charged(run(aware.account(), uploaded(night_ride()), example(wider))) == [200]
  expect charged(run(unaware.account(), uploaded(night_ride()), example(wider))) == [475]
}

test "a weekly cap for some zones counts each journey by the zones of its own day" {
  cap = Cap { period: :weekly, cents: 500, zones: Zones { first: 1, last: 2 } }
  moved = Change { from: in_january(6), stops: Map.of_pairs([("Airport", 2)]) }
  capped = sample_tariff(Rules { ..example([moved]).rules, caps: [cap] })
  taps = to_airport([4, 6, 7])
  made = fares.correct(capped, [], uploaded(taps, "8 12:00"))[0]
  expect charged(made) == [450, 300, 200]
  expect report.explain(capped, made)
    .ends_with("fare 3.00, 1.00 over the weekly cap for zones 1-2, prices from 2027-01-06\n")
}

test "a change that gives no setting is in force, and is named after what's waived" {
  changes: List<Change> = [Change { from: in_january(5) }]
  account = settled([(bus("4 08:00"), 200), (bus("5 08:00"), 200)])
  made = run(account, uploaded(bus("5 08:20") + bus("5 08:40"), "20 12:00"), example(changes))
  text = report.explain(example(changes), made)
  expect text.starts_with("ann: nothing to pay or refund\n") and text.count("prices from") == 1
  expect text.ends_with(
    "fare 2.50, 2 transfers, 0.50 waived after the deadline, prices from 2027-01-05\n"
  )
}

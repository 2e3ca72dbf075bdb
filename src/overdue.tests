// Taps that arrive after their own week's deadline, in their run and in later ones.
import ../fares { SettledJourney, Upload }
import ./cases { after_run, itemized, outcome, run, run_on_sample, total_charged }
import ./helpers { in_time, off, on, overdue, ride, rides, sample_tariff, settled, uploaded }

test "an overdue tap may lower a charge" {
  account = settled([([on("4 08:00")], 500), (ride("4 08:30"), 200)])
  expect outcome(run_on_sample(account, uploaded([off("4 08:10")], overdue))) == (-475, [225])
}

test "a tap's first arrival decides whether it's overdue" {
  (first, second) = each((in_time, overdue), (overdue, in_time))
  late = uploaded(ride("4 08:00"), first) + uploaded(ride("4 08:00"), second)
  expect outcome(run_on_sample(settled([]), late)) == (200, [200])
}

test "an overdue fare isn't taken out of a refund" {
  late = uploaded([off("4 08:10")], each(in_time, overdue)) + uploaded(ride("5 08:00"), overdue)
  expect outcome(run_on_sample(settled([([on("4 08:00")], 500)]), late)) == (-300, [200, 0])
}

test "an overdue fare isn't taken out of the refund of an overcharge, then or in a later run" {
  account = settled([(ride("4 08:00"), 400), ([on("4 08:20", "b", "tram")], 0)])
  later = uploaded(ride("19 08:00"), "21 12:00")
  expect outcome(run_on_sample(account, later)) == (0, [200, 0, 200])

  correction = run_on_sample(account, uploaded([off("4 08:50", "d", "tram")], "20 12:00"))
  expect correction.adjustment == -200
  expect outcome(run_on_sample(correction.account(), later)) == (200, [200, 200])
}

test "an overdue tap doesn't move a charge to a journey that was settled for less" {
  account = settled([(ride("4 08:00"), 0), (ride("4 08:30"), 200)])
  expect outcome(run_on_sample(account, uploaded([on("4 08:20", "b", "tram")], overdue)))
    == (-200, [0, 0, 0])
}

test "overdue taps that join two journeys and then split them don't move a charge between them" {
  full = [(ride("4 08:00"), 200), (ride("4 10:00"), 200), (ride("4 12:00"), 150)]
  account = settled(full + [(ride("4 17:00"), 0), ([off("4 17:50", "d", "tram")], 500)])
  joining = uploaded([on("4 17:40", "b", "tram")], overdue)
  splitting = uploaded([on("4 17:05", "a", "ferry")], "15 12:00")
  expect outcome(run_on_sample(account, joining + splitting)).1[3] == 0

  joined = run_on_sample(account, joining).account()
  expect joined.journeys[3].charged == 450
  expect outcome(run_on_sample(joined, splitting)).1[3] == 0
}

test "half of an overdue trip can bring a refund that the whole trip doesn't" {
  account = settled([(rides(["4 08:00", "4 08:40"]), 225)])
  expect outcome(run_on_sample(account, uploaded([on("4 08:20")], overdue))) == (-25, [200, 0, 0])
  expect outcome(run_on_sample(account, uploaded(ride("4 08:20"), overdue))) == (0, [225])
}

test "a stray overdue tap can cancel the refund that another would have brought" {
  account = settled([([on("4 08:00")], 500)])
  tap_off = uploaded([off("4 08:10")], overdue)
  stray = uploaded([on("4 08:05", "b", "tram")], "15 12:00")
  expect outcome(run_on_sample(account, tap_off + stray)) == (0, [500, 0, 0])
  expect outcome(run_on_sample(run_on_sample(account, tap_off).account(), stray))
    == (0, [200, 0, 0])
}

test "a later run doesn't collect what was waived" {
  account = run_on_sample(settled([]), uploaded(ride("4 08:00"), overdue)).account()
  expect outcome(run_on_sample(account, uploaded(ride("12 08:00"), "15 12:00"))) == (200, [0, 200])

  // The office has found a file that arrived before the deadline.
  expect outcome(run_on_sample(account, uploaded(ride("5 08:00"), in_time))) == (200, [0, 200])
}

test "an overdue trip doesn't raise the next week's charges by breaking up a transfer" {
  account = settled([(rides(["11 04:10", "11 05:00"]), 225)])
  correction = run_on_sample(account, uploaded(ride("11 03:50"), overdue))
  expect correction.after.map(charge => charge.charged) == [225, 0]
  expect outcome(run_on_sample(correction.account(), uploaded(ride("15 08:00"), "15 12:00")))
    == (200, [225, 0, 200])
}

test "an overdue tap doesn't shrink the refund that a later, timely one brings to a closed week" {
  account = settled([([on("11 03:20")], 0), ([on("11 03:50", "b", "tram")], 500)])
  later = uploaded([off("11 04:05", "a", "tram")], "16 12:00")
  expect outcome(run_on_sample(account, later)) == (-300, [0, 200])

  correction = run_on_sample(account, uploaded([off("11 03:30")], "15 12:00"))
  expect correction.adjustment == 0
  expect outcome(run_on_sample(correction.account(), later)) == (-300, [200])
}

test "a timely transfer is charged for, on a journey whose penalty an overdue tap lifted" {
  account = settled([([on("4 08:00", "Market")], 500)])
  kept = after_run(account, uploaded([off("4 08:10", "Station")], "20 12:00"))
  transfer = [on("4 08:12", "Station", "tram"), off("4 08:20", "Hospital", "tram")]
  expect itemized(run(kept, uploaded(transfer))) == (125, [(1, 325, 0)])
}

type Fate = settled_free | settled_dear | first_run | second_run

// Drawn travel seldom has a timely tap change a closed week, so this tries every small case. The
// week ends at 04:00, so only the last two taps are in time.
test "no later run costs more for an overdue tap when journeys cross the end of a closed week" {
  taps = [
    on("11 03:20"),
    off("11 03:30", each("b", "d")),
    on("11 03:50", "b", "tram"),
    off("11 03:55", "d", "tram"),
    off("11 04:05", "a", "tram"),
    on("11 04:10", "a", "tram"),
  ]
  var account = settled([]), runs = [List<Upload>(), List<Upload>()]
  for tap in taps {
    match each(Fate.all) {
      :settled_free => account.journeys.push(SettledJourney { taps: [tap], charged: 0 })
      :settled_dear => account.journeys.push(SettledJourney { taps: [tap], charged: 500 })
      :first_run => runs[0].extend(uploaded([tap], "15 12:00"))
      :second_run => runs[1].extend(uploaded([tap], "16 12:00"))
    }
  }

  rules = sample_tariff()
  var if_lost = copy account
  for batch in runs {
    account = after_run(account, batch, rules)
    if_lost = after_run(if_lost, batch.filter(upload => upload.tap.at >= taps[4].at), rules)
    expect total_charged(account) <= total_charged(if_lost)
  }
}

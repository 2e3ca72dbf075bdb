// Trips that are known only from overdue taps aren't charged for.
import ./cases {
  amounts, bus, lone_tap, outcome, overdue_transfer, run, run_on_sample, tariff_file, tram,
}
import ./formats
import ./helpers { off, on, overdue, ride, settled, uploaded }

test "an overdue trip is listed, and its fare is waived" {
  correction = run_on_sample(settled([]), uploaded(ride("4 08:00"), overdue))
  expect correction.adjustment == 0
  expect correction.after.map(charge => (charge.waived, charge.charged)) == [(200, 0)]
  expect correction.overdue_taps == ride("4 08:00")
}

test "an overdue transfer doesn't raise the journey that it extends" {
  account = settled([(ride("4 08:30"), 200)])
  late = ride(each("4 08:00", "4 09:00"), "a", "d")
  expect outcome(run_on_sample(account, uploaded(late, overdue))) == (0, [200])
}

test "an overdue transfer isn't set against the penalty that another overdue tap lifts" {
  account = settled([([on("4 08:00")], 500)])
  tap_off = uploaded([off("4 08:10")], overdue)
  trip = uploaded(ride(each("4 07:30", "4 08:20"), "b", "d"), overdue)
  expect outcome(run_on_sample(account, tap_off)) == (-300, [200])
  expect outcome(run_on_sample(account, tap_off + trip)) == (-300, [200])
  expect outcome(run_on_sample(run_on_sample(account, trip).account(), tap_off)) == (-300, [200])
}

test "an overdue transfer doesn't take a newly finished trip out of a full cap's zones" {
  account = settled([
    (ride("4 08:00"), 200),
    (ride("4 10:00"), 200),
    (ride("4 12:00"), 150),
    ([on("4 17:00")], 500),
  ])
  late = uploaded([off("4 17:10")] + ride("4 17:20", "b", "d"), overdue)
  expect outcome(run_on_sample(account, late)) == (-500, [200, 200, 150, 0])
}

fn capped_penalties() -> Tariff {
  formats.read_tariff(tariff_file.replace(`"is_capped": false`, `"is_capped": true`))
}

test "an overdue transfer isn't charged for when a timely tap makes room under a cap" {
  account = settled([([on("4 06:00", "Market")], 500), (lone_tap(4), 50)])
  first = run(account, overdue_transfer(), capped_penalties())
  expect first.adjustment == 0

  tap_off = uploaded([off("4 06:10", "Station")], "6 12:00")
  second = run(first.account(), tap_off, capped_penalties())
  expect second.adjustment == -150 and amounts(second) == [(200, 0, 0), (200, 0, 275)]
}

test "an overdue ride isn't charged for in place of a trip that it splits off" {
  account = settled([(bus("4 08:30") + tram("4 09:20", "Airport"), 475)])
  expect outcome(run(account, uploaded(bus("4 08:00", "Airport"), "20 12:00"))) == (-275, [200, 0])
}

test "a ride that came in time is charged, though it would be a transfer but for an overdue trip" {
  night = uploaded(bus("11 03:25") + tram("11 03:55", "Market"), "16 12:00")
  last = uploaded(bus("11 04:40"), "16 12:00")
  made = each(run(settled([]), night + last), run(run(settled([]), night).account(), last))
  expect outcome(made) == (200, [0, 200])
  expect outcome(run(made.account(), uploaded(lone_tap(5), "18 12:00"))) == (0, [0, 0, 200])
}

// Trips that are known only from overdue taps, on the example tariff.
import ./cases { amounts, bus, example_file, lone_tap, outcome, run, tram }
import ./formats
import ./helpers { off, on, settled, uploaded }

fn capped_penalties() -> Tariff {
  formats.read_tariff(example_file.replace(`"is_capped": false`, `"is_capped": true`))
}

// These finish the lone tap's ride on the 4th, and take it on to the airport.
fn overdue_transfer() -> List<accounts.Upload> {
  uploaded([off("4 08:10", "Station")] + tram("4 08:20", "Airport"), "20 12:00")
}

test "an overdue transfer isn't charged for when a timely tap makes room under a cap" {
  account = settled([([on("4 06:00", "Market")], 500), (lone_tap(4), 50)])
  first = run(account, overdue_transfer(), capped_penalties())
  expect first.adjustment == 0

  tap_off = uploaded([off("4 06:10", "Station")], "6 12:00")
  second = run(first.account(), tap_off, capped_penalties())
  expect second.adjustment == -150 and amounts(second) == [(200, 0, 0), (200, 0, 275)]
}

test "nor is it charged for in place of a trip that it splits off" {
  account = settled([(bus("4 08:30") + tram("4 09:20", "Airport"), 475)])
  expect outcome(run(account, uploaded(bus("4 08:00", "Airport"), "20 12:00"))) == (-275, [200, 0])
}

test "a ride that came in time is charged, though it would be a transfer but for an overdue trip" {
  night = uploaded(bus("11 03:25") + tram("11 03:55", "Market"), "16 12:00")
  last = uploaded(bus("11 04:40"), "16 12:00")
  made = each(run(settled([]), night + last), run(run(settled([]), night).account(), last))
  expect outcome(made) == (200, [0, 200])
  expect outcome(run(made.account(), uploaded(lone_tap(5), "18 12:00"))) == (0, [0, 0, 200])
}

import ./helpers { in_time, off, on, overdue, ride, rides, sample_tariff, settled, uploaded }

fn corrected(account: Account, uploads: [Upload]) -> Correction {
  correct_rider(sample_tariff(), account, uploads) else panic("expected a correction")
}

// The adjustment, and what each journey is charged afterward.
fn outcome(account: Account, uploads: [Upload]) -> (Int, List<Int>) {
  correction = corrected(account, uploads)
  (correction.adjustment, correction.after.map(charge => charge.charged))
}

test "a late tap completes an unfinished journey" {
  account = settled([([on("4 08:00")], 500)])
  expect outcome(account, uploaded([off("4 08:10")])) == (-300, [200])
  expect corrected(account, uploaded([off("4 08:10")])).before == account.journeys
}

test "a late tap joins two trips" {
  account = settled([([on("4 08:00")], 500), (ride("4 08:30"), 200)])
  expect outcome(account, uploaded([off("4 08:10")])) == (-475, [225])
}

test "a late trip brings the weekly cap forward" {
  account = settled([
    (ride("5 08:00", "a", "d"), 450),
    (ride("6 08:00", "a", "d"), 450),
    (ride("7 08:00", "a", "d"), 450),
    (ride("8 08:00"), 150),
  ])
  expect outcome(account, uploaded(ride("4 08:00"))) == (0, [200, 450, 450, 400, 0])
}

test "a late trip is charged, once however often it's uploaded" {
  uploads = uploaded(ride("4 08:00") + ride("4 08:00"))
  expect outcome(settled([]), uploads) == (200, [200])
  expect correct_rider(sample_tariff(), corrected(settled([]), uploads).account(), uploads) is none
}

test "a duplicate changes nothing, even if the settled charge was wrong" {
  account = settled([(ride("4 08:00"), each(0, 9999))])
  expect correct_rider(sample_tariff(), account, uploaded(ride("4 08:00"))) is none
}

test "records that can't be right are refused" {
  late = uploaded(ride("5 08:00"))
  twice = settled([(ride("4 08:00"), 200), ([on("4 08:00")], 500)])
  expect corrected(twice, late) fails Problem.settled_twice(on("4 08:00"))

  huge = settled([(ride("4 08:00"), Int.max_value()), (ride("4 10:00"), 1)])
  expect corrected(huge, late) fails Problem.total_too_large

  expect corrected(
    settled([]),
    uploaded([on("5 08:00")], "5 07:59"),
  ) fails Problem.received_too_soon(on("5 08:00"))
}

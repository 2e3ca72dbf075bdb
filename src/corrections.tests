// One rider's correction when the taps come in time, on the sample tariff.
import ./cases { outcome, run_on_sample }
import ./helpers { off, on, ride, sample_tariff, settled, uploaded }

test "a late tap completes an unfinished journey" {
  account = settled([([on("4 08:00")], 500)])
  expect outcome(run_on_sample(account, uploaded([off("4 08:10")]))) == (-300, [200])
  expect run_on_sample(account, uploaded([off("4 08:10")])).before == account.journeys
}

test "a late tap joins two trips" {
  account = settled([([on("4 08:00")], 500), (ride("4 08:30"), 200)])
  expect outcome(run_on_sample(account, uploaded([off("4 08:10")]))) == (-475, [225])
}

test "a late trip brings the weekly cap forward" {
  account = settled([
    (ride("5 08:00", "a", "d"), 450),
    (ride("6 08:00", "a", "d"), 450),
    (ride("7 08:00", "a", "d"), 450),
    (ride("8 08:00"), 150),
  ])
  expect outcome(run_on_sample(account, uploaded(ride("4 08:00")))) == (0, [200, 450, 450, 400, 0])
}

test "a late trip is charged, once however often it's uploaded" {
  uploads = uploaded(ride("4 08:00") + ride("4 08:00"))
  expect outcome(run_on_sample(settled([]), uploads)) == (200, [200])
  expect correct_rider(sample_tariff(), run_on_sample(settled([]), uploads).account(), uploads)
    is none
}

test "a duplicate changes nothing, even if the settled charge was wrong" {
  account = settled([(ride("4 08:00"), each(0, 9999))])
  expect correct_rider(sample_tariff(), account, uploaded(ride("4 08:00"))) is none
}

test "records that can't be right are refused" {
  late = uploaded(ride("5 08:00"))
  twice = settled([(ride("4 08:00"), 200), ([on("4 08:00")], 500)])
  expect correct_rider(sample_tariff(), twice, late) fails Problem.settled_twice(on("4 08:00"))

  huge = settled([(ride("4 08:00"), Int.max_value()), (ride("4 10:00"), 1)])
  expect correct_rider(sample_tariff(), huge, late) fails Problem.total_too_large

  expect correct_rider(
    sample_tariff(),
    settled([]),
    uploaded([on("5 08:00")], "5 07:59"),
  ) fails Problem.received_too_soon(on("5 08:00"))
}

test "an undercharge is put right only until its deadline" {
  account = settled([(ride("4 08:00"), 50)])
  expect outcome(run_on_sample(account, uploaded(ride("12 08:00"), "14 03:59:59")))
    == (350, [200, 200])
  expect outcome(run_on_sample(account, uploaded(ride("12 08:00"), "14 04:00"))) == (200, [50, 200])
}

test "a closed week that was capped in another order is left alone" {
  account = settled([(ride("4 08:00"), 150), (ride("4 10:00"), 200), (ride("4 12:00"), 200)])
  expect outcome(run_on_sample(account, uploaded(ride("12 08:00"), "15 12:00")))
    == (200, [150, 200, 200, 200])
}

test "a transfer out of a full cap's zones collects no more than a separate trip" {
  account = settled([
    (ride("4 08:00"), 200),
    (ride("4 10:00"), 200),
    (ride("4 12:00"), 150),
    (ride("4 17:00"), 0),
  ])
  expect outcome(run_on_sample(account, uploaded(ride("4 17:20", "b", "c"))))
    == (300, [200, 200, 150, 300])
  expect outcome(run_on_sample(account, uploaded(ride("4 18:20", "b", "c"))))
    == (300, [200, 200, 150, 0, 300])
}

import ./cases { outcome, run_on_sample }
import ./helpers { in_time, off, on, overdue, ride, rides, sample_tariff, settled, uploaded }

test "a late tap completes an unfinished journey" {
  account = settled([([on("4 08:00")], 500)])
  expect outcome(run_on_sample(account, uploaded([off("4 08:10")]))) == (-300, [200])
  expect run_on_sample(account, uploaded([off("4 08:10")])).before == account.journeys
}

test "a late tap joins two trips" {
  account = settled([([on("4 08:00")], 500), (ride("4 08:30"), 200)])
  expect outcome(run_on_sample(account, uploaded([off("4 08:10")]))) == (-475, [225])
}

test "a late trip brings the weekly cap forward" {
  account = settled([
    (ride("5 08:00", "a", "d"), 450),
    (ride("6 08:00", "a", "d"), 450),
    (ride("7 08:00", "a", "d"), 450),
    (ride("8 08:00"), 150),
  ])
  expect outcome(run_on_sample(account, uploaded(ride("4 08:00")))) == (0, [200, 450, 450, 400, 0])
}

test "a late trip is charged, once however often it's uploaded" {
  uploads = uploaded(ride("4 08:00") + ride("4 08:00"))
  expect outcome(run_on_sample(settled([]), uploads)) == (200, [200])
  expect correct_rider(sample_tariff(), run_on_sample(settled([]), uploads).account(), uploads)
    is none
}

test "a duplicate changes nothing, even if the settled charge was wrong" {
  account = settled([(ride("4 08:00"), each(0, 9999))])
  expect correct_rider(sample_tariff(), account, uploaded(ride("4 08:00"))) is none
}

test "records that can't be right are refused" {
  late = uploaded(ride("5 08:00"))
  twice = settled([(ride("4 08:00"), 200), ([on("4 08:00")], 500)])
  expect correct_rider(sample_tariff(), twice, late) fails Problem.settled_twice(on("4 08:00"))

  huge = settled([(ride("4 08:00"), Int.max_value()), (ride("4 10:00"), 1)])
  expect correct_rider(sample_tariff(), huge, late) fails Problem.total_too_large

  expect correct_rider(
    sample_tariff(),
    settled([]),
    uploaded([on("5 08:00")], "5 07:59"),
  ) fails Problem.received_too_soon(on("5 08:00"))
}

test "an overdue tap may lower a charge" {
  account = settled([([on("4 08:00")], 500), (ride("4 08:30"), 200)])
  expect outcome(run_on_sample(account, uploaded([off("4 08:10")], overdue))) == (-475, [225])
}

test "an overdue trip is listed, and its fare is waived" {
  correction = run_on_sample(settled([]), uploaded(ride("4 08:00"), overdue))
  expect correction.adjustment == 0
  expect correction.after.map(charge => (charge.waived, charge.charged)) == [(200, 0)]
  expect correction.overdue_taps == ride("4 08:00")
}

test "an overdue transfer doesn't raise the journey that it extends" {
  account = settled([(ride("4 08:30"), 200)])
  late = ride(each("4 08:00", "4 09:00"), "a", "d")
  expect outcome(run_on_sample(account, uploaded(late, overdue))) == (0, [200])
}

test "an overdue fare isn't taken out of a refund" {
  late = uploaded([off("4 08:10")], each(in_time, overdue)) + uploaded(ride("5 08:00"), overdue)
  expect outcome(run_on_sample(settled([([on("4 08:00")], 500)]), late)) == (-300, [200, 0])
}

test "a tap's first arrival decides whether it's overdue" {
  (first, second) = each((in_time, overdue), (overdue, in_time))
  late = uploaded(ride("4 08:00"), first) + uploaded(ride("4 08:00"), second)
  expect outcome(run_on_sample(settled([]), late)) == (200, [200])
}

test "a later run doesn't collect what was waived" {
  account = run_on_sample(settled([]), uploaded(ride("4 08:00"), overdue)).account()
  expect outcome(run_on_sample(account, uploaded(ride("12 08:00"), "15 12:00"))) == (200, [0, 200])

  // The office has found a file that arrived before the deadline.
  expect outcome(run_on_sample(account, uploaded(ride("5 08:00"), in_time))) == (200, [0, 200])
}

test "an undercharge is put right only until its deadline" {
  account = settled([(ride("4 08:00"), 50)])
  expect outcome(run_on_sample(account, uploaded(ride("12 08:00"), "14 03:59:59")))
    == (350, [200, 200])
  expect outcome(run_on_sample(account, uploaded(ride("12 08:00"), "14 04:00"))) == (200, [50, 200])
}

test "an overdue trip doesn't raise the next week's charges by breaking up a transfer" {
  account = settled([(rides(["11 04:10", "11 05:00"]), 225)])
  correction = run_on_sample(account, uploaded(ride("11 03:50"), overdue))
  expect correction.after.map(charge => charge.charged) == [225, 0]
  expect outcome(run_on_sample(correction.account(), uploaded(ride("15 08:00"), "15 12:00")))
    == (200, [225, 0, 200])
}

test "a closed week that was capped in another order is left alone" {
  account = settled([(ride("4 08:00"), 150), (ride("4 10:00"), 200), (ride("4 12:00"), 200)])
  expect outcome(run_on_sample(account, uploaded(ride("12 08:00"), "15 12:00")))
    == (200, [150, 200, 200, 200])
}

test "a transfer out of a full cap's zones collects no more than a separate trip" {
  account = settled([
    (ride("4 08:00"), 200),
    (ride("4 10:00"), 200),
    (ride("4 12:00"), 150),
    (ride("4 17:00"), 0),
  ])
  expect outcome(run_on_sample(account, uploaded(ride("4 17:20", "b", "c"))))
    == (300, [200, 200, 150, 300])
  expect outcome(run_on_sample(account, uploaded(ride("4 18:20", "b", "c"))))
    == (300, [200, 200, 150, 0, 300])
}

test "an overdue fare isn't taken out of the refund of an overcharge, then or in a later run" {
  account = settled([(ride("4 08:00"), 400), ([on("4 08:20", "b", "tram")], 0)])
  later = uploaded(ride("19 08:00"), "21 12:00")
  expect outcome(run_on_sample(account, later)) == (0, [200, 0, 200])

  correction = run_on_sample(account, uploaded([off("4 08:50", "d", "tram")], "20 12:00"))
  expect correction.adjustment == -200
  expect outcome(run_on_sample(correction.account(), later)) == (200, [200, 200])
}

test "an overdue tap doesn't move a charge to a journey that was settled for less" {
  account = settled([(ride("4 08:00"), 0), (ride("4 08:30"), 200)])
  expect outcome(run_on_sample(account, uploaded([on("4 08:20", "b", "tram")], overdue)))
    == (-200, [0, 0, 0])
}

test "an account that has overdue taps but no record without them is priced by the tariff" {
  account = Account {
    ..settled([(ride("4 08:00"), 200), (ride("12 08:00"), 0)]),
    overdue_taps: [on("4 08:00")] + ride("12 08:00"),
  }

  expect outcome(run_on_sample(account, uploaded(ride("13 08:00"), "15 12:00")))
    == (200, [200, 0, 200])
}

test "between runs, the office may drop old weeks and settle new journeys" {
  var account = run_on_sample(
    settled([([on("4 08:00")], 500)]),
    uploaded([off("4 08:10"), on("12 08:00")], "22 12:00"),
  ).account()
  account.journeys.remove(0)
  account.journeys.push(SettledJourney { taps: ride("13 08:00"), charged: 150 })

  correction = run_on_sample(account, uploaded(ride("23 08:00"), "24 12:00"))
  expect correction.after.map(charge => charge.charged) == [0, 150, 200]
  expect correction.without_overdue
    == settled([(ride("13 08:00"), 150), (ride("23 08:00"), 200)]).journeys
}

test "a damaged record of the journeys without overdue taps is refused" {
  account =
    run_on_sample(settled([([on("4 08:00")], 500)]), uploaded([off("4 08:10")], overdue)).account()
  late = uploaded(ride("15 08:00"), "15 12:00")
  twice = settled([([on("4 08:00")], 500), ([on("4 08:00")], 0)]).journeys
  expect correct_rider(
    sample_tariff(),
    Account { ..account, without_overdue: twice },
    late,
  ) fails Problem.settled_twice(on("4 08:00"))

  huge = settled([([on("4 08:00")], Int.max_value())]).journeys
  expect correct_rider(
    sample_tariff(),
    Account { ..account, without_overdue: huge },
    late,
  ) fails Problem.total_too_large
}

test "an overdue tap doesn't shrink the refund that a later, timely one brings to a closed week" {
  account = settled([([on("11 03:20")], 0), ([on("11 03:50", "b", "tram")], 500)])
  later = uploaded([off("11 04:05", "a", "tram")], "16 12:00")
  expect outcome(run_on_sample(account, later)) == (-300, [0, 200])

  correction = run_on_sample(account, uploaded([off("11 03:30")], "15 12:00"))
  expect correction.adjustment == 0
  expect outcome(run_on_sample(correction.account(), later)) == (-300, [200])
}

test "an overdue transfer isn't set against the penalty that another overdue tap lifts" {
  account = settled([([on("4 08:00")], 500)])
  tap_off = uploaded([off("4 08:10")], overdue)
  trip = uploaded(ride(each("4 07:30", "4 08:20"), "b", "d"), overdue)
  expect outcome(run_on_sample(account, tap_off)) == (-300, [200])
  expect outcome(run_on_sample(account, tap_off + trip)) == (-300, [200])
  expect outcome(run_on_sample(run_on_sample(account, trip).account(), tap_off)) == (-300, [200])
}

test "an overdue transfer doesn't take a newly finished trip out of a full cap's zones" {
  account = settled([
    (ride("4 08:00"), 200),
    (ride("4 10:00"), 200),
    (ride("4 12:00"), 150),
    ([on("4 17:00")], 500),
  ])
  late = uploaded([off("4 17:10")] + ride("4 17:20", "b", "d"), overdue)
  expect outcome(run_on_sample(account, late)) == (-500, [200, 200, 150, 0])
}

test "overdue taps that join two journeys and then split them don't move a charge between them" {
  full = [(ride("4 08:00"), 200), (ride("4 10:00"), 200), (ride("4 12:00"), 150)]
  account = settled(full + [(ride("4 17:00"), 0), ([off("4 17:50", "d", "tram")], 500)])
  joining = uploaded([on("4 17:40", "b", "tram")], overdue)
  splitting = uploaded([on("4 17:05", "a", "ferry")], "15 12:00")
  expect outcome(run_on_sample(account, joining + splitting)).1[3] == 0

  joined = run_on_sample(account, joining).account()
  expect joined.journeys[3].charged == 450
  expect outcome(run_on_sample(joined, splitting)).1[3] == 0
}

test "half of an overdue trip can bring a refund that the whole trip doesn't" {
  account = settled([(rides(["4 08:00", "4 08:40"]), 225)])
  expect outcome(run_on_sample(account, uploaded([on("4 08:20")], overdue))) == (-25, [200, 0, 0])
  expect outcome(run_on_sample(account, uploaded(ride("4 08:20"), overdue))) == (0, [225])
}

test "a stray overdue tap can cancel the refund that another would have brought" {
  account = settled([([on("4 08:00")], 500)])
  tap_off = uploaded([off("4 08:10")], overdue)
  stray = uploaded([on("4 08:05", "b", "tram")], "15 12:00")
  expect outcome(run_on_sample(account, tap_off + stray)) == (0, [500, 0, 0])
  expect outcome(run_on_sample(run_on_sample(account, tap_off).account(), stray))
    == (0, [200, 0, 0])
}

test "an old upload is charged again if its week has been dropped from the account" {
  uploads = uploaded(ride("4 08:00")) + uploaded(ride("20 08:00"), "21 12:00")
  var account = run_on_sample(settled([]), uploads).account()
  account.journeys.remove(0)
  expect outcome(run_on_sample(account, uploads)) == (200, [200, 200])
}

test "a charge that the office raises is refunded after its deadline, if a tap was ever overdue" {
  undercharged = settled([(ride("12 08:00"), 50)])
  var account = run_on_sample(undercharged, uploaded([on("4 08:00")], overdue)).account()
  account.journeys = settled([(ride("12 08:00"), 200)]).journeys
  expect outcome(run_on_sample(account, uploaded(ride("23 08:00"), "24 12:00"))) == (50, [50, 200])
}

test "waived overdue fares fill no cap in the price at the deadline" {
  dear = ["4 08:00", "5 08:00", "6 08:00", "7 08:00"].flat_map(at => ride(at, "a", "d"))
  account = run_on_sample(settled([(ride("11 03:40"), 200)]), uploaded(dear, overdue)).account()
  transfer = uploaded(ride("11 04:10", "a", "d"), "16 12:00")
  expect outcome(run_on_sample(account, transfer)) == (0, [0, 0, 0, 0, 200])
}

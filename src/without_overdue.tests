// The account's record of the journeys without overdue taps.
import ./cases { outcome, run_on_sample }
import ./corrections { Problem, correct_rider }
import ./helpers { off, on, overdue, ride, sample_tariff, settled, uploaded }

test "an account that has overdue taps but no record without them is priced by the tariff" {
  account = Account {
    ..settled([(ride("4 08:00"), 200), (ride("12 08:00"), 0)]),
    overdue_taps: [on("4 08:00")] + ride("12 08:00"),
  }

  expect outcome(run_on_sample(account, uploaded(ride("13 08:00"), "15 12:00")))
    == (200, [200, 0, 200])
}

test "between runs, the office may drop old weeks and settle new journeys" {
  var account = run_on_sample(
    settled([([on("4 08:00")], 500)]),
    uploaded([off("4 08:10"), on("12 08:00")], "22 12:00"),
  ).account()
  account.journeys.remove(0)
  account.journeys.push(SettledJourney { taps: ride("13 08:00"), charged: 150 })

  correction = run_on_sample(account, uploaded(ride("23 08:00"), "24 12:00"))
  expect correction.after.map(charge => charge.charged) == [0, 150, 200]
  expect correction.without_overdue
    == settled([(ride("13 08:00"), 150), (ride("23 08:00"), 200)]).journeys
}

test "a damaged record of the journeys without overdue taps is refused" {
  account =
    run_on_sample(settled([([on("4 08:00")], 500)]), uploaded([off("4 08:10")], overdue)).account()
  late = uploaded(ride("15 08:00"), "15 12:00")
  twice = settled([([on("4 08:00")], 500), ([on("4 08:00")], 0)]).journeys
  expect correct_rider(
    sample_tariff(),
    Account { ..account, without_overdue: twice },
    late,
  ) fails Problem.settled_twice(on("4 08:00"))

  huge = settled([([on("4 08:00")], Int.max_value())]).journeys
  expect correct_rider(
    sample_tariff(),
    Account { ..account, without_overdue: huge },
    late,
  ) fails Problem.total_too_large
}

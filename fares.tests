// Batches of several riders, their refusals, and settling them.
import ./src/cases { bus, example }
import ./src/helpers { in_time, off, on, ride, sample_tariff, settled, uploaded }

fn three_accounts() -> List<Account> {
  ["cy", "ann", "di"].map(rider => settled([([on("4 08:00")], 500)], rider))
}

// Bo is new, and Di's tap is a duplicate.
fn late_taps() -> List<Upload> {
  uploaded([off("4 08:10")], in_time, "cy")
    + uploaded(ride("4 08:00"), in_time, "bo")
    + uploaded([on("4 08:00")], in_time, "di")
    + uploaded(ride("5 08:00"), in_time, "cy")
}

test "each rider with a new tap gets one adjustment" {
  made = correct(sample_tariff(), three_accounts(), late_taps())
  expect made.map(each => "{each.rider} {each.adjustment}") == ["bo 200", "cy -100"]
}

test "once a batch is settled, it changes nothing more" {
  kept = settle(three_accounts(), correct(sample_tariff(), three_accounts(), late_taps()))
  expect kept == [
    settled([(ride("4 08:00"), 200), (ride("5 08:00"), 200)], "cy"),
    three_accounts()[1],
    three_accounts()[2],
    settled([(ride("4 08:00"), 200)], "bo"),
  ]
  expect correct(sample_tariff(), kept, late_taps()).is_empty()
}

test "a refusal names the rider" {
  expect correct(sample_tariff(), [settled([]), settled([])], []) fails Refusal {
    rider: "ann",
    reason: :two_accounts,
  }

  expect correct(sample_tariff(), [], uploaded([on("4 08:00", "z")])) fails Refusal {
    rider: "ann",
    reason: :unknown_stop("z"),
  }
}

test "a rider with no upload keeps their journeys, even if their records are bad" {
  bo = settled(List.filled(2, ([on("4 08:00", "Moon")], 500)), "bo")
  made = correct(example(), [bo], uploaded(bus("4 08:00"), "5 12:00"))
  expect made.map(each => "{each.rider} {each.adjustment}") == ["ann 200"]
  expect settle([bo], made)[0] == bo
}

test "a new rider gets one account, even if their corrections from two runs are settled together" {
  first = correct(sample_tariff(), [], uploaded([on("4 08:00")]))
  second = correct(sample_tariff(), settle([], first), uploaded([off("4 08:10")]))
  expect settle([], first + second) == [settled([(ride("4 08:00"), 200)])]
}

test "a refusal says what's wrong with a rider's records" {
  late = uploaded([on("5 08:00")])
  (account, uploads, reason) = each(
    (settled([([on("4 08:00")], 0), ([on("4 08:00")], 0)]), late, "is settled twice"),
    (settled([]), uploaded([on("5 08:00")], "5 07:59"), "was received before it was made"),
    (
      settled([([on("4 08:00")], Int.max_value()), ([on("4 09:00")], 1)]),
      late,
      "too large to add up",
    ),
  )
  var message = ""
  _ = correct(sample_tariff(), [account], uploads) catch e { message = "{e}" }
  expect message.starts_with(`rider "ann": `) and message.ends_with(reason)
}

test "of two corrections that were made from the same accounts, only one can be settled" {
  monday = correct(example(), [], uploaded(bus("4 08:00"), "8 12:00"))
  other_depot = uploaded(bus("5 08:00"), "8 12:00")
  tuesday = correct(example(), [], other_depot)
  kept = settle([], monday)
  expect settle(kept, tuesday) fails Refusal { rider: "ann", reason: :stale_correction }
  expect settle(kept, monday) fails Refusal { rider: "ann", reason: :stale_correction }
  expect settle([], monday + tuesday) fails Refusal { rider: "ann", reason: :stale_correction }
  expect settle([], monday + monday) fails Refusal { rider: "ann", reason: :stale_correction }

  expect settle([], monday + correct(example(), kept, other_depot))
    == [settled([(bus("4 08:00"), 200), (bus("5 08:00"), 200)])]
}

test "a correction is refused if its rider's journeys or charges have changed in any way" {
  made = correct(sample_tariff(), three_accounts(), late_taps())
  var changed = three_accounts()
  changed[0] = each(
    settled([([on("4 08:00")], 499)], "cy"),
    settled([([on("4 08:01")], 500)], "cy"),
    settled([([on("4 08:00")], 500), (ride("6 08:00"), 0)], "cy"),
    settled([], "cy"),
    settled([], "someone else"),
  )
  var message = ""
  _ = settle(changed, made) catch e { message = "{e}" }
  expect message == `rider "cy": the account isn't the one that this correction was made from`
}

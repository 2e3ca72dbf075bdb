// The rules of NOTES.md that compare one run with another. Nothing here is run.
part of corrections

spec fn are_for(account: Account, uploads: [Upload]) -> Bool {
  uploads.all(upload => upload.rider == account.rider)
}

// Each upload is of a tap that's settled, or that `others` has from no later.
spec fn add_nothing(account: Account, uploads: [Upload], others: [Upload]) -> Bool {
  every upload in uploads {
    not is_new(account, upload)
      or others.any(other => other.tap == upload.tap and other.received <= upload.received)
  }
}

// Neither duplicates nor the order of uploads change a correction.
pub proof fn duplicates_change_nothing(
  tariff: Tariff,
  account: Account,
  uploads: [Upload],
  noisy: [Upload],
) {
  require are_for(account, uploads), are_for(account, noisy)
  require add_nothing(account, uploads, noisy), add_nothing(account, noisy, uploads)

  claim if correct_rider(tariff, account, uploads) returns made
      and correct_rider(tariff, account, noisy) returns other {
    made == other
  }

  if arrivals_of(account, uploads) returns a and arrivals_of(account, noisy) returns b {
    prove every tap: Tap { a.get(tap) == b.get(tap) }
    same_timely(tariff, a, b)
  }
}

proof fn same_timely(tariff: Tariff, a: Map<Tap, Moment>, b: Map<Tap, Moment>) {
  require every tap: Tap {
    if deadlines.is_timely(tariff, a, tap) or deadlines.is_timely(tariff, b, tap) {
      a.get(tap) == b.get(tap)
    }
  }

  claim if deadlines.split(tariff, a) returns one and deadlines.split(tariff, b) returns other {
    one.timely == other.timely
      and one.first_timely == other.first_timely
      and if every tap: Tap { a.has(tap) == b.has(tap) } { one.overdue == other.overdue }
  }

  if deadlines.split(tariff, a) returns one and deadlines.split(tariff, b) returns other {
    prove every tap: Tap { one.timely.count_of(tap) == other.timely.count_of(tap) }
    trips.one_order(one.timely, other.timely)
    if every tap: Tap { a.has(tap) == b.has(tap) } {
      prove every tap: Tap { one.overdue.count_of(tap) == other.overdue.count_of(tap) }
      trips.one_order(one.overdue, other.overdue)
    }
  }
}

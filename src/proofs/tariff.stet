// Shows that the schedule holds the prices that a tariff's changes call for.
part of tariff

spec fn is_next(before: Prices, change: Change, next: Prices) -> Bool {
  (before.from is not some(date) or date.day_number() < change.from.day_number())
    and next.from == change.from
    and next.fares == (change.fares else before.fares)
    and next.transfers == (change.transfers else before.transfers)
    and next.penalty == (change.penalty else before.penalty)
    and next.caps == (change.caps else before.caps)
    and every stop: Text {
      next.stops.get(stop) == (change.stops.get(stop) else before.stops.get(stop))
    }
}

spec fn is_schedule(rules: Rules, schedule: [Prices], days: [Day]) -> Bool {
  opaque
  schedule.size == rules.changes.size + 1
    and days.size == rules.changes.size
    and are_in_force(rules, [], 0, schedule[0])
    and every i, change in rules.changes {
      days[i] == change.from.day_number() and is_next(schedule[i], change, schedule[i + 1])
    }
}

proof fn in_order(rules: Rules, schedule: [Prices], days: [Day], count: Size) {
  require is_schedule(rules, schedule, days), count <= days.size

  claim every i in 0..count {
    every j in i..count { days[i] <= days[j] }
  }

  if count >= 2 { in_order(rules, schedule, days, count - 1) }
}

proof fn in_force_after(tariff: Tariff, day: Day, count: Size) {
  spec begun = tariff.changes_by(day)

  require count <= tariff.rules.changes.size
  require every i, first in tariff.change_days { (first <= day) == (i < begun) }

  claim are_in_force(
    tariff.rules,
    tariff.rules.changes[..count],
    day,
    tariff.schedule[min(count, begun)],
  )

  if count > 0 { in_force_after(tariff, day, count - 1) }
}

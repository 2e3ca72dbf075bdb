import ./helpers { in_january, sample_rules, sample_tariff }

test "a fare goes by how many zones are crossed" {
  prices = copy sample_tariff().prices_on(0)
  expect prices.fare(Zones.only(3)) == 200
  expect prices.fare(Zones.only(3).widened(Zones.only(2))) == 300
  expect prices.fare(Zones.only(1).widened(Zones.only(3))) == 450
}

test "a tariff that couldn't price every journey is refused" {
  rules = sample_rules()
  expect Tariff(Rules { ..rules, fares: [200, 300] }) fails :too_few_fares(3)
  expect Tariff(Rules { ..rules, stops: Map() }) fails :no_stops

  calendar = CalendarRules { ..rules.calendar, time_zone: "Mars" }
  expect Tariff(Rules { ..rules, calendar }) fails :unknown_time_zone("Mars")
}

test "a cap's amount and zones are checked as it's read" {
  cap = each(
    `{"period":"daily","cents":-1}`,
    `{"period":"daily","cents":1000000001}`,
    `{"period":"daily","cents":1,"zones":{"first":2,"last":1}}`,
  )
  expect json.decode_strict<Cap>(cap) fails json.Error { .. }
}

test "a change replaces just the settings that it gives, from its date on" {
  penalty = Penalty { cents: 800, is_capped: true }
  changes: List<Change> = [
    Change { from: in_january(6), penalty, stops: Map.of_pairs([("c", 1)]) },
    Change { from: in_january(8), fares: [1, 2, 3], caps: [], stops: Map.of_pairs([("a", 2)]) },
  ]
  tariff = sample_tariff(Rules { ..sample_rules(), changes })
  days = [5, 6, 7, 8].map(day => copy tariff.prices_on(in_january(day).day_number()))

  expect days[0] == sample_tariff().prices_on(0) and days[0].from is none
  expect days[1] == Prices {
    ..days[0],
    from: in_january(6),
    penalty,
    stops: Map.of_pairs([("a", 1), ("b", 1), ("c", 1), ("d", 3)]),
  }

  expect days[2] == days[1]
  expect days[3] == Prices {
    ..days[1],
    from: in_january(8),
    fares: [1, 2, 3],
    caps: [],
    stops: Map.of_pairs([("a", 2), ("b", 1), ("c", 1), ("d", 3)]),
  }
}

test "a change's settings can't be null, but a cap's zones still can" {
  setting = each("fares", "penalty", "transfers", "caps", "stops")
  with_null = `{"from":"2027-01-06","NAME":null}`.replace("NAME", setting)
  expect json.decode_strict<Change>(with_null) fails json.Error { .. }

  everywhere = `{"from":"2027-01-06","caps":[{"period":"daily","cents":1,"zones":null}]}`
  expect json.decode_strict<Change>(everywhere).caps?.size == 1
}

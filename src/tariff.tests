import ./helpers { sample_rules, sample_tariff }

test "a fare goes by how many zones are crossed" {
  expect sample_tariff().fare(Zones.only(3)) == 200
  expect sample_tariff().fare(Zones.only(3).widened(Zones.only(2))) == 300
  expect sample_tariff().fare(Zones.only(1).widened(Zones.only(3))) == 450
}

test "a tariff that couldn't price every journey is refused" {
  rules = sample_rules()
  expect Tariff(Rules { ..rules, fares: [200, 300] }) fails :too_few_fares(3)
  expect Tariff(Rules { ..rules, stops: Map() }) fails :no_stops

  calendar = CalendarRules { ..rules.calendar, time_zone: "Mars" }
  expect Tariff(Rules { ..rules, calendar }) fails :unknown_time_zone("Mars")
}

test "a cap's amount and zones are checked as it's read" {
  cap = each(
    `{"period":"daily","cents":-1}`,
    `{"period":"daily","cents":1000000001}`,
    `{"period":"daily","cents":1,"zones":{"first":2,"last":1}}`,
  )
  expect json.decode_strict<Cap>(cap) fails json.Error { .. }
}

import ./calendar { CalendarRules }
import ./helpers { in_time, off, on, ride, rides, sample_rules, sample_tariff, settled, uploaded }
import ./tariff { Rules }

fn report_on(taps: [Tap], rider: Str = "ann", tariff: Tariff = sample_tariff()) -> Text {
  correction = corrections.correct_rider(tariff, settled([], rider), uploaded(taps, in_time, rider))
  explain(tariff, correction else panic("expected a correction"))
}

test "penalties and a zone's cap are named" {
  text = report_on([off("4 06:00"), on("4 07:00")] + rides(["4 08:00", "4 10:00", "4 12:00"]))
  expect text.starts_with("ann: collect 15.50\n")
  expect text.contains("5.00  penalty 5.00 for no tap on\n")
  expect text.contains("5.00  penalty 5.00 for no tap off\n")
  expect text.ends_with("1.50  fare 2.00, 0.50 over the daily cap for zone 1\n")
}

test "a fare that's cut to the cost of separate trips says so" {
  taps = rides(["4 08:00", "4 10:00", "4 12:00", "4 17:00"]) + ride("4 17:20", "b", "c")
  expect report_on(taps)
    .ends_with("3.00  fare 3.25, 1 transfer, 0.25 over the cost of separate trips\n")
}

test "times are local" {
  calendar = CalendarRules { ..sample_rules().calendar, time_zone: "America/New_York" }
  tariff = sample_tariff(Rules { ..sample_rules(), calendar })
  expect report_on([on("5 02:00")], "ann", tariff).contains("Mon 2027-01-04  21:00 on a")
}

test "a rider's name can't forge a line" {
  expect report_on([on("4 08:00")], "ann\nbo").starts_with("ann\u{fffd}bo: collect 5.00\n")
}

test "a journey of any length is listed whole, with one charge, in lines of bounded width" (
  fumbles: u8,
) {
  first = on("4 08:00")
  text = report_on(List.filled_by(Int(fumbles) + 1, i => Tap { ..first, at: first.at + 1ms * i }))
  expect text.count("08:00 on a") == Int(fumbles) + 1
  expect text.count("5.00  penalty") == 1
  expect text.lines().all(line => line.size <= 160)
}

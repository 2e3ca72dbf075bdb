// Charges that the office has agreed, on the example tariff.
import ../fares { Account }
import ./cases {
  agree, agreed_at, amounts, bus, example, lone_tap, marks_written, next_day, outcome, run,
  tariff_file, to_airport, tram,
}
import ./formats
import ./helpers { off, on, settled, uploaded }
import ./report

test "a forgiven penalty isn't collected by later rides" {
  made = run(agreed_at(lone_tap(4), 0), next_day(bus("5 08:00")))
  expect made.adjustment == 200
  lines = report.explain(example(), made).lines()
  expect not lines[1].contains("*") and not lines[2].contains("*")
  expect lines[2].ends_with("penalty 5.00 for no tap off, 5.00 forgiven")
  expect made.account().journeys[0].agreed and marks_written(made) == 1
  expect run(made.account(), next_day(bus("6 08:00"))).adjustment == 200

  expect run(settled([(lone_tap(4), 0)]), next_day(bus("5 08:00"))).adjustment == 700
}

test "what's forgiven counts toward a cap, whatever order its taps are in" {
  late = uploaded(to_airport([5, 6, 7]), "8 12:00")
  made = run(agreed_at(to_airport([4]).reversed(), 100), late)
  expect made.adjustment == 750
  expect amounts(made) == [(100, 350, 0), (450, 0, 0), (300, 0, 0), (0, 0, 0)]
  expect json.encode(made.after[0]).contains(`"agreed":true,"forgiven":350,`)
  expect json.encode(made).count(`"agreed":false,"forgiven":0,`) == 3
}

test "a tap off ends the agreement for a lone tap" {
  made = run(agreed_at(lone_tap(4), 0), uploaded([off("4 08:10", "Station")], "6 12:00"))
  expect made.adjustment == 200 and marks_written(made) == 0
  expect report.explain(example(), made).ends_with("fare 2.00\n")
}

test "a transfer ends the agreement for a ride" {
  made = run(agreed_at(bus("4 08:00"), 50), uploaded(tram("4 08:20"), "6 12:00"))
  expect made.adjustment == 275 and marks_written(made) == 0
  expect amounts(made) == [(325, 0, 0)]
}

test "what's forgiven goes by its day's prices, and isn't called waived in a closed week" {
  change = `"changes": [{"from": "2027-01-04", "penalty": {"cents": 800, "is_capped": false}}]`
  dearer = formats.read_tariff(tariff_file.replace(`"fares"`, change + `, "fares"`))
  made = run(agreed_at(lone_tap(4), 200), next_day(bus("18 08:00")), dearer)
  expect made.adjustment == 200 and amounts(made)[0] == (200, 600, 0)
  expect report.explain(dearer, made)
    .contains("penalty 8.00 for no tap off, 6.00 forgiven, prices from 2027-01-04\n")
}

test "a journey that loses a tap loses its mark" {
  made = run(agreed_at(bus("4 08:00"), 50), next_day([on("4 08:05", "Market", "ferry")]))
  expect made.adjustment == 1450 and marks_written(made) == 0
}

test "marks go when a run joins their journeys, though neither has a new tap" {
  halves = settled([(lone_tap(4), 0), ([off("4 08:10", "Station")], 0)])
  account = agree(agree(halves, 0, 0), 1, 0)
  in_open_week = run(account, uploaded(bus("5 08:00"), "6 12:00"))
  expect outcome(in_open_week) == (400, [200, 200]) and marks_written(in_open_week) == 0

  in_closed_week = run(account, uploaded(bus("18 08:00"), "19 12:00"))
  expect outcome(in_closed_week) == (200, [0, 200]) and marks_written(in_closed_week) == 0
}

test "what's forgiven is counted after the caps" {
  account = agreed_at(to_airport([6]), 100)
  made = run(account, next_day(to_airport([4, 5])))
  expect report.explain(example(), made)
    .ends_with("1.00  fare 4.50, 1.50 over the weekly cap, 2.00 forgiven\n")
}

test "an agreed charge gives way to a cap or to the fare, and keeps its mark" {
  capped = run(agreed_at(to_airport([6]), 400), next_day(to_airport([4, 5])))
  expect amounts(capped)[2] == (300, 0, 0) and capped.after[2].agreed
  expect not report.explain(example(), capped).contains("forgiven")

  dear = run(agreed_at(bus("4 08:00"), each(201, Int.max_value())), next_day(bus("5 08:00")))
  expect amounts(dear)[0] == (200, 0, 0) and dear.after[0].agreed
}

fn airport_week(charged: [Int]) -> Account {
  settled(List.filled_by(charged.size, i => (to_airport([4 + i]), charged[i])))
}

test "a refund in a capped week isn't taken back from its other rides" {
  made = run(agree(airport_week([450, 450, 300, 0]), 0, 0), uploaded(to_airport([8]), "9 12:00"))
  expect made.adjustment == 0
  expect run(made.account(), uploaded(bus("11 08:00"), "12 12:00")).adjustment == 200
}

test "a refund that was already taken back is an overcharge" {
  made = run(agree(airport_week([0, 450, 450, 300]), 0, 0), uploaded(bus("18 08:00"), "19 12:00"))
  expect outcome(made) == (-250, [0, 450, 300, 0, 200])
}

test "what's forgiven counts toward a day's cap" {
  made = run(agreed_at(bus("4 08:00"), 0), uploaded(bus("4 12:00") + bus("4 17:00"), "5 12:00"))
  expect outcome(made) == (350, [0, 200, 150])
}

test "a correction that was made before a journey was marked can't be settled" {
  account = settled([(lone_tap(4), 0)])
  made = run(account, next_day(bus("5 08:00")))
  expect fares.settle([agree(account, 0, 0)], [made]) fails fares.Refusal {
    rider: "ann",
    reason: :stale_correction,
  }
}

// The transfer keeps the zone's cap from filling, so the last ride is cut from 1.50 to 1.25.
fn dear_transfer() -> List<Tap> {
  ["5 08:00", "5 10:00", "5 12:00", "5 17:00"].flat_map(at => bus(at)) + tram("5 12:20")
}

test "what's forgiven doesn't pay for a dearer transfer later that week" {
  made = run(agreed_at(each(lone_tap(4), bus("4 08:00")), 0), next_day(dear_transfer()))
  expect made.adjustment == 850 and amounts(made)[4] == (125, 0, 0)
}

test "what an agreed journey's own transfer saved can pay for a dearer transfer" {
  account = agreed_at(bus("4 08:00") + bus("4 08:30"), each(0, 225))
  expect run(account, next_day(dear_transfer())).adjustment == 875
}

test "what's forgiven is counted after the transfer rules" {
  account = agree(run(settled([]), next_day(dear_transfer())).account(), 3, 100)
  expect report.explain(example(), run(account, next_day(bus("6 08:00"))))
    .contains("0.25 over the cost of separate trips, 0.25 forgiven\n")
}

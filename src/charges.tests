import ./helpers { on, ride, rides, sample_rules, sample_tariff }
import ./tariff { Penalty, Rules, Zones }
import ./trips { Tap }

fn charges_for(taps: [Tap], rules: Rules = sample_rules()) -> List<Charge> {
  tariff = sample_tariff(rules)
  rebuilt = Rebuilt.in_time(tariff, taps, Index())
  charge(tariff, rebuilt, full_fares(rebuilt.journeys))
}

fn costs(taps: [Tap], rules: Rules = sample_rules()) -> List<Int> {
  charges_for(taps, rules).map(each => each.charged)
}

test "the journey that reaches a cap is charged in part, and says which cap" {
  last = charges_for(rides(["4 08:00", "4 10:00", "4 12:00"]))[2]
  expect (last.charged, last.cap_discount) == (150, 50)
  expect last.capped_by == Cap { period: :daily, cents: 550, zones: Zones.only(1) }
}

test "a daily cap lasts until the fare day ends, and goes by when a journey starts" {
  taps = rides(["4 08:00", "4 10:00", "4 12:00", "5 03:55", "5 08:00"])
  expect costs(taps) == [200, 200, 150, 0, 200]
}

test "a journey that leaves a cap's zones counts only toward the wider caps" {
  inner = rides(["4 08:00", "4 10:00", "4 12:00", "4 16:00"])
  expect costs(inner + ride("4 14:00", "a", "c") + ride("4 18:00", "a", "d"))
    == [200, 200, 150, 300, 0, 150]
}

test "a weekly cap counts what was paid, and starts again each week" {
  taps = rides(["4 08:00", "4 10:00", "4 12:00"])
    + ["5", "6", "7", "10", "11"].flat_map(day => ride("{day} 08:00", "a", "d"))
  expect costs(taps) == [200, 200, 150, 450, 450, 50, 0, 450]
}

test "penalties are under the caps only if the tariff says so" {
  taps = [on("4 06:00")] + rides(["4 08:00"]) + [on("4 10:00")]
  expect costs(taps) == [500, 200, 500]

  capped = Rules { ..sample_rules(), penalty: Penalty { cents: 500, is_capped: true } }
  expect costs(taps, capped) == [500, 50, 0]
}

test "a transfer to a trip that a cap makes free adds nothing" {
  full = rides(["4 08:00", "4 10:00", "4 12:00"])
  wide = ride("4 17:00", "b", "c") + ride("4 17:15", "c", "b")
  expect costs(full + wide) == [200, 200, 150, 325]
  expect costs(full + wide + ride("4 17:30")) == [200, 200, 150, 325]
}

test "what a transfer saved earlier in the week doesn't pay for a dearer one" {
  monday = rides(["4 08:00", "4 08:30"])
  tuesday = rides(["5 08:00", "5 10:00", "5 12:00", "5 17:00"]) + ride("5 17:20", "b", "c")
  expect costs(monday + tuesday) == [225, 200, 200, 150, 300]
}

test "a transfer doesn't make later trips dearer by keeping a cap from filling" {
  morning = rides(["4 08:00", "4 10:00"])
  expect costs(morning + ride("4 12:00") + ride("4 14:00", "b", "c") + ride("4 17:00"))
    == [200, 200, 150, 300, 0]
  expect costs(morning + ride("4 12:00") + ride("4 12:20", "b", "c") + ride("4 17:00"))
    == [200, 200, 325, 125]
}

test "a transfer into a capped day costs no more than the separate trip would" {
  taps = rides(["5 03:50", "5 04:10", "5 08:00", "5 10:00", "5 12:00"])
  expect costs(taps) == [225, 200, 200, 125]
}

test "a transfer into a capped week costs no more than the separate trip would" {
  week = ["12", "13", "14", "15"].flat_map(day => ride("{day} 08:00", "a", "d"))
  expect costs(rides(["11 02:30", "11 04:10"]) + week) == [200, 200, 450, 450, 400, 0]
  expect costs(rides(["11 03:50", "11 04:10"]) + week) == [225, 450, 450, 400, 0]
}

test "an earlier transfer's saving can cover what a later one keeps from a cap" {
  monday = rides(["4 08:00", "4 08:30"])
  tuesday = rides(["5 08:00", "5 10:00", "5 12:00"]) + ride("5 12:20", "b", "c") + ride("5 17:00")
  expect costs(monday + tuesday) == [225, 200, 200, 325, 150]
}

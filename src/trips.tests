import random
import ./helpers { off, on, sample_rules, sample_tariff }

fn trip(taps: [Tap]) -> Trip {
  first_trip(sample_rules(), sample_tariff().prices_on(0), taps)
}

test "a tap on and the next tap off make a trip" {
  expect trip([on("4 08:00", "d"), off("4 09:30", "c"), on("4 10:00")])
    == Trip { tap_count: 2, outcome: :complete, zones: Zones { first: 2, last: 3 } }
}

test "a trip is unfinished unless the next tap is off that vehicle, and in time" {
  next = each(off("4 09:30:01"), off("4 08:20", "b", "tram"), on("4 08:20"))
  expect trip([on("4 08:00"), next])
    == Trip { tap_count: 1, outcome: :no_tap_off, zones: Zones.only(1) }
}

test "a tap off alone is an unfinished trip" {
  expect trip([off("4 08:00", "c"), off("4 08:10")])
    == Trip { tap_count: 1, outcome: :no_tap_on, zones: Zones.only(2) }
}

test "a fumbled tap is part of the same trip" {
  fumbled = trip([on("4 08:00"), on("4 08:01"), off("4 08:20"), off("4 08:20:05")])
  expect fumbled.tap_count == 4 and fumbled.outcome is :complete
  expect trip([on("4 08:00"), on("4 08:01:01"), off("4 08:20")]).outcome is :no_tap_off
}

test "a stop that the tariff lacks is refused" {
  expect trip([on("4 08:00"), off("4 08:20", "z")]) fails UnknownStop { stop: "z" }
}

test "taps at the same instant are put in the order that makes whole trips" (seed: u64) {
  (first, second, third) = each(("x", "y", "z"), ("z", "y", "x"), ("y", "z", "y"))
  made = [
    on("4 08:00", "a", first),
    off("4 08:20", "b", first),
    on("4 08:20", "b", second),
    off("4 08:20", "a", second),
    on("4 08:20", "a", third),
    off("4 08:40", "c", third),
  ]
  var uploaded = copy made, rng = random.new(seed)
  rng.shuffle(edit uploaded)
  expect in_order(sample_rules(), uploaded) == made
}

import random
import ./cases { after_run, bus, itemized, run, tariff_file }
import ./helpers { january, off, on, ride, sample_rules, sample_tariff, settled, uploaded }
import ./tariff { Rules }

fn fares(taps: [Tap], rules: Rules = sample_rules()) -> List<Int> {
  assemble(sample_tariff(rules), taps).map(journey => journey.fare)
}

test "a transfer joins two trips under one fare and a fee" {
  taps = ride("4 08:00") + ride("4 08:30", "b", "c")
  monday = sample_tariff().calendar.day_of(taps[0].at)
  first = Travel { day: monday, week: monday, is_capped: true, zones: Zones.only(1), fare: 200 }
  second = Travel { ..first, zones: Zones { first: 1, last: 2 }, fare: 300 }
  expect assemble(sample_tariff(), taps.reversed()) == [
    Journey {
      taps,
      outcome: :complete,
      zones: Zones { first: 1, last: 2 },
      transfers: 1,
      fare: 325,
      prices_from: none,
      legs: [
        Leg { tap_count: 2, alone: first, so_far: first },
        Leg { tap_count: 2, alone: second, so_far: Travel { ..second, fare: 325 } },
      ],
    },
  ]
}

test "the transfer window runs from the journey's first tap" {
  expect fares(ride("4 08:00") + ride("4 08:30") + ride("4 09:00")) == [250]
  expect fares(ride("4 08:00") + ride("4 08:30") + ride("4 09:00:01")) == [225, 200]
}

test "a journey has only so many transfers" {
  taps = ride("4 08:00") + ride("4 08:15") + ride("4 08:30") + ride("4 08:45")
  expect fares(taps) == [250, 200]
}

test "a transfer never costs more than separate trips" {
  expect fares(ride("4 08:00") + ride("4 08:30", "d", "d")) == [400]
}

test "an unfinished trip costs the penalty, and is no part of a transfer" {
  unfinished = each(on("4 08:20", "a", "tram"), off("4 08:20", "a", "tram"))
  expect fares(ride("4 08:00") + [unfinished] + ride("4 08:40")) == [200, 500, 200]
}

expect fares([]) == []

test "of two vehicles boarded at one instant, the rider stays on the one that they tap off" {
  wrong_vehicle = on("4 08:00", "a", each("a", "z"))
  expect fares([wrong_vehicle] + ride("4 08:00")) == [500, 200]
}

test "a fumble that's at the same instant as the next tap costs no penalty" {
  expect fares([on("4 08:00"), on("4 08:01"), off("4 08:01")]) == [200]
  expect fares(ride("4 08:00") + [off("4 08:11")] + ride("4 08:11", "b", "a")) == [225]
}

test "however many of a rider's taps tie, only the trips that lack a tap cost a penalty" (
  seed: u64,
) {
  var rng = random.new(seed), vehicles = ["w", "x", "y", "z"]
  rng.shuffle(edit vehicles)

  var at = january("4 08:00"), taps = Set<Tap>(), unfinished = 0
  for vehicle in vehicles {
    // Each tap is lost, made once, or fumbled.
    (ons, offs) = (rng.below(4), rng.below(4))
    if (ons == 0) != (offs == 0) { unfinished += 1 }
    for i in 0..ons + offs {
      if rng.below(3) == 0 { at += 30s }
      taps.add(Tap { at, kind: if i < ons { :on } else { :off }, stop: "a", vehicle })
    }
  }

  made = assemble(sample_tariff(), taps.keys())
  expect made.count(journey => journey.outcome is not :complete) == unfinished
}

test "tapping off and on again at one stop costs no penalty, whichever of the taps tie" {
  rode_before = each(true, false)
  (first, second) = each(("4 08:00", "4 08:01"), ("4 08:01", "4 08:01"))
  taps: List<Tap> = if rode_before {
    [on("4 07:50"), off("4 08:00"), on(first, "b"), off(second)]
  } else {
    [on("4 08:00"), off(first, "a"), on(second), off("4 08:10")]
  }

  expect fares(taps) == [225]
}

test "with no slack, a transfer between readers whose clocks disagree costs four penalties" {
  tram = [on("4 08:09:55", "b", "tram"), off("4 08:20", "a", "tram")]
  expect fares(ride("4 08:00") + tram) == [500, 500, 500, 500]
}

fn with_slack() -> Rules { Rules { ..sample_rules(), clock_slack_seconds: 120 } }

test "a rider's real trips are found, however early within the slack each tap on is stamped" (
  seed: u64,
) {
  var rng = random.new(seed), vehicles = ["w", "x", "y", "z"]
  rng.shuffle(edit vehicles)

  var boarded = january("4 08:00"), left = boarded, real = List<List<Tap>>()
  for vehicle in vehicles {
    left = max(left, boarded + 30s) + 30s * rng.below(8)
    var taps = Set<Tap>()
    for i in 0..=rng.below(3) {
      taps.add(Tap { at: min(boarded + 30s * i, left), kind: :on, stop: "a", vehicle })
    }

    for i in 0..=rng.below(3) {
      taps.add(Tap { at: left + 30s * i, kind: :off, stop: "a", vehicle })
    }

    real.push(taps.keys())
    boarded = if rng.below(4) == 0 {
      left + 90s
    } else {
      max(boarded + 30s, left - 30s * rng.below(5))
    }
  }

  taps = real.flat_map(trip => trip)
  made = assemble(sample_tariff(with_slack()), taps)
  expect made.flat_map(journey => journey.taps) == taps
  expect made.flat_map(journey => journey.legs).map(leg => leg.tap_count)
    == real.map(trip => trip.size)
}

test "the slack forgives no other overlap" {
  (tram_on, tram_off) = (on("4 08:09", "b", "tram"), off("4 08:20", "a", "tram"))
  taps: List<Tap> = each(
    ride("4 08:00") + [tram_on, off("4 08:09:30", "a", "tram")],  // one trip inside another
    [tram_on, on("4 08:09:30"), off("4 08:10"), tram_off],
    ride("4 08:00") + [on("4 08:09", "b"), off("4 08:20", "a")],               // the same vehicle
    ride("4 08:00") + [tram_on, off("4 08:09:30", "a", "ferry"), tram_off],    // a stray tap off
    [on("4 08:00"), off("4 08:08:50"), tram_on, off("4 08:09:10"), tram_off],  // only a repeat
    [on("4 06:39:50"), on("4 06:40:10"), tram_on, off("4 08:10"), tram_off],   // too long a trip
    [tram_on, off("4 08:10"), tram_off],                                       // no trip to finish
  )
  expect assemble(sample_tariff(with_slack()), taps) == assemble(sample_tariff(), taps)
}

test "an early tap on keeps its stamp, for the transfer window and its trip's length" {
  bus = [on("4 08:00"), off("4 09:01")]
  tram_off = off("4 10:30", "a", "tram")
  expect fares(bus + [on("4 08:59:59", "b", "tram"), tram_off], with_slack()) == [200, 500, 500]
  expect fares(bus + [on("4 09:00", "b", "tram"), tram_off], with_slack()) == [225]
  expect fares(bus + [on("4 09:00:01", "b", "tram"), tram_off], with_slack()) == [200, 200]
}

test "the slack doesn't take a later trip's tap off for a repeat" {
  tram = [on("4 08:09", "b", "tram"), off("4 08:10:10", "b", "tram")]
  expect fares(ride("4 08:00") + tram + [on("4 08:10:20"), off("4 08:10:50")], with_slack())
    == [250]
}

test "each of two early taps on counts as following the tap off" {
  tram = [on("4 08:09:55", "b", "tram"), off("4 08:20", "a", "tram")]
  expect fares(ride("4 08:00") + [on("4 08:09", "b", "ferry")] + tram, with_slack())
    == [200, 500, 200]
}

fn tram_to_hospital(boarded: Str) -> List<Tap> {
  [on(boarded, "Station", "tram"), off("4 08:20", "Hospital", "tram")]
}

test "a tap on that's stamped within the slack before the last trip's tap off is a transfer" {
  account = settled([(bus("4 08:00"), 200)])
  repeats = [on("4 08:10:05", "Station", "tram"), off("4 08:10:10", "Station")]
  taps = each(
    tram_to_hospital("4 08:09:55"),
    tram_to_hospital("4 08:08:00"),
    tram_to_hospital("4 08:09:55") + repeats,
  )
  expect itemized(run(account, uploaded(taps, "8 12:00"))) == (125, [(1, 325, 0)])
}

test "beyond the slack, or without the setting, an early tap on costs four penalties" {
  account = settled([(bus("4 08:00"), 200)])
  penalties = List.filled(4, (0, 500, 0))
  expect itemized(run(account, uploaded(tram_to_hospital("4 08:07:59"), "8 12:00")))
    == (1800, penalties)

  strict = json.decode_strict<Rules>(tariff_file.replace(`"clock_slack_seconds": 120,`, ""))
  late = uploaded(tram_to_hospital("4 08:09:55"), "8 12:00")
  expect itemized(run(account, late, Tariff.new(strict))) == (1800, penalties)
}

test "overdue taps get the slack too, and their transfer is waived" {
  late = uploaded([off("4 08:10", "Station")] + tram_to_hospital("4 08:09:55"), "20 12:00")
  account = settled([([on("4 08:00", "Market")], 500)])
  expect itemized(run(account, late)) == (-300, [(1, 200, 125)])
  expect itemized(run(after_run(account, late), uploaded(bus("12 08:00"))))
    == (200, [(1, 200, 125), (0, 200, 0)])
}

test "the slack is a whole number from 0 up" {
  bad = tariff_file.replace(": 120,", each(": -1,", ": 1.5,", `: "120",`))
  expect json.decode_strict<Rules>(bad) fails json.Error { .. }

  widest = json.decode_strict<Rules>(tariff_file.replace(": 120,", ": {Int.max_value()},"))
  late = uploaded(bus("4 08:00") + tram_to_hospital("4 08:00:01"))
  expect itemized(run(settled([]), late, Tariff.new(widest))) == (325, [(1, 325, 0)])
}

// Runs the library on made-up travel, against a slow model of the sample tariff and against the
// rules in NOTES.md. The model calls none of the library's code.
import random
import ./fares { Account, Correction, Tap, Tariff, Upload }
import ./helpers { january, sample_rules, sample_tariff }
import ./tariff { Penalty, Rules }

data Ride { taps: List<Tap>, is_complete: Bool }

fn zone(tap: Tap) -> Int {
  if tap.stop == "d" { 3 } else if tap.stop == "c" { 2 } else { 1 }
}

fn zone_fare(rides: [Ride]) -> Int {
  zones = rides.flat_map(ride => ride.taps).map(tap => zone(tap)).sorted()
  [200, 300, 450][zones[zones.size - 1] - zones[0]]
}

fn fare(journey: [Ride]) -> Int {
  if not journey[0].is_complete { return 500 }
  last = journey.size - 1
  if last == 0 { return zone_fare(journey) }
  min(zone_fare(journey) + 25 * last, fare(journey[..last]) + zone_fare(journey[last..]))
}

// No two of the taps may be at the same instant.
fn model_journeys(taps: [Tap]) -> List<List<Ride>> {
  var rides = List<Ride>()
  for tap in taps.sorted_by(tap => tap.at) {
    if edit rides.last() is some(ride) {
      start = ride.taps[0]
      if ride.taps.first_where(other => other.kind == tap.kind) is some(like) {
        is_same_reader = like.stop == tap.stop and like.vehicle == tap.vehicle
        if is_same_reader
            and tap.at - like.at <= 60s
            and not (ride.is_complete and tap.kind is :on) {
          ride.taps.push(tap)
          continue
        }
      } else if tap.kind is :off and tap.vehicle == start.vehicle and tap.at - start.at <= 90m {
        ride.taps.push(tap)
        ride.is_complete = true
        continue
      }
    }

    rides.push(Ride { taps: [tap], is_complete: false })
  }

  var journeys = List<List<Ride>>()
  for ride in rides {
    if edit journeys.last() is some(journey)
        and journey[0].is_complete
        and ride.is_complete
        and journey.size < 3
        and ride.taps[0].at - journey[0].taps[0].at <= 60m {
      journey.push(ride)
    } else {
      journeys.push([ride])
    }
  }

  journeys
}

fn day(tap: Tap) -> Int { (tap.at - january("4 04:00")).ms().floor_div(86_400_000) }

fn week(tap: Tap) -> Int { day(tap).floor_div(7) }

fn is_overdue(upload: Upload) -> Bool {
  upload.received >= january("14 04:00") + 24h * 7 * week(upload.tap)
}

// Each journey's taps and charge, had all of these taps come in time.
fn model_charges(taps: [Tap], caps_penalties: Bool) -> List<(List<Tap>, Int)> {
  var charges = List<(List<Tap>, Int)>(), counted = List<(List<Tap>, Int)>()
  for journey in model_journeys(taps) {
    own = journey.flat_map(ride => ride.taps)
    var cents = fare(journey)
    if journey[0].is_complete or caps_penalties {
      today = counted.filter(each => day(each.0[0]) == day(own[0]))
      this_week = counted.filter(each => week(each.0[0]) == week(own[0]))
      inner = today.filter(each => each.0.all(tap => zone(tap) == 1))
      cents = min(cents, min(1000 - total(today), 1500 - total(this_week)))
      if own.all(tap => zone(tap) == 1) { cents = min(cents, 550 - total(inner)) }
      counted.push((own, cents))
    }

    charges.push((own, cents))
  }

  charges
}

fn total(charges: [(List<Tap>, Int)]) -> Int { charges.sum(each => each.1) }

fn charges_in(account: Account) -> List<(List<Tap>, Int)> {
  account.journeys.map(journey => (journey.taps, Int(journey.charged)))
}

// Busy mornings around the start of a fare day and of a fare week, with some taps lost or fumbled.
fn made_up_taps(edit rng: random.Rng) -> List<Tap> {
  var taps = List<Tap>()
  for date in [4, 5, 10, 11, 12] {
    var at = january("{date} 03:00")
    for _ in 0..rng.below(7) {
      vehicle = ["bus", "tram"][rng.below(2)]
      for is_on in [true, false] {
        at += [1m, 5m, 10m, 10m, 20m, 30m, 90m][rng.below(7)]
        stop = ["a", "a", "b", "b", "c", "d"][rng.below(6)]
        tap = Tap { at, kind: if is_on { :on } else { :off }, stop, vehicle }
        if rng.below(12) > 0 { taps.push(tap) }
        if rng.below(12) == 0 { taps.push(Tap { ..tap, at: at + 20s }) }
      }
    }
  }

  rng.shuffle(edit taps)
  taps
}

// The deadlines of the three weeks fall on 7, 14 and 21 January.
fn made_up_uploads(edit rng: random.Rng, taps: [Tap]) -> List<Upload> {
  taps.map(tap => {
    delay = 24h * [0, 0, 0, 0, 1, 3, 6, 12][rng.below(8)]
    Upload { rider: "ann", tap, received: tap.at + delay }
  })
}

fn tariff_that(caps_penalties: Bool) -> Tariff {
  sample_tariff(Rules {
    ..sample_rules(),
    penalty: Penalty { cents: 500, is_capped: caps_penalties },
  })
}

// Returns the account after a run, having checked that the adjustment explains the change.
fn run(rules: Tariff, account: Account, uploads: [Upload]) -> Account {
  made = fares.correct(rules, [account], uploads)
  next = fares.settle([account], made)[0]
  expect made.sum(each => each.adjustment) == total(charges_in(next)) - total(charges_in(account))
  next
}

fn no_travel() -> Account { Account { rider: "ann", journeys: [] } }

test "taps that come in time are charged as the model says, however they're batched" (
  seed: u64,
  caps_penalties: Bool,
) {
  var rng = random.new(seed), account = no_travel()
  taps = made_up_taps(edit rng).filter(tap => week(tap) >= 0)  // The week before is closed.
  uploads = taps.map(tap => Upload { rider: "ann", tap, received: january("14 03:59") })
  for batch in uploads.chunks(1 + rng.below(30)) {
    account = run(tariff_that(caps_penalties), account, batch)
  }

  expect charges_in(account) == model_charges(taps, caps_penalties)
}

test "over many runs in any order, nobody pays more than if overdue taps had been lost" (
  seed: u64,
  caps_penalties: Bool,
) {
  var rng = random.new(seed), account = no_travel(), seen = List<Upload>()
  var uploads = made_up_uploads(edit rng, made_up_taps(edit rng))
  if rng.below(2) == 0 { uploads.sort_by(upload => upload.received) }
  rules = tariff_that(caps_penalties)
  for batch in uploads.chunks(1 + rng.below(20)) {
    without_overdue = run(rules, account, batch.filter(upload => not is_overdue(upload)))
    account = run(rules, account, batch)
    seen.extend(batch)

    paid = total(charges_in(account))
    timely = seen.filter(upload => not is_overdue(upload)).map(upload => upload.tap)
    expect paid <= total(charges_in(without_overdue))
    expect paid <= total(model_charges(timely, caps_penalties))

    // Overdue taps still take their place in the journeys.
    everything = model_charges(seen.map(upload => upload.tap), caps_penalties)
    expect account.journeys.map(journey => journey.taps) == everything.map(each => each.0)
  }
}

test "neither duplicates nor the order of uploads change a correction" (seed: u64) {
  var rng = random.new(seed)

  // A coarse clock puts many taps at the same instant.
  taps = made_up_taps(edit rng).map(tap => {
    Tap { ..tap, at: Moment.from_ms(tap.at.ms().round_up(1_800_000)) }
  })

  uploads = made_up_uploads(edit rng, taps)
  half = uploads.size / 2
  account = run(sample_tariff(), no_travel(), uploads[..half])

  var noisy = uploads + uploads.map(upload => Upload { ..upload, received: upload.received + 240h })
  rng.shuffle(edit noisy)
  expect fares.correct(sample_tariff(), [account], noisy)
    == fares.correct(sample_tariff(), [account], uploads[half..])
}

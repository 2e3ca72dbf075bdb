// Runs the library on made-up tariffs and travel, against the model and the rules in NOTES.md.
import random
import ../fares { Account, SettledJourney, Tap, Tariff, Upload }
import ./cases { after_run, charges_in, old_file, total_charged }
import ./helpers { sample_tariff, settled }
import ./made_up
import ./model { Paid, total }
import ./without_overdue { WithoutOverdue, settled_without_overdue }

test "taps that come in time are charged as the model says, however they're batched" (seed: u64) {
  var rng = random.new(seed), account = settled([]), city = made_up.city(edit rng)
  city.rules.calendar.collection_days = 30  // so that every week is open in every run
  rules = sample_tariff(city.rules)
  taps = made_up.taps(edit rng, city)
  uploads = taps.map(tap => Upload { rider: "ann", tap, received: city.place.change + 24h * 10 })
  for batch in uploads.chunks(1 + rng.below(30)) { account = after_run(account, batch, rules) }

  expect charges_in(account) == model.charges(city, taps)
}

test "agreed journeys keep their marks, and the others cost what they would with none" (seed: u64) {
  set_time_limit(120s)
  var rng = random.new(seed), account = settled([]), city = made_up.city(edit rng)
  city.rules.calendar.collection_days = 30
  rules = sample_tariff(city.rules)
  for taps in made_up.taps(edit rng, city).chunks(5 + rng.below(15)) {
    made_up.appeals(edit rng, edit account.journeys)
    agreed =
      charges_in(Account { ..account, journeys: account.journeys.filter(each => each.agreed) })
    unmarked = model.charges(city, account.taps() + taps)
    received = city.place.change + 24h * 10
    account = after_run(account, taps.map(tap => Upload { rider: "ann", tap, received }), rules)

    expect account.journeys == unmarked.map(((own, cents)) => {
      mark = agreed.first_where(each => Set.of(each.0) == Set.of(own)).map(each => each.1)
      SettledJourney { taps: own, charged: min(cents, mark else cents), agreed: mark is not none }
    })
  }
}

test "after any runs, no appeal is taken back from another journey" (seed: u64) {
  var rng = random.new(seed), account = settled([])
  city = made_up.city(edit rng)
  rules = sample_tariff(city.rules)
  uploads = made_up.uploads(edit rng, made_up.taps(edit rng, city))
  for batch in uploads.chunks(1 + rng.below(20)) { account = after_run(account, batch, rules) }

  made_up.appeals(edit rng, edit account.journeys)
  for i, journey in after_run(account, old_file(), rules).journeys[1..] {
    expect journey.charged <= account.journeys[i].charged
  }
}

test "one batch of timely taps over several weeks is charged as the model says" (seed: u64) {
  set_time_limit(120s)
  var rng = random.new(seed)
  city = made_up.city(edit rng)
  taps = made_up.taps(edit rng, city)
  at_once = taps.map(tap => Upload { rider: "ann", tap, received: tap.at })
  delayed = made_up.uploads(edit rng, taps).filter(upload => not model.is_overdue(city, upload))
  for uploads in [at_once, delayed] {
    account = after_run(settled([]), uploads, sample_tariff(city.rules))
    expect charges_in(account) == model.charges_by_deadline(city, uploads)
  }
}

test "over many runs in any order, nobody pays more than if overdue taps had been lost" (
  seed: u64,
) {
  var rng = random.new(seed), account = settled([]), seen = List<Upload>()
  city = made_up.city(edit rng)
  rules = sample_tariff(city.rules)
  var uploads = made_up.uploads(edit rng, made_up.taps(edit rng, city))
  if rng.below(2) == 0 { uploads.sort_by(upload => upload.received) }
  for batch in uploads.chunks(1 + rng.below(20)) {
    without_overdue =
      after_run(account, batch.filter(each => not model.is_overdue(city, each)), rules)
    account = after_run(account, batch, rules)
    seen.extend(batch)

    paid = total_charged(account)
    (late, timely) = (
      seen.filter(upload => model.is_overdue(city, upload)).map(upload => upload.tap),
      seen.filter(upload => not model.is_overdue(city, upload)).map(upload => upload.tap),
    )
    expect paid <= total_charged(without_overdue)
    in_time_uploads = seen.filter(upload => not model.is_overdue(city, upload))
    if_lost = Account { ..account, journeys: account.without_overdue else account.journeys }
    expect paid <= total(
      model.charges(city, timely, model.with_stragglers(city, in_time_uploads, charges_in(if_lost)))
    )
    expect Set.of(account.overdue_taps) == Set.of(late)

    // Overdue taps still take their place in the journeys.
    everything = model.charges(city, late + timely)
    expect account.journeys.map(journey => journey.taps) == everything.map(each => each.0)
  }
}

test "over many runs in any order, no journey costs more than its price at its deadline" (
  seed: u64,
) {
  set_time_limit(120s)
  var rng = random.new(seed), account = settled([])
  city = made_up.city(edit rng)
  rules = sample_tariff(city.rules)
  uploads = made_up.uploads(edit rng, made_up.taps(edit rng, city))
  timely = uploads.filter(upload => not model.is_overdue(city, upload))
  for batch in timely.chunks(1 + rng.below(20)) { account = after_run(account, batch, rules) }
  lowered = model.with_stragglers(city, timely, charges_in(account))
    .filter(each => model.has_late_tap_off(city, timely, each.0[0]))
  prices = model.charges_by_deadline(city, timely, lowered)
  for journey in account.journeys {
    expect journey.charged <= model.paid_for(prices, journey.taps)
  }

  // A file from before all of the deadlines collects just those prices, but takes back no refund.
  reopened = charges_in(after_run(account, old_file(), rules))[1..]
  expect reopened.map(each => each.0) == prices.map(each => each.0)
  for i, (taps, cents) in reopened {
    expect cents == prices[i].1
      or (cents < prices[i].1 and model.has_late_tap_off(city, timely, taps[0]))
  }
}

test "neither duplicates nor the order of uploads change a correction" (seed: u64) {
  var rng = random.new(seed)
  city = made_up.city(edit rng)
  rules = sample_tariff(city.rules)
  uploads = made_up.uploads(edit rng, made_up.taps(edit rng, city))
  half = uploads.size / 2
  account = after_run(settled([]), uploads[..half], rules)

  var noisy = uploads + uploads.map(upload => Upload { ..upload, received: upload.received + 240h })
  rng.shuffle(edit noisy)
  expect fares.correct(rules, [account], noisy) == fares.correct(rules, [account], uploads[half..])
}

test "nobody pays more than under the same tariff with no transfers" (seed: u64) {
  var rng = random.new(seed), city = made_up.city(edit rng)
  taps = made_up.taps(edit rng, city)
  uploads = taps.map(tap => Upload { rider: "ann", tap, received: tap.at })
  account = after_run(settled([]), uploads, sample_tariff(city.rules))

  city.rules.transfers.max_count = 0
  for edit change in city.rules.changes { change.transfers = none }
  expect total_charged(account) <= total(model.charges(city, taps))
}

test "no change of prices, whatever it is, reprices a journey that was over before it began" (
  seed: u64,
) {
  var rng = random.new(seed), city = made_up.city(edit rng)
  taps = made_up.taps(edit rng, city)
  from = model.day(city, (taps.first() else return).at)
  city.rules.changes.retain(change => change.from.is_before(from))
  without = sample_tariff(city.rules)
  city.rules.changes.push(made_up.change(edit rng, city.rules, from))
  with_change = sample_tariff(city.rules)

  var account = settled([]), unchanged = settled([]), unfinished = List<Moment>()
  for batch in made_up.uploads(edit rng, taps).chunks(1 + rng.below(40)) {
    account = after_run(account, batch, with_change)
    unchanged = after_run(unchanged, batch, without)

    // A journey that ran on past the change wasn't over, even if a late tap then cuts it up.
    for journey in account.journeys + (account.without_overdue else []) {
      if journey.taps.any(tap => not model.day(city, tap.at).is_before(from)) {
        unfinished.push(journey.taps[0].at)
      }
    }

    for i, journey in account.journeys {
      if unfinished.all(start => journey.taps[0].at < start) {
        expect journey == unchanged.journeys[i]
      }
    }
  }
}

test "on accounts that were settled anyhow, no later run costs more for an overdue tap" (
  seed: u64,
) {
  var rng = random.new(seed)
  city = made_up.city(edit rng)
  rules = sample_tariff(city.rules)
  taps = made_up.taps(edit rng, city)
  settled_count = rng.below(taps.size + 1)
  var by_office = made_up.settled_anyhow(edit rng, taps[..settled_count])
  var uploads = made_up.uploads(edit rng, taps[settled_count..])
  if rng.below(2) == 0 { uploads.sort_by(upload => upload.received) }

  // The second account is the same rider's, in a world where the overdue uploads were lost.
  var account = settled([]), if_lost = settled([])
  for batch in uploads.chunks(1 + rng.below(6)) {
    // The office goes on settling journeys of its own between the runs.
    added = by_office.split_off(rng.below(by_office.size + 1) / 2)
    account.journeys.extend(added)
    if_lost.journeys.extend(added)

    account = after_run(account, batch, rules)
    if_lost = after_run(if_lost, batch.filter(upload => not model.is_overdue(city, upload)), rules)
    expect total_charged(account) <= total_charged(if_lost)
    expect (account.without_overdue else account.journeys) == if_lost.journeys
  }
}

test "for a rider with agreed journeys, no later run costs more for an overdue tap" (seed: u64) {
  var rng = random.new(seed)
  city = made_up.city(edit rng)
  rules = sample_tariff(city.rules)
  var uploads = made_up.uploads(edit rng, made_up.taps(edit rng, city))
  later = uploads.split_off(rng.below(uploads.size + 1))
  var account =
    after_run(settled([]), uploads.filter(each => not model.is_overdue(city, each)), rules)
  made_up.appeals(edit rng, edit account.journeys)

  var if_lost = copy account
  for batch in later.chunks(1 + rng.below(6)) {
    account = after_run(account, batch, rules)
    if_lost = after_run(if_lost, batch.filter(upload => not model.is_overdue(city, upload)), rules)
    expect (account.without_overdue else account.journeys) == if_lost.journeys
    for journey in account.journeys {
      expect journey.charged <= model.paid_for(charges_in(if_lost), journey.taps)
    }
  }
}

test "the journeys without overdue taps keep their marks until a real agreement ends" (seed: u64) {
  var rng = random.new(seed), account = settled([])
  city = made_up.city(edit rng)
  rules = sample_tariff(city.rules)
  for batch in made_up.runs(edit rng, city) {
    account = after_run(account, batch.filter(upload => upload.received != upload.tap.at), rules)
    made_up.appeals(edit rng, edit account.journeys)
    at_once = batch.filter(upload => upload.received == upload.tap.at)
    next = after_run(account, at_once, rules)
    if next.journeys.count(each => each.agreed) == account.journeys.count(each => each.agreed) {
      timely = at_once.map(each => each.tap)
      expect WithoutOverdue.of(rules, account, timely, next.stragglers).before_timely()
        == settled_without_overdue(rules, account)
    }

    account = next
  }
}

test "whatever arrives, an agreed journey keeps its mark and never rises while its taps last" (
  seed: u64,
) {
  var rng = random.new(seed), account = settled([])
  city = made_up.city(edit rng)
  rules = sample_tariff(city.rules)
  uploads = made_up.uploads(edit rng, made_up.taps(edit rng, city))
  for batch in (uploads + old_file()).chunks(1 + rng.below(20)) {
    made_up.appeals(edit rng, edit account.journeys)
    agreed = account.journeys.filter(each => each.agreed)
    account = after_run(account, batch, rules)
    for journey in account.journeys {
      before = agreed.first_where(each => Set.of(each.taps) == Set.of(journey.taps))
      expect journey.agreed == (before is not none)
      if before is some(marked) { expect journey.charged <= marked.charged }
    }
  }
}

test "after any runs and appeals, an unrelated upload waives nothing on an agreed journey" (
  seed: u64,
) {
  var rng = random.new(seed), account = settled([])
  city = made_up.city(edit rng)
  rules = sample_tariff(city.rules)
  uploads = made_up.uploads(edit rng, made_up.taps(edit rng, city))
  for batch in uploads.chunks(1 + rng.below(20)) {
    account = after_run(account, batch, rules)
    made_up.appeals(edit rng, edit account.journeys)
  }

  for made in fares.correct(rules, [account], old_file())[0].after {
    if made.agreed { expect made.waived == 0 }
  }
}

test "no run charges a journey for a trip that's known only from overdue taps" (seed: u64) {
  var rng = random.new(seed), account = settled([])
  city = made_up.city(edit rng)
  rules = sample_tariff(city.rules)
  for batch in made_up.runs(edit rng, city) + [old_file()] {
    account = after_run(account, batch, rules)
    most = model.fares_without(city, account.taps(), account.overdue_taps)
    for i, journey in account.journeys { expect journey.agreed or journey.charged <= most[i] }
    if rng.below(4) == 0 { made_up.appeals(edit rng, edit account.journeys) }
  }
}

// There are no caps, since a penalty that's lifted could rightly fill one.
test "a journey that overdue taps have never changed costs just what it does without them" (
  seed: u64,
) {
  set_time_limit(120s)
  var rng = random.new(seed), city = made_up.city(edit rng)
  city.rules.caps = []
  for edit change in city.rules.changes { change.caps = none }
  rules = sample_tariff(city.rules)
  for _ in 0..10 {
    var account = settled([]), changed = Set<Tap>()
    for batch in made_up.runs(edit rng, city) {
      // A run's timely taps come first, so an earlier overdue tap may change a journey just until
      // then.
      midway = after_run(account, batch.filter(upload => not model.is_overdue(city, upload)), rules)
      account = after_run(account, batch, rules)
      if_lost = account.without_overdue else continue
      for journey in midway.journeys + account.journeys {
        if not if_lost.any(each => each.taps == journey.taps) { changed.extend(journey.taps) }
        expect if_lost.has(journey) or journey.taps.any(tap => changed.has(tap))
      }
    }
  }
}

fn journey_with(account: Account, tap: Tap) -> List<Tap> {
  account.journeys.filter(journey => journey.taps.has(tap)).flat_map(journey => journey.taps)
}

// It can still reprice its own journey, regroup others, or leave a second half free when its
// journey is split. Each of those ends the comparison.
test "a trip that's known only from overdue taps changes no other journey's charge" (seed: u64) {
  set_time_limit(120s)
  var rng = random.new(seed)
  city = made_up.city(edit rng)
  rules = sample_tariff(city.rules)

  // Overdue taps get runs of their own, so that no regrouping is hidden inside a run.
  runs = made_up.runs(edit rng, city)
    .flat_map(batch => batch.group_by(upload => model.is_overdue(city, upload)).values())
  for trip in model.finished_trips(city, runs.flat_map(batch => batch.map(each => each.tap))) {
    var account = settled([]), if_lost = settled([])
    late = trip.map(tap => Upload { rider: "ann", tap, received: tap.at + 24h * 30 })
    found = rng.below(runs.size)
    for i, batch in runs {
      others = batch.filter(upload => not trip.has(upload.tap))
      joined = journey_with(account, trip[0])
      account = after_run(account, if i == found { others + late } else { others }, rules)
      if_lost = after_run(if_lost, others, rules)
      if not joined.all(tap => journey_with(account, trip[0]).has(tap)) { break }

      actual = charges_in(account)
        .map(((taps, cents)) => (taps.filter(tap => not trip.has(tap)), cents))
        .filter(each => not each.0.is_empty())
      expected = charges_in(if_lost)
      if actual.map(each => each.0) != expected.map(each => each.0) { break }
      (taps, cents) = actual.first_where(each => not expected.has(each)) else continue

      // It may also undo what another overdue trip takes off, by drawing a journey into a full day.
      expect taps.any(tap => journey_with(account, trip[0]).has(tap))
        or (cents > model.paid_for(expected, taps) and account.overdue_taps.has(taps[0]))
      break
    }
  }
}

test "after any runs of drawn travel, an unrelated old upload raises no journey" (seed: u64) {
  var rng = random.new(seed), account = settled([])
  city = made_up.city(edit rng)
  rules = sample_tariff(city.rules)
  uploads = made_up.uploads(edit rng, made_up.taps(edit rng, city))
  for batch in uploads.chunks(1 + rng.below(20)) { account = after_run(account, batch, rules) }

  for i, journey in after_run(account, old_file(), rules).journeys[1..] {
    expect journey.charged <= account.journeys[i].charged
  }
}

test "an unrelated old upload raises no journey after appeals, whichever taps have ended them" (
  seed: u64,
) {
  set_time_limit(120s)
  var rng = random.new(seed)
  city = made_up.city(edit rng)
  rules = sample_tariff(city.rules)
  for _ in 0..10 {
    var account = settled([])
    for batch in made_up.runs(edit rng, city) {
      made_up.appeals(edit rng, edit account.journeys)
      account = after_run(account, batch, rules)
    }

    for i, journey in after_run(account, old_file(), rules).journeys[1..] {
      expect journey.charged <= account.journeys[i].charged
    }
  }
}

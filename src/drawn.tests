// Runs the library on made-up tariffs and travel, against the model and the rules in NOTES.md.
import ../fares { Account, SettledJourney, Tap, Upload }
import ./cases { after_run, charges_in, old_file, run, total_charged }
import ./drawn_rider { Rider }
import ./helpers { sample_tariff, settled }
import ./made_up
import ./model { total }
import ./without_overdue { WithoutOverdue, settled_without_overdue }

// Every week is open in every run, if the taps are uploaded by `after_all_travel`.
fn rider_with_open_weeks(seed: u64) -> Rider {
  Rider.with_rules(seed, (edit rules) => { rules.calendar.collection_days = 30 })
}

fn after_all_travel(rider: Rider, taps: [Tap]) -> List<Upload> {
  taps.map(tap => Upload { rider: "ann", tap, received: rider.city.place.change + 24h * 10 })
}

fn at_once(taps: [Tap]) -> List<Upload> {
  taps.map(tap => Upload { rider: "ann", tap, received: tap.at })
}

fn check_old_file_raises_nothing(rider: Rider) {
  for i, journey in rider.after(old_file()).journeys[1..] {
    expect journey.charged <= rider.account.journeys[i].charged
  }
}

test "taps that come in time are charged as the model says, however they're batched" (seed: u64) {
  var rider = rider_with_open_weeks(seed)
  taps = rider.draw_taps()
  rider.receive_each(rider.batched(after_all_travel(rider, taps), 30))
  expect charges_in(rider.account) == model.charges(rider.city, taps)
}

test "agreed journeys keep their marks, and the others cost what they would with none" (seed: u64) {
  set_time_limit(120s)
  var rider = rider_with_open_weeks(seed)
  for taps in rider.draw_taps().chunks(5 + rider.rng.below(15)) {
    rider.appeal()
    agreed = rider.account.journeys.filter(each => each.agreed)
    unmarked = model.charges(rider.city, rider.account.taps() + taps)
    rider.receive(after_all_travel(rider, taps))

    expect rider.account.journeys == unmarked.map(((own, cents)) => {
      mark = agreed.first_where(each => Set.of(each.taps) == Set.of(own)).map(each => each.charged)
      SettledJourney { taps: own, charged: min(cents, mark else cents), agreed: mark is not none }
    })
  }
}

test "after any runs, no appeal is taken back from another journey" (seed: u64) {
  var rider = Rider(seed)
  rider.receive_each(rider.draw_batches())
  rider.appeal()
  check_old_file_raises_nothing(rider)
}

test "one batch of timely taps over several weeks is charged as the model says" (seed: u64) {
  set_time_limit(120s)
  var rider = Rider(seed)
  taps = rider.draw_taps()
  delayed = made_up.uploads(edit rider.rng, taps)
  for uploads in [at_once(taps), rider.timely(delayed)] {
    expect charges_in(rider.after(uploads)) == model.charges_by_deadline(rider.city, uploads)
  }
}

test "over many runs in any order, nobody pays more than if overdue taps had been lost" (
  seed: u64,
) {
  var rider = Rider(seed), seen = List<Upload>()
  var uploads = rider.draw_uploads()
  if rider.rng.below(2) == 0 { uploads.sort_by(upload => upload.received) }
  for batch in rider.batched(uploads, 20) {
    after_timely = rider.after(rider.timely(batch))
    rider.receive(batch)
    seen.extend(batch)

    (city, account, timely_uploads) = (rider.city, rider.account, rider.timely(seen))
    timely = timely_uploads.map(upload => upload.tap)
    late = seen.filter(upload => model.is_overdue(city, upload)).map(upload => upload.tap)
    without_overdue = Account { ..account, journeys: account.without_overdue else account.journeys }
    held = model.with_stragglers(city, timely_uploads, charges_in(without_overdue))
    expect total_charged(account) <= total_charged(after_timely)
    expect total_charged(account) <= total(model.charges(city, timely, held))
    expect Set.of(account.overdue_taps) == Set.of(late)

    // Overdue taps still take their place in the journeys.
    everything = model.charges(city, late + timely)
    expect account.journeys.map(journey => journey.taps) == everything.map(each => each.0)
  }
}

test "over many runs in any order, no journey costs more than its price at its deadline" (
  seed: u64,
) {
  set_time_limit(120s)
  var rider = Rider(seed)
  timely = rider.timely(rider.draw_uploads())
  rider.receive_each(rider.batched(timely, 20))
  lowered = model.with_stragglers(rider.city, timely, charges_in(rider.account))
    .filter(each => model.has_late_tap_off(rider.city, timely, each.0[0]))
  prices = model.charges_by_deadline(rider.city, timely, lowered)
  for journey in rider.account.journeys {
    expect journey.charged <= model.paid_for(prices, journey.taps)
  }

  // A file from before all of the deadlines collects just those prices, but takes back no refund.
  reopened = charges_in(rider.after(old_file()))[1..]
  expect reopened.map(each => each.0) == prices.map(each => each.0)
  for i, (taps, cents) in reopened {
    expect cents == prices[i].1
      or (cents < prices[i].1 and model.has_late_tap_off(rider.city, timely, taps[0]))
  }
}

test "neither duplicates nor the order of uploads change a correction" (seed: u64) {
  var rider = Rider(seed)
  uploads = rider.draw_uploads()
  half = uploads.size / 2
  rider.receive(uploads[..half])

  var noisy = uploads + uploads.map(upload => Upload { ..upload, received: upload.received + 240h })
  rider.rng.shuffle(edit noisy)
  expect fares.correct(rider.tariff, [rider.account], noisy)
    == fares.correct(rider.tariff, [rider.account], uploads[half..])
}

test "nobody pays more than under the same tariff with no transfers" (seed: u64) {
  var rider = Rider(seed)
  taps = rider.draw_taps()
  rider.receive(at_once(taps))

  var city = copy rider.city
  city.rules.transfers.max_count = 0
  for edit change in city.rules.changes { change.transfers = none }
  expect total_charged(rider.account) <= total(model.charges(city, taps))
}

test "no change of prices, whatever it is, reprices a journey that was over before it began" (
  seed: u64,
) {
  var rider = Rider(seed)
  taps = rider.draw_taps()
  from = model.day(rider.city, (taps.first() else return).at)
  var rules = copy rider.city.rules
  rules.changes.retain(change => change.from.is_before(from))
  without_change = sample_tariff(rules)
  rules.changes.push(made_up.change(edit rider.rng, rules, from))
  rider.tariff = sample_tariff(rules)

  var unchanged = settled([]), unfinished = List<Moment>()
  uploads = made_up.uploads(edit rider.rng, taps)
  for batch in rider.batched(uploads, 40) {
    rider.receive(batch)
    unchanged = after_run(unchanged, batch, without_change)

    // A journey that ran on past the change wasn't over, even if a late tap then cuts it up.
    for journey in rider.account.journeys + (rider.account.without_overdue else []) {
      if journey.taps.any(tap => not model.day(rider.city, tap.at).is_before(from)) {
        unfinished.push(journey.taps[0].at)
      }
    }

    for i, journey in rider.account.journeys {
      if unfinished.all(start => journey.taps[0].at < start) {
        expect journey == unchanged.journeys[i]
      }
    }
  }
}

test "on accounts that were settled anyhow, no later run costs more for an overdue tap" (
  seed: u64,
) {
  var rider = Rider(seed)
  taps = rider.draw_taps()
  settled_count = rider.rng.below(taps.size + 1)
  var by_office = made_up.settled_anyhow(edit rider.rng, taps[..settled_count])
  var uploads = made_up.uploads(edit rider.rng, taps[settled_count..])
  if rider.rng.below(2) == 0 { uploads.sort_by(upload => upload.received) }

  // This is the same rider, in a world where the overdue uploads were lost.
  var without_overdue = copy rider
  for batch in rider.batched(uploads, 6) {
    // The office goes on settling journeys of its own between the runs.
    added = by_office.split_off(rider.rng.below(by_office.size + 1) / 2)
    rider.account.journeys.extend(added)
    without_overdue.account.journeys.extend(added)

    rider.receive(batch)
    without_overdue.receive(rider.timely(batch))
    expect total_charged(rider.account) <= total_charged(without_overdue.account)
    expect (rider.account.without_overdue else rider.account.journeys)
      == without_overdue.account.journeys
  }
}

test "for a rider with agreed journeys, no later run costs more for an overdue tap" (seed: u64) {
  var rider = Rider(seed)
  var uploads = rider.draw_uploads()
  later = uploads.split_off(rider.rng.below(uploads.size + 1))
  rider.receive(rider.timely(uploads))
  rider.appeal()

  var without_overdue = copy rider
  for batch in rider.batched(later, 6) {
    rider.receive(batch)
    without_overdue.receive(rider.timely(batch))
    expect (rider.account.without_overdue else rider.account.journeys)
      == without_overdue.account.journeys
    for journey in rider.account.journeys {
      expect journey.charged <= model.paid_for(charges_in(without_overdue.account), journey.taps)
    }
  }
}

test "the journeys without overdue taps keep their marks until a real agreement ends" (seed: u64) {
  var rider = Rider(seed)
  for batch in rider.draw_runs() {
    rider.receive(batch.filter(upload => upload.received != upload.tap.at))
    rider.appeal()
    before = copy rider.account
    timely = batch.filter(upload => upload.received == upload.tap.at).map(upload => upload.tap)
    rider.receive(at_once(timely))
    if rider.account.journeys.count(each => each.agreed)
        == before.journeys.count(each => each.agreed) {
      without_overdue = WithoutOverdue.of(rider.tariff, before, timely, rider.account.stragglers)
      expect without_overdue.before_timely() == settled_without_overdue(rider.tariff, before)
    }
  }
}

test "whatever arrives, an agreed journey keeps its mark and never rises while its taps last" (
  seed: u64,
) {
  var rider = Rider(seed)
  uploads = rider.draw_uploads() + old_file()
  for batch in rider.batched(uploads, 20) {
    rider.appeal()
    agreed = rider.account.journeys.filter(each => each.agreed)
    rider.receive(batch)
    for journey in rider.account.journeys {
      before = agreed.first_where(each => Set.of(each.taps) == Set.of(journey.taps))
      expect journey.agreed == (before is not none)
      if before is some(marked) { expect journey.charged <= marked.charged }
    }
  }
}

test "after any runs and appeals, an unrelated upload waives nothing on an agreed journey" (
  seed: u64,
) {
  var rider = Rider(seed)
  for batch in rider.draw_batches() {
    rider.receive(batch)
    rider.appeal()
  }

  for made in run(rider.account, old_file(), rider.tariff).after {
    if made.agreed { expect made.waived == 0 }
  }
}

test "no run charges a journey for a trip that's known only from overdue taps" (seed: u64) {
  var rider = Rider(seed)
  for batch in rider.draw_runs() + [old_file()] {
    rider.receive(batch)
    most = model.fares_without(rider.city, rider.account.taps(), rider.account.overdue_taps)
    for i, journey in rider.account.journeys { expect journey.agreed or journey.charged <= most[i] }
    if rider.rng.below(4) == 0 { rider.appeal() }
  }
}

// There are no caps, since a penalty that's lifted could rightly fill one.
test "a journey that overdue taps have never changed costs just what it does without them" (
  seed: u64,
) {
  set_time_limit(120s)
  var rider = Rider.with_rules(seed, (edit rules) => {
    rules.caps = []
    for edit change in rules.changes { change.caps = none }
  })

  for _ in 0..10 {
    rider.account = settled([])
    var changed = Set<Tap>()
    for batch in rider.draw_runs() {
      // A run's timely taps come first, so an earlier overdue tap may change a journey just until
      // then.
      midway = rider.after(rider.timely(batch))
      rider.receive(batch)
      without_overdue = rider.account.without_overdue else continue
      for journey in midway.journeys + rider.account.journeys {
        if not without_overdue.any(each => each.taps == journey.taps) {
          changed.extend(journey.taps)
        }

        expect without_overdue.has(journey) or journey.taps.any(tap => changed.has(tap))
      }
    }
  }
}

fn journey_with(account: Account, tap: Tap) -> List<Tap> {
  account.journeys.filter(journey => journey.taps.has(tap)).flat_map(journey => journey.taps)
}

// It can still reprice its own journey, regroup others, or leave a second half free when its
// journey is split. Each of those ends the comparison.
test "a trip that's known only from overdue taps changes no other journey's charge" (seed: u64) {
  set_time_limit(120s)
  var rider = Rider(seed)

  // Overdue taps get runs of their own, so that no regrouping is hidden inside a run.
  runs = rider.draw_runs()
    .flat_map(batch => batch.group_by(upload => model.is_overdue(rider.city, upload)).values())
  for trip in model.finished_trips(
    rider.city,
    runs.flat_map(batch => batch.map(each => each.tap)),
  ) {
    var account = settled([]), without_overdue = settled([])
    late = trip.map(tap => Upload { rider: "ann", tap, received: tap.at + 24h * 30 })
    found = rider.rng.below(runs.size)
    for i, batch in runs {
      others = batch.filter(upload => not trip.has(upload.tap))
      joined = journey_with(account, trip[0])
      account = after_run(account, if i == found { others + late } else { others }, rider.tariff)
      without_overdue = after_run(without_overdue, others, rider.tariff)
      if not joined.all(tap => journey_with(account, trip[0]).has(tap)) { break }

      actual = charges_in(account)
        .map(((taps, cents)) => (taps.filter(tap => not trip.has(tap)), cents))
        .filter(each => not each.0.is_empty())
      expected = charges_in(without_overdue)
      if actual.map(each => each.0) != expected.map(each => each.0) { break }
      (taps, cents) = actual.first_where(each => not expected.has(each)) else continue

      // It may also undo what another overdue trip takes off, by drawing a journey into a full day.
      expect taps.any(tap => journey_with(account, trip[0]).has(tap))
        or (cents > model.paid_for(expected, taps) and account.overdue_taps.has(taps[0]))
      break
    }
  }
}

test "after any runs of drawn travel, an unrelated old upload raises no journey" (seed: u64) {
  var rider = Rider(seed)
  rider.receive_each(rider.draw_batches())
  check_old_file_raises_nothing(rider)
}

test "an unrelated old upload raises no journey after appeals, whichever taps have ended them" (
  seed: u64,
) {
  set_time_limit(120s)
  var rider = Rider(seed)
  for _ in 0..10 {
    rider.account = settled([])
    for batch in rider.draw_runs() {
      rider.appeal()
      rider.receive(batch)
    }

    check_old_file_raises_nothing(rider)
  }
}

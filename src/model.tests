// A slow model of fare days, trips, journeys and charges, and of the limits that overdue taps and
// stragglers put on them. It calls none of the library's code, so that one slip can't change both.
import time
import ../fares { Rules, Tap, Upload }
import ./made_up { City }
import ./tariff { Cap }

data Ride { taps: List<Tap>, is_complete: Bool }

// A journey's taps, and what's paid for it.
pub type Paid = (List<Tap>, Int)

pub fn total(charges: [Paid]) -> Int { charges.sum(each => each.1) }

pub fn day(city: City, at: Moment) -> time.Date {
  (now, earlier) = (day_shown(city, at), day_shown(city, min(at, city.place.change - 1us)))
  if now < earlier { earlier } else { now }
}

fn day_shown(city: City, at: Moment) -> time.Date {
  wall = at + if at < city.place.change { city.place.before } else { city.place.after }
  time.date(if time.time_of_day(wall) < city.rules.calendar.day_starts { wall - 24h } else { wall })
}

pub fn week(city: City, at: Moment) -> time.Date {
  var date = day(city, at)
  while date.weekday() != Int(city.rules.calendar.week_starts) + 1 { date = later(date, -1) }
  date
}

fn later(date: time.Date, days: Int) -> time.Date { date.plus_days(days) else panic("no such day") }

pub fn is_overdue(city: City, upload: Upload) -> Bool {
  last_day = later(week(city, upload.tap.at), 6 + Int(city.rules.calendar.collection_days))
  day(city, upload.received) > last_day
}

// The main settings, with each change up to that date written over them.
fn rules_on(city: City, date: time.Date) -> Rules {
  var rules = Rules { ..city.rules, changes: [] }
  for change in city.rules.changes {
    if change.from.is_after(date) { continue }
    if change.fares is some(fares) { rules.fares = fares }
    if change.penalty is some(penalty) { rules.penalty = penalty }
    if change.transfers is some(transfers) { rules.transfers = transfers }
    if change.caps is some(caps) { rules.caps = caps }
    for stop, zone in change.stops { rules.stops[stop] = zone }
  }

  rules
}

// A journey, or a trip by itself, goes by the day of its first tap.
fn rules_for(city: City, rides: [Ride]) -> Rules { rules_on(city, day(city, rides[0].taps[0].at)) }

fn can_end(rules: Rules, start: Tap, tap: Tap) -> Bool {
  (start.kind, tap.kind) == (:on, :off)
    and tap.vehicle == start.vehicle
    and (tap.at - start.at).ms() <= 60_000 * Int(rules.max_trip_minutes)
}

fn can_repeat(rules: Rules, first: Tap, tap: Tap) -> Bool {
  first == Tap { ..tap, at: first.at }
    and (tap.at - first.at).ms() <= 1000 * Int(rules.repeat_seconds)
}

// Returns the rest of the trip that `start` began, if taps on within the slack have to wait for it.
fn overlapped(rules: Rules, start: Tap, left: [Tap]) -> List<Tap> {
  exit = left.first_where(tap => can_end(rules, start, tap)) else return []
  early = left.filter(tap => {
    tap.kind is :on
      and tap.vehicle != start.vehicle
      and 0 <= (exit.at - tap.at).ms() <= 1000 * rules.clock_slack_seconds
  })

  fumbles = left.filter(tap => tap.at <= exit.at and can_repeat(rules, start, tap))
  would_finish = left.all(tap => tap.at >= exit.at or early.has(tap) or fumbles.has(tap))
  if rules.clock_slack_seconds == 0 or early.is_empty() or not would_finish { return [] }

  own = fumbles + left.filter(tap => can_repeat(rules, exit, tap))
  others = left.filter(tap => tap.vehicle == start.vehicle and not own.has(tap))
  own.filter(tap => others.all(other => tap.at <= other.at))
}

// At each instant, the rider finishes with the vehicle that they're on, then deals with each other
// vehicle that has a tap off, and then boards. What the next instant follows on from comes last.
// Names settle what's left.
fn rides_of(rules: Rules, taps: [Tap]) -> List<Ride> {
  var ordered = List<Tap>()
  var rides = List<Ride>()
  var left = taps.sorted_by(tap => (tap.at, tap.stop[..]))
  while not left.is_empty() {
    if rides.last() is some(ride) and not ride.is_complete {
      first = overlapped(rules, ride.taps[0], left)
      left = first + left.filter(tap => not first.has(tap))
    }

    instants = left.chunks_by(tap => tap.at).map(run => copy run)
    at = left[0].at
    tied = instants[0].sorted_by(tap => "{tap.stop}")
    left.remove_range(0, tied.size)
    leaving = tied.filter(tap => ordered.last() is some(last) and can_end(rules, last, tap))
    var fumbled = List<Tap>(), turns = List<(Bool, Bool, List<Tap>)>()
    for vehicle in Set.of(tied.map(tap => tap.vehicle)).keys().sorted() {
      own = tied.filter(tap => tap.vehicle == vehicle and not leaving.has(tap))
      (ons, offs) = (own.filter(tap => tap.kind is :on), own.filter(tap => tap.kind is :off))
      next = instants[1..].first_items(1).flat_map(run => run).filter(tap => tap.vehicle == vehicle)
      repeats = next.filter(tap => tied.any(first => can_repeat(rules, first, tap)))
      is_aboard = next.any(tap => {
        if repeats.has(tap) {
          tap.kind is :on
        } else {
          can_end(rules, Tap { ..tap, at, kind: :on }, tap)
        }
      })

      spare = if is_aboard or ons.is_empty() { offs } else { ons }
      fumbled.extend(
        spare.filter(tap => ordered.last() is some(last) and can_repeat(rules, last, tap))
      )
      is_followed = if offs.is_empty() { is_aboard } else { repeats.any(tap => tap.kind is :off) }
      turns.push((is_followed, offs.is_empty(), (ons + offs).filter(tap => not fumbled.has(tap))))
    }

    rest = turns.sorted_by(turn => (turn.0, turn.1)).flat_map(turn => turn.2)
    for tap in fumbled + leaving + rest {
      ordered.push(tap)
      add_tap(rules, edit rides, tap)
    }
  }

  rides
}

fn add_tap(rules: Rules, edit rides: List<Ride>, tap: Tap) {
  if edit rides.last() is some(ride) {
    if ride.taps.first_where(other => other.kind == tap.kind) is some(like) {
      if can_repeat(rules, like, tap) and not (ride.is_complete and tap.kind is :on) {
        ride.taps.push(tap)
        return
      }
    } else if can_end(rules, ride.taps[0], tap) {
      ride.taps.push(tap)
      ride.is_complete = true
      return
    }
  }

  rides.push(Ride { taps: [tap], is_complete: false })
}

fn journeys_of(city: City, taps: [Tap]) -> List<List<Ride>> {
  var journeys = List<List<Ride>>()
  for ride in rides_of(city.rules, taps) {
    if edit journeys.last() is some(journey)
        and journey[0].is_complete
        and ride.is_complete
        and journey.size <= Int(rules_for(city, journey).transfers.max_count)
        and (ride.taps[0].at - journey[0].taps[0].at).ms()
          <= 60_000 * Int(rules_for(city, journey).transfers.window_minutes) {
      journey.push(ride)
    } else {
      journeys.push([ride])
    }
  }

  journeys
}

fn zones(rules: Rules, rides: [Ride]) -> List<Int> {
  rides.flat_map(ride => ride.taps).map(tap => Int(rules.stops[tap.stop])).sorted()
}

fn zone_fare(rules: Rules, rides: [Ride]) -> Int {
  visited = zones(rules, rides)
  rules.fares[visited[visited.size - 1] - visited[0]]
}

fn fare(city: City, journey: [Ride]) -> Int {
  rules = rules_for(city, journey)
  if not journey[0].is_complete { return rules.penalty.cents }
  last = journey.size - 1
  if last == 0 { return zone_fare(rules, journey) }
  min(
    zone_fare(rules, journey) + rules.transfers.fee * last,
    fare(city, journey[..last]) + fare(city, journey[last..]),
  )
}

// The taps of each finished trip.
pub fn finished_trips(city: City, taps: [Tap]) -> List<List<Tap>> {
  rides_of(city.rules, taps).filter(ride => ride.is_complete).map(ride => ride.taps)
}

// Each journey's fare, without those of its trips whose taps are all overdue.
pub fn fares_without(city: City, taps: [Tap], overdue: [Tap]) -> List<Int> {
  journeys_of(city, taps).map(journey => {
    others = journey.filter(ride => not ride.taps.all(tap => overdue.has(tap)))
    if others.is_empty() { 0 } else { fare(city, others) }
  })
}

// A journey with all that the caps ask about it, and what's paid for it.
data Entry { day: time.Date, week: time.Date, zones: List<Int>, is_capped: Bool, cents: Int }

fn covers(cap: Cap, entry: Entry) -> Bool {
  inside = cap.zones else return entry.is_capped
  entry.is_capped and entry.zones.all(zone => Int(inside.first) <= zone <= Int(inside.last))
}

fn capped(city: City, earlier: [Entry], journey: [Ride]) -> Entry {
  start = journey[0].taps[0].at
  rules = rules_for(city, journey)
  var entry = Entry {
    day: day(city, start),
    week: week(city, start),
    zones: zones(rules, journey),
    is_capped: journey[0].is_complete or rules.penalty.is_capped,
    cents: fare(city, journey),
  }

  daily = rules.caps.filter(cap => cap.period is :daily)
  weekly = rules_on(city, entry.week).caps.filter(cap => cap.period is :weekly)
  for cap in (daily + weekly).filter(cap => covers(cap, entry)) {
    counted = earlier.filter(other => {
      covers(cap, other)
        and other.week == entry.week
        and (cap.period is :weekly or other.day == entry.day)
    })

    entry.cents = min(entry.cents, cap.cents - counted.sum(other => other.cents))
  }

  entry
}

// A transfer adds at most what its trip would cost as a new journey.
fn priced(city: City, earlier: [Entry], journey: [Ride]) -> Entry {
  joined = capped(city, earlier, journey)
  last = journey.size - 1
  if last == 0 { return joined }
  so_far = priced(city, earlier, journey[..last])
  apart = so_far.cents + capped(city, earlier + [so_far], journey[last..]).cents
  Entry { ..joined, cents: min(joined.cents, apart) }
}

fn in_week(entries: [Entry], first_day: time.Date) -> Int {
  entries.filter(entry => entry.week == first_day).sum(entry => entry.cents)
}

// A week's journeys never get ahead of what their trips would have cost with no transfers at all.
// What's above a journey's limit is waived, and counts toward no cap.
fn charges_within(city: City, taps: [Tap], limit: fn([Tap]) -> Int) -> List<Paid> {
  var paid = List<Paid>(), entries = List<Entry>()
  var apart = List<Entry>(), owed_apart = List<Entry>()
  for journey in journeys_of(city, taps) {
    var entry = priced(city, entries, journey)
    own = journey.flat_map(ride => ride.taps)
    var in_full = copy apart
    for ride in journey { in_full.push(capped(city, in_full, [ride])) }
    saved = in_week(owed_apart, entry.week) - in_week(entries, entry.week)
    owed = min(entry.cents, saved + in_full[apart.size..].sum(trip => trip.cents))
    entry.cents = min(owed, limit(own))

    // From the first trip that isn't paid for in full, each counts for what's paid for it. They
    // also make up any of the charge that the week's savings don't.
    var left = entry.cents - saved, is_waived = false
    for i, ride in journey {
      var trip = capped(city, apart, [ride]), part = 0
      if not is_waived and entry.cents < min(owed, fare(city, journey[..i + 1])) {
        is_waived = true
        part = entry.cents - if i == 0 { 0 } else { fare(city, journey[..i]) }
      }

      if is_waived { trip.cents = min(trip.cents, max(part, left)) }
      left -= trip.cents
      apart.push(trip)
      owed_apart.push(Entry { ..trip, week: entry.week })
    }

    paid.push((own, entry.cents))
    entries.push(entry)
  }

  paid
}

// The `held` journeys are waived down to their charges.
pub fn charges(city: City, taps: [Tap], held: [Paid] = []) -> List<Paid> {
  charges_within(city, taps, own => held_to(held, own))
}

fn held_to(held: [Paid], taps: [Tap]) -> Int {
  held.first_where(each => each.0 == taps).map(each => each.1) else Int.max_value()
}

// The journeys with a tap that missed their deadline. What's waived on those can depend on the
// order of the runs, and it leaves room under the next week's caps.
pub fn with_stragglers(city: City, uploads: [Upload], paid: [Paid]) -> List<Paid> {
  paid.filter(((taps, _)) => uploads.any(upload => {
    taps.has(upload.tap) and is_overdue(city, Upload { ..upload, tap: taps[0] })
  }))
}

// What's paid for the journeys that begin with one of these taps.
pub fn paid_for(paid: [Paid], taps: [Tap]) -> Int {
  total(paid.filter(each => taps.has(each.0[0])))
}

// No journey costs more than it did with the taps that had arrived by its deadline.
pub fn charges_by_deadline(city: City, uploads: [Upload], held: [Paid] = []) -> List<Paid> {
  var prices = Map<Size, List<Paid>>()  // by how many taps had arrived
  for upload in uploads {
    known = known_for(city, uploads, upload.tap)
    if known.size < uploads.size and not prices.has(known.size) {
      prices[known.size] = charges_by_deadline(city, known, held)
    }
  }

  charges_within(city, uploads.map(upload => upload.tap), taps => {
    priced = prices.get(known_for(city, uploads, taps[0]).size) else return Int.max_value()
    min(paid_for(priced, taps), held_to(held, taps))
  })
}

fn known_for(city: City, uploads: [Upload], tap: Tap) -> List<Upload> {
  uploads.filter(upload => not is_overdue(city, Upload { ..upload, tap }))
}

// Says whether a tap off that missed the deadline of `first` could end a trip that was known by
// then.
pub fn has_late_tap_off(city: City, uploads: [Upload], first: Tap) -> Bool {
  late = uploads.filter(upload => is_overdue(city, Upload { ..upload, tap: first }))
  latest = first.at + 1m * Int(rules_on(city, day(city, first.at)).transfers.window_minutes)
  uploads.any(start => {
    start.tap.at <= latest
      and not late.has(start)
      and late.any(end => start.tap.at <= end.tap.at and can_end(city.rules, start.tap, end.tap))
  })
}

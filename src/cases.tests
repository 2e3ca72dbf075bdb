// Shorthand for travel on the example tariff, for running the library, and for reading its answers.
import json
import ../fares { Account, Cents, Change, Correction, Rules, Tap, Tariff, Upload }
import ./formats
import ./helpers { off, on, ride, sample_tariff, settled, uploaded }

pub const tariff_file: Str = embed "../example/tariff.json"

pub fn example(changes: List<Change> = []) -> Tariff {
  sample_tariff(Rules { ..json.decode_strict<Rules>(tariff_file), changes })
}

pub fn bus(at: Str, to: Str = "Station") -> List<Tap> { ride(at, "Market", to) }

pub fn tram(at: Str, to: Str = "Hospital") -> List<Tap> {
  ride(at, "Station", to).map(tap => Tap { ..tap, vehicle: "tram" })
}

// A fare week ends between these two, on the 11th at 04:00.
pub fn night_ride() -> List<Tap> { bus("11 03:40") }
pub fn night_tram(day: Int = 11) -> List<Tap> { tram("{day} 04:10", "Airport") }

// This is in time for the tram's week, but not for the ride's.
pub fn straggling_tram() -> List<Upload> { uploaded(night_tram(), "16 12:00") }

pub fn lone_tap(day: Int) -> List<Tap> { [on("{day} 08:00", "Market")] }

// These finish the lone tap's ride on the 4th, and take it on to the airport.
pub fn overdue_transfer() -> List<Upload> {
  uploaded([off("4 08:10", "Station")] + tram("4 08:20", "Airport"), "20 12:00")
}

pub fn to_airport(days: [Int]) -> List<Tap> { days.flat_map(day => bus("{day} 08:00", "Airport")) }

pub fn next_day(taps: [Tap]) -> List<Upload> {
  taps.map(tap => Upload { rider: "ann", tap, received: tap.at + 24h })
}

// One tap on the sample tariff that's older than all other travel, and so opens every week.
pub fn old_file() -> List<Upload> {
  long_ago = Moment.epoch() - 24h * 100
  [Upload { rider: "ann", tap: Tap { ..on("4 08:00"), at: long_ago }, received: long_ago }]
}

// The office marks one journey, and touches nothing else.
pub fn agree(take account: Account, at: Size, charged: Cents) -> Account {
  account.journeys[at].charged = charged
  account.journeys[at].agreed = true
  account
}

pub fn agreed_at(taps: List<Tap>, charged: Cents) -> Account {
  agree(settled([(taps, 0)]), 0, charged)
}

fn by_way_of_file(account: Account) -> List<Account> {
  formats.read_accounts(json.encode([account]))
}

pub fn run(account: Account, late: [Upload], tariff: Tariff = example()) -> Correction {
  fares.correct(tariff, by_way_of_file(account), late)[0]
}

pub fn run_on_sample(account: Account, late: [Upload]) -> Correction {
  run(account, late, sample_tariff())
}

// Returns the account that a run leaves, even with no new tap, and checks that the adjustment
// explains the change.
pub fn after_run(account: Account, late: [Upload], tariff: Tariff = example()) -> Account {
  made = fares.correct(tariff, by_way_of_file(account), late)
  next = fares.settle([account], made)[0]
  expect made.sum(each => each.adjustment) == total_charged(next) - total_charged(account)
  next
}

pub fn total_charged(account: Account) -> Int { account.journeys.sum(journey => journey.charged) }

pub fn charges_in(account: Account) -> List<(List<Tap>, Int)> {
  account.journeys.map(journey => (journey.taps, Int(journey.charged)))
}

pub fn charged(made: Correction) -> List<Int> { made.after.map(each => each.charged) }

// What's charged, forgiven and waived on each journey.
pub fn amounts(made: Correction) -> List<(Int, Int, Int)> {
  made.after.map(each => (each.charged, each.forgiven, each.waived))
}

// The adjustment, and what each journey is charged afterward.
pub fn outcome(made: Correction) -> (Int, List<Int>) { (made.adjustment, charged(made)) }

// The adjustment, and each journey's number of transfers, its charge and what's waived on it.
pub fn itemized(made: Correction) -> (Int, List<(Int, Int, Int)>) {
  (made.adjustment, made.after.map(each => (each.journey.transfers, each.charged, each.waived)))
}

// How many marks the next account's file has.
pub fn marks_written(made: Correction) -> Int { json.encode(made.account()).count("agreed") }

// Shorthand for the tickets' cases, which use the example tariff.
import json
import ../fares { Account, Cents, Correction, Tap, Tariff, Upload }
import ./formats
import ./helpers { on, ride, settled }

pub const example_file: Str = embed "../example/tariff.json"

pub fn example() -> Tariff { formats.read_tariff(example_file) }

pub fn bus(at: Str, to: Str = "Station") -> List<Tap> { ride(at, "Market", to) }

pub fn tram(at: Str, to: Str = "Hospital") -> List<Tap> {
  ride(at, "Station", to).map(tap => Tap { ..tap, vehicle: "tram" })
}

pub fn lone_tap(day: Int) -> List<Tap> { [on("{day} 08:00", "Market")] }

pub fn to_airport(days: [Int]) -> List<Tap> { days.flat_map(day => bus("{day} 08:00", "Airport")) }

pub fn next_day(taps: [Tap]) -> List<Upload> {
  taps.map(tap => Upload { rider: "ann", tap, received: tap.at + 24h })
}

// The office marks one journey, and touches nothing else.
pub fn agree(take account: Account, at: Size, charged: Cents) -> Account {
  account.journeys[at].charged = charged
  account.journeys[at].agreed = true
  account
}

pub fn agreed_at(taps: List<Tap>, charged: Cents) -> Account {
  agree(settled([(taps, 0)]), 0, charged)
}

// The account goes by way of its file.
pub fn run(account: Account, late: [Upload], tariff: Tariff = example()) -> Correction {
  fares.correct(tariff, formats.read_accounts(json.encode([account])), late)[0]
}

// What's charged, forgiven and waived on each journey.
pub fn amounts(made: Correction) -> List<(Int, Int, Int)> {
  made.after.map(each => (each.charged, each.forgiven, each.waived))
}

// The adjustment, and what each journey is charged afterward.
pub fn outcome(made: Correction) -> (Int, List<Int>) {
  (made.adjustment, made.after.map(each => each.charged))
}

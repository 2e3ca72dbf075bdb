// Explains a correction to a person.
import printf
import unicode
import ./accounts { SettledJourney }
import ./charges { Charge }
import ./corrections { Correction }
import ./tariff { Cap, Tariff }
import ./trips { Tap }

type Money = Decimal(2)

// Every line is padded to the widest, so a longer journey goes on to further lines.
const taps_per_line = 6

// Lists the journeys before and after. A star marks each one that isn't the same in both lists.
pub fn explain(tariff: Tariff, correction: Correction) -> Text {
  before = Set.of(correction.before)
  after = Set.of(correction.account().journeys)
  var rows = List<List<Text>>()
  for i, journey in correction.before {
    heading = if i == 0 { "before" } else { "" }
    rows.append(rows_for(tariff, heading, journey, after.has(journey), ""))
  }

  for i, charge in correction.after {
    journey = charge.settled()
    heading = if i == 0 { "after" } else { "" }
    rows.append(rows_for(tariff, heading, journey, before.has(journey), reasons(charge)))
  }

  rider = printf.replace_control_chars(correction.rider)
  listing = unicode.format_table(rows, [:left, :left, :left, :left, :right])
  "{rider}: {verdict(correction.adjustment)}\n{listing}"
}

fn verdict(adjustment: Int) -> Text {
  if adjustment == 0 { return "nothing to pay or refund" }
  if adjustment > 0 { "collect {money(adjustment)}" } else { "refund {money(-adjustment)}" }
}

fn rows_for(
  tariff: Tariff,
  heading: Str,
  journey: SettledJourney,
  is_same: Bool,
  why: Str,
) -> List<List<Text>> {
  var rows = List<List<Text>>()
  for taps in journey.taps.chunks(taps_per_line) {
    listed = taps.map(tap => describe_tap(tariff, tap)).join(", ")
    if rows.is_empty() {
      day = tariff.calendar.format("%a %F", journey.first_tap().at)
      rows.push([
        "  {heading}",
        if is_same { "" } else { "*" },
        day,
        listed,
        money(journey.charged),
        why,
      ])
    } else {
      rows.push(["", "", "", listed])
    }
  }

  rows
}

fn describe_tap(tariff: Tariff, tap: Tap) -> Text {
  clock = tariff.calendar.format("%H:%M", tap.at)
  "{clock} {tap.kind.name} {tap.stop}"
}

fn reasons(charge: Charge) -> Text {
  journey = charge.journey
  var parts: List<Text> = [
    match journey.outcome {
      :complete => "fare {money(journey.fare)}"
      :no_tap_off => "penalty {money(journey.fare)} for no tap off"
      :no_tap_on => "penalty {money(journey.fare)} for no tap on"
    },
  ]

  if journey.transfers > 0 {
    parts.push(journey.transfers.with_noun("transfer", "transfers"))
  }

  if charge.capped_by is some(cap) {
    parts.push("{money(charge.cap_discount)} over the {cap_name(cap)}")
  }

  if charge.transfer_discount > 0 {
    parts.push("{money(charge.transfer_discount)} over the cost of separate trips")
  }

  if charge.waived > 0 {
    parts.push("{money(charge.waived)} waived after the deadline")
  }

  if charge.forgiven > 0 { parts.push("{money(charge.forgiven)} forgiven") }
  if journey.prices_from is some(date) { parts.push("prices from {date}") }

  parts.join(", ")
}

fn cap_name(cap: Cap) -> Text {
  zones = cap.zones else return "{cap.period.name} cap"
  if zones.count() == 1 { return "{cap.period.name} cap for zone {zones.first}" }
  "{cap.period.name} cap for zones {zones.first}-{zones.last}"
}

fn money(cents: Int) -> Text { Money.units(cents).text() }

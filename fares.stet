// The library's front door. It corrects settled transit charges when missing taps arrive, and uses
// no files, clock or network. Start with `Tariff.new` and `correct`.

pub module

import json
import ./src/accounts
import ./src/agreements
import ./src/calendar
import ./src/caps
import ./src/charges
import ./src/corrections
import ./src/journeys
import ./src/payable
import ./src/promises { account_of, are_kept, are_usable, has_news, uploads_of }
import ./src/tariff
import ./src/terms
import ./src/transfers
import ./src/trips { UnknownStop }

// A tariff and its parts.
pub type Tariff = tariff.Tariff
pub type InvalidTariff = tariff.InvalidTariff
pub type ChangeFault = tariff.ChangeFault
pub type Rules = tariff.Rules
pub type Change = tariff.Change
pub type Prices = tariff.Prices
pub type Transfers = tariff.Transfers
pub type Penalty = tariff.Penalty
pub type Cap = tariff.Cap
pub type Period = tariff.Period
pub type Zones = tariff.Zones
pub type Zone = tariff.Zone
pub type Price = tariff.Price
pub type Cents = tariff.Cents
pub type Seconds = tariff.Seconds
pub type Calendar = calendar.Calendar
pub type CalendarRules = calendar.CalendarRules
pub type Weekday = calendar.Weekday
pub type Day = calendar.Day

// The office's records.
pub type Account = accounts.Account
pub type SettledJourney = accounts.SettledJourney
pub type Agreement = agreements.Agreement
pub type Arrival = accounts.Arrival
pub type Upload = accounts.Upload
pub type Tap = trips.Tap
pub type Kind = trips.Kind
pub type Name = trips.Name
pub type Taps = journeys.Taps

// What a run returns.
pub type Correction = corrections.Correction
pub type Problem = corrections.Problem
pub type Charge = charges.Charge
pub type Covered = transfers.Covered
pub type Journey = journeys.Journey
pub type Leg = journeys.Leg
pub type Payable = payable.Payable
pub type Terms = terms.Terms
pub type Travel = caps.Travel
pub type Outcome = trips.Outcome

// Why a rider's records can't be used. One refusal fails the whole batch, so that no rider is
// skipped without anyone noticing.
pub data Refusal { rider: Text, reason: Reason }

pub type Reason = two_accounts | unknown_stop(Text) | bad_record(Problem) | stale_correction

pub Refusal is Shown {
  fn text(self) -> Text {
    reason = match @reason {
      :two_accounts => "there's more than one settled account"
      :unknown_stop(stop) => "the tariff has no stop {json.quote(stop)}"
      :bad_record(:settled_twice(tap)) => "the tap at {tap.at} is settled twice"
      :bad_record(:received_too_soon(tap)) => "the tap at {tap.at} was received before it was made"
      :bad_record(:total_too_large) => "the settled charges are too large to add up"
      :stale_correction => "the account isn't the one that this correction was made from"
    }

    "rider {json.quote(@rider)}: {reason}"
  }
}

// Returns one correction for each rider who has a new tap, in order of rider. Each account has to
// hold the whole of every fare week that a late tap may change, since caps count all of its
// journeys.
pub fn correct(fare_rules: Tariff, settled: [Account], late: [Upload]) -> List<Correction>
    fails Refusal {
  // A batch is refused only for a rider's bad records.
  claim if settled.all_distinct(account => account.rider) and every upload in late {
    are_usable(fare_rules, account_of(settled, upload.rider), uploads_of(late, upload.rider))
  } {
    succeeds
  }

  // There's one correction for each rider who has a new tap, and none for anyone else.
  claim if succeeds { result.all_distinct(made => made.rider) }
  claim if succeeds {
    every rider: Name {
      result.any(made => made.rider == rider) == has_news(settled, late, rider)
    }
  }

  // Each keeps the rules for its rider's own account and uploads.
  claim if succeeds {
    every made in result {
      are_kept(fare_rules, account_of(settled, made.rider), uploads_of(late, made.rider), made)
    }
  }

  // Each is what `correct_rider` gives, so the rules that compare two runs hold of it too.
  claim if succeeds {
    every made in result {
      corrections.correct_rider(
        fare_rules,
        account_of(settled, made.rider),
        uploads_of(late, made.rider),
      ) returns some(own) and own == made
    }
  }

  positions = positions_by_rider(settled)
  uploads = late.group_by(upload => upload.rider)
  var results = List<Correction>()
  riders = uploads.keys().sorted()
  prove riders.all_distinct(rider => rider)
  prove every rider: Name {
    if has_news(settled, late, rider) { riders.has(rider) }
  } by {
    if uploads_of(late, rider).first() is some(upload) {
      prove late.has(upload) and uploads.has(upload.rider)
    }
  }

  for i, rider in riders {
    invariant results.all_distinct(made => made.rider)
    invariant every other: Name {
      results.any(made => made.rider == other)
        == (riders[..i].has(other) and has_news(settled, late, other))
    }

    invariant every made in results {
      are_kept(fare_rules, account_of(settled, made.rider), uploads_of(late, made.rider), made)
    }

    invariant every made in results {
      corrections.correct_rider(
        fare_rules,
        account_of(settled, made.rider),
        uploads_of(late, made.rider),
      ) returns some(own) and own == made
    }

    prove uploads[rider] == uploads_of(late, rider)
    prove account_of(settled, rider)
      == if positions.get(rider) is some(at) {
        settled[at]
      } else {
        Account { rider, journeys: [] }
      }

    found = if positions.get(rider) is some(at) {
      correct_or_refuse(fare_rules, settled[at], uploads[rider])
    } else {
      correct_or_refuse(fare_rules, Account { rider, journeys: [] }, uploads[rider])
    }

    prove not riders[..i].has(rider)
    prove every made in results { made.rider != rider }
    if found is some(correction) { results.push(correction) }
  }

  results
}

// Returns the accounts to keep, with new riders at the end. Call it before any money is moved: it
// refuses a correction whose `before` isn't what its rider has, after the corrections ahead of it.
pub fn settle(take settled: List<Account>, made: [Correction]) -> List<Account> fails Refusal {
  claim succeeds
    == ((old settled).all_distinct(account => account.rider)
      and promises.are_current(old settled, made))
  claim if succeeds { result.all_distinct(account => account.rider) }

  // Each rider's last correction is recorded, and every other account stays as it was.
  claim if succeeds { promises.are_settled(old settled, made, result) }

  // Settling what `correct` made loses no tap, whichever accounts it was made from.
  claim if succeeds and made.all(each => promises.keeps_taps(each)) {
    promises.lose_no_tap(old settled, result)
  }

  var positions = positions_by_rider(settled)
  for i, correction in made {
    invariant every rider, at in positions { at < settled.size and settled[at].rider == rider }
    invariant every at, account in settled { positions.get(account.rider) == at }
    invariant promises.are_settled(old settled, made[..i], settled)

    prove promises.is_current(old settled, made[..i], correction)
      == if positions.get(correction.rider) is some(at) {
        correction.before == settled[at].journeys
      } else {
        correction.before.is_empty()
      }

    if positions.get(correction.rider) is some(at) {
      check_current(settled[at].journeys, correction)
      settled[at] = correction.account()
    } else {
      check_current([], correction)
      positions[correction.rider] = settled.size
      settled.push(correction.account())
    }
  }

  settled
}

fn check_current(current: [SettledJourney], made: Correction) {
  if made.before != current {
    fail Refusal { rider: made.rider, reason: :stale_correction }
  }
}

fn correct_or_refuse(fare_rules: Tariff, account: Account, uploads: [Upload]) -> Correction? {
  claim if are_usable(fare_rules, account, uploads) { succeeds }
  claim if succeeds {
    (result is none) == uploads.all(upload => not promises.is_new(account, upload))
  }

  claim if succeeds and result is some(made) {
    made.rider == account.rider and are_kept(fare_rules, account, uploads, made)
  }

  claim if succeeds {
    corrections.correct_rider(fare_rules, account, uploads) returns own and own == result
  }

  corrections.correct_rider(fare_rules, account, uploads) catch e {
    reason: Reason = match e {
      UnknownStop(unknown) => :unknown_stop(unknown.stop)
      Problem(problem) => :bad_record(problem)
    }

    fail Refusal { rider: account.rider, reason }
  }
}

fn positions_by_rider(settled: [Account]) -> Map<Name, Size> {
  claim succeeds == settled.all_distinct(account => account.rider)
  claim if succeeds {
    every at, account in settled { result.get(account.rider) == at }
  }

  claim if succeeds {
    every rider, at in result { at < settled.size and settled[at].rider == rider }
  }

  var positions = Map<Name, Size>()
  for at, account in settled {
    invariant every rider, earlier in positions { earlier < at and settled[earlier].rider == rider }

    if positions.has(account.rider) { fail Refusal { rider: account.rider, reason: :two_accounts } }
    positions[account.rider] = at
  }

  positions
}

// The command that drives the library in fares.stet. It only reads its files, and prints.
import cli
import io
import json
import system
import ../fares { Refusal }
import ./formats
import ./report

// Corrects settled transit charges with the card taps that arrived late.
data Options {
  tariff: cli.File,   // the zones, fares, transfer rules and caps, as JSON
  settled: cli.File,  // the journeys that have been charged, as JSON
  late: cli.File,     // the late taps, as CSV
  // the corrections as a report or as JSON, or the accounts to keep for the next run
  print: Output = :report,
}

Options is cli.Cli {
  tariff as "TARIFF", settled as "SETTLED", late as "LATE", print as "--print"
}

type Output = report | json | accounts

data BadFile { message: Text }

fn load<T: Owned, E: Shown>(file: cli.File, parse: fn(Str) -> T fails E) -> T {
  text = io.read_text(file.path()) catch e { fail BadFile { message: e.unquoted() } }
  parse(text) catch e { fail BadFile { message: "{file.path()}: {e}" } }
}

fn run(options: Options) -> Text {
  tariff = load(options.tariff, text => formats.read_tariff(text))
  settled = load(options.settled, text => formats.read_accounts(text))
  late = load(options.late, text => formats.read_uploads(text))
  corrections = fares.correct(tariff, settled, late)
  match options.print {
    :report => corrections.map(each => report.explain(tariff, each)).join("\n")
    :json => json.encode(corrections) + "\n"
    :accounts => json.encode(fares.settle(settled, corrections)) + "\n"
  }
}

fn report_error(exit_code: u8, message: Str) -> u8 {
  io.report(exit_code, "fares: {system.unquoted_line(message)}")
}

fn main() -> u8 {
  options = cli.read<Options>("fares") catch e { return cli.report(e) }
  output = run(options) catch e {
    return match e {
      Refusal(refusal) => report_error(1, "{refusal}")
      BadFile(bad) => report_error(2, bad.message)
    }
  }

  io.with_stdout(add => add(output)) catch e {
    return report_error(3, "the output is incomplete: {e}")
  }

  0
}

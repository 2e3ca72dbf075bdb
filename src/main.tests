// These tests run the real main on a simulated machine, with the files in example/.
import server/scenarios { CommandResult, run_command, write_file }
import ../fares { Correction }
import ./cases { bus, tariff_file }
import ./helpers { on, settled }

const settled_file: Str = embed "../example/settled.json"
const late_file: Str = embed "../example/late.csv"
const report_file: Str = embed "../example/report.txt"
const header = "rider,at,kind,stop,vehicle,received\n"

fn with_example(scene: fn()) {
  files = [("tariff", tariff_file), ("settled", settled_file), ("late", late_file)]
  scenarios.run(main, autostart: false, files: files.map(x => (x.0, x.1.bytes)), scene)
}

fn failure(exit_code: u8, message: Str) -> CommandResult {
  CommandResult { exit_code, stderr: "fares: {message}\n" }
}

test "the report explains each adjustment" with scenarios {
  with_example(() => {
    expect run_command("tariff settled late") == CommandResult { stdout: report_file }
  })
}

test "the corrections are printed as JSON" with scenarios {
  with_example(() => {
    made =
      json.decode_strict<List<Correction>>(run_command("tariff settled late --print json").stdout)
    expect made.map(each => "{each.rider} {each.adjustment}") == ["ann -475", "bo 300", "cy -300"]
  })
}

test "the printed accounts know every tap, however exactly it was timed" with scenarios {
  with_example(() => {
    exact = "di,2027-01-04T08:15:00.123456789+01:00,on,Market,bus-7,2027-01-08T02:00:00Z\n"
    write_file("late", "{late_file}{exact}")
    write_file("next", run_command("tariff settled late --print accounts").stdout)
    expect run_command("tariff next late --print json") == CommandResult { stdout: "[]\n" }
  })
}

test "the printed accounts keep an overdue tap from costing anything in a later run"
    with scenarios {
  with_example(() => {
    account =
      settled([([on("11 03:20", "Market", "1")], 0), ([on("11 03:50", "Market", "2")], 500)])
    write_file("settled", json.encode([account]))
    write_file("late", "{header}ann,2027-01-11T03:30:00Z,off,Station,1,2027-01-15T02:00:00Z\n")
    write_file("next", run_command("tariff settled late --print accounts").stdout)
    write_file("late", "{header}ann,2027-01-11T04:05:00Z,off,Station,2,2027-01-16T02:00:00Z\n")
    expect run_command("tariff next late").stdout.starts_with("ann: refund 3.00\n")
  })
}

test "a rider's bad records exit with 1, and print no adjustments" with scenarios {
  with_example(() => {
    write_file("late", "{late_file}di,2027-01-04T08:00:00Z,on,Moon,bus-1,2027-01-08T02:00:00Z\n")
    expect run_command("tariff settled late")
      == failure(1, `rider "di": the tariff has no stop "Moon"`)
  })
}

test "a file that can't be used exits with 2, and says where it's wrong" with scenarios {
  with_example(() => {
    expect run_command("tariff settled x") == failure(2, "x: no such file or folder")

    write_file("bad", tariff_file.replace(`"zones"`, `"zone"`))
    expect run_command("bad settled late")
      == failure(2, `bad: "caps[0]": line 16: zone isn't allowed here. Did you mean zones?`)

    write_file("bad", tariff_file.replace("300, ", ""))
    expect run_command("bad settled late")
      == failure(2, "bad: there has to be a fare for each number of zones up to 3")

    write_file("bad", settled_file.replace("300", "-300"))
    expect run_command("tariff bad late")
      == failure(2, `bad: "[0].journeys[1].charged": must be at least 0`)

    write_file("bad", "{header}ann,2027-01-04T08:00:00,on,Market,bus-1,2027-01-08T02:00:00Z\n")
    expect run_command("tariff settled bad")
      == failure(2, "bad: at: must be a date and time, such as 2026-01-02T03:04:05Z, on line 2")
  })
}

test "a tariff with no stops or an unknown time zone exits with 2" with scenarios {
  stops = `"Market": 1, "Station": 1, "Hospital": 2, "Airport": 3`
  with_example(() => {
    write_file("bad", tariff_file.replace(stops, ""))
    expect run_command("bad settled late") == failure(2, "bad: there are no stops")

    write_file("bad", tariff_file.replace("Europe/London", "Mars"))
    expect run_command("bad settled late") == failure(2, `bad: there's no time zone "Mars"`)
  })
}

test "an unknown kind of output exits with 2" with scenarios {
  with_example(() => {
    result = run_command("tariff settled late --print csv")
    expect result.exit_code == 2 and result.stdout.is_empty()
  })
}

// Marks Ann's second journey.
fn write_mark(value: Str) {
  write_file(
    "settled",
    settled_file.replace(`"charged": 300`, `"charged": 300, "agreed": ` + value),
  )
}

test "a mark is written only where it's true, even for a rider with no new tap" with scenarios {
  (value, count) = each(("true", 1), ("false", 0))
  with_example(() => {
    write_mark(value)
    write_file("late", header)
    printed = run_command("tariff settled late --print accounts")
    expect printed.exit_code == 0 and printed.stdout.count("agreed") == count
    expect printed.stdout.count(`"charged":300,"agreed":true}`) == count
  })
}

test "a mark that isn't true or false exits with 2" with scenarios {
  value = each(`"yes"`, "1", "null")
  reason = if value == "null" { "is null" } else { "must be true or false" }
  with_example(() => {
    write_mark(value)
    expect run_command("tariff settled late")
      == failure(2, `settled: "[0].journeys[1].agreed": ` + reason)
  })
}

fn write_changes(changes: [Str]) {
  listed = changes.join(", ")
  write_file("tariff", tariff_file.replace(`"fares"`, `"changes": [` + listed + `], "fares"`))
}

const fourth_zone = `{"from": "2027-01-06", "stops": {"Airport": 4}, "fares": [220, 330, 500, 600]}`

test "only a journey that has a change in force names its date" with scenarios {
  with_example(() => {
    write_changes([`{"from": "2027-01-11", "fares": [220, 330, 500]}`])
    paid = ["4 08:00", "5 08:00"].map(at => (bus(at), 200))
    write_file("settled", json.encode([settled(paid)]))
    rows = ["08:00:00Z,on,Market", "08:10:00Z,off,Station"].map(
      tap => "ann,2027-01-12T{tap},bus,2027-01-13T12:00:00Z\n"
    )
    write_file("late", header + rows.join(""))

    text = run_command("tariff settled late").stdout
    expect text.starts_with("ann: collect 2.20\n") and text.count("prices from") == 1
    expect text.ends_with("2.20  fare 2.20, prices from 2027-01-11\n")

    printed = run_command("tariff settled late --print json").stdout
    expect printed.count(`"fare":200,"prices_from":null}`) == 2
    expect printed.count(`"fare":220,"prices_from":"2027-01-11"}`) == 1
    expect printed.count("null") == 2
    expect not run_command("tariff settled late --print accounts").stdout.contains("prices_from")
  })
}

test "a tariff with a bad change exits with 2, and says which change it is" with scenarios {
  (sixth, seventh) = (`{"from": "2027-01-06"}`, `{"from": "2027-01-07"}`)
  too_early = "changes[1], from 2027-01-06: its date has to be later than the one before it"
  too_few = "there has to be a fare for each number of zones up to 4"
  cases: List<(List<Str>, Text)> = [
    ([sixth, sixth], too_early),
    ([seventh, sixth], too_early),
    ([sixth, `{"from": "2027-02-30"}`], `"changes[1].from": must be a date, such as 2026-01-02`),
    (
      [`{"from": "2027-01-06", "repeat_seconds": 30}`],
      `"changes[0]": line 9: the name at column 38 isn't allowed here`,
    ),
    (
      [`{"from": "2027-01-06", "stops": {"Harbor": 1}}`],
      `changes[0], from 2027-01-06: "Harbor" isn't in the main stops, where a new stop belongs`,
    ),
    ([`{"from": "2027-01-06", "stops": {"Airport": 4}}`], "changes[0], from 2027-01-06: {too_few}"),
    (
      [fourth_zone, `{"from": "2027-01-07", "fares": [220, 330, 500]}`],
      "changes[1], from 2027-01-07: {too_few}",
    ),
  ]
  (changes, message) = cases[each(0..cases.size)]
  with_example(() => {
    write_changes(changes)
    expect run_command("tariff settled late") == failure(2, "tariff: {message}")
  })
}

test "a damaged file is corrected or refused, and never crashes the command" (
  position: u16,
  new_byte: u8?,
) with scenarios {
  (name, text) = each(("tariff", tariff_file), ("settled", settled_file), ("late", late_file))
  var damaged = copy text.bytes
  index = Int(position) % damaged.size
  if new_byte is some(byte) { damaged[index] = byte } else { damaged.truncate(index) }
  with_example(() => {
    write_file(name, damaged)
    result = run_command("tariff settled late")
    expect result.exit_code == 0 or (result.exit_code <= 2 and result.stdout.is_empty())
  })
}

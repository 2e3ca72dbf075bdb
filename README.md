# Late Taps, Corrected Fares

A library that rebuilds transit journeys that have already been charged, when missing card taps
arrive. It revises transfers, penalties and daily and weekly caps, and returns one adjustment for
each rider, with the journeys before and after. A small command drives it.

## Run it

    stet build
    tmp/main example/tariff.json example/settled.json example/late.csv

That prints [example/report.txt](example/report.txt), which ends with a rider whose taps came after
the deadline. One lifts a penalty, and two show a trip that's too late to charge for:

    cy: refund 3.00
      before  *  Mon 2027-01-04  09:00 on Market                     5.00
      after   *  Mon 2027-01-04  09:00 on Market, 09:10 off Station  2.00  fare 2.00
              *  Tue 2027-01-05  09:00 on Market, 09:10 off Station  0.00  fare 2.00, 2.00 waived after the deadline

`--print json` gives the corrections as JSON, and `--print accounts` gives the settled file for the
next run. The command exits with 1 if a rider's records are refused, 2 if an option or a file can't
be used, and 3 if its output was lost. It holds everything in memory: 200,000 riders with 2.8
million taps took 4 to 8 seconds and up to 2.3 GB.

## Call it

The library is [src/fares.stet](src/fares.stet). It uses no files, clock or network. From a module
beside it:

```stet
import ./fares { Account, Tariff, Upload }

pub fn run_batch(tariff: Tariff, settled: List<Account>, late: [Upload]) -> List<Account> {
  corrections = fares.correct(tariff, settled, late)
  for correction in corrections { Console.print("{correction.rider}: {correction.adjustment}") }

  // Keep these, and pass them in with the next late taps.
  fares.settle(settled, corrections)
}
```

`Tariff.new(rules)` checks a tariff, and [src/formats.stet](src/formats.stet) reads the three files.
Pass in each rider's **whole fare weeks**, since a cap can only count the journeys that it's given.
Keep each account's `overdue_taps`, which stop a later run from collecting what was waived.

## How fares work

[example/tariff.json](example/tariff.json) has every setting. Amounts are in cents.

- A **trip** is a tap on, and the rider's next tap if that's off the same vehicle within
  `max_trip_minutes`. A tap without its partner costs the **penalty**.
- A **journey** joins finished trips that follow each other, up to `max_count` transfers within
  `window_minutes` of its first tap. It costs the fare for the number of zones that it spans, plus
  a fee for each transfer, but no transfer adds more than that trip's own fare.
- A **cap** limits what's paid in a fare day or week, for all journeys or for those that stay within
  its `zones`. Every cap that fits applies. Penalties count only if `is_capped` is true.
- The **deadline** is `collection_days` after the fare week ends. A tap that arrives from then on is
  *overdue*. It takes its place in the journeys, but what it would add to a charge is waived.

[NOTES.md](NOTES.md) has the finer rules, and the open questions for the fare office.

## What's proved

For any correction that's made for a rider:
- Each settled or uploaded tap is in exactly one of the corrected journeys, however often it was
  uploaded. If every upload is already settled, there's no correction.
- The corrected charges that count toward a cap never add up to more than it, in any day or week.
  A cap cuts a fare only to what that cap has left, and no charge is above its journey's fare.
- If all of the new taps are overdue, the adjustment is a refund or nothing.
- The adjustment is the total after, less the total before. A batch has at most one for each rider.

## What's only tested

- Which day, week and deadline an instant belongs to, and a journey's zones. The proofs take these
  as given.
- Which taps make up a journey, and its fare. These are compared with a separate model.
- That overdue taps cost nothing when they're mixed with timely ones, or in a later run, and that
  fares which can still be collected aren't waived.
- That the order of uploads, and later copies of a new tap, make no difference.
- Handing each rider their own account and uploads, `settle`, the files and the report.

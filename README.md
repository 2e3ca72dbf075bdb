# Late Taps, Corrected Fares

A library that rebuilds transit journeys that have already been charged, when missing card taps
arrive. It revises transfers, penalties and daily and weekly caps, and returns one adjustment for
each rider, with the journeys before and after. A small command drives it.

## Run it

    stet build
    tmp/main example/tariff.json example/settled.json example/late.csv

That prints [example/report.txt](example/report.txt), which ends with a rider whose taps came after
the deadline. One lifts a penalty, and two show a trip that's too late to charge for:

    cy: refund 3.00
      before  *  Mon 2027-01-04  09:00 on Market                     5.00
      after   *  Mon 2027-01-04  09:00 on Market, 09:10 off Station  2.00  fare 2.00
              *  Tue 2027-01-05  09:00 on Market, 09:10 off Station  0.00  fare 2.00, 2.00 waived after the deadline

`--print json` gives the corrections as JSON, and `--print accounts` gives the settled file for the
next run. The command exits with 1 if a rider's records are refused, 2 if an option or a file can't
be used, and 3 if its output was lost. It holds everything in memory: 200,000 riders with 2.8
million taps took 4 to 5 seconds and 2 GB, or up to 7 seconds and 2.5 GB if all had overdue taps.
With nearly every journey agreed as well, that's up to 13 seconds and 3.3 GB.
Fifty changes of prices add about 10%, and didn't double it even with a transfer window of years.
With a slack, the time grows with the square of one card's taps within it: 40,000 took 5 seconds.
It also grows with the square of one journey's transfers: 20,000 took a second.

Save the accounts before you move any money, and give each run the ones that the last run printed.
The command sees one settled file, so it can't tell if that's out of date.

## Call it

The library is [fares.stet](fares.stet). It uses no files, clock or network. Add this folder to your
project with `stet add FOLDER transit/fares`, and then:

```stet
import transit/fares { Account, Tariff, Upload }

pub fn run_batch(tariff: Tariff, settled: List<Account>, late: [Upload]) -> List<Account> {
  corrections = fares.correct(tariff, settled, late)

  // Settle first, since that can be refused, and only then move money.
  kept = fares.settle(settled, corrections)
  for correction in corrections { Console.print("{correction.rider}: {correction.adjustment}") }

  kept  // Pass these in with the next late taps.
}
```

`settle` refuses the whole call, naming the rider, if a correction's `before` isn't exactly that
rider's journeys and charges at that point, in the same order. Then run `correct` again on the
latest accounts. Corrections from successive runs can be settled together, in order.

`Tariff.new(rules)` checks a tariff, and `json.decode_strict` reads `Rules` and accounts.
Pass in each rider's **whole fare weeks**, since a cap can only count the journeys that it's given.
Keep each account's `overdue_taps`, `without_overdue` and `stragglers`, which stop a later run from
collecting what was waived, and any `copied_agreements` and `lapsed_agreements`, which do that for
agreed journeys. Files that lack them still open.

If the office edits the accounts, there are three limits:

- **Never rerun a dropped week's uploads.** Its taps are forgotten, so they'd be charged again.
- **Dropping a week whose last journey runs into the next can raise that next week's fares,** since
  its transfer no longer counts toward their caps.
- **If you raise a charge by hand, raise it in `without_overdue` too,** where the account has that.
  Otherwise the rise is refunded once its week has closed, unless you mark it as agreed.

## How fares work

[example/tariff.json](example/tariff.json) has every setting but `changes`. Amounts are in cents.

- A **trip** is a tap on, and the rider's next tap if that's off the same vehicle within
  `max_trip_minutes`. A tap without its partner costs the **penalty**.
- Readers' clocks may disagree by **`clock_slack_seconds`**, which is 0 if it's left out. A tap on
  that's stamped at most that long before the tap off that would otherwise finish the rider's trip
  on another vehicle counts as following that tap off. Repeats of either stay with their own trips.
  Stamps don't change, and still decide days, deadlines, a trip's length and the transfer window.
- **The slack doesn't excuse a tap that's received before its stamp,** which refuses the batch.
- **Names are compared exactly, spaces included.** A ride that's sent again with `bus ` for `bus`
  isn't a duplicate, and costs penalties.
- **No other overlap is forgiven.** Taps go by their stamps, and can cost penalties, if one trip
  lies inside another, both are on one vehicle, the tap on isn't after the first trip's own, or it
  comes between a tap off and its repeat.
- A **journey** joins finished trips that follow each other, up to `max_count` transfers within
  `window_minutes` of its first tap. It costs the fare for the number of zones that it spans, plus
  a fee for each transfer, but no transfer adds more than that trip's own fare.
- A **cap** limits what's paid in a fare day or week, for all journeys or for those that stay within
  its `zones`. Every cap that fits applies. Penalties count only if `is_capped` is true.
- A transfer can take a journey out of a cap's zones. So after the caps, too, no transfer adds more
  than its trip would be charged by itself, and no week costs more than with no transfers at all.
- The **deadline** is `collection_days` after the fare week ends. A tap that arrives from then on is
  *overdue*. It takes its place in the journeys, but what it would add to a charge is waived.
  So is what a *straggler*, a tap early in the next week, adds to a journey after its deadline.
  Both stay waived in later runs, but a tap that beat the deadline is charged whenever it's run.
- A journey is never charged for a trip that's known only from overdue taps, unless its charge is
  agreed. If an overdue tap splits a journey, the second half is free.
- **A waived fare counts toward no cap,** nor in the comparison with separate trips. There are two
  limits. Rides that a timely fare had already capped don't rise again when an overdue tap gets that
  fare waived. And if stragglers lift a penalty and add a transfer, that transfer counts as paid
  when another straggler holds the next week's last journey to its price at the deadline.

## Agreeing a charge

When you refund a rider yourself, lower that journey's `charged` in their account's `journeys`, and
mark it:

    { "taps": [...], "charged": 0, "agreed": true }

- Later runs leave it at that charge. It can still fall, if the fare, a cap or a transfer rule
  allows less, or if it would cost less without a late tap.
- The mark lasts while the rebuilt journey has exactly the same taps, in any order. Once a new tap
  changes them, the mark goes, and the journey is priced like any other in that run. If that tap
  missed the journey's deadline, what it would add is waived, and stays waived.
- **Even a repeat of a tap ends an agreement,** since it changes the journey's taps.
- **An agreed journey with late taps across a week's end can be waived further,** even to 0, and
  even after its mark has gone. Agreeing it can also lower the journeys after it.
- The next accounts write the mark only where it's true. Left out, it's false, and any other value
  makes the file unusable. You needn't edit `without_overdue`, since the next run copies it there.
- What the agreement takes off, after the caps and the transfer rules, is **forgiven**. The report
  says "5.00 forgiven", and in the JSON each entry in `after` has `agreed`, and `forgiven` in cents.
- What's forgiven counts as if it were paid, toward every cap and in the comparison with separate
  trips. So for a rider with no late taps, every other journey costs what it would with no mark.
  What late taps added to a fare doesn't start to count when you agree that journey.

## Changing prices

Keep one tariff, and add each change to it in order of date:

```json
{
  "calendar": {
    "time_zone": "Europe/London", "day_starts": "04:00", "week_starts": "monday",
    "collection_days": 3
  },
  "stops": { "Market": 1, "Station": 1, "Hospital": 2, "Airport": 3 },
  "fares": [200, 300, 450],
  "max_trip_minutes": 90,
  "repeat_seconds": 60,
  "transfers": { "window_minutes": 60, "max_count": 2, "fee": 25 },
  "penalty": { "cents": 500, "is_capped": false },
  "caps": [{ "period": "daily", "cents": 900 }, { "period": "weekly", "cents": 1200 }],
  "changes": [{ "from": "2027-01-11", "fares": [220, 330, 500], "stops": { "Hospital": 1 } }]
}
```

- A **change** starts with the fare day of its date. It may give `fares`, `penalty`, `transfers` and
  `caps`, which each replace that setting whole, and `stops`, which moves just the stops that it
  names. What's left out carries on. A new stop belongs in the main list.
- A journey goes by the prices of its first tap's fare day, whenever its taps arrive. A transfer is
  compared with its trip by itself, which goes by the day of that trip's own first tap.
- A day has the daily caps in force that day, and a week has the weekly caps of its first day.
- If a change is in force on a journey's day, its line in the report ends with the latest one's
  date, as in "prices from 2027-01-11". In the JSON that's the journey's `prices_from`, or null.
- **Enter a wider transfer window before its date.** Accounts keep arrival times only for the taps
  that the tariff could then join to the week before. A tap that was run under the narrower window
  counts as timely for the journey that it now joins, and so can raise it after its deadline.
- A tariff is refused if a change's date isn't real or isn't later than the last, if it has another
  setting or an unknown stop, or if it leaves too few fares for the zones. The message names the
  change by its position, where the first is `changes[0]`.

[NOTES.md](NOTES.md) has the finer rules, and the open questions for the fare office.

## What's proved

These hold of `fares.correct` and `fares.settle`, for any tariff and any accounts, whoever priced
them. [src/promises.stet](src/promises.stet) states the rules for one run, and
[src/two_runs.stet](src/two_runs.stet) those that compare two.

- **A batch.** Each rider with a new tap gets exactly one correction, made from their own account
  and uploads, and nobody else gets one. A batch is refused only for bad records. The adjustment is
  the total after, less the total before.
- **Taps.** Each settled or uploaded tap is in exactly one of the corrected journeys. Later copies
  of a tap, copies of a settled one and the order of uploads don't change a correction.
- **Changes.** A day's prices are the main settings with the changes that have begun by then, and no
  later change affects them. [src/tariff.stet](src/tariff.stet) states that.
- **Fares and caps.** A journey's zones are those of its taps, and its fare is the tariff's for its
  trips, or the penalty, all at the prices of its first tap's day. Each trip by itself has those of
  its own day. No charge is above its fare. What counts toward a daily cap of its day, or a weekly
  cap of its week's first day, never adds up to more than that cap.
- **What counts.** All that's charged counts toward the caps, and nothing that's waived. For a rider
  with no overdue taps or stragglers, all that's forgiven counts too.
- **Transfers.** A journey costs no more than it does trip by trip, where each transfer adds at most
  what the caps would let that trip be charged by itself. Neither a week's journeys nor all of them
  cost more than if every trip were a journey. Both hold across a change. In that comparison, a
  trip that's waived or overdue counts only as far as its journey's payment goes toward it.
- **Overdue trips.** Unless it's agreed, no run charges a journey more than the tariff would for it
  without the trips that are known only from overdue taps.
- **Agreed charges.** A corrected journey is agreed just if a marked one had the same taps, and the
  next account keeps that mark. It's never charged more than was settled. Exactly what's owed above
  the settled charge is forgiven, and nothing on any other journey. For a rider with no overdue taps
  or stragglers, it's charged just what was settled, or what's owed if that's less.
- **Overdue taps, in their run.** Alone, they raise neither the total nor any journey above what was
  settled for its taps. Mixed with timely ones, they raise neither above what the timely ones would
  charge. No journey rises unless some timely tap, in any journey, arrived before its deadline.
- **Overdue taps, later.** Each run leaves `without_overdue` just as the account would be had all
  overdue taps been lost, and charges no more than it has, in total or for any journey. That carries
  from run to run if the accounts are passed on unchanged. It holds if an agreed journey has an
  overdue tap, too, except that a run may first take that journey's marks off `without_overdue`.
- **Stragglers.** Each run keeps the account's, and adds only new taps that were in time for their
  own week. Finding them, and that they raise no journey, are only tested.
- **Charging in full.** What's owed is exactly what the caps and the transfer rules leave. A rider
  with no overdue taps or stragglers is charged all of it that isn't forgiven, but in a closed week
  no more than was settled.
- **How much is waived.** For other riders, a journey may also be waived down to what was settled
  for its taps, to what they cost without the overdue ones, or to what's owed without the rider's
  wholly overdue trips. If a straggler could reach it, it may be waived down to its *price at the
  deadline*. That should be the tariff's price for the taps that had arrived by then, less any
  agreements, but working it out is only tested.
- **A gap in that limit.** The proofs let some journeys stay as low as they were settled: those that
  earlier overdue taps lowered, or that an earlier straggler could reach. If an agreement hid that
  overdue taps had lowered a journey, the run that ends it may hold the journey to what it cost with
  no mark. Both end when the journey gains a tap that beat its deadline, unless it has a transfer
  whose taps all missed their own deadline or the journey's.
- **`settle`** records each rider's last correction in one account, and leaves the others alone. It
  refuses just when a rider has two accounts or a correction is stale. Settling corrections that
  `correct` made never loses a tap that an account had.

The proofs cover calls that return. Indexes and sums that the compiler can't show to be safe are
checked at run time.

## What's only tested

The proofs take the first three as given.

- Which day, week and deadline an instant belongs to.
- Which taps make up a trip and which trips a journey, including which day's transfer window and
  count apply. These and the calendar are compared with a separate model, on drawn tariffs and time
  zones, across changes of the clocks and of prices, and with taps at the same instant or stamped
  early. Ties and the slack are also tried against the real trips.
- That the other journeys cost what they would with no mark, or with a wholly overdue trip lost. The
  proofs say how each is priced, but don't compare the two runs.
- That a change leaves the final charges of earlier journeys alone, over any runs. NOTES.md has the
  one exception.
- Which taps are stragglers, how far one can reach under each day's transfer window, and a journey's
  price at the deadline. That a straggler doesn't raise a journey, in its run or a later one.
- That an older upload doesn't collect what was waived on a journey that late taps had lowered, and
  that its own taps are still charged for if that journey has a wholly late transfer.
- That overdue taps cost nothing later if the office adds journeys between runs, and that a run
  still works if it drops weeks or doesn't keep `without_overdue`.
- That a late tap which ends an agreement doesn't bring the fare back, if it's a straggler or the
  journey already had overdue taps, and which agreements count in a price at the deadline.
- For a rider with late taps, how much of what's forgiven counts toward caps, what a journey cost
  with no mark, and that an agreed charge isn't waived without need.
- That new marks reach `without_overdue`, and how an agreed charge is shared there. That the marks
  of a journey with an overdue tap come off there just when a timely tap ends its agreement.
- That bad records are refused, and with which message.
- Checking a tariff, the files, the report, and calling the library from another project.

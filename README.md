# Late Taps, Corrected Fares

Riders tap a card on and off each bus, and a bus's reader sometimes uploads those taps days after
the riders have been charged. This library lets a fare office put the charges right. It rebuilds
each rider's journeys with the missing taps, and revises their transfers, penalties and daily and
weekly caps. It returns one adjustment for each rider, with their journeys before and after. A small
command drives it.

## Run it

From this folder, build the command and give it a tariff, the settled charges and the late taps:

    stet build
    tmp/main example/tariff.json example/settled.json example/late.csv

That prints [example/report.txt](example/report.txt), where a star marks each journey that has
changed. It ends with Cy, whose taps came after the collection deadline. One of them lifts a
penalty, and two show a trip that it's too late to charge for:

    cy: refund 3.00
      before  *  Mon 2027-01-04  09:00 on Market                     5.00
      after   *  Mon 2027-01-04  09:00 on Market, 09:10 off Station  2.00  fare 2.00
              *  Tue 2027-01-05  09:00 on Market, 09:10 off Station  0.00  fare 2.00, 2.00 waived after the deadline

The command changes no file. `--print json` prints the same corrections as JSON, and
`--print accounts` prints the settled file for the next run:

    tmp/main example/tariff.json example/settled.json example/late.csv --print accounts > tmp/next.json
    tmp/main example/tariff.json tmp/next.json example/late.csv --print json

The second line prints `[]`, since those taps are now settled. Save the accounts before you move any
money, and give each run the ones that the last run printed.

The command exits with 1 if a rider's records are refused, with 2 if an option or a file can't be
used, and with 3 if its output couldn't be written.

## The three files

Amounts are in cents, and times are written as in `2027-01-04T08:00:00Z`.

**The tariff** is JSON, and gives the calendar, each stop's zone, the fares, the transfer rules, the
penalty and the caps. [example/tariff.json](example/tariff.json) has every setting but `changes`.

**The late taps** are CSV, with a header and then one row for each tap:

    rider,at,kind,stop,vehicle,received
    ann,2027-01-04T08:15:00Z,off,Station,bus-7,2027-01-08T02:00:00Z

`at` is the time that the reader stamped on the tap, `kind` is `on` or `off`, and `received` is when
the upload reached the office. Rows that differ only in `received` are the same tap.

**The settled file** is a JSON list with one *account* for each rider. An account lists the journeys
that have been charged, each with its taps. A new rider needs none.

    [{ "rider": "cy", "journeys": [
      { "charged": 500, "taps": [
        { "at": "2027-01-04T09:00:00Z", "kind": "on", "stop": "Market", "vehicle": "bus-4" }
      ] }
    ] }]

Give each rider's **whole fare weeks**, since a cap can only count the journeys that it's given.
Between runs, the office may add journeys and drop whole weeks.

## How fares work

- A *trip* is a tap on, and the rider's next tap if that's off the same vehicle within
  `max_trip_minutes`. A tap without its partner costs the *penalty*.
- A *journey* joins finished trips that follow each other, up to `max_count` transfers within
  `window_minutes` of its first tap. It costs the fare for the number of zones that it spans, plus
  a fee for each transfer, but no transfer adds more than that trip's own fare.
- A *cap* limits what's paid in a fare day or week, for all journeys or for those that stay within
  its `zones`. Every cap that fits applies. The tariff has to say, in `is_capped`, whether
  penalties count.
- A transfer can take a journey out of a cap's zones. So after the caps, too, no transfer adds more
  than its trip would be charged by itself, and no week costs more than it would as separate trips.
- Readers' clocks may disagree by the *slack*, `clock_slack_seconds`, which is 0 if it's left out.
  If a tap on is stamped at most that long before the tap off that would finish the rider's trip on
  another vehicle, it counts as following that tap off. Repeats of either stay with their own trips.
  Stamps don't change, and still decide days, deadlines, a trip's length and the transfer window.

## Taps that miss a deadline

Each fare week has a *deadline*, `collection_days` after it ends, and is *closed* from then on. A
tap that misses a deadline still takes its place in the journeys, and may lower a charge. But what
it would add to one is *waived*, and stays waived in later runs. A tap that beat the deadline is
charged for whenever it's run. There are two ways to miss one:

- An *overdue* tap arrives once its own week has closed. Any other tap is *timely*. A journey is
  never charged for a trip that's known only from overdue taps, unless the office has agreed its
  charge. If an overdue tap splits a journey, the second half is free.
- A *straggler* is a timely tap from early in a week, which changes a journey of the week before
  once that week has closed. The journey then costs at most its *price at the deadline*, which is
  the tariff's price for the taps that had arrived by then.

A waived fare counts toward no cap, nor in the comparison with separate trips, with the three
exceptions under [Limits](#limits).

To remember all this, a run may add these fields to an account. Keep them, or a later run may
collect what was waived. Files that lack them still open.

| Field | What it holds |
|-|-|
| `overdue_taps` | The rider's overdue taps. |
| `without_overdue` | The journeys and charges that they'd have if those taps had been lost. |
| `stragglers` | Each `tap` that could be a straggler, and when it was `received`. |
| `copied_agreements` | The agreed charges that `without_overdue` already allows for. |
| `lapsed_agreements` | The agreed charges that a straggler may have ended. |

## Agreeing a charge

When you refund a rider yourself, lower that journey's `charged` in their account's `journeys`, and
*mark* it as agreed:

    { "taps": [...], "charged": 0, "agreed": true }

- Later runs leave it at that charge. It can still fall, if the fare, a cap or a transfer rule
  allows less, or if it would cost less without a tap that missed a deadline.
- The mark lasts while the rebuilt journey has exactly the same taps, in any order. Once a new tap
  changes them, the mark goes, and the journey is priced like any other in that run. If that tap
  missed the journey's deadline, what it would add is waived, and stays waived.
- The next accounts write the mark only where it's true. Left out, it's false, and any other value
  makes the file unusable. You needn't edit `without_overdue`, since the next run copies it there.
- What the agreement takes off, after the caps and the transfer rules, is *forgiven*. The report
  says "5.00 forgiven", and in the JSON each entry in `after` has `agreed` and `forgiven`.
- What's forgiven counts as if it were paid, toward every cap and in the comparison with separate
  trips. So if none of a rider's taps missed a deadline, every other journey costs what it would
  with no mark.
- If you agree a journey that had a waiver, the report calls it all forgiven, but the part that was
  waived doesn't start to count as paid.

## Changing prices

Keep one tariff, and list each change in it, in order of date:

    "changes": [{ "from": "2027-01-11", "fares": [220, 330, 500], "stops": { "Hospital": 1 } }]

- A change starts with the fare day of its date. It may give `fares`, `penalty`, `transfers` and
  `caps`, which each replace that setting whole, and `stops`, which moves just the stops that it
  names. What's left out carries on. A new stop belongs in the main list.
- A journey goes by the prices of its first tap's fare day, whenever its taps arrive. A transfer is
  compared with its trip by itself, which goes by the day of that trip's own first tap.
- A day has the daily caps in force that day, and a week has the weekly caps of its first day.
- If a change is in force on a journey's day, its line in the report ends with the latest one's
  date, as in "prices from 2027-01-11". In the JSON that's the journey's `prices_from`, or null.
- A tariff is refused if a change's date isn't real or isn't later than the last, if it has another
  setting or an unknown stop, or if it leaves too few fares for the zones. The message names the
  change by its position, where the first is `changes[0]`.

[NOTES.md](NOTES.md) has the finer rules for fares, deadlines, agreements and changes.

## Call it

The library is [fares.stet](fares.stet). It uses no files, clock or network. Add this folder to your
project with `stet add FOLDER transit/fares`, and then:

```stet
import transit/fares { Account, Tariff, Upload }

pub fn run_batch(tariff: Tariff, settled: List<Account>, late: [Upload]) -> List<Account> {
  corrections = fares.correct(tariff, settled, late)

  // Settle first, since that can be refused, and only then move money.
  kept = fares.settle(settled, corrections)
  for correction in corrections { Console.print("{correction.rider}: {correction.adjustment}") }

  kept  // Pass these in with the next late taps.
}
```

`json.decode_strict` reads accounts and a tariff's `Rules`, and `Tariff.new(rules)` checks those.

`settle` refuses the whole call, naming the rider, if a correction's `before` isn't exactly that
rider's journeys and charges at that point, in the same order. Then run `correct` again on the
latest accounts. Corrections from successive runs can be settled together, in order.

## Limits

### Taps
- **Names are compared exactly, spaces included.** A ride that's sent again with `bus ` for `bus`
  isn't a duplicate, and costs penalties.
- **The slack doesn't excuse a tap that's received before its stamp,** which refuses the batch.
- **A tap on between a tap off and its repeat parts them,** and can cost three penalties.
- **The slack forgives only the overlap that's described above.** Taps go by their stamps, and can
  cost penalties, if one trip lies inside another, if both are on one vehicle, or if the second
  trip's tap on isn't after the first's.

### The office's files
- **The command can't tell if the settled file is out of date,** since it sees only one.
- **Never rerun a dropped week's uploads.** Its taps are forgotten, so they'd be charged again.
- **Dropping a week whose last journey runs into the next can raise that next week's fares,** since
  its transfer no longer counts toward their caps.
- **If you raise a charge by hand, raise it in `without_overdue` too,** where the account has that.
  Otherwise the rise is refunded once its week has closed, unless you mark it as agreed.
- **Enter a wider transfer window before its date.** Accounts keep arrival times only for the taps
  that the tariff could then join to the week before. A tap that was run under the narrower window
  counts as in time for the journey that it now joins, and so can raise it after its deadline.

### Agreed charges
- **Even a repeat of a tap ends an agreement,** since it changes the journey's taps.
- **An agreed journey can be waived further** if it has taps that missed a deadline across a week's
  end. It can fall to 0, even after its mark has gone. Agreeing it can also lower the journeys after
  it.

### Waived fares that count toward a cap
All three are in the rider's favor.
- Rides that a timely fare had already capped don't rise again when an overdue tap gets that fare
  waived, since an overdue tap raises nothing.
- If stragglers lift a penalty and add a transfer, that transfer counts as paid when another
  straggler holds the next week's last journey to its price at the deadline.
- If stragglers had lifted a penalty on a journey that you then agree, its waived part counts along
  with what's forgiven, since no record says whether it was paid.

### Time and memory
The command holds everything in memory. A batch of 200,000 riders with 2.8 million taps took 4 to 5
seconds and 2 GB, or up to 7 seconds and 2.5 GB if they all had overdue taps. With nearly every
journey agreed as well, it took up to 13 seconds and 3.3 GB. Fifty changes of prices added about
10%, and didn't double the time even with a transfer window of years.

The time grows with the square of one card's taps within the slack, and 40,000 took 5 seconds. It
also grows with the square of one journey's transfers, and 20,000 took a second.

## What's proved

`stet prove` shows that these rules hold of `fares.correct` and `fares.settle`, for any tariff and
any accounts, whoever priced them. [src/promises.stet](src/promises.stet) states the rules for one
run, and [src/two_runs.stet](src/two_runs.stet) states those that compare two. The proofs cover the
calls that return. Indexes and sums that the compiler can't show to be safe are checked at run time.

### Riders and their taps
- Each rider with a new tap gets exactly one correction, made from their own account and uploads,
  and nobody else gets one. Its adjustment is the total after, less the total before.
- A batch is refused only for bad records.
- Each settled or uploaded tap is in exactly one of the corrected journeys.
- Later copies of a tap, copies of a settled one and the order of uploads don't change a correction.
- `settle` records each rider's last correction in one account, and leaves the others alone. It
  refuses just when a rider has two accounts, or a correction doesn't start from their journeys.
  Settling corrections that `correct` made never loses a tap that an account had.

### Fares, caps and transfers
- A day's prices are the main settings with the changes that have begun by then, and no later change
  affects them.
- A journey's zones are those of its taps, and its fare is the tariff's for its trips, or the
  penalty, all at the prices of its first tap's day. Each trip by itself has those of its own day.
  No charge is above its fare.
- What counts toward a daily cap of its day, or a weekly cap of its week's first day, never adds up
  to more than that cap. All that's charged counts, and nothing that a run reports as waived does.
  For a rider with no overdue taps or stragglers, all that's forgiven counts too.
- Each transfer adds at most what the caps would let its trip be charged by itself. Neither a week's
  journeys nor all of them cost more than if every trip were a journey. Both hold across a change of
  prices. In that comparison, a trip that's waived or overdue counts only as far as its journey's
  payment goes toward it.
- What's *owed* for a journey is exactly what the caps and the transfer rules leave of its fare. A
  rider with no overdue taps or stragglers is charged all of it that isn't forgiven, but in a closed
  week no more than was settled.

### Agreed charges
- A corrected journey is agreed just if a marked one had the same taps, and the next account keeps
  that mark. It's never charged more than was settled.
- Exactly what's owed above the settled charge is forgiven, and nothing on any other journey.
- For a rider with no overdue taps or stragglers, an agreed journey is charged just what was
  settled, or what's owed if that's less.

### Deadlines
- No journey rises unless one of the run's timely taps, in any of that rider's journeys, arrived
  before its deadline.
- By themselves, overdue taps raise neither the total nor any journey above what was settled for its
  taps. Mixed with timely ones, they raise neither above what the timely ones would charge.
- Each run leaves `without_overdue` just as the account would be had all overdue taps been lost, and
  charges no more than that, in total or for any journey. This carries from run to run if the
  accounts are passed on unchanged. It holds if an agreed journey has an overdue tap, too, except
  that a run may first take that journey's marks off `without_overdue`.
- Unless it's agreed, no run charges a journey more than the tariff would for it without the trips
  that are known only from overdue taps.
- Each run keeps the account's stragglers, and adds only new taps that were in time for their own
  week. Finding them, and that they raise no journey, are only tested.

### How much is waived
If a rider has overdue taps or stragglers, a journey may be waived down to one of these amounts, but
no further:
- What was settled for its taps.
- What its taps cost without the overdue ones.
- What's owed for it without the rider's trips that are known only from overdue taps.
- Its price at the deadline, less any agreements, if a straggler could reach it. Working that price
  out is only tested.

That limit has a gap. The proofs let a journey stay as low as it was settled, even in an open week,
if earlier overdue taps lowered it or an earlier straggler could reach it. If an agreement hid that
overdue taps had lowered it, the run that ends the agreement may hold it to what it cost with no
mark. Both end when the journey gains a tap that beat its deadline, unless it has a transfer whose
taps all missed their own deadline or the journey's.

## What's only tested

The proofs take two things as given. One is which day, week and deadline an instant belongs to. The
other is which taps make up a trip and which trips a journey, including which day's transfer window
and count apply.

`stet test --scripts` compares both with a separate model, on made-up tariffs and time zones, across
changes of the clocks and of prices, and with taps at the same instant or stamped early. It also
tries ties and the slack against a rider's real trips. These rules are only tested too:

- The other journeys cost what they would with no mark, or with a wholly overdue trip lost. The
  proofs say how each is priced, but don't compare the two runs.
- A change of prices leaves the final charges of earlier journeys alone, over any runs. Rule 8 in
  NOTES.md has the one exception.
- Stragglers are found, as far as each day's transfer window lets them reach, and the price at the
  deadline is right, with the right agreements in it. A straggler raises no journey, in its run or
  a later one.
- An older upload doesn't collect what was waived on a journey that overdue taps or stragglers had
  lowered. Its own taps are still charged for if that journey has a transfer that missed a deadline.
- Overdue taps cost nothing later if the office adds journeys between runs, and a run still works if
  it drops weeks or doesn't keep `without_overdue`.
- A tap that misses a deadline and ends an agreement doesn't bring the fare back, if it's a
  straggler or the journey already had overdue taps.
- For a rider with overdue taps or stragglers, the right part of what's forgiven counts toward caps,
  a journey's cost with no mark is right, and an agreed charge isn't waived without need.
- New marks reach `without_overdue`, and an agreed charge is shared among the journeys there. The
  marks of a journey with an overdue tap come off there just when a timely tap ends its agreement.
- Bad records and bad tariffs are refused, with the right messages.
- The files are read and printed correctly, the report is right, and another project can call the
  library.

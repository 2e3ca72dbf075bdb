# Reviews

Bugs 1, 2, 3, 5 and 6 have since been fixed, and so has the appeal that was taken back. README.md
gives bug 4 as a limit.

## 2027-01-08, of d4df096
I found four bugs. Each needs a tap that missed a deadline, and only the first costs a rider money.

Through the built command, I tried:
- The edges of the transfer window, a trip's length and the deadline.
- Files that are empty, cut short, doubled or piped back in, and odd names, times and amounts.
- 200,000 riders with agreed journeys and overdue taps, which took 6 seconds.
- 70,000 drawn histories of runs and appeals, mostly around a week's end, under two to four tariffs
  each. Each was followed by an unrelated tap, which should change no other journey.

The cases use example/tariff.json and one rider. Dates are in January 2027, so the week of the 4th
ends on the 11th at 04:00, and its deadline is the 14th at 04:00. Each run gets the accounts that
the last one printed. Uploads are received at 12:00. Taps are on the bus unless they're on the tram,
and a *ride* is from Market to Station in ten minutes, at 08:00 unless given.

### Bugs

**1. A fare that was waived is collected later, after a straggler ends an agreement.**
- Settled on the 11th: a lone tap on at Market at 03:40, at 5.00, and a lone tap on the tram at
  Station at 04:20, agreed at 0.00.
- Run 1 has the tap off at Station at 04:05, received on the 16th. It refunds 3.00.
- Run 2 has the tap off the tram at Airport at 04:30, received on the 17th. That makes one journey,
  charged 2.00 with "2.75 waived after the deadline".
- Run 3 has a ride on the 12th, received on the 13th.

Run 3 should collect 2.00. README.md says that a waiver stays in later runs, and NOTES.md that such
a journey rises again only if it gains a tap that beat its deadline. **It collects 4.75**, and the
night journey goes from 2.00 to 4.75 with the same taps.

It also happens when a timely tap ends the agreement. With no account, run a tap on at Market on the
11th at 03:25, received on the 25th. Then run taps off at Station at 03:45, received on the 13th,
and at Airport at 04:08, received on the 17th. Agree the first journey at 0.00, and run a tap on at
Airport at 03:48, received on the 13th. The joined journey should be "priced like any other", which
with no mark is 4.00. It's charged 2.00 with 2.00 waived, and run 3 above then collects that 2.00.

**2. A waived transfer fills a cap, and so refunds another journey.**
- Settled: a lone tap on at Market on the 4th at 08:00, at 5.00, and rides that go to Airport on the
  5th and the 6th, at 4.50 each.
- One run, all received on the 20th, has the tap off at Station on the 4th at 08:10, and the tram
  from Station at 08:20 to Airport at 08:30.

It should refund 3.00, as it does without the tram. The week then costs 11.00, which is under its
cap, and NOTES.md says that a waived fare counts toward no cap. **It refunds 4.75.** The ride on the
6th falls to 2.75, with "1.75 waived after the deadline", and an older upload doesn't put it back.

**3. A ride that came in time, in an open week, is waived.**
- With no account, one run has three trips on the 11th, all received on the 16th: a ride at 03:25,
  the tram from Station at 03:55 to Market at 04:05, and a ride at 04:40.

It should collect 2.00 for the last ride. That's a journey by itself, whose deadline is the 21st,
and README.md says that a tap that beat the deadline is charged whenever it's run. Rule 4 doesn't
need the waiver, since that ride costs 2.00 without the overdue taps too. **It collects nothing**,
and the ride has "2.00 waived after the deadline".

If that ride is run afterwards by itself, it's charged 2.00. But any overdue tap, such as a lone one
on the 5th that's received on the 18th, then refunds it, and a later timely run leaves it free.

**4. An agreed charge is refunded for no reason.**
- With no account, run 1 has the tram on the 11th from Station at 04:20 to Hospital at 04:30,
  received on the 12th.
- Run 2 has a tap off at Station at 04:05, received on the 16th.
- Run 3 has its tap on at Market at 03:40, received on the 20th. That makes one journey, charged
  3.00.
- The office agrees it at 1.00, and run 4 has a ride on the 25th, received on the 26th.

Run 4 should leave the journey at 1.00, and collect 2.00. No cap is near, and without the late taps
the tram alone costs 3.00, so none of README.md's reasons for a fall applies. **It collects 1.00**,
and the agreed journey falls to 0.00, with "1.00 waived after the deadline".

### For the owner to decide
These follow README.md or NOTES.md, but could hurt someone. I saw each of them.

- **An appeal in a capped week can be taken back in full.** Rides that go to Airport from the 4th to
  the 8th are settled at 4.50, 4.50, 3.00, 0.00 and 0.00, and the first is then agreed at 0.00. A
  ride on the 11th collects 6.50, since the 6th and the 7th rise by the whole 4.50. This is
  NOTES.md's third open question, and it's much like the complaint in the ticket.
- **A fumble ends an agreement.** A lone tap is agreed at 0.00. Its repeat from five seconds later
  then arrives in time, and the same 5.00 penalty is collected again.
- **An overdue trip can be charged for, up to a penalty that the rider never paid.** On the 4th, a
  ride that goes to Airport and a tap on the tram at Station at 08:20 are received on the 20th. The
  tram's tap off at Market at 08:30, received on the 6th, is run next, and collects 4.75. The tram
  alone costs 2.00, and any later overdue tap refunds the other 2.75.
- **One fast clock stops every rider's correction.** A tap that's stamped five seconds after it was
  received refuses the whole batch, though `clock_slack_seconds` is 120.
- **A repeated tap off can cost three penalties.** After a ride, the rider taps on the tram at
  08:10:20, the bus reads their card again at 08:10:30, and they leave the tram at Hospital. That
  costs 17.00 in place of 3.25.
- **A stray overdue tap cancels a refund.** An overdue tap off would lift a 5.00 penalty, but if an
  overdue tap on another vehicle comes before it in the same run, the rider gets nothing back.
- **Two slips by the office bring no warning.** Rerunning a dropped week's ride charges it again.
  And for a rider who has had an overdue tap, a charge that's raised by hand is refunded.

## 2027-01-08, a second review, of 7c758c4
I found two more bugs. Each needs an overdue transfer, and neither needs an agreement or a
straggler. The code hasn't changed, so the four above are still open.

I looked where the first review didn't:
- 45,000 drawn histories of timely taps, in shuffled runs, against a model of my own. They had zone
  caps, changes of prices, and ten time zones, mostly as the clocks changed. All agreed but two with
  tied taps, which the model doesn't order. Uploading every tap again changed nothing.
- 45,000 more with late taps. No journey ended above its price at the deadline.
- 30,000 with clocks within the slack and a new vehicle for each trip. All found the real trips.
- 168,000 with overdue taps or the office's edits, mostly in midweek, looking for charges that moved
  or were waived without need. I read just the smallest cases of each kind.
- README.md's example from another project, and `settle` with corrections that were repeated,
  reversed, read back from JSON or made before a mark.
- The largest settings, many spellings of a time, a Windows file through a link, a full disk, and
  20,000 riders under 20,000 stops, 90 caps and 50 changes, which took 6 seconds.

The cases are written as in the first review.

### Bugs

**5. A waived overdue transfer is collected later, when a timely tap makes room under a cap.**
- The tariff is the example's, but with `"is_capped": true` for the penalty.
- Settled on the 4th: lone taps on at Market at 06:00, at 5.00, and at 08:00, at 0.50. That's what
  the program charges for them, under the daily cap for zone 1.
- Run 1, all received on the 20th, has the tap off at Station at 08:10, and the tram from Station at
  08:20 to Airport at 08:30. That journey stays at 0.50, with "3.50 waived after the deadline".
- Run 2 has the first ride's tap off at Station at 06:10, received on the 6th.

Run 2 should refund 1.50, and leave each journey at 2.00. Both of the tram's taps are overdue, and
README.md says that what they'd add is waived, and stays waived in later runs. The day does cost
4.00 without the tram, or with all the taps in one run, or with the two runs swapped. **It refunds
nothing.** The second journey goes to 3.50 with the same taps, so the rider pays 1.50 for the tram.
A later timely run leaves that, and an unrelated overdue tap refunds it. Rule 4 allows this, since
it compares with a capped penalty.

**6. A waived overdue transfer across a week's end uses up the new week's cap.**
- Settled: a ride on the 11th at 03:40, at 2.00, and rides that go to Airport on the 12th, the 13th
  and the 14th, at 4.50, 4.50 and 3.00.
- One run has the tram on the 11th from Station at 04:10 to Airport at 04:20, received on the 25th,
  which is after both weeks' deadlines.

It should adjust by nothing, as it does if the 03:40 ride isn't there. NOTES.md lets a transfer
bring the new week's cap forward, but also says "A waived fare counts toward no cap, so only a
timely trip brings a cap forward by its own fare". **It refunds 4.50**, for a trip that added
nothing to any charge. The 13th falls to 3.00 and the 14th to 0.00, each "over the cost of separate
trips". A ride on the 15th, received on the 16th and run next, is free too, though that week has
cost only 7.50 of its 12.00. Unlike in bug 2, no penalty is lifted, and the refund isn't called
waived.

### For the owner to decide
I saw each of these too.

- **An overdue ride can make a paid one free.** On the 4th, a ride at 08:30 and the tram from
  Station at 09:20 to Airport at 09:30 are settled as one journey, at 4.75. A ride at 08:00,
  received on the 20th, splits the tram off, and its whole fare is waived. That refunds 2.50.
- **Dropping a closed week can raise the next one.** A ride on the 11th at 03:40, bug 6's tram, and
  rides that go to Airport on the 12th and the 13th all come in time, and cost 4.75, 4.50 and 3.00.
  The office drops the week of the 4th. A ride on the 18th, received on the 19th, collects 3.50,
  since the 13th rises to 4.50.
- **A rise in prices that was called waived can still be collected.** A ride on the 4th is settled
  at 2.00, and its fare is then changed to 2.20. A run with a ride received on the 15th says "0.20
  waived after the deadline". The next, with a ride received on the 13th, collects the 0.20.
- **A refund with no mark depends on the rider's past.** A lone tap on the 18th is lowered to 0.00
  by hand. A ride on the 19th, received on the 20th, collects 7.00, as in the ticket. If the rider
  had an overdue ride on the 4th, it collects 2.00, with "5.00 waived after the deadline" in a week
  that's still open.
- **A stray space defeats the check for duplicates.** If a settled ride is sent again in time with
  the vehicle `bus ` for `bus`, it collects two penalties, 10.00. With a space after the rider's
  name, it's charged again in a new account. Neither brings a warning.
- **An unchanged journey gets a star** in the report if its taps were listed out of order, as in the
  ticket's case 2.

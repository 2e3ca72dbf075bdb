# Notes

## Rules that must always hold
1. Each of my taps is in exactly one journey, whatever the readers' clocks say.
2. A tap that's uploaded again changes nothing.
3. My fares never exceed the caps of their own day and week, by even a cent.
4. A tap that arrives after a journey's deadline never raises that journey, then or in a later run.
5. I get one adjustment, and it's exactly the difference between my journeys before and after.
6. I never pay more than a journey's fare, and a transfer never costs more than separate trips, even
   across a change of prices.
7. Settling never loses a tap that my account had.
8. A change of prices never reprices a journey that was over before the change began. One that
   ran across the change wasn't over, so a piece that a late tap cuts from it may be repriced.
9. What the office has forgiven is never collected again, from that journey or another, while it has
   the same taps.
10. A waived fare counts toward no cap, but for the three cases in
    [README.md's limits](README.md#waived-fares-that-count-toward-a-cap).

## Other rules

### Runs
- A rider with no new tap is left alone, even if their settled charges are wrong. A rider with one
  gets a correction, even if its adjustment is 0.
- A new tap has all of that rider's supplied journeys priced again, even under a change that was
  entered after its date. An overcharge is always refunded. An undercharge is collected only if one
  of the run's timely taps arrived before that week's deadline. Otherwise a journey that starts in
  that week costs no more than was settled, even if an overdue tap has joined a timely trip to it.
- A tap's earliest upload in a run decides whether it's overdue, and later runs don't revisit that.
- An account that lacks `without_overdue` is taken to have been charged by the tariff. One that
  lacks `stragglers` has none, and so doesn't know of what was waived for them.
- The whole batch is refused if a rider has two accounts, or if a rider with a new tap has a tap
  that's settled twice, a stop that the tariff lacks, a new tap received before it was made, or
  settled charges whose sum overflows. The journeys in `without_overdue` are checked for taps
  that are there twice, and count toward that sum.

### Trips and journeys
- The same tap again at the same stop and vehicle, within `repeat_seconds` of the first, is part of
  the same trip. That doesn't hold if a tap on comes between a tap off and its repeat, as
  [README.md's limits](README.md#taps) say.
- Taps at the same instant are ordered so that a rider leaves one vehicle before boarding the next,
  a repeat stays with its trip, and the vehicle that they next tap off is boarded last. Names settle
  the rest, so two trips on one vehicle that end at the same instant can cost penalties.
- If several different taps on come within the slack before one tap off, each follows it. So a rider
  who tries the wrong tram first pays one penalty, as with true clocks, and not five.
- An unfinished trip is never part of a transfer. If penalties are capped, it's in its tap's zone.
- A journey belongs to the day and the week of its first tap, by the local clock. A fare day
  starts when the clocks first reach `day_starts`, and goes on even if they're then put back.

### Tariffs, caps and transfers
- No amount in a tariff may be above 1,000,000,000 cents, so that sums can't overflow.
- A change is in force from its date even if it gives no setting. A setting that's null is refused,
  since `"caps": null` could mean no caps or the same ones.
- A weekly cap for some zones counts each journey by the zones that its stops had on its own day.
- In rule 6, the separate trips are the one that a transfer adds, and all of a week's at once, and
  not every mix. So what one transfer saves can cover what another costs later that week.
- In that comparison, each trip counts toward the caps of its own day and week, and a journey is in
  the week of its first trip that isn't wholly overdue. So a transfer across the start of a week can
  bring the new week's cap forward, in the rider's favor. One that's waived, even a straggler's,
  does that only as far as its journey's charge pays for it.

### Overdue taps
- A fare that an overdue tap reveals is never set against a refund, even of an overcharge. So if an
  overdue tap lowers Monday's fare in a capped week, the rider gets the difference back, and
  Friday's free ride isn't charged to fill the cap again. An overdue transfer doesn't use up the
  refund of a lifted penalty, and no other journey pays for the cap whose zones it leaves.
- Rule 4 compares with losing all of the taps that missed the deadline, and not every subset of
  them. So half of an overdue trip can bring a refund that the whole trip doesn't. And a stray
  overdue tap between a tap on and its overdue tap off cancels the refund of that penalty, unless
  it comes in a later run.
- An overdue tap leaves a rebuilt journey costing at most the earlier journeys whose first taps it
  holds, which is why the second half of a split one is free. A run's timely taps come first, so
  that can be a journey that they've only just joined. A ride that would be a transfer only if some
  of the overdue taps were lost isn't a second half.
- An overdue ride isn't charged for in place of a trip that it splits off. So if a ride and a tram
  cost 4.75, and an overdue ride before them splits the tram off, they cost 2.00.

### Stragglers and earlier waivers
- A price at the deadline has the taps that had arrived by then, whichever runs they came in. It
  also holds that week's journeys after the one that the straggler changed.
- How far a straggler can reach goes by the transfer window of the journey's day, and not its own.
- If stragglers in two runs join an undercharged journey to another and then split them, it can end
  at its price at the deadline.
- A journey that overdue taps have lowered, or a penalty that a straggler could have lifted, rises
  again only if it gains a tap that beat its deadline, as when a timely trip joins it and is charged
  for. So does a journey with a waiver, if a straggler finished one of its trips. If a timely tap
  ends the agreement for such a journey, it goes by what it cost before the mark.
- None of those, nor any other journey near an earlier run's straggler, rises for a trip whose taps
  all missed the deadline. So such a journey can stay below its price at the deadline, but is never
  waived below what was settled.

### Agreed charges
- An agreed journey that falls, as when an earlier trip turns up and fills its cap, keeps its mark.
  The lower charge is then the agreed one.
- A mark goes if a run groups its taps differently, even with no new tap among them.
- If the office takes a mark off, what was forgiven is an undercharge. If that journey has an
  overdue tap, it's waived instead.
- In rule 4's comparison, the journeys that begin with an agreed journey's taps share its charge.
  They keep it if a late tap ends the agreement, until a timely tap changes them too. So a journey
  that's known only from overdue taps is free, whatever was agreed for it.
- If an agreement ends near a straggler, and the journey later gets its old taps back, it has no
  mark but can be held to the agreed charge.

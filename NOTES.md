# Notes

## Rules that must always hold
1. Each of my taps is in exactly one journey, whatever the readers' clocks say.
2. A tap that's uploaded again changes nothing.
3. My fares never exceed the caps of their own day and week, by even a cent.
4. A tap that arrives after a journey's deadline never raises that journey, then or in a later run.
5. I get one adjustment, and it's exactly the difference between my journeys before and after.
6. I never pay more than a journey's fare, and a transfer never costs more than separate trips, even
   across a change of prices.
7. Settling never loses a tap that my account had.
8. A change of prices never reprices a journey that was over before the change began. One that
   ran across the change wasn't over, so a piece that a late tap cuts from it may be repriced.
9. What the office has forgiven is never collected again, from that journey or another, while it has
   the same taps.
10. A waived fare counts toward no cap.

## Other rules
- Each fare week has its own collection deadline, `collection_days` after it ends.
- A charge is a journey's, and not the rider's total. A fare that an overdue tap reveals is waived,
  and is never set against a refund. So if an overdue tap lowers Monday's fare in a capped week,
  the rider gets the difference back, and Friday's free ride isn't charged to fill the cap again.
- Rule 4 compares with losing all of the taps that missed the deadline, and not every subset of
  them. So half of an overdue trip can bring a refund that the whole trip doesn't. And a stray
  overdue tap between a tap on and its overdue tap off cancels the refund of that penalty, unless
  it comes in a later run.
- In rule 6, the separate trips are the one that a transfer adds, and all of a week's at once, and
  not every mix. So what one transfer saves can cover what another costs later that week.
- In that comparison, each trip counts toward the caps of its own day and week. So a transfer across
  the start of a week can bring the new week's cap forward, in the rider's favor. But a trip that's
  waived, for any reason, counts only as far as its journey's charge pays for it. And a journey is
  in the week of its first trip that isn't wholly overdue.
- When the office agrees a journey that had a waiver, the report calls it all forgiven, but the part
  that late taps added still counts toward no cap, unless stragglers had lifted a penalty on it.
- Every tariff has to say whether caps cover penalties.
- Two uploads are the same tap if they have the same rider, instant, kind, stop and vehicle.
- Between runs, the office may add journeys and drop whole weeks. A dropped week's taps are
  forgotten, so its uploads are charged again if they're rerun.
- For a rider who ever had an overdue tap, a charge that the office raises is refunded if its week
  has closed by their next run, unless it's agreed, or raised in `without_overdue` too.
- A rider with no new tap gets no correction, even if their settled charges are wrong. A rider with
  one gets a correction, even if its adjustment is 0.
- A new tap has all of that rider's supplied journeys priced again, each at its own day's prices,
  even if a change was entered after its date. An overcharge is always refunded. An undercharge is
  collected only if one of the run's timely taps arrived before that week's deadline.
- An agreed journey falls below its agreed charge where rule 3, 4 or 6 needs it to, as when an
  earlier trip turns up and fills its cap. It keeps the mark, and the lower charge is then the
  agreed one.
- A late tap that ends an agreement doesn't bring back the fare, even when an older upload opens
  that week again. The mark goes, and the fare is waived.
- A mark also goes if a run groups its taps differently with no new tap among them.
- In rule 4's comparison, the journeys that begin with an agreed journey's taps share its charge.
  They keep it if a late tap ends the agreement, until a timely tap changes them too. So a journey
  that's known only from overdue taps is free, whatever was agreed for it.
- If the office takes a mark off, what was forgiven is an undercharge. If that journey has an
  overdue tap, it's waived instead.
- If an agreement ends near a straggler, and the journey later gets its old taps back, it has no
  mark but can be held to the agreed charge.
- A change is in force from its date even if it gives no setting. A setting that's null is refused,
  since `"caps": null` could mean no caps or the same ones.
- A weekly cap for some zones counts each journey by the zones that its stops had on its own day.
- A journey belongs to the day and the week of its first tap, by the local clock. A fare day
  starts when the clocks first reach `day_starts`, and goes on even if they're then put back.
- The same tap again at the same stop and vehicle, within `repeat_seconds` of the first, is part of
  the same trip.
- Taps at the same instant are ordered so that a rider leaves one vehicle before boarding the next,
  a fumble stays with its trip, and the vehicle that they next tap off is boarded last. Names settle
  the rest, so two trips on one vehicle that end at the same instant can cost penalties.
- If several different taps on come within the slack before one tap off, each follows it. So a rider
  who tries the wrong tram first pays one penalty, as with true clocks, and not five.
- An unfinished trip is never part of a transfer. If penalties are capped, it's in its tap's zone.
- A tap's earliest upload in a run decides whether it's overdue, and later runs don't revisit that.
- A journey that starts in a closed week never costs more than was settled for it, even if it's an
  overdue tap that joined a timely trip to that week.
- A *straggler* is a tap that's in time for its own week, but changes a journey of the week before
  after that one's deadline. The journey then costs at most its *price at the deadline*, which is
  the tariff's for the taps that had arrived by then, whichever runs they came in. So do that
  week's later journeys.
- How far a straggler can reach goes by the transfer window of the journey's day, and not its own.
- If stragglers in two runs join an undercharged journey to another and then split them, it can end
  at its price at the deadline.
- An account without `stragglers` has none, so it doesn't know of a waiver from before that field.
- A journey that overdue taps have lowered, or a penalty that a straggler could have lifted, rises
  again only if it gains a tap that beat its deadline. So does a journey with a waiver, if a
  straggler finished one of its trips. None of those, nor any other journey near an earlier run's
  straggler, rises for a trip whose taps all missed the deadline. So such a journey can stay below
  its price at the deadline, but is never waived below what was settled.
- If a timely tap ends the agreement for such a journey, it goes by what it cost before the mark.
- A timely trip that joins a journey that late taps have lowered is charged for.
- An overcharge is refunded before overdue taps count, so their fares can't take its place.
- An overdue tap leaves a rebuilt journey costing at most the earlier journeys whose first taps it
  holds. So a wholly new journey is free, and so is the second half of one that's split.
  A run's timely taps come first, so that can be a journey that they've only just joined. A ride
  that would be a transfer only if some of the overdue taps were lost isn't a second half.
- No run charges a journey for a trip in it that's known only from overdue taps, unless its charge
  is agreed. So such a transfer doesn't use up the refund of a lifted penalty, or take the place of
  a trip that it splits off. Nor does another journey pay for the cap whose zones it leaves.
- Once a rider has overdue taps, every run also holds each journey to what they'd have been charged
  without those taps, which the account keeps as `without_overdue`. An account that lacks the record
  is taken to have been charged by the tariff.
- The whole batch is refused if a rider has two accounts, or if a rider with a new tap has a tap
  that's settled twice, a stop that the tariff lacks, a new tap received before it was made, or
  settled charges whose sum overflows. The journeys in `without_overdue` are checked for taps
  that are there twice, and count toward that sum.
- No amount in a tariff may be above 1,000,000,000 cents, so that sums can't overflow.

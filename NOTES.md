# Notes

## Open questions
SPEC.md leaves these open. Each says what the library does until the fare office answers.

- **When is the collection deadline?** Each fare week has its own, `collection_days` after the week
  ends, since a weekly cap ties all of a week's charges together.
- **Is "a charge" a journey's, or the rider's total?** A journey's, which is the safer reading. A
  fare that an overdue tap reveals is waived, and is never set against a refund. This can cost the
  office money: if an overdue tap lowers Monday's fare in a capped week, the rider gets the
  difference back, and Friday's free ride isn't charged to fill the cap again.
- **Do caps cover penalties?** Operators differ, so every tariff has to say.
- **What makes two uploads the same tap?** The same rider, instant, kind, stop and vehicle. Taps
  have no ids, so a reader that numbers its taps afresh can't charge anyone twice.

## Rules that must always hold
1. No tap of mine is in two journeys, and none is lost.
2. A tap that's uploaded again changes nothing.
3. My corrected fares never exceed a cap that applies to them, by even a cent.
4. A tap that arrives after the collection deadline never makes me pay more, then or in a later run.
5. I get one adjustment, and it's exactly the difference between my journeys before and after.
6. I never pay more than a journey's fare, and a transfer never costs more than separate trips.

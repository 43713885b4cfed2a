# Notes

## Open questions about the spec
None.

## Rules that must always hold
1. A quantity's own price is the exact amount that the bands describe, rounded once, and then raised to the overall minimum or lowered to the overall cap. Without best price, that's my total.
2. A cash step then takes that own price to the nearest multiple of the step that's within those limits, and halfway goes up in every rounding mode. So every total is a multiple of it. The step alone never makes a jump.
3. My total is within the overall minimum and cap, and my lines, adjustment and cash rounding add up to it exactly. Rounding never takes a line past its band's minimum or cap.
4. If my overall cap is above zero, a quantity whose bands' total reaches it never has an own price of zero.
5. A quantity on a boundary is in one band only, and no unit of the quantity charged is charged twice or left out.
6. With best price, no larger order costs less than mine, and I pay the true own price of the quantity that my quote names. My order is only moved if that saves money, and then to the smallest quantity that saves the most.
7. Adding to my order in steps costs the same as ordering it all at once.
8. The quantity that I'm told I can afford is within my budget, and no larger one is, even where a bigger order costs less.
9. Every place where one more unit makes my total jump or fall is listed, and no other.
10. The extra amount, the affordable quantity, the cliffs and the break points all agree with the totals that I'd really pay.
11. A number that's out of range is refused. It never gives a wrong amount or a crash.

## Other rules
These are the ones that neither SPEC.md nor README.md gives.

- **Which bands have lines.** A band that's part of the total has a line even if it charges nothing.
- **How lines are rounded.** A line is the step between two rounded running totals, so a part of a cent that one line loses goes to the next, and two bands with the same exact charge can differ by a cent.
- **Lines under `:half_even`.** A running total that's a tie goes up, unless the bands' total is a tie that goes down. So in this mode alone, a full band's line may change by a cent from one quote to another, which the owner accepts. With 1 unit at 0.125 and the rest at 0.01, the first line is 0.12, 0.13 and 0.12 for 1, 2 and 3 units. Holding it still would bill 0.02 for an exact charge of 0.01, which could pass a cap.
- **Where a jump is counted from.** The owner settled that it's the bands' exact total for the quantity charged, raised to the overall minimum or lowered to the cap. So an exact 24.996 under a minimum of 25 counts as 25, though it rounds to 25.00 and its quote has no adjustment.
- **What isn't a cliff.** The end of the last band isn't one, and nor is a change that's too small to alter the rounded total. The owner settled that these aren't either:
  - a mere change of rate, or a rise that's smaller than the rate
  - a flat part whose band's cap is no more than one unit's rate
  - a flat part that the cash step hides at its boundary, though the total may then rise by a step inside the band
- **A negative budget** covers nothing, not even what's free.
- **A negative `added`** is accepted by `extra`, as long as the quantity that's left is in a band.
- **A boundary that money can't hold.** A schedule is refused for the bands' total there even if an overall cap would lower it. The owner settled that terms are refused for an own price there even if best price would move that order.
- **Terms with several mistakes** are refused for the first of these: a negative minimum, a negative cap, a minimum above the cap, a cash step that's zero or negative, no multiple of it within the limits, a cap that's above zero but below the step, a price at a boundary that the step makes too large.
- **A `Quote` may gain fields,** which the owner accepts. A program that builds one, or has a pattern such as `Quote { lines, total }` with no `..`, may then need an edit. One that reads fields by name won't.

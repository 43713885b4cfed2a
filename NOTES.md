# Notes

## Open questions about the spec
None.

## Rules that must always hold
1. A quantity's own price is the exact amount that the bands describe, rounded once, and then raised to the overall minimum or lowered to the overall cap. With a cash step, it's then rounded to the nearest multiple of the step that's within those limits, and halfway goes up in every rounding mode. Without best price, that's my total.
2. My total is within the overall minimum and cap, and my lines, adjustment and cash rounding add up to it exactly. Rounding never takes a line past its band's minimum or cap.
3. A quantity on a boundary is in one band only, and no unit of the quantity charged is charged twice or left out.
4. Adding to my order in steps costs the same as ordering it all at once.
5. The quantity that I'm told I can afford is within my budget, and no larger one is, even where a bigger order costs less.
6. Every place where one more unit makes my total jump or fall is listed, and no other. A cash step alone never makes a jump.
7. A number that's out of range is refused. It never gives a wrong amount or a crash.
8. With best price, no larger order costs less than mine, and I pay the true own price of the quantity that my quote names. My order is only moved if that saves money, and then to the smallest quantity that saves the most.
9. The extra amount, the affordable quantity, the cliffs and the break points all agree with the totals that I'd really pay.
10. With a cash step, every total is a multiple of it.
11. If my overall cap is above zero, a quantity whose bands' total reaches it never has an own price of zero.

## Other rules
- A line is the step between two rounded running totals, so a part of a cent that one line loses goes to the next. Two bands with the same exact charge can differ by a cent. Under `:half_even`, a running total that's a tie goes up, unless the bands' total is a tie that goes down.
- A band that's reached has a line even if it charges nothing.
- A line's `limit` goes by the exact charge, before rounding. A charge that just equals the minimum or the cap has none. A quote's adjustment goes by the bands' rounded total, before any cash step, so it's never 0.
- A budget is compared with the rounded total, after any cash step. A negative budget covers nothing.
- A jump or a fall that's too small to change the rounded total isn't listed, and nor is the end of the last band.
- `extra` takes a negative `added`, as long as the quantity that's left is in a band.
- A schedule is refused if money can't hold the bands' total on either side of one of its boundaries, even if an overall cap would lower it.
- Terms with several mistakes are refused for the first of these: a negative minimum, a negative cap, a minimum above the cap, a cash step that's zero or negative, no multiple of it within the limits, a cap that's above zero but below the step, a price at a boundary that the step makes too large.

### Settled by the owner
- **Each band chooses between graduated and whole-quantity,** and a schedule may mix them. A whole-quantity band replaces all the bands before it, and a graduated band adds to the total at the end of the band before it.
- **A boundary is in the lower band:** `up_to: 100` includes 100.
- **A quantity of 0 is in the first band,** so it pays that band's flat part and minimum, as a standing charge does. A first band with `up_to: 0` makes it free, unless there's an overall minimum. A seller who bills only by `extra` never collects what 0 costs: with a minimum of 10, `total(1)` can be 10 while `extra(0, 1)` is 0.
- **A band's minimum and cap are on that band's charge,** including its flat part. They apply before the overall minimum and cap.
- **A jump is a boundary where one more unit makes the total higher than that unit's own rate explains.** A mere change of rate isn't one, and nor is a rise that's smaller than the rate. So a flat part isn't listed if its band's cap is no more than one unit's rate.
- **Under `:half_even`, a full band's line may change by a cent from one quote to another.** With 1 unit at 0.125 and the rest at 0.01, the first line is 0.12, 0.13 and 0.12 for 1, 2 and 3 units. Holding it still would bill 0.02 for an exact charge of 0.01, which could pass a cap. In every other mode it stays the same.
- **A budget is `:unlimited` if it covers the largest Int,** even if the last band has a rate and no cap. At 0.02 for a billion bytes, a budget of 200 million is.
- **The limits on numbers are wide enough.** A rate stops at about 9.2 billion, `per` stops at 2^32, and money with more than 9 places is refused.
- **No rate or amount can be negative,** so a total is never a refund.
- **A jump is counted from the exact amount after the terms:** the bands' exact total for the quantity charged, raised to the overall minimum or lowered to the cap. So an exact 24.996 under a minimum of 25 counts as 25, though it rounds to 25.00 and its quote has no adjustment.
- **A program that spells out every field of a `Quote` may need an edit when a quote gains one.** One that builds a `Quote` has to give `charged_as`, and a pattern such as `Quote { lines, total }` has to end with `..`. One that reads fields by name needs no change.
- **If the nearest multiple of the cash step is outside the overall minimum or cap, a price goes to the nearest one within them,** though that can move it by almost a whole step. With a step of 1.00, a cap of 99.99 bills 99.00, and a minimum of 10.01 bills 11.00. The amount that a rate explains is rounded the same way, so that this makes no jump. Terms are refused if there's no multiple between their minimum and cap, or if their cap is above zero but below the step.
- **Terms are refused if their cash step rounds an own price at a boundary to more than money can hold,** even if best price would move that order.
- **A band's own minimum and cap only hold its line,** so the cash step can take a total past them. With a step of 1.00, a band with a cap of 9.50 can bill 10.00.
- **New terms replace all of the earlier ones.** A second `with_terms` that only gives a cash step drops an earlier cap.
- **A band with no prices is accepted,** and best price may move orders into it.
- **A flat part that the cash step hides at its boundary makes no cliff,** there or later, though the total may then rise by a step inside the band.

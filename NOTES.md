# Notes

## Open questions about the spec
- **Is the choice between graduated and whole-quantity made for a schedule or for a band?** The spec says "each rate", so each band chooses, and a schedule may mix them. A whole-quantity band replaces all the bands before it, and a graduated band adds to the total at the end of the band before it.
- **Which band has a boundary?** The lower one: `up_to: 100` includes 100.
- **What does a quantity of 0 cost?** It's in the first band, so it pays that band's flat part and minimum, as a standing charge does. A first band with `up_to: 0` makes it free. Otherwise a seller who bills only by `extra` never collects that amount: with a minimum of 10, `total(1)` can be 10 while `extra(0, 1)` is 0.
- **Are minimums and caps on a band or on the whole total?** On a band, including its flat part. There's no minimum or cap across bands.
- **What is a jump?** A boundary where one more unit makes the total higher than that unit's own rate explains. A mere change of rate isn't one, and nor is a rise that's smaller than the rate. So a flat part isn't listed if its band's cap is no more than one unit's rate.
- **Under `:half_even`, may a full band's line change from one quote to another?** It does, by a cent. With 1 unit at 0.125 and the rest at 0.01, the first line is 0.12, 0.13 and 0.12 for 1, 2 and 3 units. Holding it still would bill 0.02 for an exact charge of 0.01, which could pass a cap. In every other mode it stays the same.
- **Is a budget `:unlimited` if it covers the largest Int?** Yes, even if the last band has a rate and no cap. At 0.02 for a billion bytes, a budget of 200 million is.
- **Are the limits on numbers wide enough?** A rate stops at about 9.2 billion, which a unit's price in dong or rupiah could pass. `per` stops at 2^32, so bytes can be priced by the gigabyte and not by the terabyte. Money with more than 9 places, such as ether, is refused.
- **Can a rate or an amount be negative?** No. Such a band is refused, so a total is never a refund.

## Rules that must always hold
1. My total is the exact amount that the bands describe, rounded once.
2. My itemized lines add up exactly to my total, and rounding never takes a line past its band's minimum or cap.
3. A quantity on a boundary is in one band only, and none of my units is charged twice or left out.
4. Adding to my order in steps costs the same as ordering it all at once.
5. The quantity that I'm told I can afford is within my budget, and no larger one is, even where a bigger order costs less.
6. Every place where one more unit makes my total jump or fall is listed, and no other.
7. A number that's out of range is refused. It never gives a wrong amount or a crash.

## Other rules
- A line is the step between two rounded running totals, so a part of a cent that one line loses goes to the next. Two bands with the same exact charge can differ by a cent. Under `:half_even`, a running total that's a tie goes up, unless the quote's total is a tie that goes down.
- A band that's reached has a line even if it charges nothing.
- A line's `limit` goes by the exact charge, before rounding. A charge that just equals the minimum or the cap has none.
- A budget is compared with the rounded total. A negative budget covers nothing.
- A jump or a fall that's too small to change the rounded total isn't listed, and nor is the end of the last band.
- `extra` takes a negative `added`, as long as the quantity that's left is in a band.
- A schedule is refused if money can't hold the total on either side of one of its boundaries.

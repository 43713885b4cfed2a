# tiers
A Stet package for fees, commissions and usage charges that are set in tiers. It itemizes a total in exact arithmetic, works backward from a budget, and finds the cliffs where one more unit makes the total jump or fall.

Add it to your project with `stet add PATH_TO_THIS_FOLDER billing/tiers`.

```stet
import billing/tiers { Band, Schedule }

type Usd = Decimal(2)

fn main() {
  flyers = Schedule<Usd>.new([
    Band { basis: :graduated, up_to: 100, rate: 0.25, minimum: 10 },
    Band { basis: :graduated, up_to: 999, rate: 0.125, flat: 5 },
    Band { basis: :whole_quantity, rate: 0.06, flat: 40 },
  ])

  quote = flyers.quote(905)
  Console.print("{quote.lines.map(line => line.amount)}")  // [25.00, 105.63]
  Console.print("{quote.total}")  // 130.63
  Console.print("{flyers.extra(905, 95)}")  // -30.63, since 1,000 cost less than 905

  if flyers.affordable(100) is :largest(quantity) { Console.print("{quantity}") }  // 1000

  // "jump after 100", and then "fall after 999"
  for cliff in flyers.cliffs() { Console.print("{cliff.kind} after {cliff.quantity}") }
}
```
demo/main.stet is a longer example.

## Bands
| Field | Meaning |
|-|-|
| `basis` | `:graduated` applies the rate to the units within the band, and adds the charge to the earlier bands' total. `:whole_quantity` applies it to every unit, and replaces that total. A schedule can mix them. |
| `up_to` | The band's last quantity, which it includes. The first band starts at 0. The last band can leave this out, to have no end. |
| `rate` | The price of a unit, with up to 9 decimal places. It can be up to about 9.2 billion, in any currency. |
| `flat` | Charged once, as soon as the band is reached. |
| `minimum`, `cap` | Limits on this band's charge, including its flat part. |

Only `basis` is required, and nothing can be negative. A quantity of 0 pays the first band's flat part and minimum. To make it free, begin with `Band { basis: :graduated, up_to: 0 }`.

**A band with no prices is accepted, and charges nothing.** Best price, below, may move orders into it: if the last band is `Band { basis: :whole_quantity }`, every order is then free, unless there's an overall minimum. **If you read bands from a file, refuse unknown fields,** since a misspelled `rate` is otherwise 0. For JSON, use `json.decode_strict`, because `json.decode` skips them.

## Terms on the whole order
Import `Terms` too, and add these lines to the example.
```stet
offer = flyers.with_terms(Terms { minimum: 25, cap: 500, best_price: true })

moved = offer.quote(905)
Console.print("charged as {moved.charged_as}, for {moved.total}")  // charged as 1000, for 100.00

// "minimum: 15.00", since the bands only charge 10.00
if offer.quote(20).adjustment is some(row) { Console.print("{row.limit}: {row.amount}") }

// "from 661, order 1000"
for point in offer.break_points() { Console.print("from {point.first}, order {point.charged_as}") }

// "130.65, with 0.02 of cash rounding"
in_cash = flyers.with_terms(Terms { cash_step: 0.05 }).quote(905)
Console.print("{in_cash.total}, with {in_cash.cash_rounding} of cash rounding")
```

| Field | Meaning |
|-|-|
| `minimum`, `cap` | A quantity's *own price* is the bands' rounded total, raised to the minimum or lowered to the cap. That goes for 0 too. Each band's limits apply first. |
| `cash_step` | The own price is then rounded to the nearest multiple of this. Halfway goes up, whatever the schedule's `rounding`. The minimum and the cap still hold, so if the nearest multiple is outside them, it goes to the one on the other side: with a step of 0.05, a cap of 99.98 bills 99.95. A cap that's above zero has to be at least one step, since a smaller one would make every order free. A cap of exactly 0 asks for that, and is accepted. |
| `best_price` | A quantity is charged as whichever one at or above it has the lowest own price. A tie goes to the smallest, so an order is only moved if that saves money. |

Each is optional. A total is the own price of the quantity charged, and extra amounts, budgets, cliffs and break points all go by those totals.

## Calls
| Call | What it returns |
|-|-|
| `Schedule<Money>.new(bands, per: 1, rounding: :half_up)` | A schedule, or a `ScheduleError` that says what's wrong. `Money` is your own Decimal type, with 0 to 9 places. |
| `with_terms(terms)` | A schedule with the same bands and these terms, in place of any earlier ones. A `TermsError` says if the minimum or the cap is negative, or the minimum is above the cap. It also says if the cash step is zero or negative, has no multiple within those limits, or takes a price at a boundary past what `Money` can hold, or if the cap is above zero but below the step. |
| `total(quantity)` | The bands' exact amount, rounded once, after any terms. |
| `quote(quantity)` | That `total`, the quantity that it's `charged_as`, and that quantity's `lines`. Each has a `band` index, its `units`, its `amount`, and the `limit` that changed it, if any. If the overall minimum or cap changed the rounded total, the `adjustment` has that `limit` and the signed `amount`. `cash_rounding` is the signed amount that the cash step then added, or 0. |
| `extra(quantity, added)` | The change in the total, which is negative if the bigger order costs less. Bill a first order by `total`, since `extra(0, added)` leaves out what a quantity of 0 costs. |
| `affordable(budget)` | `:largest(quantity)`, `:nothing`, or `:unlimited` if the last band has no end and the budget covers the largest Int. Where the total falls, some smaller quantities may cost more than the budget. A budget below the overall minimum covers nothing, and one that reaches the overall cap covers the whole schedule. |
| `cliffs()` | Each boundary's `quantity`, `kind`, and totals `before` and `after` one more unit. A `:fall` lowers the total, and a `:jump` raises it by more than the new band's rate explains, counting from the exact amount after the overall minimum and cap. What the rate explains is rounded as a total is, so a cash step alone makes no jump. |
| `break_points()` | Each stretch of quantities that best price would move, from the lowest up, whether it's on or off: its `first` quantity, the one that it's `charged_as`, and that one's `total`. |
| `band_of(quantity)` | The index of the quantity's band, whatever it's charged as. |

A call fails with a `QuantityError` if a quantity is negative or past the last band, or if its total is more than `Money` can hold (2^63 - 1 of its smallest unit). If the bands' total is that large, an overall cap still gives a total, as a cash step may by rounding down, and only the quote is refused. `new`, `with_terms`, `quote`, `affordable`, `cliffs` and `break_points` take time in proportion to the number of bands, and the rest use a binary search. None takes longer for a large quantity.

**Quantities are whole numbers.** For fractions, count a smaller unit, and pass how many of those each rate is for as `per`, up to 2^32. A commission of 2.5% on sales that are counted in cents is `rate: 0.025` with `per: 100`. Ten cents a minute, counted in seconds, is `rate: 0.10` with `per: 60`.

**A caller that says `must not panic` can't be released yet,** because Stet doesn't use an added package's claims for that line. Write `must only panic explicitly` there, and put `claim never panics` on your function that makes the calls.

## What's proved
These hold for every schedule, set of terms, quantity, budget, rounding mode and number of decimal places. An amount *fits* if `Money` can hold it.
- `new` keeps the bands as they were given, adds no terms, and accepts every sound schedule and no other. A sound one has at least one band, no band is empty, and only the last can have no end. No price is negative, no minimum is above its cap, `per` and the places are in range, and the totals on both sides of each boundary fit.
- `with_terms` keeps the bands and the terms as they were given. It refuses a negative minimum or cap, a minimum above the cap, a cap that's above zero but below the cash step, and a step that isn't positive, has no multiple within those limits or makes an own price at a boundary too large. It refuses nothing else.
- A quantity's own price is the exact amount that the bands describe, rounded once, and then raised to the overall minimum or lowered to the cap. With a cash step, it then goes to the nearest multiple within those limits, and halfway goes up. A total is the own price of the quantity charged, and is a multiple of any cash step. It's only refused if the quantity has no band or the total doesn't fit.
- Without best price, the quantity charged is the one that was asked about. With it, it's the smallest at or above that with the lowest own price, so no larger order costs less.
- A quantity from 0 to the schedule's end is in exactly one band.
- A quote names the quantity charged, and is only refused if there's no band for it, or its total or the bands' total doesn't fit. It has one line for each band that's part of that total, and no other, in band order. Each line has exactly its own band's units, so none is charged twice, left out or put in the wrong band.
- A quote's lines add up to the bands' rounded total, and with the adjustment and the cash rounding, to the quote's total. There's an adjustment exactly when an overall limit changed the bands' total, and it names the right one. The cash rounding is just what the step changed after that.
- The lines' units add up to the quantity charged. Each line is less than a cent (or your money's smallest unit) from its band's exact charge for those units, and is within the band's minimum and cap. Those only limit the line: the terms, including a cash step, can take the total past them.
- A line has a `limit` exactly when its band's minimum or cap changed its exact charge, and its amount is then that minimum or cap.
- A total plus the extra amount is the total of the combined quantity. `extra` is only refused if one of those totals would be.
- The affordable quantity is within the budget and no larger one is, even where the total falls. `:nothing` means that no quantity is.
- The cliffs are in order, have the right kinds and totals, and are exactly the quantities where one more unit makes the total jump or fall. A cash step never makes a cliff, though it can flatten one.
- The break points are in order, one for each quantity that best price would move orders to. Each spans exactly the quantities that would be moved there, and has the right total.
- An error names something that's really wrong. If it says where the schedule ends, that's right. If it names a band, that's the first one with a mistake, or if none has one, the first with a total that doesn't fit.
- No call overflows, panics or runs forever.

**Where the proofs stop.** They hold the code to the definitions in meaning.stet and to `Rounding.rounded`, and can't show that those are what you meant. They also take the standard library's own claims as given. As a check on the definitions, proved.stet has rules that are worded without them, and are proved for `Decimal(2)`:
- No total or line is negative, and if every band is graduated and there are no terms, the total never falls.
- If you number a quote's units from its first line on, each line's last unit is in that line's band, and the next unit is in the next line's band.
- Paying in two steps costs the same as paying at once.
- If your budget covers an order, you're told that you can afford at least that many.
- Wherever one more unit costs less, a fall is listed.
- A total is within the overall minimum and cap, and the lines, the adjustment and the cash rounding add up to it.
- If the overall cap is above zero, a quantity whose bands' total reaches it has an own price above zero. Best price can still move it to a larger quantity that's free.
- With a cash step, a total is a multiple of it, and no cliff is listed that wouldn't be without it.
- If you take the cash rounding off a quote's total, you get what the quantity charged costs with no step and no best price. The cash rounding is 0 without a step, and less than a step with one. It's only more than half a step where the nearer multiple is outside the overall limits.
- With best price, no larger order costs less, and an order in a break point's stretch is charged just what that says. A quote's total is what the quantity charged costs without best price, and an order is only moved up, and only to save money.

No rule depends on a check at run time, apart from the refusals above.

## What's only tested
- Which way each line is rounded, in every mode, and that these errors don't build up from line to line.
- The wording of errors. Where several apply to one band, or to a band and to `per`, no rule says which you get.
- The defaults for `per`, `rounding`, and the fields of `Band` and `Terms`.
- Speed, on a schedule of 100,000 bands.

tests/comparisons.tests also compares totals, quotes, extra amounts, budgets, cliffs and break points with a plain model that uses integers of any size, on money with 0, 2, 3, 8 and 9 places, and with terms, including a cash step, on money with 2. rounding.tests compares the rounding with the standard library's.

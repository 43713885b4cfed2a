# tiers
This is a Stet package for fees, commissions and usage charges that are set in tiers. You describe the tiers as a list of bands, and it tells you what a quantity costs, with a line for each band, in exact arithmetic. It can also work backward from a budget, and find the cliffs where one more unit makes the total jump or fall.

## Pricing an order
Make a program and add the package to it, giving the path to this folder.
```sh
stet new shop tool empty
cd shop
stet add PATH_TO_THIS_FOLDER billing/tiers
```

Put this in src/main.stet, and run it with `stet run`. The comments show what it prints.
```stet
import billing/tiers { Band, Schedule }

type Usd = Decimal(2)

fn main() {
  flyers = Schedule<Usd>.new([
    Band { basis: :graduated, up_to: 100, rate: 0.25, minimum: 10 },
    Band { basis: :graduated, up_to: 999, rate: 0.125, flat: 5 },
    Band { basis: :whole_quantity, rate: 0.06, flat: 40 },
  ])

  quote = flyers.quote(905)
  Console.print("{quote.lines.map(line => line.amount)}")  // [25.00, 105.63]
  Console.print("{quote.total}")  // 130.63
  Console.print("{flyers.extra(905, 95)}")  // -30.63, since 1,000 cost less than 905

  if flyers.affordable(100) is :largest(quantity) { Console.print("{quantity}") }  // 1000

  // "jump after 100", and then "fall after 999"
  for cliff in flyers.cliffs() { Console.print("{cliff.kind} after {cliff.quantity}") }
}
```
For a longer example, run `stet run demo/main.stet` in this folder.

## Bands
A schedule's bands go from the smallest quantities to the largest.

| Field | Meaning |
|-|-|
| `basis` | `:graduated` applies the rate to the units within the band, and adds the charge to the earlier bands' total. `:whole_quantity` applies it to every unit, and replaces that total. A schedule can mix them. |
| `up_to` | The band's last quantity, which it includes. The first band starts at 0. The last band can leave this out, to have no end. |
| `rate` | The price of a unit, with up to 9 decimal places. It can be up to about 9.2 billion, in any currency. |
| `flat` | Charged once, as soon as the band is reached. |
| `minimum`, `cap` | Limits on this band's charge, including its flat part. |

Only `basis` is required, and nothing can be negative. A quantity of 0 pays the first band's flat part and minimum. To make it free, begin with `Band { basis: :graduated, up_to: 0 }`.

**A rate that's worked out at run time has the type `Rate`,** which is a `Decimal(9)` that you import from the package. Read one from text with `Rate.read("0.125")`, or convert your own Decimal with `Rate.from_decimal(price, :half_up)`. Each returns none if it can't. The other prices are in your own type of money.

**Quantities are whole numbers.** For fractions, count a smaller unit, and pass `new` how many of those each rate is for as `per`, up to 2^32. A commission of 2.5% on sales that are counted in cents is `rate: 0.025` with `per: 100`. Ten cents a minute, counted in seconds, is `rate: 0.10` with `per: 60`.

**A band with no prices is accepted, and charges nothing.** Best price, below, may move orders into it: if the last band is `Band { basis: :whole_quantity }`, every order is then free, unless there's an overall minimum. **If you read bands from a file, refuse unknown fields,** since a misspelled `rate` is otherwise 0. For JSON, use `json.decode_strict`, because `json.decode` skips them.

## Terms on the whole order
Terms apply to the order as a whole, after the bands. To try them, add `Terms` to the example's import, and these lines to the end of its `main`.
```stet
offer = flyers.with_terms(Terms { minimum: 25, cap: 500, best_price: true })

moved = offer.quote(905)
Console.print("charged as {moved.charged_as}, for {moved.total}")  // charged as 1000, for 100.00

// "minimum: 15.00", since the bands only charge 10.00
if offer.quote(20).adjustment is some(row) { Console.print("{row.limit}: {row.amount}") }

// "from 661, order 1000"
for point in offer.break_points() { Console.print("from {point.first}, order {point.charged_as}") }

// "130.65, with 0.02 of cash rounding"
in_cash = flyers.with_terms(Terms { cash_step: 0.05 }).quote(905)
Console.print("{in_cash.total}, with {in_cash.cash_rounding} of cash rounding")
```

| Field | Meaning |
|-|-|
| `minimum`, `cap` | Limits on the bands' rounded total, even for a quantity of 0. |
| `cash_step` | The amount that every total is a multiple of, such as 0.05. |
| `best_price` | Whether an order is charged as a larger one that costs less. |

Each is optional, and they apply in this order:
1. The bands' total, after each band's own limits, is rounded, and then raised to the minimum or lowered to the cap.
2. That goes to the nearest multiple of the cash step, and halfway goes up, whatever the schedule's `rounding`. The result is the quantity's *own price*.
3. With best price, a quantity is charged as whichever one at or above it has the lowest own price. A tie goes to the smallest, so an order is only moved if that saves money.

A total is the own price of the quantity charged, and extra amounts, budgets, cliffs and break points all go by those totals.

**The overall minimum and cap still hold with a cash step.** If the nearest multiple is outside them, the price goes to the one on the other side, though that can move it by almost a whole step. With a step of 0.05, a cap of 99.98 bills 99.95. A band's own minimum and cap only hold its line, so with a step of 1.00, a band with a cap of 9.50 can bill 10.00.

**New terms replace all of the earlier ones,** so a second `with_terms` that only gives a cash step drops an earlier cap.

Terms are refused with a `TermsError` for any of these mistakes:
- The minimum or the cap is negative, or the minimum is above the cap.
- The cash step is zero or negative, or has no multiple within those limits.
- The cap is above zero but below the cash step, which would make every order free. A cap of exactly 0 asks for that, and is accepted.
- The cash step takes an own price at a boundary past what your money can hold.

## Calls
`Money` is your own Decimal type, with 0 to 9 places.

| Call | What it returns |
|-|-|
| `Schedule<Money>.new(bands, per: 1, rounding: :half_up)` | A schedule, or a `ScheduleError` that says what's wrong. |
| `with_terms(terms)` | A schedule with the same bands and these terms, or a `TermsError`. |
| `total(quantity)` | The bands' exact amount, rounded once, after any terms. |
| `quote(quantity)` | That total, itemized. |
| `extra(quantity, added)` | The change in the total, which is negative if the bigger order costs less. |
| `affordable(budget)` | The largest quantity that the budget covers. |
| `cliffs()` | Each boundary where one more unit makes the total jump or fall. |
| `break_points()` | Each stretch of quantities that best price would move, whether it's on or off. |
| `band_of(quantity)` | The index of the quantity's band, whatever it's charged as. |

**A quote** has these fields, and its lines, adjustment and cash rounding add up to its `total`.
- `charged_as` is the quantity charged, which is the one that you asked about unless best price moved it.
- `lines` itemizes that quantity. Each line has a `band` index, its `units`, its `amount`, and the `limit` that changed it, if any.
- `adjustment` is there if the overall minimum or cap changed the bands' rounded total. It has that `limit` and the signed `amount`.
- `cash_rounding` is the signed amount that the cash step then added, or 0.

**An extra amount** leaves out what the starting quantity costs, even if that's 0 units. So bill a first order by `total`, and not by `extra(0, added)`.

**A budget** covers `:largest(quantity)` or `:nothing`, or is `:unlimited` if the last band has no end and the budget covers the largest Int. Where the total falls, some smaller quantities may cost more than the budget. A budget below the overall minimum covers nothing, and one that reaches the overall cap covers the whole schedule.

**A cliff** has its boundary's `quantity`, a `kind`, and the totals `before` and `after` one more unit. A `:fall` lowers the total. A `:jump` raises it by more than the new band's rate explains, counting from the exact amount after the overall minimum and cap. What the rate explains is rounded as a total is, so a cash step alone makes no jump.

**A break point** has its stretch's `first` quantity, the one that it's `charged_as`, and that one's `total`.

## Limits
A call fails with a `QuantityError` if a quantity is negative or past the last band, or if its total is more than `Money` can hold (2^63 - 1 of its smallest unit). If the bands' total is that large, an overall cap still gives a total, as a cash step may by rounding down, and only the quote is refused.

`new`, `with_terms`, `quote`, `affordable`, `cliffs` and `break_points` take time in proportion to the number of bands, and the rest use a binary search. None takes longer for a large quantity.

**A caller that says `must not panic` can't be released yet,** because Stet doesn't use an added package's claims for that line. Write `must only panic explicitly` there, and put `claim never panics` on your function that makes the calls.

## What's proved
These hold for every schedule, set of terms, quantity, budget and rounding mode. They hold for any number of decimal places too, except that those marked † are only proved for two. An amount *fits* if `Money` can hold it.

**Schedules and terms**
- `new` keeps the bands as they were given, adds no terms, and accepts every sound schedule and no other. A sound one has at least one band, no band is empty, and only the last can have no end. No price is negative, no minimum is above its cap, `per` and the places are in range, and the totals on both sides of each boundary fit.
- `with_terms` keeps the bands and the terms as they were given. It refuses terms with one of the mistakes listed above, and no others.
- A quantity from 0 to the schedule's end is in exactly one band.

**Totals**
- A quantity's own price is the exact amount that the bands describe, rounded once, and then raised to the overall minimum or lowered to the cap. With a cash step, it then goes to the nearest multiple within those limits, and halfway goes up.
- A total is the own price of the quantity charged, so it's within the overall limits and is a multiple of any cash step. It's only refused if the quantity has no band or the total doesn't fit.
- Without best price, the quantity charged is the one that was asked about. With it, it's the smallest at or above that with the lowest own price. So no larger order costs less, and an order is only moved to save money.
- A total plus the extra amount is the total of the combined quantity, so paying in steps costs the same as paying at once. `extra` is only refused if one of those totals would be.
- No total or line is negative, and if every band is graduated and there are no terms, the total never falls. †
- If the overall cap is above zero, a quantity whose bands' total reaches it has an own price above zero. Best price can still move it to a larger quantity that's free. †

**Quotes**
- A quote names the quantity charged, and is only refused if there's no band for it, or its total or the bands' total doesn't fit.
- It has one line for each band that's part of that total, and no other, in band order. Each line has exactly its own band's units, and they add up to the quantity charged, so none is charged twice, left out or put in the wrong band.
- The lines add up to the bands' rounded total, and with the adjustment and the cash rounding, to the quote's total.
- Each line is less than a cent (or your money's smallest unit) from its band's exact charge for those units, and is within the band's minimum and cap.
- A line has a `limit` exactly when its band's minimum or cap changed its exact charge, and its amount is then that minimum or cap.
- There's an adjustment exactly when an overall limit changed the bands' rounded total, and it names the right one. The cash rounding is just what the step changed after that.
- The cash rounding is 0 without a step, and less than a step with one. It's only more than half a step where the nearer multiple is outside the overall limits. †

**Budgets, cliffs and break points**
- The affordable quantity is within the budget and no larger one is, even where the total falls. `:nothing` means that no quantity is.
- The cliffs are in order, have the right kinds and totals, and are exactly the quantities where one more unit makes the total jump or fall. A cash step never makes a cliff, though it can flatten one.
- The break points are in order, one for each quantity that best price would move orders to. Each spans exactly the quantities that would be moved there, and has the total that they'd then pay.

**Refusals**
- An error names something that's really wrong. If it says where the schedule ends, that's right. If it names a band, that's the first one with a mistake, or if none has one, the first with a total that doesn't fit.
- No call overflows, panics or runs forever. No rule depends on a check at run time, apart from these refusals.

**Where the proofs stop.** They hold the code to the definitions in meaning.stet and to `Rounding.rounded`, and can't show that those are what you meant. They also take the standard library's own claims as given. As a check on the definitions, proved.stet words many of these rules without them, using only the public calls, and proves them for money with two places.

## What's only tested
- Which way each line is rounded, in every mode, and that these errors don't build up from line to line.
- The wording of errors. Where several apply to one band, or to a band and to `per`, no rule says which you get.
- The defaults for `per`, `rounding`, and the fields of `Band` and `Terms`.
- Speed, on a schedule of 100,000 bands.

tests/comparisons.tests also compares totals, quotes, extra amounts, budgets, cliffs and break points with a plain model that uses integers of any size, on money with 0, 2, 3, 8 and 9 places, and with terms, including a cash step, on money with 2. rounding.tests compares the rounding with the standard library's.

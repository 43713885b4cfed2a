# Reviews

## 2027-01-06, after the cash step (d592224)
**No bug found.**

### What was tried
All calls were made from a separate project that added the package.
- 60,000 random schedules with terms, against a new model in exact fractions. About 44,000 were accepted, and every call agreed with the model, including each line's rounding. The model refused the same schedules, terms and quantities. They had 1 to 6 bands, all seven rounding modes, and money with 0, 2, 3 and 9 places. Half were small, with many ties, and the model searched every quantity. Half had numbers up to the largest Int, and `per` up to 2^32. Most budgets were a known total, or one coin either side.
- 100,000 and 1,000,000 bands whose prices rise, fall, tie or zigzag, with best price and a cash step. No call took more than 0.3 seconds.
- README's examples, which print what they say.
- Each thing that README calls proved, against its claims. None says more than they do. In a scratch copy, a slip for just one number of places was put in each of `new`, `quote`, `extra`, `affordable` and `cliffs`, and the prover caught all five.

### For the owner to decide
Each follows README.md or NOTES.md, but could cost a user money without warning. "Flyers" is README's example.
1. **An overall cap below the cash step makes every order free.** Flyers with a cap of 0.99 and a step of 1.00 is accepted. 905 costs 0.00, and a budget of 0.00 is `:unlimited`. The ticket's rounding would bill 1.00. Should those terms be refused?
2. **A limit that isn't a multiple of the step can move a bill by almost a whole step.** This is NOTES.md's open question. With a step of 1.00 and a minimum of 10.01, 20 flyers cost 11.00, where the ticket's rounding gives 10.00. With a cap of 99.99, 905 cost 99.00, where it gives 100.00.
3. **A band's own minimum and cap don't hold against the step,** though the overall ones do. With a step of 1.00, one band at 1.00 with a cap of 9.50 bills 10.00 for 20 units. One at 0.01 with a minimum of 0.40 bills 0.00 for 20. That's what the ticket asks for.
4. **A second `with_terms` drops the earlier terms.** `flyers.with_terms(Terms { cap: 110 }).with_terms(Terms { cash_step: 0.05 })` bills 130.65 for 905. So a till that adds a step to a schedule that it was given loses the cap.
5. **A caller that says `must not panic` still can't be released.** README's way round that works.

The gaps that the owner has settled behave as NOTES.md says. Two could cost money. A seller who bills flyers only by `extra` never collects the first 10.00. And no jump is listed from 0.10 to 100.10, where 10 units at 0.01 are followed by a band at 100 with a flat part of 50 and a cap of 100.

## 2027-01-06, a second look (8bd4e93)
**No bug found.**

### What was tried
The first review compared the answers with a model, so this one compared them with each other, and tried the ways that a caller can feed and run the package. All calls were made from a separate project.
- About 5,000 small random schedules with terms, each rewritten in ways that shouldn't change its totals, extra amounts, budgets, cliffs or break points. None did. The rewrites were the same coins in money with each of 0 to 9 places, the rates and `per` scaled up together to about 2^32, a band split in two, a cash step of one coin, and terms put on and taken off again. The break points were also the same with best price on or off.
- That run as an optimized build, an unoptimized one and JavaScript, with totals and budgets past 2^53 added. All three gave the same checksum.
- A schedule as a `const`, one used again after `with_terms`, and one that 16 tasks each put their own terms on. The answers were right, and the original kept its terms.
- Bands and terms read from JSON, and quotes written to it. Bands that are missing, repeated, out of order or after the largest Int are refused with the right message. A schedule that holds only 0 works, and so does best price that moves an order to the largest Int.
- Ways round the checks. A rate or an amount with too many places is refused, and not rounded, both as a literal and in JSON. A `Money` type with a range doesn't compile, and neither JSON nor a test's generator can make a `Schedule` without `new`.
- Times on 10, 1,000 and 100,000 bands, each 10 or 10^12 units wide. The width made no real difference. On the most bands, `total` and `extra` took about a microsecond or less, and `quote` and `with_terms` under 6 ms.

### For the owner to decide
Each follows README.md, but could cost a user money without warning. The first review's list still stands.
1. **A band with no prices is accepted, and with best price it can make every order free.** Change Flyers' last band to `Band { basis: :whole_quantity }`, and turn best price on. 905 is charged as 1,000, for 0.00, and a budget of 0.00 is `:unlimited`. A slip in a price file can leave such a band: `json.decode` reads `{"basis":"graduated","Rate":0.25}` as a rate of 0, though `json.decode_strict` refuses it. Should `rate` be required, or README point callers to the strict reader?
2. **A flat part that the cash step hides at its boundary shows up later, with no cliff.** Take graduated bands up to 10 at 1.00, and then at 0.01 with a flat part of 2.40, and a step of 5.00. 10 and 19 each cost 10.00, and 20 costs 15.00, but `cliffs()` is empty. That's what the ticket asks for.

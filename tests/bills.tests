// A short form of a quote, for the tests that only need each line's amount.
import tiers { Adjustment, Schedule }
import ./price_lists { Usd }

// `moved_to` is the quantity that's charged, if that isn't the one that was asked about.
pub data Bill {
  moved_to: Int? = none,
  lines: List<Usd>,
  adjustment: Adjustment<Usd>? = none,
  cash_rounding: Usd = 0,
  total: Usd,
}

// Expects a quantity's quote to come to this bill, and `total` to agree with it.
pub fn expect_bill(schedule: Schedule<Usd>, quantity: Int, bill: Bill) {
  quote = schedule.quote(quantity)
  expect quote.charged_as == (bill.moved_to else quantity)
  expect quote.lines.map(line => line.amount) == bill.lines
  expect quote.adjustment == bill.adjustment and quote.cash_rounding == bill.cash_rounding
  expect quote.total == bill.total and schedule.total(quantity) == bill.total
}

pub fn by_minimum(amount: Usd) -> Adjustment<Usd> { Adjustment { limit: :minimum, amount } }
pub fn by_cap(amount: Usd) -> Adjustment<Usd> { Adjustment { limit: :cap, amount } }

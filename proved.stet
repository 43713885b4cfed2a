// Rules about several calls, in the words of somebody who uses the package. They follow from the
// calls' own claims, so one type of money will do. The package's users can't import this file.

part every_money

import ./tiers { Band, Schedule }

pub type Usd = Decimal(2)

// Somebody who pays as they go ends up paying the same as somebody who orders it all at once.
pub proof fn steps_add_up(schedule: Schedule<Usd>, quantity: Int, added: Int) {
  require schedule.total(quantity) succeeds and schedule.extra(quantity, added) succeeds

  claim schedule.total(quantity) + schedule.extra(quantity, added)
    == schedule.total(quantity + added)
}

// Whatever somebody can pay for, they're never told that they have to settle for less.
pub proof fn a_total_buys_its_quantity(schedule: Schedule<Usd>, quantity: Int, budget: Usd) {
  require schedule.total(quantity) succeeds and schedule.total(quantity) <= budget

  claim match schedule.affordable(budget) {
    :nothing => false
    :largest(largest) => largest >= quantity and schedule.total(largest) <= budget
    :unlimited => schedule.total(Int.max_value()) <= budget
  }
}

// Nobody pays more for less, except across a fall that the schedule lists.
pub proof fn no_fall_is_hidden(schedule: Schedule<Usd>, quantity: Int) {
  require schedule.extra(quantity, 1) succeeds and schedule.extra(quantity, 1) < 0

  claim any cliff in schedule.cliffs() { cliff.quantity == quantity and cliff.kind is :fall }
}

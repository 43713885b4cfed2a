// This file is only here for its proofs. The package's users can't import it.
import ./tiers { Band, Schedule }

pub type Usd = Decimal(2)

// A generic function's claims are proved for the types that the package calls it with.
pub fn call_each_method(bands: [Band<Usd>], per: Int, rounding: Round, quantity: Int) {
  schedule = Schedule<Usd>.new(bands, per, rounding)
  _ = schedule.band_of(quantity)
  _ = schedule.total(quantity)
  _ = schedule.quote(quantity)
  _ = schedule.extra(quantity, 1)
  _ = schedule.affordable(10)
  _ = schedule.cliffs()
}

// Somebody who pays as they go ends up paying the same as somebody who orders it all at once.
pub proof fn steps_add_up(schedule: Schedule<Usd>, quantity: Int, added: Int) {
  require schedule.total(quantity) succeeds and schedule.extra(quantity, added) succeeds

  claim schedule.total(quantity) + schedule.extra(quantity, added)
    == schedule.total(quantity + added)
}

// Whatever somebody can pay for, they're never told that they have to settle for less.
pub proof fn a_total_buys_its_quantity(schedule: Schedule<Usd>, quantity: Int, budget: Usd) {
  require schedule.total(quantity) succeeds and schedule.total(quantity) <= budget

  claim match schedule.affordable(budget) {
    :nothing => false
    :largest(largest) => largest >= quantity and schedule.total(largest) <= budget
    :unlimited => schedule.total(Int.max_value()) <= budget
  }
}

// Nobody pays more for less, except across a fall that the schedule lists.
pub proof fn no_fall_is_hidden(schedule: Schedule<Usd>, quantity: Int) {
  require schedule.extra(quantity, 1) succeeds and schedule.extra(quantity, 1) < 0

  claim any cliff in schedule.cliffs() { cliff.quantity == quantity and cliff.kind is :fall }
}

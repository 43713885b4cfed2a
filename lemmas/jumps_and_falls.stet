// Lemmas about where the total can jump or fall.
part of tiers

// Within a band, one more unit adds between nothing and its rate.
proof fn only_at_boundaries(tariff: Tariff, quantity: Int) {
  spec ladder = tariff.ladder

  require tariff.change_after(quantity) is not none

  claim ladder.band_at(quantity) < ladder.bands.size - 1
  claim quantity == end_of(ladder.bands[ladder.band_at(quantity)])

  at = ladder.band_at(quantity)
  if quantity < end_of(ladder.bands[at]) {
    rate = ladder.bands[at].rate.units
    prove ladder.band_at(quantity + 1) == at
    one_more_unit(tariff, quantity)
    price_never_falls(ladder, tariff.terms, at, quantity, quantity + 1)
    limits_round_alike(ladder, tariff.terms, tariff.charged_as(quantity), rate)
    limits_round_alike(ladder, tariff.terms, quantity + 1, 0)

    exact = limited(tariff.terms, ladder.exact(quantity), ladder.rounding.scale)
    next = limited(tariff.terms, ladder.exact(quantity + 1), ladder.rounding.scale)
    prove ladder.exact(quantity) <= ladder.exact(quantity + 1) <= ladder.exact(quantity) + rate
    more_never_rounds_to_less(ladder.rounding, next, exact + rate)
    more_is_never_less_in_cash(
      tariff.terms,
      ladder.rounding.rounded(next),
      ladder.rounding.rounded(exact + rate),
    )
  }
}

proof fn every_cliff_ends_a_band(tariff: Tariff) {
  spec ladder = tariff.ladder

  claim every quantity: Int {
    if tariff.change_after(quantity) is not none {
      ladder.band_at(quantity) < ladder.bands.size - 1
        and quantity == end_of(ladder.bands[ladder.band_at(quantity)])
    }
  } by {
    only_at_boundaries(tariff, quantity)
  }
}

// At a boundary, both totals fit in money. A jump can be counted from the quantity there, and not
// the one that it's charged as, since an order that's moved costs the same with one more unit.
proof fn how_a_boundary_changes(tariff: Tariff, band: Int) {
  spec ladder = tariff.ladder
  spec quantity = end_of(ladder.bands[band - 1])
  spec before = tariff.billed(quantity)
  spec after = tariff.billed(quantity + 1)
  spec explained = ladder.own_price_of_ticks(tariff.terms, tariff.ticks_at_rate(band))

  require 1 <= band < ladder.bands.size

  claim 0 <= before <= Int.max_value() and 0 <= after <= Int.max_value()
  claim tariff.change_after(quantity)
    == if after < before { :fall } else if after > explained { :jump } else { none }

  rate = ladder.bands[band].rate.units
  band_is_covered(ladder, band - 1)
  band_is_covered(ladder, band)
  one_more_unit(tariff, quantity)
  limits_round_alike(ladder, tariff.terms, quantity, rate)
  limits_round_alike(ladder, tariff.terms, tariff.charged_as(quantity), rate)
  cash_keeps_to_limits(tariff.terms, ladder.rounding.rounded(tariff.ticks_at_rate(band)))
}

// The step keeps amounts in order, so totals that differ with it differ the same way without it.
proof fn step_makes_no_cliff(stepped: Tariff, plain: Tariff, quantity: Int) {
  spec ladder = stepped.ladder
  spec terms = stepped.terms

  require plain.is_stepless(stepped) and stepped.change_after(quantity) is not none

  claim plain.change_after(quantity) == stepped.change_after(quantity)

  rate = ladder.bands[ladder.band_at(quantity + 1)].rate.units
  before = plain.billed(quantity)
  after = plain.billed(quantity + 1)
  explained = ladder.rounding.rounded(plain.exact(quantity) + rate)

  // Both totals are the plain ones, rounded to the step.
  best_price_steps_alike(stepped, plain, quantity)
  best_price_steps_alike(stepped, plain, quantity + 1)
  one_more_unit(stepped, quantity)
  one_more_unit(plain, quantity)
  limits_round_alike(ladder, terms, stepped.charged_as(quantity), rate)
  more_is_never_less_in_cash(terms, min(before, after), max(before, after))
  more_is_never_less_in_cash(terms, min(after, explained), max(after, explained))
}

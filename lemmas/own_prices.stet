// Lemmas about own prices: what the rounding, the overall limits and the cash step do to an amount.
part of tiers

proof fn more_is_never_less_in_cash(terms: Terms<Int>, low: Int, high: Int) {
  require are_sound_terms(terms) and 0 <= low <= high
  claim in_cash(terms, low) <= in_cash(terms, high)
}

proof fn cash_keeps_to_limits(terms: Terms<Int>, amount: Int) {
  require are_sound_terms(terms) and amount >= 0
  claim if terms.cash_step is not none {
    in_cash(terms, limited(terms, amount, 1)) == in_cash(terms, amount)
  }
}

proof fn cash_is_a_multiple(terms: Terms<Int>, amount: Int) {
  require are_sound_terms(terms) and amount >= 0
  claim if terms.cash_step is some(step) { in_cash(terms, amount) % step == 0 }
}

// Between the lowest price and the highest, `most_coins_before_step` divides the bands' totals
// whose price is within `price` from those whose price isn't.
proof fn splits_in_cash(terms: Terms<Int>, price: Int, subtotal: Int) {
  require are_sound_terms(terms) and subtotal >= 0 and price >= in_cash(terms, terms.minimum)
  require if terms.cap is some(cap) { price < in_cash(terms, cap) }
  claim (in_cash(terms, limited(terms, subtotal, 1)) <= price)
    == (subtotal <= last_coin_before_step(terms, price))
}

// The lowest price that there can be is the overall minimum's, and the highest is the cap's.
proof fn price_is_in_range(ladder: Ladder, terms: Terms<Int>, quantity: Int) {
  require are_sound_terms(terms)

  claim ladder.own_price(terms, quantity) >= in_cash(terms, terms.minimum)
  claim if terms.cap is some(cap) { ladder.own_price(terms, quantity) <= in_cash(terms, cap) }
}

proof fn more_never_has_a_lower_price(ladder: Ladder, terms: Terms<Int>, low: Int, high: Int) {
  require are_sound_terms(terms) and 0 <= low <= high
  claim ladder.own_price_of_ticks(terms, low) <= ladder.own_price_of_ticks(terms, high)
}

// A band's quantities are in the schedule, and their exact totals are that band's.
proof fn band_is_covered(ladder: Ladder, at: Int) {
  spec bands = ladder.bands

  require 0 <= at < bands.size

  claim 0 <= start_of(bands, at) <= end_of(bands[at]) <= ladder.end()
  claim every quantity: Int {
    if holds(bands, at, quantity) {
      ladder.exact(quantity) == exact_in_band(bands, ladder.rounding.scale, at, quantity)
    }
  }
}

proof fn price_never_falls(ladder: Ladder, terms: Terms<Int>, at: Int, low: Int, high: Int) {
  require are_sound_terms(terms) and low <= high
  require holds(ladder.bands, at, low) and holds(ladder.bands, at, high)
  claim ladder.own_price(terms, low) <= ladder.own_price(terms, high)

  prove ladder.band_at(low) == at and ladder.band_at(high) == at

  more_never_has_a_lower_price(ladder, terms, ladder.exact(low), ladder.exact(high))
}

// No quantity in a band costs more than its last.
proof fn last_is_dearest(ladder: Ladder, terms: Terms<Int>, at: Int) {
  require are_sound_terms(terms) and 0 <= at < ladder.bands.size
  claim every quantity: Int {
    if holds(ladder.bands, at, quantity) {
      ladder.own_price(terms, quantity) <= ladder.own_price(terms, end_of(ladder.bands[at]))
    }
  } by {
    price_never_falls(ladder, terms, at, quantity, end_of(ladder.bands[at]))
  }
}

// The overall limits are whole coins, so it makes no difference if they're applied before rounding.
proof fn limits_round_alike(ladder: Ladder, terms: Terms<Int>, quantity: Int, rate: Int) {
  spec exact = limited(terms, ladder.exact(quantity), ladder.rounding.scale)

  require are_sound_terms(terms) and covers(ladder.bands, quantity) and rate >= 0

  claim ladder.own_price(terms, quantity) == in_cash(terms, ladder.rounding.rounded(exact))
  claim ladder.own_price(terms, quantity) <= in_cash(terms, ladder.rounding.rounded(exact + rate))

  prove limited(terms, ladder.subtotal(quantity), 1) == ladder.rounding.rounded(exact)
  more_is_never_less_in_cash(
    terms,
    ladder.rounding.rounded(exact),
    ladder.rounding.rounded(exact + rate),
  )
}

// The prices at the boundaries all fit just when that of the largest total there does.
proof fn largest_boundary_decides(ladder: Ladder, terms: Terms<Int>, largest: Int) {
  require are_sound_terms(terms) and ladder.is_most_at_a_boundary(largest)
  claim ladder.can_take(terms) == (ladder.own_price_of_ticks(terms, largest) <= Int.max_value())

  prove every at in 1..ladder.bands.size {
    if ladder.own_price_of_ticks(terms, largest) <= Int.max_value() { ladder.prices_fit(terms, at) }
  } by {
    more_never_has_a_lower_price(
      ladder,
      terms,
      ladder.exact(start_of(ladder.bands, at) - 1),
      largest,
    )
    more_never_has_a_lower_price(ladder, terms, ladder.exact(start_of(ladder.bands, at)), largest)
  }
}

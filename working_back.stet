// Works back from a price to an exact total, and from that to a quantity. Budgets and break points
// both do so.
part of tiers

// Undoes the cash step and the rounding: returns the largest exact total whose own price is no more
// than `price`. There's only such a total from the overall minimum's price to just below the cap's.
fn Ladder.most_ticks_for_price(self, terms: Terms<Int>, price: Coins) -> Ticks {
  proved require are_sound_terms(terms) and price >= in_cash(terms, terms.minimum)
  proved require if terms.cap is some(cap) { price < in_cash(terms, cap) }
  claim every quantity: Int {
    if covers(@bands, quantity) {
      (@own_price(terms, quantity) <= price) == (@exact(quantity) <= result)
    }
  } by {
    splits_in_cash(terms, price, @subtotal(quantity))
    splits_at(@rounding, last_coin_before_step(terms, price), result, @exact(quantity))
  }

  @rounding.most_ticks_within(most_coins_before_step(terms, price))
}

// Returns the most coins that the cash step rounds to no more than `price`, limits aside.
fn most_coins_before_step(terms: Terms<Int>, price: Coins) -> ManyCoins {
  proved require are_sound_terms(terms)
  claim result == last_coin_before_step(terms, price)

  step = terms.cash_step else return price
  i128(price / step * step) + (step - 1) / 2
}

spec fn last_coin_before_step(terms: Terms<Int>, price: Int) -> Int {
  opaque

  step = terms.cash_step else return price
  if step <= 0 { price } else { multiple_below(price, step) + (step - 1) / 2 }
}

// Returns the largest quantity whose exact total is no more than `most_ticks`. The total can fall
// from one band to the next, so the search starts at the last band.
fn Ladder.largest_quantity_for_ticks(self, most_ticks: Ticks) -> Int? {
  claim if result is some(largest) { covers(@bands, largest) and @exact(largest) <= most_ticks }
  claim every quantity: Int {
    if covers(@bands, quantity) and quantity > (result else -1) { @exact(quantity) > most_ticks }
  }

  for at in reverse 0..@bands.size {
    // Everything in the bands that have been tried costs too much.
    invariant every quantity: Int {
      if covers(@bands, quantity) and @band_at(quantity) >= at { @exact(quantity) > most_ticks }
    }

    proof band_is_covered(self, at)
    if @largest_quantity_in_band(at, most_ticks) is some(largest) { return largest }
  }

  none
}

// Does the same within one band, where the total never falls.
fn Ladder.largest_quantity_in_band(self, at: Size, most_ticks: Ticks) -> Int? {
  proved require at < @bands.size
  claim if result is some(largest) {
    holds(@bands, at, largest) and exact_in_band(@bands, @rounding.scale, at, largest) <= most_ticks
  }

  claim every quantity: Int {
    if holds(@bands, at, quantity) and quantity > (result else -1) {
      exact_in_band(@bands, @rounding.scale, at, quantity) > most_ticks
    }
  }

  band = @bands[at]
  if @ticks_for(at, @first_in(at)) > most_ticks { return none }
  if @ticks_for(at, band.last()) <= most_ticks { return band.last() }

  // The money runs out within the band, so it meets the minimum and doesn't reach the cap.
  for_units = most_ticks - @carried[at] - i128(band.flat) * @rounding.scale
  units_before(@bands, at) + Int(for_units / band.rate.units)
}

// Works backward from a budget to a quantity.
part of tiers

// What a budget covers.
// - `nothing`: every quantity costs more, even 0.
// - `largest`: this quantity, and no larger one. Some smaller ones may cost more than the budget.
// - `unlimited`: the last band has no end, and the budget covers the largest quantity that an Int
//   can hold, as it does when it reaches that band's cap or the overall cap.
pub type Affordable = nothing | largest(Int) | unlimited

fn Tariff.affordable(self, budget: Int) -> Affordable {
  claim @is_best_for(budget, result)

  prove every quantity: Int { @billed(quantity) >= in_cash(@terms, @terms.minimum) } by {
    price_is_in_range(@ladder, @terms, @charged_as(quantity))
  }

  if budget < own_price_of_subtotal(@terms, @terms.minimum) { return :nothing }

  // Best price changes nothing here, since it only moves an order to a larger one at the same
  // total. Between the two limits, an own price is within the budget just when the bands' total is
  // no more than `most_coins`.
  most_coins = most_coins_before_step(@terms, budget)
  last = @ladder.bands[@ladder.bands.size - 1]
  reaches_cap = @terms.cap is some(cap) and budget >= own_price_of_subtotal(@terms, cap)
  prove every quantity: Int {
    if covers(@ladder.bands, quantity) {
      (@ladder.own_price(@terms, quantity) <= budget)
        == (reaches_cap or @ladder.subtotal(quantity) <= most_coins)
    }
  } by {
    price_is_in_range(@ladder, @terms, quantity)
    if not reaches_cap { splits_in_cash(@terms, budget, @ladder.subtotal(quantity)) }
  }

  largest = if reaches_cap {
    last.last()
  } else {
    @ladder.largest_for(most_coins) else return :nothing
  }

  if last.up_to is none and largest == Int.max_value() { :unlimited } else { :largest(largest) }
}

// Returns the largest quantity for which the bands' rounded total is no more than `coins`.
fn Ladder.largest_for(self, coins: ManyCoins) -> Int? {
  claim if result is some(largest) { covers(@bands, largest) and @subtotal(largest) <= coins }
  claim every quantity: Int {
    if covers(@bands, quantity) and quantity > (result else -1) { @subtotal(quantity) > coins }
  }

  most_ticks = @rounding.most_ticks_within(coins)
  prove every quantity: Int {
    if covers(@bands, quantity) {
      (@subtotal(quantity) <= coins) == (@exact(quantity) <= most_ticks)
    }
  } by {
    splits_at(@rounding, coins, most_ticks, @exact(quantity))
  }

  @largest_quantity_within(most_ticks)
}

// Returns the largest quantity whose exact total is no more than `most_ticks`. The total can fall
// from one band to the next, so the search starts at the last band.
fn Ladder.largest_quantity_within(self, most_ticks: Ticks) -> Int? {
  claim if result is some(largest) { covers(@bands, largest) and @exact(largest) <= most_ticks }
  claim every quantity: Int {
    if covers(@bands, quantity) and quantity > (result else -1) { @exact(quantity) > most_ticks }
  }

  for at in reverse 0..@bands.size {
    // Everything in the bands that have been tried costs too much.
    invariant every quantity: Int {
      if covers(@bands, quantity) and @band_at(quantity) >= at { @exact(quantity) > most_ticks }
    }

    if @largest_quantity_in_band(at, most_ticks) is some(largest) { return largest }
  }

  none
}

// Does the same within one band, where the total never falls.
fn Ladder.largest_quantity_in_band(self, at: Size, most_ticks: Ticks) -> Int? {
  proved require at < @bands.size
  claim if result is some(largest) {
    holds(@bands, at, largest) and exact_in_band(@bands, @rounding.scale, at, largest) <= most_ticks
  }

  claim every quantity: Int {
    if holds(@bands, at, quantity) and quantity > (result else -1) {
      exact_in_band(@bands, @rounding.scale, at, quantity) > most_ticks
    }
  }

  band = @bands[at]
  if @ticks_for(at, @first_in(at)) > most_ticks { return none }
  if @ticks_for(at, band.last()) <= most_ticks { return band.last() }

  // The money runs out within the band, so it meets the minimum and doesn't reach the cap.
  for_units = most_ticks - @carried[at] - i128(band.flat) * @rounding.scale
  units_before(@bands, at) + Int(for_units / band.rate.units)
}

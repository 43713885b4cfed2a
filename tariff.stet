// A tariff says what an order costs. Its ladder only says what the bands charge.
part of tiers

// With best price, `later_deals` has the best deal past the end of each band but the last, so that
// a total needs no loop. Without it, that's empty.
type Tariff { ladder: Ladder, terms: Terms<Int>, later_deals: List<Deal> }
  claim @ladder.can_take(@terms)
  claim @later_deals.size == if @terms.best_price { @ladder.bands.size - 1 } else { 0 }
  claim every at, deal in @later_deals { @ladder.is_best_after(@terms, at, deal) }

fn Tariff.new(take ladder: Ladder, terms: Terms<Int>) -> Tariff {
  proved require ladder.can_take(terms)
  claim result.ladder == old ladder and result.terms == terms

  later_deals = if terms.best_price { ladder.later_deals(terms) } else { List<Deal>() }
  Tariff { ladder, terms, later_deals }
}

// Whether money can hold the own prices on both sides of every boundary, as a cliff needs. It holds
// the bands' totals there, so only a cash step can make one too large.
fn Ladder.has_room_for(self, terms: Terms<Int>) -> Bool {
  proved require are_sound_terms(terms)
  claim result == @can_take(terms)

  prove every at in 1..@bands.size {
    @band_at(end_of(@bands[at - 1])) == at - 1 and @band_at(start_of(@bands, at)) == at
  }

  if terms.cash_step is none or @bands.size == 1 { return true }

  // A larger amount never has a lower price, so only the largest has to be rounded.
  var largest: Ticks = 0
  for at in 1..@bands.size {
    invariant at > 1 or largest == 0
    invariant (at == 1 or @own_price_of_ticks(terms, largest) <= Int.max_value())
      == every done in 1..at { @prices_fit(terms, done) }

    boundary = @bands[at - 1].last()
    dearer = max(@ticks_for(at - 1, boundary), @ticks_for(at, boundary + 1))
    proof larger_has_higher_price(self, terms, @exact(boundary), @exact(boundary + 1))
    proof larger_has_higher_price(self, terms, largest, dearer)
    prove @prices_fit(terms, at) == (@own_price_of_ticks(terms, dearer) <= Int.max_value())
    largest = max(largest, dearer)
  }

  own_price_of_subtotal(terms, @rounding.round(largest)) <= Int.max_value()
}

// Returns the own price of a quantity in this band, which may be too many coins for an Int.
fn Ladder.own_price_in_band(self, terms: Terms<Int>, at: Size, quantity: Int) -> i128 {
  proved require are_sound_terms(terms) and holds(@bands, at, quantity)
  claim result == @own_price(terms, quantity)

  own_price_of_subtotal(terms, @rounding.round(@ticks_for(at, quantity)))
}

// Returns what a quantity in this band is charged as.
fn Tariff.deal_for(self, at: Size, quantity: Int) -> Deal {
  proved require holds(@ladder.bands, at, quantity)
  claim result.quantity == @charged_as(quantity) and result.price == @billed(quantity)

  proof cheapest_in_band(@ladder, @terms, at, quantity)
  @ladder.best_deal(@terms, at, quantity, @later_deals.get(at))
}

fn Tariff.total(self, quantity: Int) -> Coins fails QuantityError {
  claim succeeds == @can_bill(quantity)
  claim if fails error { @is_wrong_with_quantity(error, quantity) }
  claim if succeeds { result == @billed(quantity) }

  Coins.of(@deal_for(@ladder.band_of(quantity), quantity).price) else fail :too_large
}

fn Tariff.extra(self, quantity: Int, added: Int) -> Int fails QuantityError {
  claim succeeds == (@can_bill(quantity) and @can_bill(quantity + added))
  claim if fails error {
    @is_wrong_with_quantity(error, quantity) or @is_wrong_with_quantity(error, quantity + added)
  }

  claim if succeeds { result == @billed(quantity + added) - @billed(quantity) }

  before = @total(quantity)
  @total(quantity.checked_add(added) else fail :too_large) - before
}

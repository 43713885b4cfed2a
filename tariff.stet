// A tariff says what an order costs. Its ladder only says what the bands charge.
part of tiers

// With best price, `later_deals` has the best deal past the end of each band but the last, so that
// a total needs no loop. Without it, that's empty.
type Tariff { ladder: Ladder, terms: Terms<Int>, later_deals: List<Deal> }
  claim @ladder.can_take(@terms)
  claim @later_deals.size == if @terms.best_price { @ladder.bands.size - 1 } else { 0 }
  claim every at, deal in @later_deals { @ladder.is_best_after(@terms, at, deal) }

fn Tariff.new(take ladder: Ladder, terms: Terms<Int>) -> Tariff {
  proved require ladder.can_take(terms)
  claim result.ladder == old ladder and result.terms == terms

  later_deals = if terms.best_price { ladder.later_deals(terms) } else { List<Deal>() }
  Tariff { ladder, terms, later_deals }
}

// Returns the own price of a quantity in this band, which may be too many coins for an Int.
fn Ladder.own_price_in_band(self, terms: Terms<Int>, at: Size, quantity: Int) -> i128 {
  proved require are_sound_terms(terms) and holds(@bands, at, quantity)
  claim result == @own_price(terms, quantity)

  own_price_of_subtotal(terms, @rounding.round(@ticks_for(at, quantity)))
}

// Returns what a quantity in this band is charged as.
fn Tariff.deal_for(self, at: Size, quantity: Int) -> Deal {
  proved require holds(@ladder.bands, at, quantity)
  claim result.quantity == @charged_as(quantity) and result.price == @billed(quantity)

  proof cheapest_in_band(@ladder, @terms, at, quantity)
  @ladder.best_deal(@terms, at, quantity, @later_deals.get(at))
}

fn Tariff.total(self, quantity: Int) -> Coins fails QuantityError {
  claim succeeds == @can_bill(quantity)
  claim if fails error { @is_wrong_with_quantity(error, quantity) }
  claim if succeeds { result == @billed(quantity) }

  Coins.of(@deal_for(@ladder.band_of(quantity), quantity).price) else fail :too_large
}

fn Tariff.extra(self, quantity: Int, added: Int) -> Int fails QuantityError {
  claim succeeds == (@can_bill(quantity) and @can_bill(quantity + added))
  claim if fails error {
    @is_wrong_with_quantity(error, quantity) or @is_wrong_with_quantity(error, quantity + added)
  }

  claim if succeeds { result == @billed(quantity + added) - @billed(quantity) }

  before = @total(quantity)
  @total(quantity.checked_add(added) else fail :too_large) - before
}

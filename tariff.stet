// A tariff says what an order costs. Its ladder only says what the bands charge.
part of tiers

type Tariff { ladder: Ladder, terms: Terms<Int> }
  claim are_sound_terms(@terms)

fn Tariff.new(take ladder: Ladder, terms: Terms<Int>) -> Tariff {
  proved require are_sound_terms(terms)
  claim result.ladder == old ladder and result.terms == terms

  Tariff { ladder, terms }
}

// Returns the own price of a quantity in this band, which may be too many coins for an Int.
fn Ladder.price_in(self, terms: Terms<Int>, at: Size, quantity: Int) -> i128 {
  proved require are_sound_terms(terms) and holds(@bands, at, quantity)
  claim result == @own_price(terms, quantity)

  apply_limits(terms, @rounding.round(@ticks_for(at, quantity)))
}

fn Tariff.total(self, quantity: Int) -> Coins fails QuantityError {
  claim succeeds == @can_bill(quantity)
  claim if fails error { @is_wrong_with(error, quantity) }
  claim if succeeds { result == @billed(quantity) }

  Coins.of(@ladder.price_in(@terms, @ladder.band_of(quantity), quantity)) else fail :too_large
}

fn Tariff.extra(self, quantity: Int, added: Int) -> Int fails QuantityError {
  claim succeeds == (@can_bill(quantity) and @can_bill(quantity + added))
  claim if fails error {
    @is_wrong_with(error, quantity) or @is_wrong_with(error, quantity + added)
  }

  claim if succeeds { result == @billed(quantity + added) - @billed(quantity) }

  before = @total(quantity)
  @total(quantity.checked_add(added) else fail :too_large) - before
}

// A tariff says what an order costs. Its ladder only says what the bands charge.
part of tiers

type Tariff { ladder: Ladder }

fn Tariff.total(self, quantity: Int) -> Coins fails QuantityError {
  claim succeeds == @can_bill(quantity)
  claim if fails error { @is_wrong_with(error, quantity) }
  claim if succeeds { result == @billed(quantity) }

  exact = @ladder.ticks_for(@ladder.band_of(quantity), quantity)
  Coins.of(@ladder.rounding.round(exact)) else fail :too_large
}

fn Tariff.extra(self, quantity: Int, added: Int) -> Int fails QuantityError {
  claim succeeds == (@can_bill(quantity) and @can_bill(quantity + added))
  claim if fails error {
    @is_wrong_with(error, quantity) or @is_wrong_with(error, quantity + added)
  }

  claim if succeeds { result == @billed(quantity + added) - @billed(quantity) }

  before = @total(quantity)
  @total(quantity.checked_add(added) else fail :too_large) - before
}

// Finds the larger quantity that an order is better off being charged as.
part of tiers

// A quantity to be charged as, and its own price, which may be too many coins for an Int.
data Deal { quantity: Int, price: i128 }

// Returns the best deal past the end of each band but the last. A price never falls within a band,
// so that's always the first quantity of a later one.
fn Ladder.later_deals(self, terms: Terms<Int>) -> List<Deal> {
  proved require are_sound_terms(terms)
  claim result.size == @bands.size - 1
  claim every at, deal in result { @is_best_after(terms, at, deal) }

  var deals = List<Deal>()
  for at in reverse 1..@bands.size {
    invariant deals.size == @bands.size - at
    invariant every done, deal in deals { @is_best_after(terms, @bands.size - 2 - done, deal) }

    proof cheapest_in_band(self, terms, at, start_of(@bands, at))
    deals.push(@best_deal(terms, at, @first_in(at), deals.last()))
  }

  deals.reversed()
}

spec fn Ladder.is_best_after(self, terms: Terms<Int>, at: Int, deal: Deal) -> Bool {
  0 <= at < @bands.size - 1
    and deal.quantity == @cheapest_from(terms, end_of(@bands[at]) + 1)
    and deal.price == @own_price(terms, deal.quantity)
}

// Chooses between a quantity in this band and any later deal. A tie leaves the order as it is.
fn Ladder.best_deal(self, terms: Terms<Int>, at: Size, quantity: Int, later: Deal?) -> Deal {
  proved require are_sound_terms(terms) and holds(@bands, at, quantity)

  price = @own_price_in_band(terms, at, quantity)
  if later is some(deal) and deal.price < price { deal } else { Deal { quantity, price } }
}

proof fn price_never_falls(ladder: Ladder, terms: Terms<Int>, at: Int, low: Int, high: Int) {
  require are_sound_terms(terms) and low <= high
  require holds(ladder.bands, at, low) and holds(ladder.bands, at, high)
  claim ladder.own_price(terms, low) <= ladder.own_price(terms, high)

  prove ladder.band_at(low) == at and ladder.band_at(high) == at

  larger_has_higher_price(ladder, terms, ladder.exact(low), ladder.exact(high))
}

// So an order is either left as it is, or moved to the best deal past the end of its band.
proof fn cheapest_in_band(ladder: Ladder, terms: Terms<Int>, at: Int, quantity: Int) {
  spec later = ladder.cheapest_from(terms, end_of(ladder.bands[at]) + 1)
  spec saves = ladder.own_price(terms, later) < ladder.own_price(terms, quantity)

  require are_sound_terms(terms) and holds(ladder.bands, at, quantity)
  decreases end_of(ladder.bands[at]) - quantity

  claim ladder.cheapest_from(terms, quantity)
    == if at < ladder.bands.size - 1 and saves { later } else { quantity }

  if quantity < end_of(ladder.bands[at]) {
    cheapest_in_band(ladder, terms, at, quantity + 1)
    price_never_falls(ladder, terms, at, quantity, quantity + 1)
  }
}

// No larger order is cheaper. Any that's passed over is dearer, and goes to the same quantity.
proof fn none_is_cheaper(ladder: Ladder, terms: Terms<Int>, quantity: Int, larger: Int) {
  spec cheapest = ladder.cheapest_from(terms, quantity)

  require 0 <= quantity <= larger <= ladder.end()
  decreases larger - quantity

  claim ladder.own_price(terms, cheapest) <= ladder.own_price(terms, larger)
  claim if larger < cheapest {
    ladder.own_price(terms, cheapest) < ladder.own_price(terms, larger)
  }

  claim if larger <= cheapest { ladder.cheapest_from(terms, larger) == cheapest }

  if quantity < larger { none_is_cheaper(ladder, terms, quantity + 1, larger) }
}

// Finds the larger quantity that an order is better off being charged as.
part of tiers

// A quantity to be charged as, and its own price, which may be too many coins for an Int.
data Deal { quantity: Int, price: i128 }

// Returns the best deal past the end of each band but the last. A price never falls within a band,
// so that's always the first quantity of a later one.
fn Ladder.later_deals(self, terms: Terms<Int>) -> List<Deal> {
  proved require are_sound_terms(terms)
  claim result.size == @bands.size - 1
  claim every at, deal in result { @is_best_after(terms, at, deal) }

  var deals = List<Deal>()
  for at in reverse 1..@bands.size {
    invariant deals.size == @bands.size - at
    invariant every done, deal in deals { @is_best_after(terms, @bands.size - 2 - done, deal) }

    proof cheapest_in_band(self, terms, at, start_of(@bands, at))
    deals.push(@best_deal(terms, at, @first_in(at), deals.last()))
  }

  deals.reversed()
}

spec fn Ladder.is_best_after(self, terms: Terms<Int>, at: Int, deal: Deal) -> Bool {
  0 <= at < @bands.size - 1
    and deal.quantity == @cheapest_from(terms, end_of(@bands[at]) + 1)
    and deal.price == @own_price(terms, deal.quantity)
}

// Chooses between a quantity in this band and any later deal. A tie leaves the order as it is.
fn Ladder.best_deal(self, terms: Terms<Int>, at: Size, quantity: Int, later: Deal?) -> Deal {
  proved require are_sound_terms(terms) and holds(@bands, at, quantity)

  price = @own_price_in_band(terms, at, quantity)
  if later is some(deal) and deal.price < price { deal } else { Deal { quantity, price } }
}

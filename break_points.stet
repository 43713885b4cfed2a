// Lists the stretches of quantities that best price would move.
part of tiers

// Each quantity from `first` to just below `charged_as` is better off charged as that, for `total`.
pub data BreakPoint<Money> { first: Int, charged_as: Int, total: Money }

fn Ladder.break_points(self, terms: Terms<Int>) -> List<BreakPoint<Int>> {
  proved require @can_take(terms)
  claim @are_the_break_points(terms, result, coins => coins)

  var points = List<BreakPoint<Int>>()
  for at, deal in @later_deals(terms) {
    spec start = start_of(@bands, at)

    invariant every point in points {
      @is_break_point(terms, point.first, point.charged_as, point.total)
    }

    invariant every quantity in 0..start {
      if @would_move(terms, quantity) {
        any point in points { point.first <= quantity < point.charged_as }
      }
    }

    invariant @is_latest(terms, points.last(), start)

    proof {
      which_orders_move(self, terms, at)
      price_is_in_range(self, terms, deal.quantity)
    }

    // A stretch that began in an earlier band already takes in the whole of this one.
    if points.last() is some(last) and last.charged_as == deal.quantity { continue }

    if @first_dearer_quantity(terms, at, Int(deal.price)) is some(first) {
      proof cheapest_in_band(self, terms, at, first)
      proof starts_a_stretch(self, terms, first)
      points.push(BreakPoint { first, charged_as: deal.quantity, total: Int(deal.price) })
    }
  }

  proof which_orders_move(self, terms, @bands.size - 1)
  points
}

// Whether the last break point so far is the one that runs up to `start`, or else has ended.
spec fn Ladder.is_latest(self, terms: Terms<Int>, last: BreakPoint<Int>?, start: Int) -> Bool {
  point = last else return not @would_move(terms, start - 1)
  if not @would_move(terms, start - 1) { return point.charged_as < start }
  point.first < start and point.charged_as == @cheapest_from(terms, start - 1)
}

// Returns the first quantity in a band whose own price is more than another own price.
fn Ladder.first_dearer_quantity(self, terms: Terms<Int>, at: Size, price: Coins) -> Int? {
  proved require are_sound_terms(terms) and at < @bands.size
  proved require price >= in_cash(terms, terms.minimum)
  claim if result is some(first) { holds(@bands, at, first) }
  claim every quantity: Int {
    if holds(@bands, at, quantity) {
      (@own_price(terms, quantity) > price) == (result is some(first) and quantity >= first)
    }
  }

  proof {
    band_is_covered(self, at)
    last_is_dearest(self, terms, at)
    price_is_in_range(self, terms, end_of(@bands[at]))
  }

  if @own_price_in_band(terms, at, @bands[at].last()) <= price { return none }

  // Something costs more than `price`, so that's below the price of any cap.
  most_ticks = @most_ticks_for_price(terms, price)
  largest = @largest_quantity_in_band(at, most_ticks) else return @first_in(at)
  largest + 1
}

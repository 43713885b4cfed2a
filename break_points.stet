// Lists the stretches of quantities that best price would move.
part of tiers

// Each quantity from `first` up to `charged_as` is better off charged as that one, for `total`.
pub data BreakPoint<Money> { first: Int, charged_as: Int, total: Money }

fn Ladder.break_points(self, terms: Terms<Int>) -> List<BreakPoint<Int>> {
  proved require are_sound_terms(terms)
  claim every point in result {
    @is_break_point(terms, point.first, point.charged_as, point.total)
  }

  claim every quantity: Int {
    if @would_move(terms, quantity) {
      any point in result { point.first <= quantity < point.charged_as }
    }
  }

  claim every at in 1..result.size { result[at - 1].charged_as < result[at].first }

  var points = List<BreakPoint<Int>>()
  for at, deal in @later_deals(terms) {
    // A stretch that began in an earlier band already takes in the whole of this one.
    if points.last() is some(last) and last.charged_as == deal.quantity { continue }
    if @first_dearer(terms, at, Int(deal.price)) is some(first) {
      points.push(BreakPoint { first, charged_as: deal.quantity, total: Int(deal.price) })
    }
  }

  points
}

// Returns the first quantity in a band whose own price is more than another own price.
fn Ladder.first_dearer(self, terms: Terms<Int>, at: Size, price: Coins) -> Int? {
  proved require are_sound_terms(terms) and at < @bands.size and price >= terms.minimum
  claim if result is some(first) { holds(@bands, at, first) }
  claim every quantity: Int {
    if holds(@bands, at, quantity) {
      (@own_price(terms, quantity) > price) == (result is some(first) and quantity >= first)
    }
  }

  if @price_in(terms, at, @bands[at].last()) <= price { return none }

  // So `price` is below any cap, and an own price is above it just when the bands' total is.
  largest = @largest_in(at, @rounding.most_within(price)) else return @first_in(at)
  largest + 1
}

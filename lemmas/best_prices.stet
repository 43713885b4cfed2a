// Lemmas about best price: which quantity an order is charged as.
part of tiers

// A price never falls within a band, so an order is either left as it is, or moved to the best deal
// past the end of its band.
proof fn cheapest_in_band(ladder: Ladder, terms: Terms<Int>, at: Int, quantity: Int) {
  spec later = ladder.cheapest_from(terms, end_of(ladder.bands[at]) + 1)
  spec saves = ladder.own_price(terms, later) < ladder.own_price(terms, quantity)

  require are_sound_terms(terms) and holds(ladder.bands, at, quantity)
  decreases end_of(ladder.bands[at]) - quantity

  claim ladder.cheapest_from(terms, quantity)
    == if at < ladder.bands.size - 1 and saves { later } else { quantity }

  if quantity < end_of(ladder.bands[at]) {
    cheapest_in_band(ladder, terms, at, quantity + 1)
    price_never_falls(ladder, terms, at, quantity, quantity + 1)
  }
}

// So a band's orders are moved just when they cost more than that deal, and the last band's aren't.
proof fn which_orders_move(ladder: Ladder, terms: Terms<Int>, at: Int) {
  spec later = ladder.cheapest_from(terms, end_of(ladder.bands[at]) + 1)

  require are_sound_terms(terms) and 0 <= at < ladder.bands.size

  claim every quantity: Int {
    saves = ladder.own_price(terms, later) < ladder.own_price(terms, quantity)
    if holds(ladder.bands, at, quantity) {
      ladder.would_move(terms, quantity) == (at < ladder.bands.size - 1 and saves)
    }
  } by {
    cheapest_in_band(ladder, terms, at, quantity)
  }
}

// No larger order is cheaper. Any that's passed over is dearer, and goes to the same quantity.
proof fn none_is_cheaper(ladder: Ladder, terms: Terms<Int>, quantity: Int, larger: Int) {
  spec cheapest = ladder.cheapest_from(terms, quantity)

  require 0 <= quantity <= larger <= ladder.end()
  decreases larger - quantity

  claim ladder.own_price(terms, cheapest) <= ladder.own_price(terms, larger)
  claim if larger < cheapest {
    ladder.own_price(terms, cheapest) < ladder.own_price(terms, larger)
  }

  claim if larger <= cheapest { ladder.cheapest_from(terms, larger) == cheapest }

  if quantity < larger { none_is_cheaper(ladder, terms, quantity + 1, larger) }
}

// With best price, one more unit never costs less, and costs nothing if the order is moved.
proof fn one_more_unit(tariff: Tariff, quantity: Int) {
  require 0 <= quantity < tariff.ladder.end()
  claim if tariff.terms.best_price { tariff.billed(quantity) <= tariff.billed(quantity + 1) }
  claim tariff.charged_as(quantity) == quantity
    or tariff.billed(quantity) == tariff.billed(quantity + 1)
  claim tariff.billed(quantity) <= tariff.ladder.own_price(tariff.terms, quantity)
  claim tariff.billed(quantity + 1) <= tariff.ladder.own_price(tariff.terms, quantity + 1)
}

// It makes no difference to a total if the step is applied after best price.
proof fn best_price_steps_alike(stepped: Tariff, plain: Tariff, quantity: Int) {
  spec ladder = stepped.ladder

  require plain.is_stepless(stepped) and covers(ladder.bands, quantity)

  claim stepped.billed(quantity) == in_cash(stepped.terms, plain.billed(quantity))

  if stepped.terms.best_price {
    none_is_cheaper(ladder, stepped.terms, quantity, plain.charged_as(quantity))
    none_is_cheaper(ladder, plain.terms, quantity, stepped.charged_as(quantity))
    more_is_never_less_in_cash(
      stepped.terms,
      plain.billed(quantity),
      ladder.own_price(plain.terms, stepped.charged_as(quantity)),
    )
  }
}

// A quantity that's moved, and not to the same place as the one before it, is a break point.
proof fn starts_a_stretch(ladder: Ladder, terms: Terms<Int>, first: Int) {
  spec target = ladder.cheapest_from(terms, first)

  require ladder.would_move(terms, first)
  require first == 0 or ladder.cheapest_from(terms, first - 1) != target

  claim ladder.is_break_point(terms, first, target, ladder.own_price(terms, target))

  prove every quantity in first..ladder.cheapest_from(terms, first) {
    ladder.cheapest_from(terms, quantity) == ladder.cheapest_from(terms, first)
  }

  prove every quantity in 0..first {
    ladder.cheapest_from(terms, quantity) != ladder.cheapest_from(terms, first)
  }
}

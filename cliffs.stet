// Finds the boundaries where one more unit makes the total jump or fall.
part of tiers

// `before` is the total for `quantity`, which ends a band, and `after` is the total for one more.
pub data Cliff<Money> { kind: CliffKind, quantity: Int, before: Money, after: Money }

// - `jump`: the total is higher than if the extra unit had just been charged at its band's rate.
// - `fall`: the total is lower than it was without the extra unit.
pub type CliffKind = jump | fall

fn Tariff.cliffs(self) -> List<Cliff<Int>> {
  claim every cliff in result {
    @is_cliff(cliff.kind, cliff.quantity, cliff.before, cliff.after)
  }

  claim every quantity: Int {
    if @change_after(quantity) is not none {
      any cliff in result { cliff.quantity == quantity }
    }
  }

  claim every at in 1..result.size { result[at - 1].quantity < result[at].quantity }

  var cliffs = List<Cliff<Int>>()
  for band in 1..@ladder.bands.size {
    invariant every cliff in cliffs {
      @is_cliff(cliff.kind, cliff.quantity, cliff.before, cliff.after)
        and cliff.quantity < end_of(@ladder.bands[band - 1])
    }

    invariant every done in 0..band - 1 {
      boundary = end_of(@ladder.bands[done])
      if @change_after(boundary) is not none {
        any cliff in cliffs { cliff.quantity == boundary }
      }
    }

    if @cliff_before(band) is some(cliff) { cliffs.push(cliff) }
  }

  prove every quantity: Int {
    if @change_after(quantity) is not none {
      @ladder.band_at(quantity) < @ladder.bands.size - 1
        and quantity == end_of(@ladder.bands[@ladder.band_at(quantity)])
    }
  } by {
    only_at_boundaries(self, quantity)
  }

  cliffs
}

// Returns the cliff between this band and the one before it, if there is one.
fn Tariff.cliff_before(self, band: Size) -> Cliff<Int>? {
  proved require 1 <= band < @ladder.bands.size
  claim (result is none) == (@change_after(end_of(@ladder.bands[band - 1])) is none)
  claim if result is some(cliff) {
    cliff.quantity == end_of(@ladder.bands[band - 1])
      and @is_cliff(cliff.kind, cliff.quantity, cliff.before, cliff.after)
  }

  quantity = @ladder.bands[band - 1].last()

  proof one_more_unit(self, quantity)

  before = Int(@deal_for(band - 1, quantity).price)
  after = Int(@deal_for(band, quantity + 1).price)
  prove covers(@ladder.bands, quantity) and covers(@ladder.bands, quantity + 1)
  prove before == @billed(quantity) and after == @billed(quantity + 1)
  if after < before { return Cliff { kind: :fall, quantity, before, after } }

  // An order that's moved costs the same with one more unit, so only one that isn't can jump.
  exact = apply_limits(@terms, @ladder.ticks_for(band - 1, quantity), @ladder.rounding.scale)

  // This is rounded too, so that a coin which rounding alone adds isn't taken for a jump.
  at_plain_rate = @ladder.rounding.round(exact + @ladder.bands[band].rate.units)
  prove at_plain_rate == @ladder.rounding.rounded(
    limited(@terms, @ladder.exact(quantity), @ladder.rounding.scale)
      + @ladder.bands[band].rate.units
  )
  proof limits_round_alike(@ladder, @terms, quantity, @ladder.bands[band].rate.units)
  proof limits_round_alike(@ladder, @terms, @charged_as(quantity), @ladder.bands[band].rate.units)

  // Nor is what the cash step alone adds.
  explained = own_price_of_subtotal(@terms, at_plain_rate)
  proof cash_keeps_to_limits(@terms, at_plain_rate)
  prove (after > explained) == (after > in_cash(@terms, at_plain_rate))
  if after > explained { Cliff { kind: :jump, quantity, before, after } } else { none }
}

// Within a band, one more unit adds between nothing and its rate.
proof fn only_at_boundaries(tariff: Tariff, quantity: Int) {
  spec ladder = tariff.ladder

  require tariff.change_after(quantity) is not none

  claim ladder.band_at(quantity) < ladder.bands.size - 1
  claim quantity == end_of(ladder.bands[ladder.band_at(quantity)])

  at = ladder.band_at(quantity)
  if quantity < end_of(ladder.bands[at]) {
    rate = ladder.bands[at].rate.units
    prove ladder.band_at(quantity + 1) == at
    one_more_unit(tariff, quantity)
    price_never_falls(ladder, tariff.terms, at, quantity, quantity + 1)
    limits_round_alike(ladder, tariff.terms, tariff.charged_as(quantity), rate)
    limits_round_alike(ladder, tariff.terms, quantity + 1, 0)

    exact = limited(tariff.terms, ladder.exact(quantity), ladder.rounding.scale)
    next = limited(tariff.terms, ladder.exact(quantity + 1), ladder.rounding.scale)
    prove ladder.exact(quantity) <= ladder.exact(quantity + 1) <= ladder.exact(quantity) + rate
    more_never_rounds_to_less(ladder.rounding, next, exact + rate)
    more_is_never_less_in_cash(
      tariff.terms,
      ladder.rounding.rounded(next),
      ladder.rounding.rounded(exact + rate),
    )
  }
}

// With best price, one more unit never costs less, and costs nothing if the order is moved.
proof fn one_more_unit(tariff: Tariff, quantity: Int) {
  require 0 <= quantity < tariff.ladder.end()
  claim if tariff.terms.best_price { tariff.billed(quantity) <= tariff.billed(quantity + 1) }
  claim tariff.charged_as(quantity) == quantity
    or tariff.billed(quantity) == tariff.billed(quantity + 1)
  claim tariff.billed(quantity) <= tariff.ladder.own_price(tariff.terms, quantity)
  claim tariff.billed(quantity + 1) <= tariff.ladder.own_price(tariff.terms, quantity + 1)
}

// The overall limits are whole coins, so it makes no difference if they're applied before rounding.
proof fn limits_round_alike(ladder: Ladder, terms: Terms<Int>, quantity: Int, rate: Int) {
  spec exact = limited(terms, ladder.exact(quantity), ladder.rounding.scale)

  require are_sound_terms(terms) and covers(ladder.bands, quantity) and rate >= 0

  claim ladder.own_price(terms, quantity) == in_cash(terms, ladder.rounding.rounded(exact))
  claim ladder.own_price(terms, quantity) <= in_cash(terms, ladder.rounding.rounded(exact + rate))

  prove limited(terms, ladder.subtotal(quantity), 1) == ladder.rounding.rounded(exact)
  more_is_never_less_in_cash(
    terms,
    ladder.rounding.rounded(exact),
    ladder.rounding.rounded(exact + rate),
  )
}

// The step keeps amounts in order, so totals that differ with it differ the same way without it.
proof fn step_makes_no_cliff(stepped: Tariff, plain: Tariff, quantity: Int) {
  spec ladder = stepped.ladder
  spec terms = stepped.terms

  require plain.is_stepless(stepped) and stepped.change_after(quantity) is not none

  claim plain.change_after(quantity) == stepped.change_after(quantity)

  rate = ladder.bands[ladder.band_at(quantity + 1)].rate.units
  before = plain.billed(quantity)
  after = plain.billed(quantity + 1)
  explained = ladder.rounding.rounded(plain.exact(quantity) + rate)

  // Both totals are the plain ones, rounded to the step.
  best_price_steps_alike(stepped, plain, quantity)
  best_price_steps_alike(stepped, plain, quantity + 1)
  one_more_unit(stepped, quantity)
  one_more_unit(plain, quantity)
  limits_round_alike(ladder, terms, stepped.charged_as(quantity), rate)
  more_is_never_less_in_cash(terms, min(before, after), max(before, after))
  more_is_never_less_in_cash(terms, min(after, explained), max(after, explained))
}

// It makes no difference to a total if the step is applied after best price.
proof fn best_price_steps_alike(stepped: Tariff, plain: Tariff, quantity: Int) {
  spec ladder = stepped.ladder

  require plain.is_stepless(stepped) and covers(ladder.bands, quantity)

  claim stepped.billed(quantity) == in_cash(stepped.terms, plain.billed(quantity))

  if stepped.terms.best_price {
    none_is_cheaper(ladder, stepped.terms, quantity, plain.charged_as(quantity))
    none_is_cheaper(ladder, plain.terms, quantity, stepped.charged_as(quantity))
    more_is_never_less_in_cash(
      stepped.terms,
      plain.billed(quantity),
      ladder.own_price(plain.terms, stepped.charged_as(quantity)),
    )
  }
}

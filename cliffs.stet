// Finds the boundaries where one more unit makes the total jump or fall.
part of tiers

// `before` is the total for `quantity`, which ends a band, and `after` is the total for one more.
pub data Cliff<Money> { kind: CliffKind, quantity: Int, before: Money, after: Money }

// - `jump`: the total is higher than if the extra unit had just been charged at its band's rate.
// - `fall`: the total is lower than it was without the extra unit.
pub type CliffKind = jump | fall

fn Tariff.cliffs(self) -> List<Cliff<Int>> {
  claim every cliff in result {
    @is_cliff(cliff.kind, cliff.quantity, cliff.before, cliff.after)
  }

  claim every quantity: Int {
    if @change_after(quantity) is not none {
      any cliff in result { cliff.quantity == quantity }
    }
  }

  claim every at in 1..result.size { result[at - 1].quantity < result[at].quantity }

  var cliffs = List<Cliff<Int>>()
  for band in 1..@ladder.bands.size {
    invariant every cliff in cliffs {
      @is_cliff(cliff.kind, cliff.quantity, cliff.before, cliff.after)
        and cliff.quantity < end_of(@ladder.bands[band - 1])
    }

    invariant every done in 0..band - 1 {
      boundary = end_of(@ladder.bands[done])
      if @change_after(boundary) is not none {
        any cliff in cliffs { cliff.quantity == boundary }
      }
    }

    if @cliff_before(band) is some(cliff) { cliffs.push(cliff) }
  }

  prove every quantity: Int {
    if @change_after(quantity) is not none {
      @ladder.band_at(quantity) < @ladder.bands.size - 1
        and quantity == end_of(@ladder.bands[@ladder.band_at(quantity)])
    }
  } by {
    only_at_boundaries(self, quantity)
  }

  cliffs
}

// Returns the cliff between this band and the one before it, if there is one.
fn Tariff.cliff_before(self, band: Size) -> Cliff<Int>? {
  proved require 1 <= band < @ladder.bands.size
  claim (result is none) == (@change_after(end_of(@ladder.bands[band - 1])) is none)
  claim if result is some(cliff) {
    cliff.quantity == end_of(@ladder.bands[band - 1])
      and @is_cliff(cliff.kind, cliff.quantity, cliff.before, cliff.after)
  }

  quantity = @ladder.bands[band - 1].last()

  proof one_more_unit(self, quantity)

  before = Int(@deal_for(band - 1, quantity).price)
  after = Int(@deal_for(band, quantity + 1).price)
  prove covers(@ladder.bands, quantity) and covers(@ladder.bands, quantity + 1)
  prove before == @billed(quantity) and after == @billed(quantity + 1)
  if after < before { return Cliff { kind: :fall, quantity, before, after } }

  // An order that's moved costs the same with one more unit, so only one that isn't can jump.
  exact = apply_limits(@terms, @ladder.ticks_for(band - 1, quantity), @ladder.rounding.scale)

  // This is rounded too, so that a coin which rounding alone adds isn't taken for a jump.
  at_plain_rate = @ladder.rounding.round(exact + @ladder.bands[band].rate.units)
  prove at_plain_rate == @ladder.rounding.rounded(
    limited(@terms, @ladder.exact(quantity), @ladder.rounding.scale)
      + @ladder.bands[band].rate.units
  )
  proof limits_round_alike(@ladder, @terms, quantity, @ladder.bands[band].rate.units)
  proof limits_round_alike(@ladder, @terms, @charged_as(quantity), @ladder.bands[band].rate.units)

  // Nor is what the cash step alone adds.
  explained = own_price_of_subtotal(@terms, at_plain_rate)
  proof cash_keeps_to_limits(@terms, at_plain_rate)
  prove (after > explained) == (after > in_cash(@terms, at_plain_rate))
  if after > explained { Cliff { kind: :jump, quantity, before, after } } else { none }
}

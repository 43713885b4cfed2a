// Finds the boundaries where one more unit makes the total jump or fall.
part of tiers

// `before` is the total for `quantity`, which ends a band, and `after` is the total for one more.
pub data Cliff<Money> { kind: CliffKind, quantity: Int, before: Money, after: Money }

// - `jump`: the total is higher than if the extra unit had just been charged at its band's rate.
// - `fall`: the total is lower than it was without the extra unit.
pub type CliffKind = jump | fall

fn Tariff.cliffs(self) -> List<Cliff<Int>> {
  claim @are_the_cliffs(result, coins => coins)

  var cliffs = List<Cliff<Int>>()
  for band in 1..@ladder.bands.size {
    // The cliffs so far are real, and come before this boundary, which keeps the list in order.
    invariant every cliff in cliffs {
      @is_cliff(cliff.kind, cliff.quantity, cliff.before, cliff.after)
        and cliff.quantity < end_of(@ladder.bands[band - 1])
    }

    invariant every done in 0..band - 1 {
      boundary = end_of(@ladder.bands[done])
      if @change_after(boundary) is not none {
        any cliff in cliffs { cliff.quantity == boundary }
      }
    }

    if @cliff_before(band) is some(cliff) { cliffs.push(cliff) }
  }

  proof every_cliff_ends_a_band(self)
  cliffs
}

// Returns the cliff between this band and the one before it, if there is one.
fn Tariff.cliff_before(self, band: Size) -> Cliff<Int>? {
  proved require 1 <= band < @ladder.bands.size
  claim (result is none) == (@change_after(end_of(@ladder.bands[band - 1])) is none)
  claim if result is some(cliff) {
    cliff.quantity == end_of(@ladder.bands[band - 1])
      and @is_cliff(cliff.kind, cliff.quantity, cliff.before, cliff.after)
  }

  quantity = @ladder.bands[band - 1].last()
  proof how_a_boundary_changes(self, band)

  before = Int(@deal_for(band - 1, quantity).price)
  after = Int(@deal_for(band, quantity + 1).price)
  if after < before { return Cliff { kind: :fall, quantity, before, after } }
  if after > @explained_price(band) { Cliff { kind: :jump, quantity, before, after } } else { none }
}

// Returns the price after the boundary before this band, if one more unit only added its rate. It's
// rounded as a total is, so that what the rounding or the cash step adds isn't taken for a jump.
//
// It leaves best price aside, since an order that's moved costs the same with one more unit.
fn Tariff.explained_price(self, band: Size) -> i128 {
  proved require 1 <= band < @ladder.bands.size
  claim result == @ladder.own_price_of_ticks(@terms, @ticks_at_rate(band))

  ticks = @ladder.ticks_for(band - 1, @ladder.bands[band - 1].last())
  at_rate = apply_limits(@terms, ticks, @ladder.rounding.scale) + @ladder.bands[band].rate.units
  own_price_of_subtotal(@terms, @ladder.rounding.round(at_rate))
}

// The exact amount at the boundary before this band, within the overall limits, plus its rate.
spec fn Tariff.ticks_at_rate(self, band: Int) -> Int {
  require 1 <= band < @ladder.bands.size

  limited(@terms, @ladder.exact(end_of(@ladder.bands[band - 1])), @ladder.rounding.scale)
    + @ladder.bands[band].rate.units
}

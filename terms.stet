// The terms that a user puts on the whole order.
part of tiers

// A quantity's own price is the bands' rounded total, raised to `minimum` or lowered to `cap`. With
// a `cash_step`, it's then rounded to the nearest multiple of that within those limits, and halfway
// goes up. A `cap` can't be below the step, unless it's 0, which makes every order free.
//
// With `best_price`, a quantity is charged as whichever one at or above it has the lowest own
// price, or as the smallest of those that tie.
pub data Terms<Money: Addable> {
  minimum: Money = 0,
  cap: Money? = none,
  best_price: Bool = false,
  cash_step: Money? = none,
}

// Why terms were refused.
pub type TermsError =
  | negative_overall_minimum
  | negative_overall_cap
  | overall_minimum_above_cap
  | cash_step_not_positive
  | cash_step_misses_limits
  | cash_total_too_large
  | overall_cap_below_cash_step

TermsError is Shown {
  fn text(self) -> Text {
    match self {
      :negative_overall_minimum => "the overall minimum can't be negative"
      :negative_overall_cap => "the overall cap can't be negative"
      :overall_minimum_above_cap => "the overall minimum can't be above the overall cap"
      :cash_step_not_positive => "the cash step can't be zero or negative"
      :cash_step_misses_limits => "no multiple of the cash step is within the overall limits"
      :cash_total_too_large => "the cash step makes a boundary's total too large for the money type"
      :overall_cap_below_cash_step => "the overall cap is below the cash step"
    }
  }
}

fn terms_in_coins<Money: Decimal>(terms: Terms<Money>) -> Terms<Int> {
  Terms {
    minimum: terms.minimum.units,
    cap: terms.cap.map(cap => cap.units),
    best_price: terms.best_price,
    cash_step: terms.cash_step.map(step => step.units),
  }
}

// Returns the first thing that's wrong with some terms on these bands, if anything is.
fn Ladder.fault_in_terms(self, terms: Terms<Int>) -> TermsError? {
  claim (result is none) == @can_take(terms)
  claim if result is some(error) { @is_wrong_with_terms(error, terms) }

  if terms.minimum < 0 { return :negative_overall_minimum }
  if terms.cap is some(cap) {
    if cap < 0 { return :negative_overall_cap }
    if terms.minimum > cap { return :overall_minimum_above_cap }
  }

  // Money holds the bands' totals at every boundary, so only a step can make a price too large.
  step = try terms.cash_step
  if step <= 0 { return :cash_step_not_positive }
  if terms.cap is some(cap) {
    if cap / step * step < terms.minimum { return :cash_step_misses_limits }

    // The only multiple within such a cap is 0, so every order would be free.
    if 0 < cap < step { return :overall_cap_below_cash_step }
  }

  // A cliff needs the own prices on both sides of its boundary, and the step may have rounded one
  // up to more than money can hold. If it has, it's done so to the largest.
  largest = try @most_ticks_at_a_boundary()
  price = own_price_of_subtotal(terms, @rounding.round(largest))
  proof largest_boundary_decides(self, terms, largest)
  if price > Int.max_value() { :cash_total_too_large } else { none }
}

// Returns the largest exact total on either side of any boundary. One band has no boundaries.
fn Ladder.most_ticks_at_a_boundary(self) -> Ticks? {
  claim (result is none) == (@bands.size == 1)
  claim if result is some(largest) { @is_most_at_a_boundary(largest) }

  if @bands.size == 1 { return none }
  var largest: Ticks = 0
  for at in 1..@bands.size {
    invariant every done in 1..at { @dearer_side(done) <= largest }
    invariant (at == 1 and largest == 0) or any done in 1..at { @dearer_side(done) == largest }

    boundary = @bands[at - 1].last()
    dearer = max(@ticks_for(at - 1, boundary), @ticks_for(at, boundary + 1))
    largest = max(largest, dearer)
  }

  largest
}

spec fn Ladder.is_most_at_a_boundary(self, ticks: Int) -> Bool {
  (every at in 1..@bands.size { @dearer_side(at) <= ticks })
    and any at in 1..@bands.size { @dearer_side(at) == ticks }
}

// The larger of the exact totals on either side of the boundary before this band.
spec fn Ladder.dearer_side(self, at: Int) -> Int {
  max(@exact(start_of(@bands, at) - 1), @exact(start_of(@bands, at)))
}

// Raises an amount to the overall minimum, or lowers it to the cap. `scale` of the amount's units
// make a coin.
fn apply_limits(terms: Terms<Int>, amount: i128, scale: Scale = 1) -> i128 {
  proved require are_sound_terms(terms)
  claim result == limited(terms, amount, scale)

  raised = max(amount, i128(terms.minimum) * scale)
  if terms.cap is some(cap) { min(raised, i128(cap) * scale) } else { raised }
}

// Turns the bands' rounded total into an own price.
fn own_price_of_subtotal(terms: Terms<Int>, subtotal: Ticks) -> i128 {
  proved require are_sound_terms(terms)
  claim result == in_cash(terms, limited(terms, subtotal, 1))

  amount = apply_limits(terms, subtotal)
  step = terms.cash_step else return amount
  nearest = (amount + step / 2) / step * step

  // A limit that isn't a multiple of the step still holds.
  if nearest < terms.minimum { return nearest + step }
  if terms.cap is some(cap) and nearest > cap { nearest - step } else { nearest }
}

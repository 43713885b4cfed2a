// What a schedule means, in the terms that the claims use. None of this is compiled, and it calls
// none of the code that it judges.
//
// A definition that takes `coins` counts the coins in each amount with it. So it can judge an
// answer that's in the user's money, or one that's still in coins.
part of tiers

spec fn end_of(band: Band<Int>) -> Int { band.up_to else Int.max_value() }

spec fn start_of(bands: [Band<Int>], at: Int) -> Int {
  if 1 <= at <= bands.size { end_of(bands[at - 1]) + 1 } else { 0 }
}

// Whether a quantity is in the band at this index.
spec fn holds(bands: [Band<Int>], at: Int, quantity: Int) -> Bool {
  0 <= at < bands.size and start_of(bands, at) <= quantity <= end_of(bands[at])
}

// Whether a quantity is from 0 to the end of the last band.
spec fn covers(bands: [Band<Int>], quantity: Int) -> Bool {
  bands.size >= 1 and 0 <= quantity <= end_of(bands[bands.size - 1])
}

spec fn has_quantities(bands: [Band<Int>], at: Int) -> Bool {
  holds(bands, at, start_of(bands, at))
}

// Whether a band leaves out `up_to`, though another comes after it.
spec fn lacks_end(bands: [Band<Int>], at: Int) -> Bool {
  0 <= at < bands.size - 1 and bands[at].up_to is none
}

spec fn has_sound_prices(band: Band<Int>) -> Bool {
  band.rate >= 0 and band.flat >= 0 and 0 <= band.minimum <= (band.cap else band.minimum)
}

spec fn are_sound(bands: [Band<Int>]) -> Bool {
  bands.size >= 1
    and every at in 0..bands.size { has_quantities(bands, at) and has_sound_prices(bands[at]) }
}

// A band's exact charge for some units. Like every exact amount it's in ticks, and `scale` ticks
// make a coin. A tick is what a rate of 0.000000001 charges for one unit.
spec fn charge_of(band: Band<Int>, units: Int, scale: Int) -> Int {
  plain = band.flat * scale + band.rate.units * units
  if band.cap is some(cap) and plain > cap * scale { return cap * scale }
  if plain < band.minimum * scale { band.minimum * scale } else { plain }
}

// The exact total for a quantity that's in the band at this index.
spec fn exact_in_band(bands: [Band<Int>], scale: Int, at: Int, quantity: Int) -> Int {
  require 0 <= at < bands.size
  decreases at

  if at == 0 or bands[at].basis is :whole_quantity { return charge_of(bands[at], quantity, scale) }
  boundary = end_of(bands[at - 1])
  exact_in_band(bands, scale, at - 1, boundary) + charge_of(bands[at], quantity - boundary, scale)
}

// The same total, rounded to coins.
spec fn subtotal_in_band(bands: [Band<Int>], rounding: Rounding, at: Int, quantity: Int) -> Int {
  require 0 <= at < bands.size

  rounding.rounded(exact_in_band(bands, rounding.scale, at, quantity))
}

// Whether money can hold the totals on both sides of the boundary before this band.
spec fn boundary_fits(bands: [Band<Int>], rounding: Rounding, at: Int) -> Bool {
  require 1 <= at < bands.size

  subtotal_in_band(bands, rounding, at - 1, end_of(bands[at - 1])) <= Int.max_value()
    and subtotal_in_band(bands, rounding, at, start_of(bands, at)) <= Int.max_value()
}

// The user's bands, with their money counted in coins.
spec fn bands_as_coins<Money: Decimal>(bands: [Band<Money>]) -> [Band<Int>] {
  bands.map(band => Band<Int> {
    basis: band.basis,
    up_to: band.up_to,
    rate: band.rate,
    flat: band.flat.units,
    minimum: band.minimum.units,
    cap: band.cap?.units,
  })
}

// Whether there has to be a schedule with these bands, for money with this many places. The limits
// are written out as README.md gives them, so that a change to the code's own can't move them.
spec fn is_schedule(bands: [Band<Int>], places: Int, per: Int, mode: Round) -> Bool {
  if not (0 <= places <= 9 and 1 <= per <= 1 << 32) { return false }
  rounding = Rounding { scale: per * 10.power(9 - places), mode }
  are_sound(bands) and every at in 1..bands.size { boundary_fits(bands, rounding, at) }
}

// Whether an error names something that's really wrong with what `new` was given.
spec fn is_wrong_with_schedule(
  error: ScheduleError,
  bands: [Band<Int>],
  places: Int,
  per: Int,
  mode: Round,
) -> Bool {
  if error is :too_many_places { return places > 9 }
  if error is :per_out_of_range { return not (1 <= per <= 1 << 32) }
  0 <= places <= 9
    and 1 <= per <= 1 << 32
    and is_wrong_with_bands(error, bands, Rounding { scale: per * 10.power(9 - places), mode })
}

// The same for the bands alone. An error that has an index blames the first band with a mistake, so
// never one that only looks wrong because of an earlier band. Totals mean nothing until the bands
// are sound, so they're judged last.
spec fn is_wrong_with_bands(error: ScheduleError, bands: [Band<Int>], rounding: Rounding) -> Bool {
  match error {
    :no_bands => bands.size == 0
    :empty_band(at) => is_well_preceded(bands, at) and not has_quantities(bands, at)
    :missing_end(at) => is_well_preceded(bands, at) and lacks_end(bands, at)
    :negative_price(at) => is_well_preceded(bands, at)
      and bands.get(at) is some(band)
      and (band.rate < 0 or band.flat < 0 or band.minimum < 0 or (band.cap else 0) < 0)
    :minimum_above_cap(at) => is_well_preceded(bands, at)
      and bands.get(at) is some(band)
      and band.cap is some(cap)
      and band.minimum > cap
    :total_too_large(at) => are_sound(bands)
      and at < bands.size
      and not band_fits(bands, rounding, at)
      and every earlier in 0..at { band_fits(bands, rounding, earlier) }
    :per_out_of_range | :too_many_places => false
  }
}

// Whether there's a band at this index, and each one before it is sound and says where it ends.
spec fn is_well_preceded(bands: [Band<Int>], at: Int) -> Bool {
  0 <= at < bands.size and every earlier in 0..at {
    has_quantities(bands, earlier)
      and has_sound_prices(bands[earlier])
      and not lacks_end(bands, earlier)
  }
}

// Whether money can hold a band's totals where it meets another band. The far end of the last band
// doesn't count, since it's often too large in a good schedule.
spec fn band_fits(bands: [Band<Int>], rounding: Rounding, at: Int) -> Bool {
  require 0 <= at < bands.size

  (at == 0 or subtotal_in_band(bands, rounding, at, start_of(bands, at)) <= Int.max_value())
    and (at == bands.size - 1
      or subtotal_in_band(bands, rounding, at, end_of(bands[at])) <= Int.max_value())
}

// The first band that doesn't end before a quantity, or else the last one.
spec fn Ladder.band_at(self, quantity: Int) -> Int {
  claim 0 <= result < @bands.size
  claim if covers(@bands, quantity) { holds(@bands, result, quantity) }

  @bands.find_where(band => quantity <= end_of(band)) else (@bands.size - 1)
}

// The exact total for a quantity.
spec fn Ladder.exact(self, quantity: Int) -> Int {
  exact_in_band(@bands, @rounding.scale, @band_at(quantity), quantity)
}

// The bands' total for a quantity: its exact total, rounded once.
spec fn Ladder.subtotal(self, quantity: Int) -> Int { @rounding.rounded(@exact(quantity)) }

spec fn are_sound_terms(terms: Terms<Int>) -> Bool {
  has_sound_limits(terms)
    and (terms.cash_step else 1) > 0
    and not step_misses_limits(terms)
    and not cap_is_below_step(terms)
}

spec fn has_sound_limits(terms: Terms<Int>) -> Bool {
  0 <= terms.minimum <= (terms.cap else terms.minimum)
}

// Whether the first multiple of the cash step that meets the overall minimum is above the cap.
spec fn step_misses_limits(terms: Terms<Int>) -> Bool {
  terms.cash_step is some(step)
    and step > 0
    and terms.cap is some(cap)
    and multiple_above(terms.minimum, step) > cap
}

// Whether the overall cap is above zero but below the cash step.
spec fn cap_is_below_step(terms: Terms<Int>) -> Bool {
  terms.cap is some(cap) and terms.cash_step is some(step) and 0 < cap < step
}

// The multiples of a step on either side of an amount that isn't negative. Each may equal it.
spec fn multiple_below(amount: Int, step: Int) -> Int {
  require step > 0

  amount - amount % step
}

spec fn multiple_above(amount: Int, step: Int) -> Int {
  require step > 0

  if amount % step == 0 { amount } else { multiple_below(amount, step) + step }
}

// The user's terms, with their money counted in coins.
spec fn terms_as_coins<Money: Decimal>(terms: Terms<Money>) -> Terms<Int> {
  Terms {
    minimum: terms.minimum.units,
    cap: terms.cap?.units,
    best_price: terms.best_price,
    cash_step: terms.cash_step?.units,
  }
}

// An amount, raised to the overall minimum or lowered to the cap. `scale` of its units make a coin.
spec fn limited(terms: Terms<Int>, amount: Int, scale: Int) -> Int {
  if terms.cap is some(cap) and amount > cap * scale { return cap * scale }
  if amount < terms.minimum * scale { terms.minimum * scale } else { amount }
}

// An amount of coins, rounded to the nearest multiple of any cash step that's within the overall
// minimum and cap. Halfway goes up.
spec fn in_cash(terms: Terms<Int>, amount: Int) -> Int {
  opaque

  claim if are_sound_terms(terms) and amount >= 0 and terms.cash_step is not none {
    result >= terms.minimum and result <= (terms.cap else result)
  }

  claim if terms.cash_step is none { result == amount }

  step = terms.cash_step else return amount
  if step <= 0 { return amount }
  below = multiple_below(amount, step)
  above = multiple_above(amount, step)
  nearest = if above - amount <= amount - below { above } else { below }
  if terms.cap is some(cap) and nearest > cap { return multiple_below(cap, step) }
  if nearest < terms.minimum { multiple_above(terms.minimum, step) } else { nearest }
}

// A quantity's own price: the bands' total, within the overall minimum and cap, and then in cash.
spec fn Ladder.own_price(self, terms: Terms<Int>, quantity: Int) -> Int {
  opaque

  in_cash(terms, limited(terms, @subtotal(quantity), 1))
}

// The own price that an exact total comes to.
spec fn Ladder.own_price_of_ticks(self, terms: Terms<Int>, exact: Int) -> Int {
  in_cash(terms, limited(terms, @rounding.rounded(exact), 1))
}

// Whether terms are sound, and money can hold the own prices on both sides of each boundary.
spec fn Ladder.can_take(self, terms: Terms<Int>) -> Bool {
  are_sound_terms(terms) and every at in 1..@bands.size { @prices_fit(terms, at) }
}

// The same for the boundary before this band.
spec fn Ladder.prices_fit(self, terms: Terms<Int>, at: Int) -> Bool {
  @own_price(terms, start_of(@bands, at) - 1) <= Int.max_value()
    and @own_price(terms, start_of(@bands, at)) <= Int.max_value()
}

// Whether an error names the first thing that's wrong with some terms on these bands.
spec fn Ladder.is_wrong_with_terms(self, error: TermsError, terms: Terms<Int>) -> Bool {
  match error {
    :negative_overall_minimum => terms.minimum < 0
    :negative_overall_cap => terms.cap is some(cap) and cap < 0 <= terms.minimum
    :overall_minimum_above_cap => terms.cap is some(cap) and 0 <= cap < terms.minimum
    :cash_step_not_positive => has_sound_limits(terms) and (terms.cash_step else 1) <= 0
    :cash_step_misses_limits => has_sound_limits(terms) and step_misses_limits(terms)
    :overall_cap_below_cash_step =>
      has_sound_limits(terms) and not step_misses_limits(terms) and cap_is_below_step(terms)
    :cash_total_too_large =>
      are_sound_terms(terms) and terms.cash_step is not none and not @can_take(terms)
  }
}

spec fn Ladder.end(self) -> Int { end_of(@bands[@bands.size - 1]) }

// The quantity at or above this one that has the lowest own price, or the smallest of those that
// tie. This tries every quantity, and not just those that start a band.
spec fn Ladder.cheapest_from(self, terms: Terms<Int>, quantity: Int) -> Int {
  opaque

  claim quantity <= result <= max(quantity, @end())
  decreases max(@end() - quantity, 0)

  if quantity >= @end() { return quantity }
  later = @cheapest_from(terms, quantity + 1)
  if @own_price(terms, later) < @own_price(terms, quantity) { later } else { quantity }
}

spec fn Tariff.charged_as(self, quantity: Int) -> Int {
  if @terms.best_price { @ladder.cheapest_from(@terms, quantity) } else { quantity }
}

// What a quantity costs: the own price of the quantity that it's charged as.
spec fn Tariff.billed(self, quantity: Int) -> Int {
  @ladder.own_price(@terms, @charged_as(quantity))
}

// The exact amount after the terms, which a jump is counted from.
spec fn Tariff.exact(self, quantity: Int) -> Int {
  limited(@terms, @ladder.exact(@charged_as(quantity)), @ladder.rounding.scale)
}

// Whether a quantity has a band, and a total that money can hold.
spec fn Tariff.can_bill(self, quantity: Int) -> Bool {
  covers(@ladder.bands, quantity) and @billed(quantity) <= Int.max_value()
}

// Whether an error gives a true reason to refuse a quantity. One that no Int can hold is too large.
spec fn Tariff.is_wrong_with_quantity(self, error: QuantityError, quantity: Int) -> Bool {
  if error is not :too_large { return @ladder.is_outside(error, quantity) }
  quantity > Int.max_value()
    or (covers(@ladder.bands, quantity) and @billed(quantity) > Int.max_value())
}

// Whether a quantity has a total, and lines whose sum money can hold.
spec fn Tariff.can_quote(self, quantity: Int) -> Bool {
  @can_bill(quantity) and @ladder.subtotal(@charged_as(quantity)) <= Int.max_value()
}

// Whether an error gives a true reason to refuse a quote.
spec fn Tariff.is_wrong_with_quote(self, error: QuantityError, quantity: Int) -> Bool {
  if error is not :too_large { return @ladder.is_outside(error, quantity) }
  covers(@ladder.bands, quantity)
    and max(@billed(quantity), @ladder.subtotal(@charged_as(quantity))) > Int.max_value()
}

// Whether an error says truly why a quantity has no band.
spec fn Ladder.is_outside(self, error: QuantityError, quantity: Int) -> Bool {
  match error {
    :negative => quantity < 0
    :beyond_last_band(last) => last == @end() and quantity > last
    :too_large => false
  }
}

// Whether a band's charge is part of a quantity's total. The quantity has to reach that band, and
// no later one that replaces it.
spec fn is_charged(bands: [Band<Int>], at: Int, quantity: Int) -> Bool {
  0 <= at < bands.size and start_of(bands, at) <= quantity and every later in at + 1..bands.size {
    bands[later].basis is :graduated or quantity < start_of(bands, later)
  }
}

// How many of a quantity's units a band charges for. A graduated band takes those that are within
// it, and a whole-quantity band takes the earlier ones too.
spec fn units_in(bands: [Band<Int>], at: Int, quantity: Int) -> Int {
  if not (0 <= at < bands.size) { return 0 }
  through = min(quantity, end_of(bands[at]))
  if at == 0 or bands[at].basis is :whole_quantity {
    through
  } else {
    through - end_of(bands[at - 1])
  }
}

// Whether a line is less than a coin from its band's exact charge, and within the band's limits.
spec fn Ladder.is_fair(self, band: Int, units: Int, amount: Int) -> Bool {
  if not (0 <= band < @bands.size) { return false }
  scale = @rounding.scale
  -scale < amount * scale - charge_of(@bands[band], units, scale) < scale
    and @bands[band].minimum <= amount <= (@bands[band].cap else amount)
}

// Whether a line says truly which limit changed its charge, if either did. One that names a limit
// charges exactly that, with no rounding.
spec fn Ladder.is_labeled(self, band: Int, units: Int, amount: Int, limit: Limit?) -> Bool {
  if not (0 <= band < @bands.size) { return false }
  prices = @bands[band]
  scale = @rounding.scale
  plain = prices.flat * scale + prices.rate.units * units
  if plain < prices.minimum * scale { return limit is :minimum and amount == prices.minimum }
  if prices.cap is some(cap) and plain > cap * scale { return limit is :cap and amount == cap }
  limit is none
}

// The overall limit that changes this total of the bands, if either does.
spec fn overall_limit(terms: Terms<Int>, subtotal: Int) -> Limit? {
  if subtotal < terms.minimum { return :minimum }
  if terms.cap is some(cap) and subtotal > cap { :cap } else { none }
}

// Whether a quote has a quantity's total, and rows that explain it and add up to it.
spec fn Tariff.is_quote_for<Money: Addable>(
  self,
  quantity: Int,
  quote: Quote<Money>,
  coins: fn(Money) -> Int,
) -> Bool {
  charged = @charged_as(quantity)
  subtotal = @ladder.subtotal(charged)
  total = coins(quote.total)
  adjustment = if quote.adjustment is some(row) { coins(row.amount) } else { 0 }
  cash_rounding = coins(quote.cash_rounding)

  quote.charged_as == charged
    and total == @billed(quantity)
    and @ladder.are_lines_for(charged, quote.lines, coins)
    and quote.adjustment?.limit == overall_limit(@terms, subtotal)
    and cash_rounding == total - limited(@terms, subtotal, 1)
    and quote.lines.sum(line => coins(line.amount)) + adjustment + cash_rounding == total
}

// Whether some lines itemize the bands' total for a quantity.
spec fn Ladder.are_lines_for<Money: Addable>(
  self,
  quantity: Int,
  lines: [Line<Money>],
  coins: fn(Money) -> Int,
) -> Bool {
  add_up = lines.sum(line => coins(line.amount)) == @subtotal(quantity)
    and lines.sum(line => line.units) == quantity

  are_fair = every line in lines { @is_fair(line.band, line.units, coins(line.amount)) }
  are_labeled = every line in lines {
    @is_labeled(line.band, line.units, coins(line.amount), line.limit)
  }

  // No band is left out.
  are_complete = every band: Int {
    if is_charged(@bands, band, quantity) {
      any line in lines { line.band == band }
    }
  }

  // They're in order, and none is there twice.
  are_in_order = every at, line in lines { line.band == lines[0].band + at }

  // No other band has a line, and each line has its own band's units.
  are_real = every line in lines {
    is_charged(@bands, line.band, quantity) and line.units == units_in(@bands, line.band, quantity)
  }

  // So the first line counts from 0, which is spelled out to spare a caller's proof a long search.
  start_at_zero =
    lines.size > 0 and (lines[0].band == 0 or @bands.get(lines[0].band)?.basis == :whole_quantity)

  add_up
    and are_fair
    and are_labeled
    and are_complete
    and are_in_order
    and are_real
    and start_at_zero
}

// Whether an answer is within the budget, and no larger quantity is.
spec fn Tariff.is_best_for(self, budget: Int, answer: Affordable) -> Bool {
  largest = match answer {
    :nothing => -1
    :largest(quantity) => quantity
    :unlimited => Int.max_value()
  }

  has_no_end = @ladder.bands[@ladder.bands.size - 1].up_to is none
  (answer is :nothing or (covers(@ladder.bands, largest) and @billed(largest) <= budget))
    and (answer is :unlimited) == (has_no_end and largest == Int.max_value())
    and every quantity: Int {
      if covers(@ladder.bands, quantity) and quantity > largest { @billed(quantity) > budget }
    }
}

// Whether one more unit makes the total jump or fall. This asks it of any quantity, and not just of
// a boundary.
spec fn Tariff.change_after(self, quantity: Int) -> CliffKind? {
  if not (covers(@ladder.bands, quantity) and covers(@ladder.bands, quantity + 1)) { return none }
  if @billed(quantity + 1) < @billed(quantity) { return :fall }
  rate = @ladder.bands[@ladder.band_at(quantity + 1)].rate.units
  explained = in_cash(@terms, @ladder.rounding.rounded(@exact(quantity) + rate))
  if @billed(quantity + 1) > explained { :jump } else { none }
}

// Whether this is the other tariff, without any cash step.
spec fn Tariff.is_stepless(self, other: Tariff) -> Bool {
  @ladder == other.ladder and @terms == Terms<Int> { ..other.terms, cash_step: none }
}

spec fn Tariff.is_cliff(self, kind: CliffKind, quantity: Int, before: Int, after: Int) -> Bool {
  @change_after(quantity) == kind and before == @billed(quantity) and after == @billed(quantity + 1)
}

// Whether a list has every cliff and nothing else, from the lowest up.
spec fn Tariff.are_the_cliffs<Money>(
  self,
  cliffs: [Cliff<Money>],
  coins: fn(Money) -> Int,
) -> Bool {
  are_real = every cliff in cliffs {
    @is_cliff(cliff.kind, cliff.quantity, coins(cliff.before), coins(cliff.after))
  }

  are_complete = every quantity: Int {
    if @change_after(quantity) is not none {
      any cliff in cliffs { cliff.quantity == quantity }
    }
  }

  are_in_order = every at in 1..cliffs.size { cliffs[at - 1].quantity < cliffs[at].quantity }
  are_real and are_complete and are_in_order
}

// Whether best price would move a quantity, if it were on.
spec fn Ladder.would_move(self, terms: Terms<Int>, quantity: Int) -> Bool {
  covers(@bands, quantity) and @cheapest_from(terms, quantity) != quantity
}

// Whether the quantities that best price would move to `charged_as` are all those from `first` up
// to it and no others, and `total` is its own price.
spec fn Ladder.is_break_point(
  self,
  terms: Terms<Int>,
  first: Int,
  charged_as: Int,
  total: Int,
) -> Bool {
  0 <= first < charged_as <= @end()
    and total == @own_price(terms, charged_as)
    and every quantity in 0..charged_as {
      (@cheapest_from(terms, quantity) == charged_as) == (quantity >= first)
    }
}

// Whether a list has every break point and nothing else, from the lowest up.
spec fn Ladder.are_the_break_points<Money>(
  self,
  terms: Terms<Int>,
  points: [BreakPoint<Money>],
  coins: fn(Money) -> Int,
) -> Bool {
  are_real = every point in points {
    @is_break_point(terms, point.first, point.charged_as, coins(point.total))
  }

  are_complete = every quantity: Int {
    if @would_move(terms, quantity) {
      any point in points { point.first <= quantity < point.charged_as }
    }
  }

  are_in_order = every at in 1..points.size { points[at - 1].charged_as < points[at].first }
  are_real and are_complete and are_in_order
}

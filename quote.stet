// A total, itemized by band.
part of tiers

// `charged_as` is the quantity that was asked about, unless best price moved the order.
//
// The lines are that quantity's, in band order. They end with its band, and start with the last
// whole-quantity band that was reached, or else with the first band.
//
// `cash_rounding` is what the cash step added, or took off if it's negative. The lines, the
// adjustment and the cash rounding add up to the total.
pub data Quote<Money: Addable> {
  charged_as: Int,
  lines: List<Line<Money>>,
  adjustment: Adjustment<Money>? = none,
  cash_rounding: Money = 0,
  total: Money,
}

// What one band charges. `band` is its index, and `units` is how many its rate was applied to.
pub data Line<Money> { band: Size, units: Int, amount: Money, limit: Limit? = none }

// What the overall minimum added to the bands' rounded total, or what the overall cap took off it,
// which is negative.
pub data Adjustment<Money> { limit: Limit, amount: Money }

// Says that an amount was raised to its minimum, or lowered to its cap.
pub type Limit = minimum | cap

fn Tariff.quote(self, quantity: Int) -> Quote<Int> fails QuantityError {
  claim succeeds == @can_quote(quantity)
  claim if fails error { @is_wrong_with_quote(error, quantity) }
  claim if succeeds { @is_quote_for(quantity, result, coins => coins) }

  Deal { quantity: charged_as, price } = @deal_for(@ladder.band_of(quantity), quantity)
  total = Coins.of(price) else fail :too_large
  last = @ladder.band_of(charged_as)
  exact = @ladder.ticks_for(last, charged_as)

  // An overall cap or a cash step can give a total even where the lines are too large to show.
  subtotal = Coins.of(@ladder.rounding.round(exact)) else fail :too_large

  // Every running total gets the same bias. If each were rounded half to even for itself, a line of
  // exactly 1 coin between 0.5 and 1.5 would be billed as 2, which could pass its band's cap.
  bias = @ladder.rounding.bias(exact)
  lines = @ladder.lines(last, charged_as, bias)
  prove every band: Int {
    if is_charged(@ladder.bands, band, charged_as) { lines[band - lines[0].band].band == band }
  }

  adjusted = Coins(apply_limits(@terms, subtotal))
  adjustment = adjustment_from(subtotal, adjusted)
  Quote { charged_as, lines, adjustment, cash_rounding: total - adjusted, total }
}

fn adjustment_from(subtotal: Coins, adjusted: Coins) -> Adjustment<Int>? {
  amount = adjusted - subtotal
  if amount == 0 { return none }
  Adjustment { limit: if amount > 0 { :minimum } else { :cap }, amount }
}

// Works back from a quantity's band, to the first band that's part of its total.
fn Ladder.lines(self, last: Size, quantity: Int, bias: Int) -> List<Line<Int>> {
  proved require holds(@bands, last, quantity) and 0 <= bias < @rounding.scale
  proved require @running_total(last, quantity, bias) <= Int.max_value()
  claim result.sum(line => line.amount) == @running_total(last, quantity, bias)
  claim result.sum(line => line.units) == quantity
  claim every line in result { @is_fair(line.band, line.units, line.amount) }
  claim every line in result { @is_labeled(line.band, line.units, line.amount, line.limit) }
  claim every line in result { line.units == units_in(@bands, line.band, quantity) }

  // The lines are for a run of bands that ends with the last, and those are the ones that charge.
  claim 1 <= result.size <= last + 1
  claim every at, line in result { line.band == last + 1 - result.size + at }
  claim every band: Int {
    is_charged(@bands, band, quantity) == (last - result.size < band <= last)
  }

  spec total = @running_total(last, quantity, bias)
  var lines = List<Line<Int>>(), band = last, through = quantity
  loop {
    invariant lines.sum(line => line.amount) + @running_total(band, through, bias) == total
    invariant lines.sum(line => line.units) + through == quantity
    invariant every line in lines { @is_fair(line.band, line.units, line.amount) }
    invariant every line in lines { @is_labeled(line.band, line.units, line.amount, line.limit) }
    invariant every line in lines { line.units == units_in(@bands, line.band, quantity) }
    invariant band == last - lines.size and through == min(quantity, end_of(@bands[band]))
    invariant every at, line in lines { line.band == last - at }
    invariant every later in band + 1..=last { @bands[later].basis is :graduated }
    decreases band

    lines.push(@line(band, through, bias))
    if band == 0 or @bands[band].basis is :whole_quantity { return lines.reversed() }
    band -= 1
    through = @bands[band].last()
  }
}

// A line is the step from one rounded running total to the next. So the lines add up, and what one
// loses to rounding is passed on to the next.
fn Ladder.line(self, band: Size, through: Int, bias: Int) -> Line<Int> {
  proved require holds(@bands, band, through) and 0 <= bias < @rounding.scale
  proved require @running_total(band, through, bias) <= Int.max_value()
  claim result.band == band and result.units == units_in(@bands, band, through)
  claim result.amount >= 0 and @is_fair(band, result.units, result.amount)
  claim @is_labeled(band, result.units, result.amount, result.limit)
  claim result.amount
    == @running_total(band, through, bias) - (@carried[band] + bias) / @rounding.scale

  units = through - units_before(@bands, band)
  before = (@carried[band] + bias) / @rounding.scale
  after = (@ticks_for(band, through) + bias) / @rounding.scale
  limit = limit_on(@bands[band], units, @rounding.scale)
  Line { band, units, amount: Int(after - before), limit }
}

spec fn Ladder.running_total(self, band: Int, through: Int, bias: Int) -> Int {
  require 0 <= band < @bands.size

  (exact_in_band(@bands, @rounding.scale, band, through) + bias) / @rounding.scale
}

fn limit_on(band: Band<Int>, units: Int, scale: Scale) -> Limit? {
  proved require has_sound_prices(band) and units >= 0

  unlimited = metered(band, units, scale)
  limited = charge(band, units, scale)
  if limited > unlimited { :minimum } else if limited < unlimited { :cap } else { none }
}

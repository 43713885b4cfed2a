// A plain model of the package, which keeps exact amounts in integers of any size and finds cliffs,
// best prices and break points by trying every quantity. Only `Model.schedule` calls the package.
import big { Integer }
import tiers { Adjustment, Band, BreakPoint, Cliff, Limit, Schedule, Terms, TermsError }

pub data Model<Money: Decimal> {
  bands: List<Band<Money>>,
  per: Int,
  rounding: Round,
  terms: Terms<Money> = Terms {},
}

pub fn Model.schedule(self) -> Schedule<Money> {
  plain = Schedule<Money>.new(@bands, @per, @rounding)
  if @terms == Terms<Money> {} { plain } else { plain.with_terms(@terms) }
}

// Exact amounts are in billionths of the money's smallest unit, times `per`.
pub fn Model.exact(self, amount: Money) -> Integer {
  Integer.from_int(amount.units).mul_int(1_000_000_000).mul_int(@per)
}

pub fn Model.coin(self) -> Integer { @exact(Money.units(1)) }

fn Model.at_rate(self, band: Band<Money>, units: Int) -> Integer {
  Integer.from_int(band.rate.units).mul_int(10.pow(Money.places)).mul_int(units)
}

// Returns none if the amount is too large for the money.
pub fn Model.round(self, exact: Integer) -> Money? {
  coins = exact.div_rounded(@coin(), @rounding) else panic("a coin isn't 0")
  Money.units(try coins.to_int())
}

// Returns a band's exact charge, and the limit that changed it.
fn Model.charge(self, band: Band<Money>, units: Int) -> (Integer, Limit?) {
  plain = @at_rate(band, units).add(@exact(band.flat))
  if plain.compare(@exact(band.minimum)) < 0 { return (@exact(band.minimum), :minimum) }
  if band.cap is some(cap) and plain.compare(@exact(cap)) > 0 { return (@exact(cap), :cap) }
  (plain, none)
}

pub data Charge { band: Size, units: Int, exact: Integer, limit: Limit? }

pub fn Model.charges(self, quantity: Int) -> List<Charge> {
  var charges = List<Charge>()
  for at, band in @bands {
    if band.basis is :whole_quantity { charges.clear() }
    through = min(quantity, band.up_to else quantity)
    units = through - charges.sum(charge => charge.units)
    (exact, limit) = @charge(band, units)
    charges.push(Charge { band: at, units, exact, limit })
    if through == quantity { break }
  }

  charges
}

fn Model.exact_total(self, quantity: Int) -> Integer {
  var total = Integer.from_int(0)
  for charge in @charges(quantity) { total = total.add(charge.exact) }
  total
}

pub fn Model.bands_total(self, quantity: Int) -> Money? { @round(@exact_total(quantity)) }

pub fn Model.own_price(self, quantity: Int) -> Money? { @price(@exact_total(quantity)) }

// Rounds an exact amount, and applies the overall limits and then any cash step.
fn Model.price(self, exact: Integer) -> Money? {
  rounded = exact.div_rounded(@coin(), @rounding) else panic("a coin isn't 0")
  limited = @limited(rounded.mul(@coin()))
  step = @terms.cash_step else return @round(limited)

  // The nearest multiple, or if that's outside the limits, the one on the amount's other side.
  modes: List<Round> = [:half_up, :down, :up]
  for mode in modes {
    steps = limited.div_rounded(@exact(step), mode) else panic("a step isn't 0")
    multiple = steps.mul(@exact(step))
    if @limited(multiple).compare(multiple) == 0 { return @round(multiple) }
  }

  panic("some multiple is within the limits")
}

// Returns why the cash step has to be refused, if it does. The bands and the overall limits are
// taken to be sound, and the step to be positive.
pub fn Model.cash_step_refusal(self) -> TermsError? {
  step = try @terms.cash_step
  if @terms.cap is some(cap) {
    lowest_multiple = i128(@terms.minimum.units.ceil_div(step.units)) * step.units
    if lowest_multiple > cap.units { return :cash_step_misses_limits }
    if cap > 0 and cap < step { return :overall_cap_below_cash_step }
  }

  boundaries = @bands[..@bands.size - 1].filter_map(band => band.up_to)
  is_too_large = boundaries.any(end => @own_price(end) is none or @own_price(end + 1) is none)
  if is_too_large { :cash_total_too_large } else { none }
}

// A schedule with no end has too many quantities to try, so there this tries each band's first.
fn Model.larger_orders(self, quantity: Int) -> List<Int> {
  if @bands.last()?.up_to is some(end) {
    return List.filled_by(end - quantity, n => quantity + n + 1)
  }

  @bands.filter_map(band => band.up_to.map(end => end + 1)).filter(first => first > quantity)
}

pub fn Model.cheapest_from(self, quantity: Int) -> Int {
  var cheapest = quantity, lowest = @own_price(quantity)
  for larger in @larger_orders(quantity) {
    price = @own_price(larger) else continue
    if lowest is some(known) and known <= price { continue }
    cheapest = larger
    lowest = price
  }

  cheapest
}

pub fn Model.charged_as(self, quantity: Int) -> Int {
  if @terms.best_price { @cheapest_from(quantity) } else { quantity }
}

pub fn Model.total(self, quantity: Int) -> Money? { @own_price(@charged_as(quantity)) }

pub fn Model.break_points(self, end: Int) -> List<BreakPoint<Money>> {
  var points = List<BreakPoint<Money>>()
  for first in 0..=end {
    charged_as = @cheapest_from(first)
    if charged_as == first or points.any(point => point.charged_as == charged_as) { continue }
    total = @own_price(charged_as) else panic("an order is only moved to a price that fits")
    points.push(BreakPoint { first, charged_as, total })
  }

  points
}

pub fn Model.adjustment(self, bands_total: Money) -> Adjustment<Money>? {
  if bands_total < @terms.minimum {
    return Adjustment { limit: :minimum, amount: @terms.minimum - bands_total }
  }

  cap = try @terms.cap
  if bands_total > cap { Adjustment { limit: :cap, amount: cap - bands_total } } else { none }
}

fn Model.exact_after_terms(self, quantity: Int) -> Integer {
  @limited(@exact_total(@charged_as(quantity)))
}

fn Model.limited(self, exact: Integer) -> Integer {
  if exact.compare(@exact(@terms.minimum)) < 0 { return @exact(@terms.minimum) }
  if @terms.cap is some(cap) and exact.compare(@exact(cap)) > 0 { @exact(cap) } else { exact }
}

pub fn Model.cliff_after(self, quantity: Int) -> Cliff<Money>? {
  before = try @total(quantity)
  after = try @total(quantity + 1)
  if after < before { return Cliff { kind: :fall, quantity, before, after } }

  line = @charges(quantity + 1).last() else panic("every quantity has a line")
  smooth = try @price(@exact_after_terms(quantity).add(@at_rate(@bands[line.band], 1)))
  if after > smooth { Cliff { kind: :jump, quantity, before, after } } else { none }
}

pub fn Model.is_within(self, budget: Money, quantity: Int) -> Bool {
  @total(quantity) is some(total) and total <= budget
}

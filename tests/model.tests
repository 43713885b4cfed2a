// Compares the package with a plain model, which keeps exact amounts in integers of any size and
// finds budgets, cliffs, best prices and break points by trying every quantity.
import big { Integer }
import tiers {
  Adjustment, Affordable, Band, Basis, BreakPoint, Cliff, Limit, Line, Rate, Schedule, Terms,
  TermsError,
}
import ./price_lists { Bitcoin, Dinar, Nano, Usd, Yen }

// The fewest and the most places that money can have, and some that are used in between.
type Currency = yen | usd | dinar | bitcoin | nano

data Model<Money: Decimal> {
  bands: List<Band<Money>>,
  per: Int,
  rounding: Round,
  terms: Terms<Money> = Terms {},
}

fn Model.schedule(self) -> Schedule<Money> {
  plain = Schedule<Money>.new(@bands, @per, @rounding)
  if @terms == Terms<Money> {} { plain } else { plain.with_terms(@terms) }
}

// Exact amounts are in billionths of the money's smallest unit, times `per`.
fn Model.exact(self, amount: Money) -> Integer {
  Integer.from_int(amount.units).mul_int(1_000_000_000).mul_int(@per)
}

fn Model.coin(self) -> Integer { @exact(Money.units(1)) }

fn Model.at_rate(self, band: Band<Money>, units: Int) -> Integer {
  Integer.from_int(band.rate.units).mul_int(10.pow(Money.places)).mul_int(units)
}

// Returns none if the amount is too large for the money.
fn Model.round(self, exact: Integer) -> Money? {
  coins = exact.div_rounded(@coin(), @rounding) else panic("a coin isn't 0")
  Money.units(try coins.to_int())
}

// Returns a band's exact charge, and the limit that changed it.
fn Model.charge(self, band: Band<Money>, units: Int) -> (Integer, Limit?) {
  plain = @at_rate(band, units).add(@exact(band.flat))
  if plain.compare(@exact(band.minimum)) < 0 { return (@exact(band.minimum), :minimum) }
  if band.cap is some(cap) and plain.compare(@exact(cap)) > 0 { return (@exact(cap), :cap) }
  (plain, none)
}

data Charge { band: Size, units: Int, exact: Integer, limit: Limit? }

fn Model.charges(self, quantity: Int) -> List<Charge> {
  var charges = List<Charge>()
  for at, band in @bands {
    if band.basis is :whole_quantity { charges.clear() }
    through = min(quantity, band.up_to else quantity)
    units = through - charges.sum(charge => charge.units)
    (exact, limit) = @charge(band, units)
    charges.push(Charge { band: at, units, exact, limit })
    if through == quantity { break }
  }

  charges
}

fn Model.exact_total(self, quantity: Int) -> Integer {
  var total = Integer.from_int(0)
  for charge in @charges(quantity) { total = total.add(charge.exact) }
  total
}

fn Model.bands_total(self, quantity: Int) -> Money? { @round(@exact_total(quantity)) }

fn Model.own_price(self, quantity: Int) -> Money? { @price(@exact_total(quantity)) }

// Rounds an exact amount, and applies the overall limits and then any cash step.
fn Model.price(self, exact: Integer) -> Money? {
  rounded = exact.div_rounded(@coin(), @rounding) else panic("a coin isn't 0")
  limited = @limited(rounded.mul(@coin()))
  step = @terms.cash_step else return @round(limited)

  // The nearest multiple, or if that's outside the limits, the one on the amount's other side.
  modes: List<Round> = [:half_up, :down, :up]
  for mode in modes {
    steps = limited.div_rounded(@exact(step), mode) else panic("a step isn't 0")
    multiple = steps.mul(@exact(step))
    if @limited(multiple).compare(multiple) == 0 { return @round(multiple) }
  }

  panic("some multiple is within the limits")
}

// Returns why the cash step has to be refused, if it does. The bands and the overall limits are
// taken to be sound, and the step to be positive.
fn Model.cash_step_refusal(self) -> TermsError? {
  step = try @terms.cash_step
  if @terms.cap is some(cap) {
    lowest_multiple = i128(@terms.minimum.units.ceil_div(step.units)) * step.units
    if lowest_multiple > cap.units { return :cash_step_misses_limits }
    if cap > 0 and cap < step { return :overall_cap_below_cash_step }
  }

  boundaries = @bands[..@bands.size - 1].filter_map(band => band.up_to)
  is_too_large = boundaries.any(end => @own_price(end) is none or @own_price(end + 1) is none)
  if is_too_large { :cash_total_too_large } else { none }
}

// A schedule with no end has too many quantities to try, so there this tries each band's first.
fn Model.larger_orders(self, quantity: Int) -> List<Int> {
  if @bands.last()?.up_to is some(end) {
    return List.filled_by(end - quantity, n => quantity + n + 1)
  }

  @bands.filter_map(band => band.up_to.map(end => end + 1)).filter(first => first > quantity)
}

fn Model.cheapest_from(self, quantity: Int) -> Int {
  var cheapest = quantity, lowest = @own_price(quantity)
  for larger in @larger_orders(quantity) {
    price = @own_price(larger) else continue
    if lowest is some(known) and known <= price { continue }
    cheapest = larger
    lowest = price
  }

  cheapest
}

fn Model.charged_as(self, quantity: Int) -> Int {
  if @terms.best_price { @cheapest_from(quantity) } else { quantity }
}

fn Model.total(self, quantity: Int) -> Money? { @own_price(@charged_as(quantity)) }

fn Model.break_points(self, end: Int) -> List<BreakPoint<Money>> {
  var points = List<BreakPoint<Money>>()
  for first in 0..=end {
    charged_as = @cheapest_from(first)
    if charged_as == first or points.any(point => point.charged_as == charged_as) { continue }
    total = @own_price(charged_as) else panic("an order is only moved to a price that fits")
    points.push(BreakPoint { first, charged_as, total })
  }

  points
}

fn Model.adjustment(self, bands_total: Money) -> Adjustment<Money>? {
  if bands_total < @terms.minimum {
    return Adjustment { limit: :minimum, amount: @terms.minimum - bands_total }
  }

  cap = try @terms.cap
  if bands_total > cap { Adjustment { limit: :cap, amount: cap - bands_total } } else { none }
}

fn Model.exact_after_terms(self, quantity: Int) -> Integer {
  @limited(@exact_total(@charged_as(quantity)))
}

fn Model.limited(self, exact: Integer) -> Integer {
  if exact.compare(@exact(@terms.minimum)) < 0 { return @exact(@terms.minimum) }
  if @terms.cap is some(cap) and exact.compare(@exact(cap)) > 0 { @exact(cap) } else { exact }
}

fn Model.cliff_after(self, quantity: Int) -> Cliff<Money>? {
  before = try @total(quantity)
  after = try @total(quantity + 1)
  if after < before { return Cliff { kind: :fall, quantity, before, after } }

  line = @charges(quantity + 1).last() else panic("every quantity has a line")
  smooth = try @price(@exact_after_terms(quantity).add(@at_rate(@bands[line.band], 1)))
  if after > smooth { Cliff { kind: :jump, quantity, before, after } } else { none }
}

fn expect_same_quote<Money: Decimal>(
  schedule: Schedule<Money>,
  model: Model<Money>,
  quantity: Int,
) {
  total = model.total(quantity) else {
    expect schedule.total(quantity) fails :too_large
    expect schedule.quote(quantity) fails :too_large
    return
  }

  expect schedule.total(quantity) == total
  charged_as = model.charged_as(quantity)
  bands_total = model.bands_total(charged_as) else {
    expect schedule.quote(quantity) fails :too_large
    return
  }

  quote = schedule.quote(quantity)
  charges = model.charges(charged_as)
  expect quote.charged_as == charged_as
  expect quote.total == total and quote.adjustment == model.adjustment(bands_total)
  expect quote.lines.sum(line => line.amount) == bands_total
  expect quote.cash_rounding == total - (bands_total + (quote.adjustment?.amount else 0))
  expect quote.lines.map(line => (line.band, line.units, line.limit))
    == charges.map(charge => (charge.band, charge.units, charge.limit))

  // What one line loses to rounding goes to the next, so the errors never build up to a coin.
  var running_error = Integer.from_int(0)
  for at, line in quote.lines {
    error = model.exact(line.amount).sub(charges[at].exact)
    running_error = running_error.add(error)
    expect error.abs().compare(model.coin()) < 0
    expect running_error.abs().compare(model.coin()) < 0
  }

  expect_subtotals_are_rounded(model, quote.lines, charges)
}

// The lines down to any band add up to their exact charges, rounded in the schedule's mode. Under
// half to even, a tie before the last line may go either way.
fn expect_subtotals_are_rounded<Money: Decimal>(
  model: Model<Money>,
  lines: [Line<Money>],
  charges: [Charge],
) {
  modes: List<Round> = if model.rounding is :half_even {
    [:half_down, :half_up]
  } else {
    [model.rounding]
  }

  var exact = Integer.from_int(0), billed = Money.units(0)
  for at, line in lines {
    exact = exact.add(charges[at].exact)
    billed += line.amount
    expect modes.any(rounding => Model { ..model, rounding }.round(exact) == billed)
  }
}

// Narrow bands, with prices in quarters of a coin, so that ties and limits are often met.
type Few = Int where 0 <= it <= 12
type SmallPer = Int where 1 <= it <= 3
data SmallBand { basis: Basis, width: Few, rate: Few, flat: Few, minimum: Few, above_minimum: Few? }

fn small_model<Money: Decimal>(smalls: [SmallBand], per: Int, rounding: Round) -> Model<Money> {
  // With 8 or 9 places, no rate is exactly a quarter of a coin, so this takes the next one up.
  quarter_coin = 10.pow(9 - Money.places).ceil_div(4)
  var bands = List<Band<Money>>(), end = -1
  for small in smalls {
    end += small.width + 1
    bands.push(Band {
      basis: small.basis,
      up_to: end,
      rate: Rate.units(small.rate * quarter_coin),
      flat: Money.units(small.flat),
      minimum: Money.units(small.minimum),
      cap: small.above_minimum.map(above => Money.units(small.minimum + above)),
    })
  }

  Model { bands, per, rounding }
}

test "a small schedule agrees with the model at every quantity and budget" (
  first: SmallBand,
  rest: List<SmallBand>,
  per: SmallPer,
  rounding: Round,
) {
  smalls = [first] + rest.first_items(5)
  match each(Currency.all) {
    :yen => expect_same_everywhere(small_model<Yen>(smalls, per, rounding))
    :usd => expect_same_everywhere(small_model<Usd>(smalls, per, rounding))
    :dinar => expect_same_everywhere(small_model<Dinar>(smalls, per, rounding))
    :bitcoin => expect_same_everywhere(small_model<Bitcoin>(smalls, per, rounding))
    :nano => expect_same_everywhere(small_model<Nano>(smalls, per, rounding))
  }
}

// Overall limits that are often among a small schedule's totals.
type Several = Int where 0 <= it <= 40
data SmallTerms { minimum: Several, above_minimum: Several? }

fn SmallTerms.terms(self, best_price: Bool) -> Terms<Usd> {
  cap = @above_minimum.map(above => Usd.units(@minimum + above))
  Terms { minimum: Usd.units(@minimum), cap, best_price }
}

test "a small schedule with terms agrees with the model" (
  first: SmallBand,
  rest: List<SmallBand>,
  per: SmallPer,
  rounding: Round,
  small: SmallTerms,
) {
  plain = small_model<Usd>([first] + rest.first_items(5), per, rounding)
  expect_same_everywhere(Model { ..plain, terms: small.terms(each(true, false)) })
}

type SmallStep = Int where 1 <= it <= 12

test "a small schedule with a cash step agrees with the model, and the step makes no cliff" (
  first: SmallBand,
  rest: List<SmallBand>,
  per: SmallPer,
  rounding: Round,
  small: SmallTerms,
  step: SmallStep,
) {
  plain = small_model<Usd>([first] + rest.first_items(5), per, rounding)
  terms = small.terms(each(true, false))
  model = Model { ..plain, terms: Terms { ..terms, cash_step: Usd.units(step) } }
  if model.cash_step_refusal() is some(refusal) {
    expect model.schedule() fails TermsError(error) and error == refusal
    return
  }

  expect_same_everywhere(model)
  without_step = Model { ..plain, terms }.schedule().cliffs()
  for cliff in model.schedule().cliffs() {
    expect without_step.any(other => (other.kind, other.quantity) == (cliff.kind, cliff.quantity))
  }
}

fn expect_same_everywhere<Money: Decimal>(model: Model<Money>) {
  schedule = model.schedule()
  end = model.bands.last()?.up_to else panic("every small band has an end")
  totals = List.filled_by(end + 1, n => model.total(n) else panic("small totals fit"))

  for quantity in 0..=end {
    expect_same_quote(schedule, model, quantity)
    expect schedule.extra(quantity, end - quantity) == totals[end] - totals[quantity]
  }

  for coins in -1..=(totals.max() else 0).units + 1 {
    budget = Money.units(coins)
    largest = totals.find_last_where(total => total <= budget)
    expect schedule.affordable(budget) == (largest.map(n => Affordable.largest(n)) else :nothing)
  }

  expect schedule.cliffs() == List.filled_by(end, n => n).filter_map(n => model.cliff_after(n))
  expect schedule.break_points() == model.break_points(end)
}

// Numbers of any size that a schedule accepts.
type Natural = Int where it >= 0
type AnyPer = Int where 1 <= it <= tiers.max_per
type Boundary = Int where 0 <= it < Int.max_value()
data LargeBand { basis: Basis, rate: Natural, flat: Natural, minimum: Natural, cap: Natural? }

fn LargeBand.band<Money: Decimal>(self, up_to: Int?) -> Band<Money> {
  Band {
    basis: @basis,
    up_to,
    rate: Rate.units(@rate),
    flat: Money.units(@flat),
    minimum: Money.units(@minimum),
    cap: @cap.map(cap => Money.units(max(cap, @minimum))),
  }
}

// Two bands, the second of which has no end, and a quantity and a budget to try on them.
data LargeCase {
  low: LargeBand,
  high: LargeBand,
  boundary: Boundary,
  per: AnyPer,
  rounding: Round,
  quantity: Natural,
  coins: Natural,
}

test "huge numbers agree with the model, or are refused because money can't hold them" (
  large: LargeCase,
) {
  match each(Currency.all) {
    :yen => expect_same_or_refused<Yen>(large)
    :usd => expect_same_or_refused<Usd>(large)
    :dinar => expect_same_or_refused<Dinar>(large)
    :bitcoin => expect_same_or_refused<Bitcoin>(large)
    :nano => expect_same_or_refused<Nano>(large)
  }
}

test "huge numbers with terms agree with the model, or are refused" (
  large: LargeCase,
  minimum: Natural,
  cap: Natural?,
) {
  terms = Terms<Usd> {
    minimum: Usd.units(minimum),
    cap: cap.map(n => Usd.units(max(n, minimum))),
    best_price: each(true, false),
  }

  expect_same_or_refused<Usd>(large, terms)
}

type Positive = Int where it >= 1

test "huge numbers with a cash step agree with the model, or are refused" (
  large: LargeCase,
  minimum: Natural,
  cap: Natural?,
  step: Positive,
) {
  terms = Terms<Usd> {
    minimum: Usd.units(minimum),
    cap: cap.map(n => Usd.units(max(n, minimum))),
    best_price: each(true, false),
    cash_step: Usd.units(step),
  }

  expect_same_or_refused<Usd>(large, terms)
}

fn expect_same_or_refused<Money: Decimal>(large: LargeCase, terms: Terms<Money> = Terms {}) {
  LargeCase { low, high, boundary, per, rounding, quantity, coins } = large
  bands = [low.band<Money>(boundary), high.band<Money>(none)]
  model = Model<Money> { bands, per, rounding, terms }
  if model.bands_total(boundary) is none or model.bands_total(boundary + 1) is none {
    expect model.schedule() fails :total_too_large(_)
    return
  }

  if model.cash_step_refusal() is some(refusal) {
    expect model.schedule() fails TermsError(error) and error == refusal
    return
  }

  schedule = model.schedule()
  expect_same_quote(schedule, model, quantity)
  expect schedule.cliffs() == [boundary].filter_map(n => model.cliff_after(n))
  expect_same_break_point(schedule, model, boundary)
  if model.total(quantity) is some(after) and model.total(boundary) is some(before) {
    expect schedule.extra(boundary, quantity - boundary) == after - before
  } else {
    expect schedule.extra(boundary, quantity - boundary) fails :too_large
  }

  // A band's total never falls, so a larger quantity would have to be the next, or start a band.
  budget = Money.units(coins)
  largest = match schedule.affordable(budget) {
    :nothing => -1
    :largest(n) => n
    :unlimited => Int.max_value()
  }

  expect largest == -1 or model.is_within(budget, largest)
  expect largest == Int.max_value() or not model.is_within(budget, largest + 1)
  expect largest > boundary or not model.is_within(budget, boundary + 1)
}

// With two bands, orders can only be moved to the start of the second.
fn expect_same_break_point<Money: Decimal>(
  schedule: Schedule<Money>,
  model: Model<Money>,
  boundary: Int,
) {
  points = schedule.break_points()
  expect points.size == if model.cheapest_from(boundary) == boundary { 0 } else { 1 }
  for point in points {
    expect point.charged_as == boundary + 1 and model.own_price(boundary + 1) == point.total
    expect model.cheapest_from(point.first) == point.charged_as
    expect point.first == 0 or model.cheapest_from(point.first - 1) == point.first - 1
  }
}

fn Model.is_within(self, budget: Money, quantity: Int) -> Bool {
  @total(quantity) is some(total) and total <= budget
}

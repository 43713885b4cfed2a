// Compares the package with a plain model, which keeps exact amounts in integers of any size and
// finds budgets and cliffs by trying every quantity.
import big { Integer }
import tiers { Affordable, Band, Basis, Cliff, Rate, Schedule }

type Usd = Decimal(2)

data Model { bands: List<Band<Usd>>, per: Int, rounding: Round }

// Exact amounts are in billionths of a dollar, times `per`.
fn Model.exact(self, amount: Usd) -> Integer {
  Integer.from_int(amount.units).mul_int(10_000_000).mul_int(@per)
}

// Returns none if the amount is too large for a Usd.
fn Model.round(self, exact: Integer) -> Usd? {
  cents = exact.div_rounded(@exact(0.01), @rounding) else panic("a cent isn't 0")
  Usd.units(try cents.to_int())
}

fn Model.charge(self, band: Band<Usd>, units: Int) -> Integer {
  plain = Integer.from_int(band.rate.units).mul_int(units).add(@exact(band.flat))
  if plain.compare(@exact(band.minimum)) < 0 { return @exact(band.minimum) }
  if band.cap is some(cap) and plain.compare(@exact(cap)) > 0 { @exact(cap) } else { plain }
}

data Charge { band: Size, units: Int, exact: Integer }

fn Model.charges(self, quantity: Int) -> List<Charge> {
  var charges = List<Charge>()
  for at, band in @bands {
    if band.basis is :whole_quantity { charges.clear() }
    through = min(quantity, band.up_to else quantity)
    units = through - charges.sum(charge => charge.units)
    charges.push(Charge { band: at, units, exact: @charge(band, units) })
    if through == quantity { break }
  }

  charges
}

fn Model.exact_total(self, quantity: Int) -> Integer {
  var total = Integer.from_int(0)
  for charge in @charges(quantity) { total = total.add(charge.exact) }
  total
}

fn Model.total(self, quantity: Int) -> Usd? { @round(@exact_total(quantity)) }

fn Model.cliff_after(self, quantity: Int) -> Cliff<Usd>? {
  before = try @total(quantity)
  after = try @total(quantity + 1)
  if after < before { return Cliff { kind: :fall, quantity, before, after } }

  line = @charges(quantity + 1).last() else panic("every quantity has a line")
  smooth = try @round(@exact_total(quantity).add_int(@bands[line.band].rate.units))
  if after > smooth { Cliff { kind: :jump, quantity, before, after } } else { none }
}

fn expect_same_quote(schedule: Schedule<Usd>, model: Model, quantity: Int) {
  total = model.total(quantity) else {
    expect schedule.quote(quantity) fails :too_large
    return
  }

  quote = schedule.quote(quantity)
  charges = model.charges(quantity)
  expect schedule.total(quantity) == total and quote.total == total
  expect quote.lines.sum(line => line.amount) == total
  expect quote.lines.map(line => (line.band, line.units))
    == charges.map(charge => (charge.band, charge.units))

  for at, line in quote.lines {
    error = model.exact(line.amount).sub(charges[at].exact)
    expect error.abs().compare(model.exact(0.01)) < 0
  }
}

// Narrow bands, with prices in quarters of a cent, so that ties and limits are often met.
type Few = Int where 0 <= it <= 12
type SmallPer = Int where 1 <= it <= 3
data SmallBand { basis: Basis, width: Few, rate: Few, flat: Few, minimum: Few, above_minimum: Few? }

fn small_model(first: SmallBand, rest: [SmallBand], per: Int, rounding: Round) -> Model {
  var bands = List<Band<Usd>>(), end = -1
  for small in [first] + rest.first_items(5) {
    end += small.width + 1
    bands.push(Band {
      basis: small.basis,
      up_to: end,
      rate: Rate.units(small.rate * 2_500_000),
      flat: Usd.units(small.flat),
      minimum: Usd.units(small.minimum),
      cap: small.above_minimum.map(above => Usd.units(small.minimum + above)),
    })
  }

  Model { bands, per, rounding }
}

test "a small schedule agrees with the model at every quantity and budget" (
  first: SmallBand,
  rest: List<SmallBand>,
  per: SmallPer,
  rounding: Round,
) {
  model = small_model(first, rest, per, rounding)
  schedule = Schedule<Usd>.new(model.bands, per, rounding)
  end = model.bands.last()?.up_to else panic("every small band has an end")
  totals = List.filled_by(end + 1, n => model.total(n) else panic("small totals fit"))

  for quantity in 0..=end {
    expect_same_quote(schedule, model, quantity)
    expect schedule.extra(quantity, end - quantity) == totals[end] - totals[quantity]
  }

  for cents in -1..=(totals.max() else 0).units + 1 {
    budget = Usd.units(cents)
    largest = totals.find_last_where(total => total <= budget)
    expect schedule.affordable(budget) == (largest.map(n => Affordable.largest(n)) else :nothing)
  }

  expect schedule.cliffs() == List.filled_by(end, n => n).filter_map(n => model.cliff_after(n))
}

// Numbers of any size that a schedule accepts.
type Natural = Int where it >= 0
type AnyPer = Int where 1 <= it <= tiers.max_per
type Boundary = Int where 0 <= it < Int.max_value()
data LargeBand { basis: Basis, rate: Natural, flat: Natural, minimum: Natural, cap: Natural? }

fn LargeBand.band(self, up_to: Int?) -> Band<Usd> {
  Band {
    basis: @basis,
    up_to,
    rate: Rate.units(@rate),
    flat: Usd.units(@flat),
    minimum: Usd.units(@minimum),
    cap: @cap.map(cap => Usd.units(max(cap, @minimum))),
  }
}

test "huge numbers agree with the model, or are refused because money can't hold them" (
  low: LargeBand,
  high: LargeBand,
  boundary: Boundary,
  per: AnyPer,
  rounding: Round,
  quantity: Natural,
  cents: Natural,
) {
  model = Model { bands: [low.band(boundary), high.band(none)], per, rounding }
  if model.total(boundary) is none or model.total(boundary + 1) is none {
    expect Schedule<Usd>.new(model.bands, per, rounding) fails :total_too_large(_)
    return
  }

  schedule = Schedule<Usd>.new(model.bands, per, rounding)
  expect_same_quote(schedule, model, quantity)
  expect schedule.cliffs() == [boundary].filter_map(n => model.cliff_after(n))

  // A band's total never falls, so a larger quantity would have to be the next, or start a band.
  budget = Usd.units(cents)
  largest = match schedule.affordable(budget) {
    :nothing => -1
    :largest(n) => n
    :unlimited => Int.max_value()
  }

  expect largest == -1 or model.is_within(budget, largest)
  expect largest == Int.max_value() or not model.is_within(budget, largest + 1)
  expect largest > boundary or not model.is_within(budget, boundary + 1)
}

fn Model.is_within(self, budget: Usd, quantity: Int) -> Bool {
  @total(quantity) is some(total) and total <= budget
}

test "a schedule can have a hundred thousand bands" {
  count = 100_000
  bands = List.filled_by(count, at => Band<Usd> {
    basis: :graduated,
    up_to: at + 1,
    rate: 0.005,
    flat: 1,
  })

  schedule = Schedule<Usd>.new(bands)
  expect schedule.quote(count).lines.sum(line => line.amount) == 100_500
  expect schedule.affordable(2.01) == :largest(2)
  expect schedule.cliffs().size == count - 1
}

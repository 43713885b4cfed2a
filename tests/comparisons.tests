// Compares the package with the plain model, on generated schedules.
import big { Integer }
import tiers { Affordable, Line, Schedule, Terms, TermsError }
import ./generators {
  Currency, LargeCase, Natural, Positive, SmallBand, SmallPer, SmallStep, SmallTerms, large_terms,
  small_model,
}
import ./model { Charge, Model }
import ./price_lists { Bitcoin, Dinar, Nano, Usd, Yen }

test "a small schedule agrees with the model at every quantity and budget" (
  first: SmallBand,
  rest: List<SmallBand>,
  per: SmallPer,
  rounding: Round,
) {
  smalls = [first] + rest.first_items(5)
  match each(Currency.all) {
    :yen => expect_same_everywhere(small_model<Yen>(smalls, per, rounding))
    :usd => expect_same_everywhere(small_model<Usd>(smalls, per, rounding))
    :dinar => expect_same_everywhere(small_model<Dinar>(smalls, per, rounding))
    :bitcoin => expect_same_everywhere(small_model<Bitcoin>(smalls, per, rounding))
    :nano => expect_same_everywhere(small_model<Nano>(smalls, per, rounding))
  }
}

test "a small schedule with terms agrees with the model" (
  first: SmallBand,
  rest: List<SmallBand>,
  per: SmallPer,
  rounding: Round,
  small: SmallTerms,
) {
  plain = small_model<Usd>([first] + rest.first_items(5), per, rounding)
  expect_same_everywhere(Model { ..plain, terms: small.terms(each(true, false)) })
}

test "a small schedule with a cash step agrees with the model, and the step makes no cliff" (
  first: SmallBand,
  rest: List<SmallBand>,
  per: SmallPer,
  rounding: Round,
  small: SmallTerms,
  step: SmallStep,
) {
  plain = small_model<Usd>([first] + rest.first_items(5), per, rounding)
  terms = small.terms(each(true, false))
  model = Model { ..plain, terms: Terms { ..terms, cash_step: Usd.units(step) } }
  if model.cash_step_refusal() is some(refusal) {
    expect model.schedule() fails TermsError(error) and error == refusal
    return
  }

  expect_same_everywhere(model)
  without_step = Model { ..plain, terms }.schedule().cliffs()
  for cliff in model.schedule().cliffs() {
    expect without_step.any(other => (other.kind, other.quantity) == (cliff.kind, cliff.quantity))
  }
}

test "huge numbers agree with the model, or are refused because money can't hold them" (
  large: LargeCase,
) {
  match each(Currency.all) {
    :yen => expect_same_or_refused<Yen>(large)
    :usd => expect_same_or_refused<Usd>(large)
    :dinar => expect_same_or_refused<Dinar>(large)
    :bitcoin => expect_same_or_refused<Bitcoin>(large)
    :nano => expect_same_or_refused<Nano>(large)
  }
}

test "huge numbers with terms agree with the model, or are refused" (
  large: LargeCase,
  minimum: Natural,
  cap: Natural?,
) {
  terms = large_terms(minimum, cap, each(true, false))
  expect_same_or_refused<Usd>(large, terms)
}

test "huge numbers with a cash step agree with the model, or are refused" (
  large: LargeCase,
  minimum: Natural,
  cap: Natural?,
  step: Positive,
) {
  terms = large_terms(minimum, cap, each(true, false))
  expect_same_or_refused<Usd>(large, Terms { ..terms, cash_step: Usd.units(step) })
}

fn expect_same_everywhere<Money: Decimal>(model: Model<Money>) {
  schedule = model.schedule()
  end = model.bands.last()?.up_to else panic("every small band has an end")
  totals = List.filled_by(end + 1, n => model.total(n) else panic("small totals fit"))

  for quantity in 0..=end {
    expect_same_quote(schedule, model, quantity)
    expect schedule.extra(quantity, end - quantity) == totals[end] - totals[quantity]
  }

  for coins in -1..=(totals.max() else 0).units + 1 {
    budget = Money.units(coins)
    largest = totals.find_last_where(total => total <= budget)
    expect schedule.affordable(budget) == (largest.map(n => Affordable.largest(n)) else :nothing)
  }

  expect schedule.cliffs() == List.filled_by(end, n => n).filter_map(n => model.cliff_after(n))
  expect schedule.break_points() == model.break_points(end)
}

fn expect_same_or_refused<Money: Decimal>(large: LargeCase, terms: Terms<Money> = Terms {}) {
  LargeCase { low, high, boundary, per, rounding, quantity, coins } = large
  bands = [low.band<Money>(boundary), high.band<Money>(none)]
  model = Model<Money> { bands, per, rounding, terms }
  if model.bands_total(boundary) is none or model.bands_total(boundary + 1) is none {
    expect model.schedule() fails :total_too_large(_)
    return
  }

  if model.cash_step_refusal() is some(refusal) {
    expect model.schedule() fails TermsError(error) and error == refusal
    return
  }

  schedule = model.schedule()
  expect_same_quote(schedule, model, quantity)
  expect schedule.cliffs() == [boundary].filter_map(n => model.cliff_after(n))
  expect_same_break_point(schedule, model, boundary)
  if model.total(quantity) is some(after) and model.total(boundary) is some(before) {
    expect schedule.extra(boundary, quantity - boundary) == after - before
  } else {
    expect schedule.extra(boundary, quantity - boundary) fails :too_large
  }

  // A band's total never falls, so a larger quantity would have to be the next, or start a band.
  budget = Money.units(coins)
  largest = match schedule.affordable(budget) {
    :nothing => -1
    :largest(n) => n
    :unlimited => Int.max_value()
  }

  expect largest == -1 or model.is_within(budget, largest)
  expect largest == Int.max_value() or not model.is_within(budget, largest + 1)
  expect largest > boundary or not model.is_within(budget, boundary + 1)
}

// With two bands, orders can only be moved to the start of the second.
fn expect_same_break_point<Money: Decimal>(
  schedule: Schedule<Money>,
  model: Model<Money>,
  boundary: Int,
) {
  points = schedule.break_points()
  expect points.size == if model.cheapest_from(boundary) == boundary { 0 } else { 1 }
  for point in points {
    expect point.charged_as == boundary + 1 and model.own_price(boundary + 1) == point.total
    expect model.cheapest_from(point.first) == point.charged_as
    expect point.first == 0 or model.cheapest_from(point.first - 1) == point.first - 1
  }
}

fn expect_same_quote<Money: Decimal>(
  schedule: Schedule<Money>,
  model: Model<Money>,
  quantity: Int,
) {
  total = model.total(quantity) else {
    expect schedule.total(quantity) fails :too_large
    expect schedule.quote(quantity) fails :too_large
    return
  }

  expect schedule.total(quantity) == total
  charged_as = model.charged_as(quantity)
  bands_total = model.bands_total(charged_as) else {
    expect schedule.quote(quantity) fails :too_large
    return
  }

  quote = schedule.quote(quantity)
  charges = model.charges(charged_as)
  expect quote.charged_as == charged_as
  expect quote.total == total and quote.adjustment == model.adjustment(bands_total)
  expect quote.lines.sum(line => line.amount) == bands_total
  expect quote.cash_rounding == total - (bands_total + (quote.adjustment?.amount else 0))
  expect quote.lines.map(line => (line.band, line.units, line.limit))
    == charges.map(charge => (charge.band, charge.units, charge.limit))

  // What one line loses to rounding goes to the next, so the errors never build up to a coin.
  var running_error = Integer.from_int(0)
  for at, line in quote.lines {
    error = model.exact(line.amount).sub(charges[at].exact)
    running_error = running_error.add(error)
    expect error.abs().compare(model.coin()) < 0
    expect running_error.abs().compare(model.coin()) < 0
  }

  expect_subtotals_are_rounded(model, quote.lines, charges)
}

// The lines down to any band add up to their exact charges, rounded in the schedule's mode. Under
// half to even, a tie before the last line may go either way.
fn expect_subtotals_are_rounded<Money: Decimal>(
  model: Model<Money>,
  lines: [Line<Money>],
  charges: [Charge],
) {
  modes: List<Round> = if model.rounding is :half_even {
    [:half_down, :half_up]
  } else {
    [model.rounding]
  }

  var exact = Integer.from_int(0), billed = Money.units(0)
  for at, line in lines {
    exact = exact.add(charges[at].exact)
    billed += line.amount
    expect modes.any(rounding => Model { ..model, rounding }.round(exact) == billed)
  }
}

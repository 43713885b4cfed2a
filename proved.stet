// Rules about several calls, in the words of somebody who uses the package. They follow from the
// calls' own claims, so one type of money will do. The package's users can't import this file.

part every_money

import ./tiers { Band, Schedule, Terms }

pub type Usd = Decimal(2)

// Somebody who counts off their units down a quote finds each one on its own band's line. Only the
// first line can take in the units of earlier bands, as a whole-quantity band does.
pub proof fn no_unit_is_on_the_wrong_line(schedule: Schedule<Usd>, quantity: Int, at: Int) {
  spec lines = schedule.quote(quantity).lines
  spec counted = lines[..at + 1].sum(line => line.units)

  require schedule.quote(quantity) succeeds and 0 <= at < lines.size
  decreases at

  // A line ends in its own band, and the next unit is in the next line's.
  claim schedule.band_of(counted) == lines[at].band
  claim if at + 1 < lines.size { schedule.band_of(counted + 1) == lines[at + 1].band }

  if at > 0 { no_unit_is_on_the_wrong_line(schedule, quantity, at - 1) }
  prove counted == lines[..at].sum(line => line.units) + lines[at].units
  prove lines[at].band == lines[0].band + at and lines[at].units >= 0
  prove if at + 1 < lines.size { lines[at + 1].band == lines[at].band + 1 }
  prove if at > 0 { lines[at].band == lines[at - 1].band + 1 }
  prove 0 <= counted <= schedule.quote(quantity).charged_as
}

// Somebody who pays as they go ends up paying the same as somebody who orders it all at once.
pub proof fn steps_add_up(schedule: Schedule<Usd>, quantity: Int, added: Int) {
  require schedule.total(quantity) succeeds and schedule.extra(quantity, added) succeeds

  claim schedule.total(quantity) + schedule.extra(quantity, added)
    == schedule.total(quantity + added)
}

// Whatever somebody can pay for, they're never told that they have to settle for less.
pub proof fn a_total_buys_its_quantity(schedule: Schedule<Usd>, quantity: Int, budget: Usd) {
  require schedule.total(quantity) succeeds and schedule.total(quantity) <= budget

  claim match schedule.affordable(budget) {
    :nothing => false
    :largest(largest) => largest >= quantity and schedule.total(largest) <= budget
    :unlimited => schedule.total(Int.max_value()) <= budget
  }
}

// Nobody pays more for less, except across a fall that the schedule lists.
pub proof fn no_fall_is_hidden(schedule: Schedule<Usd>, quantity: Int) {
  require schedule.extra(quantity, 1) succeeds and schedule.extra(quantity, 1) < 0

  claim any cliff in schedule.cliffs() { cliff.quantity == quantity and cliff.kind is :fall }
}

// Nobody is ever paid to take an order, in total or on any line of it.
pub proof fn nothing_is_a_refund(schedule: Schedule<Usd>, quantity: Int) {
  require schedule.total(quantity) succeeds

  claim schedule.total(quantity) >= 0
  claim if schedule.quote(quantity) returns quote {
    every line in quote.lines { line.amount >= 0 }
  }
}

// A seller whose bands are all graduated never gets less for one more unit, however it's rounded.
pub proof fn graduated_totals_never_fall(
  bands: [Band<Usd>],
  per: Int,
  rounding: Round,
  quantity: Int,
) {
  spec schedule = Schedule<Usd>.new(bands, per, rounding)

  require every band in bands { band.basis is :graduated }
  require Schedule<Usd>.new(bands, per, rounding) succeeds and schedule.extra(quantity, 1) succeeds

  claim schedule.extra(quantity, 1) >= 0
}

// Nobody's bill is outside the overall limits, or differs from what its own rows come to.
pub proof fn a_bill_keeps_to_its_terms(bands: Schedule<Usd>, terms: Terms<Usd>, quantity: Int) {
  spec schedule = bands.with_terms(terms)
  spec total = schedule.total(quantity)

  require bands.with_terms(terms) succeeds and schedule.total(quantity) succeeds

  claim terms.minimum <= total <= (terms.cap else total)
  claim if schedule.quote(quantity) returns quote {
    quote.lines.sum(line => line.amount.units)
        + (quote.adjustment?.amount.units else 0)
        + quote.cash_rounding.units
      == total.units
  }
}

// A seller whose cap is above zero never gives away an order that the bands charge that much for,
// even if they charge more than money can hold. Best price is left off, to get its own price.
pub proof fn a_cap_gives_nothing_away(bands: Schedule<Usd>, terms: Terms<Usd>, quantity: Int) {
  spec plain = bands.with_terms(Terms {})
  spec capped = bands.with_terms(Terms { ..terms, best_price: false })
  spec cap = terms.cap else 0

  require bands.with_terms(terms) succeeds and cap > 0 and bands.band_of(quantity) succeeds
  require if plain.total(quantity) returns uncapped { uncapped >= cap }

  claim capped.total(quantity) > 0
}

// With best price, nobody could save by ordering more.
pub proof fn no_larger_order_costs_less(
  bands: Schedule<Usd>,
  terms: Terms<Usd>,
  quantity: Int,
  larger: Int,
) {
  spec schedule = bands.with_terms(terms)

  require terms.best_price and bands.with_terms(terms) succeeds and quantity <= larger
  require schedule.total(quantity) succeeds and schedule.total(larger) succeeds

  claim schedule.total(quantity) <= schedule.total(larger)
}

// Best price never makes up a price, shrinks an order, or moves one without saving money.
pub proof fn best_price_is_a_real_price(bands: Schedule<Usd>, terms: Terms<Usd>, quantity: Int) {
  spec plain = bands.with_terms(Terms { ..terms, best_price: false })
  spec quote = bands.with_terms(terms).quote(quantity)

  require bands.with_terms(terms) succeeds and bands.with_terms(terms).quote(quantity) succeeds

  claim quote.charged_as >= quantity and quote.total == plain.total(quote.charged_as)
  claim if quote.charged_as != quantity and plain.total(quantity) returns own { quote.total < own }
}

// Somebody who reads a printed break point is charged just what it says.
pub proof fn a_break_point_is_honored(
  bands: Schedule<Usd>,
  terms: Terms<Usd>,
  at: Int,
  quantity: Int,
) {
  spec schedule = bands.with_terms(terms)
  spec point = schedule.break_points()[at]

  require terms.best_price and bands.with_terms(terms) succeeds
  require 0 <= at < schedule.break_points().size and point.first <= quantity < point.charged_as

  claim schedule.total(quantity) == point.total
  claim if schedule.quote(quantity) returns quote { quote.charged_as == point.charged_as }
}

// Nobody gets a bill that the till can't take.
pub proof fn a_bill_can_be_paid_in_cash(bands: Schedule<Usd>, terms: Terms<Usd>, quantity: Int) {
  spec schedule = bands.with_terms(terms)

  require bands.with_terms(terms) succeeds and schedule.total(quantity) succeeds

  claim if terms.cash_step is some(step) { schedule.total(quantity).units % step.units == 0 }
}

// The cash rounding is all that a step changes in a price, and nobody loses a whole step by it.
// Nobody loses more than half of one, unless the multiple on the other side is outside the limits.
pub proof fn cash_rounding_is_small(bands: Schedule<Usd>, terms: Terms<Usd>, quantity: Int) {
  spec plain = bands.with_terms(Terms { ..terms, best_price: false, cash_step: none })
  spec quote = bands.with_terms(terms).quote(quantity)
  spec total = quote.total.units
  spec rounding = quote.cash_rounding.units

  require bands.with_terms(terms) succeeds and bands.with_terms(terms).quote(quantity) succeeds

  claim total - rounding == plain.total(quote.charged_as).units
  claim if terms.cash_step is none { rounding == 0 }
  claim if terms.cash_step?.units is some(step) {
    -step < rounding < step
      and (2 * rounding <= step or total - step < terms.minimum.units)
      and (2 * rounding > -step or (terms.cap is some(cap) and total + step > cap.units))
  }
}

// Nobody is warned of a jump or a fall that only the cash step makes.
pub proof fn a_step_makes_no_cliff(bands: Schedule<Usd>, terms: Terms<Usd>, at: Int) {
  spec plain = bands.with_terms(Terms { ..terms, cash_step: none })
  spec cliffs = bands.with_terms(terms).cliffs()

  require bands.with_terms(terms) succeeds and 0 <= at < cliffs.size

  claim any cliff in plain.cliffs() {
    cliff.quantity == cliffs[at].quantity and cliff.kind == cliffs[at].kind
  }
}

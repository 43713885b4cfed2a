// Tiered fees, commissions and usage charges, in exact arithmetic.

pub module

must not panic

part band, best_price, break_points, budget, cliffs, ladder, meaning, quote, tariff, terms
part working_back
part lemmas/best_prices, lemmas/jumps_and_falls, lemmas/own_prices

import ./rounding { Coins, ManyCoins, Rounding, Scale, Ticks, more_never_rounds_to_less, splits_at }

// The largest `per` that leaves room for every exact amount in 128 bits.
pub const max_per = 1 << 32

// Each call below turns money into coins and back, and leaves the work to a Tariff or its Ladder.
// Its claims name definitions in meaning.stet, and the function that does the work names them too.
// The claim here is what a user is promised, and the one there lets the hard proof be done once, in
// coins. Without it, the prover has to open that code again for each type of money, and for `quote`
// and `cliffs` it then gives up.

// Bands and terms that have been checked. `Money` is the caller's own type, such as `Decimal(2)`.
pub type Schedule<Money: Decimal> { tariff: Tariff }

// Checks the bands, which go from the smallest quantities to the largest.
//
// Each rate is the price of `per` units. So to count seconds and price minutes, pass 60, and for a
// commission on sales that are counted in cents, pass 100.
pub fn Schedule.new(
  bands: [Band<Money>],
  per: Int = 1,
  rounding: Round = :half_up,
) -> Schedule<Money> fails ScheduleError {
  claim succeeds == is_schedule(bands_as_coins(bands), Money.places, per, rounding)
  claim if fails error {
    is_wrong_with_schedule(error, bands_as_coins(bands), Money.places, per, rounding)
  }

  claim if succeeds { result.tariff.ladder.rounding.mode == rounding }
  claim if succeeds {
    result.tariff.ladder.rounding.scale * 10.power(Money.places) == per * 1_000_000_000
  }

  claim if succeeds { result.tariff.ladder.bands.size == bands.size }
  claim if succeeds {
    every at, band in bands {
      kept = result.tariff.ladder.bands[at]
      (kept.basis, kept.up_to, kept.rate) == (band.basis, band.up_to, band.rate)
        and (kept.flat, kept.minimum) == (band.flat.units, band.minimum.units)
        and kept.cap == band.cap?.units
    }
  }

  claim if succeeds {
    result.tariff.terms == Terms<Int> { minimum: 0, cap: none, best_price: false, cash_step: none }
  }

  scale = ticks_in_coin(Money.places, per)
  ladder = Ladder.new(bands.map(band => band_in_coins(band)), Rounding { scale, mode: rounding })
  Schedule { tariff: Tariff.new(ladder, Terms {}) }
}

// Returns the same bands with these terms on the whole order, in place of any earlier terms.
pub fn Schedule.with_terms(take self, terms: Terms<Money>) -> Schedule<Money> fails TermsError {
  claim succeeds == (old self).tariff.ladder.can_take(terms_as_coins(terms))
  claim if fails error {
    (old self).tariff.ladder.is_wrong_with_terms(error, terms_as_coins(terms))
  }

  claim if succeeds { result.tariff.terms == terms_as_coins(terms) }
  claim if succeeds { result.tariff.ladder == (old self).tariff.ladder }

  counted = terms_in_coins(terms)
  if @tariff.ladder.fault_in_terms(counted) is some(fault) { fail fault }
  Schedule { tariff: Tariff.new(@tariff.ladder, counted) }
}

// Returns the index of the one band that a quantity is in, whatever it's charged as.
pub fn Schedule.band_of(self, quantity: Int) -> Size fails QuantityError {
  claim succeeds == covers(@tariff.ladder.bands, quantity)
  claim if fails error { @tariff.ladder.is_outside(error, quantity) }
  claim if succeeds { holds(@tariff.ladder.bands, result, quantity) }
  claim if succeeds {
    every at in 0..@tariff.ladder.bands.size {
      at == result or not holds(@tariff.ladder.bands, at, quantity)
    }
  }

  @tariff.ladder.band_of(quantity)
}

// Returns the bands' exact amount for a quantity, rounded once, after any terms.
pub fn Schedule.total(self, quantity: Int) -> Money fails QuantityError {
  claim succeeds == @tariff.can_bill(quantity)
  claim if fails error { @tariff.is_wrong_with_quantity(error, quantity) }
  claim if succeeds { result.units == @tariff.billed(quantity) }
  claim if succeeds and @tariff.terms.cash_step is some(step) { result.units % step == 0 } by {
    cash_is_a_multiple(
      @tariff.terms,
      limited(@tariff.terms, @tariff.ladder.subtotal(@tariff.charged_as(quantity)), 1),
    )
  }

  claim every larger in quantity..=@tariff.ladder.end() {
    if succeeds and @tariff.terms.best_price { result.units <= @tariff.billed(larger) }
  } by {
    none_is_cheaper(@tariff.ladder, @tariff.terms, quantity, @tariff.charged_as(larger))
  }

  Money.units(@tariff.total(quantity))
}

// Returns the same total, with a line for each band that's part of it, any adjustment, and the
// cash rounding.
pub fn Schedule.quote(self, quantity: Int) -> Quote<Money> fails QuantityError {
  claim succeeds == @tariff.can_quote(quantity)
  claim if fails error { @tariff.is_wrong_with_quote(error, quantity) }
  claim if succeeds { @tariff.is_quote_for(quantity, result, money => money.units) }

  // An order is only moved past quantities that cost more.
  claim every passed in quantity..@tariff.charged_as(quantity) {
    if succeeds {
      result.total.units < @tariff.ladder.own_price(@tariff.terms, passed)
    }
  } by {
    none_is_cheaper(@tariff.ladder, @tariff.terms, quantity, passed)
  }

  quote = @tariff.quote(quantity)
  lines = quote.lines.map(line => Line<Money> {
    band: line.band,
    units: line.units,
    amount: Money.units(line.amount),
    limit: line.limit,
  })

  adjustment = quote.adjustment.map(found => Adjustment<Money> {
    limit: found.limit,
    amount: Money.units(found.amount),
  })

  Quote {
    charged_as: quote.charged_as,
    lines,
    adjustment,
    cash_rounding: Money.units(quote.cash_rounding),
    total: Money.units(quote.total),
  }
}

// Returns how much the total changes when `added` units join `quantity`. That's negative if the
// bigger order costs less. A negative `added` takes units away.
pub fn Schedule.extra(self, quantity: Int, added: Int) -> Money fails QuantityError {
  claim succeeds == (@tariff.can_bill(quantity) and @tariff.can_bill(quantity + added))
  claim if fails error {
    @tariff.is_wrong_with_quantity(error, quantity)
      or @tariff.is_wrong_with_quantity(error, quantity + added)
  }

  claim if succeeds {
    result.units == @tariff.billed(quantity + added) - @tariff.billed(quantity)
  }

  Money.units(@tariff.extra(quantity, added))
}

// Returns the largest quantity whose rounded total is within the budget.
pub fn Schedule.affordable(self, budget: Money) -> Affordable {
  claim @tariff.is_best_for(budget.units, result)

  @tariff.affordable(budget.units)
}

// Lists the boundaries where one more unit makes the total jump or fall, from the lowest up.
pub fn Schedule.cliffs(self) -> List<Cliff<Money>> {
  claim @tariff.are_the_cliffs(result, money => money.units)

  // Each would be there without the cash step.
  claim every plain: Tariff {
    every cliff in result {
      if plain.is_stepless(@tariff) { plain.change_after(cliff.quantity) == cliff.kind }
    }
  } by {
    step_makes_no_cliff(@tariff, plain, cliff.quantity)
  }

  @tariff.cliffs().map(cliff => Cliff<Money> {
    kind: cliff.kind,
    quantity: cliff.quantity,
    before: Money.units(cliff.before),
    after: Money.units(cliff.after),
  })
}

// Lists each stretch of quantities that best price would move, from the lowest up, whether it's on
// or off. There's one for each quantity that orders are moved to.
pub fn Schedule.break_points(self) -> List<BreakPoint<Money>> {
  claim @tariff.ladder.are_the_break_points(@tariff.terms, result, money => money.units)

  @tariff.ladder.break_points(@tariff.terms).map(point => BreakPoint<Money> {
    first: point.first,
    charged_as: point.charged_as,
    total: Money.units(point.total),
  })
}

fn ticks_in_coin(places: Size, per: Int) -> Scale fails ScheduleError {
  claim succeeds == (places <= 9 and 1 <= per <= max_per)
  claim if succeeds { result * 10.power(places) == per * 1_000_000_000 }

  if places > Rate.places { fail :too_many_places }
  if not (1 <= per <= max_per) { fail :per_out_of_range }
  per * 10.pow(Rate.places - places)
}

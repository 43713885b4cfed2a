// Tiered fees, commissions and usage charges, in exact arithmetic.

pub module

must not panic

part band, budget, cliffs, ladder, meaning, quote

import ./rounding { Coins, Rounding, Scale, Ticks, more_never_rounds_to_less, splits_at }

// The largest `per` that leaves room for every exact amount in 128 bits.
pub const max_per = 1 << 32

// Bands that have been checked. `Money` is the caller's own type, such as `Decimal(2)`.
pub type Schedule<Money: Decimal> { ladder: Ladder }

// Checks the bands, which go from the smallest quantities to the largest.
//
// Each rate is the price of `per` units. So to count seconds and price minutes, pass 60, and for a
// commission on sales that are counted in cents, pass 100.
pub fn Schedule.new(
  bands: [Band<Money>],
  per: Int = 1,
  rounding: Round = :half_up,
) -> Schedule<Money> fails ScheduleError {
  claim succeeds == is_schedule(as_coins(bands), Money.places, per, rounding)
  claim if fails error {
    is_wrong_with_schedule(error, as_coins(bands), Money.places, per, rounding)
  }

  claim if succeeds { result.ladder.rounding.mode == rounding }
  claim if succeeds {
    result.ladder.rounding.scale * 10.power(Money.places) == per * 1_000_000_000
  }

  claim if succeeds { result.ladder.bands.size == bands.size }
  claim if succeeds {
    every at, band in bands {
      kept = result.ladder.bands[at]
      (kept.basis, kept.up_to, kept.rate) == (band.basis, band.up_to, band.rate)
        and (kept.flat, kept.minimum) == (band.flat.units, band.minimum.units)
        and kept.cap == band.cap?.units
    }
  }

  scale = ticks_in_coin(Money.places, per)
  Schedule {
    ladder: Ladder.new(bands.map(band => in_coins(band)), Rounding { scale, mode: rounding }),
  }
}

// Returns the index of the one band that a quantity is in.
pub fn Schedule.band_of(self, quantity: Int) -> Size fails QuantityError {
  claim succeeds == covers(@ladder.bands, quantity)
  claim if fails error { @ladder.is_wrong_with(error, quantity) }
  claim if succeeds { holds(@ladder.bands, result, quantity) }
  claim if succeeds {
    every at in 0..@ladder.bands.size { at == result or not holds(@ladder.bands, at, quantity) }
  }

  @ladder.band_of(quantity)
}

// Returns the exact amount for a quantity, rounded once.
pub fn Schedule.total(self, quantity: Int) -> Money fails QuantityError {
  claim succeeds == @ladder.can_bill(quantity)
  claim if fails error { @ladder.is_wrong_with(error, quantity) }
  claim if succeeds { result.units == @ladder.billed(quantity) }

  Money.units(@ladder.total(quantity))
}

// Returns the same total, with a line for each band that's part of it.
pub fn Schedule.quote(self, quantity: Int) -> Quote<Money> fails QuantityError {
  claim succeeds == @ladder.can_bill(quantity)
  claim if fails error { @ladder.is_wrong_with(error, quantity) }
  claim if succeeds { result.total.units == @ladder.billed(quantity) }
  claim if succeeds {
    result.lines.sum(line => line.amount.units) == result.total.units
  }

  claim if succeeds { result.lines.sum(line => line.units) == quantity }
  claim if succeeds {
    every line in result.lines { @ladder.is_fair(line.band, line.units, line.amount.units) }
  }

  claim if succeeds {
    every line in result.lines {
      @ladder.is_labeled(line.band, line.units, line.amount.units, line.limit)
    }
  }

  // No band is left out.
  claim if succeeds {
    every band: Int {
      if is_charged(@ladder.bands, band, quantity) {
        any line in result.lines { line.band == band }
      }
    }
  }

  // They're in order, and none is there twice.
  claim if succeeds {
    every at, line in result.lines { line.band == result.lines[0].band + at }
  }

  // No other band has a line, and each line has its own band's units.
  claim if succeeds {
    every line in result.lines {
      is_charged(@ladder.bands, line.band, quantity)
        and line.units == units_in(@ladder.bands, line.band, quantity)
    }
  }

  quote = @ladder.quote(quantity)
  lines = quote.lines.map(line => Line<Money> {
    band: line.band,
    units: line.units,
    amount: Money.units(line.amount),
    limit: line.limit,
  })

  Quote { lines, total: Money.units(quote.total) }
}

// Returns how much the total changes when `added` units join `quantity`. That's negative if the
// bigger order costs less. A negative `added` takes units away.
pub fn Schedule.extra(self, quantity: Int, added: Int) -> Money fails QuantityError {
  claim succeeds == (@ladder.can_bill(quantity) and @ladder.can_bill(quantity + added))
  claim if fails error {
    @ladder.is_wrong_with(error, quantity) or @ladder.is_wrong_with(error, quantity + added)
  }

  claim if succeeds {
    result.units == @ladder.billed(quantity + added) - @ladder.billed(quantity)
  }

  Money.units(@ladder.extra(quantity, added))
}

// Returns the largest quantity whose rounded total is within the budget.
pub fn Schedule.affordable(self, budget: Money) -> Affordable {
  claim @ladder.is_best_for(budget.units, result)

  @ladder.affordable(budget.units)
}

// Lists the boundaries where one more unit makes the total jump or fall, from the lowest up.
pub fn Schedule.cliffs(self) -> List<Cliff<Money>> {
  claim every cliff in result {
    @ladder.is_cliff(cliff.kind, cliff.quantity, cliff.before.units, cliff.after.units)
  }

  claim every quantity: Int {
    if @ladder.change_after(quantity) is not none {
      any cliff in result { cliff.quantity == quantity }
    }
  }

  claim every at in 1..result.size { result[at - 1].quantity < result[at].quantity }

  @ladder.cliffs().map(cliff => Cliff<Money> {
    kind: cliff.kind,
    quantity: cliff.quantity,
    before: Money.units(cliff.before),
    after: Money.units(cliff.after),
  })
}

fn ticks_in_coin(places: Size, per: Int) -> Scale fails ScheduleError {
  claim succeeds == (places <= 9 and 1 <= per <= max_per)
  claim if succeeds { result * 10.power(places) == per * 1_000_000_000 }

  if places > Rate.places { fail :too_many_places }
  if not (1 <= per <= max_per) { fail :per_out_of_range }
  per * 10.pow(Rate.places - places)
}

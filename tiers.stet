// Tiered fees, commissions and usage charges, in exact arithmetic.

pub module

must not panic

part band, ladder, meaning

// Bands that have been checked. `Money` is the caller's own type, such as `Decimal(2)`.
pub type Schedule<Money: Decimal> { ladder: Ladder }

// Checks the bands, which go from the smallest quantities to the largest.
pub fn Schedule.new(bands: [Band<Money>]) -> Schedule<Money> fails ScheduleError {
  claim if succeeds { result.ladder.bands.size == bands.size }
  claim if succeeds {
    every at, band in bands {
      kept = result.ladder.bands[at]
      (kept.basis, kept.up_to, kept.rate) == (band.basis, band.up_to, band.rate)
        and (kept.flat, kept.minimum) == (band.flat.units, band.minimum.units)
        and kept.cap == band.cap?.units
    }
  }

  Schedule { ladder: Ladder.new(bands.map(band => in_coins(band))) }
}

// Returns the index of the one band that a quantity is in.
pub fn Schedule.band_of(self, quantity: Int) -> Size fails QuantityError {
  claim succeeds == covers(@ladder.bands, quantity)
  claim if succeeds { holds(@ladder.bands, result, quantity) }

  @ladder.band_of(quantity)
}

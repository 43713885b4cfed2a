// The types of money and the price lists that several files of tests use.
import tiers { Band, Schedule, Terms }

pub type Yen = Decimal(0)
pub type Usd = Decimal(2)
pub type Dinar = Decimal(3)
pub type Bitcoin = Decimal(8)
pub type Nano = Decimal(9)

pub fn one_band(band: Band<Usd>, rounding: Round = :half_up) -> Schedule<Usd> {
  Schedule<Usd>.new([band], rounding: rounding)
}

pub const flyer_bands: List<Band<Usd>> = [
  Band { basis: :graduated, up_to: 100, rate: 0.25, minimum: 10 },
  Band { basis: :graduated, up_to: 999, rate: 0.125, flat: 5 },
  Band { basis: :whole_quantity, rate: 0.06, flat: 40 },
]

pub fn flyers(terms: Terms<Usd>) -> Schedule<Usd> {
  Schedule<Usd>.new(flyer_bands).with_terms(terms)
}

pub fn freight(terms: Terms<Usd>) -> Schedule<Usd> {
  bands: List<Band<Usd>> = [
    Band { basis: :whole_quantity, up_to: 99, rate: 2 },
    Band { basis: :whole_quantity, up_to: 499, rate: 1.50 },
    Band { basis: :whole_quantity, up_to: 999, rate: 1.20 },
    Band { basis: :whole_quantity, rate: 0.55 },
  ]

  Schedule<Usd>.new(bands).with_terms(terms)
}

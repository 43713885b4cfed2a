// Price lists that several files of tests use.
import tiers { Band, Schedule, Terms }

pub type Usd = Decimal(2)

pub fn flyers(terms: Terms<Usd>) -> Schedule<Usd> {
  bands: List<Band<Usd>> = [
    Band { basis: :graduated, up_to: 100, rate: 0.25, minimum: 10 },
    Band { basis: :graduated, up_to: 999, rate: 0.125, flat: 5 },
    Band { basis: :whole_quantity, rate: 0.06, flat: 40 },
  ]

  Schedule<Usd>.new(bands).with_terms(terms)
}

pub fn freight(terms: Terms<Usd>) -> Schedule<Usd> {
  bands: List<Band<Usd>> = [
    Band { basis: :whole_quantity, up_to: 99, rate: 2 },
    Band { basis: :whole_quantity, up_to: 499, rate: 1.50 },
    Band { basis: :whole_quantity, up_to: 999, rate: 1.20 },
    Band { basis: :whole_quantity, rate: 0.55 },
  ]

  Schedule<Usd>.new(bands).with_terms(terms)
}

// The types that the comparisons' inputs are drawn from, and the bands and terms that they become.
import tiers { Band, Basis, Rate, Terms }
import ./model { Model }
import ./price_lists { Usd }

// The fewest and the most places that money can have, and some that are used in between.
pub type Currency = yen | usd | dinar | bitcoin | nano

// Narrow bands, with prices in quarters of a coin, so that ties and limits are often met.
pub type Few = Int where 0 <= it <= 12
pub type SmallPer = Int where 1 <= it <= 3

pub data SmallBand {
  basis: Basis,
  width: Few,
  rate: Few,
  flat: Few,
  minimum: Few,
  above_minimum: Few?,
}

pub fn small_model<Money: Decimal>(smalls: [SmallBand], per: Int, rounding: Round) -> Model<Money> {
  // With 8 or 9 places, no rate is exactly a quarter of a coin, so this takes the next one up.
  quarter_coin = 10.pow(9 - Money.places).ceil_div(4)
  var bands = List<Band<Money>>(), end = -1
  for small in smalls {
    end += small.width + 1
    bands.push(Band {
      basis: small.basis,
      up_to: end,
      rate: Rate.units(small.rate * quarter_coin),
      flat: Money.units(small.flat),
      minimum: Money.units(small.minimum),
      cap: small.above_minimum.map(above => Money.units(small.minimum + above)),
    })
  }

  Model { bands, per, rounding }
}

// Overall limits that are often among a small schedule's totals.
pub type Several = Int where 0 <= it <= 40
pub data SmallTerms { minimum: Several, above_minimum: Several? }

pub fn SmallTerms.terms(self, best_price: Bool) -> Terms<Usd> {
  cap = @above_minimum.map(above => Usd.units(@minimum + above))
  Terms { minimum: Usd.units(@minimum), cap, best_price }
}

pub type SmallStep = Int where 1 <= it <= 12

// Numbers of any size that a schedule accepts.
pub type Natural = Int where it >= 0
pub type Positive = Int where it >= 1
pub type AnyPer = Int where 1 <= it <= tiers.max_per
pub type Boundary = Int where 0 <= it < Int.max_value()
pub data LargeBand { basis: Basis, rate: Natural, flat: Natural, minimum: Natural, cap: Natural? }

pub fn LargeBand.band<Money: Decimal>(self, up_to: Int?) -> Band<Money> {
  Band {
    basis: @basis,
    up_to,
    rate: Rate.units(@rate),
    flat: Money.units(@flat),
    minimum: Money.units(@minimum),
    cap: @cap.map(cap => Money.units(max(cap, @minimum))),
  }
}

// Two bands, the second of which has no end, and a quantity and a budget to try on them.
pub data LargeCase {
  low: LargeBand,
  high: LargeBand,
  boundary: Boundary,
  per: AnyPer,
  rounding: Round,
  quantity: Natural,
  coins: Natural,
}

pub fn large_terms(minimum: Natural, cap: Natural?, best_price: Bool) -> Terms<Usd> {
  Terms { minimum: Usd.units(minimum), cap: cap.map(n => Usd.units(max(n, minimum))), best_price }
}

// The bands that a user writes, and what makes a list of them a schedule.
part of tiers

// A price in whole money, such as dollars, which can be much finer than a cent.
pub type Rate = Decimal(9)

// What a band's rate applies to.
// - `graduated`: only the units within the band. Its charge is added to the earlier bands' total.
// - `whole_quantity`: every unit. Its charge replaces the earlier bands' total.
pub type Basis = graduated | whole_quantity

// A band starts just after the one before it, or at 0, and includes `up_to`. Only the last band can
// leave that out, and it then has no end.
//
// Its charge is `flat` plus `rate` for each unit, raised to `minimum` or lowered to `cap`.
pub data Band<Money: Addable> {
  basis: Basis,
  up_to: Int? = none,
  rate: Rate = 0,
  flat: Money = 0,
  minimum: Money = 0,
  cap: Money? = none,
}

// Why a schedule was refused. A number is the index of the first band at fault, counting from 0.
pub type ScheduleError =
  | no_bands
  | empty_band(Size)
  | missing_end(Size)
  | negative_price(Size)
  | minimum_above_cap(Size)
  | total_too_large(Size)
  | per_out_of_range
  | too_many_places

ScheduleError is Shown {
  fn text(self) -> Text {
    match self {
      :no_bands => "a schedule needs at least one band"
      :empty_band(at) => "bands[{at}] has no quantities, since it ends before it starts"
      :missing_end(at) => "bands[{at}] needs an up_to, since it isn't the last band"
      :negative_price(at) => "bands[{at}] has a negative rate, flat part, minimum or cap"
      :minimum_above_cap(at) => "bands[{at}] has a minimum that's above its cap"
      :total_too_large(at) => "bands[{at}] starts or ends at a total too large for the money type"
      :per_out_of_range => "per has to be from 1 to {max_per}"
      :too_many_places => "money can't have more than {Rate.places} decimal places"
    }
  }
}

fn band_in_coins<Money: Decimal>(band: Band<Money>) -> Band<Int> {
  Band {
    basis: band.basis,
    up_to: band.up_to,
    rate: band.rate,
    flat: band.flat.units,
    minimum: band.minimum.units,
    cap: band.cap.map(cap => cap.units),
  }
}

fn Band.last(self) -> Int { @up_to else Int.max_value() }

// Returns what's wrong with a band, if anything is.
fn fault_in_band(bands: [Band<Int>], at: Size) -> ScheduleError? {
  require at < bands.size
  claim (result is none)
    == (has_quantities(bands, at) and has_sound_prices(bands[at]) and not lacks_end(bands, at))

  band = bands[at]
  end_before = if at == 0 { -1 } else { bands[at - 1].last() }
  if band.last() <= end_before { return :empty_band(at) }
  if band.up_to is none and at < bands.size - 1 { return :missing_end(at) }
  if band.rate < 0 or band.flat < 0 or band.minimum < 0 { return :negative_price(at) }
  cap = try band.cap
  if cap < 0 { return :negative_price(at) }
  if band.minimum > cap { :minimum_above_cap(at) } else { none }
}

// Returns a band's exact charge for some units, in ticks.
fn charge(band: Band<Int>, units: Int, scale: Scale) -> i128 {
  proved require has_sound_prices(band) and units >= 0
  claim result == charge_of(band, units, scale)

  // A rate times a quantity is below 2^126, and an amount of money is no more than a Carried.
  claim 0 <= result <= (1 << 126) + (1 << 125) - (1 << 121)

  raised = max(metered(band, units, scale), i128(band.minimum) * scale)
  if band.cap is some(cap) { min(raised, i128(cap) * scale) } else { raised }
}

// Returns what that charge would be with no minimum or cap.
fn metered(band: Band<Int>, units: Int, scale: Scale) -> i128 {
  i128(band.rate.units) * units + i128(band.flat) * scale
}

// A ladder is a schedule's bands, with money counted in coins, the money's smallest units. All the
// arithmetic is done in coins, so that one proof covers every type of money.
part of tiers

// `carried` has the exact total that each band adds its charge to, so that a total needs no loop.
type Ladder { bands: List<Band<Int>>, rounding: Rounding, carried: List<Carried> }
  claim are_sound(@bands)
  claim every later in 0..@bands.size {
    every at in 0..later { end_of(@bands[at]) < end_of(@bands[later]) }
  }

  claim @carried.size == @bands.size
  claim every at in 0..@bands.size { @carried[at] == carried_into(@bands, @rounding.scale, at) }
  claim every at in 1..@bands.size { boundary_fits(@bands, @rounding, at) }

// The ticks in a total that money can hold. The limit is a little over 2^63 coins at the largest
// scale.
type Carried = i128 where 0 <= it <= (1 << 125) - (1 << 121)

spec fn carried_into(bands: [Band<Int>], scale: Int, at: Int) -> Int {
  require 0 <= at < bands.size

  if at == 0 or bands[at].basis is :whole_quantity { return 0 }
  exact_in_band(bands, scale, at - 1, end_of(bands[at - 1]))
}

// Why a quantity was refused. `beyond_last_band` holds the largest quantity that has a band.
pub type QuantityError = negative | beyond_last_band(Int) | too_large

QuantityError is Shown {
  fn text(self) -> Text {
    match self {
      :negative => "a quantity can't be negative"
      :beyond_last_band(last) => "the schedule only goes up to a quantity of {last}"
      :too_large => "the quantity or its total is too large to represent"
    }
  }
}

fn Ladder.new(take bands: List<Band<Int>>, rounding: Rounding) -> Ladder fails ScheduleError {
  claim succeeds
    == (are_sound(old bands)
      and every at in 1..(old bands).size { boundary_fits(old bands, rounding, at) })
  claim if succeeds { result.bands == old bands and result.rounding == rounding }
  claim if fails error { is_wrong_with_bands(error, old bands, rounding) }

  if bands.is_empty() { fail :no_bands }
  for at in 0..bands.size {
    if fault_in_band(bands, at) is some(fault) { fail fault }
  }

  carried = carried_totals(bands, rounding)
  Ladder { bands, rounding, carried }
}

// Works out the total that each band adds its charge to. It refuses a boundary whose totals don't
// fit in money, so that only a quantity in the last band can ever be too large.
fn carried_totals(bands: [Band<Int>], rounding: Rounding) -> List<Carried> fails ScheduleError {
  proved require are_sound(bands)
  claim succeeds == every at in 1..bands.size { boundary_fits(bands, rounding, at) }
  claim if fails error { is_wrong_with_bands(error, bands, rounding) }
  claim if succeeds {
    result.size == bands.size
      and every at in 0..bands.size { result[at] == carried_into(bands, rounding.scale, at) }
  }

  var carried: List<Carried> = [0]
  for at in 1..bands.size {
    boundary = bands[at - 1].last()
    before = exact_total(bands, rounding.scale, at - 1, carried[at - 1], boundary)
    if rounding.round(before) > Int.max_value() { fail :total_too_large(at - 1) }

    carried.push(if bands[at].basis is :graduated { before } else { 0 })
    after = exact_total(bands, rounding.scale, at, carried[at], boundary + 1)
    if rounding.round(after) > Int.max_value() { fail :total_too_large(at) }
  }

  carried
}

// Returns the exact total for a quantity in this band, given the total that's carried into it.
fn exact_total(
  bands: [Band<Int>],
  scale: Scale,
  at: Size,
  carried: Carried,
  quantity: Int,
) -> Ticks {
  proved require are_sound(bands) and holds(bands, at, quantity)
  proved require carried == carried_into(bands, scale, at)
  claim result == exact_in_band(bands, scale, at, quantity)

  carried + charge(bands[at], quantity - units_before(bands, at), scale)
}

// Returns how many units a band leaves to the earlier bands to charge for.
fn units_before(bands: [Band<Int>], at: Size) -> Int {
  require at < bands.size

  if at > 0 and bands[at].basis is :graduated { bands[at - 1].last() } else { 0 }
}

fn Ladder.first_in(self, at: Size) -> Int {
  proved require at < @bands.size

  if at == 0 { 0 } else { @bands[at - 1].last() + 1 }
}

fn Ladder.band_of(self, quantity: Int) -> Size fails QuantityError {
  claim succeeds == covers(@bands, quantity)
  claim if fails error { @is_outside(error, quantity) }
  claim if succeeds { holds(@bands, result, quantity) }
  claim if succeeds {
    every at in 0..@bands.size { at == result or not holds(@bands, at, quantity) }
  }

  if quantity < 0 { fail :negative }
  at = @bands.partition_point(band => band.last() < quantity)
  if at == @bands.size { fail :beyond_last_band(@bands[at - 1].last()) }
  at
}

fn Ladder.ticks_for(self, at: Size, quantity: Int) -> Ticks {
  proved require holds(@bands, at, quantity)
  claim result == exact_in_band(@bands, @rounding.scale, at, quantity)

  exact_total(@bands, @rounding.scale, at, @carried[at], quantity)
}

// A ladder is a schedule whose money is counted in coins, the money's smallest units. All the
// arithmetic is done on ladders, so that one proof covers every type of money.
part of tiers

type Ladder { bands: List<Band<Int>> }
  claim are_sound(@bands)
  claim every later in 0..@bands.size {
    every at in 0..later { end_of(@bands[at]) < end_of(@bands[later]) }
  }

// Why a quantity was refused. `beyond_last_band` holds the largest quantity that has a band.
pub type QuantityError = negative | beyond_last_band(Int)

QuantityError is Shown {
  fn text(self) -> Text {
    match self {
      :negative => "a quantity can't be negative"
      :beyond_last_band(last) => "the schedule only goes up to a quantity of {last}"
    }
  }
}

fn Ladder.new(take bands: List<Band<Int>>) -> Ladder fails ScheduleError {
  claim succeeds == are_sound(old bands)
  claim if succeeds { result.bands == old bands }

  if bands.is_empty() { fail :no_bands }
  for at in 0..bands.size {
    if fault_in(bands, at) is some(fault) { fail fault }
  }

  Ladder { bands }
}

fn Ladder.band_of(self, quantity: Int) -> Size fails QuantityError {
  claim succeeds == covers(@bands, quantity)
  claim if succeeds { holds(@bands, result, quantity) }
  claim if succeeds {
    every at in 0..@bands.size { at == result or not holds(@bands, at, quantity) }
  }

  if quantity < 0 { fail :negative }
  at = @bands.partition_point(band => band.last() < quantity)
  if at == @bands.size { fail :beyond_last_band(@bands[at - 1].last()) }
  at
}

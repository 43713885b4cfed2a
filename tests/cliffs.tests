import tiers { Band, Cliff, Schedule }
import ./price_lists { Usd }

// The cliffs when 100 units at a dollar each are followed by this band.
fn cliffs_into(band: Band<Usd>) -> List<Cliff<Usd>> {
  Schedule<Usd>.new([Band { basis: :graduated, up_to: 100, rate: 1 }, band]).cliffs()
}

test "a lower rate on the whole quantity is a fall" {
  expect cliffs_into(Band { basis: :whole_quantity, rate: 0.80 })
    == [Cliff<Usd> { kind: :fall, quantity: 100, before: 100, after: 80.80 }]
}

test "a higher rate on the whole quantity, a flat part or a minimum is a jump" {
  band = each(
    Band<Usd> { basis: :whole_quantity, rate: 2 },
    Band<Usd> { basis: :graduated, rate: 1, flat: 101 },
    Band<Usd> { basis: :graduated, rate: 1, minimum: 102 },
  )

  expect cliffs_into(band) == [Cliff<Usd> { kind: :jump, quantity: 100, before: 100, after: 202 }]
}

test "a change of graduated rate is no cliff" {
  expect cliffs_into(Band { basis: :graduated, rate: each(0, 0.5, 900) }).is_empty()
}

test "a total that stays level, or rises by no more than the rate, is no cliff" {
  band = each(
    Band<Usd> { basis: :whole_quantity, flat: 100 },
    Band<Usd> { basis: :whole_quantity, rate: 0.995 },
    Band<Usd> { basis: :whole_quantity, rate: 0.50, flat: 50 },
  )

  expect cliffs_into(band).is_empty()
}

test "a cent that only rounding adds is no jump" {
  bands = [1, 2, 3, 4].map(up_to => Band<Usd> { basis: :graduated, up_to, rate: 0.004 })
  expect Schedule<Usd>.new(bands, rounding: each(Round.all)).cliffs().is_empty()
}

test "cliffs are in order, and the last band's end isn't one" {
  schedule = Schedule<Usd>.new([
    Band { basis: :whole_quantity, up_to: 0 },
    Band { basis: :whole_quantity, up_to: 1, flat: 5 },
    Band { basis: :whole_quantity, up_to: 9, flat: 5 },
    Band { basis: :whole_quantity, up_to: 20, flat: 4.99 },
  ])

  expect schedule.cliffs() == [
    Cliff<Usd> { kind: :jump, quantity: 0, before: 0, after: 5 },
    Cliff { kind: :fall, quantity: 9, before: 5, after: 4.99 },
  ]
}

test "a flat part is no jump if its band's cap is no more than one unit's rate" {
  low = Band<Usd> { basis: :graduated, up_to: 10, rate: 0.01 }
  high = Band<Usd> { basis: :graduated, rate: 100, flat: 50, cap: 100 }
  schedule = Schedule<Usd>.new([low, high])
  expect schedule.total(10) == 0.10 and schedule.total(11) == 100.10
  expect schedule.cliffs().is_empty()
  expect Schedule<Usd>.new([low, Band { ..high, cap: 100.01 }]).cliffs()
    == [Cliff<Usd> { kind: :jump, quantity: 10, before: 0.10, after: 100.11 }]
}

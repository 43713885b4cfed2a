import tiers { Band, Schedule }
import ./price_lists { Nano, Usd, Yen }

type TooFine = Decimal(10)

fn totals(bands: [Band<Usd>], quantities: [Int]) -> List<Usd> {
  schedule = Schedule<Usd>.new(bands)
  quantities.map(quantity => schedule.total(quantity))
}

test "a graduated rate applies only within its band" {
  bands: List<Band<Usd>> = [
    Band { basis: :graduated, up_to: 5, rate: 7 },
    Band { basis: :graduated, up_to: 10, rate: 6.50 },
    Band { basis: :graduated, rate: 6 },
  ]

  expect totals(bands, [0, 1, 5, 6, 20]) == [0, 7, 35, 41.50, 127.50]
}

test "a whole-quantity rate applies to every unit" {
  bands: List<Band<Usd>> = [
    Band { basis: :whole_quantity, up_to: 5, rate: 7 },
    Band { basis: :whole_quantity, up_to: 10, rate: 6.50 },
    Band { basis: :whole_quantity, rate: 6 },
  ]

  expect totals(bands, [0, 1, 5, 6, 20]) == [0, 7, 35, 39, 120]
}

test "a graduated band adds to a whole-quantity band, which replaced the bands before it" {
  bands: List<Band<Usd>> = [
    Band { basis: :graduated, up_to: 10, rate: 5, flat: 100 },
    Band { basis: :whole_quantity, up_to: 20, rate: 3 },
    Band { basis: :graduated, rate: 1 },
  ]

  expect totals(bands, [10, 11, 20, 21]) == [150, 33, 60, 61]
}

test "a minimum and a cap include the flat part, and only limit their own band" {
  bands: List<Band<Usd>> = [
    Band { basis: :graduated, up_to: 100, rate: 1, flat: 2, minimum: 5, cap: 50 },
    Band { basis: :graduated, rate: 1, minimum: 3 },
  ]

  expect totals(bands, [0, 3, 4, 48, 49, 100, 101, 104]) == [5, 5, 6, 50, 50, 50, 53, 54]
}

test "a first band that holds only 0 makes it free" {
  bands: List<Band<Usd>> = [
    Band { basis: :graduated, up_to: 0 },
    Band { basis: :graduated, rate: 1, flat: 4 },
  ]

  expect totals(bands, [0, 1]) == [0, 5]
}

test "a total is rounded once, and not band by band" {
  bands = [1, 2, 3].map(up_to => Band<Usd> { basis: :graduated, up_to, rate: 0.004 })
  expect totals(bands, [1, 2, 3]) == [0, 0.01, 0.01]
}

test "a half goes up, unless another mode is chosen" {
  bands = [Band<Usd> { basis: :graduated, rate: 1.005 }]
  expect Schedule<Usd>.new(bands).total(1) == 1.01
  expect Schedule<Usd>.new(bands, rounding: :half_even).total(1) == 1.00
}

test "a rate can be for several units, and no fraction of it is lost" {
  by_minute = Schedule<Usd>.new([Band { basis: :graduated, rate: 0.10 }], per: 60, rounding: :down)
  expect by_minute.total(59) == 0.09 and by_minute.total(60) == 0.10
  expect by_minute.total(60_000_000_000_000) == 100_000_000_000
}

test "money can have from 0 to 9 places" {
  expect Schedule<Yen>.new([Band { basis: :graduated, rate: 0.5, flat: 3 }]).total(3) == 5
  expect Schedule<Nano>.new([Band { basis: :graduated, rate: 0.000000001 }]).total(3) == 0.000000003
  expect Schedule<TooFine>.new([Band { basis: :graduated }]) fails :too_many_places
}

test "a per that's out of range is refused" {
  per = each(0, -1, tiers.max_per + 1)
  expect Schedule<Usd>.new([Band { basis: :graduated }], per) fails :per_out_of_range
}

test "a total that money can't hold is refused" {
  schedule = Schedule<Usd>.new([Band { basis: :graduated, rate: 0.01, flat: 0.01 }])
  expect schedule.total(Int.max_value() - 1) == Usd.units(Int.max_value())
  expect schedule.total(Int.max_value()) fails :too_large
}

test "a schedule is refused if money can't hold a total at one of its boundaries" {
  dear = Band<Usd> { basis: :whole_quantity, rate: 1000 }
  free = Band<Usd> { basis: :whole_quantity }
  expect Schedule<Usd>.new([Band { ..dear, up_to: 1 << 60 }, free]) fails :total_too_large(0)
  expect Schedule<Usd>.new([Band { ..free, up_to: 1 << 60 }, dear]) fails :total_too_large(1)
}

test "the largest of every number at once doesn't overflow" {
  most = Yen.units(Int.max_value())
  band = Band<Yen> { basis: :graduated, rate: tiers.Rate.units(Int.max_value()), flat: most }
  first = Band { ..band, up_to: 0 }
  schedule = Schedule<Yen>.new([first, Band { ..band, cap: 0 }], tiers.max_per)
  expect schedule.total(Int.max_value()) == most
  expect Schedule<Yen>.new([band], tiers.max_per).total(Int.max_value()) fails :too_large
}

import tiers { Band, Schedule }
import ./price_lists { Usd, one_band }

test "a budget is spent band by band" {
  schedule = Schedule<Usd>.new([
    Band { basis: :graduated, up_to: 10, rate: 2 },
    Band { basis: :graduated, up_to: 20, rate: 1, flat: 5 },
  ])

  expect schedule.affordable(0) == :largest(0)
  expect schedule.affordable(25.99) == :largest(10)
  expect schedule.affordable(26) == :largest(11)
  expect schedule.affordable(1000) == :largest(20)
}

test "a bigger order that costs less is found, even past a band that costs too much" {
  schedule = Schedule<Usd>.new([
    Band { basis: :whole_quantity, up_to: 99, rate: 1 },
    Band { basis: :whole_quantity, up_to: 199, rate: 0.90 },
    Band { basis: :whole_quantity, rate: 0.40 },
  ])

  expect schedule.affordable(79.99) == :largest(79)
  expect schedule.affordable(80) == :largest(200)
  expect schedule.affordable(85) == :largest(212)
}

test "a budget below the minimum covers nothing" {
  schedule = one_band(Band { basis: :graduated, rate: 1, minimum: 5 })
  expect schedule.affordable(4.99) == :nothing
  expect schedule.affordable(5) == :largest(5)
}

test "a negative budget doesn't even cover what's free" {
  expect one_band(Band { basis: :graduated }).affordable(-0.01) == :nothing
}

test "a budget that reaches the last band's cap has no limit, unless the band has an end" {
  capped = Band<Usd> { basis: :graduated, rate: 1, cap: 50 }
  expect one_band(capped).affordable(49.99) == :largest(49)
  expect one_band(capped).affordable(50) == :unlimited
  expect one_band(Band { ..capped, up_to: 700 }).affordable(50) == :largest(700)
  expect one_band(Band { basis: :graduated, flat: 9 }).affordable(9) == :unlimited
}

test "it's the rounded total that has to be within the budget" {
  band = Band<Usd> { basis: :graduated, rate: 0.001 }
  expect one_band(band, :up).affordable(0.02) == :largest(20)
  expect one_band(band, :half_up).affordable(0.02) == :largest(24)
  expect one_band(band, :half_even).affordable(0.02) == :largest(25)
  expect one_band(band, :half_even).affordable(0.03) == :largest(34)
  expect one_band(band, :down).affordable(0.02) == :largest(29)
}

test "the largest budget has an exact answer" {
  schedule = one_band(Band { basis: :graduated, rate: 0.02 })
  expect schedule.affordable(Usd.units(Int.max_value())) == :largest(Int.max_value() / 2)
}

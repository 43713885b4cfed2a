import tiers { Band, BreakPoint, Schedule, Terms }
import ./price_lists { Usd, flyers, freight }

test "a break point is the same whether best price is on or off" {
  expect flyers(Terms { best_price: each(true, false) }).break_points()
    == [BreakPoint<Usd> { first: 661, charged_as: 1000, total: 100 }]
}

test "a stretch that spans several bands has one break point" {
  expect freight(Terms { best_price: each(true, false) }).break_points() == [
    BreakPoint<Usd> { first: 76, charged_as: 100, total: 150 },
    BreakPoint { first: 367, charged_as: 1000, total: 550 },
  ]
}

test "break points go by the overall minimum and cap" {
  best_price = each(true, false)
  expect flyers(Terms { minimum: 120, best_price }).break_points()
    == [BreakPoint<Usd> { first: 821, charged_as: 1000, total: 120 }]
  expect flyers(Terms { cap: 90, best_price }).break_points().is_empty()
}

test "a stretch can start at 0, or just after the quantity that the last one is charged as" {
  schedule = Schedule<Usd>.new([
    Band { basis: :whole_quantity, up_to: 4, flat: 9 },
    Band { basis: :whole_quantity, up_to: 9, rate: 1 },
    Band { basis: :whole_quantity, flat: 5 },
  ])

  expect schedule.break_points() == [
    BreakPoint<Usd> { first: 0, charged_as: 5, total: 5 },
    BreakPoint { first: 6, charged_as: 10, total: 5 },
  ]
}

test "one band has no break points" {
  expect Schedule<Usd>.new([Band { basis: :whole_quantity, rate: 1 }]).break_points().is_empty()
}

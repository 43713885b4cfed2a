import tiers { Adjustment, Band, BreakPoint, Cliff, Line, Quote, Schedule, Terms }
import ./bills { Bill, by_minimum, expect_bill }
import ./price_lists { Usd, flyer_bands, flyers, freight }

const best = Terms<Usd> { best_price: true }

test "an order is charged as a larger one that costs less, and gets its lines" {
  expect flyers(best).quote(each(661, 905)) == Quote<Usd> {
    charged_as: 1000,
    lines: [Line { band: 2, units: 1000, amount: 100 }],
    total: 100,
  }

  expect flyers(best).band_of(905) == 1
  expect_bill(flyers(Terms {}), 905, Bill { lines: [25, 105.63], total: 130.63 })
}

test "an order isn't moved for a tie" {
  expect_bill(flyers(best), 660, Bill { lines: [25, 75], total: 100 })
  expect_bill(freight(best), 75, Bill { lines: [150], total: 150 })
  expect_bill(freight(best), 76, Bill { moved_to: 100, lines: [150], total: 150 })
}

test "an order can be moved past a band" {
  expect_bill(freight(best), 366, Bill { lines: [549], total: 549 })
  expect_bill(freight(best), each(367, 450, 500, 700), Bill {
    moved_to: 1000,
    lines: [550],
    total: 550,
  })
}

test "of two larger orders whose rounded totals tie, the smaller is charged" {
  schedule = Schedule<Usd>.new([
    Band { basis: :whole_quantity, up_to: 1, flat: 9 },
    Band { basis: :whole_quantity, up_to: 2, flat: 5, rate: 0.002 },
    Band { basis: :whole_quantity, flat: 5 },
  ])

  expect_bill(schedule.with_terms(best), 0, Bill { moved_to: 2, lines: [5], total: 5 })
}

test "extra amounts, budgets and cliffs go by the best price" {
  expect flyers(best).extra(905, 95) == 0 and flyers(best).extra(600, 305) == 7.50
  expect flyers(best).affordable(99.99) == :largest(659)
  expect flyers(best).affordable(100) == :largest(1000)
  expect flyers(best).cliffs()
    == [Cliff<Usd> { kind: :jump, quantity: 100, before: 25, after: 30.13 }]
  expect freight(best).cliffs().is_empty()
}

test "best price compares prices that were raised to the overall minimum" {
  schedule = flyers(Terms { minimum: 120, best_price: true })
  expect_bill(schedule, 820, Bill { lines: [25, 95], total: 120 })
  expect schedule.quote(905) == Quote<Usd> {
    charged_as: 1000,
    lines: [Line { band: 2, units: 1000, amount: 100 }],
    adjustment: Adjustment { limit: :minimum, amount: 20 },
    total: 120,
  }

  expect schedule.cliffs().is_empty()
  expect schedule.affordable(120) == :largest(1333)
}

test "best price compares prices that were lowered to the overall cap" {
  schedule = flyers(Terms { cap: 90, best_price: true })
  expect schedule.quote(905) == Quote<Usd> {
    charged_as: 905,
    lines: [Line { band: 0, units: 100, amount: 25 }, Line { band: 1, units: 805, amount: 105.63 }],
    adjustment: Adjustment { limit: :cap, amount: -40.63 },
    total: 90,
  }

  expect schedule.affordable(89.99) == :largest(579)
}

test "an order can be moved to the largest Int" {
  schedule = Schedule<Usd>.new([
    Band { basis: :graduated, up_to: Int.max_value() - 1, rate: 0.001 },
    Band { basis: :whole_quantity, flat: 1 },
  ])

  expect_bill(schedule.with_terms(best), 1005, Bill {
    moved_to: Int.max_value(),
    lines: [1],
    total: 1,
  })
}

test "an order can be moved into a band with no prices" {
  plain = Schedule<Usd>.new([flyer_bands[0], flyer_bands[1], Band { basis: :whole_quantity }])
  free = plain.with_terms(best)
  expect free.quote(905)
    == Quote<Usd> { charged_as: 1000, lines: [Line { band: 2, units: 1000, amount: 0 }], total: 0 }

  expect free.break_points() == [BreakPoint<Usd> { first: 0, charged_as: 1000, total: 0 }]

  raised = plain.with_terms(Terms { minimum: 25, best_price: true })
  bill = Bill { moved_to: 1000, lines: [0], adjustment: by_minimum(25), total: 25 }
  expect_bill(raised, 905, bill)
  expect raised.break_points() == [BreakPoint<Usd> { first: 101, charged_as: 1000, total: 25 }]
}

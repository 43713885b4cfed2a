import tiers { Band, BreakPoint, Cliff, Line, Quote, Schedule, Terms, TermsError }
import ./bills { Bill, by_cap, by_minimum, expect_bill }
import ./price_lists { Usd, Yen, flyers, one_band }

const cent_each = Band<Usd> { basis: :graduated, rate: 0.01 }

test "a total goes to the nearest multiple of the step, and the quote shows the difference" {
  schedule = flyers(Terms { cash_step: 0.05 })
  expect schedule.quote(905) == Quote<Usd> {
    charged_as: 905,
    lines: [Line { band: 0, units: 100, amount: 25 }, Line { band: 1, units: 805, amount: 105.63 }],
    adjustment: none,
    cash_rounding: 0.02,
    total: 130.65,
  }

  expect_bill(schedule, 904, Bill { lines: [25, 105.50], total: 130.50 })
  expect_bill(schedule, 1002, Bill { lines: [100.12], cash_rounding: -0.02, total: 100.10 })
}

test "extra amounts and cliffs go by the stepped prices" {
  schedule = flyers(Terms { cash_step: 0.05 })
  expect schedule.extra(1002, 1) == 0.10
  expect schedule.cliffs() == [
    Cliff<Usd> { kind: :jump, quantity: 100, before: 25, after: 30.15 },
    Cliff { kind: :fall, quantity: 999, before: 142.40, after: 100 },
  ]
}

test "budgets and break points go by the stepped prices" {
  schedule = flyers(Terms { cash_step: 1 })
  expect schedule.total(41) == 10 and schedule.total(42) == 11
  expect schedule.affordable(each(100, 100.99)) == :largest(1008)
  expect schedule.affordable(99.99) == :largest(655)
  expect schedule.break_points() == [BreakPoint<Usd> { first: 664, charged_as: 1000, total: 100 }]
}

test "best price doesn't move an order that the step makes a tie" {
  schedule = flyers(Terms { cash_step: 1, best_price: true })
  expect_bill(schedule, 663, Bill { lines: [25, 75.38], cash_rounding: -0.38, total: 100 })
  expect_bill(schedule, 664, Bill { moved_to: 1000, lines: [100], total: 100 })
  expect schedule.cliffs() == [Cliff<Usd> { kind: :jump, quantity: 100, before: 25, after: 30 }]
}

test "half a step goes up, whatever the schedule's rounding mode" {
  schedule = one_band(cent_each, each(Round.all)).with_terms(Terms { cash_step: 0.10 })
  expect [4, 5, 25].map(quantity => schedule.total(quantity)) == [0, 0.10, 0.30]
  expect schedule.cliffs().is_empty()
  expect schedule.affordable(0) == :largest(4) and schedule.affordable(0.19) == :largest(14)
  expect schedule.affordable(-0.01) == :nothing
}

test "the step rounds the rounded total, and not the exact one" {
  schedule = one_band(Band { basis: :graduated, rate: 0.045 }).with_terms(Terms { cash_step: 0.10 })
  expect_bill(schedule, 1, Bill { lines: [0.05], cash_rounding: 0.05, total: 0.10 })
}

test "the step alone makes no jump, and can flatten one" {
  plain = Schedule<Usd>.new([
    Band { basis: :graduated, up_to: 10, rate: 0.01 },
    Band { basis: :graduated, up_to: 20, rate: 0.01, flat: 0.01 },
    Band { basis: :graduated, rate: 0.01, flat: 0.05 },
  ])

  expect plain.cliffs().map(cliff => (cliff.kind, cliff.quantity)) == [(:jump, 10), (:jump, 20)]
  expect plain.with_terms(Terms { cash_step: 0.05 }).cliffs()
    == [Cliff<Usd> { kind: :jump, quantity: 20, before: 0.20, after: 0.25 }]

  // Here the total goes from 0.10 to 0.15, but the rate of 0.01 took it from 0.12 to 0.13.
  smooth = Schedule<Usd>.new([
    Band { basis: :graduated, up_to: 12, rate: 0.01 },
    Band { basis: :graduated, rate: 0.01 },
  ])

  expect smooth.with_terms(Terms { cash_step: 0.05 }).cliffs().is_empty()
}

test "a flat part that the step hides at its boundary makes no cliff, there or later" {
  plain = Schedule<Usd>.new([
    Band { basis: :graduated, up_to: 10, rate: 1 },
    Band { basis: :graduated, rate: 0.01, flat: 2.40 },
  ])

  expect plain.cliffs() == [Cliff<Usd> { kind: :jump, quantity: 10, before: 10, after: 12.41 }]

  schedule = plain.with_terms(Terms { cash_step: 5 })
  expect schedule.cliffs().is_empty()
  expect [10, 11, 19, 20].map(quantity => schedule.total(quantity)) == [10, 10, 10, 15]
}

test "the step can take a total past a band's own cap" {
  band = Band<Usd> { basis: :graduated, rate: 1, cap: 9.50 }
  schedule = one_band(band).with_terms(Terms { cash_step: 1 })
  expect schedule.quote(20) == Quote<Usd> {
    charged_as: 20,
    lines: [Line { band: 0, units: 20, amount: 9.50, limit: :cap }],
    adjustment: none,
    cash_rounding: 0.50,
    total: 10,
  }

  expect schedule.affordable(9.50) == :largest(9) and schedule.affordable(10) == :unlimited
}

test "the adjustment is the one that there would be without a step" {
  schedule = flyers(Terms { minimum: 25, cap: 120, cash_step: 1 })
  expect_bill(schedule, 99, Bill { lines: [24.75], adjustment: by_minimum(0.25), total: 25 })
  expect_bill(schedule, 821, Bill { lines: [25, 95.13], adjustment: by_cap(-0.13), total: 120 })
  expect schedule.quote(819).adjustment is none and schedule.quote(819).cash_rounding == 0.12
}

test "the step never takes a total past the overall cap" {
  schedule = flyers(Terms { cap: 100.14, cash_step: 0.05 })
  expect_bill(schedule, 905, Bill {
    lines: [25, 105.63],
    adjustment: by_cap(-30.49),
    cash_rounding: -0.04,
    total: 100.10,
  })

  // The bands charge 100.13, which is under the cap, but nearest to 100.15.
  expect_bill(schedule, 661, Bill { lines: [25, 75.13], cash_rounding: -0.03, total: 100.10 })
  expect schedule.affordable(100.10) == :unlimited and schedule.affordable(100.09) == :largest(1001)
  expect schedule.break_points() == [BreakPoint<Usd> { first: 661, charged_as: 1000, total: 100 }]
  expect flyers(Terms { cap: 100.04, cash_step: 0.05 }).break_points().is_empty()
}

test "the step never takes a total below the overall minimum" {
  schedule = flyers(Terms { minimum: 10.20, cash_step: 1 })
  expect_bill(schedule, 0, Bill {
    lines: [10],
    adjustment: by_minimum(0.20),
    cash_rounding: 0.80,
    total: 11,
  })

  expect_bill(schedule, 41, Bill { lines: [10.25], cash_rounding: 0.75, total: 11 })
  expect schedule.affordable(10.99) == :nothing and schedule.affordable(11) == :largest(45)
}

test "a limit that isn't a multiple changes nothing where the nearest one is within it" {
  schedule = flyers(Terms { minimum: 10.04, cap: 120.02, cash_step: 0.05 })
  expect_bill(schedule, 0, Bill {
    lines: [10],
    adjustment: by_minimum(0.04),
    cash_rounding: 0.01,
    total: 10.05,
  })

  expect_bill(schedule, 905, Bill {
    lines: [25, 105.63],
    adjustment: by_cap(-10.61),
    cash_rounding: -0.02,
    total: 120,
  })
}

test "keeping a total above the minimum makes no jump" {
  // Both totals are 32.00, though the rate only explains 31.23, which is nearest to 31.
  cliffs = flyers(Terms { minimum: 31.10, cash_step: 1 }).cliffs()
  expect cliffs.map(cliff => cliff.quantity) == [999]
}

test "terms are refused if no multiple of the step is within their limits" {
  expect flyers(Terms {
    minimum: 10.01,
    cap: 10.04,
    cash_step: 0.05,
  }) fails :cash_step_misses_limits

  expect flyers(Terms { minimum: 10.01, cap: 10.05, cash_step: 0.05 }).total(0) == 10.05
  expect flyers(Terms { minimum: 10, cap: 10.04, cash_step: 0.05 }).total(905) == 10
  expect "{TermsError.cash_step_misses_limits}"
    == "no multiple of the cash step is within the overall limits"
}

test "a cap that's above zero but below the step is refused" {
  terms = each(
    Terms<Usd> { cap: 0.99, cash_step: 1 },
    Terms<Usd> { cap: 0.01, cash_step: 0.05 },
    Terms<Usd> { cap: 0.04, cash_step: 0.05 },
  )

  best_price = each(true, false)
  expect flyers(Terms { ..terms, best_price }) fails :overall_cap_below_cash_step
  expect "{TermsError.overall_cap_below_cash_step}" == "the overall cap is below the cash step"
}

test "other mistakes in the limits are reported before a cap that's below the step" {
  terms = Terms<Usd> { cap: 0.99, cash_step: 1 }
  expect flyers(Terms { ..terms, minimum: 0.50 }) fails :cash_step_misses_limits
  expect flyers(Terms { ..terms, minimum: 1 }) fails :overall_minimum_above_cap
  expect flyers(Terms { ..terms, minimum: -0.01 }) fails :negative_overall_minimum
  expect flyers(Terms { ..terms, cap: -0.01 }) fails :negative_overall_cap
}

test "a cap that equals the step is accepted" {
  schedule = flyers(Terms { cap: 1, cash_step: 1 })
  expect_bill(schedule, 905, Bill { lines: [25, 105.63], adjustment: by_cap(-129.63), total: 1 })
  expect schedule.affordable(0.99) == :nothing and schedule.affordable(1) == :unlimited
}

test "a cap that's just short of two steps bills one" {
  schedule = flyers(Terms { cap: 1.99, cash_step: 1 })
  expect_bill(schedule, 905, Bill {
    lines: [25, 105.63],
    adjustment: by_cap(-128.64),
    cash_rounding: -0.99,
    total: 1,
  })
}

test "a cap of zero asks for free orders, even with a step" {
  schedule = flyers(Terms { cap: 0, cash_step: 1 })
  expect_bill(schedule, 905, Bill { lines: [25, 105.63], adjustment: by_cap(-130.63), total: 0 })
  expect schedule.affordable(0) == :unlimited
}

test "a small cap is accepted with no step, or a smaller one" {
  expect flyers(Terms { cap: 0.99 }).total(905) == 0.99
  expect flyers(Terms { cap: 0.99, cash_step: 0.01 }).total(905) == 0.99
}

test "a cap has to reach the step in money with no decimal places too" {
  plain = Schedule<Yen>.new([Band { basis: :graduated, rate: 3 }])
  expect plain.with_terms(Terms { cap: 9, cash_step: 10 }) fails :overall_cap_below_cash_step

  schedule = plain.with_terms(Terms { cap: 10, cash_step: 10 })
  expect [1, 2, 100].map(quantity => schedule.total(quantity)) == [0, 10, 10]
}

test "a step that's zero or negative is refused" {
  expect flyers(Terms { cash_step: each(0, -0.05) }) fails :cash_step_not_positive
  expect "{TermsError.cash_step_not_positive}" == "the cash step can't be zero or negative"
}

test "mistakes in the limits are reported in order, and before a step of zero" {
  terms = Terms<Usd> { cash_step: 0 }
  expect flyers(Terms { ..terms, minimum: -1, cap: -2 }) fails :negative_overall_minimum
  expect flyers(Terms { ..terms, minimum: 3, cap: -2 }) fails :negative_overall_cap
  expect flyers(Terms { ..terms, minimum: 3, cap: 2 }) fails :overall_minimum_above_cap
  expect flyers(Terms { ..terms, minimum: 1, cap: 2 }) fails :cash_step_not_positive
}

test "a step of one cent changes nothing, and nor does having none" {
  terms = each(Terms<Usd> { cash_step: 0.01 }, Terms<Usd> {})
  expect_bill(flyers(terms), 905, Bill { lines: [25, 105.63], total: 130.63 })
}

// The largest amount of money is 92,233,720,368,547,758.07.
const most = Int.max_value()

test "a total that the step rounds up to more than money can hold is refused" {
  schedule = one_band(cent_each).with_terms(Terms { cash_step: 0.10 })
  expect schedule.total(most - 3) == Usd.units(most - 7)
  expect schedule.total(most - 2) fails :too_large
  expect schedule.quote(most - 2) fails :too_large
  expect schedule.affordable(Usd.units(most)) == :largest(most - 3)
}

test "terms are refused if the step rounds a boundary's total up to more than money can hold" {
  dear = Band<Usd> { basis: :whole_quantity, flat: Usd.units(most) }
  free = Band<Usd> { basis: :whole_quantity }
  (low, high) = each((dear, free), (free, dear))
  plain = Schedule<Usd>.new([Band { ..low, up_to: 1 }, high])
  expect plain.with_terms(Terms { cash_step: 0.10 }) fails :cash_total_too_large
  expect "{TermsError.cash_total_too_large}"
    == "the cash step makes a boundary's total too large for the money type"

  // These round the same total down.
  terms = each(Terms<Usd> { cash_step: 1 }, Terms<Usd> { cash_step: 0.10, cap: Usd.units(most) })
  expect plain.with_terms(terms).cliffs().map(cliff => max(cliff.before, cliff.after))
    == [Usd.units(most - 7)]
}

test "the step can round down to a total whose lines are too large to quote" {
  schedule = one_band(Band { basis: :graduated, rate: 0.02 }).with_terms(Terms { cash_step: 1 })
  largest = most / 2 + 21
  expect schedule.affordable(Usd.units(most)) == :largest(largest)
  expect schedule.total(largest) == Usd.units(most - 7)
  expect schedule.quote(largest) fails :too_large
  expect schedule.total(largest + 1) fails :too_large
}

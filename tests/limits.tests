// The overall minimum and cap.
import tiers { Band, Cliff, Schedule, Terms, TermsError }
import ./bills { Bill, by_cap, by_minimum, expect_bill }
import ./price_lists { Usd, flyers }

// Sales are counted in cents.
fn commission() -> Schedule<Usd> {
  bands: List<Band<Usd>> = [
    Band { basis: :graduated, up_to: 1_000_000, rate: 0.02 },
    Band { basis: :graduated, rate: 0.01 },
  ]

  Schedule<Usd>.new(bands, per: 100).with_terms(Terms { minimum: 25, cap: 500 })
}

test "a rounded total below the overall minimum is raised to it, even for 0" {
  expect_bill(commission(), 0, Bill { lines: [0], adjustment: by_minimum(25), total: 25 })
  expect_bill(commission(), 50_000, Bill { lines: [10], adjustment: by_minimum(15), total: 25 })
  expect_bill(commission(), 124_974, Bill {
    lines: [24.99],
    adjustment: by_minimum(0.01),
    total: 25,
  })

  expect_bill(commission(), 124_975, Bill { lines: [25], total: 25 })
}

test "a rounded total above the overall cap is lowered to it" {
  expect_bill(commission(), 4_000_049, Bill { lines: [200, 300], total: 500 })
  expect_bill(commission(), 6_000_000, Bill {
    lines: [200, 500],
    adjustment: by_cap(-200),
    total: 500,
  })

  expect commission().extra(0, 6_000_000) == 475
}

test "a budget covers nothing below the overall minimum, and everything from the cap" {
  expect commission().affordable(24.99) == :nothing
  expect commission().affordable(25) == :largest(125_024)
  expect commission().affordable(499.99) == :largest(3_999_949)
  expect commission().affordable(500) == :unlimited

  with_end = Schedule<Usd>.new([Band { basis: :graduated, up_to: 700, rate: 1, flat: 60 }])
  expect with_end.with_terms(Terms { cap: 50 }).affordable(50) == :largest(700)
}

test "cliffs go by the limited totals, and a boundary that they flatten isn't listed" {
  expect flyers(Terms { minimum: 35, cap: 110 }).cliffs()
    == [Cliff<Usd> { kind: :fall, quantity: 999, before: 110, after: 100 }]
  expect flyers(Terms { minimum: 28 }).cliffs() == [
    Cliff<Usd> { kind: :jump, quantity: 100, before: 28, after: 30.13 },
    Cliff { kind: :fall, quantity: 999, before: 142.38, after: 100 },
  ]
}

test "a jump is counted from the exact amount, raised to the overall minimum" {
  // From 30, the rate of 0.125 explains 30.13.
  expect flyers(Terms { minimum: 30 }).cliffs().map(cliff => cliff.quantity) == [999]

  // The totals are 25.00 and 25.01. The rate explains that from 25, but not from 24.996.
  plain = Schedule<Usd>.new([
    Band { basis: :graduated, up_to: 1, rate: 24.996 },
    Band { basis: :graduated, rate: 0.006, flat: 0.01 },
  ])

  expect plain.cliffs().size == 1
  expect plain.with_terms(Terms { minimum: 25 }).cliffs().is_empty()
}

test "an overall cap gives a total whose lines are too large to quote" {
  plain = Schedule<Usd>.new([Band { basis: :graduated, rate: 1000 }])
  capped = plain.with_terms(Terms { cap: 500 })
  expect capped.total(1_000_000_000_000_000) == 500
  expect capped.extra(0, 1_000_000_000_000_000) == 500
  expect capped.quote(1_000_000_000_000_000) fails :too_large
  expect plain.total(1_000_000_000_000_000) fails :too_large
}

test "an overall limit can't be negative, and the minimum can equal the cap but not pass it" {
  expect flyers(Terms { minimum: -0.01 }) fails :negative_overall_minimum
  expect flyers(Terms { cap: -0.01 }) fails :negative_overall_cap
  expect flyers(Terms { minimum: 50.01, cap: 50 }) fails :overall_minimum_above_cap
  expect flyers(Terms { minimum: 50, cap: 50 }).total(each(0, 100, 999, Int.max_value())) == 50
}

test "a refusal says which term is wrong" {
  expect "{TermsError.negative_overall_minimum}" == "the overall minimum can't be negative"
  expect "{TermsError.negative_overall_cap}" == "the overall cap can't be negative"
  expect "{TermsError.overall_minimum_above_cap}"
    == "the overall minimum can't be above the overall cap"
}

test "new terms replace the old ones" {
  expect flyers(Terms { minimum: 35 }).with_terms(Terms { cap: 110 }).total(0) == 10
}

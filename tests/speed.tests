// Schedules with so many bands that a slow call would run out of time.
import tiers { Band, BreakPoint, Schedule, Terms }
import ./price_lists { Usd }

const count = 100_000

// Each band has one quantity, and costs a cent less than the one before it.
fn falling_prices(terms: Terms<Usd>) -> Schedule<Usd> {
  bands = List.filled_by(count, at => Band<Usd> {
    basis: :whole_quantity,
    up_to: at,
    flat: Usd.units(count - at),
  })

  Schedule<Usd>.new(bands).with_terms(terms)
}

test "a schedule can have a hundred thousand bands" {
  bands = List.filled_by(count, at => Band<Usd> {
    basis: :graduated,
    up_to: at + 1,
    rate: 0.005,
    flat: 1,
  })

  schedule = Schedule<Usd>.new(bands)
  expect schedule.quote(count).lines.sum(line => line.amount) == 100_500
  expect schedule.affordable(2.01) == :largest(2)
  expect schedule.cliffs().size == count - 1

  // This would run out of time if one of these calls went through the bands one by one.
  for quantity in 1..=count {
    expect schedule.band_of(quantity) == quantity - 1
    expect schedule.total(quantity) == Usd.units(quantity * 100 + (quantity + 1) / 2)
    expect schedule.extra(quantity, 0) == 0
  }
}

test "best price is fast on a hundred thousand bands" {
  // Every order is moved to the last band.
  schedule = falling_prices(Terms { cap: 900, best_price: true })
  expect schedule.break_points()
    == [BreakPoint<Usd> { first: 0, charged_as: count - 1, total: 0.01 }]
  expect schedule.affordable(0) == :nothing and schedule.cliffs().is_empty()

  // This would run out of time if one of these calls searched the later bands.
  for quantity in 0..count {
    expect schedule.total(quantity) == 0.01 and schedule.quote(quantity).charged_as == count - 1
  }
}

test "a cash step is fast on a hundred thousand bands" {
  // The last 149 prices all come to 1.00.
  schedule = falling_prices(Terms { minimum: 1, cash_step: 1 })
  expect schedule.break_points()
    == [BreakPoint<Usd> { first: 0, charged_as: count - 149, total: 1 }]
  expect schedule.affordable(1) == :largest(count - 1) and schedule.cliffs().size == 999
  for quantity in 0..count {
    expect schedule.total(quantity) == Usd.units(max((count - quantity + 50) / 100, 1) * 100)
  }
}

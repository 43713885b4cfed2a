import tiers { Band, Schedule }
import ./price_lists { Usd }

fn bulk_discount() -> Schedule<Usd> {
  Schedule<Usd>.new([
    Band { basis: :whole_quantity, up_to: 99, rate: 1 },
    Band { basis: :whole_quantity, up_to: 500, rate: 0.80 },
  ])
}

test "the extra amount is the change in the total, even if that falls" {
  schedule = bulk_discount()
  expect schedule.extra(90, 0) == 0
  expect schedule.extra(90, 9) == 9
  expect schedule.extra(90, 10) == -10
  expect schedule.extra(90, 110) == 70
}

test "units can be taken away" { expect bulk_discount().extra(100, -1) == 19 }

test "units that each cost less than a cent add up to their total" {
  schedule = Schedule<Usd>.new([Band { basis: :graduated, rate: 0.004 }])
  var paid: Usd = 0
  for quantity in 0..1000 { paid += schedule.extra(quantity, 1) }
  expect paid == 4
}

test "an extra amount needs both of its quantities to be in a band" {
  schedule = bulk_discount()
  expect schedule.extra(-1, 5) fails :negative
  expect schedule.extra(5, -6) fails :negative
  expect schedule.extra(500, 1) fails :beyond_last_band(500)
  expect schedule.extra(1, Int.max_value()) fails :too_large
}

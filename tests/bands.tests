import tiers { Band, QuantityError, Schedule, ScheduleError }
import ./price_lists { Usd }

fn ending_at(ends: [Int?]) -> Schedule<Usd> {
  Schedule<Usd>.new(ends.map(up_to => Band<Usd> { basis: :graduated, up_to }))
}

test "a quantity on a boundary is in the lower band" {
  schedule = ending_at([10, 11, none])
  expect [0, 10, 11, 12, Int.max_value()].map(n => schedule.band_of(n)) == [0, 0, 1, 2, 2]
}

test "a first band can hold only 0" {
  schedule = ending_at([0, none])
  expect schedule.band_of(0) == 0 and schedule.band_of(1) == 1
}

test "a quantity that's in no band is refused" {
  schedule = ending_at([10, 20])
  expect schedule.band_of(20) == 1
  expect schedule.band_of(21) fails :beyond_last_band(20)
  expect schedule.band_of(-1) fails :negative
}

test "bands have to be in order, and only the last can have no end" {
  expect ending_at([]) fails :no_bands
  expect ending_at([-1, 5]) fails :empty_band(0)
  expect ending_at([10, 10]) fails :empty_band(1)
  expect ending_at([10, 30, 20]) fails :empty_band(2)
  expect ending_at([none, 10]) fails :missing_end(0)
  expect ending_at([none, none]) fails :missing_end(0)
  expect ending_at([Int.max_value(), none]) fails :empty_band(1)
}

fn refusal_of(ends: [Int?]) -> Text {
  _ = ending_at(ends) catch error { return "{error}" }
  panic("these bands were accepted")
}

test "a forgotten up_to is blamed on the band that left it out" {
  expect refusal_of([none, none]) == "bands[0] needs an up_to, since it isn't the last band"
  expect refusal_of([100, none, 1000, none])
    == "bands[1] needs an up_to, since it isn't the last band"
}

test "no price can be negative" {
  band = each(
    Band<Usd> { basis: :graduated, rate: -0.000000001 },
    Band<Usd> { basis: :graduated, flat: -0.01 },
    Band<Usd> { basis: :graduated, minimum: -0.01 },
    Band<Usd> { basis: :graduated, cap: -0.01 },
  )

  expect Schedule<Usd>.new([band]) fails :negative_price(0)
}

test "a minimum can equal its cap, but not pass it" {
  expect Schedule<Usd>.new([Band { basis: :graduated, minimum: 5, cap: 5 }]).band_of(1) == 0
  expect Schedule<Usd>.new([
    Band { basis: :graduated, minimum: 5.01, cap: 5 },
  ]) fails :minimum_above_cap(0)
}

test "a refusal says what's wrong" {
  expect "{ScheduleError.no_bands}" == "a schedule needs at least one band"
  expect "{ScheduleError.empty_band(1)}"
    == "bands[1] has no quantities, since it ends before it starts"
  expect "{ScheduleError.negative_price(3)}"
    == "bands[3] has a negative rate, flat part, minimum or cap"
  expect "{ScheduleError.minimum_above_cap(2)}" == "bands[2] has a minimum that's above its cap"
  expect "{ScheduleError.total_too_large(4)}"
    == "bands[4] starts or ends at a total too large for the money type"
  expect "{ScheduleError.per_out_of_range}" == "per has to be from 1 to 4294967296"
  expect "{ScheduleError.too_many_places}" == "money can't have more than 9 decimal places"
  expect "{QuantityError.negative}" == "a quantity can't be negative"
  expect "{QuantityError.beyond_last_band(20)}" == "the schedule only goes up to a quantity of 20"
  expect "{QuantityError.too_large}" == "the quantity or its total is too large to represent"
}

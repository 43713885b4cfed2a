import tiers { Band, Line, Quote, Schedule }
import ./price_lists { Usd }

fn mixed() -> Schedule<Usd> {
  Schedule<Usd>.new([
    Band { basis: :graduated, up_to: 10, rate: 1, minimum: 4 },
    Band { basis: :graduated, up_to: 20, rate: 2, flat: 1, cap: 15 },
    Band { basis: :whole_quantity, up_to: 30, rate: 0.50 },
    Band { basis: :graduated, up_to: 40, rate: 0.25 },
  ])
}

fn amounts(quote: Quote<Usd>) -> List<Usd> { quote.lines.map(line => line.amount) }

test "each graduated band that's reached has a line" {
  expect mixed().quote(12) == Quote<Usd> {
    charged_as: 12,
    lines: [Line { band: 0, units: 10, amount: 10 }, Line { band: 1, units: 2, amount: 5 }],
    total: 15,
  }
}

test "a quantity on a boundary has no line for the next band" {
  expect mixed().quote(10).lines == [Line<Usd> { band: 0, units: 10, amount: 10 }]
}

test "the lines start again at a whole-quantity band" {
  expect mixed().quote(21).lines == [Line<Usd> { band: 2, units: 21, amount: 10.50 }]
  expect mixed().quote(31).lines
    == [Line<Usd> { band: 2, units: 30, amount: 15 }, Line { band: 3, units: 1, amount: 0.25 }]
}

test "a line says when a minimum or a cap changed it" {
  expect mixed().quote(0).lines == [Line<Usd> { band: 0, units: 0, amount: 4, limit: :minimum }]
  expect mixed().quote(4).lines[0].limit is none
  expect mixed().quote(17).lines[1].limit is none
  expect mixed().quote(18).lines[1] == Line<Usd> { band: 1, units: 8, amount: 15, limit: :cap }
}

test "a limit is judged on the exact charge, even if rounding would hide the difference" {
  band = Band<Usd> { basis: :graduated, rate: 0.001, minimum: 1, cap: 1 }
  schedule = Schedule<Usd>.new([band], rounding: each(Round.all))
  expect schedule.quote(999).lines
    == [Line<Usd> { band: 0, units: 999, amount: 1, limit: :minimum }]
  expect schedule.quote(1000).lines == [Line<Usd> { band: 0, units: 1000, amount: 1 }]
  expect schedule.quote(1001).lines == [Line<Usd> { band: 0, units: 1001, amount: 1, limit: :cap }]
}

test "lines that would each round to nothing still add up to the total" {
  bands = [1, 2, 3, 4].map(up_to => Band<Usd> { basis: :graduated, up_to, rate: 0.004 })
  quote = Schedule<Usd>.new(bands).quote(4)
  expect amounts(quote) == [0, 0.01, 0, 0.01] and quote.total == 0.02
}

test "rounding half to even doesn't take a line past its cap" {
  bands: List<Band<Usd>> = [
    Band { basis: :graduated, up_to: 1, rate: 0.005 },
    Band { basis: :graduated, rate: 1, cap: 0.01 },
  ]

  schedule = Schedule<Usd>.new(bands, rounding: :half_even)
  expect amounts(schedule.quote(1)) == [0]
  expect amounts(schedule.quote(2)) == [0.01, 0.01]
}

test "under half to even, a full band's half cent goes the way that the total needs" {
  bands: List<Band<Usd>> = [
    Band { basis: :graduated, up_to: 1, rate: 0.125 },
    Band { basis: :graduated, rate: 0.01 },
  ]

  schedule = Schedule<Usd>.new(bands, rounding: :half_even)
  expect [1, 2, 3].map(n => amounts(schedule.quote(n))) == [[0.12], [0.13, 0.01], [0.12, 0.02]]
}

test "a quantity that has no total has no quote" {
  expect mixed().quote(-1) fails :negative
  expect mixed().quote(41) fails :beyond_last_band(40)
  expect Schedule<Usd>.new([Band { basis: :graduated, rate: 1 }]).quote(1 << 62) fails :too_large
}

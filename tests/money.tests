// Every call, on money that doesn't have two decimal places. The amounts were worked out by hand.
import tiers { Adjustment, Band, BreakPoint, Cliff, Line, Quote, Schedule, Terms }
import ./price_lists { Dinar, Yen }

fn in_yen() -> Schedule<Yen> {
  Schedule<Yen>.new([
    Band { basis: :graduated, up_to: 120, rate: 19.88, minimum: 235 },
    Band { basis: :graduated, up_to: 300, rate: 26.48, flat: 100 },
    Band { basis: :whole_quantity, rate: 20.5 },
  ])
}

test "a quote in yen is in whole yen" {
  // The exact charges are 2,385.60 and 894.40.
  expect in_yen().quote(150) == Quote<Yen> {
    charged_as: 150,
    lines: [Line { band: 0, units: 120, amount: 2386 }, Line { band: 1, units: 30, amount: 894 }],
    total: 3280,
  }

  expect in_yen().quote(11).lines
    == [Line<Yen> { band: 0, units: 11, amount: 235, limit: :minimum }]
}

test "an extra amount in yen" {
  expect in_yen().extra(150, 1) == 26
  expect in_yen().extra(150, 151) == 2891
}

test "a budget in yen" {
  expect in_yen().affordable(234) == :nothing
  expect in_yen().affordable(6170) == :largest(259)
  expect in_yen().affordable(6171) == :largest(301)
}

test "cliffs in yen" {
  expect in_yen().cliffs() == [
    Cliff<Yen> { kind: :jump, quantity: 120, before: 2386, after: 2512 },
    Cliff { kind: :fall, quantity: 300, before: 7252, after: 6171 },
  ]
}

test "an overall minimum, a cash step and best price in yen" {
  bands: List<Band<Yen>> = [
    Band { basis: :graduated, up_to: 10, rate: 120 },
    Band { basis: :whole_quantity, rate: 95 },
  ]

  terms = Terms<Yen> { minimum: 300, cash_step: 10, best_price: true }
  schedule = Schedule<Yen>.new(bands).with_terms(terms)
  expect schedule.quote(2) == Quote<Yen> {
    charged_as: 2,
    lines: [Line { band: 0, units: 2, amount: 240 }],
    adjustment: Adjustment { limit: :minimum, amount: 60 },
    total: 300,
  }

  expect schedule.quote(9) == Quote<Yen> {
    charged_as: 11,
    lines: [Line { band: 1, units: 11, amount: 1045 }],
    cash_rounding: 5,
    total: 1050,
  }

  expect schedule.break_points() == [BreakPoint<Yen> { first: 9, charged_as: 11, total: 1050 }]
  expect schedule.cliffs().is_empty()
  expect schedule.affordable(1049) == :largest(8) and schedule.affordable(1050) == :largest(11)
}

fn in_dinars() -> Schedule<Dinar> {
  Schedule<Dinar>.new([
    Band { basis: :graduated, up_to: 11, rate: 0.0125 },
    Band { basis: :graduated, up_to: 50, rate: 0.0102, flat: 0.001, cap: 0.333 },
    Band { basis: :whole_quantity, rate: 0.0092 },
  ])
}

test "a quote in dinars keeps its third place" {
  // The exact charges are 0.1375 and 0.0928.
  expect in_dinars().quote(20) == Quote<Dinar> {
    charged_as: 20,
    lines: [Line { band: 0, units: 11, amount: 0.138 }, Line { band: 1, units: 9, amount: 0.092 }],
    total: 0.230,
  }

  expect in_dinars().quote(50).lines[1]
    == Line<Dinar> { band: 1, units: 39, amount: 0.333, limit: :cap }
}

test "an extra amount in dinars" {
  expect in_dinars().extra(20, 1) == 0.011
  expect in_dinars().extra(50, 1) == -0.002
}

test "a budget in dinars" {
  expect in_dinars().affordable(0.468) == :largest(43)
  expect in_dinars().affordable(0.469) == :largest(51)
}

test "cliffs in dinars can be smaller than a hundredth" {
  expect in_dinars().cliffs() == [
    Cliff<Dinar> { kind: :jump, quantity: 11, before: 0.138, after: 0.149 },
    Cliff { kind: :fall, quantity: 50, before: 0.471, after: 0.469 },
  ]
}

test "an overall cap and a cash step in dinars" {
  plain = Schedule<Dinar>.new([Band { basis: :graduated, rate: 0.0125 }])
  schedule = plain.with_terms(Terms { cap: 1.003, cash_step: 0.005 })
  expect schedule.quote(3) == Quote<Dinar> {
    charged_as: 3,
    lines: [Line { band: 0, units: 3, amount: 0.038 }],
    cash_rounding: 0.002,
    total: 0.040,
  }

  expect schedule.quote(100) == Quote<Dinar> {
    charged_as: 100,
    lines: [Line { band: 0, units: 100, amount: 1.250 }],
    adjustment: Adjustment { limit: :cap, amount: -0.247 },
    cash_rounding: -0.003,
    total: 1,
  }

  expect schedule.affordable(0.999) == :largest(79) and schedule.affordable(1) == :unlimited
}

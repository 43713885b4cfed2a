test "a half goes the way that the mode says" {
  (mode, coins) = each(
    (Round.down, [2, 3]),
    (Round.up, [3, 4]),
    (Round.half_down, [2, 3]),
    (Round.half_up, [3, 4]),
    (Round.half_even, [2, 4]),
  )

  rounding = Rounding { scale: 10, mode }
  expect rounding.round(25) == coins[0] and rounding.round(35) == coins[1]
}

test "small amounts round as the standard library rounds them" {
  rounding = Rounding { scale: each(1, 2, 3, 10), mode: each(Round.all) }
  for exact in 0..50 {
    expect rounding.round(exact) == i128(exact).div_round(rounding.scale, rounding.mode)
  }
}

test "any amount rounds as the standard library rounds it" (rounding: Rounding, exact: Ticks) {
  expect rounding.round(exact) == exact.div_round(rounding.scale, rounding.mode)
}

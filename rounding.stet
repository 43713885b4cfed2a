// Turns exact amounts into whole coins.
//
// A coin is the money's smallest unit, such as a cent. Exact amounts are counted in ticks, which
// are small enough that any rate times any quantity is a whole number of them.

// A total has to fit in a Decimal, which counts its coins in an Int.
pub type Coins = Int where it >= 0

// An amount that's somewhat larger can still be rounded down to a total, by a cash step.
pub type ManyCoins = i128 where 0 <= it < 1 << 64

// These two limits leave room in an i128 for the largest amount, and for rounding it.
pub type Scale = Int where 1 <= it <= (1 << 32) * 1_000_000_000
pub type Ticks = i128 where 0 <= it <= 0x7f00_0000_0000_0000_0000_0000_0000_0000

// The scale is the number of ticks in a coin.
pub data Rounding { scale: Scale, mode: Round }

// What rounding means, for an amount that isn't negative.
pub spec fn Rounding.rounded(self, exact: Int) -> Int {
  opaque

  coins = exact / @scale
  rest = exact % @scale
  goes_up = match @mode {
    :down | :floor => false
    :up | :ceiling => rest > 0
    :half_up => 2 * rest >= @scale
    :half_down => 2 * rest > @scale
    :half_even => 2 * rest > @scale or (2 * rest == @scale and coins % 2 == 1)
  }

  if goes_up { coins + 1 } else { coins }
}

// Returns the number of coins, which may be too many for an Int.
pub fn Rounding.round(self, exact: Ticks) -> i128 {
  claim result == @rounded(exact)

  (exact + @bias(exact)) / @scale
}

// Returns the ticks to add to an amount, so that dropping its part of a coin then rounds it.
pub fn Rounding.bias(self, exact: Ticks) -> Int {
  claim 0 <= result < @scale
  claim (exact + result) / @scale == @rounded(exact)

  match @mode {
    :down | :floor => 0
    :up | :ceiling => @scale - 1
    :half_down => (@scale - 1) / 2
    :half_even if 2 * (exact % @scale) == @scale and exact / @scale % 2 == 0 => (@scale - 1) / 2
    :half_up | :half_even => @scale / 2
  }
}

// Returns the largest exact amount that rounds to no more than this many coins.
pub fn Rounding.most_ticks_within(self, coins: ManyCoins) -> Ticks {
  claim @rounded(result) <= coins < @rounded(result + 1)

  // Only a half can round either way, so its bias is the one that decides.
  whole = coins * @scale
  whole + @scale - 1 - @bias(whole + @scale / 2)
}

pub proof fn more_never_rounds_to_less(rounding: Rounding, low: Int, high: Int) {
  require 0 <= low <= high
  claim rounding.rounded(low) <= rounding.rounded(high)
}

// What `most_ticks_within` returns divides the amounts that are within some coins from those that
// aren't.
pub proof fn splits_at(rounding: Rounding, coins: Int, most_ticks: Int, exact: Int) {
  require most_ticks >= 0
    and exact >= 0
    and rounding.rounded(most_ticks) <= coins < rounding.rounded(most_ticks + 1)
  claim (rounding.rounded(exact) <= coins) == (exact <= most_ticks)
}

// What a schedule means, in the terms that the claims use. None of this is compiled, and it calls
// none of the code that it judges.
part of tiers

spec fn end_of(band: Band<Int>) -> Int { band.up_to else Int.max_value() }

spec fn start_of(bands: [Band<Int>], at: Int) -> Int {
  if 1 <= at <= bands.size { end_of(bands[at - 1]) + 1 } else { 0 }
}

// Whether a quantity is in the band at this index.
spec fn holds(bands: [Band<Int>], at: Int, quantity: Int) -> Bool {
  0 <= at < bands.size and start_of(bands, at) <= quantity <= end_of(bands[at])
}

// Whether a quantity is from 0 to the end of the last band.
spec fn covers(bands: [Band<Int>], quantity: Int) -> Bool {
  bands.size >= 1 and 0 <= quantity <= end_of(bands[bands.size - 1])
}

spec fn has_quantities(bands: [Band<Int>], at: Int) -> Bool {
  holds(bands, at, start_of(bands, at))
}

spec fn has_sound_prices(band: Band<Int>) -> Bool {
  band.rate >= 0 and band.flat >= 0 and 0 <= band.minimum <= (band.cap else band.minimum)
}

spec fn are_sound(bands: [Band<Int>]) -> Bool {
  bands.size >= 1
    and every at in 0..bands.size { has_quantities(bands, at) and has_sound_prices(bands[at]) }
}

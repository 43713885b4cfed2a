// Rules about several calls, in the words of somebody who uses the package. They follow from the
// calls' own claims, so one type of money will do. The package's users can't import this file.

part every_money

import ./tiers { Band, Schedule, Terms }

pub type Usd = Decimal(2)

// Somebody who counts off their units down a quote finds each one on its own band's line. Only the
// first line can take in the units of earlier bands, as a whole-quantity band does.
pub proof fn no_unit_is_on_the_wrong_line(schedule: Schedule<Usd>, quantity: Int, at: Int) {
  spec lines = schedule.quote(quantity).lines
  spec counted = lines[..at + 1].sum(line => line.units)

  require schedule.quote(quantity) succeeds and 0 <= at < lines.size
  decreases at

  // A line ends in its own band, and the next unit is in the next line's.
  claim schedule.band_of(counted) == lines[at].band
  claim if at + 1 < lines.size { schedule.band_of(counted + 1) == lines[at + 1].band }

  if at > 0 { no_unit_is_on_the_wrong_line(schedule, quantity, at - 1) }
  prove counted == lines[..at].sum(line => line.units) + lines[at].units
  prove lines[at].band == lines[0].band + at and lines[at].units >= 0
  prove if at + 1 < lines.size { lines[at + 1].band == lines[at].band + 1 }
  prove if at > 0 { lines[at].band == lines[at - 1].band + 1 }
  prove 0 <= counted <= schedule.quote(quantity).charged_as
}

// Somebody who pays as they go ends up paying the same as somebody who orders it all at once.
pub proof fn steps_add_up(schedule: Schedule<Usd>, quantity: Int, added: Int) {
  require schedule.total(quantity) succeeds and schedule.extra(quantity, added) succeeds

  claim schedule.total(quantity) + schedule.extra(quantity, added)
    == schedule.total(quantity + added)
}

// Whatever somebody can pay for, they're never told that they have to settle for less.
pub proof fn a_total_buys_its_quantity(schedule: Schedule<Usd>, quantity: Int, budget: Usd) {
  require schedule.total(quantity) succeeds and schedule.total(quantity) <= budget

  claim match schedule.affordable(budget) {
    :nothing => false
    :largest(largest) => largest >= quantity and schedule.total(largest) <= budget
    :unlimited => schedule.total(Int.max_value()) <= budget
  }
}

// Nobody pays more for less, except across a fall that the schedule lists.
pub proof fn no_fall_is_hidden(schedule: Schedule<Usd>, quantity: Int) {
  require schedule.extra(quantity, 1) succeeds and schedule.extra(quantity, 1) < 0

  claim any cliff in schedule.cliffs() { cliff.quantity == quantity and cliff.kind is :fall }
}

// Nobody is ever paid to take an order, in total or on any line of it.
pub proof fn nothing_is_a_refund(schedule: Schedule<Usd>, quantity: Int) {
  require schedule.total(quantity) succeeds

  claim schedule.total(quantity) >= 0
  claim if schedule.quote(quantity) returns quote {
    every line in quote.lines { line.amount >= 0 }
  }
}

// A seller whose bands are all graduated never gets less for one more unit, however it's rounded.
pub proof fn graduated_totals_never_fall(
  bands: [Band<Usd>],
  per: Int,
  rounding: Round,
  quantity: Int,
) {
  spec schedule = Schedule<Usd>.new(bands, per, rounding)

  require every band in bands { band.basis is :graduated }
  require Schedule<Usd>.new(bands, per, rounding) succeeds and schedule.extra(quantity, 1) succeeds

  claim schedule.extra(quantity, 1) >= 0
}

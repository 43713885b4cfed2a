// A generic function is only proved for the types that the package calls it with. So this makes
// every call with each number of places that a Decimal can have, even those that `new` refuses.
part of proved

pub data Inputs<Money: Decimal> {
  bands: List<Band<Money>>,
  per: Int,
  rounding: Round,
  terms: Terms<Money>,
  quantity: Int,
  added: Int,
  budget: Money,
}

fn call_each_method<Money: Decimal>(inputs: Inputs<Money>) {
  claim terminates

  schedule = Schedule<Money>.new(inputs.bands, inputs.per, inputs.rounding).with_terms(inputs.terms)

  // A refusal is ignored, so that every call gets every quantity.
  _ = schedule.band_of(inputs.quantity) catch _ {}
  _ = schedule.total(inputs.quantity) catch _ {}
  _ = schedule.quote(inputs.quantity) catch _ {}
  _ = schedule.extra(inputs.quantity, inputs.added) catch _ {}
  _ = schedule.affordable(inputs.budget)
  _ = schedule.cliffs()
  _ = schedule.break_points()
}

pub type Places0 = Decimal(0)
pub type Places1 = Decimal(1)
pub type Places2 = Decimal(2)
pub type Places3 = Decimal(3)
pub type Places4 = Decimal(4)
pub type Places5 = Decimal(5)
pub type Places6 = Decimal(6)
pub type Places7 = Decimal(7)
pub type Places8 = Decimal(8)
pub type Places9 = Decimal(9)
pub type Places10 = Decimal(10)
pub type Places11 = Decimal(11)
pub type Places12 = Decimal(12)
pub type Places13 = Decimal(13)
pub type Places14 = Decimal(14)
pub type Places15 = Decimal(15)
pub type Places16 = Decimal(16)
pub type Places17 = Decimal(17)
pub type Places18 = Decimal(18)

pub fn with_places_0(inputs: Inputs<Places0>) { call_each_method(inputs) }
pub fn with_places_1(inputs: Inputs<Places1>) { call_each_method(inputs) }
pub fn with_places_2(inputs: Inputs<Places2>) { call_each_method(inputs) }
pub fn with_places_3(inputs: Inputs<Places3>) { call_each_method(inputs) }
pub fn with_places_4(inputs: Inputs<Places4>) { call_each_method(inputs) }
pub fn with_places_5(inputs: Inputs<Places5>) { call_each_method(inputs) }
pub fn with_places_6(inputs: Inputs<Places6>) { call_each_method(inputs) }
pub fn with_places_7(inputs: Inputs<Places7>) { call_each_method(inputs) }
pub fn with_places_8(inputs: Inputs<Places8>) { call_each_method(inputs) }
pub fn with_places_9(inputs: Inputs<Places9>) { call_each_method(inputs) }
pub fn with_places_10(inputs: Inputs<Places10>) { call_each_method(inputs) }
pub fn with_places_11(inputs: Inputs<Places11>) { call_each_method(inputs) }
pub fn with_places_12(inputs: Inputs<Places12>) { call_each_method(inputs) }
pub fn with_places_13(inputs: Inputs<Places13>) { call_each_method(inputs) }
pub fn with_places_14(inputs: Inputs<Places14>) { call_each_method(inputs) }
pub fn with_places_15(inputs: Inputs<Places15>) { call_each_method(inputs) }
pub fn with_places_16(inputs: Inputs<Places16>) { call_each_method(inputs) }
pub fn with_places_17(inputs: Inputs<Places17>) { call_each_method(inputs) }
pub fn with_places_18(inputs: Inputs<Places18>) { call_each_method(inputs) }

// Works backward from a budget to a quantity.
part of tiers

// What a budget covers.
// - `nothing`: every quantity costs more, even 0.
// - `largest`: this quantity, and no larger one. Some smaller ones may cost more than the budget.
// - `unlimited`: the last band has no end, and the budget covers the largest quantity that an Int
//   can hold, as it does when it reaches that band's cap or the overall cap.
pub type Affordable = nothing | largest(Int) | unlimited

// Best price changes nothing here, since it only moves an order to a larger one at the same total.
fn Tariff.affordable(self, budget: Int) -> Affordable {
  claim @is_best_for(budget, result)

  largest = @ladder.largest_quantity_for_budget(@terms, budget) else return :nothing
  has_no_end = @ladder.bands[@ladder.bands.size - 1].up_to is none
  if has_no_end and largest == Int.max_value() { :unlimited } else { :largest(largest) }
}

// Returns the largest quantity whose own price is within the budget.
fn Ladder.largest_quantity_for_budget(self, terms: Terms<Int>, budget: Int) -> Int? {
  proved require are_sound_terms(terms)
  claim if result is some(largest) {
    covers(@bands, largest) and @own_price(terms, largest) <= budget
  } by {
    price_is_in_range(self, terms, @end())
  }

  claim every quantity: Int {
    if covers(@bands, quantity) and quantity > (result else -1) {
      @own_price(terms, quantity) > budget
    }
  } by {
    price_is_in_range(self, terms, quantity)
  }

  if budget < own_price_of_subtotal(terms, terms.minimum) { return none }
  if terms.cap is some(cap) and budget >= own_price_of_subtotal(terms, cap) {
    return @bands[@bands.size - 1].last()
  }

  @largest_quantity_for_ticks(@most_ticks_for_price(terms, budget))
}

// Ways to narrow the list. They only hide places, and never change which qualify or their order.
import ./menu { Cents, Restaurant }
import ./search { Match }

pub data Filters { cuisine: Text? = none, district: Text? = none, budget_each: Cents? = none }

pub fn Filters.allows(self, restaurant: Restaurant) -> Bool {
  spec is_other_cuisine = @cuisine is some(cuisine) and cuisine != restaurant.cuisine
  spec is_other_district = @district is some(district) and district != restaurant.district
  claim result == not (is_other_cuisine or is_other_district)

  (@cuisine is none or @cuisine == restaurant.cuisine)
    and (@district is none or @district == restaurant.district)
}

// The budget is for an even split of the likely bill.
pub fn Filters.keeps(self, found: Match) -> Bool {
  spec is_affordable = if @budget_each is some(budget) {
    found.likely_bill() <= found.seats.sum(_ => budget)
  } else {
    true
  }

  claim result == (@allows(found.restaurant) and is_affordable)

  if @budget_each is some(budget) and found.likely_bill() > budget * found.seats.size {
    return false
  }

  @allows(found.restaurant)
}

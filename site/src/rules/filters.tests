import ./diner { Diner }
import ./samples { at, dish_of, serving }

test "a bill that's exactly on budget is kept" {
  cafe = serving("Cafe", [dish_of(:rice, price: 1500)])
  found = Match(cafe, [Diner { name: "Jo" }, Diner { name: "Al" }], at(:friday, 19))
  expect Filters { budget_each: 1500 }.keeps(found)
  expect not Filters { budget_each: 1499 }.keeps(found)
}

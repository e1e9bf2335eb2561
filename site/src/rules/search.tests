import ./menu { Dish }
import ./samples { at, dish_of, serving }

const pair = [Diner { name: "Jo" }, Diner { name: "Maya", diet: :vegan }]

fn ranked(restaurants: [Restaurant], party: [Diner], time: Time) -> List<Text> {
  search(restaurants, party, time).map(found => found.restaurant.name)
}

test "a place qualifies only while everyone has a main" {
  grill = serving("Grill", [dish_of(:beef), Dish { ..dish_of(:tofu), meals: [:lunch] }])
  expect ranked([grill], pair, at(:friday, 13)) == ["Grill"]
  expect ranked([grill], pair, at(:friday, 19)) == []
  expect ranked([grill], pair[..1], at(:friday, 19)) == ["Grill"]
  expect ranked([grill], pair[..1], at(:monday, 19)) == []
}

test "nothing qualifies for nobody, or with no menu" {
  expect ranked([serving("Grill", [dish_of(:beef)])], [], at(:friday, 19)) == []
  expect ranked([serving("Bar", [])], pair, at(:friday, 19)) == []
}

test "the fewest choices decide, then the next fewest, and then the bill" {
  restaurants = [
    serving("One of five", [
      dish_of(:tofu), dish_of(:beef), dish_of(:pork), dish_of(:lamb), dish_of(:cod),
    ]),
    serving("Dear two", [dish_of(:tofu, price: 3000), dish_of(:rice)]),
    serving("Cheap two", [dish_of(:tofu), dish_of(:rice)]),
    serving("Two of three", [dish_of(:tofu, price: 9000), dish_of(:rice), dish_of(:beef)]),
  ]
  expect ranked(restaurants, pair, at(:friday, 19))
    == ["Two of three", "Cheap two", "Dear two", "One of five"]
}

test "the nearest time is one at which everyone can eat, on the same day" {
  grill = serving("Grill", [dish_of(:beef), Dish { ..dish_of(:tofu), meals: [:lunch] }])
  last_lunch = Outing.around(at(:friday, 14, minute: 30))
  expect nearest_slot(grill, pair, Outing.around(at(:friday, 19))) == last_lunch.slot
  expect nearest_slot(grill, pair, Outing.around(at(:thursday, 19))) is none
}

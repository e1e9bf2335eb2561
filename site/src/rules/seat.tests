import ./favorite { Favorite }
import ./food { Food }
import ./ingredient { Ingredient }
import ./menu { Swap }
import ./samples { at, dish_of, serving }

const jo = Diner { name: "Jo" }

fn names(restaurant: Restaurant, diner: Diner, time: Time) -> List<Text> {
  Seat(restaurant, diner, time).choices.map(choice => choice.dish.name)
}

test "a lunch-only dish counts only at lunch" {
  cafe = serving("Cafe", [dish_of(:rice), Dish { ..dish_of(:tofu), meals: [:lunch] }])
  expect names(cafe, jo, at(:friday, 13)) == ["rice", "tofu"]
  expect names(cafe, jo, at(:friday, 16)) == []
  expect names(cafe, jo, at(:friday, 19)) == ["rice"]
}

test "Friday's special is served past midnight, but not on Saturday evening" {
  cafe = serving("Cafe", [Dish { ..dish_of(:cod), days: [:friday] }])
  expect names(cafe, jo, at(:saturday, 0, 30)) == ["cod"]
  expect names(cafe, jo, at(:saturday, 19)) == []
}

test "only mains count, and the children's only for a child" {
  cafe = serving("Cafe", [
    Dish { ..dish_of(:olives), course: :starter },
    Dish { ..dish_of(:pasta), course: :childrens_main },
    Dish { ..dish_of(:mango), course: :dessert },
  ])
  expect names(cafe, jo, at(:friday, 19)) == []
  expect names(cafe, Diner { ..jo, is_child: true }, at(:friday, 19)) == ["wheat pasta"]
}

test "the likely order is the middle one by its price with surcharges" {
  swap = Swap { out: :beef, into: :tofu, surcharge: 605 }
  cafe = serving("Cafe", [
    dish_of(:lentils, price: 2000),
    dish_of(:rice, price: 1000),
    Dish { ..dish_of(:beef, price: 900), swaps: [swap] },
  ])
  seats = [jo, Diner { name: "Maya", diet: :vegan }].map(it => Seat(cafe, it, at(:friday, 19)))
  expect likely_orders(seats).map(it => it.dish.name) == ["rice", "beef"]
  expect bill(likely_orders(seats)) == 2505
}

test "a child's likely order is the middle one of the kids' mains that they can have" {
  childrens = [(Ingredient.pasta, 500), (:fries, 600), (:chicken, 700)].map(((it, price)) => Dish {
    ..dish_of(it, price: price),
    course: :childrens_main,
  })

  cafe = serving("Cafe", childrens + [dish_of(:rice), dish_of(:cod), dish_of(:duck, price: 3000)])
  for (avoids, likely) in [
    (List<Food>(), "fries"),
    ([:wheat], "chicken"),
    ([:wheat, :potato, :poultry], "cod"),
  ] {
    seat = Seat(cafe, Diner { name: "Theo", avoids, is_child: true }, at(:friday, 19))
    expect seat.likely()?.dish.name == likely
  }
}

test "favorites come before kids' mains, and a kids' main before other favorites" {
  cafe = serving("Cafe", [
    Dish { ..dish_of(:pasta, price: 500), course: :childrens_main },
    Dish { ..dish_of(:fries, price: 600), course: :childrens_main },
    dish_of(:rice),
    dish_of(:chicken, price: 2000),
  ])
  for (favorites, likely) in [
    (List<Favorite>(), "fries"),
    ([:pizza], "fries"),
    ([:rice], "rice"),
    ([:chicken, :rice], "chicken"),
    ([:pasta, :chicken, :rice], "wheat pasta"),
  ] {
    seat = Seat(cafe, Diner { name: "Theo", is_child: true, favorites }, at(:friday, 19))
    expect seat.likely()?.dish.name == likely
  }
}

test "a pick that isn't a choice gives way to the likely order" {
  cafe = serving("Cafe", [dish_of(:lentils, price: 2000), dish_of(:rice), dish_of(:beef)])
  seat = Seat(cafe, Diner { name: "Maya", diet: :vegan }, at(:friday, 19))
  expect seat.order(Pick { dish: "rice" })?.price == 1000
  expect seat.order(Pick { dish: "beef" })?.price == 2000
  expect seat.order(none)?.price == 2000
}

test "extras go with the picked dish, and never with one that stands in for it" {
  tofu = Swap { out: :beef, into: :tofu, surcharge: 150 }
  beef = Dish { ..dish_of(:beef), swaps: [tofu] }
  cafe = serving("Cafe", [beef, Dish { ..beef, name: "special", price: 700, meals: [:lunch] }])
  pick = Pick { dish: "special", extras: [tofu] }
  expect Seat(cafe, jo, at(:friday, 13)).order(pick)?.price == 850
  expect Seat(cafe, jo, at(:friday, 19)).order(pick)?.price == 1000
  expect Seat(cafe, jo, at(:friday, 16)).order(pick) is none
}

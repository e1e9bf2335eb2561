// The rules' answers for the whole town, compared with the model's. tour.tests does the same for
// what the page draws.
import random
import ./model
import ./rules/diner { Diet, Diner }
import ./rules/favorite { Favorite }
import ./rules/food { Food }
import ./rules/order { Order, order_for, other_swaps }
import ./rules/outing { Outing }
import ./rules/search { search }
import ./rules/seat { likely_orders }
import ./rules/week { Day, Time }
import ./town/town { restaurants }

fn as_plate(order: Order, diner: Diner) -> model.Plate {
  is_favorite = order.is_favorite_of(diner)
  model.Plate { dish: order.dish, swaps: order.swaps, price: order.price, is_favorite }
}

fn expect_search_is_the_models(diners: [Diner], when: Outing) {
  all = restaurants()
  ranking = search(all, diners, when.time()).map(found => model.Expected {
    name: found.restaurant.name,
    choices: found.seats.map(seat => seat.choices.map(it => as_plate(it, seat.diner))),
    likely: List.filled_by(diners.size, i => as_plate(likely_orders(found.seats)[i], diners[i])),
    bill: found.likely_bill(),
  })

  expect ranking == model.ranking(all, diners, when.time())
}

test "any party at any time gets the model's ranking, orders and swaps" (
  people: List<(Diet, Food?, Food?, Bool, Bool)>,
  when: Outing,
) {
  diners = people.map(((diet, first, second, avoids_something_else, is_child)) => {
    avoids = [first, second].filter_map(food => food)
    Diner { name: "Guest", diet, avoids, avoids_something_else, is_child }
  })

  expect_search_is_the_models(diners, when)
}

type Tastes {
  diet: Diet,
  avoids: Food?,
  dislikes: Food?,
  favorites: List<Favorite>,
  only_eats_favorites: Bool,
  is_child: Bool,
}

fn Tastes.diner(self) -> Diner {
  Diner {
    name: "Guest",
    diet: @diet,
    avoids: [@avoids].filter_map(food => food),
    is_child: @is_child,
    dislikes: [@dislikes].filter_map(food => food),
    favorites: @favorites,
    only_eats_favorites: @only_eats_favorites,
  }
}

test "any tastes get the model's ranking, orders and favorites" (
  first: Tastes,
  second: Tastes?,
  day: Day,
) {
  diners = [some(first), second].filter_map(it => it).map(it => it.diner())

  expect_search_is_the_models(diners, Outing.around(Time { day, minute: 19 * 60 }))
}

test "each dislike gets the model's orders, alone, with a diet and on both lists" {
  food = each(Food.all)
  al = Diner { name: "Al", dislikes: [food], is_child: true }
  for diner in [al, Diner { ..al, diet: :vegan }, Diner { ..al, avoids: [food] }] {
    expect_search_is_the_models([diner], Outing.around(Time { day: :friday, minute: 13 * 60 }))
  }
}

// The ticks may be any of the dish's swaps, since they could have been made for other needs.
test "any ticks on any dish get the model's boxes, swaps and price" (tastes: Tastes, seed: u16) {
  var rng = random.new(seed)
  diner = tastes.diner()
  for dish in restaurants().flat_map(it => it.menu.filter(dish => not dish.swaps.is_empty())) {
    choice = order_for(dish, diner) else continue
    if choice.is_turned_down_by(diner) { continue }
    var ticks = Map.of(dish.swaps.filter(_ => rng.chance(0.5)), swap => (swap.out, swap)).values()
    rng.shuffle(edit ticks)

    plate = as_plate(choice, diner)
    order = choice.with_extras(ticks, diner)
    expect as_plate(order, diner) == model.with_ticks(plate, ticks, diner)
    expect other_swaps(choice, order, diner) == model.boxes(plate, diner)
  }
}

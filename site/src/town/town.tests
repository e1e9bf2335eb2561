import ../model
import ../rules/diner { Diet, Diner }
import ../rules/food { Food }
import ../rules/order { Order }
import ../rules/outing { Outing }
import ../rules/search { search }
import ../rules/seat { likely_orders }
import ../rules/week { Day, Time }

test "each restaurant has its own id, and a real menu" {
  all = restaurants()
  expect Set.of(all.map(it => it.id)).size == all.size
  for restaurant in all {
    expect restaurant.menu.count(dish => dish.course == :main) >= 5
  }
}

test "no menu names two dishes alike, since a pick goes by the name" {
  for restaurant in restaurants() {
    expect Set.of(restaurant.menu.map(dish => dish.name)).size == restaurant.menu.size
  }
}

test "a recipe offers to swap only what's in it, and says so if it lists nothing" {
  for dish in cuisines.flat_map(it => it.recipes) {
    expect dish.swaps.all(swap => dish.ingredients.has(swap.out))
    expect not dish.ingredients.is_empty() or dish.unlisted is not none
  }
}

test "a food that's in a dish's name is in its ingredients" {
  giveaways = Food.all.map(food => (Text(food.label), food)) + [
    ("chicken", :poultry), ("steak", :beef), ("ham", :pork), ("salmon", :fish),
    ("shrimp", :shellfish), ("pizza", :wheat),
  ]
  for dish in cuisines.flat_map(it => it.recipes) {
    for (word, food) in giveaways {
      if " {dish.name.lower_ascii()} ".contains(" {word} ") {
        expect dish.ingredients.any(it => it.foods.has(food))
      }
    }
  }
}

test "hours change only on the half hour, and no two sittings overlap" {
  for restaurant in restaurants() {
    expect restaurant.hours.all(it => it.opens % 30 == 0 and it.closes % 30 == 0)
    for day in Day.all {
      for minute in 0..1440 by 30 {
        expect restaurant.hours.count(it => it.covers(Time { day, minute })) <= 1
      }
    }
  }
}

expect restaurants().size == 80

fn as_plate(order: Order) -> model.Plate {
  model.Plate { dish: order.dish, swaps: order.swaps, price: order.price }
}

test "any party at any time gets the model's ranking, orders and swaps" (
  people: List<(Diet, Food?, Food?, Bool)>,
  when: Outing,
) {
  diners = people.map(((diet, first, second, is_child)) => {
    Diner { name: "Guest", diet, avoids: [first, second].filter_map(food => food), is_child }
  })

  all = restaurants()
  ranking = search(all, diners, when.time()).map(found => model.Expected {
    name: found.restaurant.name,
    choices: found.seats.map(seat => seat.choices.map(as_plate)),
    likely: likely_orders(found.seats).map(as_plate),
    bill: found.likely_bill(),
  })

  expect ranking == model.ranking(all, diners, when.time())
}

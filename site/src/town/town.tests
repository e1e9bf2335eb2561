import random
import ../model
import ../rules/diner { Diet, Diner }
import ../rules/favorite { Favorite }
import ../rules/food { Food }
import ../rules/order { Order, order_for, other_swaps }
import ../rules/outing { Outing }
import ../rules/party { Party }
import ../rules/search { search }
import ../rules/seat { likely_orders }
import ../rules/spellings { spellings }
import ../rules/week { Day, Time }

test "each restaurant has its own id, and a real menu" {
  all = restaurants()
  expect Set.of(all.map(it => it.id)).size == all.size
  for restaurant in all {
    expect restaurant.menu.count(dish => dish.course == :main) >= 5
  }
}

test "no menu names two dishes alike, since a pick goes by the name" {
  for restaurant in restaurants() {
    expect Set.of(restaurant.menu.map(dish => dish.name)).size == restaurant.menu.size
  }
}

test "no dish offers a swap twice, since a box goes by what's swapped for what" {
  for dish in restaurants().flat_map(it => it.menu) {
    expect Set.of(dish.swaps.map(swap => (swap.out, swap.into))).size == dish.swaps.size
  }
}

test "a recipe offers to swap only what's in it, and says so if it lists nothing" {
  for dish in cuisines.flat_map(it => it.recipes) {
    expect dish.swaps.all(swap => dish.ingredients.has(swap.out))
    expect not dish.ingredients.is_empty() or dish.unlisted is not none
  }
}

test "a food that's in a dish's name is in its ingredients" {
  giveaways = Food.all.flat_map(food => spellings(food).map(word => (word, food)))
    + ["pizza", "pasta", "bread", "toast", "sandwich", "burger"].map(
      word => (Text(word), Food.wheat)
    )
  for dish in cuisines.flat_map(it => it.recipes) {
    for (word, food) in giveaways {
      if " {dish.name.lower_ascii()} ".contains(" {word} ") {
        expect dish.ingredients.any(it => it.foods.has(food))
      }
    }
  }
}

test "a dish isn't offered to someone who avoids what's in its sauce or seasoning" {
  recipes = cuisines.flat_map(it => it.recipes)
  offered = [
    ("Pesto pasta", Food.olives),
    ("Summer rolls", :cilantro),
    ("Aloo gobi", :mustard),
  ].filter(((name, food)) => {
    dish = recipes.first_where(it => it.name == name) else panic("it's a recipe")
    order_for(dish, Diner { name: "Al", avoids: [food] }) is not none
  })

  expect offered == []
}

// The model reads the same menus as the page, so it can't see a slip in drawing them.
test "a drawn dish hides nothing that's in its recipe, and promises nothing more" {
  for cuisine in cuisines {
    for dish in cuisine.restaurants().flat_map(it => it.menu) {
      recipe = cuisine.recipes.first_where(it => it.name == dish.name) else panic("it has one")
      expect dish.ingredients == recipe.ingredients
      expect recipe.unlisted is none or dish.unlisted == recipe.unlisted
      expect dish.course == recipe.course and dish.days == recipe.days
      expect dish.meals.all(meal => recipe.meals.has(meal))
      expect dish.swaps.all(swap => recipe.swaps.has(swap))
    }
  }
}

test "hours change only on the half hour, and no two sittings overlap" {
  for restaurant in restaurants() {
    expect restaurant.hours.all(it => it.opens % 30 == 0 and it.closes % 30 == 0)
    for day in Day.all {
      for minute in 0..1440 by 30 {
        expect restaurant.hours.count(it => it.covers(Time { day, minute })) <= 1
      }
    }
  }
}

expect restaurants().size == 80

fn as_plate(order: Order, diner: Diner) -> model.Plate {
  is_favorite = order.is_favorite_of(diner)
  model.Plate { dish: order.dish, swaps: order.swaps, price: order.price, is_favorite }
}

test "any party at any time gets the model's ranking, orders and swaps" (
  people: List<(Diet, Food?, Food?, Bool, Bool)>,
  when: Outing,
) {
  diners = people.map(((diet, first, second, avoids_something_else, is_child)) => {
    avoids = [first, second].filter_map(food => food)
    Diner { name: "Guest", diet, avoids, avoids_something_else, is_child }
  })

  expect_search_is_the_models(diners, when)
}

type Tastes {
  diet: Diet,
  avoids: Food?,
  dislikes: Food?,
  favorites: List<Favorite>,
  only_eats_favorites: Bool,
  is_child: Bool,
}

fn Tastes.diner(self) -> Diner {
  Diner {
    name: "Guest",
    diet: @diet,
    avoids: [@avoids].filter_map(food => food),
    is_child: @is_child,
    dislikes: [@dislikes].filter_map(food => food),
    favorites: @favorites,
    only_eats_favorites: @only_eats_favorites,
  }
}

test "any tastes get the model's ranking, orders and favorites" (
  first: Tastes,
  second: Tastes?,
  day: Day,
) {
  diners = [some(first), second].filter_map(it => it).map(it => it.diner())

  expect_search_is_the_models(diners, Outing.around(Time { day, minute: 19 * 60 }))
}

test "each dislike gets the model's orders, alone, with a diet and on both lists" {
  food = each(Food.all)
  al = Diner { name: "Al", dislikes: [food], is_child: true }
  for diner in [al, Diner { ..al, diet: :vegan }, Diner { ..al, avoids: [food] }] {
    expect_search_is_the_models([diner], Outing.around(Time { day: :friday, minute: 13 * 60 }))
  }
}

fn expect_search_is_the_models(diners: [Diner], when: Outing) {
  all = restaurants()
  ranking = search(all, diners, when.time()).map(found => model.Expected {
    name: found.restaurant.name,
    choices: found.seats.map(seat => seat.choices.map(it => as_plate(it, seat.diner))),
    likely: List.filled_by(diners.size, i => as_plate(likely_orders(found.seats)[i], diners[i])),
    bill: found.likely_bill(),
  })

  expect ranking == model.ranking(all, diners, when.time())
}

// The ticks may be any of the dish's swaps, since they could have been made for other needs.
test "any ticks on any dish get the model's boxes, swaps and price" (tastes: Tastes, seed: u16) {
  var rng = random.new(seed)
  diner = tastes.diner()
  for dish in restaurants().flat_map(it => it.menu.filter(dish => not dish.swaps.is_empty())) {
    choice = order_for(dish, diner) else continue
    if choice.is_turned_down_by(diner) { continue }
    var ticks = Map.of(dish.swaps.filter(_ => rng.chance(0.5)), swap => (swap.out, swap)).values()
    rng.shuffle(edit ticks)

    plate = as_plate(choice, diner)
    order = choice.with_extras(ticks, diner)
    expect as_plate(order, diner) == model.with_ticks(plate, ticks, diner)
    expect other_swaps(choice, order, diner) == model.boxes(plate, diner)
  }
}

// The ticket counts 344. In two of those, the only other swap brings a food that's avoided.
test "342 of the example party's 614 choices have a box" {
  found = search(restaurants(), Party.example().diners, Time { day: :friday, minute: 19 * 60 })
  boxes = found.flat_map(it => it.seats).flat_map(seat => {
    seat.choices.map(choice => other_swaps(choice, choice, seat.diner).size)
  })

  expect boxes.size == 614 and boxes.count(size => size > 0) == 342
}

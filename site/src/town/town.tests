import ../rules/diner { Diner }
import ../rules/food { Food }
import ../rules/order { order_for, other_swaps }
import ../rules/party { Party }
import ../rules/search { search }
import ../rules/spellings { spellings }
import ../rules/week { Day, Time }

test "each restaurant has its own id, and a real menu" {
  all = restaurants()
  expect Set.of(all.map(it => it.id)).size == all.size
  for restaurant in all {
    expect restaurant.menu.count(dish => dish.course == :main) >= 5
  }
}

test "no menu names two dishes alike, since a pick goes by the name" {
  for restaurant in restaurants() {
    expect Set.of(restaurant.menu.map(dish => dish.name)).size == restaurant.menu.size
  }
}

test "no dish offers a swap twice, since a box goes by what's swapped for what" {
  for dish in restaurants().flat_map(it => it.menu) {
    expect Set.of(dish.swaps.map(swap => (swap.out, swap.into))).size == dish.swaps.size
  }
}

test "a recipe offers to swap only what's in it, and says so if it lists nothing" {
  for dish in cuisines.flat_map(it => it.recipes) {
    expect dish.swaps.all(swap => dish.ingredients.has(swap.out))
    expect not dish.ingredients.is_empty() or dish.unlisted is not none
  }
}

test "a food that's in a dish's name is in its ingredients" {
  giveaways = Food.all.flat_map(food => spellings(food).map(word => (word, food)))
    + ["pizza", "pasta", "bread", "toast", "sandwich", "burger"].map(
      word => (Text(word), Food.wheat)
    )
  for dish in cuisines.flat_map(it => it.recipes) {
    for (word, food) in giveaways {
      if " {dish.name.lower_ascii()} ".contains(" {word} ") {
        expect dish.ingredients.any(it => it.foods.has(food))
      }
    }
  }
}

test "a dish isn't offered to someone who avoids what's in its sauce or seasoning" {
  recipes = cuisines.flat_map(it => it.recipes)
  offered = [
    ("Pesto pasta", Food.olives),
    ("Summer rolls", :cilantro),
    ("Aloo gobi", :mustard),
  ].filter(((name, food)) => {
    dish = recipes.first_where(it => it.name == name) else panic("it's a recipe")
    order_for(dish, Diner { name: "Al", avoids: [food] }) is not none
  })

  expect offered == []
}

// The model reads the same menus as the page, so it can't see a slip in drawing them.
test "a drawn dish hides nothing that's in its recipe, and promises nothing more" {
  for cuisine in cuisines {
    for dish in cuisine.restaurants().flat_map(it => it.menu) {
      recipe = cuisine.recipes.first_where(it => it.name == dish.name) else panic("it has one")
      expect dish.ingredients == recipe.ingredients
      expect recipe.unlisted is none or dish.unlisted == recipe.unlisted
      expect dish.course == recipe.course and dish.days == recipe.days
      expect dish.meals.all(meal => recipe.meals.has(meal))
      expect dish.swaps.all(swap => recipe.swaps.has(swap))
    }
  }
}

test "hours change only on the half hour, and no two sittings overlap" {
  for restaurant in restaurants() {
    expect restaurant.hours.all(it => it.opens % 30 == 0 and it.closes % 30 == 0)
    for day in Day.all {
      for minute in 0..1440 by 30 {
        expect restaurant.hours.count(it => it.covers(Time { day, minute })) <= 1
      }
    }
  }
}

expect restaurants().size == 80

// Two more choices have another swap, but it brings a food that their diner can't have.
test "342 of the example party's 614 choices have a box" {
  found = search(restaurants(), Party.example().diners, Time { day: :friday, minute: 19 * 60 })
  boxes = found.flat_map(it => it.seats).flat_map(seat => {
    seat.choices.map(choice => other_swaps(choice, choice, seat.diner).size)
  })

  expect boxes.size == 614 and boxes.count(size => size > 0) == 342
}

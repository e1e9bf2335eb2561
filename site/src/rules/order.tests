import ./favorite { Favorite }
import ./samples { dish_of }

const free_base = Swap { out: :pizza_dough, into: :gluten_free_base, surcharge: 275 }
const vegan_cheese = Swap { out: :mozzarella, into: :vegan_cheese, surcharge: 195 }
const no_cheese = Swap { out: :mozzarella, into: none, surcharge: 0 }

fn pizza(take swaps: List<Swap>) -> Dish {
  Dish {
    name: "Margherita",
    course: :main,
    price: 1450,
    ingredients: [:pizza_dough, :tomato_sauce, :mozzarella],
    swaps,
  }
}

const anyone = Diner { name: "Jo" }
const vegan = Diner { name: "Maya", diet: :vegan }

test "a dish that suits as it comes has no swaps, and its menu price" {
  order = order_for(pizza([free_base, vegan_cheese]), anyone) else panic("it suits")
  expect order.swaps == [] and order.price == 1450
}

test "every swap that's needed is named and paid for" {
  diner = Diner { ..vegan, avoids: [:wheat] }
  order = order_for(pizza([vegan_cheese, free_base]), diner) else panic("it suits")
  expect order.swaps == [free_base, vegan_cheese]
  expect order.price == 1920
}

test "one ingredient that can't be swapped rules the dish out" {
  diner = Diner { ..vegan, avoids: [:wheat] }
  expect order_for(pizza([vegan_cheese]), diner) is none
  expect obstacles(pizza([vegan_cheese]), diner) == [:pizza_dough]
}

test "a swap is no use if it brings something else that the diner avoids" {
  diner = Diner { ..vegan, avoids: [:tree_nuts] }
  expect order_for(pizza([vegan_cheese]), diner) is none
  expect obstacles(pizza([vegan_cheese]), diner) == [:mozzarella]
}

test "a disliked food is swapped out, but never for something else that's disliked" {
  diner = Diner { ..anyone, dislikes: [:dairy] }
  expect order_for(pizza([vegan_cheese]), diner)?.swaps == [vegan_cheese]
  expect order_for(pizza([]), diner) is none
  expect order_for(pizza([vegan_cheese]), Diner { ..vegan, dislikes: [:coconut] }) is none
  expect order_for(pizza([vegan_cheese]), Diner { ..diner, avoids: [:tree_nuts] }) is none
}

test "olive oil isn't asked for in place of butter by someone who avoids olives" {
  oil = Swap { out: :butter, into: :olive_oil, surcharge: 0 }
  dish = Dish { ..pizza([oil]), ingredients: [:pizza_dough, :butter] }
  expect order_for(dish, vegan) is not none
  expect order_for(dish, Diner { ..vegan, avoids: [:olives] }) is none
}

test "just these ingredients make each favorite" {
  counted = Favorite.all.map(favorite => {
    diner = Diner { ..anyone, favorites: [favorite] }
    found =
      Ingredient.all.filter(it => order_for(dish_of(it), diner)?.is_favorite_of(diner) == true)
    "{favorite.name}: {found.map(it => it.label).sorted().join(", ")}"
  })

  expect counted == [
    "pizza: gluten-free base, pizza dough",
    "pasta: egg pasta, gluten-free pasta, wheat pasta",
    "noodles: egg noodles, rice noodles, wheat noodles",
    "burgers: bean patty, beef patty",
    "fries: fries",
    "chicken: chicken",
    "rice: rice",
  ]
}

test "no swap is made or changed to get a favorite" {
  rice = Swap { out: :naan, into: :rice, surcharge: 75 }
  no_naan = Swap { out: :naan, into: none, surcharge: 0 }
  curry = Dish { ..pizza([rice, no_naan]), ingredients: [:lentils, :naan] }
  diner = Diner { ..anyone, favorites: [:rice] }
  expect order_for(curry, diner)?.swaps == []
  expect order_for(curry, Diner { ..diner, avoids: [:wheat] })?.swaps == [no_naan]
}

test "the cheaper of two swaps is used" {
  expect order_for(pizza([vegan_cheese, no_cheese]), vegan)?.price == 1450
}

test "an ingredient that's listed twice is paid for once" {
  dish = Dish { ..pizza([vegan_cheese]), ingredients: [:mozzarella, :pizza_dough, :mozzarella] }
  expect order_for(dish, vegan)?.price == 1645
}

test "unlisted ingredients count only for someone with no restriction" {
  for dish in [
    Dish { ..pizza([]), unlisted: "house sauce" },
    Dish { ..pizza([]), ingredients: [] },
  ] {
    expect order_for(dish, anyone) is not none
    expect order_for(dish, Diner { name: "Theo", avoids: [:peas] }) is none
    expect order_for(dish, Diner { name: "Ana", diet: :pescatarian }) is none
  }
}

fn choice_of(dish: Dish, diner: Diner) -> Order { order_for(dish, diner) else panic("it suits") }

test "an extra is paid for once, and named in the order of the ingredients" {
  choice = choice_of(pizza([vegan_cheese, free_base]), vegan)
  order = choice.with_extras([free_base, vegan_cheese, free_base], vegan)
  expect order.swaps == [free_base, vegan_cheese] and order.price == 1920
}

test "an extra takes the place of the page's own swap, which never gets a box" {
  choice = choice_of(pizza([vegan_cheese, no_cheese, free_base]), vegan)
  order = choice.with_extras([vegan_cheese], vegan)
  expect choice.swaps == [no_cheese]
  expect order.swaps == [vegan_cheese] and order.price == 1645
  expect other_swaps(choice, choice, vegan) == [vegan_cheese, free_base]
  expect other_swaps(choice, order, vegan) == [vegan_cheese, free_base]
}

test "an extra isn't made unless the kitchen offers it, at that price, for something in the dish" {
  no_basil = Swap { out: :basil, into: none, surcharge: 0 }
  choice = choice_of(pizza([free_base, no_basil]), anyone)
  expect choice.with_extras([no_cheese, no_basil, Swap { ..free_base, surcharge: 0 }], anyone)
    == choice
}

test "a swap that brings a food that the diner won't eat has no box, and isn't made" {
  for diner in [
    Diner { ..anyone, avoids: [:tree_nuts] },
    Diner { ..anyone, dislikes: [:coconut] },
    Diner { ..vegan, avoids: [:tree_nuts] },
  ] {
    choice = choice_of(pizza([free_base, vegan_cheese, no_cheese]), diner)
    expect not other_swaps(choice, choice, diner).has(vegan_cheese)
    expect choice.with_extras([vegan_cheese, free_base], diner).swaps == [free_base] + choice.swaps
  }
}

test "extras can take any favorite but the last from someone who only eats those" {
  tofu = Swap { out: :chicken, into: :tofu, surcharge: 0 }
  no_rice = Swap { out: :rice, into: none, surcharge: 0 }
  bowl = Dish { ..pizza([tofu, no_rice]), ingredients: [:chicken, :rice, :peas] }
  keen = Diner { ..anyone, favorites: [:chicken, :rice] }
  picky = Diner { ..keen, only_eats_favorites: true }
  choice = choice_of(bowl, picky)
  expect other_swaps(choice, choice, picky) == [tofu, no_rice]
  expect other_swaps(choice, choice.with_extras([tofu], picky), picky) == [tofu]
  expect choice.with_extras([no_rice, tofu], picky).swaps == [no_rice]
  expect choice.with_extras([no_rice, tofu], keen).swaps == [tofu, no_rice]
}

expect [0, 5, 1905, 123_450].map(dollars) == ["$0.00", "$0.05", "$19.05", "$1,234.50"]

test "the clock is never ambiguous around twelve" {
  expect clock(0) == "midnight" and clock(30) == "12:30 am"
  expect clock(720) == "noon" and clock(750) == "12:30 pm"
  expect clock(11 * 60) == "11 am" and clock(23 * 60 + 5) == "11:05 pm"
}

test "each swap is named with its surcharge" {
  swaps = [
    Swap { out: :soy_sauce, into: :tamari, surcharge: 45 },
    Swap { out: :egg, into: none, surcharge: 0 },
  ]
  expect requests(swaps) == "tamari instead of soy sauce (+$0.45), no egg (free)"
}

test "a dish is only disliked if they could have all that's in the way" {
  al = Diner { name: "Al", diet: :vegetarian, avoids: [:peas], dislikes: [:peas, :onion, :beef] }
  expect in_the_way([:scallions, :onion], al) == "Dislikes scallions and onion"
  expect in_the_way([:onion, :peas], al) == "Has onion and peas"
  expect in_the_way([:beef], al) == "Has beef"
}

test "dislikes follow the foods that a diner can't have" {
  al = Diner { name: "Al", dislikes: [:mushrooms, :onion] }
  expect needs(al) == "Dislikes mushrooms and onion"
  expect needs(Diner { ..al, avoids: [:egg, :soy], avoids_something_else: true })
    == "No egg or soy · Dislikes mushrooms and onion · Other needs: ask the kitchen"
}

test "favorites follow dislikes, and stand in for eating anything" {
  al = Diner { name: "Al", favorites: [:pizza, :fries] }
  expect needs(al) == "Loves pizza and fries"
  expect needs(Diner { ..al, dislikes: [:peas] }) == "Dislikes peas · Loves pizza and fries"
}

test "the switch changes a description only while there's a favorite" {
  al = Diner { name: "Al", favorites: [:pizza, :fries], only_eats_favorites: true }
  expect needs(al) == "Only eats pizza or fries"
  expect needs(Diner { ..al, favorites: [] }) == "Eats anything"
}

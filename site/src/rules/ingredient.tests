import ./components { components }
import ./diner { Diner }
import ./sources { sources }
import ./spellings { foods_spelled }

test "each ingredient has just the foods whose sources list it" {
  disputed = Food.all.flat_map(food => {
    Ingredient.all.filter(it => it.foods.has(food) != sources(food).has(it)).map(it => (it, food))
  })

  expect disputed == []
}

test "a food that's in an ingredient's name is in its row" {
  var missing = List<(Ingredient, Food)>()
  for ingredient in Ingredient.all {
    for food in ingredient.label.words().list().flat_map(foods_spelled) {
      if not ingredient.foods.has(food) { missing.push((ingredient, food)) }
    }
  }

  expect missing == [(:coconut_milk, :dairy), (:oat_milk, :dairy)]
}

test "a prepared ingredient has every food of all that goes into it" {
  var missing = List<(Ingredient, Food)>()
  for ingredient in Ingredient.all {
    for food in components(ingredient).flat_map(it => it.foods.list()) {
      if not ingredient.foods.has(food) { missing.push((ingredient, food)) }
    }
  }

  expect missing == []
}

test "what's called vegan or gluten-free is" {
  for (word, diner) in [
    ("vegan", Diner { name: "Maya", diet: :vegan }),
    ("gluten-free", Diner { name: "Sam", avoids: [:wheat, :gluten] }),
  ] {
    promised = Ingredient.all.filter(it => it.label.contains(word))
    expect not promised.is_empty()
    expect promised.filter(it => not diner.eats(it)) == []
  }
}

// A request names a substitute by its label, so a wrong label would order something else.
test "an ingredient is shown by its own name" {
  renamed = Ingredient.all.filter(it => it.label.replace("-", " ") != it.name.replace("_", " "))
  expect renamed.map(it => it.label) == ["wheat pasta"]
}

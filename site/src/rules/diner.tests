fn ruled_out(diet: Diet) -> List<Food> { Food.all.filter(food => rules_out(diet, food)) }

test "each diet rules out just what its name says" {
  expect ruled_out(:omnivore) == []
  expect ruled_out(:pescatarian) == [:pork, :beef, :lamb, :poultry]
  expect ruled_out(:vegetarian) == [:fish, :shellfish, :pork, :beef, :lamb, :poultry]
  expect ruled_out(:vegan)
    == [:dairy, :egg, :fish, :shellfish, :pork, :beef, :lamb, :poultry, :honey]
}

test "a food is avoided inside a sauce too" {
  sam = Diner { name: "Sam", avoids: [:wheat] }
  expect not sam.eats(:soy_sauce) and not sam.eats(:gravy)
  expect sam.eats(:tamari)

  maya = Diner { name: "Maya", diet: :vegan }
  expect not maya.eats(:curry_paste) and not maya.eats(:pesto) and not maya.eats(:kimchi)
  expect maya.eats(:vegan_cheese)
}

test "avoiding wheat isn't avoiding gluten" {
  expect Diner { name: "Sam", avoids: [:wheat] }.eats(:barley)
  expect not Diner { name: "Sam", avoids: [:gluten] }.eats(:barley)
}

test "a dislike passes in just the broths, thin sauces and mild spices, and olives in all but olives" {
  passing = Ingredient.all
    .filter(it => not it.foods.is_empty())
    .filter(it => Diner { name: "Theo", dislikes: Food.all.list() }.eats(it))
  expect passing.map(it => it.label) == [
    "beef broth", "chicken broth", "gravy", "pork broth", "dashi", "fish sauce", "oyster sauce",
    "mild spices", "olive oil", "soy sauce", "vegetable broth", "tamari",
  ]
  expect Ingredient.all.filter(it => not Diner { name: "Al", dislikes: [:olives] }.eats(it))
    == [:olives]
}

test "a food that's on both lists is kept strictly" {
  theo = Diner { name: "Theo", avoids: [:fish, :olives], dislikes: [:fish, :olives] }
  expect not theo.eats(:fish_sauce) and not theo.eats(:olive_oil)
}

test "a dislike is a restriction, and being a child isn't" {
  expect Diner { name: "Theo", dislikes: [:peas] }.has_restriction()
  expect Diner { name: "Theo", avoids: [:peas] }.has_restriction()
  expect not Diner { name: "Theo", is_child: true }.has_restriction()
}

test "only eating favorites is a restriction, but neither half of that is" {
  al = Diner { name: "Al", favorites: [:rice], only_eats_favorites: true }
  expect al.has_restriction()
  expect not Diner { ..al, favorites: [] }.has_restriction()
  expect not Diner { ..al, only_eats_favorites: false }.has_restriction()
}

fn ruled_out(diet: Diet) -> List<Food> { Food.all.filter(food => rules_out(diet, food)) }

test "each diet rules out just what its name says" {
  expect ruled_out(:omnivore) == []
  expect ruled_out(:pescatarian) == [:pork, :beef, :lamb, :poultry]
  expect ruled_out(:vegetarian) == [:fish, :shellfish, :pork, :beef, :lamb, :poultry]
  expect ruled_out(:vegan)
    == [:dairy, :egg, :fish, :shellfish, :pork, :beef, :lamb, :poultry, :honey]
}

test "a food is avoided inside a sauce too" {
  sam = Diner { name: "Sam", avoids: [:wheat] }
  expect not sam.eats(:soy_sauce) and not sam.eats(:gravy)
  expect sam.eats(:tamari)

  maya = Diner { name: "Maya", diet: :vegan }
  expect not maya.eats(:curry_paste) and not maya.eats(:pesto) and not maya.eats(:kimchi)
  expect maya.eats(:vegan_cheese)
}

test "avoiding wheat isn't avoiding gluten" {
  expect Diner { name: "Sam", avoids: [:wheat] }.eats(:barley)
  expect not Diner { name: "Sam", avoids: [:gluten] }.eats(:barley)
}

test "a dislike is a restriction, and being a child isn't" {
  expect Diner { name: "Theo", avoids: [:peas] }.has_restriction()
  expect not Diner { name: "Theo", is_child: true }.has_restriction()
}

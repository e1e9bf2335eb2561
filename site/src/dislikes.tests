// From the Dislikes box to the dishes that a diner is offered.
import test_tabs { open_tab }
import ./steps {
  ana, avoids_box, change_diner, dislikes_box, enter, has_dish, has_places, maya, needs, orders_at,
  theo, verdicts,
}

with test_tabs

test "disliked olives pass in olive oil, until they can't be had either" {
  set_time_limit(120s)
  tab = open_tab("/")
  tab.click("Edit Maya")
  enter(tab, dislikes_box, ["olives"])
  tab.click("Save")
  expect needs(tab, maya) == "Vegan · Dislikes olives" and has_places(tab, 63)
  lenient = orders_at(tab, "Nonna Pia", maya)
  expect lenient.size == 5 and has_dish(lenient, "Marinara pizza")
  expect lenient.has(
    "Porcini risotto $20.50 olive oil instead of butter (free), no aged cheese (free)"
  )

  tab.click("Edit Maya")
  enter(tab, avoids_box, ["olives"])
  tab.click("Save")
  expect needs(tab, maya) == "Vegan · No olives · Dislikes olives" and has_places(tab, 56)
  tab.click("Show all 56")
  strict = orders_at(tab, "Nonna Pia", maya)
  expect strict.size == 3
  expect not has_dish(strict, "Porcini risotto") and not has_dish(strict, "Marinara pizza")
}

test "Theo's foods pass in broth and fish sauce once they're only dislikes" {
  set_time_limit(120s)
  foods = ["fish", "shellfish", "spicy food", "eggplant", "mushrooms", "onion"]
  tab = open_tab("/")
  expect orders_at(tab, "Saigon Scooter", theo).size == 4
  tab.click("Edit Theo")
  for food in foods { tab.click("Remove: {food}") }
  enter(tab, dislikes_box, foods)
  tab.click("Save")
  for _ in 0..2 {
    expect needs(tab, theo)
      == "Child · Dislikes fish, shellfish, spicy food, eggplant, mushrooms and onion"
    expect has_places(tab, 64)
    tab.reload()
  }

  choices = orders_at(tab, "Saigon Scooter", theo)
  expect choices.size == 5
  expect choices.has("Chicken pho $12.50") and choices.has("Shaking beef $19.00 no onion (free)")

  change_diner(tab, "Theo", ["fish"])
  expect orders_at(tab, "Saigon Scooter", theo)
    .has("Chicken pho $12.95 tamari instead of fish sauce (+$0.45)")
}

test "the full menu tells a dislike from a food that can't be had" {
  set_time_limit(120s)
  tab = open_tab("/")
  tab.click("Add a diner")
  tab.type("Name", "Ana")
  enter(tab, dislikes_box, ["mushrooms", "onion"])
  tab.click("Save")
  tab.click("Nonna Pia")
  tab.click("Full menu")
  expect ["Porcini risotto", "Lasagne", "Sunday ragù"].map(dish => verdicts(tab, dish)[ana])
    == ["Dislikes mushrooms", "Dislikes onion", "Can’t be sure"]

  tab.click("Close")
  change_diner(tab, "Ana", ["wheat"])
  tab.click("Nonna Pia")
  tab.click("Full menu")
  expect verdicts(tab, "Lasagne")[ana] == "Has egg pasta and onion"
}

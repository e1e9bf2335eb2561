// From the Dislikes box to the dishes that a diner is offered. The answers are the owner's.
import random
import test_tabs { css, open_tab, role }
import ./steps {
  ana, avoids_box, change_diner, chips, dislikes_box, enter, has_dish, has_places, maya, needs,
  orders_at, sam, theo, verdicts,
}

with test_tabs

test "disliked olives pass in olive oil, until they can't be had either" {
  set_time_limit(120s)
  tab = open_tab("/")
  tab.click("Edit Maya")
  enter(tab, dislikes_box, ["olives"])
  tab.click("Save")
  expect needs(tab, maya) == "Vegan · Dislikes olives" and has_places(tab, 63)
  lenient = orders_at(tab, "Nonna Pia", maya)
  expect lenient.size == 5 and has_dish(lenient, "Marinara pizza")
  expect lenient.has(
    "Porcini risotto $20.50 olive oil instead of butter (free), no aged cheese (free)"
  )

  tab.click("Edit Maya")
  enter(tab, avoids_box, ["olives"])
  tab.click("Save")
  expect needs(tab, maya) == "Vegan · No olives · Dislikes olives" and has_places(tab, 56)
  tab.click("Show all 56")
  strict = orders_at(tab, "Nonna Pia", maya)
  expect strict.size == 3
  expect not has_dish(strict, "Porcini risotto") and not has_dish(strict, "Marinara pizza")
}

test "Theo's foods pass in broth and fish sauce once they're only dislikes" {
  set_time_limit(120s)
  foods = ["fish", "shellfish", "spicy food", "eggplant", "mushrooms", "onion"]
  tab = open_tab("/")
  expect orders_at(tab, "Saigon Scooter", theo).size == 4
  tab.click("Edit Theo")
  for food in foods { tab.click("Remove: {food}") }
  enter(tab, dislikes_box, foods)
  tab.click("Save")
  for _ in 0..2 {
    expect needs(tab, theo)
      == "Child · Dislikes fish, shellfish, spicy food, eggplant, mushrooms and onion"
    expect has_places(tab, 64)
    tab.reload()
  }

  choices = orders_at(tab, "Saigon Scooter", theo)
  expect choices.size == 5
  expect choices.has("Chicken pho $12.50") and choices.has("Shaking beef $19.00 no onion (free)")

  change_diner(tab, "Theo", ["fish"])
  expect orders_at(tab, "Saigon Scooter", theo)
    .has("Chicken pho $12.95 tamari instead of fish sauce (+$0.45)")
}

test "the full menu tells a dislike from a food that can't be had" {
  set_time_limit(120s)
  tab = open_tab("/")
  tab.click("Add a diner")
  tab.type("Name", "Ana")
  enter(tab, dislikes_box, ["mushrooms", "onion"])
  tab.click("Save")
  tab.click("Nonna Pia")
  tab.click("Full menu")
  expect ["Porcini risotto", "Lasagne", "Sunday ragù"].map(dish => verdicts(tab, dish)[ana])
    == ["Dislikes mushrooms", "Dislikes onion", "Can’t be sure"]

  tab.click("Close")
  change_diner(tab, "Ana", ["wheat"])
  tab.click("Nonna Pia")
  tab.click("Full menu")
  expect verdicts(tab, "Lasagne")[ana] == "Has egg pasta and onion"
}

test "the Dislikes box knows the same words, and goes by its own list" {
  set_time_limit(120s)
  tab = open_tab("/")
  tab.click("Edit Sam")
  enter(tab, dislikes_box, ["Nuts", "mush", "milk"])
  tab.type(dislikes_box, "peanuts")
  expect tab.texts(css(".floating-panel")) == ["Already on the list."]

  // Sam can't have wheat, but that doesn't put it on this list.
  tab.type(dislikes_box, "wheat")
  tab.press_in("Save", "enter")
  expect tab.texts(role(:alert)) == ["“wheat” isn’t added yet. Pick it from the list, or clear it."]
  tab.press_in(dislikes_box, "enter")
  tab.click("Save")
  expect needs(tab, sam) == "No wheat · Dislikes wheat, dairy, peanuts, tree nuts and mushrooms"
}

test "a food comes off one list and stays on the other" {
  tab = open_tab("/")
  tab.click("Edit Theo")
  enter(tab, dislikes_box, ["fish", "onion"])
  tab.click(role(:checkbox, "fish"))
  tab.click(css(".any-foods:has(#dislikes) [aria-label='Remove: onion']"))
  tab.click("Save")
  expect needs(tab, theo)
    == "Child · No shellfish, spicy food, eggplant, mushrooms or onion · Dislikes fish"
}

test "no key in one box takes a food off its list, or changes the other's" {
  set_time_limit(240s)
  keys = ["backspace", "backspace", "delete", "left", "up", "down", "tab"]
  texts = ["", "", "p", "nuts", "fish", "celery"]
  var rng = random.new(1)
  tab = open_tab("/")
  tab.click("Edit Theo")
  for _ in 0..150 {
    (box, other) = if rng.chance(0.7) {
      (dislikes_box, avoids_box)
    } else {
      (avoids_box, dislikes_box)
    }

    (before, untouched) = (chips(tab, box: box), chips(tab, box: other))
    match rng.below(10) {
      0..=2 => tab.type(box, texts[rng.below(texts.size)])
      3 | 4 if tab.value(box) is "p" | "nuts" | "fish" => tab.press_in(box, "enter")
      else => tab.press_in(box, keys[rng.below(keys.size)])
    }

    after = chips(tab, box: box)
    expect before.all(food => after.has(food)) and chips(tab, box: other) == untouched
  }

  expect not chips(tab, box: dislikes_box).is_empty()
}

test "the form and the guide say that an allergy isn't just a dislike" {
  warning = "an allergy never belongs under Dislikes alone"
  tab = open_tab("/")
  expect tab.has_text(css(".guide"), warning)
  tab.click("Add a diner")
  expect tab.has_text(css("form"), warning)
}

// From the form's favorites to the marks, the likely order and the bill.
import test_tabs { BrowserTab, css, open_tab, role }
import ./steps {
  add_diner, ana, change_diner, dishes, has_dish, has_places, in_chooser, needs, orders, pick, theo,
  total, verdicts,
}

with test_tabs

// The open restaurant's choices that are marked, and the one that's checked.
fn marked(tab: BrowserTab, position: Int) -> List<Text> {
  tab.texts(in_chooser(position, ".order:has(.favorite) .dish"))
}

fn chosen(tab: BrowserTab, position: Int) -> Text {
  tab.texts(in_chooser(position, ":checked + .order .dish")).join("")
}

test "the form has seven favorites, which are described in its order" {
  tab = open_tab("/")
  tab.click("Add a diner")
  tab.type("Name", "Ana")
  expect tab.texts(css(".favorites label"))
    == ["pizza", "pasta", "noodles", "burgers", "fries", "chicken", "rice"]
  for control in ["fries", "rice", "pizza", "rice", "Save"] { tab.click(control) }
  tab.reload()
  expect needs(tab, ana) == "Loves pizza and fries"
}

test "Theo's pizzas are marked, and the middle one is his likely order" {
  set_time_limit(120s)
  tab = open_tab("/")
  change_diner(tab, "Theo", ["pizza"])
  expect has_places(tab, 63)
  expect tab.texts(css(".match:nth-child(2) :is(.name, strong, [data-seat='{theo}'] .order)"))
    == ["Nonna Pia", "$51.80", "Margherita pizza favorite $15.00"]

  tab.click("Nonna Pia")
  expect orders(tab, theo).size == 5 and total(tab) == "$51.80"
  expect marked(tab, theo).size == 3 and marked(tab, theo).all(it => it.ends_with(" pizza"))

  // A control is found by the name that a screen reader gives it.
  expect tab.is_checked(role(:radio, "Margherita pizza favorite $15.00"))
  pick(tab, theo, "Spaghetti carbonara")
  expect total(tab) == "$54.80"
}

test "a pick that isn't a favorite waits while its diner only eats those" {
  set_time_limit(120s)
  tab = open_tab("/")
  change_diner(tab, "Theo", ["pizza"])
  tab.click("Nonna Pia")
  pick(tab, theo, "Spaghetti carbonara")
  tab.click("Close")
  change_diner(tab, "Theo", ["Only eats these"])
  tab.click("Nonna Pia")
  expect orders(tab, theo).size == 3 and total(tab) == "$51.80"
  tab.click("Full menu")
  some_dishes = ["Spaghetti carbonara", "Sunday ragù", "Lasagne", "Margherita pizza"]
  expect some_dishes.map(dish => verdicts(tab, dish)[theo])
    == ["Not a favorite", "Can’t be sure", "Has onion", "Yes"]

  tab.click("Close")
  change_diner(tab, "Theo", ["Only eats these"])
  tab.click("Nonna Pia")
  expect total(tab) == "$54.80"
}

test "the switch narrows the ranking, the chart and the reasons, until no favorite is ticked" {
  set_time_limit(120s)
  tab = open_tab("/")
  at_first = needs(tab, theo)
  change_diner(tab, "Theo", ["pizza", "pasta", "fries", "Only eats these"])
  expect needs(tab, theo) == "{at_first} · Only eats pizza, pasta or fries"
  expect has_places(tab, 20) and tab.texts(css(".bar.chosen")) == ["20"]
  expect tab.texts(css(".match:nth-child(-n + 2) :is(.name, strong)"))
    == ["Nonna Pia", "$44.80", "The Night Heron", "$41.75"]
  expect tab.texts(css(".miss > div")).has("The Tiffin Carrier There’s no main for Theo.")

  change_diner(tab, "Theo", ["pizza", "pasta", "fries"])
  expect has_places(tab, 63) and needs(tab, theo) == at_first
  tab.click("Edit Theo")
  expect tab.is_checked("Only eats these")
}

test "rice that's needed in place of naan counts, and an unlisted stock doesn't" {
  set_time_limit(120s)
  tab = open_tab("/")
  add_diner(tab, "Ana", controls: ["rice", "Only eats these"])
  tab.visit("/?place=golden-carp")
  chinese = orders(tab, ana)
  expect chinese.size == 6 and not has_dish(chinese, "Eggplant clay pot")
  tab.visit("/?place=the-tiffin-carrier")
  with_naan = orders(tab, ana)
  expect with_naan.size == 4 and not has_dish(with_naan, "Butter chicken")

  tab.click("Close")
  change_diner(tab, "Ana", ["wheat"])
  tab.visit("/?place=the-tiffin-carrier")
  with_rice = orders(tab, ana)
  expect with_rice.size == 7
  expect with_rice.has("Butter chicken favorite $15.75 rice instead of naan (+$0.75)")
}

test "chicken that's swapped out isn't a favorite" {
  set_time_limit(120s)
  tab = open_tab("/")
  add_diner(tab, "Ana", controls: ["chicken"])
  tab.visit("/?place=golden-carp")
  expect orders(tab, ana).size == 7 and chosen(tab, ana) == "Kung pao stir-fry"
  expect dishes(tab, ana).has("Eggplant clay pot")

  tab.click("Close")
  change_diner(tab, "Ana", ["Vegetarian"])
  tab.visit("/?place=golden-carp")
  expect orders(tab, ana).size == 3 and marked(tab, ana) == []
  expect orders(tab, ana).has("Kung pao stir-fry $17.50 tofu instead of chicken (free)")
  expect chosen(tab, ana) == "Buddha's delight"

  tab.click("Close")
  change_diner(tab, "Ana", ["Only eats these"])
  expect has_places(tab, 0)
}

// Batter counts as dairy, in every dish. The answers are the owner's.
import test_tabs { BrowserTab, open_tab }
import ./steps { add_diner, dishes, has_dish, has_places, orders, orders_at, pick, remove_everyone, verdicts, whole_bill }

with test_tabs

fn ana_alone_without_dairy() -> BrowserTab {
  tab = open_tab("/")
  remove_everyone(tab)
  add_diner(tab, "Ana", controls: ["dairy"])
  tab
}

test "a Sunday roast comes with no batter, or not at all, for someone who can't have dairy" {
  set_time_limit(120s)
  tab = ana_alone_without_dairy()
  tab.visit("/?place=fox-ferry&day=sunday&time=1300")
  choices = orders(tab, 0)
  expect choices.size == 3 and choices.has("Sunday roast $23.00 no batter (free)")
  pick(tab, 0, "Sunday roast")
  expect whole_bill(tab) == ["Sunday roast $23.00", "no batter free", "Total $23.00"]

  tab.visit("/?place=the-drowned-anchor&day=sunday&time=1300")
  expect dishes(tab, 0) == ["Ham and chips", "Fish and chips"]
  tab.click("Full menu")
  expect verdicts(tab, "Sunday roast") == ["Has batter"]
}

test "the batter on tempura and fried chicken is dairy too" {
  set_time_limit(120s)
  tab = ana_alone_without_dairy()
  expect has_places(tab, 78)
  tab.click("Show all 78")
  for (place, count, dish) in [
    ("Paper Lantern", 6, "Shrimp tempura bowl"),
    ("Tiger & Magpie", 7, "Honey fried chicken"),
  ] {
    choices = orders_at(tab, place, 0)
    expect choices.size == count and not has_dish(choices, dish)
  }
}

test "a kept pick of the roast is billed with no batter, whether or not that was ticked" {
  set_time_limit(120s)
  tab = ana_alone_without_dairy()
  for extras in ["[]", `[{"out":"batter","surcharge":0}]`] {
    kept = `{"dish":"Sunday roast","extras":` + extras + "}"
    tab.store(:session, "picks", `{"stet_version":2,"by_place":{"fox-ferry":{"Ana":` + kept + "}}}")
    tab.visit("/?place=fox-ferry&day=sunday&time=1300")
    expect whole_bill(tab) == ["Sunday roast $23.00", "no batter free", "Total $23.00"]
  }
}

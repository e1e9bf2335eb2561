import test_tabs { BrowserTab, css, open_tab }
import ../rules/diner { Diner }
import ../steps { change_diner, has_places, open_phone, store_party }

with test_tabs

test "the ranking opens out to every place, and folds back to ten" {
  tab = open_tab("/")
  tab.click("Show all 63")
  expect tab.count(css(".match")) == 63
  tab.click("Show just the top 10")
  expect tab.count(css(".match")) == 10
}

test "when no place qualifies, the page says so, and rules out all eighty" {
  tab = open_tab("/")
  change_diner(tab, "Theo", ["pizza", "Only eats these"])
  tab.type("Time", "8 am")
  expect has_places(tab, 0) and tab.is_visible("No kitchen has a main for everyone at this hour.")
  expect tab.is_visible("80 ruled out, and why") and tab.count(css(".miss")) == 80
}

// The best place, which a phone names on its first screen.
fn best(tab: BrowserTab) -> Text { tab.texts(css(".best :is(a, span)")).join("") }

test "a phone's first screen names the best place, however large the party" {
  set_time_limit(120s)
  tab = open_phone(height: 800)
  expect best(tab) == "The Tiffin Carrier"
  box = tab.bounding_box(css(".best a"))
  expect 0.0 < box.y and box.y + box.height < 800.0

  diners = List.filled_by(12, i => Diner { name: "Guest {i}" })
  store_party(tab, diners)
  expect best(tab) == tab.texts(css(".match .name"))[0]
  expect tab.bounding_box(css(".best a")).y == box.y
}

test "the best place follows the filters, and opens its restaurant" {
  tab = open_phone(height: 800)
  tab.type("Cuisine", "Italian")
  tab.click("Open Nonna Pia")
  expect tab.address() == "/?place=nonna-pia&day=friday&time=1900"
}

test "the chart stays where it is when no place fits" {
  tab = open_phone(height: 800)
  before = tab.bounding_box(css(".best")).height
  tab.type("Cuisine", "Italian")
  tab.type("Time", "5 am")
  expect best(tab) == "No place fits"
  expect tab.bounding_box(css(".best")).height == before
}

// The best place, which a phone names on its first screen.
import json
import test_tabs { BrowserTab, css, open_tab }
import ../rules/diner { Diner }

with test_tabs

fn on_a_phone() -> BrowserTab {
  tab = open_tab("/")
  tab.resize(390, 800)
  tab
}

fn best(tab: BrowserTab) -> Text { tab.texts(css(".best :is(a, span)")).join("") }

test "a phone's first screen names the best place, however large the party" {
  set_time_limit(120s)
  tab = on_a_phone()
  expect best(tab) == "The Tiffin Carrier"
  box = tab.bounding_box(css(".best a"))
  expect 0.0 < box.y and box.y + box.height < 800.0

  diners = List.filled_by(12, i => Diner { name: "Guest {i}" })
  tab.store(:local, "party", `{"diners":` + json.encode(diners) + "}")
  expect best(tab) == tab.texts(css(".match .name"))[0]
  expect tab.bounding_box(css(".best a")).y == box.y
}

test "the best place follows the filters, and opens its restaurant" {
  tab = on_a_phone()
  tab.type("Cuisine", "Italian")
  tab.click("Open Nonna Pia")
  expect tab.address() == "/?place=nonna-pia&day=friday&time=1900"
}

test "the chart stays where it is when no place fits" {
  tab = on_a_phone()
  before = tab.bounding_box(css(".best")).height
  tab.type("Cuisine", "Italian")
  tab.type("Time", "5 am")
  expect best(tab) == "No place fits"
  expect tab.bounding_box(css(".best")).height == before
}

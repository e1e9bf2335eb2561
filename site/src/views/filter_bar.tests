import test_tabs { css, open_tab }
import ../steps { has_places }

with test_tabs

test "filters narrow both lists, and can be cleared" {
  tab = open_tab("/")
  tab.type("Cuisine", "Italian")
  expect tab.is_visible("3 of 63 places where everyone can eat")
  expect tab.texts(css(".match .name")) == ["Nonna Pia", "Mezzanotte", "Forno Rosso"]
  expect tab.texts(css(".miss .name")) == ["The Leaning Fork", "Osteria Luna"]
  tab.type("District", "Harborside")
  expect tab.texts(css(".about")) == ["Italian · Harborside · dinner until 11 pm"]

  // Nonna Pia's $44.80 is a little under $15 a head.
  tab.type("Budget", "Up to $15 a head")
  expect tab.texts(css(".match .name")) == ["Nonna Pia"]
  tab.type("Budget", "Up to $12 a head")
  expect tab.is_visible("None of them fits these filters.")
  tab.click("Clear filters")
  expect has_places(tab, 63)
}

test "a budget hides cards, leaves the chart and the ruled-out list alone, and ends at a reload" {
  tab = open_tab("/")
  tab.type("Budget", "Up to $12 a head")
  expect tab.is_visible("15 of 63 places where everyone can eat")
  expect tab.texts(css(".match:nth-child(-n + 2) :is(.name, strong)"))
    == ["The Tiffin Carrier", "$34.25", "Soi Eleven", "$34.75"]
  expect tab.texts(css(".bar.chosen")) == ["63"] and tab.count(css(".miss")) == 17
  tab.reload()
  expect tab.value("Budget") == "" and has_places(tab, 63)
}

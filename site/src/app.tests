import test_tabs { BrowserTab, css, open_tab }
import ./model
import ./rules/diner { Diner }
import ./rules/samples { at }
import ./rules/week { Time }
import ./town/town
import ./words

with test_tabs

const example = [
  Diner { name: "Maya", diet: :vegan },
  Diner { name: "Sam", avoids: [:wheat] },
  Diner {
    name: "Theo",
    avoids: [:fish, :shellfish, :chili, :eggplant, :mushrooms, :onion],
    is_child: true,
  },
]

fn expect_ranking(tab: BrowserTab, diners: [Diner], time: Time) {
  expected = model.ranking(town.restaurants(), diners, time)
  if tab.is_visible("Show all {expected.size}") { tab.click("Show all {expected.size}") }
  expect tab.texts(css(".match .name")) == expected.map(it => it.name)
  expect tab.texts(css(".match .plate")) == expected.flat_map(it => it.counts.map(n => "{n}"))
  expect tab.texts(css(".likely-bill strong")) == expected.map(it => words.dollars(it.bill))
}

test "the first visit ranks the town for the example party, on Friday at seven" {
  tab = open_tab("/")
  expect tab.is_visible("63 places where everyone can eat")
  expect tab.texts(css(".rank")) == ["1", "2", "3", "4", "5", "6", "7", "8", "9", "10"]
  expect_ranking(tab, example, at(:friday, 19))
}

// These were worked out by hand from the menu.
test "a card shows each diner's likely order, with its swaps, and their sum" {
  tab = open_tab("/")
  card = ".match:nth-child(2)"
  expect tab.texts(css("{card} .name")) == ["Nonna Pia"]
  expect tab.texts(css("{card} figcaption")) == ["At least 5 choices each"]
  expect tab.texts(css("{card} .who")) == ["Maya 5 choices", "Sam 7 choices", "Theo 5 choices"]
  expect tab.texts(css("{card} .dish"))
    == ["Margherita pizza", "Spaghetti carbonara", "Margherita pizza"]
  expect tab.texts(css("{card} .swaps")) == [
    "vegan cheese instead of mozzarella (+$1.85)",
    "gluten-free pasta instead of pasta (+$1.95)",
  ]
  expect tab.texts(css("{card} .money")) == ["$51.80", "$16.85", "$19.95", "$15.00"]
}

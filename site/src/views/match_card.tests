import test_tabs { css, open_tab }
import ../steps { sam, theo }

with test_tabs

// These were worked out by hand from the menu.
test "a card shows each diner's likely order, with its swaps, and their sum" {
  tab = open_tab("/")
  card = ".match:nth-child(2)"
  expect tab.texts(css("{card} .name")) == ["Nonna Pia"]
  expect tab.texts(css("{card} figcaption")) == ["At least 5 choices each"]
  expect tab.texts(css("{card} .plate[data-seat='{sam}']")) == ["7"]
  expect tab.texts(css("{card} .who")) == ["Maya 5 choices", "Sam 7 choices", "Theo 5 choices"]
  expect tab.texts(css("{card} .dish"))
    == ["Margherita pizza", "Spaghetti carbonara", "Buttered pasta"]
  expect tab.texts(css("{card} .swaps")) == [
    "vegan cheese instead of mozzarella (+$1.85)",
    "gluten-free pasta instead of wheat pasta (+$1.95)",
  ]
  expect tab.texts(css("{card} .money")) == ["$44.80", "$16.85", "$19.95", "$8.00"]
}

test "Theo's likely order is a kids' main at each of the 51 places that have one for him" {
  tab = open_tab("/")
  expect tab.texts(css(".match:first-child :is(.name, strong, [data-seat='{theo}'] .dish)"))
    == ["The Tiffin Carrier", "$34.25", "Mild chicken tikka"]
  tab.click("Show all 63")
  expect tab.count(css(".match [data-seat='{theo}'] .badge", text: "kids’ menu")) == 51
}

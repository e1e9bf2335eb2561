import test_tabs { css, open_tab }
import ../steps { billed, maya, pick }

with test_tabs

// The risotto is only served at dinner, which leaves Maya with four dishes at lunch.
test "each sitting has its hours, and its own count of choices" {
  tab = open_tab("/?place=nonna-pia")
  tab.click("Other times")
  expect tab.texts(css(".day:nth-child(1) div")) == ["Closed"]
  expect tab.texts(css(`.sitting[aria-pressed="true"] span`)) == ["Dinner, 5:30 pm to 11 pm"]
  expect tab.texts(css(".day:nth-child(5) .sitting")) == [
    "Lunch, noon to 2:30 pm At least 4 choices each",
    "Dinner, 5:30 pm to 11 pm At least 5 choices each",
  ]
}

test "moving to lunch takes a dinner-only pick off the bill" {
  tab = open_tab("/?place=nonna-pia")
  pick(tab, maya, "Porcini risotto")
  expect billed(tab, maya)[0] == "Porcini risotto $20.50"
  tab.click("Other times")
  tab.click(css(".day:nth-child(2) .sitting:first-child"))
  expect tab.is_visible("Tuesday at noon: lunch until 2:30 pm")
  tab.click("What to order")
  expect billed(tab, maya)[0] == "Margherita pizza $15.00"
}

import test_tabs { BrowserTab, css, open_tab }
import ../steps { total }

with test_tabs

fn reason(tab: BrowserTab, name: Str) -> Text? {
  position = try tab.texts(css(".miss .name")).find_where(it => it == name)
  tab.texts(css(".miss .reason"))[position]
}

// The Leaning Fork has only pizza, pasta and bread, and makes no substitutions.
test "each place that isn't ranked says why" {
  tab = open_tab("/")
  expect tab.is_visible("17 ruled out, and why") and tab.count(css(".miss")) == 80 - 63
  expect reason(tab, "The Leaning Fork") == "There’s no main for Sam."
  expect reason(tab, "Early Doors") == "The kitchen is closed."
  expect reason(tab, "Nonna Pia") is none
}

test "a place that's shut for the afternoon offers its nearest time" {
  tab = open_tab("/")
  tab.type("Time", "3 pm")
  expect tab.is_visible("Try 2 pm at Nonna Pia")
  tab.type("Time", "4:30 pm")
  tab.click("Try 5:30 pm at Nonna Pia")
  expect tab.is_visible("Friday at 5:30 pm: dinner until 11 pm")
  expect total(tab) == "$44.80"
}

test "after trying another time, closing the restaurant shows the new list from its top" {
  tab = open_tab("/")
  tab.click("Try 2:30 pm at Seoul Mates")
  tab.click("Close")
  expect tab.bounding_box(css("h1")).y > 0.0
}

test "the page still scrolls if the list got shorter while a restaurant was open" {
  tab = open_tab("/")
  tab.type("Time", "3 pm")
  tab.click("Minuit")
  height_before = tab.bounding_box(css("html")).height
  tab.click("Other times")
  tab.click(css(".day:nth-child(5) .sitting:first-child"))
  tab.click("Close")
  expect tab.bounding_box(css("html")).height < height_before
  tab.click("Sunday")
  expect tab.is_visible("Sunday at 6 pm")
}

test "after trying another time, closing the restaurant puts the focus on the results' heading" {
  tab = open_tab("/")
  tab.click("Try 2:30 pm at Seoul Mates")
  tab.click("Close")
  expect tab.is_focused(css("#results-title"))
}

import test_tabs { BrowserTab, css, open_tab }

with test_tabs

fn open_menu() -> BrowserTab {
  tab = open_tab("/?place=nonna-pia")
  tab.click("Full menu")
  tab
}

fn row(tab: BrowserTab, dish: Str) -> Int {
  tab.texts(css(".title b")).find_where(it => it == dish) else panic("it's on the menu")
}

fn verdicts(tab: BrowserTab, dish: Str) -> List<Text> {
  tab.texts(css(".verdict")).chunk(row(tab, dish), 3).list()
}

test "each dish says who can have it, and why the others can't" {
  tab = open_menu()
  expect verdicts(tab, "Spaghetti carbonara") == [
    "Has bacon, egg and aged cheese",
    "With gluten-free pasta instead of wheat pasta (+$1.95)",
    "Yes",
  ]
  expect verdicts(tab, "Diavola pizza")[0] == "Has pepperoni"
  expect verdicts(tab, "Buttered pasta") == ["Children only", "Children only", "Yes"]
  expect tab.texts(css(".menu .money"))[row(tab, "Spaghetti carbonara")] == "$18.00"
}

test "a dish with an unlisted sauce is never a yes for someone with a restriction" {
  tab = open_menu()
  expect verdicts(tab, "Sunday ragù")
    == ["Has egg pasta and beef", "Has egg pasta", "Can’t be sure"]
  expect tab.texts(css(".contents"))[row(tab, "Sunday ragù")]
    == "egg pasta, beef, “family sauce” (ingredients not listed)"
}

test "the menu says when each dish is served" {
  expect open_menu().texts(css(".menu .badge")) == [
    "starter",
    "dinner only",
    "Sundays only",
    "not served at this time",
    "kids’ menu",
    "dessert",
  ]
}

test "a dish lists every swap on offer, even one that nobody needs" {
  expect open_menu().texts(css(".offers"))[0]
    == "On request: gluten-free base instead of pizza dough (+$2.75), "
      + "vegan cheese instead of mozzarella (+$1.85), no basil (free)"
}

import test_tabs { css, open_tab }

with test_tabs

test "each diner's needs are spelled out" {
  tab = open_tab("/")
  expect tab.texts(css(".diner small"))
    == ["Vegan", "No wheat", "Child · No fish, shellfish, spicy food, eggplant, mushrooms or onion"]
}

test "Undo puts a diner back in their place, and a removal outlasts a reload" {
  tab = open_tab("/")
  tab.click("Remove Sam")
  expect tab.texts(css(".match:first-child .who b")) == ["Maya", "Theo"]
  tab.click("Undo")
  expect tab.texts(css(".diner b")) == ["Maya", "Sam", "Theo"]
  tab.click("Remove Maya")
  tab.reload()
  expect tab.texts(css(".diner b")) == ["Sam", "Theo"]
}

test "an empty table has no results, and says what to do" {
  tab = open_tab("/")
  for name in ["Maya", "Sam", "Theo"] { tab.click("Remove {name}") }
  expect tab.count(css(".match")) == 0
  expect tab.is_visible("Add someone to the table, and we’ll start reading menus.")
}

test "a damaged party is reported, and is never read with a restriction missing" {
  tab = open_tab("/")
  for damaged in [
    `{"diners":[{"name":"Al","avoids":["kiwi"]}]}`,
    `{"diners":[{"name":"Al"},{"name":"Al"}]}`,
  ] {
    tab.store(:local, "party", damaged)
    tab.reload()
    expect tab.is_visible("Your saved party couldn’t be read, so this is the example.")
    expect tab.texts(css(".diner b")) == ["Maya", "Sam", "Theo"]
  }
}

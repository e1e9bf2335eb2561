// What an earlier version of the page saved, or what has been damaged since. The JSON is written
// out by hand, since today's code can't write it.
import test_tabs { BrowserTab, css, open_tab }
import ./rules/diner { Diner }
import ./steps { change_diner, names, pick, stored_party, theo, total }

with test_tabs

fn reload_with_party(tab: BrowserTab, saved: Str) {
  tab.store(:local, "party", saved)
  tab.reload()
}

test "a party that was saved without the switch for something else opens with it off" {
  tab = open_tab("/")
  reload_with_party(
    tab,
    `{"diners":[{"name":"Al","diet":"vegan","avoids":["tomato"],"is_child":true}]}`,
  )
  expect tab.texts(css(".diner small")) == ["Child · Vegan · No tomato"]
  tab.click("Edit Al")
  expect not tab.is_checked("Avoids something else")
}

test "a party that was saved before tastes opens with none, and its foods stay strict" {
  tab = open_tab("/")
  reload_with_party(
    tab,
    `{"diners":[{"name":"Al","diet":"vegan","avoids":["olives"],`
      + `"avoids_something_else":false,"is_child":false}]}`,
  )
  expect tab.texts(css(".diner small")) == ["Vegan · No olives"]
  change_diner(tab, "Al", [])
  expect stored_party(tab) == [Diner { name: "Al", diet: :vegan, avoids: [:olives] }]
}

test "a damaged party is reported, and is never read with a restriction missing" {
  tab = open_tab("/")
  for damaged in [
    `{"diners":[{"name":"Al","avoids":["kiwi"]}]}`,
    `{"diners":[{"name":"Al"},{"name":"Al"}]}`,
  ] {
    reload_with_party(tab, damaged)
    expect tab.is_visible("Your saved party couldn’t be read, so this is the example.")
    expect names(tab) == ["Maya", "Sam", "Theo"]
  }
}

test "picks that were saved before there were extras still open" {
  tab = open_tab("/?place=nonna-pia")
  saved = `{"by_place":{"nonna-pia":{"Maya":"Porcini risotto","Theo":"Margherita pizza"}}}`
  tab.store(:session, "picks", saved)
  tab.reload()
  expect total(tab) == "$55.45"
  pick(tab, theo, "Buttered pasta")
  tab.reload()
  expect total(tab) == "$48.45"
}

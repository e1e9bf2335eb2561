// The steps and readings that page tests share. A test's own file has only those that no other
// file needs.
import json
import test_tabs { BrowserTab, css, open_blank_tab }
import ./rules/diner { Diner }
import ./rules/party { Party }

pub fn open_phone(width: Int = 390, height: Int = 844) -> BrowserTab {
  tab = open_blank_tab()
  tab.add_touch_screen()
  tab.resize(width, height)
  tab.visit("/")
  tab
}

// The party

// Positions at the example party's table. Ana is the first to be added to it.
pub const maya = 0
pub const sam = 1
pub const theo = 2
pub const ana = 3

// Replaces the party, as another tab would.
pub fn store_party(tab: BrowserTab, diners: List<Diner>) {
  tab.store(:local, "party", `{"diners":` + json.encode(diners) + "}")
}

pub fn stored_party(tab: BrowserTab) -> List<Diner> {
  json.decode<Party>(tab.stored(:local, "party") else "").diners
}

// Clicks each of these controls in the diner's form, and saves it.
pub fn change_diner(tab: BrowserTab, name: Str, controls: [Str]) {
  tab.click("Edit {name}")
  for control in controls { tab.click(control) }
  tab.click("Save")
}

// The same, for someone new.
pub fn add_diner(tab: BrowserTab, name: Str, controls: [Str] = []) {
  tab.click("Add a diner")
  tab.type("Name", name)
  for control in controls { tab.click(control) }
  tab.click("Save")
}

pub fn rename_diner(tab: BrowserTab, before: Str, after: Str) {
  tab.click("Edit {before}")
  tab.type("Name", after)
  tab.click("Save")
}

pub fn remove_everyone(tab: BrowserTab) {
  for name in names(tab) { tab.click("Remove {name}") }
}

pub fn names(tab: BrowserTab) -> List<Text> { tab.texts(css(".diner b")) }

// The description under a diner's name.
pub fn needs(tab: BrowserTab, position: Int) -> Text { tab.texts(css(".diner small"))[position] }

// The food boxes

pub fn enter(tab: BrowserTab, box: Str, words: [Str]) {
  for word in words {
    tab.type(box, word)
    tab.press("enter")
  }
}

// The results

pub fn has_places(tab: BrowserTab, count: Int) -> Bool {
  tab.texts(css("#results-title")) == ["{count} places where everyone can eat"]
}

// A restaurant

// The whole text of each of a diner's choices.
pub fn orders(tab: BrowserTab, place: Str, seat: Int) -> List<Text> {
  tab.click(place)
  found = tab.texts(css(".chooser[data-seat='{seat}'] .order"))
  tab.click("Close")
  found
}

pub fn has_dish(among: [Text], dish: Str) -> Bool { among.any(it => it.starts_with(dish)) }

// What the open restaurant's full menu says of each dish, for one diner.
pub fn verdicts(tab: BrowserTab, seat: Int, dishes: [Str]) -> List<Text> {
  tab.click("Full menu")
  menu = tab.texts(css(".title b"))
  all = tab.texts(css(".verdict"))
  dishes.map(dish => {
    row = menu.find_where(it => it == dish) else panic("it's on the menu")
    all[row * (all.size / menu.size) + seat]
  })
}

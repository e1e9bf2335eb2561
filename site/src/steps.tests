// The steps and readings that page tests share. A test's own file has only those that no other
// file needs.
import json
import test_tabs { BrowserTab, css, open_blank_tab }
import ./rules/diner { Diner }
import ./rules/outing { Outing }
import ./rules/party { Party }

pub fn open_phone(width: Int = 390, height: Int = 844) -> BrowserTab {
  tab = open_blank_tab()
  tab.add_touch_screen()
  tab.resize(width, height)
  tab.visit("/")
  tab
}

// The party

// Positions at the example party's table. Ana is the first to be added to it.
pub const maya = 0
pub const sam = 1
pub const theo = 2
pub const ana = 3

// Replaces the party, as another tab would.
pub fn store_party(tab: BrowserTab, diners: List<Diner>) {
  tab.store(:local, "party", `{"diners":` + json.encode(diners) + "}")
}

pub fn stored_party(tab: BrowserTab) -> List<Diner> {
  json.decode<Party>(tab.stored(:local, "party") else "").diners
}

// Clicks each of these controls in the diner's form, and saves it.
pub fn change_diner(tab: BrowserTab, name: Str, controls: [Str]) {
  tab.click("Edit {name}")
  for control in controls { tab.click(control) }
  tab.click("Save")
}

// The same, for someone new.
pub fn add_diner(tab: BrowserTab, name: Str, controls: [Str] = []) {
  tab.click("Add a diner")
  tab.type("Name", name)
  for control in controls { tab.click(control) }
  tab.click("Save")
}

pub fn rename_diner(tab: BrowserTab, before: Str, after: Str) {
  tab.click("Edit {before}")
  tab.type("Name", after)
  tab.click("Save")
}

pub fn remove_everyone(tab: BrowserTab) {
  for name in names(tab) { tab.click("Remove {name}") }
}

pub fn names(tab: BrowserTab) -> List<Text> { tab.texts(css(".diner b")) }

// The description under a diner's name.
pub fn needs(tab: BrowserTab, position: Int) -> Text { tab.texts(css(".diner small"))[position] }

// The food boxes of an open form

pub const avoids_box = css("#avoids")
pub const dislikes_box = css("#dislikes")

// Types each word, and presses Enter after it.
pub fn enter(tab: BrowserTab, box: Str, words: [Str]) {
  for word in words {
    tab.type(box, word)
    tab.press("enter")
  }
}

// The foods that are listed in that box, or else in both.
pub fn chips(tab: BrowserTab, box: Str? = none) -> List<Text> {
  id = box.map(it => tab.attribute(it, "id") else panic("a box has an id"))
  within = id.map(it => ".any-foods:has(#{it})") else ".any-foods"
  tab.texts(css("{within} .chip")).map(chip => chip.replace(" ×", ""))
}

// The day and time, and the results

pub const time_slider = "Slide through the day"

pub fn choose_time(tab: BrowserTab, day: Str, time: Str) {
  tab.click(day)
  tab.type("Time", time)
}

pub fn set_plan(tab: BrowserTab, diners: List<Diner>, when: Outing) {
  store_party(tab, diners)
  tab.click(when.day.label)
  tab.type(time_slider, "{when.slot}")
}

pub fn day_and_time(tab: BrowserTab) -> Text { tab.texts(css("#when-title")).join("") }

pub fn has_places(tab: BrowserTab, count: Int) -> Bool {
  tab.texts(css("#results-title")) == ["{count} places where everyone can eat"]
}

// The open restaurant

// A target among a diner's choices.
pub fn in_chooser(position: Int, selector: Str, text: Str? = none) -> Text {
  css(".chooser[data-seat='{position}'] {selector}", text: text)
}

// The name of each of a diner's choices.
pub fn dishes(tab: BrowserTab, position: Int) -> List<Text> {
  tab.texts(in_chooser(position, ".dish"))
}

// The whole text of each, with its price and its swaps.
pub fn orders(tab: BrowserTab, position: Int) -> List<Text> {
  tab.texts(in_chooser(position, ".order"))
}

// The same, at a restaurant that's opened by its name and then closed again.
pub fn orders_at(tab: BrowserTab, restaurant: Str, position: Int) -> List<Text> {
  tab.click(restaurant)
  found = orders(tab, position)
  tab.click("Close")
  found
}

pub fn has_dish(among: [Text], dish: Str) -> Bool { among.any(it => it.starts_with(dish)) }

pub fn pick(tab: BrowserTab, position: Int, dish: Str) {
  tab.click(in_chooser(position, ".dish", text: dish))
}

// The tick boxes under a diner's selected dish.
pub fn boxes(tab: BrowserTab, position: Int) -> List<Text> {
  tab.texts(in_chooser(position, ".extras label"))
}

pub fn ticked(tab: BrowserTab, position: Int) -> List<Text> {
  tab.texts(in_chooser(position, ".extras label:has(:checked)"))
}

// A diner's lines on the bill: their dish, and then each swap.
pub fn billed(tab: BrowserTab, position: Int) -> List<Text> {
  tab.texts(css(".item[data-seat='{position}'] p"))
}

// Everyone's lines, and then the total's.
pub fn whole_bill(tab: BrowserTab) -> List<Text> { tab.texts(css(".receipt p")) }

pub fn total(tab: BrowserTab) -> Text { tab.texts(css(".total .money")).join("") }

// Closes the restaurant, chooses another time, and loads its address with no time in it.
pub fn reopen_at(tab: BrowserTab, day: Str, time: Str) {
  address = tab.address()
  tab.click("Close")
  choose_time(tab, day, time)
  tab.visit(address.cut('&').0)
}

// The full menu, once it's showing

pub fn menu_dishes(tab: BrowserTab) -> List<Text> { tab.texts(css(".title b")) }

pub fn menu_row(tab: BrowserTab, dish: Str) -> Int {
  menu_dishes(tab).find_where(it => it == dish) else panic("it's on the menu")
}

// What it says of this dish for each diner.
pub fn verdicts(tab: BrowserTab, dish: Str) -> List<Text> {
  tab.texts(css(".menu tbody tr:nth-child({menu_row(tab, dish) + 1}) .verdict"))
}

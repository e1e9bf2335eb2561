// Steps and readings that several files of tests share.
import test_tabs { BrowserTab, css, open_blank_tab }

// Places at the example party's table. Ana is added to it.
pub const maya = 0
pub const theo = 2
pub const ana = 3

pub fn start_adding_ana(tab: BrowserTab) {
  tab.click("Add a diner")
  tab.type("Name", "Ana")
}

pub fn enter(tab: BrowserTab, box: Str, words: [Str]) {
  for word in words {
    tab.type(box, word)
    tab.press("enter")
  }
}

pub fn needs(tab: BrowserTab, seat: Int) -> Text { tab.texts(css(".diner small"))[seat] }

pub fn has_places(tab: BrowserTab, count: Int) -> Bool {
  tab.texts(css("#results-title")) == ["{count} places where everyone can eat"]
}

// The whole text of each of a diner's choices.
pub fn orders(tab: BrowserTab, place: Str, seat: Int) -> List<Text> {
  tab.click(place)
  found = tab.texts(css(".chooser[data-seat='{seat}'] .order"))
  tab.click("Close")
  found
}

pub fn has_dish(among: [Text], dish: Str) -> Bool { among.any(it => it.starts_with(dish)) }

// What the open restaurant's full menu says of each dish, for one diner.
pub fn verdicts(tab: BrowserTab, seat: Int, dishes: [Str]) -> List<Text> {
  tab.click("Full menu")
  menu = tab.texts(css(".title b"))
  all = tab.texts(css(".verdict"))
  dishes.map(dish => {
    row = menu.find_where(it => it == dish) else panic("it's on the menu")
    all[row * (all.size / menu.size) + seat]
  })
}

pub fn open_phone(width: Int = 390, height: Int = 844) -> BrowserTab {
  tab = open_blank_tab()
  tab.add_touch_screen()
  tab.resize(width, height)
  tab.visit("/")
  tab
}

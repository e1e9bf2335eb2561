import test_tabs { BrowserTab, css, open_tab }
import ../steps { names, open_phone, remove_everyone, store_party }

with test_tabs

test "each diner's needs are spelled out" {
  tab = open_tab("/")
  expect tab.texts(css(".diner small"))
    == ["Vegan", "No wheat", "Child · No fish, shellfish, spicy food, eggplant, mushrooms or onion"]
}

test "Undo puts a diner back in their place, and a removal outlasts a reload" {
  tab = open_tab("/")
  tab.click("Remove Sam")
  expect tab.texts(css(".match:first-child .who b")) == ["Maya", "Theo"]
  tab.click("Undo")
  expect names(tab) == ["Maya", "Sam", "Theo"]
  tab.click("Remove Maya")
  tab.reload()
  expect names(tab) == ["Sam", "Theo"]
}

test "an empty table has no results, and says what to do" {
  tab = open_tab("/")
  remove_everyone(tab)
  expect tab.count(css(".match")) == 0
  expect tab.is_visible("Add someone to the table, and we’ll start reading menus.")
}

// `point_at` fails if something else is at that point. The buttons' corners are round.
fn expect_uncovered(tab: BrowserTab, button: Str) {
  box = tab.bounding_box(button)
  for x in [5.0, box.width / 2.0, box.width - 5.0] {
    for y in [5.0, box.height - 5.0] { tab.point_at(button, x, y) }
  }
}

test "on a phone, Save can be tapped just after a diner is removed" {
  set_time_limit(120s)
  (width, height) = each((390, 844), (360, 740), (412, 915), (844, 390))
  tab = open_phone(width: width, height: height)
  tab.tap("Remove Sam")
  tab.tap("Add a diner")
  tab.type("Name", "Ana")
  for button in ["Cancel", "Save"] { expect_uncovered(tab, button) }
  tab.tap("Save")
  expect names(tab) == ["Maya", "Theo", "Ana"]

  tab.tap("Remove Theo")
  tab.tap("Undo")
  expect names(tab) == ["Maya", "Theo", "Ana"]
}

// Each way that the page has of showing a notice.
table Notice | words: Str {
  undo       | "has left the table."
  refusal    | "already has that name."
  copied     | "Copied"
  unsaved    | "couldn't be saved"
}

fn raise(tab: BrowserTab, notice: Notice) {
  match notice {
    :undo => for name in ["Maya", "Sam"] { tab.click("Remove {name}") }
    :refusal => {
      tab.click("Remove Sam")
      store_party(tab, [Diner { name: "Sam" }, Diner { name: "Theo" }])
      tab.click("Undo")
    }
    :copied => for control in ["Nonna Pia", "Copy the plan", "Close"] { tab.click(control) }
    :unsaved => {
      tab.set_storage_full(true)
      tab.click("Monday")
    }
  }
}

// Only a popover can be above a modal dialog, so this finds any kind of notice.
const floating = css("[popover] > *")

test "no notice lies over a diner's form, at any size of window" {
  set_time_limit(120s)
  (notice, opener) = (each(Notice.all), each("Add a diner", "Edit Theo"))
  tab = open_tab("/")
  raise(tab, notice)
  expect tab.has_text(floating, notice.words)
  tab.click(opener)
  for (width, height) in [(320, 480), (390, 844), (844, 390), (800, 600), (1280, 800)] {
    tab.resize(width, height)
    form = tab.bounding_box(css("dialog"))
    expect tab.texts(floating).is_empty()
      or not tab.bounding_boxes(floating).any(it => it.overlaps(form))
  }
}

test "opening a form ends every Undo, and a warning shows again when it closes" {
  opener = each("Add a diner", "Edit Theo")
  tab = open_tab("/")
  raise(tab, :undo)
  raise(tab, :unsaved)
  expect tab.count(css(".toast"), showing: "Undo") == 2
  for control in [opener, "Cancel"] { tab.click(control) }
  expect tab.texts(floating) == ["Your changes couldn't be saved on this device. Dismiss"]
  expect names(tab) == ["Theo"]
}

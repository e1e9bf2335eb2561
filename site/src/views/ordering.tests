// Picks, which outlast their restaurant being open.
import test_tabs { BrowserTab, css, open_tab, role }

with test_tabs

fn pick(tab: BrowserTab, seat: Int, dish: Str) {
  tab.click(css(".chooser[data-seat='{seat}'] .dish", text: dish))
}

fn total(tab: BrowserTab) -> Text { tab.texts(css(".total .money")).join("") }

fn picked_at_nonna_pia() -> BrowserTab {
  tab = open_tab("/")
  tab.click("Nonna Pia")
  pick(tab, 0, "Porcini risotto")
  pick(tab, 2, "Buttered pasta")
  expect total(tab) == "$48.45"
  tab
}

fn reopen_at(tab: BrowserTab, day: Str, time: Str) {
  tab.click("Close")
  tab.click(day)
  tab.type("Time", time)
  tab.visit("/?place=nonna-pia")
}

test "picks outlast Escape, another restaurant and a reload, and leave the card alone" {
  tab = picked_at_nonna_pia()
  tab.press("escape")
  tab.visit("/?place=golden-carp")
  tab.click("Close")
  tab.reload()
  expect tab.texts(css(".match:nth-child(2) :is(.name, strong)")) == ["Nonna Pia", "$51.80"]
  tab.click("Nonna Pia")
  expect total(tab) == "$48.45"
  expect total(open_tab(tab.address())) == "$51.80"
}

test "a pick waits while it isn't served, and has the swaps that its diner needs now" {
  tab = picked_at_nonna_pia()
  reopen_at(tab, "Tuesday", "12:30 pm")
  expect tab.texts(css(".slip p"))[0] == "Margherita pizza $15.00" and total(tab) == "$44.80"
  reopen_at(tab, "Friday", "7 pm")
  expect total(tab) == "$48.45"

  for control in ["Close", "Edit Theo", "wheat", "Save", "Nonna Pia"] { tab.click(control) }
  expect tab.texts(css(".item[data-seat='2'] p"))
    == ["Buttered pasta $8.00", "gluten-free pasta instead of wheat pasta +$1.95"]
  expect total(tab) == "$50.40"
}

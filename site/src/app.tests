import test_tabs { BrowserTab, css, open_blank_tab, open_tab, wait }
import time
import ./model
import ./readback { expect_cards }
import ./rules/diner { Diner }
import ./rules/party { Party }
import ./rules/samples { at }
import ./rules/week { Time }
import ./steps { choose_time, day_and_time, has_places, sam, theo, time_slider }
import ./town/town

with test_tabs

const example = Party.example().diners

fn expect_ranking(tab: BrowserTab, diners: [Diner], time: Time) {
  expected = model.ranking(town.restaurants(), diners, time)
  if tab.is_visible("Show all {expected.size}") { tab.click("Show all {expected.size}") }
  expect_cards(tab, diners, expected)
}

test "the first visit ranks the town for the example party, on Friday at seven" {
  tab = open_tab("/")
  expect has_places(tab, 63)
  expect tab.texts(css(".rank")) == ["1", "2", "3", "4", "5", "6", "7", "8", "9", "10"]
  expect_ranking(tab, example, at(:friday, 19))
}

// These were worked out by hand from the menu.
test "a card shows each diner's likely order, with its swaps, and their sum" {
  tab = open_tab("/")
  card = ".match:nth-child(2)"
  expect tab.texts(css("{card} .name")) == ["Nonna Pia"]
  expect tab.texts(css("{card} figcaption")) == ["At least 5 choices each"]
  expect tab.texts(css("{card} .plate[data-seat='{sam}']")) == ["7"]
  expect tab.texts(css("{card} .who")) == ["Maya 5 choices", "Sam 7 choices", "Theo 5 choices"]
  expect tab.texts(css("{card} .dish"))
    == ["Margherita pizza", "Spaghetti carbonara", "Buttered pasta"]
  expect tab.texts(css("{card} .swaps")) == [
    "vegan cheese instead of mozzarella (+$1.85)",
    "gluten-free pasta instead of wheat pasta (+$1.95)",
  ]
  expect tab.texts(css("{card} .money")) == ["$44.80", "$16.85", "$19.95", "$8.00"]
}

test "Theo's likely order is a kids' main at each of the 51 places that have one for him" {
  tab = open_tab("/")
  expect tab.texts(css(".match:first-child :is(.name, strong, [data-seat='{theo}'] .dish)"))
    == ["The Tiffin Carrier", "$34.25", "Mild chicken tikka"]
  tab.click("Show all 63")
  expect tab.count(css(".match [data-seat='{theo}'] .badge", text: "kids’ menu")) == 51
}

test "the list follows the day and the time" {
  tab = open_tab("/")
  choose_time(tab, "Monday", "12:30 pm")
  expect tab.is_visible("Monday at 12:30 pm")
  expect_ranking(tab, example, at(:monday, 12, minute: 30))
  tab.reload()
  expect tab.is_visible("Monday at 12:30 pm")
}

test "one o'clock on Saturday night is on Sunday" {
  tab = open_tab("/")
  tab.click("Saturday")
  expect not tab.is_visible("That’s early on Sunday.")
  tab.type(time_slider, "40")
  expect tab.is_visible("Saturday night at 1 am") and tab.is_visible("That’s early on Sunday.")
  expect tab.texts(css(`.segmented [aria-pressed="true"]`)) == ["Sat"]
  expect_ranking(tab, example, at(:sunday, 1))
  expect tab.texts(css(".bar.chosen")) == ["{tab.count(css(".match"))}"]
}

test "each bar of the chart is as tall as its half hour has places" {
  all = town.restaurants()
  counts = List.filled_by(48, slot => {
    minute = 300 + slot * 30
    time = Time { day: if minute < 1440 { :thursday } else { :friday }, minute: minute % 1440 }
    model.ranking(all, example, time).size
  })

  tallest = counts.max() else panic("there are 48")
  tab = open_tab("/")
  tab.click("Thursday")
  expect tab.texts(css(".bar:nth-child(29)")) == ["{counts[28]}"]
  for slot, count in counts {
    expect tab.attribute(css(".bar:nth-child({slot + 1})"), "style")
      == "height: {count * 100 / tallest}%;"
  }
}

test "Now goes by the device's own clock" {
  tab = open_blank_tab()
  tab.set_time_zone("Asia/Kolkata")
  tab.visit("/")

  // Waits for 15:10 UTC on a Wednesday, which is 20:40 in Kolkata.
  next_wednesday = time.date(Clock.now()).monday().start_of_day() + 24h * 9
  wait(next_wednesday + 15h + 10m - Clock.now())
  tab.click("Now")
  expect tab.is_visible("Wednesday at 8:30 pm")
}

test "the list follows a party that's changed in another tab" {
  tab = open_tab("/")
  open_tab("/").click("Remove Maya")
  expect_ranking(tab, example[1..], at(:friday, 19))
}

test "each tab keeps its own time" {
  tab = open_tab("/")
  open_tab("/").click("Monday")
  tab.reload()
  expect day_and_time(tab) == "Friday at 7 pm"
}

test "pressing a bar of the chart picks that bar's time" {
  tab = open_tab("/")
  chart = tab.bounding_box(css(".bars"))
  for (slot, title) in [(2, "Friday at 6 am"), (45, "Friday night at 3:30 am")] {
    tab.point_at(css(".bars"), chart.width * (F64(slot) + 0.5) / 48.0, 20.0)
    tab.pointer_down()
    tab.pointer_up()
    expect day_and_time(tab) == title
  }
}

test "every screen fits a phone, even with the widest name" {
  tab = open_tab("/")
  tab.resize(360, 740)
  tab.click("Edit Sam")
  tab.type("Name", "W".repeat(24))
  expect not tab.overflows_horizontally(css("dialog"))
  tab.click("Save")
  expect not tab.overflows_horizontally(css("html"))
  tab.visit("/?place=forno-rosso")
  for part in ["What to order", "Full menu", "Other times"] {
    tab.click(part)
    expect not tab.overflows_horizontally(css("dialog"))
  }
}

test "random use never breaks the page" {
  set_time_limit(120s)
  open_tab("/").run_random_steps(80)
}

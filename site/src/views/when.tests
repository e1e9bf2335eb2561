import test_tabs { css, open_blank_tab, open_tab, wait }
import time
import ../readback { expect_ranking }
import ../rules/party { Party }
import ../rules/samples { at }
import ../steps { day_and_time, time_slider }

with test_tabs

test "one o'clock on Saturday night is on Sunday" {
  tab = open_tab("/")
  tab.click("Saturday")
  expect not tab.is_visible("That’s early on Sunday.")
  tab.type(time_slider, "40")
  expect tab.is_visible("Saturday night at 1 am") and tab.is_visible("That’s early on Sunday.")
  expect tab.texts(css(`.segmented [aria-pressed="true"]`)) == ["Sat"]
  expect_ranking(tab, Party.example().diners, at(:sunday, 1))
  expect tab.texts(css(".bar.chosen")) == ["{tab.count(css(".match"))}"]
}

test "Now goes by the device's own clock" {
  tab = open_blank_tab()
  tab.set_time_zone("Asia/Kolkata")
  tab.visit("/")

  // Waits for 15:10 UTC on a Wednesday, which is 20:40 in Kolkata.
  next_wednesday = time.date(Clock.now()).monday().start_of_day() + 24h * 9
  wait(next_wednesday + 15h + 10m - Clock.now())
  tab.click("Now")
  expect tab.is_visible("Wednesday at 8:30 pm")
}

test "each tab keeps its own time" {
  tab = open_tab("/")
  open_tab("/").click("Monday")
  tab.reload()
  expect day_and_time(tab) == "Friday at 7 pm"
}

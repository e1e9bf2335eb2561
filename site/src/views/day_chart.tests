// The chart's bars, and picking a time on it by mouse, keys and touch.
import random
import test_tabs { BrowserTab, css, open_tab }
import ../model
import ../rules/party { Party }
import ../rules/week { Time }
import ../steps { day_and_time, has_places, open_phone, time_slider }
import ../town/town

with test_tabs

const chart = css(".bars")

fn chart_top(tab: BrowserTab) -> F64 { tab.bounding_box(chart).y }

fn center_chart(tab: BrowserTab) { tab.scroll_by(css("html"), 0.0, chart_top(tab) - 400.0) }

// How far along the chart the middle of a bar is.
fn bar_x(tab: BrowserTab, slot: Int) -> F64 {
  tab.bounding_box(chart).width * (F64(slot) + 0.5) / 48.0
}

test "each bar of the chart is as tall as its half hour has places" {
  all = town.restaurants()
  counts = List.filled_by(48, slot => {
    minute = 300 + slot * 30
    time = Time { day: if minute < 1440 { :thursday } else { :friday }, minute: minute % 1440 }
    model.ranking(all, Party.example().diners, time).size
  })

  tallest = counts.max() else panic("there are 48")
  tab = open_tab("/")
  tab.click("Thursday")
  expect tab.texts(css(".bar:nth-child(29)")) == ["{counts[28]}"]
  for slot, count in counts {
    expect tab.attribute(css(".bar:nth-child({slot + 1})"), "style")
      == "height: {count * 100 / tallest}%;"
  }
}

test "pressing a bar of the chart picks that bar's time" {
  tab = open_tab("/")
  for (slot, title) in [(2, "Friday at 6 am"), (45, "Friday night at 3:30 am")] {
    tab.point_at(chart, bar_x(tab, slot), 20.0)
    tab.pointer_down()
    tab.pointer_up()
    expect day_and_time(tab) == title
  }
}

test "a swipe up or down from the chart only scrolls the page" {
  set_time_limit(120s)
  tab = open_phone()
  for (dx, dy) in [(0.0, -200.0), (0.0, 200.0), (10.0, -200.0), (-10.0, 200.0)] {
    for slot in [4, 24, 43] {
      center_chart(tab)
      (x, top) = (bar_x(tab, slot), chart_top(tab))
      tab.finger_down(chart, x, 25.0)
      tab.finger_move(chart, x + dx, 25.0 + dy)
      tab.finger_up()
      expect (chart_top(tab) - top) / dy > 0.5
      expect day_and_time(tab) == "Friday at 7 pm" and has_places(tab, 63)
    }

    tab.reload()
    expect day_and_time(tab) == "Friday at 7 pm" and has_places(tab, 63)
  }
}

test "a tap on the chart picks a time, and so does a drag along it" {
  set_time_limit(120s)
  tab = open_phone()
  center_chart(tab)
  tab.finger_down(chart, bar_x(tab, 24), 25.0)
  tab.finger_up()
  expect day_and_time(tab) == "Friday at 5 pm" and has_places(tab, 28)

  tab.finger_down(chart, bar_x(tab, 24), 25.0)
  tab.finger_move(chart, bar_x(tab, 14), 25.0)
  expect day_and_time(tab) == "Friday at noon"
  tab.finger_up()
  expect day_and_time(tab) == "Friday at noon" and has_places(tab, 41)
}

test "a drag past either end picks that end, and a finger that slips a little still taps" {
  set_time_limit(120s)
  tab = open_phone()
  center_chart(tab)
  width = tab.bounding_box(chart).width
  for (x, time) in [(width + 20.0, "Friday night at 4:30 am"), (-20.0, "Friday at 5 am")] {
    tab.finger_down(chart, width / 2.0, 25.0)
    tab.finger_move(chart, x, 25.0)
    tab.finger_up()
    expect day_and_time(tab) == time and has_places(tab, 2)
  }

  tab.finger_down(chart, bar_x(tab, 14), 25.0)
  tab.finger_move(chart, bar_x(tab, 14), 30.0)
  tab.finger_up()
  expect day_and_time(tab) == "Friday at noon" and has_places(tab, 41)
}

// The heading, the slider that the keys go on from, and what a reload would bring back.
fn outing(tab: BrowserTab) -> (Text, Text, Text?) {
  (day_and_time(tab), tab.value(time_slider), tab.stored(:session, "outing"))
}

fn page_top(tab: BrowserTab) -> F64 { tab.bounding_box(css("h1")).y }

// Each touch sets off at any angle, and then turns to go up or down. The browser says what scrolls.
test "wherever a touch starts and however it bends, it changes no day or time if it scrolls" {
  set_time_limit(240s)
  var rng = random.new(1), scrolls = 0, drags = 0
  tab = open_phone()
  tab.click("Saturday")
  for _ in 0..60 {
    tab.type(time_slider, "{rng.below(48)}")
    center_chart(tab)
    (before, top) = (outing(tab), page_top(tab))
    start = if rng.chance(0.75) { chart } else { css("[aria-labelledby=when-title]") }
    box = tab.bounding_box(start)
    (x, y) = (box.width * (0.05 + 0.9 * rng.float()), box.height * (0.05 + 0.9 * rng.float()))
    (angle, reach) = (6.28 * rng.float(), 40.0 * rng.float())
    (dx, dy) = (reach * angle.cos(), reach * angle.sin())
    tab.finger_down(start, x, y)
    tab.finger_move(start, x + dx, y + dy)
    tab.finger_move(start, x + dx, if rng.chance(0.5) { y + 150.0 } else { y - 150.0 })
    tab.finger_up()
    if page_top(tab) != top {
      scrolls += 1
      expect outing(tab) == before
    } else if outing(tab) != before {
      drags += 1
    }
  }

  expect scrolls >= 20 and drags >= 5
}

// The browser scrolls for the first two, though the slider or the chart takes them for drags.
test "a swipe that's diagonal, that sets off sideways or that has two fingers picks no time" {
  set_time_limit(120s)
  tab = open_phone()
  for (first, last) in [((50.0, -50.0), (100.0, -100.0)), ((14.0, 0.0), (14.0, -200.0))] {
    center_chart(tab)
    top = page_top(tab)
    tab.finger_down(chart, 100.0, 25.0)
    for (dx, dy) in [first, last] { tab.finger_move(chart, 100.0 + dx, 25.0 + dy) }
    tab.finger_up()
    expect page_top(tab) < top and day_and_time(tab) == "Friday at 7 pm"
  }

  center_chart(tab)
  for finger in 1..=2 {
    tab.finger_down(chart, F64(finger) * 60.0, 25.0, finger: finger)
  }

  for finger in 1..=2 {
    tab.finger_move(chart, F64(finger) * 60.0, -100.0, finger: finger)
  }

  for finger in 1..=2 { tab.finger_up(finger: finger) }
  expect day_and_time(tab) == "Friday at 7 pm"
}

test "the mouse picks as it's pressed and as it's dragged any way, and the keys go on from there" {
  set_time_limit(120s)
  tab = open_tab("/")
  tab.finger_down(chart, bar_x(tab, 4), 25.0)
  tab.finger_move(chart, bar_x(tab, 4), -75.0)
  tab.finger_up()
  tab.point_at(chart, bar_x(tab, 24), 25.0)
  tab.pointer_down()
  expect day_and_time(tab) == "Friday at 5 pm"
  tab.point_at(chart, bar_x(tab, 14), 400.0)
  expect day_and_time(tab) == "Friday at noon"
  tab.pointer_up()
  tab.press("right")
  expect day_and_time(tab) == "Friday at 12:30 pm"
}

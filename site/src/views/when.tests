// A finger on the chart. app.tests has its bars and the list that follows it.
import test_tabs { BrowserTab, css }
import ../steps { has_places, open_phone }

with test_tabs

const chart = css(".bars")

fn title(tab: BrowserTab) -> Text { tab.texts(css("#when-title")).join("") }

fn chart_top(tab: BrowserTab) -> F64 { tab.bounding_box(chart).y }

fn center_chart(tab: BrowserTab) { tab.scroll_by(css("html"), 0.0, chart_top(tab) - 400.0) }

// How far along the chart the middle of a bar is.
fn bar_x(tab: BrowserTab, slot: Int) -> F64 {
  tab.bounding_box(chart).width * (F64(slot) + 0.5) / 48.0
}

test "a swipe up or down from the chart only scrolls the page" {
  set_time_limit(120s)
  tab = open_phone()
  for (dx, dy) in [(0.0, -200.0), (0.0, 200.0), (10.0, -200.0), (-10.0, 200.0)] {
    for slot in [4, 24, 43] {
      center_chart(tab)
      (x, top) = (bar_x(tab, slot), chart_top(tab))
      tab.finger_down(chart, x, 25.0)
      tab.finger_move(chart, x + dx, 25.0 + dy)
      tab.finger_up()
      expect (chart_top(tab) - top) / dy > 0.5
      expect title(tab) == "Friday at 7 pm" and has_places(tab, 63)
    }

    tab.reload()
    expect title(tab) == "Friday at 7 pm" and has_places(tab, 63)
  }
}

test "a tap on the chart picks a time, and so does a drag along it" {
  set_time_limit(120s)
  tab = open_phone()
  center_chart(tab)
  tab.finger_down(chart, bar_x(tab, 24), 25.0)
  tab.finger_up()
  expect title(tab) == "Friday at 5 pm" and has_places(tab, 28)

  tab.finger_down(chart, bar_x(tab, 24), 25.0)
  tab.finger_move(chart, bar_x(tab, 14), 25.0)
  expect title(tab) == "Friday at noon"
  tab.finger_up()
  expect title(tab) == "Friday at noon" and has_places(tab, 41)
}

// Opening and closing a restaurant, and its address.
import test_tabs { BrowserTab, css, open_blank_tab, open_tab }
import ../rules/week { Day }
import ../steps { choose_time, day_and_time, maya, orders, time_slider }

with test_tabs

test "a card opens its restaurant, and Back or Close shuts it" {
  tab = open_tab("/")
  tab.click("Nonna Pia")
  expect tab.is_visible("Friday at 7 pm: dinner until 11 pm")
  tab.back()
  expect tab.count(css("dialog")) == 0
  tab.click("Nonna Pia")
  tab.click("Close")
  expect tab.count(css("dialog")) == 0 and tab.address() == "/"
}

test "an address with an unknown restaurant shows the list" {
  tab = open_tab("/?place=nowhere")
  expect tab.count(css("dialog")) == 0 and tab.count(css(".match")) == 10
}

test "the list stays where it was while a restaurant is open" {
  tab = open_tab("/")
  tab.scroll_by(css("html"), 0.0, 900.0)
  tab.hover("Saigon Scooter")
  before = tab.bounding_box(css(".match:nth-child(6)"))
  tab.click("Saigon Scooter")
  expect tab.bounding_box(css(".match:nth-child(6)")).y == before.y
  tab.click("Close")
  expect tab.bounding_box(css(".match:nth-child(6)")).y == before.y
}

type Visit = by_card | by_try_button | by_address | reloaded | time_changed

test "a restaurant that closes gives the focus to the link that opened it, or else to the heading" {
  set_time_limit(300s)
  visit = each(Visit.all)
  tab = open_tab("/")
  for way_out in ["Close", "escape", "back"] {
    choose_time(tab, "Friday", "7 pm")
    match visit {
      :by_card | :reloaded => tab.click("Nonna Pia")
      :by_try_button => tab.click("Try 2:30 pm at Seoul Mates")
      // Back would leave this page altogether.
      :by_address if way_out == "back" => continue
      :by_address => tab.visit("/?place=nonna-pia")
      :time_changed => {
        tab.click("Seoul Mates")
        tab.click("Other times")
        tab.click(css(".day:nth-child(5) .sitting:first-child"))
      }
    }

    if visit == :reloaded { tab.reload() }
    match way_out {
      "Close" => tab.click("Close")
      "escape" => tab.press("escape")
      else => tab.back()
    }

    expect tab.is_focused(if visit == :by_card { "Nonna Pia" } else { css("#results-title") })
  }
}

fn link_of(tab: BrowserTab, name: Str) -> Text {
  "/" + (tab.attribute(name, "href") else panic("it's a link"))
}

fn service(tab: BrowserTab) -> Text { tab.texts(css(".service")).join("") }

test "a link carries its time to a fresh tab, and the address follows a change of time" {
  tab = open_tab("/")
  choose_time(tab, "Tuesday", "12:30 pm")
  fresh = open_tab(link_of(tab, "Nonna Pia"))
  expect service(fresh) == "Tuesday at 12:30 pm: lunch until 2:30 pm"
  expect orders(fresh, maya).size == 4

  wednesday_dinner = css(".day:nth-child(3) .sitting:last-child")
  fresh.click("Other times")
  fresh.click(wednesday_dinner)
  expect fresh.is_focused(wednesday_dinner)
  expect service(open_tab(fresh.address())) == "Wednesday at 5:30 pm: dinner until 9:30 pm"
  fresh.reload()
  expect service(fresh) == "Wednesday at 5:30 pm: dinner until 9:30 pm"
  expect day_and_time(tab) == "Tuesday at 12:30 pm"
}

// The slots are a day's first, its last, and those on either side of midnight.
test "however an address was made, a friend's browser shows the time that it was made for" {
  set_time_limit(300s)
  tab = open_tab("/")
  for (day, slot) in [(Day.monday, 0), (:thursday, 37), (:saturday, 38), (:sunday, 47)] {
    for opener in [
      ".match:first-child .name",
      ".miss:first-child .name",
      ".miss:nth-child(1 of :has(button)) button",
    ] {
      tab.click(day.label)
      tab.type(time_slider, "{slot}")
      tab.click(css(opener))
      friend = open_tab(tab.address(), browser: "friend")
      shown = css("#when-title, .place h2, .service, .total")
      expect friend.texts(shown) == tab.texts(shown)
      friend.close()
      tab.click("Close")
    }
  }
}

test "a link's time replaces the tab's own, and outlasts the restaurant" {
  tab = open_tab("/")
  tab.click("Monday")
  tab.visit("/?place=mezzanotte&day=saturday&time=0100")
  tab.click("Close")
  expect tab.address() == "/"
  tab.reload()
  expect day_and_time(tab) == "Saturday night at 1 am"
}

test "a link with no time, or a bad one, keeps the tab's own" {
  set_time_limit(120s)
  tab = open_tab("/")
  choose_time(tab, "Thursday", "1 pm")
  for rest in [
    "", "&day=tuesday", "&time=1230", "&day=someday&time=1230", "&day=tuesday&time=1215",
    "&day=tuesday&time=2400", "&day=tuesday&time=-030", "&day=tuesday&time={"9".repeat(30)}",
  ] {
    tab.visit("/?place=nonna-pia{rest}")
    expect service(tab) == "Thursday at 1 pm: lunch until 2:30 pm"
    expect tab.address() == "/?place=nonna-pia&day=thursday&time=1300"
  }
}

test "after a change of time, one Back still closes the restaurant, and keeps the new time" {
  tab = open_tab("/")
  tab.click("Nonna Pia")
  tab.click("Other times")
  tab.click(css(".day:nth-child(2) .sitting:first-child"))
  tab.back()
  expect tab.count(css("dialog")) == 0 and day_and_time(tab) == "Tuesday at noon"
  tab.forward()
  expect service(tab) == "Tuesday at noon: lunch until 2:30 pm"
}

test "a link shows its time even in a browser that can't save it" {
  tab = open_blank_tab()
  tab.set_storage_full(true)
  tab.visit("/?place=nonna-pia&day=tuesday&time=1230")
  expect service(tab) == "Tuesday at 12:30 pm: lunch until 2:30 pm"
}

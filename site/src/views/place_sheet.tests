// The answers here were worked out by hand, from Nonna Pia's menu.
import test_tabs { css, open_tab }
import ../rules/diner { Diner }
import ../steps { choose_time, dishes, in_chooser, maya, pick, sam, store_party, theo, total, whole_bill }

with test_tabs

test "a card opens its restaurant, and Back or Close shuts it" {
  tab = open_tab("/")
  tab.click("Nonna Pia")
  expect tab.is_visible("Friday at 7 pm: dinner until 11 pm")
  tab.back()
  expect tab.count(css("dialog")) == 0
  tab.click("Nonna Pia")
  tab.click("Close")
  expect tab.count(css("dialog")) == 0 and tab.address() == "/"
}

test "an address with an unknown restaurant shows the list" {
  tab = open_tab("/?place=nowhere")
  expect tab.count(css("dialog")) == 0 and tab.count(css(".match")) == 10
}

test "a diner's choices are all listed, cheapest first, with surcharges included" {
  tab = open_tab("/?place=nonna-pia")
  expect dishes(tab, sam) == [
    "Marinara pizza",
    "Penne arrabbiata",
    "Margherita pizza",
    "Spaghetti carbonara",
    "Ortolana pizza",
    "Porcini risotto",
    "Diavola pizza",
  ]
  expect tab.texts(in_chooser(sam, ".money"))
    == ["$16.25", "$16.95", "$17.75", "$19.95", "$20.25", "$20.50", "$20.75"]
}

test "the bill starts as the likely one, and follows each pick" {
  tab = open_tab("/?place=nonna-pia")
  expect total(tab) == "$44.80"
  pick(tab, maya, "Porcini risotto")
  pick(tab, sam, "Marinara pizza")
  expect tab.is_checked(in_chooser(sam, "> label:first-of-type input"))
  expect whole_bill(tab) == [
    "Porcini risotto $20.50",
    "olive oil instead of butter free",
    "no aged cheese free",
    "Marinara pizza $13.50",
    "gluten-free base instead of pizza dough +$2.75",
    "Buttered pasta $8.00",
    "Total $44.75",
  ]
}

test "a closed kitchen has no choices and no bill" {
  tab = open_tab("/")
  tab.click("Monday")
  tab.visit("/?place=nonna-pia")
  expect tab.is_visible("The kitchen is closed.")
  expect tab.count(css(".chooser, .receipt")) == 0
}

test "the list stays where it was while a restaurant is open" {
  tab = open_tab("/")
  tab.scroll_by(css("html"), 0.0, 900.0)
  tab.hover("Saigon Scooter")
  before = tab.bounding_box(css(".match:nth-child(6)"))
  tab.click("Saigon Scooter")
  expect tab.bounding_box(css(".match:nth-child(6)")).y == before.y
  tab.click("Close")
  expect tab.bounding_box(css(".match:nth-child(6)")).y == before.y
}

test "the copied plan names each swap" {
  tab = open_tab("/?place=nonna-pia")
  pick(tab, theo, "Margherita pizza")
  tab.click("Copy the plan")
  expect tab.copied() == """
    Nonna Pia, Harborside: Friday at 7 pm
    Maya: Margherita pizza with vegan cheese instead of mozzarella (+$1.85), $16.85
    Sam: Spaghetti carbonara with gluten-free pasta instead of wheat pasta (+$1.95), $19.95
    Theo: Margherita pizza, $15.00
    Total: $51.80
    """
}

test "a bill for twelve keeps its total in sight, and can be copied" {
  tab = open_tab("/?place=nonna-pia")
  tab.resize(1280, 800)
  store_party(tab, List.filled_by(12, i => Diner { name: "Guest {i}", diet: :vegan }))
  tab.scroll_by(css(".part"), 0.0, 900.0)
  line = tab.bounding_box(css(".total"))
  expect 0.0 < line.y and line.y + line.height < 800.0
  tab.click("Copy the plan")
  expect (tab.copied() else "").ends_with("Total: $202.20")
}

type Visit = by_card | by_try_button | by_address | reloaded | time_changed

test "a restaurant that closes gives the focus to the link that opened it, or else to the heading" {
  set_time_limit(300s)
  visit = each(Visit.all)
  tab = open_tab("/")
  for way_out in ["Close", "escape", "back"] {
    choose_time(tab, "Friday", "7 pm")
    match visit {
      :by_card | :reloaded => tab.click("Nonna Pia")
      :by_try_button => tab.click("Try 2:30 pm at Seoul Mates")
      // Back would leave this page altogether.
      :by_address if way_out == "back" => continue
      :by_address => tab.visit("/?place=nonna-pia")
      :time_changed => {
        tab.click("Seoul Mates")
        tab.click("Other times")
        tab.click(css(".day:nth-child(5) .sitting:first-child"))
      }
    }

    if visit == :reloaded { tab.reload() }
    match way_out {
      "Close" => tab.click("Close")
      "escape" => tab.press("escape")
      else => tab.back()
    }

    expect tab.is_focused(if visit == :by_card { "Nonna Pia" } else { css("#results-title") })
  }
}

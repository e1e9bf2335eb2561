// The bill and the copied plan. The sums were worked out by hand, from Nonna Pia's menu.
import test_tabs { BrowserTab, css, open_tab, wait }
import ../rules/diner { Diet }
import ../steps { add_diner, in_chooser, maya, pick, sam, store_party, theo, total, whole_bill }

with test_tabs

test "the bill starts as the likely one, and follows each pick" {
  tab = open_tab("/?place=nonna-pia")
  expect total(tab) == "$44.80"
  pick(tab, maya, "Porcini risotto")
  pick(tab, sam, "Marinara pizza")
  expect tab.is_checked(in_chooser(sam, "> label:first-of-type input"))
  expect whole_bill(tab) == [
    "Porcini risotto $20.50",
    "olive oil instead of butter free",
    "no aged cheese free",
    "Marinara pizza $13.50",
    "gluten-free base instead of pizza dough +$2.75",
    "Buttered pasta $8.00",
    "Total $44.75",
  ]
}

test "the copied plan names each swap" {
  tab = open_tab("/?place=nonna-pia")
  pick(tab, theo, "Margherita pizza")
  tab.click("Copy the plan")
  expect tab.copied() == """
    Nonna Pia, Harborside: Friday at 7 pm
    Maya: Margherita pizza with vegan cheese instead of mozzarella (+$1.85), $16.85
    Sam: Spaghetti carbonara with gluten-free pasta instead of wheat pasta (+$1.95), $19.95
    Theo: Margherita pizza, $15.00
    Total: $51.80
    """
}

test "a bill for twelve keeps its total in sight, and can be copied" {
  tab = open_tab("/?place=nonna-pia")
  tab.resize(1280, 800)
  store_party(tab, List.filled_by(12, i => Diner { name: "Guest {i}", diet: :vegan }))
  tab.scroll_by(css(".part"), 0.0, 900.0)
  line = tab.bounding_box(css(".total"))
  expect 0.0 < line.y and line.y + line.height < 800.0
  tab.click("Copy the plan")
  expect (tab.copied() else "").ends_with("Total: $202.20")
}

fn sign(tab: BrowserTab) -> Text {
  wait(100ms)
  tab.texts(css(".out-of-sight")).join("")
}

test "a bill for eight says that an order is out of sight" {
  set_time_limit(120s)
  tab = open_tab("/")
  tab.resize(1280, 800)
  for number, diet in ["Vegan", "Omnivore", "Vegetarian", "Pescatarian", "Vegan"] {
    add_diner(tab, "Guest {number}", controls: [diet])
  }

  tab.click("Nonna Pia")
  expect total(tab) == "$126.50"
  expect sign(tab).ends_with("out of sight. Scroll to see all 8.")
  line = tab.bounding_box(css(".total"))
  expect tab.bounding_box(css(".out-of-sight")).y < line.y and line.y + line.height < 800.0
}

// Returns how many orders are cut off. A pixel's overlap is only rounding.
fn expect_sign_is_right(tab: BrowserTab) -> Int {
  said = sign(tab)
  list = tab.bounding_box(css(".items"))
  orders = tab.bounding_boxes(css(".item"))
  cut_off = orders.count(it => it.y < list.y - 1.0 or it.y + it.height > list.y + list.height + 1.0)
  expect said == match cut_off {
    0 => ""
    1 => "1 order is out of sight. Scroll to see all {orders.size}."
    else => "{cut_off} orders are out of sight. Scroll to see all {orders.size}."
  }

  cut_off
}

test "for any party, window and scroll, the bill counts just the orders that are cut off" {
  set_time_limit(300s)
  tab = open_tab("/?place=nonna-pia")
  var seen = Set<Int>()
  for size in [3, 12, 5, 8, 1, 7] {
    diners = List.filled_by(size, i => Diner { name: "Guest {i}", diet: Diet.all[(i + size) % 4] })
    store_party(tab, diners)
    for (width, height) in [(1280, 800), (390, 800), (900, 600), (1280, 1400)] {
      tab.resize(width, height)
      _ = seen.add(expect_sign_is_right(tab))
      for distance in [40.0, 2000.0, -2000.0] {
        tab.scroll_by(css(".items"), 0.0, distance)
        _ = seen.add(expect_sign_is_right(tab))
      }
    }
  }

  expect [0, 1, 2, 5].all(count => seen.has(count))
}

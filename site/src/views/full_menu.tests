import random
import test_tabs { BoundingBox, BrowserTab, css, open_tab }
import ../rules/diner { Diner }
import ../rules/party { Party }
import ../steps { menu_dishes, menu_row, store_party, verdicts }

with test_tabs

fn open_menu() -> BrowserTab {
  tab = open_tab("/?place=nonna-pia")
  tab.click("Full menu")
  tab
}

test "each dish says who can have it, and why the others can't" {
  tab = open_menu()
  expect verdicts(tab, "Spaghetti carbonara") == [
    "Has bacon, egg and aged cheese",
    "With gluten-free pasta instead of wheat pasta (+$1.95)",
    "Yes",
  ]
  expect verdicts(tab, "Diavola pizza")[0] == "Has pepperoni"
  expect verdicts(tab, "Buttered pasta") == ["Children only", "Children only", "Yes"]
  expect tab.texts(css(".menu .money"))[menu_row(tab, "Spaghetti carbonara")] == "$18.00"
}

test "a dish with an unlisted sauce is never a yes for someone with a restriction" {
  tab = open_menu()
  expect verdicts(tab, "Sunday ragù")
    == ["Has egg pasta and beef", "Has egg pasta", "Can’t be sure"]
  expect tab.texts(css(".contents"))[menu_row(tab, "Sunday ragù")]
    == "egg pasta, beef, “family sauce” (ingredients not listed)"
}

test "the menu says when each dish is served" {
  expect open_menu().texts(css(".menu .badge")) == [
    "starter",
    "dinner only",
    "Sundays only",
    "not served at this time",
    "kids’ menu",
    "dessert",
  ]
}

test "a dish lists every swap on offer, even one that nobody needs" {
  expect open_menu().texts(css(".offers"))[0]
    == "On request: gluten-free base instead of pizza dough (+$2.75), "
      + "vegan cheese instead of mozzarella (+$1.85), no basil (free)"
}

test "sorted by price either way, each dish keeps its price and its verdicts" {
  set_time_limit(120s)
  tab = open_menu()
  tab.resize(1280, 800)
  for (dish, price, expected) in [
    ("Bruschetta", "$8.00", ["Yes", "Has sourdough", "Yes"]),
    ("Sunday ragù", "$22.95", ["Has egg pasta and beef", "Has egg pasta", "Can’t be sure"]),
  ] {
    tab.click("Price")
    expect menu_dishes(tab)[0] == dish and tab.texts(css(".menu .money"))[0] == price
    expect verdicts(tab, dish) == expected.map(it => Text(it))
  }
}

// The example party, then guests who eat anything, and last Ana, Bo and Cy.
fn party_of(size: Int) -> List<Diner> {
  Party.example().diners + List.filled_by(size - 6, i => Diner { name: "Guest {i + 1}" }) + [
    Diner { name: "Ana", avoids: [:dairy] },
    Diner { name: "Bo", avoids: [:egg] },
    Diner { name: "Cy", avoids: [:soy] },
  ]
}

// In pixels, from the window's top left corner.
data Area { left: F64, top: F64, right: F64, bottom: F64 }

// A pixel's overlap is only rounding.
fn Area.holds(self, box: BoundingBox) -> Bool {
  box.x >= @left - 1.0
    and box.y >= @top - 1.0
    and box.x + box.width <= @right + 1.0
    and box.y + box.height <= @bottom + 1.0
}

fn Area.meets(self, box: BoundingBox) -> Bool {
  min(@right, box.x + box.width) > max(@left, box.x)
    and min(@bottom, box.y + box.height) > max(@top, box.y)
}

// Where each kind of cell can be seen. The corner's row and column lie over the others.
data Sight { dishes: Area, diners: Area, verdicts: Area }

fn sight(tab: BrowserTab) -> Sight {
  (window, menu) = (tab.bounding_box(css("dialog")), tab.bounding_box(css(".menu")))
  corner = tab.bounding_box(css(".menu th:first-child"))
  frame = Area {
    left: menu.x,
    top: max(menu.y, 0.0),
    right: menu.x + menu.width,
    bottom: min(menu.y + menu.height, window.height),
  }

  (left, top) = (max(frame.left, corner.x + corner.width), max(frame.top, corner.y + corner.height))
  Sight {
    dishes: Area { ..frame, top },
    diners: Area { ..frame, left },
    verdicts: Area { ..frame, left, top },
  }
}

test "the last diner's verdict on the risotto shows with the dish's name and theirs" {
  set_time_limit(120s)
  (size, width, height) = each((6, 1280, 800), (12, 1280, 800), (12, 800, 600))
  tab = open_menu()
  tab.resize(width, height)
  store_party(tab, party_of(size))
  (dish, diner) = (css(".title b", text: "Porcini risotto"), css(".menu th span", text: "Cy"))
  verdict =
    css(".menu tbody tr:nth-child({menu_row(tab, "Porcini risotto") + 1}) td:last-child .verdict")
  tab.scroll_by(css(".menu"), 5000.0, 0.0)
  tab.scroll_by(css(".menu"), 0.0, tab.bounding_box(dish).y - F64(height) / 2.0)

  seen = sight(tab)
  expect tab.texts(verdict) == ["Yes"] and seen.verdicts.holds(tab.bounding_box(verdict))
  expect seen.dishes.holds(tab.bounding_box(dish))
  expect seen.diners.holds(tab.bounding_box(diner))
}

test "the menu still sorts when it's scrolled, and a phone has cards that scroll with the sheet" {
  set_time_limit(120s)
  tab = open_menu()
  store_party(tab, party_of(12))
  tab.scroll_by(css(".menu"), 5000.0, 500.0)
  tab.click("Dish")
  expect menu_dishes(tab)[..3] == ["Bruschetta", "Buttered pasta", "Diavola pizza"]

  tab.resize(390, 844)
  expect tab.is_visible("Sort by") and not tab.overflows_horizontally(css(".menu"))
  expect tab.bounding_box(css(".menu")).height > 844.0
}

// Wherever any of a verdict shows, so does some of each name, even as its row or column slides
// away.
fn expect_verdicts_are_named(tab: BrowserTab) {
  seen = sight(tab)
  dishes = tab.bounding_boxes(css(".title b"))
  diners = tab.bounding_boxes(css(".menu th > span"))
  var nameless = List<(Int, Int)>()
  for at, verdict in tab.bounding_boxes(css(".verdict")) {
    (dish, diner) = (at / diners.size, at % diners.size)
    is_named = seen.dishes.meets(dishes[dish]) and seen.diners.meets(diners[diner])
    if seen.verdicts.meets(verdict) and not is_named { nameless.push((dish, diner)) }
  }

  expect nameless == []
}

test "however the menu is scrolled, a verdict has both its names, and any can be shown in full" {
  set_time_limit(240s)
  (width, height) = each((1280, 800), (800, 600), (769, 1000), (844, 390))
  var rng = random.new(u64(width))
  tab = open_menu()
  tab.resize(width, height)
  for size in [12, 6 + rng.below(6)] {
    var diners = party_of(size)
    diners[rng.below(size)].name = "W".repeat(24)
    store_party(tab, diners)
    for _ in 0..8 {
      tab.scroll_by(css(".menu"), 1600.0 * rng.float() - 800.0, 1200.0 * rng.float() - 600.0)
      expect_verdicts_are_named(tab)
    }

    // A short window has to have the restaurant's heading scrolled away too.
    tab.scroll_by("Full menu", 0.0, 1000.0)
    count = tab.count(css(".verdict"))
    for at in [0, count - 1, rng.below(count), rng.below(count), rng.below(count)] {
      (box, free) = (tab.bounding_boxes(css(".verdict"))[at], sight(tab).verdicts)
      tab.scroll_by(css(".menu"), box.x - free.left, 0.0)
      if not sight(tab).verdicts.holds(tab.bounding_boxes(css(".verdict"))[at]) {
        tab.scroll_by(css(".menu"), 0.0, box.y - free.top)
      }

      expect sight(tab).verdicts.holds(tab.bounding_boxes(css(".verdict"))[at])
      expect_verdicts_are_named(tab)
    }
  }
}

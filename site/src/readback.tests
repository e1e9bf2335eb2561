// Reads back what the page says about places and orders, and compares it with the model.
// The wording is written out again here, so that a slip in words.stet shows.
import test_tabs { BrowserTab, css, wait }
import ./model { Expected, Plate, money }
import ./rules/diner { Diner }
import ./rules/menu { Dish, Restaurant, Swap }
import ./rules/outing { Outing }
import ./rules/week { Time }
import ./steps { billed, boxes, in_chooser, menu_dishes, orders, ticked }
import ./town/town

fn request(swap: Swap) -> Text {
  substitute = swap.into else return "no {swap.out.label}"
  "{substitute.label} instead of {swap.out.label}"
}

fn extra(swap: Swap) -> Text {
  if swap.surcharge > 0 { "+{money(swap.surcharge)}" } else { "free" }
}

fn requests(swaps: [Swap]) -> Text { swaps.map(it => "{request(it)} ({extra(it)})").join(", ") }

// All the text of an order, in which only the layout sets the dish, price and swaps apart.
fn order_line(plate: Plate) -> Text {
  badge = if plate.dish.course == :childrens_main { " kids’ menu" } else { "" }
  mark = if plate.is_favorite { " favorite" } else { "" }
  "{plate.dish.name}{badge}{mark} {money(plate.price)} {requests(plate.swaps)}".trim()
}

pub fn expect_cards(tab: BrowserTab, diners: [Diner], ranking: [Expected]) {
  expect tab.texts(css(".match .name")) == ranking.map(it => it.name)
  expect tab.texts(css(".match .who b")) == ranking.flat_map(_ => diners.map(it => it.name))
  expect tab.texts(css(".match .plate")) == ranking.flat_map(it => it.counts().map(n => "{n}"))
  expect tab.texts(css(".match .order")) == ranking.flat_map(it => it.likely.map(order_line))
  expect tab.texts(css(".likely-bill strong")) == ranking.map(it => money(it.bill))
}

// Shows every card in town, and checks them all.
pub fn expect_ranking(tab: BrowserTab, diners: [Diner], time: Time) {
  expected = model.ranking(town.restaurants(), diners, time)
  if tab.is_visible("Show all {expected.size}") { tab.click("Show all {expected.size}") }
  expect_cards(tab, diners, expected)
}

pub fn expect_choices(tab: BrowserTab, diners: [Diner], choices: [List<Plate>]) {
  for position, plates in choices {
    expect orders(tab, position) == plates.map(order_line)
    if not plates.is_empty() {
      expect tab.texts(in_chooser(position, "legend b")) == [diners[position].name]
    }
  }
}

// `offers` have a box under the selected dish, and `plate` has the swaps that are made.
pub fn expect_boxes(tab: BrowserTab, position: Int, offers: [Swap], plate: Plate) {
  expect boxes(tab, position) == offers.map(it => requests([it]))
  expect ticked(tab, position) == offers.filter(it => plate.swaps.has(it)).map(it => requests([it]))
}

pub fn click_box(tab: BrowserTab, diner: Diner, swap: Swap) {
  tab.click("{requests([swap])} for {diner.name}")
}

// Checks the receipt and the copied plan. `plates` has one for each diner.
pub fn expect_bill(tab: BrowserTab, diners: [Diner], plates: [Plate]) {
  var copied = List<Text>()
  for position, plate in plates {
    expect billed(tab, position)
      == ["{plate.dish.name} {money(plate.dish.price)}"]
        + plate.swaps.map(it => "{request(it)} {extra(it)}")

    changes = if plate.swaps.is_empty() { "" } else { " with {requests(plate.swaps)}" }
    diner = diners[position]
    note = if diner.avoids_something_else { " (other needs: ask the kitchen)" } else { "" }

    copied.push("{diner.name}: {plate.dish.name}{changes}, {money(plate.price)}{note}")
  }

  sum = money(plates.sum(it => it.price))
  expect tab.texts(css(".slip b")) == diners.map(it => it.name)
  expect tab.texts(css(".chooser :checked + .order")) == plates.map(order_line)
  expect tab.texts(css(".total")) == ["Total {sum}"]
  tab.click("Copy the plan")
  expect (tab.copied() else "").lines()[1..].map(it => Text(it)) == copied + ["Total: {sum}"]

  // The toast can cover the button, and only fades while the pointer is elsewhere.
  tab.hover(css(".total"))
  wait(10s)
}

fn series(items: [Text], conjunction: Str) -> Text {
  var text = ""
  for i, item in items {
    if i > 0 {
      text.add(if i == items.size - 1 { " {conjunction} " } else { ", " })
    }

    text.add(item)
  }

  text
}

fn verdict(dish: Dish, diner: Diner) -> Text {
  if dish.course == :childrens_main and not diner.is_child { return "Children only" }

  culprits = model.culprits(dish, diner)
  names = series(culprits.map(it => Text(it.label)), "and")
  if culprits.any(it => not model.is_allowed(it, diner)) { return "Has {names}" }
  if not culprits.is_empty() { return "Dislikes {names}" }

  plate = model.plate_for(dish, diner) else return "Can’t be sure"
  if model.is_picky(diner) and not plate.is_favorite { return "Not a favorite" }
  if plate.swaps.is_empty() { "Yes" } else { "With {requests(plate.swaps)}" }
}

fn contents(dish: Dish) -> Text {
  mystery = [dish.unlisted].filter_map(it => "“{try it}” (ingredients not listed)")
  (dish.ingredients.map(it => Text(it.label)) + mystery).join(", ")
}

pub fn expect_menu(tab: BrowserTab, restaurant: Restaurant, diners: [Diner], time: Time) {
  menu = restaurant.menu
  expect tab.texts(css(".menu thead th"))[2..] == diners.map(it => it.name)
  expect menu_dishes(tab) == menu.map(dish => dish.name)
  expect tab.texts(css(".menu .money")) == menu.map(dish => money(dish.price))
  expect tab.texts(css(".contents")) == menu.map(contents)
  expect tab.texts(css(".verdict")) == menu.flat_map(dish => diners.map(it => verdict(dish, it)))
  expect tab.texts(css(".offers"))
    == menu.filter(it => not it.swaps.is_empty()).map(it => "On request: {requests(it.swaps)}")

  served = model.served(restaurant, time)
  expect tab.texts(css(".description .title")).map(it => it.contains("not served at this time"))
    == menu.map(dish => not served.has(dish))
}

// This is none if the restaurant qualifies.
pub fn objection(restaurant: Restaurant, diners: [Diner], time: Time) -> Text? {
  is_open = restaurant.hours.any(it => model.passes_through(it, time))
  if not is_open { return "The kitchen is closed." }

  hungry = diners.filter(it => model.choices(restaurant, it, time).is_empty())
  if hungry.is_empty() { return none }
  "There’s no main for {series(hungry.map(it => it.name), "or")}."
}

pub fn expect_sittings(tab: BrowserTab, restaurant: Restaurant, diners: [Diner]) {
  expected = restaurant.hours.map(sitting => {
    time = Time { day: sitting.day, minute: sitting.opens }
    fewest = diners.map(it => model.choices(restaurant, it, time).size).sorted()[0]
    objection(restaurant, diners, time) else "At least {fewest.with_noun("choice", "choices")} each"
  })

  expect tab.texts(css(".sitting small")) == expected
}

fn clock(minute: Int) -> Text {
  if minute % 720 == 0 { return ["midnight", "noon"][minute / 720] }

  hour = [12, 1, 2, 3, 4, 5, 6, 7, 8, 9, 10, 11][minute / 60 % 12]
  "{hour}{["", ":30"][minute / 30 % 2]} {["am", "pm"][minute / 720]}"
}

pub fn expect_ruled_out(tab: BrowserTab, among: [Restaurant], diners: [Diner], when: Outing) {
  whole_day = List.filled_by(48, slot => Outing { ..when, slot })
  expected = among.filter_map(restaurant => {
    reason = try objection(restaurant, diners, when.time())
    nearest = whole_day
      .sorted_by(it => (it.slot - when.slot).abs())
      .first_where(it => objection(restaurant, diners, it.time()) is none)
    offer = nearest.map(it => " Try {clock(it.time().minute)}") else ""
    "{restaurant.name} {reason}{offer}"
  })

  expect tab.texts(css(".miss > div")).sorted() == expected.sorted()
}

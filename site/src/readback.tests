// Reads back each part of the page that shows an order, and compares it with the model's plates.
// The wording is written out again here, so that a slip in words.stet shows.
import json
import test_tabs { BrowserTab, css }
import ./model { Expected, Plate, money }
import ./rules/diner { Diner }
import ./rules/menu { Swap }
import ./rules/outing { Outing }

pub fn set_plan(tab: BrowserTab, diners: List<Diner>, when: Outing) {
  tab.store(:local, "party", `{"diners":` + json.encode(diners) + "}")
  tab.click(when.day.label)
  tab.type("Slide through the day", "{when.slot}")
}

fn request(swap: Swap) -> Text {
  substitute = swap.into else return "no {swap.out.label}"
  "{substitute.label} instead of {swap.out.label}"
}

fn extra(swap: Swap) -> Text { if swap.surcharge > 0 { "+{money(swap.surcharge)}" } else { "free" } }

fn requests(swaps: [Swap]) -> Text { swaps.map(it => "{request(it)} ({extra(it)})").join(", ") }

// All the text of an order, in which only the layout sets the dish, price and swaps apart.
fn order_line(plate: Plate) -> Text {
  badge = if plate.dish.course == :childrens_main { " kids’ menu" } else { "" }
  "{plate.dish.name}{badge} {money(plate.price)} {requests(plate.swaps)}".trim()
}

pub fn expect_cards(tab: BrowserTab, diners: [Diner], ranking: [Expected]) {
  expect tab.texts(css(".match .name")) == ranking.map(it => it.name)
  expect tab.texts(css(".match .who b")) == ranking.flat_map(_ => diners.map(it => it.name))
  expect tab.texts(css(".match .plate")) == ranking.flat_map(it => it.counts().map(n => "{n}"))
  expect tab.texts(css(".match .order")) == ranking.flat_map(it => it.likely.map(order_line))
  expect tab.texts(css(".likely-bill strong")) == ranking.map(it => money(it.bill))
}

pub fn expect_choices(tab: BrowserTab, diners: [Diner], choices: [List<Plate>]) {
  for place, plates in choices {
    chooser = ".chooser[data-seat='{place}']"
    expect tab.texts(css("{chooser} .order")) == plates.map(order_line)
    if not plates.is_empty() { expect tab.texts(css("{chooser} legend b")) == [diners[place].name] }
  }
}

// Checks the receipt and the copied plan. `plates` has one for each diner.
pub fn expect_bill(tab: BrowserTab, diners: [Diner], plates: [Plate]) {
  var copied = List<Text>()
  for place, plate in plates {
    expect tab.texts(css(".item[data-seat='{place}'] p"))
      == ["{plate.dish.name} {money(plate.dish.price)}"]
        + plate.swaps.map(it => "{request(it)} {extra(it)}")

    changes = if plate.swaps.is_empty() { "" } else { " with {requests(plate.swaps)}" }
    copied.push("{diners[place].name}: {plate.dish.name}{changes}, {money(plate.price)}")
  }

  total = money(plates.sum(it => it.price))
  expect tab.texts(css(".slip b")) == diners.map(it => it.name)
  expect tab.texts(css(".total")) == ["Total {total}"]
  tab.click("Copy the plan")
  expect (tab.copied() else "").lines()[1..].map(it => Text(it)) == copied + ["Total: {total}"]
}

// The tick boxes under a selected dish. The sums were worked out by hand from the menus.
import random { Rng }
import test_tabs { BrowserTab, css, open_tab, role, wait }
import ../model
import ../readback {
  click_box, expect_bill, expect_boxes, expect_cards, expect_choices, expect_menu,
}
import ../rules/diner { Diet }
import ../rules/favorite { Favorite }
import ../rules/food { Food }
import ../rules/outing { Outing }
import ../rules/samples { at }
import ../steps {
  billed, boxes, change_diner, in_chooser, maya, open_phone, orders, pick, rename_diner, reopen_at,
  sam, set_plan, store_party, theo, ticked, total,
}
import ../town/town

with test_tabs

const free_base = "gluten-free base instead of pizza dough (+$2.75)"
const vegan_cheese = "vegan cheese instead of mozzarella (+$1.85)"
const no_basil = "no basil (free)"
const free_pasta = "gluten-free pasta instead of wheat pasta (+$1.95)"
const oil = "olive oil instead of butter (free)"
const no_cheese = "no aged cheese (free)"
const bread = "gluten-free bread instead of brioche bun (+$1.75)"
const wrap = "lettuce wrap instead of brioche bun (free)"
const sourdough = "sourdough instead of brioche bun (+$0.50)"
const vegan_cheddar = "vegan cheese instead of cheddar (+$1.85)"

fn line(tab: BrowserTab, position: Int) -> Text {
  tab.texts(in_chooser(position, ":checked + .order")).join("")
}

fn open_alone(diner: Diner, place: Str) -> BrowserTab {
  tab = open_tab("/")
  set_plan(tab, [diner], Outing.around(at(:friday, 19)))
  tab.visit("/?place={place}")
  tab
}

test "just the selected dishes have boxes, for the swaps that the page doesn't make" {
  tab = open_tab("/?place=nonna-pia")
  expect total(tab) == "$44.80"
  expect boxes(tab, maya) == [free_base, no_basil]
  expect boxes(tab, sam) == [] and boxes(tab, theo) == [free_pasta, oil, no_cheese]
  expect tab.count(css(".chooser [type=checkbox]")) == 5
  expect tab.count(css(".chooser [type=checkbox]:checked")) == 0
  expect tab.texts(css(".chooser > label:has(+ .extras) .dish"))
    == ["Margherita pizza", "Buttered pasta"]
}

test "extras are on the line, the bill and the plan, outlast a reload and leave the card alone" {
  set_time_limit(120s)
  tab = open_tab("/?place=nonna-pia")
  tab.click("{no_basil} for Maya")
  tab.click("{free_base} for Maya")
  swaps = "{free_base}, {vegan_cheese}, {no_basil}"
  for _ in 0..2 {
    expect orders(tab, maya)[2] == "Margherita pizza $19.60 {swaps}"
    expect ticked(tab, maya) == [free_base, no_basil] and total(tab) == "$47.55"
    tab.reload()
  }

  expect billed(tab, maya) == [
    "Margherita pizza $15.00",
    "gluten-free base instead of pizza dough +$2.75",
    "vegan cheese instead of mozzarella +$1.85",
    "no basil free",
  ]
  tab.click("Copy the plan")
  expect (tab.copied() else "").lines()[1] == "Maya: Margherita pizza with {swaps}, $19.60"
  expect (tab.copied() else "").ends_with("Total: $47.55")
  tab.press("escape")
  expect tab.texts(css(".match:nth-child(2) :is(.name, strong)")) == ["Nonna Pia", "$44.80"]
}

test "picking another dish clears the extras, and picking the same one doesn't" {
  set_time_limit(120s)
  tab = open_tab("/?place=nonna-pia")
  tab.click("{free_base} for Maya")
  pick(tab, maya, "Margherita pizza")
  expect total(tab) == "$47.55"
  pick(tab, maya, "Marinara pizza")
  expect boxes(tab, maya) == [free_base] and ticked(tab, maya) == [] and total(tab) == "$41.45"
  pick(tab, maya, "Margherita pizza")
  expect boxes(tab, maya).size == 2 and ticked(tab, maya) == [] and total(tab) == "$44.80"
}

fn toggle_wheat_for_theo(tab: BrowserTab) {
  tab.click("Close")
  change_diner(tab, "Theo", ["wheat"])
  tab.click("Nonna Pia")
}

test "an extra that the page comes to make is charged once, and is ticked again afterward" {
  set_time_limit(120s)
  tab = open_tab("/?place=nonna-pia")
  tab.click("{free_pasta} for Theo")
  expect total(tab) == "$46.75"
  toggle_wheat_for_theo(tab)
  expect boxes(tab, theo) == [oil, no_cheese] and total(tab) == "$46.75"
  expect billed(tab, theo)
    == ["Buttered pasta $8.00", "gluten-free pasta instead of wheat pasta +$1.95"]
  toggle_wheat_for_theo(tab)
  expect boxes(tab, theo).size == 3 and ticked(tab, theo) == [free_pasta]
}

test "extras wait with their pick while it isn't served, and follow a rename" {
  set_time_limit(120s)
  tab = open_tab("/?place=nonna-pia")
  pick(tab, sam, "Porcini risotto")
  tab.click("{no_cheese} for Sam")
  expect total(tab) == "$45.35"
  reopen_at(tab, "Friday", "noon")
  expect line(tab, sam) == "Spaghetti carbonara $19.95 {free_pasta}" and total(tab) == "$44.80"
  tab.click("Close")
  rename_diner(tab, "Sam", "Samuel")
  tab.type("Time", "7 pm")
  tab.visit("/?place=nonna-pia")
  expect line(tab, sam) == "Porcini risotto $20.50 {no_cheese}" and total(tab) == "$45.35"
  expect tab.is_checked("{no_cheese} for Samuel")
}

test "a tick takes the place of the page's swap or another tick, and unticking brings the page's back" {
  set_time_limit(120s)
  tab = open_alone(Diner { name: "Ana", avoids: [:dairy] }, "patty-pickle")
  pick(tab, 0, "House burger")
  expect line(tab, 0) == "House burger $18.35 {wrap}, {vegan_cheddar}"
  tab.click("{sourdough} for Ana")
  expect line(tab, 0) == "House burger $18.85 {sourdough}, {vegan_cheddar}"
  expect billed(tab, 0)[1..]
    == ["sourdough instead of brioche bun +$0.50", "vegan cheese instead of cheddar +$1.85"]
  tab.click("{bread} for Ana")
  expect total(tab) == "$20.10" and ticked(tab, 0) == [bread]
  tab.click("{bread} for Ana")
  expect line(tab, 0) == "House burger $18.35 {wrap}, {vegan_cheddar}"
  expect total(tab) == "$18.35" and ticked(tab, 0) == []
}

test "an extra waits, with no box, while its diner can't have or dislikes what it brings" {
  set_time_limit(120s)
  diner = Diner { name: "Ana" }
  tab = open_alone(diner, "nonna-pia")
  pick(tab, 0, "Margherita pizza")
  for swap in [vegan_cheese, no_basil] { tab.click("{swap} for Ana") }
  for wary in [Diner { ..diner, avoids: [:tree_nuts] }, Diner { ..diner, dislikes: [:coconut] }] {
    store_party(tab, [wary])
    expect boxes(tab, 0) == [free_base, no_basil]
    expect billed(tab, 0) == ["Margherita pizza $15.00", "no basil free"]
    store_party(tab, [diner])
    expect ticked(tab, 0) == [vegan_cheese, no_basil] and total(tab) == "$16.85"
  }
}

test "an extra can take a favorite away, except from someone who only eats those" {
  set_time_limit(120s)
  tofu = "tofu instead of chicken (free)"
  diner = Diner { name: "Ana", is_child: true, favorites: [:chicken] }
  tab = open_alone(diner, "saigon-scooter")
  pick(tab, 0, "Chicken with broken rice")
  tab.click("{tofu} for Ana")
  expect line(tab, 0).ends_with(tofu) and not line(tab, 0).contains("favorite")
  store_party(tab, [Diner { ..diner, only_eats_favorites: true }])
  expect boxes(tab, 0) == ["no cucumber (free)"]
  expect line(tab, 0).contains("favorite") and billed(tab, 0).size == 1
  store_party(tab, [Diner { ..diner, favorites: [:chicken, :rice], only_eats_favorites: true }])
  expect ticked(tab, 0) == [tofu] and line(tab, 0).contains("favorite")
}

test "Tab goes from the selected dish through its boxes, and Space ticks one and keeps the focus" {
  set_time_limit(120s)
  tab = open_tab("/?place=nonna-pia")
  expect tab.count(role(:group, "On request for Maya’s Margherita pizza")) == 1
  tab.press_in(in_chooser(maya, ":checked"), "tab")
  for (swap, sum) in [(free_base, "$47.55"), (no_basil, "$47.55")] {
    tab.press("space")
    expect tab.is_focused("{swap} for Maya") and tab.is_checked("{swap} for Maya")
    expect total(tab) == sum
    tab.press("tab")
  }

  expect tab.is_focused(in_chooser(sam, ":checked"))
  for _ in 0..3 { tab.press("shift+tab") }
  tab.press("down")
  expect line(tab, maya).starts_with("Ortolana pizza") and ticked(tab, maya) == []
  expect tab.is_focused(in_chooser(maya, ":checked"))
}

// A pixel's drift is only rounding.
fn expect_still_when_tapped(tab: BrowserTab, target: Str) {
  before = tab.bounding_box(target)
  tab.tap(target)
  wait(100ms)
  expect (tab.bounding_box(target).y - before.y).abs() <= 1.0
}

test "on a phone, each box is a row that a finger can hit, and what's tapped stays under it" {
  set_time_limit(120s)
  tab = open_phone(width: 320, height: 640)
  tab.visit("/?place=nonna-pia")
  rows = tab.bounding_boxes(css(".extras label"))
  expect rows.size == 5 and rows.all(it => it.height >= 44.0 and it.width >= 240.0)
  expect not tab.overflows_horizontally(css("dialog"))

  // All of Theo's rows are in sight first, since two quick taps at one spot count as a double tap.
  tab.hover(css(".total"))
  tab.hover(in_chooser(theo, "legend"))
  for row in 1..=3 {
    expect_still_when_tapped(tab, in_chooser(theo, ".extras label:nth-of-type({row})"))
  }

  expect ticked(tab, theo) == [free_pasta, oil, no_cheese]
  expect_still_when_tapped(tab, in_chooser(theo, "> label:nth-of-type(2)"))
  expect line(tab, theo) == "Marinara pizza $13.50"
}

// The same two names come in either order, with needs that change their boxes and the page's swaps.
fn draw_al_and_bo(edit rng: Rng) -> List<Diner> {
  var diners = ["Al", "Bo"].map(name => Diner {
    name,
    diet: if rng.chance(0.2) { Diet.vegetarian } else { Diet.omnivore },
    avoids: [Food.wheat, :dairy, :tree_nuts].filter(_ => rng.chance(0.3)),
    dislikes: [Food.onion, :leafy_greens].filter(_ => rng.chance(0.2)),
    favorites: [Favorite.burgers].filter(_ => rng.chance(0.7)),
  })

  rng.shuffle(edit diners)
  diners
}

// These restaurants share their dishes' names, so an extra that strayed to another would show.
test "whatever is picked, ticked or changed between visits, the page says what the model does" {
  set_time_limit(600s)
  var rng = random.new(1)
  var kept = Map<(Text, Text), (Text, List<Swap>)>()
  var most_ticks = 0, ticks_that_waited = 0
  rivals = town.restaurants().filter(it => it.id is "patty-pickle" | "starlite")
  americans = town.restaurants().filter(it => it.cuisine == "American")
  tab = open_tab("/")
  for _ in 0..20 {
    diners = draw_al_and_bo(edit rng)
    time = at(:friday, [13, 19, 23][rng.below(3)])
    set_plan(tab, diners, Outing.around(time))
    tab.type("Cuisine", "American")
    expect_cards(tab, diners, model.ranking(americans, diners, time))

    restaurant = rivals[rng.below(2)]
    place = model.ranking([restaurant], diners, time).first() else continue
    tab.click(place.name)
    var lines = copy place.choices, plates = List<model.Plate>()
    for position, diner in diners {
      var (dish, ticks) = kept.get((place.name, diner.name)) else ("", [])
      if rng.chance(0.2) {
        other = lines[position][rng.below(lines[position].size)].dish.name
        pick(tab, position, other)
        if other != dish { (dish, ticks) = (other, []) }
      }

      choice =
        place.choices[position].first_where(it => it.dish.name == dish) else place.likely[position]
      offers = model.boxes(choice, diner)
      for _ in 0..min(rng.below(4), offers.size) {
        swap = offers[rng.below(offers.size)]
        click_box(tab, diner, swap)
        if choice.dish.name != dish { (dish, ticks) = (choice.dish.name, []) }
        was_ticked = ticks.has(swap)
        ticks.retain(it => it.out != swap.out)
        if not was_ticked { ticks.push(swap) }
      }

      plate = if choice.dish.name == dish { model.with_ticks(choice, ticks, diner) } else { choice }
      expect_boxes(tab, position, offers, plate)
      lines[position] = place.choices[position].map(it => if it == choice { plate } else { it })
      plates.push(plate)
      most_ticks = max(most_ticks, ticks.size)
      ticks_that_waited += ticks.count(it => not plate.swaps.has(it))
      kept[(place.name, diner.name)] = (dish, ticks)
    }

    if rng.chance(0.25) { tab.reload() }
    expect_choices(tab, diners, lines)
    expect_bill(tab, diners, plates)
    tab.click("Full menu")
    expect_menu(tab, restaurant, diners, time)
    tab.click("Close")
  }

  expect most_ticks >= 3 and ticks_that_waited > 0
}

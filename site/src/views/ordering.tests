// Each diner's choices, and their picks, which outlast the restaurant being open.
import random { Rng }
import test_tabs { BrowserTab, css, open_tab }
import ../model
import ../readback { expect_bill, expect_cards }
import ../rules/diner { Diet, Diner }
import ../rules/favorite { Favorite }
import ../rules/food { Food }
import ../rules/outing { Outing }
import ../rules/samples { at }
import ../steps {
  add_diner, billed, change_diner, dishes, in_chooser, maya, menu_dishes, pick, remove_everyone,
  rename_diner, reopen_at, sam, set_plan, theo, total, whole_bill,
}
import ../town/town

with test_tabs

test "a diner's choices are all listed, cheapest first, with surcharges included" {
  tab = open_tab("/?place=nonna-pia")
  expect dishes(tab, sam) == [
    "Marinara pizza",
    "Penne arrabbiata",
    "Margherita pizza",
    "Spaghetti carbonara",
    "Ortolana pizza",
    "Porcini risotto",
    "Diavola pizza",
  ]
  expect tab.texts(in_chooser(sam, ".money"))
    == ["$16.25", "$16.95", "$17.75", "$19.95", "$20.25", "$20.50", "$20.75"]
}

test "a closed kitchen has no choices and no bill" {
  tab = open_tab("/")
  tab.click("Monday")
  tab.visit("/?place=nonna-pia")
  expect tab.is_visible("The kitchen is closed.")
  expect tab.count(css(".chooser, .receipt")) == 0
}

test "with nobody at the table, a restaurant has no bill, and its menu has no verdicts" {
  set_time_limit(120s)
  tab = open_tab("/")
  remove_everyone(tab)
  tab.visit("/?place=nonna-pia")
  expect tab.is_visible("Nobody is at the table yet.") and whole_bill(tab) == []
  tab.click("Full menu")
  expect menu_dishes(tab).size == 12 and tab.texts(css(".menu thead th")) == ["Dish", "Price"]
}

fn picked_at_nonna_pia() -> BrowserTab {
  tab = open_tab("/")
  tab.click("Nonna Pia")
  pick(tab, maya, "Porcini risotto")
  pick(tab, theo, "Margherita pizza")
  expect total(tab) == "$55.45"
  tab
}

test "picks outlast Escape, another restaurant and a reload, and leave the card alone" {
  set_time_limit(120s)
  tab = picked_at_nonna_pia()
  tab.press("escape")
  tab.visit("/?place=golden-carp")
  tab.click("Close")
  tab.reload()
  expect tab.texts(css(".match:nth-child(2) :is(.name, strong)")) == ["Nonna Pia", "$44.80"]
  tab.click("Nonna Pia")
  expect total(tab) == "$55.45"
  expect total(open_tab(tab.address())) == "$44.80"
}

test "a pick waits while it isn't served, and has the swaps that its diner needs now" {
  set_time_limit(120s)
  tab = picked_at_nonna_pia()
  reopen_at(tab, "Tuesday", "12:30 pm")
  expect billed(tab, maya)[0] == "Margherita pizza $15.00" and total(tab) == "$51.80"
  reopen_at(tab, "Friday", "7 pm")
  expect total(tab) == "$55.45"

  tab.click("Close")
  change_diner(tab, "Theo", ["wheat"])
  tab.click("Nonna Pia")
  expect billed(tab, theo)
    == ["Margherita pizza $15.00", "gluten-free base instead of pizza dough +$2.75"]
  expect total(tab) == "$58.20"
}

test "the dish that stands in can be picked in its turn, and so can another by the keys" {
  set_time_limit(120s)
  tab = picked_at_nonna_pia()
  reopen_at(tab, "Tuesday", "12:30 pm")
  pick(tab, maya, "Margherita pizza")
  reopen_at(tab, "Friday", "7 pm")
  expect total(tab) == "$51.80"
  tab.press_in(in_chooser(maya, ":checked"), "down")
  tab.reload()
  expect billed(tab, maya)[0] == "Ortolana pizza $17.50"
}

test "a diner keeps their pick through Undo and a new name, and doesn't get another's" {
  set_time_limit(120s)
  tab = picked_at_nonna_pia()
  for control in ["Close", "Remove Theo", "Undo", "Remove Maya"] { tab.click(control) }
  rename_diner(tab, "Theo", "Teddy")
  rename_diner(tab, "Sam", "Maya")
  tab.visit("/?place=nonna-pia")
  expect tab.texts(css(".chooser :checked + .order .dish"))
    == ["Spaghetti carbonara", "Margherita pizza"]
}

test "a newcomer who takes the name of someone who left gets their pick, with their own swaps" {
  set_time_limit(120s)
  tab = open_tab("/?place=nonna-pia")
  pick(tab, sam, "Diavola pizza")
  expect total(tab) == "$45.60"
  for control in ["Close", "Remove Sam"] { tab.click(control) }
  add_diner(tab, "Sam")
  tab.visit("/?place=nonna-pia")
  expect tab.texts(css(".item b")) == ["Maya", "Theo", "Sam"]
  expect billed(tab, 2) == ["Diavola pizza $18.00"] and total(tab) == "$42.85"
}

test "picks still add up in a browser that can't save them" {
  tab = open_tab("/?place=nonna-pia")
  tab.set_storage_full(true)
  pick(tab, maya, "Porcini risotto")
  pick(tab, theo, "Margherita pizza")
  expect total(tab) == "$55.45"
}

// The same three names come in any order, with needs that change their choices and their swaps.
fn draw_al_bo_and_cy(edit rng: Rng) -> List<Diner> {
  var diners = List<Diner>()
  for name in ["Al", "Bo", "Cy"] {
    diners.push(Diner {
      name,
      diet: Diet.all[rng.below(4)],
      avoids: [Food.wheat, :basil, :mushrooms].filter(_ => rng.chance(0.3)),
      is_child: rng.chance(0.5),
      dislikes: [Food.olives, :eggplant].filter(_ => rng.chance(0.3)),
      favorites: [Favorite.pizza, :pasta].filter(_ => rng.chance(0.5)),
      only_eats_favorites: rng.chance(0.5),
    })
  }

  rng.shuffle(edit diners)
  diners
}

// These restaurants share their dishes' names, so a pick that strayed to another would show.
test "whatever changes between visits, a bill has each pick that's a choice, or else the likely dish" {
  set_time_limit(300s)
  var rng = random.new(1)
  var picked = Map<(Text, Text), Text>()
  italians = town.restaurants().filter(it => it.cuisine == "Italian")
  tab = open_tab("/")
  for _ in 0..24 {
    diners = draw_al_bo_and_cy(edit rng)
    time = [at(:friday, 19), at(:tuesday, 13), at(:sunday, 20)][rng.below(3)]
    set_plan(tab, diners, Outing.around(time))
    tab.type("Cuisine", "Italian")
    ranking = model.ranking(italians, diners, time)
    expect_cards(tab, diners, ranking)

    place = ranking[rng.below(ranking.size)]
    tab.click(place.name)
    position = rng.below(diners.size)
    choice = place.choices[position][rng.below(place.choices[position].size)]
    pick(tab, position, choice.dish.name)
    picked[(place.name, diners[position].name)] = choice.dish.name

    if rng.chance(0.25) { tab.reload() }
    plates = List.filled_by(diners.size, i => {
      wanted = picked.get((place.name, diners[i].name))
      place.choices[i].first_where(it => wanted == it.dish.name) else place.likely[i]
    })

    expect_bill(tab, diners, plates)

    match rng.below(3) {
      0 => tab.press("escape")
      1 => tab.back()
      else => tab.click("Close")
    }
  }
}

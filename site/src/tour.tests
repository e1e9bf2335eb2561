// Tours of the whole town, which compare all that the page says with the model.
import random { Rng }
import test_tabs { BrowserTab, css, open_tab }
import ./model { Plate }
import ./readback {
  expect_bill, expect_cards, expect_choices, expect_menu, expect_ruled_out, expect_sittings,
  objection,
}
import ./rules/diner { Diet, Diner }
import ./rules/favorite { Favorite }
import ./rules/food { Food }
import ./rules/menu { Dish, Restaurant, Swap }
import ./rules/outing { Outing, slots_a_day }
import ./rules/sources { sources }
import ./rules/week { Day, Time }
import ./steps { pick, set_plan }
import ./town/town

with test_tabs

// A child who avoids every food that isn't in the dish once these swaps are made.
fn diner_who_needs(swaps: [Swap], dish: Dish) -> Diner {
  kept = dish.ingredients.filter(it => swaps.all(swap => swap.out != it))
  served = kept + swaps.filter_map(swap => swap.into)
  avoids = Food.all.filter(food => not sources(food).any(it => served.has(it)))
  Diner { name: "Kit", avoids, is_child: true }
}

fn expect_order_is_spelled_out(
  tab: BrowserTab,
  restaurant: Restaurant,
  diner: Diner,
  plate: Plate,
) {
  sitting = restaurant.hours.first_where(
    it => plate.dish.meals.has(it.meal) and plate.dish.days.has(it.day)
  ) else panic("every dish is served at some time")
  time = Time { day: sitting.day, minute: sitting.opens }
  set_plan(tab, [diner], Outing.around(time))
  tab.type("Cuisine", restaurant.cuisine)
  rivals = town.restaurants().filter(it => it.cuisine == restaurant.cuisine)
  expect_cards(tab, [diner], model.ranking(rivals, [diner], time))

  choices = model.choices(restaurant, diner, time)
  tab.click(restaurant.name)
  expect_choices(tab, [diner], [choices])
  expect choices.has(plate)
  pick(tab, 0, plate.dish.name)
  expect_bill(tab, [diner], [plate])
  tab.click("Close")
}

test "every substitution that someone could need is named, with its surcharge" {
  set_time_limit(300s)
  tab = open_tab("/")
  var seen = Set<Swap>()
  for restaurant in town.restaurants() {
    for dish in restaurant.menu {
      // All the swaps are tried together first, so that some orders have several.
      for wanted in [dish.swaps].list() + dish.swaps.map(swap => [swap].list()) {
        diner = diner_who_needs(wanted, dish)
        plate = model.plate_for(dish, diner) else continue
        if plate.swaps.all(swap => seen.has(swap)) { continue }
        expect_order_is_spelled_out(tab, restaurant, diner, plate)
        for swap in plate.swaps { _ = seen.add(swap) }
      }
    }
  }

  // Nobody can need these. The anchovies come with tuna, and the only bagel that can be swapped has
  // an unlisted seasoning.
  offered = town.restaurants().flat_map(it => it.menu.flat_map(dish => dish.swaps))
  unseen = offered.filter(swap => not seen.has(swap)).map(swap => swap.out.label)
  expect Set.of(unseen) == Set.of(["anchovies", "bagel"])
}

// Most diners avoid something that this kitchen can swap, so that swaps are common.
fn draw_guests(restaurant: Restaurant, edit rng: Rng) -> List<Diner> {
  swappable = restaurant.menu.flat_map(dish => dish.swaps.flat_map(swap => swap.out.foods.list()))
  foods = swappable.repeat(3) + Food.all.list()
  var diners = List<Diner>()
  for number in 1..=[1, 2, 2, 3, 3, 4, 5, 12][rng.below(8)] {
    drawn = List.filled_by(rng.below(4), _ => foods[rng.below(foods.size)])
    disliked = List.filled_by(rng.below(3), _ => foods[rng.below(foods.size)])
    diners.push(Diner {
      name: "Guest {number}",
      diet: if rng.chance(0.5) { :omnivore } else { Diet.all[rng.below(Diet.all.size)] },
      avoids: Food.all.filter(food => drawn.has(food)),
      avoids_something_else: rng.chance(0.2),
      is_child: rng.chance(0.3),
      dislikes: Food.all.filter(food => disliked.has(food)),
      favorites: Favorite.all.filter(_ => rng.chance(0.3)),
      only_eats_favorites: rng.chance(0.1),
    })
  }

  diners
}

// It's usually a time at which the kitchen is open.
fn draw_outing(restaurant: Restaurant, edit rng: Rng) -> Outing {
  loop {
    when = Outing { day: Day.all[rng.below(7)], slot: rng.below(slots_a_day) }
    if rng.chance(0.03) or not model.served(restaurant, when.time()).is_empty() { return when }
  }
}

fn expect_ordering(
  tab: BrowserTab,
  restaurant: Restaurant,
  diners: [Diner],
  time: Time,
  edit rng: Rng,
) {
  choices = diners.map(diner => model.choices(restaurant, diner, time))
  expect_choices(tab, diners, choices)
  if objection(restaurant, diners, time) is some(reason) {
    expect tab.texts(css(".part .alert")) == [reason] and tab.count(css(".receipt")) == 0
    return
  }

  var plates = copy model.ranking([restaurant], diners, time)[0].likely
  expect_bill(tab, diners, plates)
  for _ in 0..2 {
    position = rng.below(diners.size)
    plates[position] = choices[position][rng.below(choices[position].size)]
    pick(tab, position, plates[position].dish.name)
  }

  expect_bill(tab, diners, plates)
}

// The restaurants share a tab, since opening one takes longer than all their steps.
test "every restaurant says what the model does, for a drawn party and time" {
  set_time_limit(600s)
  var rng = random.new(1)
  all = town.restaurants()
  tab = open_tab("/")
  for restaurant in all {
    diners = draw_guests(restaurant, edit rng)
    when = draw_outing(restaurant, edit rng)
    set_plan(tab, diners, when)
    tab.type("Cuisine", restaurant.cuisine)
    rivals = all.filter(it => it.cuisine == restaurant.cuisine)
    expect_cards(tab, diners, model.ranking(rivals, diners, when.time()))
    expect_ruled_out(tab, rivals, diners, when)

    tab.click(restaurant.name)
    expect_ordering(tab, restaurant, diners, when.time(), edit rng)
    tab.click("Full menu")
    expect_menu(tab, restaurant, diners, when.time())
    tab.click("Other times")
    expect_sittings(tab, restaurant, diners)
    tab.click("Close")
  }
}

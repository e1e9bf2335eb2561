// Tours of the whole town, which compare all that the page says with the model.
import test_tabs { BrowserTab, css, open_tab }
import ./model { Plate }
import ./readback { expect_bill, expect_cards, expect_choices, set_plan }
import ./rules/diner { Diner }
import ./rules/food { Food }
import ./rules/menu { Dish, Restaurant, Swap }
import ./rules/outing { Outing }
import ./rules/sources { sources }
import ./rules/week { Time }
import ./town/town

with test_tabs

// A child who avoids every food that isn't in the dish once these swaps are made.
fn diner_who_needs(swaps: [Swap], dish: Dish) -> Diner {
  kept = dish.ingredients.filter(it => swaps.all(swap => swap.out != it))
  served = kept + swaps.filter_map(swap => swap.into)
  avoids = Food.all.filter(food => not sources(food).any(it => served.has(it)))
  Diner { name: "Kit", avoids, is_child: true }
}

fn pick(tab: BrowserTab, place: Int, choice: Int) {
  tab.click(css(".chooser[data-seat='{place}'] label:nth-of-type({choice + 1})"))
}

fn expect_order_is_spelled_out(
  tab: BrowserTab,
  restaurant: Restaurant,
  diner: Diner,
  plate: Plate,
) {
  sitting = restaurant.hours.first_where(
    it => plate.dish.meals.has(it.meal) and plate.dish.days.has(it.day)
  ) else panic("every dish is served at some time")
  time = Time { day: sitting.day, minute: sitting.opens }
  set_plan(tab, [diner], Outing.around(time))
  tab.type("Cuisine", restaurant.cuisine)
  rivals = town.restaurants().filter(it => it.cuisine == restaurant.cuisine)
  expect_cards(tab, [diner], model.ranking(rivals, [diner], time))

  choices = model.choices(restaurant, diner, time)
  tab.click(restaurant.name)
  expect_choices(tab, [diner], [choices])
  pick(tab, 0, choices.find(plate) else panic("it's one of their choices"))
  expect_bill(tab, [diner], [plate])
  tab.click("Close")
}

test "every substitution that someone could need is named, with its surcharge" {
  set_time_limit(300s)
  tab = open_tab("/")
  var seen = Set<Swap>()
  for restaurant in town.restaurants() {
    for dish in restaurant.menu {
      // All the swaps are tried together first, so that some orders have several.
      for wanted in [dish.swaps].list() + dish.swaps.map(swap => [swap].list()) {
        diner = diner_who_needs(wanted, dish)
        plate = model.plate_for(dish, diner) else continue
        if plate.swaps.all(swap => seen.has(swap)) { continue }
        expect_order_is_spelled_out(tab, restaurant, diner, plate)
        for swap in plate.swaps { _ = seen.add(swap) }
      }
    }
  }

  // Nobody can need these. Basil has none of the foods, the anchovies come with tuna, and the only
  // bagel that can be swapped has an unlisted seasoning.
  offered = town.restaurants().flat_map(it => it.menu.flat_map(dish => dish.swaps))
  unseen = offered.filter(swap => not seen.has(swap)).map(swap => swap.out.label)
  expect Set.of(unseen) == Set.of(["basil", "anchovies", "bagel"])
}

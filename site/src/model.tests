// A second, plain reading of the spec, which the page is compared with. It shares the town's data
// with the page, and on purpose none of its rules.
import ./rules/diner { Diner }
import ./rules/food { Food }
import ./rules/ingredient { Ingredient }
import ./rules/menu { Dish, Restaurant }
import ./rules/week { Sitting, Time }

fn is_fine(ingredient: Ingredient?, diner: Diner) -> Bool {
  meat: List<Food> = [:beef, :pork, :lamb, :poultry]
  banned = match diner.diet {
    :omnivore => List<Food>()
    :pescatarian => meat
    :vegetarian => meat + [:fish, :shellfish]
    :vegan => meat + [:fish, :shellfish, :dairy, :egg, :honey]
  }

  present = ingredient else return true
  (banned + diner.avoids).all(food => not present.foods.has(food))
}

// Walks through the sitting, half an hour at a time.
fn passes_through(sitting: Sitting, time: Time) -> Bool {
  var day = Int(sitting.day), minute = Int(sitting.opens)
  while minute != sitting.closes {
    if day == Int(time.day) and minute == time.minute { return true }
    minute += 30
    if minute == 1440 { (day, minute) = ((day + 1) % 7, 0) }
  }

  false
}

fn price_for(dish: Dish, diner: Diner) -> Int? {
  is_careful = diner.diet != :omnivore or diner.avoids.size > 0
  if is_careful and dish.unlisted is not none { return none }

  var price = Int(dish.price)
  for ingredient in dish.ingredients {
    if is_fine(ingredient, diner) { continue }
    offers = dish.swaps.filter(swap => swap.out == ingredient and is_fine(swap.into, diner))
    price += try offers.map(swap => swap.surcharge).min()
  }

  price
}

fn prices_for(restaurant: Restaurant, diner: Diner, time: Time) -> List<Int> {
  sitting = restaurant.hours.first_where(it => passes_through(it, time)) else return []
  restaurant.menu
    .filter(dish => dish.course == :main or (dish.course == :childrens_main and diner.is_child))
    .filter(dish => dish.meals.has(sitting.meal) and dish.days.has(sitting.day))
    .filter_map(dish => price_for(dish, diner))
    .sorted()
}

pub data Expected { name: Text, counts: List<Int>, bill: Int }

pub fn ranking(restaurants: [Restaurant], diners: [Diner], time: Time) -> List<Expected> {
  var found = List<Expected>()
  for restaurant in restaurants {
    prices = diners.map(diner => prices_for(restaurant, diner, time))
    if diners.is_empty() or prices.any(it => it.is_empty()) { continue }
    counts = prices.map(it => Int(it.size))
    found.push(Expected { name: restaurant.name, counts, bill: prices.sum(it => it[it.size / 2]) })
  }

  found.sort_with((a, b) => (b.counts.sorted(), a.bill) < (a.counts.sorted(), b.bill))
  found
}

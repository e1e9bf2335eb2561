// How the page puts sums, times, orders and diners into words.
import ./rules/diner { Diner }
import ./rules/ingredient { Ingredient }
import ./rules/menu { Dish, Restaurant, Swap }
import ./rules/order { Order }
import ./rules/outing { Outing, Slot }
import ./rules/party { Refusal, max_diners }
import ./rules/search { Match }
import ./rules/week { Day, Meal, Minute, Time }

pub fn dollars(cents: Int) -> Text { "${(cents / 100).with_commas()}.{(cents % 100).zero_pad(2)}" }

pub fn clock(minute: Minute) -> Text {
  if minute == 0 { return "midnight" }
  if minute == 12 * 60 { return "noon" }

  hour = (minute / 60 + 11) % 12 + 1
  half = if minute < 12 * 60 { "am" } else { "pm" }
  if minute % 60 == 0 { "{hour} {half}" } else { "{hour}:{(minute % 60).zero_pad(2)} {half}" }
}

pub fn slot(half_hour: Slot) -> Text {
  clock(Outing { day: :monday, slot: half_hour }.time().minute)
}

pub fn day_and_time(when: Outing) -> Text {
  night = if when.is_past_midnight() { " night" } else { "" }
  "{when.day.label}{night} at {slot(when.slot)}"
}

pub fn service(restaurant: Restaurant, time: Time) -> Text {
  sitting = restaurant.sitting_at(time) else return "closed"
  "{sitting.meal.label} until {clock(sitting.closes)}"
}

pub fn at_least(found: Match) -> Text {
  "At least {found.fewest().with_noun("choice", "choices")} each"
}

pub fn why_ruled_out(found: Match, time: Time) -> Text {
  if found.seats.is_empty() { return "Nobody is at the table yet." }
  if found.restaurant.sitting_at(time) is none { return "The kitchen is closed." }

  hungry = found.seats.filter(seat => seat.choices.is_empty()).map(seat => seat.diner.name)
  "There’s no main for {series(hungry, "or")}."
}

// The dish's course unless it's a main, and its times unless they're all of the restaurant's.
pub fn dish_notes(dish: Dish, restaurant: Restaurant) -> List<Text> {
  var notes = List<Text>()
  if dish.course != :main { notes.push(dish.course.label) }

  meals = Meal.all.filter(meal => restaurant.hours.any(sitting => sitting.meal == meal))
  served = meals.filter(meal => dish.meals.has(meal)).map(meal => Text(meal.label))
  if served.size < meals.size { notes.push("{series(served, "and")} only") }

  days = dish.days.map(day => "{day.label}s")
  if days.size < Day.all.size { notes.push("{series(days, "and")} only") }
  notes
}

pub fn contents(dish: Dish) -> Text {
  var parts = dish.ingredients.map(it => Text(it.label))
  if dish.unlisted is some(mystery) { parts.push("“{mystery}” (ingredients not listed)") }
  parts.join(", ")
}

pub fn in_the_way(obstacles: [Ingredient], diner: Diner) -> Text {
  verb = if obstacles.all(it => diner.can_have(it)) { "Dislikes" } else { "Has" }
  "{verb} {series(obstacles.map(it => Text(it.label)), "and")}"
}

// What to ask the kitchen for.
pub fn request(swap: Swap) -> Text {
  if swap.into is some(other) {
    "{other.label} instead of {swap.out.label}"
  } else {
    "no {swap.out.label}"
  }
}

pub fn surcharge(swap: Swap) -> Text {
  if swap.surcharge == 0 { "free" } else { "+{dollars(swap.surcharge)}" }
}

pub fn requests(swaps: [Swap]) -> Text {
  swaps.map(swap => "{request(swap)} ({surcharge(swap)})").join(", ")
}

pub fn plan_line(diner: Diner, order: Order) -> Text {
  changes = if order.swaps.is_empty() { "" } else { " with {requests(order.swaps)}" }
  reminder = if diner.avoids_something_else { " (other needs: ask the kitchen)" } else { "" }
  "{diner.name}: {order.dish.name}{changes}, {dollars(order.price)}{reminder}"
}

// Joins as in "wheat, egg or soy".
pub fn series(items: [Text], conjunction: Str) -> Text {
  if items.size < 2 { return items.join("") }
  "{items[..items.size - 1].join(", ")} {conjunction} {items[items.size - 1]}"
}

pub fn needs(diner: Diner) -> Text {
  var parts = List<Text>()
  if diner.is_child { parts.push("Child") }
  if diner.diet != :omnivore { parts.push(diner.diet.label) }
  if not diner.avoids.is_empty() {
    parts.push("No {series(diner.avoids.map(food => Text(food.label)), "or")}")
  }

  if not diner.dislikes.is_empty() {
    parts.push("Dislikes {series(diner.dislikes.map(food => Text(food.label)), "and")}")
  }

  favorites = diner.favorites.map(it => Text(it.name))
  if diner.sticks_to_favorites() {
    parts.push("Only eats {series(favorites, "or")}")
  } else if not favorites.is_empty() {
    parts.push("Loves {series(favorites, "and")}")
  }

  if diner.avoids_something_else { parts.push("Other needs: ask the kitchen") }
  if not diner.has_restriction() and favorites.is_empty() { parts.push("Eats anything") }
  parts.join(" · ")
}

pub fn refusal(reason: Refusal) -> Text {
  match reason {
    :no_name => "Give this diner a name."
    :name_taken => "Someone at the table already has that name."
    :table_full => "The table seats {max_diners}, and it’s full."
  }
}

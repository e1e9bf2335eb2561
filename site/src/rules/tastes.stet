// What tastes must never do. These are only claims, and the page runs none of this.
import ./diner { Diner, rules_out }
import ./favorite { Favorite, ingredients_of }
import ./ingredient { Ingredient }
import ./menu { Dish, Restaurant }
import ./order { favorites_change_no_order, order_for }
import ./picks { Pick }
import ./search { Match, qualifies }
import ./seat { Seat, counts, is_seat_for, picked_orders }
import ./week { Time }

// This covers the full menu's starters and desserts, as well as every choice.
pub proof fn no_taste_brings_a_forbidden_food(dish: Dish, diner: Diner) {
  claim if order_for(dish, diner) is some(order) {
    every ingredient: Ingredient {
      not order.has(ingredient) or every food in ingredient.foods {
        not diner.avoids.has(food) and not rules_out(diner.diet, food)
      }
    }
  }

  // Nor does a taste open up any other dish, such as one with unlisted ingredients.
  spec plain = Diner { ..diner, dislikes: [], favorites: [], only_eats_favorites: false }
  claim order_for(dish, diner) is none or order_for(dish, plain) is not none
}

pub proof fn only_favorites_are_offered_or_billed(
  restaurant: Restaurant,
  party: [Diner],
  time: Time,
  picks: Map<Text, Pick>,
) {
  claim every diner in party {
    if diner.only_eats_favorites and diner.favorites.size > 0 {
      every choice in Seat(restaurant, diner, time).choices { choice.is_favorite_of(diner) }
    }
  }

  claim every (diner, order) in picked_orders(Match(restaurant, party, time).seats, picks) {
    if diner.only_eats_favorites and diner.favorites.size > 0 { order.is_favorite_of(diner) }
  }
}

// `Seat.new` and `search` claim `is_seat_for` of each seat. A choice is its dish, swaps and price.
pub proof fn favorites_alone_change_no_choice(
  restaurant: Restaurant,
  diner: Diner,
  time: Time,
  seat: Seat,
  without: Seat,
) {
  require not diner.only_eats_favorites
  require is_seat_for(seat, restaurant, diner, time)
  require is_seat_for(without, restaurant, Diner { ..diner, favorites: [] }, time)
  claim seat.choices.size == without.choices.size
  claim every choice in seat.choices { without.choices.has(choice) }
  claim every choice in without.choices { seat.choices.has(choice) }

  plain = Diner { ..diner, favorites: [] }
  prove every dish in restaurant.menu {
    order_for(dish, diner) == order_for(dish, plain)
      and counts(dish, restaurant, diner, time) == counts(dish, restaurant, plain, time)
  } by {
    favorites_change_no_order(dish, diner)
  }

  count_same(
    restaurant.menu,
    dish => counts(dish, restaurant, diner, time),
    dish => counts(dish, restaurant, plain, time),
  )
}

pub proof fn favorites_alone_change_no_place(restaurant: Restaurant, party: [Diner], time: Time) {
  spec plain =
    party.map(it => if it.only_eats_favorites { it } else { Diner { ..it, favorites: [] } })
  claim qualifies(restaurant, party, time) == qualifies(restaurant, plain, time)

  prove every i in 0..party.size {
    every dish in restaurant.menu {
      counts(dish, restaurant, party[i], time) == counts(dish, restaurant, plain[i], time)
    }
  }
}

// The main dishes that one diner can choose from at one restaurant, and the likely bill.
import ./diner { Diner }
import ./ingredient { Ingredient }
import ./menu { Dish, Restaurant }
import ./order { Order, is_safe, order_for, suits }
import ./picks { Pick }
import ./week { Time }

pub type Seat { pub readonly diner: Diner, pub readonly choices: List<Order> }
  claim every choice in @choices {
    is_safe(choice, @diner) and not choice.is_turned_down_by(@diner)
  }
  claim every later in 0..@choices.size {
    every earlier in 0..later { @choices[earlier].price <= @choices[later].price }
  }

pub fn is_main_for(dish: Dish, diner: Diner) -> Bool {
  claim result == (dish.course == :main or (dish.course == :childrens_main and diner.is_child))

  match dish.course {
    :main => true
    :childrens_main => diner.is_child
    :starter | :dessert => false
  }
}

pub spec fn counts(dish: Dish, restaurant: Restaurant, diner: Diner, time: Time) -> Bool {
  is_main_for(dish, diner)
    and dish.is_served(restaurant.hours, time)
    and suits(dish, diner)
    and not (order_for(dish, diner) is some(order) and order.is_turned_down_by(diner))
}

pub fn as_choice(dish: Dish, restaurant: Restaurant, diner: Diner, time: Time) -> Order? {
  claim (result is not none) == counts(dish, restaurant, diner, time)

  if not is_main_for(dish, diner) or not dish.is_served(restaurant.hours, time) { return none }
  order = try order_for(dish, diner)
  if order.is_turned_down_by(diner) { return none }
  order
}

// The seat is this diner's. Its choices are the orders that `order_for` gives for the dishes that
// count for them, with none added, changed or left out.
pub spec fn is_seat_for(seat: Seat, restaurant: Restaurant, diner: Diner, time: Time) -> Bool {
  has_no_other = every choice in seat.choices {
    restaurant.menu.has(choice.dish)
      and counts(choice.dish, restaurant, diner, time)
      and order_for(choice.dish, diner) == choice
  }

  has_each = every dish in restaurant.menu {
    if counts(dish, restaurant, diner, time) {
      any choice in seat.choices { order_for(dish, diner) == choice }
    }
  }

  seat.diner == diner
    and seat.choices.size == restaurant.menu.count(dish => counts(dish, restaurant, diner, time))
    and has_no_other
    and has_each
}

pub fn Seat.new(restaurant: Restaurant, diner: Diner, time: Time) -> Seat {
  claim is_seat_for(result, restaurant, diner, time)

  // A food that the page doesn't know could be in any part of a dish that isn't listed.
  claim if diner.avoids_something_else {
    every choice in result.choices {
      choice.dish.unlisted is none and choice.dish.ingredients.size > 0
    }
  }

  choices = restaurant.menu.filter_map(dish => as_choice(dish, restaurant, diner, time))
  Seat { diner, choices: choices.sorted_by(choice => choice.price) }
}

// The choices are narrowed to favorites, if there are any, and then to kids' mains, likewise.
spec fn is_in_the_running(choice: Order, seat: Seat) -> Bool {
  is_kids_main = choice.dish.course == :childrens_main
  is_loved_enough(choice, seat)
    and (is_kids_main or every other in seat.choices {
      other.dish.course != :childrens_main or not is_loved_enough(other, seat)
    })
}

spec fn is_loved_enough(choice: Order, seat: Seat) -> Bool {
  choice.is_favorite_of(seat.diner) or not seat.choices.any(it => it.is_favorite_of(seat.diner))
}

// Being a favorite counts for more than being a kids' main.
fn appeal(choice: Order, diner: Diner) -> Int {
  (if choice.is_favorite_of(diner) { 2 } else { 0 })
    + (if choice.dish.course == :childrens_main { 1 } else { 0 })
}

fn Seat.shortlist(self) -> List<Order> {
  claim identical(result, @choices.filter(it => is_in_the_running(it, self)))
  claim result.is_empty() == @choices.is_empty()

  best = @choices.max_by(it => appeal(it, @diner)) else return []
  most = appeal(best, @diner)
  @choices.filter(it => appeal(it, @diner) == most)
}

// Of two in the middle it's the dearer, so that the guess errs high.
fn middle(orders: [Order]) -> Order? {
  proved require every later in 0..orders.size {
    every earlier in 0..later { orders[earlier].price <= orders[later].price }
  }

  claim (result is none) == orders.is_empty()

  // At most half cost less, and fewer than half cost more.
  claim if result is some(found) {
    orders.has(found)
      and 2 * orders.count(it => it.price < found.price) <= orders.size
      and 2 * orders.count(it => it.price > found.price) < orders.size
  }

  orders.get(orders.size / 2)
}

// The middle-priced choice of those in the running.
pub fn Seat.likely(self) -> Order? {
  claim (result is none) == @choices.is_empty()
  claim if result is some(likely) { @choices.has(likely) and is_in_the_running(likely, self) }
  claim result == middle(@choices.filter(it => is_in_the_running(it, self)))

  middle(@shortlist())
}

// What the diner orders: their pick with its extras, for as long as its dish is one of their
// choices, or else the likely dish with none.
pub fn Seat.order(self, pick: read Pick?) -> Order? {
  claim (result is none) == @choices.is_empty()
  claim if result is some(order) {
    is_safe(order, @diner) and not order.is_turned_down_by(@diner)
  }

  claim if result is some(order) {
    every ingredient: Ingredient { not order.has(ingredient) or @diner.eats(ingredient) }
  }

  claim if pick is some(kept) and @choices.any(it => it.dish.name == kept.dish) {
    any choice in @choices {
      choice.dish.name == kept.dish and result == choice.with_extras(kept.extras, @diner)
    }
  } else {
    result == @likely()
  }

  kept = pick else return @likely()
  choice = @choices.first_where(it => it.dish.name == kept.dish) else return @likely()
  choice.with_extras(kept.extras, @diner)
}

// A diner who has no choice orders nothing.
pub fn likely_orders(seats: [Seat]) -> List<Order> {
  claim result.size == seats.count(seat => seat.choices.size > 0)
  claim if seats.all(seat => seat.choices.size > 0) {
    result.size == seats.size and every i in 0..seats.size { seats[i].likely() == result[i] }
  }

  claim result.sum(it => it.price) == seats.sum(seat => seat.likely()?.price else 0)

  seats.filter_map(seat => seat.likely())
}

// `picks` goes by diners' names, and each order comes with its diner.
pub fn picked_orders(seats: [Seat], picks: Map<Text, Pick>) -> List<(Diner, Order)> {
  claim result.size == seats.count(seat => seat.choices.size > 0)
  claim if seats.all(seat => seat.choices.size > 0) {
    result.size == seats.size and every i, seat in seats {
      (diner, order) = result[i]
      diner == seat.diner and seat.order(picks.get(diner.name)) == order
    }
  }

  seats.filter_map(seat => (seat.diner, try seat.order(picks.get(seat.diner.name))))
}

pub fn bill(orders: [Order]) -> Int {
  claim result == orders.sum(it => it.dish.price + it.swaps.sum(swap => swap.surcharge))

  orders.sum(it => it.price)
}

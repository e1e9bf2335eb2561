// Which restaurants qualify for a party at a time, and how they rank.
import ./diner { Diner }
import ./menu { Dish, Restaurant }
import ./order { Order, order_for }
import ./outing { Outing, Slot, slots_a_day }
import ./picks { Pick }
import ./ranking { best_first, may_precede }
import ./seat { Seat, as_choice, bill, counts, is_seat_for, likely_orders, picked_orders }
import ./week { Time }

// The seats are in the order of the party.
pub data Match { restaurant: Restaurant, seats: List<Seat> }

pub fn Match.new(restaurant: Restaurant, party: [Diner], time: Time) -> Match {
  claim result.restaurant == restaurant
  claim is_laid_for(result, party, time)

  Match { restaurant, seats: party.map(diner => Seat(restaurant, diner, time)) }
}

// Each diner has their own seat, with just the orders that are open to them.
pub spec fn is_laid_for(found: Match, party: [Diner], time: Time) -> Bool {
  found.seats.size == party.size and every i in 0..party.size {
    is_seat_for(found.seats[i], found.restaurant, party[i], time)
  }
}

// The order is a dish that the diner can have now, with the swaps and the price that it has now,
// and with no extras but those that they ticked for it.
spec fn is_open_to(
  order: Order,
  restaurant: Restaurant,
  diner: Diner,
  time: Time,
  pick: read Pick?,
) -> Bool {
  choice = order_for(order.dish, diner) else return false
  restaurant.menu.has(order.dish)
    and counts(order.dish, restaurant, diner, time)
    and if pick is some(kept) and kept.dish == order.dish.name {
      order == choice.with_extras(kept.extras, diner)
    } else {
      order == choice
    }
}

// Picks outlast the time and the needs that they were made for, so this holds whatever's in them.
// `Match.new` and `search` claim `is_laid_for` of each match.
pub proof fn picks_are_safe(found: Match, party: [Diner], time: Time, picks: Map<Text, Pick>) {
  require is_laid_for(found, party, time)
  claim every (diner, order) in picked_orders(found.seats, picks) {
    party.has(diner) and is_open_to(order, found.restaurant, diner, time, picks.get(diner.name))
  }

  prove every seat in found.seats {
    party.has(seat.diner)
      and if seat.order(picks.get(seat.diner.name)) is some(order) {
        is_open_to(order, found.restaurant, seat.diner, time, picks.get(seat.diner.name))
      }
  }
}

// A menu doesn't say which batter it means, so any may have milk. This says what reaches the plate,
// and doesn't trust the table of ingredients.
pub proof fn no_batter_without_dairy(seat: Seat, dish: Dish, pick: Pick?) {
  require seat.diner.avoids.has(:dairy) or seat.diner.diet == :vegan
  claim if order_for(dish, seat.diner) is some(offered) { not offered.has(:batter) }
  claim every choice in seat.choices { not choice.has(:batter) }
  claim if seat.order(pick) is some(billed) { not billed.has(:batter) }
}

// How many choices the diner with the fewest has.
pub fn Match.fewest(self) -> Size {
  claim every seat in @seats { result <= seat.choices.size }
  claim @seats.is_empty() or any seat in @seats { result == seat.choices.size }

  @seats.min_by(seat => seat.choices.size)?.choices.size else 0
}

pub fn Match.likely_bill(self) -> Int {
  claim result == @seats.sum(seat => seat.likely()?.price else 0)

  bill(likely_orders(@seats))
}

pub fn qualifies(restaurant: Restaurant, party: [Diner], time: Time) -> Bool {
  claim result
    == (party.size > 0 and every diner in party {
      any dish in restaurant.menu { counts(dish, restaurant, diner, time) }
    })

  // Nobody is sent to a kitchen that's closed.
  claim if result {
    any sitting in restaurant.hours { sitting.covers(time) }
  }

  if party.is_empty() or restaurant.sitting_at(time) is none { return false }
  party.all(
    diner => restaurant.menu.any(dish => as_choice(dish, restaurant, diner, time) is not none)
  )
}

pub fn search(restaurants: [Restaurant], party: [Diner], time: Time) -> List<Match> {
  claim result.size == restaurants.count(it => qualifies(it, party, time))
  claim every restaurant in restaurants {
    if qualifies(restaurant, party, time) {
      any found in result { found.restaurant == restaurant }
    }
  }

  claim every found in result {
    restaurants.has(found.restaurant) and is_laid_for(found, party, time)
  }

  claim every i in 1..result.size { result[i - 1].fewest() >= result[i].fewest() }
  claim every i in 1..result.size { may_precede(result[i - 1], result[i]) }

  // Nobody sits down to find that there's nothing for them.
  claim every found in result {
    every seat in found.seats { seat.choices.size > 0 }
  }

  // The likely bill has one order for each diner, and it's one of their own choices.
  claim every found in result {
    orders = likely_orders(found.seats)
    orders.size == party.size and every i in 0..party.size { found.seats[i].choices.has(orders[i]) }
  }

  best_first(restaurants.filter(it => qualifies(it, party, time)).map(it => Match(it, party, time)))
}

// The nearest time on the same day at which the restaurant qualifies. Of two, it's the earlier.
pub fn nearest_slot(restaurant: Restaurant, party: [Diner], wanted: Outing) -> Slot? {
  claim if result is some(slot) {
    qualifies(restaurant, party, Outing { ..wanted, slot }.time())
  }

  claim every other: Slot {
    if qualifies(restaurant, party, Outing { ..wanted, slot: other }.time()) {
      result is some(slot)
        and ((slot - wanted.slot).abs(), slot) <= ((other - wanted.slot).abs(), other)
    }
  }

  for distance in 0..slots_a_day {
    for candidate in [wanted.slot - distance, wanted.slot + distance] {
      slot = Slot.of(candidate) else continue
      if qualifies(restaurant, party, Outing { ..wanted, slot }.time()) { return slot }
    }
  }

  none
}

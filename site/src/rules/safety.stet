// What must never reach a diner's plate, whatever they've picked. These are only claims, and the
// page runs none of this.
import ./diner { Diner }
import ./menu { Dish, Restaurant }
import ./order { Order, order_for }
import ./picks { Pick }
import ./search { Match, is_laid_for }
import ./seat { Seat, counts, picked_orders }
import ./week { Time }

// The order is a dish that the diner can have now, with the swaps and the price that it has now,
// and with no extras but those that they ticked for it.
spec fn is_open_to(
  order: Order,
  restaurant: Restaurant,
  diner: Diner,
  time: Time,
  pick: read Pick?,
) -> Bool {
  choice = order_for(order.dish, diner) else return false
  restaurant.menu.has(order.dish)
    and counts(order.dish, restaurant, diner, time)
    and if pick is some(kept) and kept.dish == order.dish.name {
      order == choice.with_extras(kept.extras, diner)
    } else {
      order == choice
    }
}

// Picks outlast the time and the needs that they were made for, so this holds whatever's in them.
// `Match.new` and `search` claim `is_laid_for` of each match.
pub proof fn picks_are_safe(found: Match, party: [Diner], time: Time, picks: Map<Text, Pick>) {
  require is_laid_for(found, party, time)
  claim every (diner, order) in picked_orders(found.seats, picks) {
    party.has(diner) and is_open_to(order, found.restaurant, diner, time, picks.get(diner.name))
  }

  prove every seat in found.seats {
    party.has(seat.diner)
      and if seat.order(picks.get(seat.diner.name)) is some(order) {
        is_open_to(order, found.restaurant, seat.diner, time, picks.get(seat.diner.name))
      }
  }
}

// A menu doesn't say which batter it means, so any may have milk. This says what reaches the plate,
// and doesn't trust the table of ingredients.
pub proof fn no_batter_without_dairy(seat: Seat, dish: Dish, pick: Pick?) {
  require seat.diner.avoids.has(:dairy) or seat.diner.diet == :vegan
  claim if order_for(dish, seat.diner) is some(offered) { not offered.has(:batter) }
  claim every choice in seat.choices { not choice.has(:batter) }
  claim if seat.order(pick) is some(billed) { not billed.has(:batter) }
}

// Which restaurants qualify for a party at a time, and how they rank.
import ./diner { Diner }
import ./menu { Restaurant }
import ./outing { Outing, Slot, slots_a_day }
import ./ranking { best_first, may_precede }
import ./seat { Seat, as_choice, bill, counts, is_seat_for, likely_orders }
import ./week { Time }

// The seats are in the order of the party.
pub data Match { restaurant: Restaurant, seats: List<Seat> }

pub fn Match.new(restaurant: Restaurant, party: [Diner], time: Time) -> Match {
  claim result.restaurant == restaurant
  claim is_laid_for(result, party, time)

  Match { restaurant, seats: party.map(diner => Seat(restaurant, diner, time)) }
}

// Each diner has their own seat, with just the orders that are open to them.
pub spec fn is_laid_for(found: Match, party: [Diner], time: Time) -> Bool {
  found.seats.size == party.size and every i in 0..party.size {
    is_seat_for(found.seats[i], found.restaurant, party[i], time)
  }
}

// How many choices the diner with the fewest has.
pub fn Match.fewest(self) -> Size {
  claim every seat in @seats { result <= seat.choices.size }
  claim @seats.is_empty() or any seat in @seats { result == seat.choices.size }

  @seats.min_by(seat => seat.choices.size)?.choices.size else 0
}

pub fn Match.likely_bill(self) -> Int {
  claim result == @seats.sum(seat => seat.likely()?.price else 0)

  bill(likely_orders(@seats))
}

pub fn qualifies(restaurant: Restaurant, party: [Diner], time: Time) -> Bool {
  claim result
    == (party.size > 0 and every diner in party {
      any dish in restaurant.menu { counts(dish, restaurant, diner, time) }
    })

  // Nobody is sent to a kitchen that's closed.
  claim if result {
    any sitting in restaurant.hours { sitting.covers(time) }
  }

  if party.is_empty() or restaurant.sitting_at(time) is none { return false }
  party.all(
    diner => restaurant.menu.any(dish => as_choice(dish, restaurant, diner, time) is not none)
  )
}

pub fn search(restaurants: [Restaurant], party: [Diner], time: Time) -> List<Match> {
  claim result.size == restaurants.count(it => qualifies(it, party, time))
  claim every restaurant in restaurants {
    if qualifies(restaurant, party, time) {
      any found in result { found.restaurant == restaurant }
    }
  }

  claim every found in result {
    restaurants.has(found.restaurant) and is_laid_for(found, party, time)
  }

  claim every i in 1..result.size { result[i - 1].fewest() >= result[i].fewest() }
  claim every i in 1..result.size { may_precede(result[i - 1], result[i]) }

  // Nobody sits down to find that there's nothing for them.
  claim every found in result {
    every seat in found.seats { seat.choices.size > 0 }
  }

  // The likely bill has one order for each diner, and it's one of their own choices.
  claim every found in result {
    orders = likely_orders(found.seats)
    orders.size == party.size and every i in 0..party.size { found.seats[i].choices.has(orders[i]) }
  }

  best_first(restaurants.filter(it => qualifies(it, party, time)).map(it => Match(it, party, time)))
}

// The nearest time on the same day at which the restaurant qualifies. Of two, it's the earlier.
pub fn nearest_slot(restaurant: Restaurant, party: [Diner], wanted: Outing) -> Slot? {
  claim if result is some(slot) {
    qualifies(restaurant, party, Outing { ..wanted, slot }.time())
  }

  claim every other: Slot {
    if qualifies(restaurant, party, Outing { ..wanted, slot: other }.time()) {
      result is some(slot)
        and ((slot - wanted.slot).abs(), slot) <= ((other - wanted.slot).abs(), other)
    }
  }

  for distance in 0..slots_a_day {
    for candidate in [wanted.slot - distance, wanted.slot + distance] {
      slot = Slot.of(candidate) else continue
      if qualifies(restaurant, party, Outing { ..wanted, slot }.time()) { return slot }
    }
  }

  none
}

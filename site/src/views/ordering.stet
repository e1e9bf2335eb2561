import ../plan
import ../rules/search { Match }
import ../rules/seat { Seat, picked_orders }
import ../words
import ./order_line { OrderLine }
import ./receipt { Receipt }

pub view Ordering(found: Match) {
  live picks = plan.picks.at(found.restaurant.id)
  live orders = picked_orders(found.seats, @picks)

  if found.fewest() == 0 {
    <p class="alert warning">{words.why_ruled_out(found, plan.time)}</p>
  }
  <div class="ordering">
    <div class="choosers">
      for place, seat in found.seats if not seat.choices.is_empty() key seat.diner.name {
        <Chooser
          seat={seat}
          place={place}
          picked={@picks.get(seat.diner.name)?.dish}
          on.pick={plan.pick(found.restaurant.id, seat.diner.name, value)}
        />
      }
    </div>
    if found.fewest() > 0 {
      <Receipt restaurant={found.restaurant} orders={@orders}/>
    }
  </div>
}

view Chooser(seat: Seat, place: Int, picked: Text?, on.pick: Text) {
  <fieldset class="chooser" data-seat={place}>
    <legend>
      <b>{seat.diner.name}</b>
      " "
      <small>{words.needs(seat.diner)}</small>
    </legend>
    for choice in seat.choices key choice.dish.name {
      <label>
        // The dish that stands in is already checked, so picking it is a click and not a change.
        <input
          type="radio"
          name="seat-{place}"
          checked={seat.pick(picked)?.dish.name == choice.dish.name}
          on.click={on.pick(choice.dish.name)}
        />
        <OrderLine order={choice} diner={seat.diner}/>
      </label>
    }
  </fieldset>
}

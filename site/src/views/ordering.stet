import ../plan
import ../rules/picks { Pick }
import ../rules/search { Match }
import ../rules/seat { Seat, picked_orders }
import ../words
import ./extras { Extras }
import ./order_line { OrderLine }
import ./receipt { Receipt }
import ./scrolling

pub view Ordering(found: Match) {
  live picks = plan.picks.at(found.restaurant.id)
  live orders = picked_orders(found.seats, @picks)

  if found.fewest() == 0 {
    <p class="alert warning">{words.why_ruled_out(found, plan.time)}</p>
  }
  <div class="ordering">
    <div class="choosers">
      for position, seat in found.seats if not seat.choices.is_empty() key seat.diner.name {
        <Chooser
          restaurant_id={found.restaurant.id}
          seat={seat}
          position={position}
          pick={@picks.get(seat.diner.name)}
        />
      }
    </div>
    if found.fewest() > 0 {
      <Receipt restaurant={found.restaurant} orders={@orders}/>
    }
  </div>
}

view Chooser(restaurant_id: Str, seat: Seat, position: Int, pick: Pick?) {
  live order = seat.order(pick)
  diner = seat.diner

  <fieldset class="chooser" data-seat={position}>
    <legend>
      <b>{diner.name}</b>
      " "
      <small>{words.needs(diner)}</small>
    </legend>
    for choice in seat.choices key choice.dish.name {
      dish = choice.dish.name
      selected = if @order?.dish.name == dish { @order } else { none }
      <label>
        // The dish that stands in is already checked, so picking it is a click and not a change.
        <input
          type="radio"
          name="seat-{position}"
          checked={selected is not none}
          on.click={
            scrolling.hold_still(event.handle)
            plan.pick(restaurant_id, diner.name, dish)
          }
        />
        <OrderLine order={selected else choice} diner={diner}/>
      </label>
      if selected is some(ordered) {
        <Extras
          choice={choice}
          order={ordered}
          diner={diner}
          on.tick={plan.tick(restaurant_id, diner.name, dish, value.0, value.1)}
        />
      }
    }
  </fieldset>
}

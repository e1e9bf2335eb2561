import ../rules/diner { Diner }
import ../rules/menu { Swap }
import ../rules/order { Order, other_swaps }
import ../words
import ./scrolling

// The tick boxes under a diner's selected dish. `order` is `choice` with the extras that are
// ticked.
pub view Extras(choice: Order, order: Order, diner: Diner, on.tick: (Swap, Bool)) {
  live offers = other_swaps(choice, order, diner)

  if @offers.is_empty() { return }
  <div class="extras" role="group" aria-label="On request for {diner.name}’s {choice.dish.name}">
    <small aria-hidden="true">"On request"</small>
    for swap in @offers key (swap.out, swap.into) {
      request = words.requests([swap])
      <label>
        <input
          type="checkbox"
          aria-label="{request} for {diner.name}"
          checked={order.swaps.has(swap)}
          on.change={
            scrolling.hold_still(event.handle)
            on.tick((swap, checked))
          }
        />
        <span>{request}</span>
      </label>
    }
  </div>
}

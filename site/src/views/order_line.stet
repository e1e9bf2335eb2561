import icons { Icon }
import ../rules/diner { Diner }
import ../rules/order { Order }
import ../words

// An order is always drawn by this view, so that its price never shows without its swaps.
pub view OrderLine(order: Order, diner: Diner) {
  <span class="order">
    <span>
      <span class="dish">{order.dish.name}</span>
      if order.dish.course == :childrens_main {
        " " <span class="badge">{order.dish.course.label}</span>
      }
      if order.is_favorite_of(diner) {
        " " <span class="badge primary favorite"><Icon name={icons.heart}/>"favorite"</span>
      }
    </span>
    <span class="money">{words.dollars(order.price)}</span>
    if not order.swaps.is_empty() {
      <span class="swaps"><Icon name={icons.arrow_right_left}/>{words.requests(order.swaps)}</span>
    }
  </span>
}

import browser
import icons { Icon }
import widgets/toasts
import ../plan
import ../rules/diner { Diner }
import ../rules/menu { Restaurant }
import ../rules/order { Order }
import ../rules/seat { bill }
import ../words

// How many of a scrolling list's items don't show in full. A pixel's overlap is only rounding.
fn count_cut_off(list: HTMLElement) -> Int {
  frame = list.get_bounding_client_rect()
  list.children.list().count(item => {
    box = item.get_bounding_client_rect()
    box.top < frame.top - 1.0 or box.bottom > frame.bottom + 1.0
  })
}

pub view Receipt(restaurant: Restaurant, orders: [(Diner, Order)]) {
  live total = words.dollars(bill(orders.map(it => it.1)))
  var out_of_sight = 0

  fn watch(list: HTMLElement) {
    list.on_scroll(_ => @out_of_sight = count_cut_off(list))
    ResizeObserver(_ => @out_of_sight = count_cut_off(list)).observe(list)
    MutationObserver(_ => @out_of_sight = count_cut_off(list))
      .observe(list, child_list: true, character_data: true, subtree: true)
  }

  action copy_plan() {
    skip if running

    heading = "{restaurant.name}, {restaurant.district}: {words.day_and_time(plan.when)}"
    lines = orders.map(((diner, order)) => words.plan_line(diner, order))
    if await Clipboard.write("{heading}\n{lines.join("\n")}\nTotal: {@total}") {
      toasts.show("Copied, and ready for the group chat.", kind: :success)
    } else {
      toasts.show("This browser wouldn’t copy it.", kind: :error)
    }
  }

  <section class="receipt" aria-labelledby="receipt-title">
    <div class="slip">
      <h3 id="receipt-title">"The bill"</h3>
      <div class="orders">
        <div class="items" on.mount={watch(element)}>
          for position, (diner, order) in orders key diner.name {
            <div class="item" data-seat={position}>
              <b>{diner.name}</b>
              <Line label={order.dish.name} amount={words.dollars(order.dish.price)}/>
              for swap in order.swaps key swap.out {
                <Line class="swap" label={words.request(swap)} amount={words.surcharge(swap)}/>
              }
            </div>
          }
        </div>
        if @out_of_sight > 0 {
          <div class="out-of-sight">
            "{@out_of_sight.with_noun("order is", "orders are")} out of sight. "
            "Scroll to see all {orders.size}."
          </div>
        }
      </div>
      <Line class="total" role="status" label="Total" amount={@total}/>
      <small>"One main each, before drinks and tip."</small>
    </div>
    <button class="primary" on.click={copy_plan()}>
      <Icon name={icons.copy_icon}/>"Copy the plan"
    </button>
  </section>
}

view Line(label: Str, amount: Str, ...p) {
  <p ...><span>{label}</span>" "<span class="money">{amount}</span></p>
}

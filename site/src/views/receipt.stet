import ../rules/order { Order }
import ../rules/seat { bill }
import ../words

// Each order comes with the name of its diner.
pub view Receipt(orders: [(Text, Order)]) {
  <section class="receipt" aria-labelledby="receipt-title">
    <div class="slip">
      <h3 id="receipt-title">"The bill"</h3>
      for place, (name, order) in orders key name {
        <div class="item" data-seat={place}>
          <b>{name}</b>
          <Line label={order.dish.name} amount={words.dollars(order.dish.price)}/>
          for swap in order.swaps key swap.out {
            <Line class="swap" label={words.request(swap)} amount={words.surcharge(swap)}/>
          }
        </div>
      }
      <Line
        class="total"
        role="status"
        label="Total"
        amount={words.dollars(bill(orders.map(it => it.1)))}
      />
      <small>"One main each, before drinks and tip."</small>
    </div>
  </section>
}

view Line(label: Str, amount: Str, ...p) {
  <p ...><span>{label}</span>" "<span class="money">{amount}</span></p>
}

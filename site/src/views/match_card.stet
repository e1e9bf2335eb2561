import ../plan
import ../rules/search { Match }
import ../words
import ./order_line { OrderLine }
import ./place_sheet { PlaceLink }
import ./round_table { RoundTable }

pub view MatchCard(found: Match, rank: Int) {
  restaurant = found.restaurant

  <li class="match panel">
    <figure>
      <RoundTable found={found}/>
      <figcaption>{words.at_least(found)}</figcaption>
    </figure>
    <header>
      <h3><span class="rank">"{rank}"</span><PlaceLink restaurant={restaurant}/></h3>
      <p class="about">
        "{restaurant.cuisine} · {restaurant.district} · {words.service(restaurant, plan.time)}"
      </p>
    </header>
    <p class="likely-bill">
      <strong class="money">{words.dollars(found.likely_bill())}</strong>
      <small>"likely bill"</small>
    </p>
    <ul class="seats">
      for position, seat in found.seats key position {
        <li data-seat={position}>
          <span class="who">
            <b>{seat.diner.name}</b>
            " "
            <small>{seat.choices.size.with_noun("choice", "choices")}</small>
          </span>
          if seat.likely() is some(order) { <OrderLine order={order} diner={seat.diner}/> }
        </li>
      }
    </ul>
    <p class="hint" aria-hidden="true">"See all their choices →"</p>
  </li>
}

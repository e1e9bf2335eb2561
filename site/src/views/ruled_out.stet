import router
import ../plan
import ../rules/menu { Restaurant }
import ../rules/outing { Slot }
import ../rules/search { Match, nearest_slot }
import ../words
import ./place_sheet { PlaceLink, address_of }
import ./round_table { RoundTable }

// Another time has another list, so the page goes back to its top before the restaurant opens.
action try_at(id: Text, slot: Slot) {
  skip if running

  plan.choose_slot(slot)
  Window.scroll("html", 0, 0)
  await next_draw()
  router.step(address_of(id, plan.when))
}

pub view RuledOut(restaurants: [Restaurant]) {
  <section aria-labelledby="ruled-out-title">
    <h2 id="ruled-out-title">"{restaurants.size} ruled out, and why"</h2>
    <ul>
      // Those that are open came closest, so they go first.
      for restaurant in restaurants.sorted_by(it => it.sitting_at(plan.time) is none) {
        <Miss restaurant={restaurant}/>
      }
    </ul>
  </section>
}

view Miss(restaurant: Restaurant) {
  live found = Match(restaurant, plan.diners, plan.time)

  <li class="miss">
    <RoundTable found={@found}/>
    <div>
      <h3><PlaceLink restaurant={restaurant}/></h3>
      <p class="reason">{words.why_ruled_out(@found, plan.time)}</p>
      if nearest_slot(restaurant, plan.diners, plan.when) is some(slot) {
        <button
          class="link"
          aria-label="Try {words.slot(slot)} at {restaurant.name}"
          on.click={try_at(restaurant.id, slot)}
        >
          "Try {words.slot(slot)}"
        </button>
      }
    </div>
  </li>
}

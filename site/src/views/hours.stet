import ../plan
import ../rules/menu { Restaurant }
import ../rules/outing { Outing }
import ../rules/search { Match }
import ../rules/week { Day, Sitting, Time }
import ../words

pub view Hours(restaurant: Restaurant) {
  <p class="muted">"How your table would fare at each sitting. Pick one to go when it starts."</p>
  <ul>
    for day in Day.all {
      sittings = restaurant.hours.filter(sitting => sitting.day == day)
      <li class="day">
        <b>{day.label}</b>
        <div role="group" aria-label="{day.label}’s sittings">
          for sitting in sittings key sitting.meal {
            <SittingButton restaurant={restaurant} sitting={sitting}/>
          }
          if sittings.is_empty() { <span class="muted">"Closed"</span> }
        </div>
      </li>
    }
  </ul>
}

view SittingButton(restaurant: Restaurant, sitting: Sitting) {
  live start = Time { day: sitting.day, minute: sitting.opens }
  live found = Match(restaurant, plan.diners, @start)

  <button
    class="plain sitting"
    class.works={@found.fewest() > 0}
    aria-pressed={sitting.covers(plan.time)}
    on.click={plan.go_at(Outing.around(@start))}
  >
    <span>
      "{sitting.meal.label}, {words.clock(sitting.opens)} to {words.clock(sitting.closes)}"
    </span>
    " "
    <small>
      if @found.fewest() > 0 {
        {words.at_least(@found)}
      } else {
        {words.why_ruled_out(@found, @start)}
      }
    </small>
  </button>
}

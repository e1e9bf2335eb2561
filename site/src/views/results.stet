import ../plan
import ./match_card { MatchCard }
import ./ruled_out { RuledOut }

const first_shown = 10

pub view Results() {
  var shows_all = false
  live shown = if @shows_all { plan.matches.size } else { first_shown }

  <section aria-labelledby="results-title">
    <header>
      <h2 id="results-title" aria-live="polite">
        "{plan.matches.size.with_noun("place", "places")} where everyone can eat"
      </h2>
      <p class="muted">
        "Ranked by the diner with the fewest choices. The likely bill has each person’s middle-priced main, with its swaps included."
      </p>
    </header>
    if plan.diners.is_empty() {
      <p class="empty panel">"Add someone to the table, and we’ll start reading menus."</p>
    } else if plan.matches.is_empty() {
      <p class="empty panel">"No kitchen has a main for everyone at this hour."</p>
    }
    <ol>
      for place, found in plan.matches.first_items(@shown) key found.restaurant.id {
        <MatchCard found={found} rank={place + 1}/>
      }
    </ol>
    if plan.matches.size > first_shown {
      <button class="more" on.click={@shows_all = not @shows_all}>
        if @shows_all { "Show just the top {first_shown}" } else { "Show all {plan.matches.size}" }
      </button>
    }
    if not plan.diners.is_empty() and not plan.ruled_out.is_empty() {
      <RuledOut restaurants={plan.ruled_out}/>
    }
  </section>
}

import ../plan
import ../rules/filters { Filters }
import ../rules/search { Match }
import ../words
import ./filter_bar { FilterBar }
import ./match_card { MatchCard }
import ./place_sheet { address_of }
import ./ruled_out { RuledOut }

const first_shown = 10

var filters = Filters {}
live kept = plan.matches.filter(found => @filters.keeps(found))

// In one column the ranking starts below the first screen, so this names its first place. It's as
// tall when there's none, so that the chart doesn't move while it's dragged.
pub view BestPlace() {
  <p class="best panel">
    <small>"Best for {words.day_and_time(plan.when)}"</small>
    if @kept.first() is some(best) {
      <a href={address_of(best.restaurant.id, plan.when)} aria-label="Open {best.restaurant.name}">
        {best.restaurant.name}
      </a>
    } else {
      <span class="muted">"No place fits"</span>
    }
  </p>
}

pub view Results() {
  live misses = plan.ruled_out.filter(restaurant => @filters.allows(restaurant))

  if plan.diners.is_empty() {
    <p class="empty panel">"Add someone to the table, and we’ll start reading menus."</p>
    return
  }
  <section aria-labelledby="results-title">
    <header>
      <h2 id="results-title" aria-live="polite" tabindex="-1">
        if @kept.size < plan.matches.size { "{@kept.size} of " }
        "{plan.matches.size.with_noun("place", "places")} where everyone can eat"
      </h2>
      <p class="muted">
        "Ranked by the diner with the fewest choices. The likely bill has each person’s middle-priced main, with its swaps included. "
        "That’s chosen among their favorites, and then among kids’ mains, where there are any."
      </p>
    </header>
    <FilterBar filters={edit @filters}/>
    if plan.matches.is_empty() {
      <p class="empty panel">"No kitchen has a main for everyone at this hour."</p>
    } else if @kept.is_empty() {
      <p class="empty panel">"None of them fits these filters."</p>
    } else {
      <Ranking matches={@kept}/>
    }
    if not @misses.is_empty() { <RuledOut restaurants={@misses}/> }
  </section>
}

view Ranking(matches: [Match]) {
  var shows_all = false
  live shown = if @shows_all { matches.size } else { first_shown }

  <ol>
    for index, found in matches.first_items(@shown) key found.restaurant.id {
      <MatchCard found={found} rank={index + 1}/>
    }
  </ol>
  if matches.size > first_shown {
    <button class="more" on.click={@shows_all = not @shows_all}>
      if @shows_all { "Show just the top {first_shown}" } else { "Show all {matches.size}" }
    </button>
  }
}

import ../plan
import ../rules/filters { Filters }

const budgets_in_dollars = [12, 15, 18, 22]

pub view FilterBar(edit filters: Filters) {
  <div class="filters">
    <Choice
      label="Cuisine"
      blank="Any cuisine"
      among={plan.restaurants.map(it => it.cuisine)}
      chosen={edit @filters.cuisine}
    />
    <Choice
      label="District"
      blank="Anywhere"
      among={plan.restaurants.map(it => it.district)}
      chosen={edit @filters.district}
    />
    <select aria-label="Budget" value={edit @filters.budget_each}>
      <option value="">"Any price"</option>
      for dollars in budgets_in_dollars {
        <option value={dollars * 100}>"Up to ${dollars} a head"</option>
      }
    </select>
    if @filters != Filters {} {
      <button class="ghost" on.click={@filters = Filters {}}>"Clear filters"</button>
    }
  </div>
}

view Choice(label: Str, blank: Str, among: [Text], edit chosen: Text?) {
  <select aria-label={label} value={edit @chosen}>
    <option value="">{blank}</option>
    for name in Set.of(among.sorted()) {
      <option value={name}>{name}</option>
    }
  </select>
}

import icons { Icon }
import widgets/toasts
import ../plan
import ../rules/diner { Diner }
import ../words

action remove(diner: Diner, place: Size) {
  overlap if running

  plan.remove(diner.name)
  if await toasts.show_with_button("{diner.name} has left the table.", "Undo") {
    plan.add(diner, place: place) catch refusal {
      toasts.show(words.refusal(refusal), kind: :error)
    }
  }
}

pub view PartyPanel() {
  <section class="panel" aria-labelledby="party-title" tabindex="-1">
    <h2 id="party-title">"Who’s coming?"</h2>
    <ul>
      for place, diner in plan.diners key diner.name {
        <li class="diner" data-seat={place}>
          <Initial name={diner.name}/>
          <div>
            <b>{diner.name}</b>
            <small>{words.needs(diner)}</small>
          </div>
          <button
            class="ghost icon small"
            aria-label="Remove {diner.name}"
            on.click={remove(diner, place)}
          >
            <Icon name={icons.x}/>
          </button>
        </li>
      }
    </ul>
    if plan.diners.is_empty() { <p class="muted">"Nobody yet."</p> }
  </section>
}

view Initial(name: Str) {
  <span class="initial" aria-hidden="true">{words.initial(name)}</span>
}

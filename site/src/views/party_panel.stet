import avatar { Avatar }
import icons { Icon }
import widgets/toasts
import ../plan
import ../rules/diner { Diner }
import ../rules/party { max_diners }
import ../words
import ./diner_editor { DinerEditor }

type Editing = nobody | newcomer | guest(Diner)

action remove(diner: Diner) {
  overlap if running

  position = plan.remove(diner.name) else return
  if await toasts.show_with_button("{diner.name} has left the table.", "Undo") {
    plan.add(diner, position: position) catch refusal {
      toasts.show(words.refusal(refusal), kind: :error)
    }
  }
}

pub view PartyPanel() {
  var editing = Editing.nobody
  live is_full = plan.diners.size == max_diners

  // Any Undo goes for good, or it would come back under a second tap on Save.
  fn open_form(whose: Editing) {
    remove.stop()
    @editing = whose
  }

  <section class="panel" aria-labelledby="party-title" tabindex="-1">
    <h2 id="party-title">"Who’s coming?"</h2>
    if plan.is_party_unreadable {
      <p class="alert warning" role="alert">
        "Your saved party couldn’t be read, so this is the example."
      </p>
    }
    <ul>
      for position, diner in plan.diners key diner.name {
        <li class="diner" data-seat={position}>
          <Avatar class="initial" name={diner.name}/>
          <div>
            <b>{diner.name}</b>
            <small>{words.needs(diner)}</small>
          </div>
          <button
            class="ghost icon small"
            aria-label="Edit {diner.name}"
            on.click={open_form(:guest(diner))}
          >
            <Icon name={icons.pencil}/>
          </button>
          <button
            class="ghost icon small"
            aria-label="Remove {diner.name}"
            on.click={remove(diner)}
          >
            <Icon name={icons.x}/>
          </button>
        </li>
      }
    </ul>
    <button class="primary" disabled={@is_full} on.click={open_form(:newcomer)}>
      <Icon name={icons.plus}/>"Add a diner"
    </button>
    if @is_full { <p class="muted">{words.refusal(:table_full)}</p> }
  </section>
  match @editing {
    :nobody => {}
    :newcomer => <DinerEditor original={none} on.close={@editing = :nobody}/>
    :guest(diner) => <DinerEditor original={diner} on.close={@editing = :nobody}/>
  }
}

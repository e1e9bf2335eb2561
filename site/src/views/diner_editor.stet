import unicode
import widgets/dialog
import ../plan
import ../rules/diner { Diet, Diner }
import ../rules/favorite { Favorite }
import ../rules/food { Food }
import ../rules/party { Refusal }
import ../words
import ./food_box { FoodBox }

const common_foods: List<Food> = [
  :wheat, :gluten, :dairy, :egg, :peanuts, :tree_nuts, :soy, :sesame, :fish, :shellfish, :pork,
  :beef, :alcohol, :chili,
]

// `original` is none for someone new. Nothing is saved until the form is sent.
pub view DinerEditor(original: Diner?, on.close) {
  var draft = original else Diner { name: "" }
  var problem: Refusal? = none
  var avoids_entry = food_box.Entry()
  var dislikes_entry = food_box.Entry()

  fn save() {
    // Both boxes are asked first, so that each can say what's wrong. Save can be pressed from
    // anywhere in the form, so the reason may be out of sight.
    waits_for_avoids = @avoids_entry.hold_up_save(@draft.avoids)
    waits_for_dislikes = @dislikes_entry.hold_up_save(@draft.dislikes)
    if waits_for_avoids { return food_box.show_problem("avoids") }
    if waits_for_dislikes { return food_box.show_problem("dislikes") }

    plan.save_diner(Diner { ..@draft, name: unicode.trim(@draft.name) }, original) catch refusal {
      @problem = refusal
      Window.focus("diner-name")
      return
    }

    on.close()
  }

  // A stray click outside an AlertDialog doesn't close it, and so doesn't lose the form.
  <dialog.AlertDialog class="editor" aria-labelledby="editor-title" on.close={on.close()}>
    <form on.submit={save()}>
      <h2 id="editor-title">
        if original is some(before) { "About {before.name}" } else { "Who else is coming?" }
      </h2>
      <label>
        "Name"
        <input
          id="diner-name"
          autofocus
          autocomplete="off"
          maxlength="24"
          value={edit @draft.name}
          on.input={@problem = none}
        />
      </label>
      if @problem is some(refusal) {
        <p class="danger" role="alert">{words.refusal(refusal)}</p>
      }
      <fieldset class="pills">
        <legend>"Diet"</legend>
        for diet in Diet.all {
          <label>
            <input
              type="radio"
              name="diet"
              checked={@draft.diet == diet}
              on.change={@draft.diet = diet}
            />
            {diet.label}
          </label>
        }
      </fieldset>
      <Checklist
        class="avoided"
        legend="Can’t have"
        all={Food.all}
        shown={common_foods}
        ticked={edit @draft.avoids}
      >
        view label(food) { {food.label} }
      </Checklist>
      <FoodBox
        id="avoids"
        label="Everything they can’t have"
        listed={edit @draft.avoids}
        entry={edit @avoids_entry}
      />
      // The box's message opens over this note, which keeps it off the switch that it points to.
      <p class="muted">
        "We can’t look for a food that we don’t know, such as celery. "
        "This switch only rules out dishes with unlisted ingredients, so ask the kitchen too."
      </p>
      <label>
        <input type="checkbox" role="switch" checked={edit @draft.avoids_something_else}/>
        "Avoids something else"
      </label>
      <FoodBox
        id="dislikes"
        label="Dislikes"
        aria-describedby="about-dislikes"
        listed={edit @draft.dislikes}
        entry={edit @dislikes_entry}
      />
      <p id="about-dislikes" class="muted">
        "A dislike passes in broths, mild spices and some sauces, "
        "so an allergy never belongs under Dislikes alone."
      </p>
      <Checklist
        class="favorites"
        legend="Favorites"
        all={Favorite.all}
        shown={Favorite.all}
        ticked={edit @draft.favorites}
      >
        view label(favorite) { {favorite.name} }
      </Checklist>
      <label>
        <input type="checkbox" role="switch" checked={edit @draft.only_eats_favorites}/>
        "Only eats these"
      </label>
      <label>
        <input type="checkbox" role="switch" checked={edit @draft.is_child}/>
        "A child, who can order from the kids’ menu"
      </label>
      <footer>
        <button type="button" on.click={on.close()}>"Cancel"</button>
        <button class="primary">"Save"</button>
      </footer>
    </form>
  </dialog.AlertDialog>
}

// A pill to tick for each item that's `shown`. `ticked` may have others, and keeps the order of
// `all`.
view Checklist<T: Copy + Equal + Owned>(
  legend: Str,
  all: [T],
  shown: [T],
  edit ticked: List<T>,
  label: view(T),
  ...fieldset,
) {
  fn set(item: T, is_ticked: Bool) {
    @ticked = all.filter(it => if it == item { is_ticked } else { @ticked.has(it) })
  }

  <fieldset class="pills" ...>
    <legend>{legend}</legend>
    for i, item in shown key i {
      <label>
        <input type="checkbox" checked={@ticked.has(item)} on.change={set(item, checked)}/>
        label(item)
      </label>
    }
  </fieldset>
}

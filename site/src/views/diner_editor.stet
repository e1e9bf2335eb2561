import browser
import unicode
import widgets/combobox { MultiSelect, Option }
import widgets/dialog
import ../plan
import ../rules/diner { Diet, Diner }
import ../rules/favorite { Favorite }
import ../rules/food { Food }
import ../rules/food_search
import ../rules/party { Refusal }
import ../words

const common_foods: List<Food> = [
  :wheat, :gluten, :dairy, :egg, :peanuts, :tree_nuts, :soy, :sesame, :fish, :shellfish, :pork,
  :beef, :alcohol, :chili,
]

// `original` is none for someone new. Nothing is saved until the form is sent.
pub view DinerEditor(original: Diner?, on.close) {
  var draft = original else Diner { name: "" }
  var problem: Refusal? = none
  var typed_food = ""
  var typed_dislike = ""
  var is_food_unpicked = false
  var is_dislike_unpicked = false

  fn save() {
    @is_food_unpicked = food_search.would_be_lost(@typed_food, @draft.avoids)
    @is_dislike_unpicked = food_search.would_be_lost(@typed_dislike, @draft.dislikes)
    if @is_food_unpicked or @is_dislike_unpicked {
      // Save can be pressed from anywhere in the form, so the reason may be out of sight.
      Window.scroll_into_view(if @is_food_unpicked { "avoids-problem" } else { "dislikes-problem" })
      return
    }

    plan.seat(Diner { ..@draft, name: unicode.trim(@draft.name) }, original) catch refusal {
      @problem = refusal
      Window.focus("diner-name")
      return
    }

    on.close()
  }

  // A stray click outside an AlertDialog doesn't close it, and so doesn't lose the form.
  <dialog.AlertDialog class="editor" aria-labelledby="editor-title" on.close={on.close()}>
    <form on.submit={save()}>
      <h2 id="editor-title">
        if original is some(before) { "About {before.name}" } else { "Who else is coming?" }
      </h2>
      <label>
        "Name"
        <input
          id="diner-name"
          autofocus
          autocomplete="off"
          maxlength="24"
          value={edit @draft.name}
          on.input={@problem = none}
        />
      </label>
      if @problem is some(refusal) {
        <p class="danger" role="alert">{words.refusal(refusal)}</p>
      }
      <fieldset class="pills">
        <legend>"Diet"</legend>
        for diet in Diet.all {
          <label>
            <input
              type="radio"
              name="diet"
              checked={@draft.diet == diet}
              on.change={@draft.diet = diet}
            />
            {diet.label}
          </label>
        }
      </fieldset>
      <CommonFoods avoids={edit @draft.avoids}/>
      <FoodBox
        id="avoids"
        label="Everything they can’t have"
        listed={edit @draft.avoids}
        typed={edit @typed_food}
        has_held_up_save={@is_food_unpicked}
      />
      // The box's message opens over this note, which keeps it off the switch that it points to.
      <p class="muted">
        "We can’t look for a food that we don’t know, such as celery. "
        "This switch only rules out dishes with unlisted ingredients, so ask the kitchen too."
      </p>
      <label>
        <input type="checkbox" role="switch" checked={edit @draft.avoids_something_else}/>
        "Avoids something else"
      </label>
      <FoodBox
        id="dislikes"
        label="Dislikes"
        aria-describedby="about-dislikes"
        listed={edit @draft.dislikes}
        typed={edit @typed_dislike}
        has_held_up_save={@is_dislike_unpicked}
      />
      <p id="about-dislikes" class="muted">
        "A dislike passes in broths, mild spices and some sauces, "
        "so an allergy never belongs under Dislikes alone."
      </p>
      <Favorites favorites={edit @draft.favorites}/>
      <label>
        <input type="checkbox" role="switch" checked={edit @draft.only_eats_favorites}/>
        "Only eats these"
      </label>
      <label>
        <input type="checkbox" role="switch" checked={edit @draft.is_child}/>
        "A child, who can order from the kids’ menu"
      </label>
      <footer>
        <button type="button" on.click={on.close()}>"Cancel"</button>
        <button class="primary">"Save"</button>
      </footer>
    </form>
  </dialog.AlertDialog>
}

view CommonFoods(edit avoids: List<Food>) {
  fn set(food: Food, is_avoided: Bool) {
    @avoids = Food.all.filter(it => if it == food { is_avoided } else { @avoids.has(it) })
  }

  <fieldset class="pills avoided">
    <legend>"Can’t have"</legend>
    for food in common_foods {
      <label>
        <input type="checkbox" checked={@avoids.has(food)} on.change={set(food, checked)}/>
        {food.label}
      </label>
    }
  </fieldset>
}

view Favorites(edit favorites: List<Favorite>) {
  fn set(favorite: Favorite, is_loved: Bool) {
    @favorites =
      Favorite.all.filter(it => if it == favorite { is_loved } else { @favorites.has(it) })
  }

  <fieldset class="pills favorites">
    <legend>"Favorites"</legend>
    for favorite in Favorite.all {
      <label>
        <input
          type="checkbox"
          checked={@favorites.has(favorite)}
          on.change={set(favorite, checked)}
        />
        {favorite.name}
      </label>
    }
  </fieldset>
}

fn option_for(foods: [Food]) -> Option {
  Option {
    value: foods.map(food => food.name).join(" "),
    label: words.series(foods.map(food => Text(food.label)), "and"),
  }
}

fn foods_in(options: [Option]) -> List<Food> {
  Food.all.filter(food => options.any(option => option.value.words().list().has(food.name)))
}

// MultiSelect hides the suggestions that are on the list, so there may be some though none shows.
fn why_nothing_to_pick(typed: Str, listed: [Food]) -> Text {
  if food_search.is_already_listed(typed, listed) {
    "Already on the list."
  } else if food_search.suggestions(typed, listed).is_empty() {
    "We don’t know that word. Try the kind of food, such as dairy or shellfish. "
      + "Or clear it, and turn on “Avoids something else”."
  } else {
    "That’s only part of a word for a food on the list. Finish it, or clear it."
  }
}

fn what_to_do(typed: Str, listed: [Food]) -> Text {
  can_pick = food_search.suggestions(typed, listed).any(it => it.any(food => not listed.has(food)))
  if can_pick { "Pick it from the list, or clear it." } else { why_nothing_to_pick(typed, listed) }
}

view FoodBox(
  id: HtmlName,
  label: Str,
  edit listed: List<Food>,
  edit typed: Text,
  has_held_up_save: Bool,
  ...MultiSelect,
) {
  // MultiSelect keeps its own text, so it's cleared by giving it a new key.
  var times_cleared = 0
  var has_focus = false
  var has_just_arrowed = false

  // MultiSelect always has a suggestion ready for Enter, even when nothing has asked for one.
  live is_idle = food_search.is_blank(@typed) and not @has_just_arrowed

  fn clear() {
    @typed = ""
    @times_cleared += 1
    Window.focus(id)
  }

  // Backspace in the empty field drops the last chip, so one press too many would lose an allergy.
  // That change is refused, and MultiSelect is cleared so that it doesn't announce a removal.
  fn change(foods: [Food]) {
    is_backspace = @has_focus and @typed.is_empty() and @listed.any(food => not foods.has(food))
    if is_backspace { clear() } else { @listed = foods }
  }

  // MultiSelect hears Enter first, and clears the text if it picks. It doesn't pick while no
  // suggestions are showing, as after Escape, and a named food has to be added then too.
  fn enter_named(key: KeyEvent) {
    foods = food_search.named(@typed)
    if foods.is_empty() or not key.in_text_field { return }

    key.prevent_default()
    @listed = food_search.with_added(@listed, foods)
    clear()
  }

  // This hears a key before MultiSelect does. While the box is idle, Enter is left to send the
  // form, and Down stops at the first suggestion.
  fn screen_key(key: KeyboardEvent) {
    if not key.in_text_field or key.key is "Shift" | "Control" | "Alt" | "Meta" { return }

    is_listing = key.target?.as<Element>()?.get_attribute("aria-expanded") == "true"
    if @is_idle and (key.key == "Enter" or (key.key == "ArrowDown" and is_listing)) {
      key.stop_propagation()
    }

    @has_just_arrowed = key.key is "ArrowDown" | "ArrowUp"
  }

  <div
    class="any-foods"
    class.idle={@is_idle}
    on.mount={element.on_keydown(key => screen_key(key), capture: true)}
    on.keydown.enter={enter_named(event)}
  >
    <label for={id}>{label}</label>
    <MultiSelect
      key={@times_cleared}
      id={id}
      placeholder="Type a food…"
      no_options={why_nothing_to_pick(@typed, @listed)}
      chosen={@listed.map(food => option_for([food]))}
      options={food_search.suggestions(@typed, @listed).map(foods => option_for(foods))}
      on.search={(@typed, @has_just_arrowed) = (value, false)}
      on.focus={(@has_focus, @has_just_arrowed) = (true, false)}
      on.blur={@has_focus = false}
      on.click={@has_just_arrowed = false}
      on.change={change(foods_in(value))}
      ...
    />
  </div>
  if has_held_up_save and food_search.would_be_lost(@typed, @listed) {
    <p id="{id}-problem" class="danger" role="alert">
      "“{@typed}” isn’t added yet. {what_to_do(@typed, @listed)}"
    </p>
  }
}

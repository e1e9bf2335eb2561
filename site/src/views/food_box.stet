// A list of foods, with a field to add one by typing.
import browser
import widgets/combobox { MultiSelect, Option }
import ../rules/food { Food }
import ../rules/food_search
import ../words

// What's typed in a box. The form keeps it, since Save mustn't drop a food that isn't added yet.
pub type Entry { typed: Text = "", has_held_up_save: Bool = false }

pub fn Entry.new() -> Entry { Entry {} }

// Returns whether Save has to wait for this box. If so, the box says why.
pub fn Entry.hold_up_save(edit self, listed: [Food]) -> Bool {
  @has_held_up_save = food_search.would_be_lost(@typed, listed)
  @has_held_up_save
}

pub fn show_problem(box_id: HtmlName) { Window.scroll_into_view("{box_id}-problem") }

type Enter = send_form | pick_suggestion | add_named_foods | close_hint_and_send_form

// All that Enter can do in the field. A food can be named with no suggestion to pick, as after
// Escape, or if it's on the list already.
table enter_does(is_idle: Bool, can_pick: Bool, names_a_food: Bool) -> Enter {
  true  | _     | _     => :send_form
  false | true  | _     => :pick_suggestion
  false | false | true  => :add_named_foods
  false | false | false => :close_hint_and_send_form
}

pub view FoodBox(
  id: HtmlName,
  label: Str,
  edit listed: List<Food>,
  edit entry: Entry,
  ...MultiSelect,
) {
  // MultiSelect keeps its own text, so it's cleared by giving it a new key.
  var times_cleared = 0
  var has_just_arrowed = false

  live typed = @entry.typed

  // MultiSelect always has a suggestion ready. In an idle box nobody has asked for it, so it isn't
  // lit, Enter doesn't pick it, and the first Down stops at it.
  live is_idle = food_search.is_empty_search(@typed) and not @has_just_arrowed

  fn clear() {
    @entry.typed = ""
    @times_cleared += 1
    Window.focus(id)
  }

  // Backspace in the empty field drops the last chip, so one press too many would lose an allergy.
  // That change is refused, and MultiSelect is cleared so that it doesn't announce a removal.
  fn change(foods: [Food]) {
    is_in_empty_field = document.active_element?.id == id and @typed.is_empty()
    is_backspace = is_in_empty_field and @listed.any(food => not foods.has(food))
    if is_backspace { clear() } else { @listed = foods }
  }

  fn press_enter(key: KeyboardEvent, is_listing: Bool) {
    if key.shift_key or key.is_composing { return }

    // MultiSelect picks only for a plain Enter.
    can_pick = is_listing and not (key.ctrl_key or key.alt_key or key.meta_key)
    named = food_search.named(@typed)
    match enter_does(@is_idle, can_pick, not named.is_empty()) {
      // The browser sends the form, so long as MultiSelect doesn't hear the key.
      :send_form => key.stop_propagation()
      // MultiSelect does these itself.
      :pick_suggestion | :close_hint_and_send_form => {}
      :add_named_foods => {
        key.prevent_default()
        @listed = food_search.with_added(@listed, named)
        clear()
      }
    }
  }

  // Each key, edit and click in the field comes here, before MultiSelect hears of it.
  fn hear(happening: Event) {
    field = happening.target?.as<HTMLInputElement>() else return
    is_listing = field.get_attribute("aria-expanded") == "true"
    key = happening.as<KeyboardEvent>()
    if key is some(pressed) {
      match pressed.key {
        "Shift" | "Control" | "Alt" | "Meta" => return
        "Enter" => press_enter(pressed, is_listing)
        "ArrowDown" if @is_idle and is_listing => pressed.stop_propagation()
        else => {}
      }
    }

    @has_just_arrowed = (key?.key else "") is "ArrowDown" | "ArrowUp"
  }

  fn listen(box: HTMLElement) {
    box.on_keydown(it => hear(it), capture: true)
    box.on_input(it => hear(it), capture: true)
    box.on_click(it => hear(it), capture: true)
  }

  <div class="any-foods" class.idle={@is_idle} on.mount={listen(element)}>
    <label for={id}>{label}</label>
    <MultiSelect
      key={@times_cleared}
      id={id}
      placeholder="Type a food…"
      no_options={why_nothing_to_pick(@typed, @listed)}
      chosen={@listed.map(food => option_for([food]))}
      options={food_search.suggestions(@typed, @listed).map(foods => option_for(foods))}
      on.search={@entry.typed = value}
      on.change={change(foods_in(value))}
      ...
    />
  </div>
  if @entry.has_held_up_save and food_search.would_be_lost(@typed, @listed) {
    <p id="{id}-problem" class="danger" role="alert">
      "“{@typed}” isn’t added yet. {what_to_do(@typed, @listed)}"
    </p>
  }
}

fn option_for(foods: [Food]) -> Option {
  Option {
    value: foods.map(food => food.name).join(" "),
    label: words.series(foods.map(food => Text(food.label)), "and"),
  }
}

fn foods_in(options: [Option]) -> List<Food> {
  Food.all.filter(food => options.any(option => option.value.words().list().has(food.name)))
}

// MultiSelect hides the suggestions that are on the list, so there may be some though none shows.
fn why_nothing_to_pick(typed: Str, listed: [Food]) -> Text {
  if food_search.is_already_listed(typed, listed) {
    "Already on the list."
  } else if food_search.suggestions(typed, listed).is_empty() {
    "We don’t know that word. Try the kind of food, such as dairy or shellfish. "
      + "Or clear it, and turn on “Avoids something else”."
  } else {
    "That’s only part of a word for a food on the list. Finish it, or clear it."
  }
}

fn what_to_do(typed: Str, listed: [Food]) -> Text {
  can_pick = food_search.suggestions(typed, listed).any(it => it.any(food => not listed.has(food)))
  if can_pick { "Pick it from the list, or clear it." } else { why_nothing_to_pick(typed, listed) }
}

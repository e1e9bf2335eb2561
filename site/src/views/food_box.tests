// Both boxes are the same view, so most of these use just the first.
import random { Rng }
import test_tabs { BrowserTab, css, open_blank_tab, open_tab, role }
import ../rules/diner { Diner }
import ../rules/food { Food }
import ../rules/spellings { foods_spelled, spellings }
import ../steps {
  avoids_box, chips, dishes, dislikes_box, enter, has_places, needs, orders, sam, store_party,
  stored_party, theo,
}

with test_tabs

const unknown_word = "We don’t know that word. Try the kind of food, such as dairy or shellfish. "
  + "Or clear it, and turn on “Avoids something else”."

const already_listed = "Already on the list."

fn editing_sam() -> BrowserTab {
  tab = open_tab("/")
  tab.click("Edit Sam")
  tab
}

fn suggested(tab: BrowserTab) -> List<Text> { tab.texts(css(".floating-panel [role=option]")) }

fn highlighted(tab: BrowserTab) -> List<Text> {
  tab.texts(css("[role=option][aria-selected=true]"))
}

fn said(tab: BrowserTab) -> Text { tab.texts(css(".floating-panel")).join("") }

fn announced(tab: BrowserTab) -> Text {
  tab.texts(css("dialog [aria-live], dialog [role=status]")).join("")
}

fn labels(foods: [Food]) -> List<Text> { foods.map(food => Text(food.label)) }

fn is_open(tab: BrowserTab) -> Bool { tab.count(css("dialog")) == 1 }

test "each box is named by its label" {
  tab = editing_sam()
  expect tab.name_of(avoids_box) == "Everything they can’t have"
  expect tab.name_of(dislikes_box) == "Dislikes"
}

test "nuts means peanuts and tree nuts, so the cashews come out of the biryani" {
  tab = editing_sam()
  enter(tab, avoids_box, ["nuts"])
  tab.click("Save")
  expect needs(tab, sam) == "No wheat, peanuts or tree nuts"
  expect tab.texts(css(".match:first-child .name")) == ["Nonna Pia"]

  tab.visit("/?place=the-tiffin-carrier")
  expect dishes(tab, sam).size == 6 and not dishes(tab, sam).has("Butter chicken")
  expect orders(tab, sam).has("Vegetable biryani $13.50 no cashews (free)")
}

test "nuts adds tree nuts to peanuts" {
  tab = editing_sam()
  tab.click("peanuts")
  enter(tab, avoids_box, ["nuts"])
  tab.click("Save")
  expect needs(tab, sam) == "No wheat, peanuts or tree nuts"
}

test "each kind of nut can still be picked alone" {
  kind = each("peanuts", "tree nuts")
  tab = editing_sam()
  tab.type(avoids_box, "nut")
  expect suggested(tab) == ["peanuts and tree nuts", "peanuts", "tree nuts"]
  tab.click(role(:option, kind))
  tab.click("Save")
  expect needs(tab, sam) == "No wheat or {kind}"
}

test "Enter picks the suggestion that the arrows moved to, and no other" {
  tab = editing_sam()
  tab.type(avoids_box, "nuts")
  for key in ["down", "down", "enter"] { tab.press(key) }
  expect chips(tab) == ["wheat", "tree nuts"]
}

test "a food that's named in full comes before one that matches in part" {
  tab = editing_sam()
  for text in ["p", "pe", "pea"] { tab.type(avoids_box, text) }
  expect suggested(tab) == ["peas", "peanuts"]
  tab.press("enter")
  tab.click("Save")
  expect needs(tab, sam) == "No wheat or peas"
}

test "Enter adds a named food even after the suggestions have been closed" {
  tab = editing_sam()
  tab.type(avoids_box, "nuts")
  tab.press("escape")
  tab.press("enter")
  expect chips(tab) == ["wheat", "peanuts", "tree nuts"]
  expect tab.value(avoids_box) == "" and tab.is_focused(avoids_box)
  tab.click("Save")
  expect needs(tab, sam) == "No wheat, peanuts or tree nuts"
}

test "milk is dairy" {
  tab = editing_sam()
  enter(tab, avoids_box, ["Milk"])
  tab.click("Save")
  expect needs(tab, sam) == "No wheat or dairy"
  expect has_places(tab, 61)
}

test "plurals and everyday words are understood" {
  tab = editing_sam()
  enter(tab, avoids_box, ["eggs", "tomatoes", " Chicken ", "prawns"])
  tab.click("Save")
  expect needs(tab, sam) == "No wheat, egg, shellfish, poultry or tomato"
}

test "part of a food's own name comes before part of another word for one" {
  tab = editing_sam()
  tab.type(avoids_box, "mus")
  expect suggested(tab) == ["mushrooms", "mustard", "shellfish"]
}

test "an unknown word is explained, and Save is refused" {
  tab = editing_sam()
  tab.type(avoids_box, "celery")
  expect said(tab) == unknown_word
  tab.click("Save")
  expect tab.is_visible("“celery” isn’t added yet. {unknown_word}")
  expect needs(tab, sam) == "No wheat"
}

test "Enter after an unknown word says that it's unknown, in either box" {
  box = each(avoids_box, dislikes_box)
  tab = editing_sam()
  enter(tab, box, ["celery"])
  expect tab.texts(role(:alert)) == ["“celery” isn’t added yet. {unknown_word}"] and said(tab) == ""
  tab.click("Save")
  expect is_open(tab) and needs(tab, sam) == "No wheat"
}

test "each box that holds up Save has its own message" {
  set_time_limit(120s)
  celery = "“celery” isn’t added yet. {unknown_word}"
  peas = "“peas” isn’t added yet. Pick it from the list, or clear it."
  tab = editing_sam()
  tab.type(avoids_box, "celery")
  tab.type(dislikes_box, "peas")
  tab.press_in("Save", "enter")
  expect tab.texts(role(:alert)) == [celery, peas]
  tab.type(avoids_box, "")
  tab.press_in("Save", "enter")
  expect tab.texts(role(:alert)) == [peas]
  tab.press_in(dislikes_box, "enter")
  tab.press("enter")
  expect not is_open(tab) and needs(tab, sam) == "No wheat · Dislikes peas"
}

test "an unknown word holds up Save until it's cleared, even with the switch on" {
  tab = editing_sam()
  tab.type(avoids_box, "celery")
  switch = css("label", text: "Avoids something else")
  expect not tab.bounding_box(css(".floating-panel")).overlaps(tab.bounding_box(switch))
  tab.click(switch)
  tab.click("Save")
  expect is_open(tab) and needs(tab, sam) == "No wheat"
  tab.type(avoids_box, "")
  tab.press_in("Save", "enter")
  expect needs(tab, sam) == "No wheat · Other needs: ask the kitchen"
}

test "every word for a food suggests it, by the food's own name" {
  set_time_limit(240s)
  tab = open_tab("/")
  tab.click("Add a diner")
  var missed = List<Text>()
  for food in Food.all {
    for word in spellings(food) {
      tab.type(avoids_box, word)
      if not suggested(tab).has(food.label) { missed.push(word) }
    }
  }

  expect missed == []
}

test "every word, followed by Enter, adds the foods that it names and no others" {
  set_time_limit(240s)
  tab = open_tab("/")
  tab.click("Add a diner")
  var misread = List<Text>()
  for word in Food.all.flat_map(spellings) {
    enter(tab, avoids_box, [word])
    added = chips(tab)
    if added != labels(foods_spelled(word)) { misread.push(word) }
    for food in added { tab.press_in("Remove: {food}", "enter") }
  }

  expect misread == []
}

test "a food that's on the list is said to be, and doesn't hold up Save" {
  tab = editing_sam()
  tab.type(avoids_box, "wheat")
  expect said(tab) == already_listed
  tab.click("Save")
  expect not is_open(tab) and needs(tab, sam) == "No wheat"
}

test "typing fish a second time doesn't add shellfish" {
  tab = editing_sam()
  tab.click("fish")
  tab.type(avoids_box, "fish")
  expect said(tab) == already_listed
  tab.press("enter")
  tab.click("Save")
  expect needs(tab, sam) == "No wheat or fish"
}

test "a typed food holds up Save just while it's unticked" {
  warning = "“wheat” isn’t added yet. Pick it from the list, or clear it."
  tab = editing_sam()
  tab.type(avoids_box, "wheat")
  tab.click(role(:checkbox, "wheat"))
  tab.click("Save")
  expect tab.is_visible(warning)
  tab.click(role(:checkbox, "wheat"))
  expect not tab.is_visible(warning)
  tab.click("Save")
  expect not is_open(tab)
}

// "Ste" starts "steak", but also "stevia".
test "part of a word for a listed food isn't taken for that food" {
  tab = editing_sam()
  tab.click("beef")
  tab.type(avoids_box, "ste")
  expect said(tab) == "That’s only part of a word for a food on the list. Finish it, or clear it."
  tab.click("Save")
  expect is_open(tab)
  expect tab.has_text(role(:alert), "“ste” isn’t added yet. That’s only part of a word")
}

fn expect_word_is_kept(tab: BrowserTab, word: Str, before: List<Food>) {
  after = Food.all.filter(it => before.has(it) or foods_spelled(word).has(it))
  store_party(tab, [Diner { name: "Al", avoids: before }])
  tab.click("Edit Al")
  tab.type(avoids_box, word)
  expect (said(tab) == already_listed) == (after == before)
  tab.press_in("Save", "enter")
  expect is_open(tab) == (after != before)

  if not is_open(tab) { tab.click("Edit Al") }
  enter(tab, avoids_box, [word])
  expect chips(tab) == labels(after)
  tab.click("Cancel")
}

// The cases share a tab, since opening one takes longer than all their steps.
test "whatever the list, a word is said to be on it just when it is, and is never lost" {
  set_time_limit(300s)
  is_ticked = each(false, true)
  var rng = random.new(1)
  tab = open_tab("/")
  for food in Food.all {
    word = spellings(food)[rng.below(spellings(food).size)]
    before = Food.all.filter(it => if it == food { is_ticked } else { rng.below(6) == 0 })
    expect_word_is_kept(tab, word, before)
  }
}

test "one Backspace too many, in clearing an unknown word, leaves wheat on the list" {
  tab = editing_sam()
  tab.type(avoids_box, "celery")
  for _ in 0..7 { tab.press("backspace") }
  tab.press_in("Save", "enter")
  expect not is_open(tab) and needs(tab, sam) == "No wheat"
}

test "nothing that's typed, pressed or picked in the box takes a food off the list" {
  set_time_limit(240s)
  keys = [
    "a", "space", "backspace", "shift+backspace", "ctrl+backspace", "delete", "left", "right", "up",
    "down", "home", "end", "tab", "ctrl+z",
  ]
  texts = ["", "", "p", "nuts", "fish", "celery"]
  var rng = random.new(1)
  tab = open_tab("/")
  tab.click("Edit Theo")
  for _ in 0..300 {
    before = chips(tab)
    match rng.below(10) {
      0..=2 => tab.type(avoids_box, texts[rng.below(texts.size)])
      3 if not suggested(tab).is_empty() => tab.press_in(avoids_box, "enter")
      else => tab.press_in(avoids_box, keys[rng.below(keys.size)])
    }

    // Enter in a blank box may have saved the form.
    if not is_open(tab) { tab.click("Edit Theo") }
    after = chips(tab)
    expect before.filter(food => not after.has(food)) == []
  }
}

test "a chip can be removed from the box by a click, a tap or the keys" {
  tab = open_blank_tab()
  tab.add_touch_screen()
  tab.visit("/")
  tab.click("Edit Theo")
  tab.focus(avoids_box)
  tab.click("Remove: fish")
  expect chips(tab) == ["shellfish", "spicy food", "eggplant", "mushrooms", "onion"]
  tab.focus(avoids_box)
  tab.tap("Remove: eggplant")
  expect chips(tab) == ["shellfish", "spicy food", "mushrooms", "onion"]
  tab.press_in(avoids_box, "left")
  tab.press("backspace")
  expect chips(tab) == ["shellfish", "spicy food", "mushrooms"]
  expect announced(tab) == "Removed: onion"

  // The focus is back in the box, where Backspace removes nothing.
  tab.press("backspace")
  expect chips(tab) == ["shellfish", "spicy food", "mushrooms"]
  expect announced(tab) == "" and tab.is_focused(avoids_box)
}

test "roe isn't taken for cilantro" {
  tab = editing_sam()
  enter(tab, avoids_box, ["roe"])
  expect chips(tab) == ["wheat"]
  expect tab.is_visible("“roe” isn’t added yet. {unknown_word}")
}

test "tea isn't taken for steak, nor ale for kale" {
  tab = editing_sam()
  for word in ["Tea", "ale"] {
    tab.type(avoids_box, word)
    expect said(tab) == unknown_word
    tab.press("enter")
    expect chips(tab) == ["wheat"]
  }
}

test "the start of any word in a food's name will do" {
  tab = editing_sam()
  enter(tab, avoids_box, ["Mush", "greens", "Apple"])
  expect chips(tab) == ["wheat", "apple", "leafy greens", "mushrooms"]
}

test "Enter in a box that's been erased, or only clicked, saves and adds nothing" {
  tab = editing_sam()
  enter(tab, avoids_box, ["celery"])
  for _ in 0..6 { tab.press("backspace") }
  tab.press("enter")
  expect not is_open(tab) and needs(tab, sam) == "No wheat"

  for control in ["Edit Sam", dislikes_box] { tab.click(control) }
  expect not suggested(tab).is_empty()
  tab.press("enter")
  expect not is_open(tab) and needs(tab, sam) == "No wheat"
}

test "Enter in a blank box adds the suggestion that the arrows moved to" {
  tab = editing_sam()
  tab.click(dislikes_box)
  while highlighted(tab) != ["dairy"] { tab.press("down") }
  tab.press("enter")
  expect is_open(tab) and chips(tab) == ["wheat", "dairy"]
  tab.type(dislikes_box, "mush")
  for _ in 0..2 { tab.press("enter") }
  expect not is_open(tab) and needs(tab, sam) == "No wheat · Dislikes dairy and mushrooms"
}

test "in a blank box, the first Down stops at the first suggestion" {
  tab = editing_sam()
  tab.click(dislikes_box)
  for key in ["down", "shift", "enter"] { tab.press(key) }
  tab.press("enter")
  expect not is_open(tab) and needs(tab, sam) == "No wheat · Dislikes wheat"
}

test "in a blank box, the first Up stops at the last suggestion" {
  set_time_limit(120s)
  tab = editing_sam()
  tab.click(avoids_box)
  for key in ["up", "enter"] { tab.press(key) }
  expect is_open(tab) and chips(tab) == ["wheat", "tomato"]
  tab.press("enter")
  expect not is_open(tab) and needs(tab, sam) == "No wheat or tomato"
}

// Something that leaves the box blank, and isn't a choice of any food.
fn fidget(tab: BrowserTab, box: Str, edit rng: Rng) {
  match rng.below(8) {
    0 => tab.click(box)
    1 => for target in ["Name", box] { tab.focus(target) }
    2 => for key in ["p", "down", "backspace"] { tab.press(key) }
    3 => tab.paste(box, "  ")
    4 => for key in ["down", "escape"] { tab.press(key) }
    else => tab.press(["pagedown", "pageup", "home", "end", "space", "delete"][rng.below(6)])
  }
}

test "whatever came before, a blank box adds just what's clicked or has just been moved to" {
  set_time_limit(240s)
  box = each(avoids_box, dislikes_box)
  var rng = random.new(1)
  tab = open_tab("/")
  for _ in 0..30 {
    store_party(tab, [Diner { name: "Al" }])
    for control in ["Edit Al", box] { tab.click(control) }
    var chosen = List<Text>()
    for _ in 0..rng.below(5) {
      for _ in 0..rng.below(3) { tab.press(["down", "up"][rng.below(2)]) }
      match rng.below(5) {
        0 => {
          tab.press(["down", "up"][rng.below(2)])
          chosen.extend(highlighted(tab))
          tab.press("enter")
        }
        1 if suggested(tab).get(rng.below(3)) is some(food) => {
          chosen.push(food)
          tab.click(role(:option, food))
        }
        else => fidget(tab, box, edit rng)
      }
    }

    expect chips(tab).sorted() == chosen.sorted()
    tab.press("enter")
    expect not is_open(tab)
    al = stored_party(tab)[0]
    expect labels(al.avoids + al.dislikes).sorted() == chosen.sorted()
  }
}

test "the Dislikes box knows the same words, and goes by its own list" {
  set_time_limit(120s)
  tab = open_tab("/")
  tab.click("Edit Sam")
  enter(tab, dislikes_box, ["Nuts", "mush", "milk"])
  tab.type(dislikes_box, "peanuts")
  expect tab.texts(css(".floating-panel")) == ["Already on the list."]

  // Sam can't have wheat, but that doesn't put it on this list.
  tab.type(dislikes_box, "wheat")
  tab.press_in("Save", "enter")
  expect tab.texts(role(:alert)) == ["“wheat” isn’t added yet. Pick it from the list, or clear it."]
  tab.press_in(dislikes_box, "enter")
  tab.click("Save")
  expect needs(tab, sam) == "No wheat · Dislikes wheat, dairy, peanuts, tree nuts and mushrooms"
}

test "a food comes off one list and stays on the other" {
  tab = open_tab("/")
  tab.click("Edit Theo")
  enter(tab, dislikes_box, ["fish", "onion"])
  tab.click(role(:checkbox, "fish"))
  tab.click(css(".any-foods:has(#dislikes) [aria-label='Remove: onion']"))
  tab.click("Save")
  expect needs(tab, theo)
    == "Child · No shellfish, spicy food, eggplant, mushrooms or onion · Dislikes fish"
}

test "no key in one box takes a food off its list, or changes the other's" {
  set_time_limit(240s)
  keys = ["backspace", "backspace", "delete", "left", "up", "down", "tab"]
  texts = ["", "", "p", "nuts", "fish", "celery"]
  var rng = random.new(1)
  tab = open_tab("/")
  tab.click("Edit Theo")
  for _ in 0..150 {
    (box, other) = if rng.chance(0.7) {
      (dislikes_box, avoids_box)
    } else {
      (avoids_box, dislikes_box)
    }

    (before, untouched) = (chips(tab, box: box), chips(tab, box: other))
    match rng.below(10) {
      0..=2 => tab.type(box, texts[rng.below(texts.size)])
      3 | 4 if tab.value(box) is "p" | "nuts" | "fish" => tab.press_in(box, "enter")
      else => tab.press_in(box, keys[rng.below(keys.size)])
    }

    after = chips(tab, box: box)
    expect before.all(food => after.has(food)) and chips(tab, box: other) == untouched
  }

  expect not chips(tab, box: dislikes_box).is_empty()
}

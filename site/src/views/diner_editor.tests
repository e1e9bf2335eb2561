import test_tabs { BrowserTab, css, open_tab, role }
import ../steps {
  add_diner, ana, avoids_box, change_diner, dislikes_box, enter, names, needs, rename_diner, sam,
  store_party, stored_party,
}

with test_tabs

test "a new diner is described, seated and remembered" {
  tab = open_tab("/")
  tab.click("Add a diner")
  tab.type("Name", "  Ana ")
  for choice in ["Pescatarian", "sesame", "peanuts", "sesame"] { tab.click(choice) }
  enter(tab, avoids_box, ["oliv"])
  tab.click("A child, who can order from the kids’ menu")
  tab.click("Save")
  tab.reload()
  expect needs(tab, ana) == "Child · Pescatarian · No peanuts or olives"
  expect tab.texts(css(".match:first-child .who b")) == ["Maya", "Sam", "Theo", "Ana"]
}

test "an edit changes that diner, in their place" {
  tab = open_tab("/")
  tab.click("Edit Sam")
  expect tab.is_checked("wheat")
  tab.click("wheat")
  tab.type("Name", "Samir")
  tab.click("Save")
  expect names(tab) == ["Maya", "Samir", "Theo"]
  expect needs(tab, sam) == "Eats anything"
}

test "a form that's left half filled changes nothing, and isn't there next time" {
  tab = open_tab("/")
  tab.click("Edit Sam")
  tab.click("egg")
  tab.press("escape")
  expect needs(tab, sam) == "No wheat"
  tab.click("Add a diner")
  expect tab.value("Name") == "" and not tab.is_checked("egg") and not tab.is_checked("wheat")
}

test "a missing or repeated name is explained, and the form stays" {
  tab = open_tab("/")
  add_diner(tab, " ")
  expect tab.is_visible("Give this diner a name.")
  tab.type("Name", "Maya")
  tab.click("Save")
  expect tab.is_visible("Someone at the table already has that name.")
  tab.click("Cancel")
  expect names(tab) == ["Maya", "Sam", "Theo"]
}

test "Undo doesn't seat a second diner of the same name" {
  tab = open_tab("/")
  tab.click("Remove Sam")
  add_diner(open_tab("/"), "Sam")
  tab.click("Undo")
  expect names(tab) == ["Maya", "Theo", "Sam"]
}

test "a full table takes nobody else" {
  set_time_limit(120s)
  tab = open_tab("/")
  for number in 4..=12 { add_diner(tab, "Guest {number}") }
  expect tab.is_disabled("Add a diner") and tab.is_visible("The table seats 12, and it’s full.")
}

test "a food that's typed but not picked isn't silently dropped" {
  tab = open_tab("/")
  tab.click("Edit Sam")
  tab.type(avoids_box, "peas")
  tab.click("Save")
  expect tab.is_visible("“peas” isn’t added yet. Pick it from the list, or clear it.")
  tab.press_in(avoids_box, "down")
  tab.click(role(:option, "peas"))
  tab.click("Save")
  expect needs(tab, sam) == "No wheat or peas"
}

test "two tabs that each have a form open keep both changes" {
  (first, second) = (open_tab("/"), open_tab("/"))
  first.click("Edit Sam")
  first.click("egg")
  second.click("Remove Maya")
  add_diner(second, "Ana")
  first.click("Save")
  expect names(second) == ["Sam", "Theo", "Ana"]
  expect needs(second, 0) == "No wheat or egg"
}

test "a form whose diner was renamed in another tab adds them again, under its own name" {
  (first, second) = (open_tab("/"), open_tab("/"))
  for control in ["Edit Sam", "egg"] { first.click(control) }
  rename_diner(second, "Sam", "Samuel")
  first.click("Save")
  expect names(first) == ["Maya", "Samuel", "Theo", "Sam"]
  expect needs(first, 1) == "No wheat" and needs(first, 3) == "No wheat or egg"
}

test "each checkbox changes its own food, and keeps every other restriction" {
  set_time_limit(120s)
  al = Diner { name: "Al", diet: :vegan, avoids: Food.all.list(), is_child: true }
  tab = open_tab("/")
  store_party(tab, [al])
  for food in common_foods {
    for avoids in [al.avoids.filter(it => it != food), al.avoids] {
      change_diner(tab, "Al", [role(:checkbox, food.label)])
      expect stored_party(tab) == [Diner { ..al, avoids }]
    }
  }
}

test "each diet's button saves that diet, and keeps the foods" {
  al = Diner { name: "Al", avoids: [:wheat, :onion] }
  tab = open_tab("/")
  store_party(tab, [al])
  for (label, diet) in [
    ("Vegan", Diet.vegan),
    ("Vegetarian", :vegetarian),
    ("Pescatarian", :pescatarian),
    ("Omnivore", :omnivore),
  ] {
    change_diner(tab, "Al", [role(:radio, label)])
    expect stored_party(tab) == [Diner { ..al, diet }]
  }
}

test "saving a form keeps an allergy that another tab added while it was open" {
  (first, second) = (open_tab("/"), open_tab("/"))
  first.click("Edit Sam")
  change_diner(second, "Sam", ["peanuts"])
  first.click("egg")
  first.click("Save")
  expect needs(second, sam) == "No wheat, egg or peanuts"
}

test "a form that takes a food off keeps another tab's diet and switches" {
  (first, second) = (open_tab("/"), open_tab("/"))
  first.click("Edit Sam")
  change_diner(second, "Sam", [
    "Vegan",
    "Avoids something else",
    "A child, who can order from the kids’ menu",
  ])
  first.click(role(:checkbox, "wheat"))
  first.click("Save")
  expect stored_party(first)[sam]
    == Diner { name: "Sam", diet: :vegan, avoids_something_else: true, is_child: true }
}

test "two tabs that each change a diner's tastes keep both changes" {
  al = Diner { name: "Al", dislikes: [:olives, :peas], favorites: [:pizza, :rice] }
  (first, second) = (open_tab("/"), open_tab("/"))
  store_party(first, [al])
  first.click("Edit Al")
  change_diner(second, "Al", ["Remove: olives", "pizza", "fries", "Only eats these"])
  enter(first, dislikes_box, ["onion"])
  for control in ["pasta", "Save"] { first.click(control) }
  expect stored_party(second) == [
    Diner {
      name: "Al",
      dislikes: [:onion, :peas],
      favorites: [:pasta, :fries, :rice],
      only_eats_favorites: true,
    },
  ]
}

// Whether it shows in full, between the top of the form's dialog and this far down the window.
fn shows_above(tab: BrowserTab, target: Str, limit: F64) -> Bool {
  box = tab.bounding_box(target)
  tab.bounding_box(css("dialog")).y <= box.y and box.y + box.height <= limit
}

test "Save is in sight at any height, wherever the form is scrolled to" {
  set_time_limit(120s)
  tab = open_tab("/")
  tab.click("Edit Theo")
  for (width, height) in [
    (390, 800), (320, 480), (844, 390), (844, 200), (1280, 720), (1280, 1400),
  ] {
    tab.resize(width, height)
    for distance in [-3000.0, 200.0, 3000.0] {
      tab.scroll_by(css("dialog"), 0.0, distance)
      form = tab.bounding_box(css("dialog"))
      expect shows_above(tab, "Save", min(form.y + form.height, F64(height)))
    }
  }
}

test "the reason for refusing Save comes into sight, clear of the buttons" {
  set_time_limit(120s)
  (field, text) = each(("Name", "Maya"), (avoids_box, "celery"), (dislikes_box, "celery"))
  tab = open_tab("/")
  tab.resize(390, 500)
  tab.click("Edit Theo")
  tab.type(field, text)
  for distance in [3000.0, -3000.0] {
    tab.focus("Cancel")
    tab.scroll_by(css("dialog"), 0.0, distance)
    tab.click("Save")
    expect shows_above(tab, role(:alert), tab.bounding_box(css("form footer")).y)
  }
}

test "the buttons never hide the control that Tab has reached" {
  set_time_limit(120s)
  tab = open_tab("/")
  tab.resize(390, 500)
  tab.click("Edit Theo")
  while not tab.is_focused("Cancel") {
    expect shows_above(tab, css(":focus"), tab.bounding_box(css("form footer")).y)
    tab.press("tab")
  }
}

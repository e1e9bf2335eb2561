// From a diner's form to the dishes that they're offered. The answers were worked out by hand.
import test_tabs { BrowserTab, open_tab }
import ./steps {
  add_diner, ana, avoids_box, change_diner, dishes, enter, has_places, needs, orders, sam,
}

with test_tabs

// The example party, and Ana, who eats anything.
fn with_ana() -> BrowserTab {
  tab = open_tab("/")
  add_diner(tab, "Ana")
  tab
}

fn have_ana_avoid(tab: BrowserTab, word: Str) {
  tab.visit("/")
  tab.click("Edit Ana")
  enter(tab, avoids_box, [word])
  tab.press_in("Save", "enter")
}

test "ginger can be avoided, which rules out what lists it and what might have it" {
  set_time_limit(120s)
  tab = with_ana()
  tab.visit("/?place=golden-carp")
  before = dishes(tab, ana)
  have_ana_avoid(tab, "Ginger")
  expect needs(tab, ana) == "No ginger"

  tab.visit("/?place=golden-carp")
  after = dishes(tab, ana)
  expect (before.size, after.size) == (7, 5)
  expect before.filter(it => not after.has(it)) == ["Eggplant clay pot", "Steamed sea bass"]
}

test "basil is left off a pizza, and rules out pesto" {
  set_time_limit(120s)
  tab = with_ana()
  tab.visit("/?place=sprout")
  expect dishes(tab, ana).has("Pesto pasta")
  have_ana_avoid(tab, "basil")
  tab.visit("/?place=nonna-pia")
  expect orders(tab, ana).has("Margherita pizza $15.00 no basil (free)")
  tab.visit("/?place=sprout")
  expect not dishes(tab, ana).has("Pesto pasta")
}

fn switch_something_else(tab: BrowserTab, name: Str) {
  tab.visit("/")
  change_diner(tab, name, ["Avoids something else"])
}

test "someone who avoids something else loses just the dish with an unlisted stock" {
  set_time_limit(120s)
  tab = with_ana()
  tab.visit("/?place=golden-carp")
  before = dishes(tab, ana)
  switch_something_else(tab, "Ana")
  expect needs(tab, ana) == "Other needs: ask the kitchen"
  tab.reload()
  expect needs(tab, ana) == "Other needs: ask the kitchen"

  tab.visit("/?place=golden-carp")
  after = dishes(tab, ana)
  expect after.size == 6 and after == before.filter(it => it != "Eggplant clay pot")

  switch_something_else(tab, "Ana")
  expect needs(tab, ana) == "Eats anything"
}

test "other needs come last in a diner's description, and in their line of the plan" {
  set_time_limit(120s)
  tab = open_tab("/")
  switch_something_else(tab, "Sam")
  expect needs(tab, sam) == "No wheat · Other needs: ask the kitchen"
  tab.click("Nonna Pia")
  tab.click("Copy the plan")
  expect tab.copied() == """
    Nonna Pia, Harborside: Friday at 7 pm
    Maya: Margherita pizza with vegan cheese instead of mozzarella (+$1.85), $16.85
    Sam: Spaghetti carbonara with gluten-free pasta instead of wheat pasta (+$1.95), $19.95 (other needs: ask the kitchen)
    Theo: Buttered pasta, $8.00
    Total: $44.80
    """
}

test "Sam isn't offered falafel or romesco, which may have wheat" {
  set_time_limit(120s)
  tab = open_tab("/")
  expect has_places(tab, 63)
  tab.visit("/?place=sumac-social")
  lebanese = dishes(tab, sam)
  expect lebanese.size == 6 and not lebanese.has("Falafel plate")
  tab.visit("/?place=sal-y-humo")
  spanish = dishes(tab, sam)
  expect spanish.size == 5 and not spanish.has("Charred cauliflower with romesco")
}

test "naan may have egg, so it's swapped for rice" {
  set_time_limit(120s)
  tab = with_ana()
  have_ana_avoid(tab, "egg")
  tab.visit("/?place=the-tiffin-carrier")
  expect orders(tab, ana).has("Butter chicken $15.75 rice instead of naan (+$0.75)")
}

test "meatballs may have dairy" {
  set_time_limit(120s)
  tab = with_ana()
  tab.visit("/?place=sal-y-humo")
  expect dishes(tab, ana).has("Albóndigas")
  have_ana_avoid(tab, "dairy")
  tab.visit("/?place=sal-y-humo")
  expect not dishes(tab, ana).has("Albóndigas")
}

test "the page says that recipes vary" {
  expect open_tab("/").is_visible("Recipes vary, so still tell the kitchen about any allergy.")
}

// From a diner's form to the dishes that they're offered. The answers were worked out by hand.
import test_tabs { BrowserTab, css, open_tab }
import ./steps { add_diner, ana, change_diner, needs, sam }

with test_tabs

// The example party, and Ana, who eats anything.
fn with_ana() -> BrowserTab {
  tab = open_tab("/")
  add_diner(tab, "Ana")
  tab
}

fn have_ana_avoid(tab: BrowserTab, word: Str) {
  tab.visit("/")
  tab.click("Edit Ana")
  tab.type(css("#avoids"), word)
  tab.press("enter")
  tab.press_in("Save", "enter")
}

fn dishes(tab: BrowserTab, place: Str, seat: Int) -> List<Text> {
  tab.visit("/?place={place}")
  tab.texts(css(".chooser[data-seat='{seat}'] .dish"))
}

fn orders(tab: BrowserTab, place: Str, seat: Int) -> List<Text> {
  tab.visit("/?place={place}")
  tab.texts(css(".chooser[data-seat='{seat}'] .order"))
}

test "ginger can be avoided, which rules out what lists it and what might have it" {
  tab = with_ana()
  before = dishes(tab, "golden-carp", ana)
  have_ana_avoid(tab, "Ginger")
  expect needs(tab, ana) == "No ginger"

  after = dishes(tab, "golden-carp", ana)
  expect (before.size, after.size) == (7, 5)
  expect before.filter(it => not after.has(it)) == ["Eggplant clay pot", "Steamed sea bass"]
}

test "basil is left off a pizza, and rules out pesto" {
  tab = with_ana()
  expect dishes(tab, "sprout", ana).has("Pesto pasta")
  have_ana_avoid(tab, "basil")
  expect orders(tab, "nonna-pia", ana).has("Margherita pizza $15.00 no basil (free)")
  expect not dishes(tab, "sprout", ana).has("Pesto pasta")
}

fn switch_something_else(tab: BrowserTab, name: Str) {
  tab.visit("/")
  change_diner(tab, name, ["Avoids something else"])
}

test "someone who avoids something else loses just the dish with an unlisted stock" {
  tab = with_ana()
  before = dishes(tab, "golden-carp", ana)
  switch_something_else(tab, "Ana")
  expect needs(tab, ana) == "Other needs: ask the kitchen"
  tab.reload()
  expect needs(tab, ana) == "Other needs: ask the kitchen"

  after = dishes(tab, "golden-carp", ana)
  expect after.size == 6 and after == before.filter(it => it != "Eggplant clay pot")

  switch_something_else(tab, "Ana")
  expect needs(tab, ana) == "Eats anything"
}

test "other needs come last in a diner's description, and in their line of the plan" {
  tab = open_tab("/")
  switch_something_else(tab, "Sam")
  expect needs(tab, sam) == "No wheat · Other needs: ask the kitchen"
  tab.click("Nonna Pia")
  tab.click("Copy the plan")
  expect tab.copied() == """
    Nonna Pia, Harborside: Friday at 7 pm
    Maya: Margherita pizza with vegan cheese instead of mozzarella (+$1.85), $16.85
    Sam: Spaghetti carbonara with gluten-free pasta instead of wheat pasta (+$1.95), $19.95 (other needs: ask the kitchen)
    Theo: Buttered pasta, $8.00
    Total: $44.80
    """
}

test "Sam isn't offered falafel or romesco, which may have wheat" {
  tab = open_tab("/")
  expect tab.is_visible("63 places where everyone can eat")
  lebanese = dishes(tab, "sumac-social", sam)
  expect lebanese.size == 6 and not lebanese.has("Falafel plate")
  spanish = dishes(tab, "sal-y-humo", sam)
  expect spanish.size == 5 and not spanish.has("Charred cauliflower with romesco")
}

test "naan may have egg, so it's swapped for rice" {
  tab = with_ana()
  have_ana_avoid(tab, "egg")
  expect orders(tab, "the-tiffin-carrier", ana)
    .has("Butter chicken $15.75 rice instead of naan (+$0.75)")
}

test "meatballs may have dairy" {
  tab = with_ana()
  expect dishes(tab, "sal-y-humo", ana).has("Albóndigas")
  have_ana_avoid(tab, "dairy")
  expect not dishes(tab, "sal-y-humo", ana).has("Albóndigas")
}

test "the page says that recipes vary" {
  expect open_tab("/").is_visible("Recipes vary, so still tell the kitchen about any allergy.")
}

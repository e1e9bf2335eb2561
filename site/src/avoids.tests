// From what a diner can't have to the dishes that they're offered, which shows the foods in each
// dish.
import test_tabs { BrowserTab, open_tab }
import ./steps {
  add_diner, ana, avoids_box, change_diner, dishes, enter, has_dish, has_places, needs, orders,
  orders_at, pick, remove_everyone, sam, verdicts, whole_bill,
}

with test_tabs

// The example party, and Ana, who eats anything.
fn with_ana() -> BrowserTab {
  tab = open_tab("/")
  add_diner(tab, "Ana")
  tab
}

fn have_ana_avoid(tab: BrowserTab, word: Str) {
  tab.visit("/")
  tab.click("Edit Ana")
  enter(tab, avoids_box, [word])
  tab.press_in("Save", "enter")
}

test "ginger can be avoided, which rules out what lists it and what might have it" {
  set_time_limit(120s)
  tab = with_ana()
  tab.visit("/?place=golden-carp")
  before = dishes(tab, ana)
  have_ana_avoid(tab, "Ginger")
  expect needs(tab, ana) == "No ginger"

  tab.visit("/?place=golden-carp")
  after = dishes(tab, ana)
  expect (before.size, after.size) == (7, 5)
  expect before.filter(it => not after.has(it)) == ["Eggplant clay pot", "Steamed sea bass"]
}

test "basil is left off a pizza, and rules out pesto" {
  set_time_limit(120s)
  tab = with_ana()
  tab.visit("/?place=sprout")
  expect dishes(tab, ana).has("Pesto pasta")
  have_ana_avoid(tab, "basil")
  tab.visit("/?place=nonna-pia")
  expect orders(tab, ana).has("Margherita pizza $15.00 no basil (free)")
  tab.visit("/?place=sprout")
  expect not dishes(tab, ana).has("Pesto pasta")
}

test "Sam isn't offered falafel or romesco, which may have wheat" {
  set_time_limit(120s)
  tab = open_tab("/")
  expect has_places(tab, 63)
  tab.visit("/?place=sumac-social")
  lebanese = dishes(tab, sam)
  expect lebanese.size == 6 and not lebanese.has("Falafel plate")
  tab.visit("/?place=sal-y-humo")
  spanish = dishes(tab, sam)
  expect spanish.size == 5 and not spanish.has("Charred cauliflower with romesco")
}

test "naan may have egg, so it's swapped for rice" {
  set_time_limit(120s)
  tab = with_ana()
  have_ana_avoid(tab, "egg")
  tab.visit("/?place=the-tiffin-carrier")
  expect orders(tab, ana).has("Butter chicken $15.75 rice instead of naan (+$0.75)")
}

test "meatballs may have dairy" {
  set_time_limit(120s)
  tab = with_ana()
  tab.visit("/?place=sal-y-humo")
  expect dishes(tab, ana).has("Albóndigas")
  have_ana_avoid(tab, "dairy")
  tab.visit("/?place=sal-y-humo")
  expect not dishes(tab, ana).has("Albóndigas")
}

fn ana_alone_without_dairy() -> BrowserTab {
  tab = open_tab("/")
  remove_everyone(tab)
  add_diner(tab, "Ana", controls: ["dairy"])
  tab
}

test "a Sunday roast comes with no batter, or not at all, for someone who can't have dairy" {
  set_time_limit(120s)
  tab = ana_alone_without_dairy()
  tab.visit("/?place=fox-ferry&day=sunday&time=1300")
  choices = orders(tab, 0)
  expect choices.size == 3 and choices.has("Sunday roast $23.00 no batter (free)")
  pick(tab, 0, "Sunday roast")
  expect whole_bill(tab) == ["Sunday roast $23.00", "no batter free", "Total $23.00"]

  tab.visit("/?place=the-drowned-anchor&day=sunday&time=1300")
  expect dishes(tab, 0) == ["Ham and chips", "Fish and chips"]
  tab.click("Full menu")
  expect verdicts(tab, "Sunday roast") == ["Has batter"]
}

test "the batter on tempura and fried chicken is dairy too" {
  set_time_limit(120s)
  tab = ana_alone_without_dairy()
  expect has_places(tab, 78)
  tab.click("Show all 78")
  for (place, count, dish) in [
    ("Paper Lantern", 6, "Shrimp tempura bowl"),
    ("Tiger & Magpie", 7, "Honey fried chicken"),
  ] {
    choices = orders_at(tab, place, 0)
    expect choices.size == count and not has_dish(choices, dish)
  }
}

test "a kept pick of the roast is billed with no batter, whether or not that was ticked" {
  set_time_limit(120s)
  tab = ana_alone_without_dairy()
  for extras in ["[]", `[{"out":"batter","surcharge":0}]`] {
    kept = `{"dish":"Sunday roast","extras":` + extras + "}"
    tab.store(:session, "picks", `{"stet_version":2,"by_place":{"fox-ferry":{"Ana":` + kept + "}}}")
    tab.visit("/?place=fox-ferry&day=sunday&time=1300")
    expect whole_bill(tab) == ["Sunday roast $23.00", "no batter free", "Total $23.00"]
  }
}

fn switch_something_else(tab: BrowserTab, name: Str) {
  tab.visit("/")
  change_diner(tab, name, ["Avoids something else"])
}

test "someone who avoids something else loses just the dish with an unlisted stock" {
  set_time_limit(120s)
  tab = with_ana()
  tab.visit("/?place=golden-carp")
  before = dishes(tab, ana)
  switch_something_else(tab, "Ana")
  expect needs(tab, ana) == "Other needs: ask the kitchen"
  tab.reload()
  expect needs(tab, ana) == "Other needs: ask the kitchen"

  tab.visit("/?place=golden-carp")
  after = dishes(tab, ana)
  expect after.size == 6 and after == before.filter(it => it != "Eggplant clay pot")

  switch_something_else(tab, "Ana")
  expect needs(tab, ana) == "Eats anything"
}

test "other needs come last in a diner's description, and in their line of the plan" {
  set_time_limit(120s)
  tab = open_tab("/")
  switch_something_else(tab, "Sam")
  expect needs(tab, sam) == "No wheat · Other needs: ask the kitchen"
  tab.click("Nonna Pia")
  tab.click("Copy the plan")
  expect tab.copied() == """
    Nonna Pia, Harborside: Friday at 7 pm
    Maya: Margherita pizza with vegan cheese instead of mozzarella (+$1.85), $16.85
    Sam: Spaghetti carbonara with gluten-free pasta instead of wheat pasta (+$1.95), $19.95 (other needs: ask the kitchen)
    Theo: Buttered pasta, $8.00
    Total: $44.80
    """
}

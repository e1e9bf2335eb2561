// The page as a whole.
import test_tabs { css, open_tab }
import ./readback { expect_ranking }
import ./rules/party { Party }
import ./rules/samples { at }
import ./steps { ana, avoids_box, choose_time, day_and_time, enter, has_places, needs, pick }

with test_tabs

const example = Party.example().diners

test "the first visit ranks the town for the example party, on Friday at seven" {
  tab = open_tab("/")
  expect has_places(tab, 63)
  expect tab.texts(css(".rank")) == ["1", "2", "3", "4", "5", "6", "7", "8", "9", "10"]
  expect_ranking(tab, example, at(:friday, 19))
}

test "the README's dinner goes as it says, from the first visit to the copied plan" {
  set_time_limit(120s)
  tab = open_tab("/")
  expect day_and_time(tab) == "Friday at 7 pm" and has_places(tab, 63)
  tab.click("Add a diner")
  tab.type("Name", "Ana")
  tab.click("Vegetarian")
  enter(tab, avoids_box, ["nuts"])
  tab.click("Save")
  expect needs(tab, ana) == "Vegetarian · No peanuts or tree nuts"

  tab.click("Saturday")
  expect tab.texts(css(".match:nth-child(2) :is(.name, strong)")) == ["Nonna Pia", "$59.80"]
  tab.click("Nonna Pia")
  pick(tab, ana, "Ortolana pizza")
  for control in ["no basil (free) for Maya", "Full menu", "Other times", "What to order"] {
    tab.click(control)
  }

  tab.click("Copy the plan")
  expect tab.copied() == """
    Nonna Pia, Harborside: Saturday at 7 pm
    Maya: Margherita pizza with vegan cheese instead of mozzarella (+$1.85), no basil (free), $16.85
    Sam: Spaghetti carbonara with gluten-free pasta instead of wheat pasta (+$1.95), $19.95
    Theo: Buttered pasta, $8.00
    Ana: Ortolana pizza, $17.50
    Total: $62.30
    """
}

test "the list follows the day and the time" {
  tab = open_tab("/")
  choose_time(tab, "Monday", "12:30 pm")
  expect tab.is_visible("Monday at 12:30 pm")
  expect_ranking(tab, example, at(:monday, 12, minute: 30))
  tab.reload()
  expect tab.is_visible("Monday at 12:30 pm")
}

test "the list follows a party that's changed in another tab" {
  tab = open_tab("/")
  open_tab("/").click("Remove Maya")
  expect_ranking(tab, example[1..], at(:friday, 19))
}

test "every screen fits a phone, even with the widest name" {
  tab = open_tab("/")
  tab.resize(360, 740)
  tab.click("Edit Sam")
  tab.type("Name", "W".repeat(24))
  expect not tab.overflows_horizontally(css("dialog"))
  tab.click("Save")
  expect not tab.overflows_horizontally(css("html"))
  tab.visit("/?place=forno-rosso")
  for part in ["What to order", "Full menu", "Other times"] {
    tab.click(part)
    expect not tab.overflows_horizontally(css("dialog"))
  }
}

test "random use never breaks the page" {
  set_time_limit(120s)
  open_tab("/").run_random_steps(80)
}

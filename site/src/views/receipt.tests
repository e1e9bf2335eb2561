import test_tabs { BrowserTab, css, open_tab, wait }

with test_tabs

fn sign(tab: BrowserTab) -> Text {
  wait(100ms)
  tab.texts(css(".out-of-sight")).join("")
}

test "a bill for eight says that an order is out of sight" {
  tab = open_tab("/")
  tab.resize(1280, 800)
  for number, diet in ["Vegan", "Omnivore", "Vegetarian", "Pescatarian", "Vegan"] {
    tab.click("Add a diner")
    tab.type("Name", "Guest {number}")
    tab.click(diet)
    tab.click("Save")
  }

  tab.click("Nonna Pia")
  expect tab.texts(css(".total")) == ["Total $133.50"]
  expect sign(tab).ends_with("out of sight. Scroll to see all 8.")
  total = tab.bounding_box(css(".total"))
  expect tab.bounding_box(css(".out-of-sight")).y < total.y and total.y + total.height < 800.0
}

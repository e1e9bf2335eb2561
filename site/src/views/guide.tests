import test_tabs { css, open_tab }

with test_tabs

test "the page says that recipes vary" {
  expect open_tab("/").is_visible("Recipes vary, so still tell the kitchen about any allergy.")
}

test "the form and the guide say that an allergy isn't just a dislike" {
  warning = "an allergy never belongs under Dislikes alone"
  tab = open_tab("/")
  expect tab.has_text(css(".guide"), warning)
  tab.click("Add a diner")
  expect tab.has_text(css("form"), warning)
}

import test_tabs { css, open_tab }
import ./steps { click_each, open_with_family }

with test_tabs

test "looking at the examples leaves the form blank" {
  tab = open_tab("/")
  tab.click("A wedding")
  expect tab.texts(css(".band b")) == ["Rosa Delgado", "Sam Whitlock", "Wren Whitlock"]
  expect tab.texts(css(".totals span")) == ["$53.50", "$261.50"]
  tab.click("Start your form")
  expect tab.is_visible("Start with yourself")
}

test "an example opens with its choices made" {
  tab = open_tab("/")
  tab.click("Try this example")
  expect tab.is_checked("Medical for Theo Okafor")
  expect tab.texts(css(".costs b")) == ["$382.75", "$388.00", "$365.50"]
}

test "neither an example nor starting over erases a form without asking" {
  tab = open_with_family()
  tab.visit("/")
  click_each(tab, ["Try this example", "Cancel", "Start over", "Cancel", "Continue your form"])

  expect tab.texts(css(".entry h2")) == ["Dan", "Pia", "Maya", "Theo"]
  click_each(tab, ["Start over", "Erase it"])
  tab.reload()
  expect tab.is_visible("Start with yourself")
}

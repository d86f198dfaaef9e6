import test_tabs { css, open_tab }
import ./steps { open_with_coverage }

with test_tabs

test "each benefit's tier and price follow the people who are ticked" {
  tab = open_with_coverage()
  expect tab.texts(css(".tier")) == ["Family", "Employee + children", "Not enrolled"]
  expect tab.texts(css(".price b")) == ["$334.00", "$24.50", "$0.00"]
  expect tab.texts(css(".total b")) == ["$358.50"]
  tab.click("Medical for Maya")
  expect tab.texts(css(".tier"))[0] == "Employee + spouse"
  expect tab.texts(css("[data-benefit=medical] .cost"))
    == ["$228.00", "$342.00", "$126.00", "$0.00"]
}

test "another plan keeps its people, and no plan forgets them" {
  tab = open_with_coverage()
  tab.click("Saver HDHP")
  expect tab.texts(css(".price b"))[0] == "$189.00"
  tab.click("No medical plan")
  tab.click("Saver HDHP")
  expect tab.texts(css(".price b"))[0] == "$44.00"
}

test "someone who's covered can't be dropped by deleting them" {
  tab = open_with_coverage()
  tab.click("Back")
  tab.click("Remove Pia")
  expect tab.has_text(
    css(".toast"),
    "Pia is on your current coverage, which only a life event can end. If that was a slip, untick them in step 2.",
  )
  expect tab.count(css(".entry h2")) == 4
}

test "a step that's opened too soon points to the first" {
  tab = open_tab("/coverage")
  tab.click("Start with your family")
  expect tab.is_visible("Start with yourself")
}

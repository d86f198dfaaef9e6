import test_tabs { css, open_tab, role }
import ./steps { add_child, add_event, click_each, open_with_couple, open_with_family, save_person }

with test_tabs

test "the family is listed with their ages, and is still there after a reload" {
  tab = open_with_family()
  tab.reload()
  expect tab.texts(css(".entry h2")) == ["Dan", "Pia", "Maya", "Theo"]
  expect tab.texts(css(".entry p")) == [
    "Employee · born May 14, 1979 · age 47",
    "Spouse · born Sep 2, 1986 · age 40",
    "Child · born Jun 17, 2001 · age 25",
    "Child · born Feb 17, 2027 · newborn",
  ]

  expect tab.texts(css(".badge")) == ["Ages out after Jun 30, 2027"]
  expect not tab.is_visible("Add a spouse")
}

test "a child is a newborn for a month, and is then counted in months until their 2nd birthday" {
  (born, age) = each(
    ("2027-02-02", "newborn"),
    ("2027-02-01", "1 month old"),
    ("2025-03-02", "23 months old"),
    ("2025-03-01", "age 2"),
  )
  tab = open_with_couple()
  add_child(tab, "Mia", born)
  expect tab.texts(css(".entry p"))[2].ends_with(" · {age}")
}

test "a half-filled or impossible person is refused, with the reason" {
  tab = open_tab("/family")
  tab.click("Save")
  expect tab.is_visible("Enter a date of birth.")
  save_person(tab, " ", "1979-05-14")
  expect tab.is_visible("Enter a name.")
  save_person(tab, "Dan", "2027-03-02")
  expect tab.has_text(css(".alert"), "in the future")
  save_person(tab, "Dan", "0079-05-14")
  expect tab.count(css(".entry")) == 0
}

test "a correction is kept if it's saved, and not if it's canceled" {
  tab = open_with_family()
  tab.click("Edit Maya")
  tab.type("Full name", "Nobody")
  tab.press("escape")
  tab.click("Edit Maya")
  expect tab.value("Full name") == "Maya"
  save_person(tab, "Maia", "2001-02-28")
  expect tab.count(role(:dialog)) == 0
  expect tab.texts(css(".badge")) == ["Aged out after Feb 28, 2027"]
  tab.click("Remove Pia")
  expect tab.texts(css(".entry h2")) == ["Dan", "Maia", "Theo"]
}

test "two tabs can't each add a spouse" {
  first = open_tab("/family")
  save_person(first, "Dan", "1979-05-14")
  second = open_tab("/family")
  first.click("Add a spouse")
  second.click("Add a spouse")
  save_person(first, "Pia", "1986-09-02")
  save_person(second, "Pat", "1986-09-02")
  expect second.has_text(css(".alert"), "changed in another tab")
  expect first.texts(css(".entry h2")) == ["Dan", "Pia"]
}

test "someone whom an event names can't be removed" {
  tab = open_with_family()
  add_event(tab, "Birth", tick: ["Theo"])
  click_each(tab, ["Family", "Remove Theo"])
  expect tab.has_text(
    css(".toast"),
    "Theo is part of a life event. Change or remove that event first.",
  )
  expect tab.count(css(".entry h2")) == 4
}

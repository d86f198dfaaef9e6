// Each of these begins something in one tab, and finishes it after another has changed the form.
import test_tabs { css, open_tab }
import ./screens/steps { add_event, click_each, open_with_coverage, open_with_family, save_person }

with test_tabs

test "a dialog that was left open can't undo another tab's correction to a person" {
  tab = open_with_family()
  other = open_tab("/family")
  for each_tab in [tab, other] { each_tab.click("Edit Maya") }
  save_person(other, "Maya", "2003-06-17")
  tab.type("Full name", "Maia")
  tab.click("Save")
  expect other.texts(css(".entry p"))[2] == "Child · born Jun 17, 2003 · age 23"
  expect tab.has_text(css(".alert"), "changed in another tab")
}

test "nor can it undo a correction to an event" {
  tab = open_with_family()
  add_event(tab, "Marriage", date: "2026-02-20")
  other = open_tab("/events")
  for each_tab in [tab, other] { each_tab.click("Edit Marriage to Pia") }
  other.type("Date of the wedding", "2027-02-20")
  other.click("Save event")
  click_each(tab, ["Maya", "Save event"])
  expect other.texts(css(".badge")) == ["21 days left"]
  expect tab.has_text(css(".alert"), "changed in another tab")
}

test "a question that was left open can't erase what another tab has signed since" {
  tab = open_with_coverage()
  add_event(tab, "Birth", tick: ["Theo"])
  (ask, answer) = each(("Remove Birth of Theo", "Remove"), ("Start over", "Erase it"))
  click_each(tab, ["Changes", "Medical for Theo", "Back", ask])
  other = open_tab("/review")
  other.click(css("form [type=checkbox]"))
  other.type("Type your name to sign", "Dan")
  other.click("Sign the statement")
  tab.click(answer)
  expect other.is_visible("Signed on Mar 1, 2027.")
  expect tab.has_text(css("body"), "changed in another tab")
}

import test_tabs { css, open_tab, wait }
import ./steps { add_event, open_with_family, save_person }

with test_tabs

test "events are listed by date, each with its deadline and its start" {
  tab = open_with_family()
  add_event(tab, "Birth", tick: ["Theo"])
  add_event(tab, "Move out of Alder County", date: "2027-03-09")
  add_event(tab, "Lost other coverage", date: "2027-01-29", tick: ["Pia", "Maya"])
  expect tab.texts(css("li h2"))
    == ["Pia and Maya lost other coverage", "Birth of Theo", "Move out of Alder County"]
  expect tab.texts(css(".dates")) == [
    "Jan 29, 2027 · deadline Feb 28, 2027 Deadline passed",
    "Feb 17, 2027 · deadline Apr 18, 2027 48 days left",
    "Mar 9, 2027 · deadline Apr 8, 2027 Opens Mar 9, 2027",
  ]

  expect tab.texts(css(".effect"))[1].ends_with("Changes start on Feb 17, 2027.")
}

test "a deadline passes at midnight, even if the page is left open" {
  tab = open_with_family()
  add_event(tab, "Marriage", date: "2027-01-30")
  wait(14h + 58m)
  expect tab.texts(css(".badge")) == ["Last day"]
  wait(4m)
  expect tab.texts(css(".badge")) == ["Deadline passed"]
}

test "a baby can be added from the birth itself" {
  tab = open_tab("/family")
  save_person(tab, "Dan", "1979-05-14")
  add_event(tab, "Birth")
  expect tab.is_visible("Choose the baby, or add them.")
  tab.click("Add a child")
  save_person(tab, "Ivy", "2027-02-27")
  tab.click("Save event")
  expect tab.texts(css("li h2")) == ["Birth of Ivy"]
}

test "an event that's incomplete or entered twice is refused" {
  tab = open_with_family()
  add_event(tab, "Gained other coverage")
  expect tab.is_visible("Enter the date.")
  tab.type("First day of that coverage", "2027-02-20")
  tab.click("Save event")
  expect tab.is_visible("Choose who this happened to.")
  tab.click("Cancel")
  for _ in 0..2 { add_event(tab, "Birth", tick: ["Maya", "Theo"]) }
  expect tab.is_visible("That event is already on this form.")
}

test "an event can be corrected, and removed" {
  tab = open_with_family()
  add_event(tab, "Marriage", date: "2026-02-20")
  tab.click("Edit Marriage to Pia")
  tab.type("Date of the wedding", "2027-02-20")
  tab.click("Save event")
  expect tab.texts(css(".badge")) == ["21 days left"]
  tab.click("Remove Marriage to Pia")
  expect tab.count(css(".badge")) == 0
}

import test_tabs { BrowserTab, css }
import ./steps { add_event, open_with_coverage, open_with_family }

with test_tabs

fn rows(tab: BrowserTab, table: Str) -> List<Text> {
  cells = tab.texts(css("[aria-label='{table}'] tbody tr > *"))
  cells.chunks(tab.count(css("[aria-label='{table}'] thead th")))
    .map(row => row.filter(cell => not cell.is_empty()).join(" | "))
}

test "each person's statement has a date and an event for every change" {
  tab = open_with_coverage()
  add_event(tab, "Birth", tick: ["Theo"])
  for target in ["Changes", "Medical for Theo", "Dental for Pia"] { tab.click(target) }
  add_event(tab, "Move out of Alder County", date: "2027-03-01")
  tab.click("Review")

  expect tab.texts(css(".hint"))[0].starts_with("8 changes, as of Mar 1, 2027.")
  expect rows(tab, "Statement for Pia") == [
    "Medical | Alder HMO | Open PPO | Apr 1, 2027 | Move out of Alder County",
    "Dental | Not covered | Dental Basic | Feb 17, 2027 | Birth of Theo",
    "Vision | Not covered | No change",
  ]
  expect rows(tab, "Statement for Maya") == [
    "Medical | Alder HMO | Open PPO | Apr 1, 2027 | Move out of Alder County",
    "Medical | Open PPO | Not covered | Jul 1, 2027 | Maya turns 26",
    "Dental | Dental Basic | Not covered | Jul 1, 2027 | Maya turns 26",
    "Vision | Not covered | No change",
  ]
  expect rows(tab, "Statement for Theo")[0]
    == "Medical | Not covered | Alder HMO | Feb 17, 2027 | Birth of Theo"
  expect rows(tab, "Statement for Dan")[1] == "Dental | Dental Basic | No change"
  expect rows(tab, "Events relied on") == [
    "Birth of Theo | Feb 17, 2027 | Apr 18, 2027 | Feb 17, 2027",
    "Move out of Alder County | Mar 1, 2027 | Mar 31, 2027 | Apr 1, 2027",
    "Maya turns 26 | Jun 17, 2027 | None | Jul 1, 2027",
  ]
  expect rows(tab, "What you pay") == [
    "Before | $334.00 Family | $24.50 Employee + children | Not enrolled | $358.50",
    "From Feb 17, 2027 | $334.00 Family | $37.00 Family | Not enrolled | $371.00",
    "From Apr 1, 2027 | $497.00 Family | $37.00 Family | Not enrolled | $534.00",
    "From Jul 1, 2027 | $497.00 Family | $21.00 Employee + spouse | Not enrolled | $518.00",
  ]
  expect tab.texts(css(".losses li")) == [
    "Maya loses medical and dental coverage after Jun 30, 2027. Life event: Maya turns 26",
    "Later, at 26, Theo loses medical coverage after Feb 28, 2053.",
  ]
}

test "when the employee cancels a plan, everyone on it is named" {
  tab = open_with_coverage()
  add_event(tab, "Gained other coverage", date: "2027-03-01", tick: ["Dan"])
  for target in ["Changes", "No medical plan", "Review"] { tab.click(target) }
  expect tab.texts(css(".losses b")) == ["Dan", "Pia", "Maya", "Maya"]
  expect not tab.is_visible("Nobody loses coverage in the next year")
}

test "a family with no coverage has nothing to lose or to pay" {
  tab = open_with_family()
  tab.click("Review")
  expect tab.is_visible("Nobody loses coverage in the next year")
  expect rows(tab, "What you pay")
    == ["Before | Not enrolled | Not enrolled | Not enrolled | $0.00"]
}

test "a loss counts as in the next year up to the end of this month a year on" {
  tab = open_with_coverage()
  for (born, list) in [("2002-03-31", ".soon li"), ("2002-04-01", ".later li")] {
    for target in ["Family", "Edit Maya"] { tab.click(target) }
    steps.save_person(tab, "Maya", born)
    tab.click("Review")
    expect tab.count(css(list)) == 1 and tab.count(css(".losses li")) == 1
  }
}

test "a plan that another event replaces on its first day is marked, and never charged for" {
  tab = open_with_coverage()
  tab.click("Medical for Pia")
  add_event(tab, "Marriage", date: "2027-02-13")
  for target in ["Changes", "Medical for Pia"] { tab.click(target) }
  add_event(tab, "Move out of Alder County", date: "2027-02-20")
  tab.click("Review")
  expect rows(tab, "Statement for Pia")[..2] == [
    "Medical | Not covered | Alder HMO (replaced that day) | Mar 1, 2027 | Marriage to Pia",
    "Medical | Alder HMO | Open PPO | Mar 1, 2027 | Move out of Alder County",
  ]
  expect rows(tab, "What you pay")[1].starts_with("From Mar 1, 2027 | $497.00 Family")
}

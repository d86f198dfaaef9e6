// Follows the steps under "Add a baby" in README.md.
import test_tabs { css, open_tab }
import ./rules/invented { days_from }
import ./rules/samples { day }
import ./screens/expected_review { date }
import ./screens/steps { click_each, open_days_later, rows, save_person, sign }

with test_tabs

// These are a month's first day, the days around payroll's five-day limit, a payday, a month's last
// day, a year's last day and a leap day.
test "adding a baby gives the README's figures on any day" {
  set_time_limit(120s)
  days_waited = each(0, 9, 10, 14, 26, 30, 305, 365)
  today = days_from(day("2027-03-01"), days_waited)
  tab = open_days_later(open_tab("/"), days_waited)
  tab.visit("/")
  tab.click("Start your form")
  save_person(tab, "Dan", "1979-05-14")
  tab.click("Add a child")
  save_person(tab, "Mia", "{today}")
  click_each(tab, ["Next: Coverage", "Open PPO"])
  expect tab.texts(css(".total b")) == ["$148.00"]

  click_each(tab, ["Next: Life events", "Birth", "Mia", "Save event"])
  click_each(tab, ["Next: Changes", "Medical for Mia"])
  expect tab.texts(css(".costs :is(small, b)"))
    == ["Before", "$148.00", "From {date(today)}", "$281.00"]

  tab.click("Next: Review")
  expect rows(tab, "Statement for Mia")[0]
    == "Medical | Not covered | Open PPO | {date(today)} | Birth of Mia"
  this_month = if today.day <= 15 { 2 } else { 1 }
  next_month = rows(tab, "Your paychecks")[this_month..this_month + 2].list()
  expect next_month.all(row => row.split_text(" | ").list()[1] == "$140.50")

  ticks = tab.texts(css("form > label"))
  expect ticks.all(tick => tick.contains("back premium"))
  click_each(tab, ticks)
  sign(tab, "Dan")
  expect tab.is_visible("Signed on {date(today)}.")
}

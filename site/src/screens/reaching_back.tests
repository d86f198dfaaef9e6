// A next form whose event would change days from before an earlier form's changes.
import test_tabs { BrowserTab }
import ./steps {
  add_child, add_event, balance, click_each, hold, next_after, open_next_after_mia,
  open_with_couple, paychecks, refusal_to_sign, open_days_later, start_next, tick_all_and_sign,
  warnings,
}

with test_tabs

fn expect_refused(tab: BrowserTab, event: Str, day: Str, deadline: Str) {
  reason = "“{event}” would change your coverage from before {day}, 2027, when an earlier form last changed it, so this form can't be signed with that change. Call the benefits office by {deadline}, 2027."
  expect warnings(tab, stage: "Changes") == [reason] and warnings(tab) == [reason]
  expect refusal_to_sign(tab) == [reason]
}

fn add_to_medical(tab: BrowserTab, child: Str, born: Str, adopted: Str? = none) {
  tab.click("Family")
  add_child(tab, child, born)
  add_event(tab, if adopted is none { "Birth" } else { "Adoption" }, date: adopted, tick: [child])
  click_each(tab, ["Changes", "Medical for {child}"])
}

test "an adoption from before the last form's baby is sent to the benefits office" {
  set_time_limit(120s)
  tab = open_next_after_mia()
  add_to_medical(tab, "Leo", "2020-06-01", adopted: "2027-01-10")
  expect_refused(tab, "Adoption of Leo", "Feb 1", "Mar 11")
}

test "one that starts on the same day can be signed, and February is paid for once" {
  set_time_limit(120s)
  tab = open_next_after_mia()
  add_to_medical(tab, "Leo", "2020-06-01", adopted: "2027-02-01")
  expect warnings(tab) == [] and refusal_to_sign(tab) == []
  expect tab.is_visible("Signed on Mar 5, 2027.")
  expect balance(tab) == "This form has no balance to pay or refund."
  expect paychecks(tab)[..2] == [
    "Mar 15, 2027 | $248.50 | +$100.00 From an earlier form | $348.50",
    "Mar 31, 2027 | $248.50 | +$55.00 From an earlier form | $303.50",
  ]
}

test "a cancellation can't take a former spouse's last month" {
  tab = open_with_couple()
  hold(tab, "Open PPO", ["Pia"])
  add_event(tab, "Divorce", date: "2027-02-05")
  tick_all_and_sign(tab)
  start_next(tab)
  add_event(tab, "Gained other coverage", date: "2027-01-31", tick: ["Dan"])

  // The event is no trouble until something is chosen under it.
  expect warnings(tab, stage: "Changes") == []
  tab.click("No medical plan")
  expect_refused(tab, "Dan gained other coverage", "Mar 1", "Mar 2")
}

test "a 26th birthday counts as an earlier form's change" {
  tab = open_with_couple()
  add_child(tab, "Maya", "2001-02-10")
  hold(tab, "Open PPO", ["Pia", "Maya"])
  tick_all_and_sign(tab)
  start_next(tab)
  add_to_medical(tab, "Mia", "2027-01-01")
  expect_refused(tab, "Birth of Mia", "Mar 1", "Mar 2")
}

test "so does a change that the next form had to wait for" {
  set_time_limit(120s)
  first = open_days_later(open_with_couple(), 2)
  hold(first, "Alder HMO", ["Pia"])
  add_event(first, "Move out of Alder County", date: "2027-03-02")
  tick_all_and_sign(first)
  tab = next_after(first, 29)
  add_to_medical(tab, "Mia", "2027-03-10")
  expect_refused(tab, "Birth of Mia", "Apr 1", "May 9")
}

test "the day outlasts a form in between, whose own change is still to come" {
  set_time_limit(120s)
  tab = open_with_couple()
  add_child(tab, "Maya", "2001-06-10")
  hold(tab, "Open PPO", ["Pia", "Maya"])
  add_event(tab, "Divorce", date: "2027-02-05")
  for _ in 0..2 {
    tick_all_and_sign(tab)
    start_next(tab)
  }

  add_to_medical(tab, "Mia", "2027-02-20")
  expect_refused(tab, "Birth of Mia", "Mar 1", "Apr 21")
}

test "of two events that reach back, the one whose deadline comes first is named" {
  set_time_limit(120s)
  tab = open_with_couple()
  hold(tab, "Alder HMO", ["Pia"])
  add_event(tab, "Divorce", date: "2027-02-05")
  tick_all_and_sign(tab)
  start_next(tab)
  add_to_medical(tab, "Mia", "2027-01-20")
  add_event(tab, "Move out of Alder County", date: "2027-01-31")
  expect_refused(tab, "Move out of Alder County", "Mar 1", "Mar 2")
}

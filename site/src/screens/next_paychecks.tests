// What a signed form leaves on the paychecks of the forms that follow it. Most of these begin
// with Dan signing for $315 on March 1, and starting his next form on March 20.
import test_tabs { BrowserTab, css }
import ./steps {
  add_child, add_event, balance, click_each, hold, next_after, open_signed_for_mia,
  open_with_couple, paychecks, open_days_later, start_next, tick_all_and_sign,
}

with test_tabs

test "a back premium goes on being taken, even if every plan is canceled" {
  tab = next_after(open_signed_for_mia(), 19)
  expect balance(tab) == "This form has no balance to pay or refund."
  expect paychecks(tab) == [
    "Mar 31, 2027 | $248.50 | +$100.00 From an earlier form | $348.50",
    "Apr 15, 2027 | $248.50 | +$100.00 From an earlier form | $348.50",
    "Apr 30, 2027 | $248.50 | +$15.00 From an earlier form | $263.50",
    "May 15, 2027 | $248.50 | None | $248.50",
    "May 31, 2027 | $248.50 | None | $248.50",
  ]

  add_event(tab, "Gained other coverage", date: "2027-03-18", tick: ["Dan", "Pia"])
  click_each(tab, ["Changes", "No medical plan"])
  canceled: List<Text> = [
    "Mar 31, 2027 | $248.50 | +$100.00 From an earlier form | $348.50",
    "Apr 15, 2027 | $0.00 | +$100.00 From an earlier form | $100.00",
    "Apr 30, 2027 | $0.00 | +$15.00 From an earlier form | $15.00",
    "May 15, 2027 | $0.00 | None | $0.00",
    "May 31, 2027 | $0.00 | None | $0.00",
  ]
  expect paychecks(tab) == canceled
  expect tab.texts(css("form > label")).map(tick => tick.contains("loses")) == [true, true, true]
  tick_all_and_sign(tab)
  expect tab.is_visible("Signed on Mar 20, 2027.")

  expect paychecks(next_after(tab, 12)) == canceled[1..]
}

test "what's carried is outside the new form's balance, tick and limit, and passes on with them" {
  tab = next_after(open_signed_for_mia(), 19)

  // The vision plan costs $5.25 a month from February 1, and three paydays have missed it.
  add_child(tab, "Wren", "2015-04-02")
  add_event(tab, "Adoption", date: "2027-02-01", tick: ["Wren"])
  click_each(tab, ["Changes", "ClearSight"])
  expect paychecks(tab)[..2] == [
    "Mar 31, 2027 | $251.12 | +$7.88 Back premium +$100.00 From an earlier form | $359.00",
    "Apr 15, 2027 | $251.13 | +$100.00 From an earlier form | $351.13",
  ]
  expect tab.texts(css("form > label")) == ["I understand that I owe a back premium of $7.88."]

  tick_all_and_sign(tab)
  start_next(tab)
  expect paychecks(tab)[0] == "Mar 31, 2027 | $251.12 | +$107.88 From an earlier form | $359.00"
}

test "a payday that was too soon, and a month that was prorated, keep their totals" {
  tab = open_days_later(open_with_couple(), 11)
  tab.click("Family")
  add_child(tab, "Mia", "2027-03-11")
  hold(tab, "Open PPO", ["Pia"])
  add_event(tab, "Birth", tick: ["Mia"])
  click_each(tab, ["Changes", "Medical for Mia"])
  tick_all_and_sign(tab)
  april: List<Text> = [
    "Apr 15, 2027 | $248.50 | None | $248.50",
    "Apr 30, 2027 | $248.50 | None | $248.50",
  ]
  expect balance(tab) == "You owe a back premium of $52.50."
  expect paychecks(tab)[2..] == april
    and paychecks(tab)[..2] == [
      "Mar 15, 2027 Too soon for this form | $171.00 | None | $171.00",
      "Mar 31, 2027 | $223.50 | +$52.50 Back premium | $276.00",
    ]

  start_next(tab)
  expect paychecks(tab)[2..] == april
    and paychecks(tab)[..2] == [
      "Mar 15, 2027 Too soon for this form | $248.50 | −$77.50 From an earlier form | $171.00",
      "Mar 31, 2027 | $248.50 | +$27.50 From an earlier form | $276.00",
    ]
}

test "an edit in step 2 leaves what's carried, and erasing the form erases it" {
  tab = next_after(open_signed_for_mia(), 19)
  click_each(tab, ["Coverage", "My address on file is in Alder County"])
  expect paychecks(tab)[0] == "Mar 31, 2027 | $248.50 | +$100.00 From an earlier form | $348.50"
  click_each(tab, ["Start over", "Erase it"])
  steps.save_person(tab, "Dan", "1979-05-14")
  expect paychecks(tab)
    == ["Mar 31", "Apr 15", "Apr 30"].map(day => "{day}, 2027 | $0.00 | None | $0.00")
}

test "each new form begins with $100 a paycheck chosen" {
  tab = open_signed_for_mia(way: "All at once")
  if each(true, false) {
    start_next(tab)
    expect paychecks(tab)[0] == "Mar 15, 2027 | $248.50 | +$315.00 From an earlier form | $563.50"
    tab.click("Family")
  } else {
    click_each(tab, ["Start over", "Erase it"])
    steps.save_person(tab, "Dan", "1979-05-14")
  }

  add_child(tab, "Wren", "2015-04-02")
  add_event(tab, "Adoption", date: "2027-02-01", tick: ["Wren"])
  click_each(tab, ["Changes", "ClearSight"])
  expect tab.is_checked("$100.00 a paycheck")
}

test "a refund is still given once the next form is started" {
  tab = open_with_couple()
  hold(tab, "Open PPO", ["Pia"])
  add_event(tab, "Divorce", date: "2027-01-05")
  tick_all_and_sign(tab)
  expect balance(tab) == "You're due a refund of $194.00."
  start_next(tab)
  expect balance(tab) == "This form has no balance to pay or refund."
  expect paychecks(tab)[..2] == [
    "Mar 15, 2027 | $74.00 | −$194.00 From an earlier form | $120.00 back",
    "Mar 31, 2027 | $74.00 | None | $74.00",
  ]
}

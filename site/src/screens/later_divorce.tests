// A divorce on a next form, whose children came into the family on an earlier one.
import test_tabs { BrowserTab, css }
import ./steps {
  add_child, add_event, click_each, hold, next_after, open_married, open_next_after_mia,
  open_with_couple, refusal_to_sign, open_days_later, start_next, tick_all_and_sign, warnings,
}

with test_tabs

fn open_signed_for_wedding() -> BrowserTab {
  tab = open_married()
  tick_all_and_sign(tab)
  tab
}

fn toggle_in_divorce(tab: BrowserTab, child: Str) {
  click_each(tab, ["Life events", "Edit Divorce from Pia", child, "Save event"])
}

fn first_change(tab: BrowserTab) -> List<Text> {
  tab.click("Changes")
  tab.texts(css(".costs li:nth-child(2) :is(small, b)"))
}

test "a divorce has to take a stepchild, however many forms later" {
  set_time_limit(120s)
  (has_moved, price) = each((false, "$148.00"), (true, "$44.00"))

  // These are May 5 and September 7.
  married = open_days_later(open_signed_for_wedding(), 65)
  if has_moved {
    start_next(married)
    add_event(married, "Move out of Alder County", date: "2027-05-03")
    click_each(married, ["Changes", "Saver HDHP"])
    tick_all_and_sign(married)
  }

  tab = next_after(married, 125)
  add_event(tab, "Divorce", date: "2027-09-05")
  expect refusal_to_sign(tab) is [reason] and reason.starts_with("Wren is your stepchild")

  toggle_in_divorce(tab, "Wren")
  expect first_change(tab) == ["From Oct 1, 2027", price]
  expect refusal_to_sign(tab) == [] and tab.is_visible("Signed on Sep 7, 2027.")
  expect tab.texts(css(".soon li")) == ["Pia", "Wren"].map(name => {
    "{name} loses medical coverage after Sep 30, 2027. Life event: Divorce from Pia"
  })
}

test "it can't take a baby who was born on an earlier form" {
  set_time_limit(120s)
  tab = open_next_after_mia()
  add_event(tab, "Divorce", date: "2027-03-03", tick: ["Mia"])
  expect refusal_to_sign(tab) is [reason] and reason.starts_with("Mia is your own child")

  toggle_in_divorce(tab, "Mia")
  expect first_change(tab) == ["From Apr 1, 2027", "$281.00"]
  expect refusal_to_sign(tab) == [] and tab.is_visible("Signed on Mar 5, 2027.")
}

test "a stepchild whom he adopts is his own, on the divorce's form or on one before it" {
  set_time_limit(120s)
  tab = next_after(open_signed_for_wedding(), 4)
  add_event(tab, "Adoption", date: "2027-03-02", tick: ["Wren"])
  if each(false, true) {
    click_each(tab, ["Changes", "ClearSight"])
    tick_all_and_sign(tab)
    start_next(tab)
  }

  add_event(tab, "Divorce", date: "2027-03-04")
  expect warnings(tab) == []
  toggle_in_divorce(tab, "Wren")
  expect refusal_to_sign(tab) is [reason] and reason.starts_with("Wren is your own child")
}

test "a late divorce that stays asks for a stepchild just as it did, unless she was adopted since" {
  set_time_limit(120s)
  is_adopted = each(false, true)
  tab = open_with_couple()
  add_child(tab, "Wren", "2015-04-02")
  hold(tab, "Alder HMO", ["Pia", "Wren"])
  add_event(tab, "Marriage", date: "2020-02-20", tick: ["Wren"])
  add_event(tab, "Divorce", date: "2026-12-15", tick: ["Wren"])
  if is_adopted {
    add_event(tab, "Adoption", date: "2027-01-10", tick: ["Wren"])
  }

  add_event(tab, "Move out of Alder County", date: "2027-02-20")
  tick_all_and_sign(tab)
  start_next(tab)
  if not is_adopted { toggle_in_divorce(tab, "Wren") }
  expect warnings(tab).any(text => text.starts_with("Wren is your stepchild")) != is_adopted
}

// Step 2 of a next form, which has the coverage that was signed for, and the advice that leads
// there.
import test_tabs { BrowserTab, css, open_tab }
import ./steps {
  add_child, add_event, balance, click_each, hold, open_married, open_next_after_mia,
  open_with_couple, paychecks, refusal_to_sign, save_person, start_next, tick_all_and_sign,
  warnings,
}

with test_tabs

const start_over = "start over, which forgets what earlier forms still take from your paychecks."

fn can_change_any_tile(tab: BrowserTab) -> Bool {
  tab.click("Coverage")
  tab.count(css(".tile input:enabled")) > 0
}

test "a next form's plans and ticks can't be changed, though its address can" {
  set_time_limit(120s)
  tab = open_next_after_mia()
  if each(false, true) { tab.reload() }
  expect not can_change_any_tile(tab)
  expect tab.texts(css("[data-benefit=medical] .tile:has(:checked) :is(b, .cost), .total b"))
    == ["Open PPO", "$497.00", "Dan", "Pia", "Mia", "$497.00"]
  expect tab.has_text(css(".hint"), "If your cards differ, {start_over}")
  tab.click("My address on file is in Alder County")
  tab.reload()
  expect not tab.is_checked("My address on file is in Alder County")
}

test "after starting over, step 2 can be filled in again" {
  tab = open_next_after_mia()
  click_each(tab, ["Start over", "Erase it"])
  save_person(tab, "Dan", "1979-05-14")
  hold(tab, "Saver HDHP", [])
  expect tab.texts(css(".total b")) == ["$44.00"] and tab.has_text(css(".hint"), "Copy this")
}

test "a birth that's entered again brings no warning, and February is paid for once" {
  set_time_limit(120s)
  tab = open_next_after_mia()
  add_event(tab, "Birth", tick: ["Mia"])
  click_each(tab, ["Changes", "ClearSight"])
  expect warnings(tab, stage: "Changes") == [] and warnings(tab) == []
  expect refusal_to_sign(tab) == [] and balance(tab) == "You owe a back premium of $5.25."
  expect paychecks(tab)[..2] == [
    "Mar 15, 2027 | $251.13 | +$5.25 Back premium +$100.00 From an earlier form | $356.38",
    "Mar 31, 2027 | $251.12 | +$55.00 From an earlier form | $306.12",
  ]
}

test "nor does a wedding that's entered again, even two forms later" {
  set_time_limit(120s)
  tab = open_married()
  for plan in ["Dental Basic", "ClearSight"] {
    tick_all_and_sign(tab)
    start_next(tab)
    add_event(tab, "Marriage", date: "2027-02-10", tick: ["Wren"])
    click_each(tab, ["Changes", plan])
    expect warnings(tab) == []
  }
}

// Pia and Theo are ticked on the first form, whose one change starts on March 1.
fn open_next_with_ticks() -> BrowserTab {
  tab = open_with_couple()
  add_child(tab, "Theo", "2027-02-17")
  hold(tab, "Alder HMO", ["Pia", "Theo"])
  add_event(tab, "Birth", tick: ["Theo"])
  add_event(tab, "Move out of Alder County", date: "2027-02-20")
  tick_all_and_sign(tab)
  start_next(tab)
  tab
}

test "for someone who was only ticked, advice to untick them becomes advice to start over" {
  set_time_limit(120s)
  tab = open_next_with_ticks()
  add_event(tab, "Birth", tick: ["Theo"])
  expect warnings(tab) == [
    "Theo joined your family on Feb 17, 2027, but is marked as covered already. If they aren't on your cards yet, {start_over}",
  ]

  click_each(tab, ["Family", "Remove Pia"])
  expect tab.has_text(
    css(".toast"),
    "Pia is on your current coverage, which only a life event can end. If that was a slip, {start_over}",
  )

  add_event(tab, "Marriage", date: "2027-04-20")
  engaged = "Pia is marked as covered already, but your wedding is still to come. Before you sign, {start_over}"
  expect warnings(tab)[0] == engaged
}

test "so it does when a change starts before a birth or a wedding" {
  set_time_limit(120s)
  tab = open_with_couple()
  add_child(tab, "Maya", "2001-06-10")
  add_child(tab, "Theo", "2027-02-17")
  (ticked, fault) = each(("Theo", "wasn't born"), ("Pia", "you weren't married"))
  hold(tab, "Alder HMO", ["Maya", ticked])
  tick_all_and_sign(tab)
  start_next(tab)
  add_event(tab, "Marriage", date: "2027-02-20")
  add_event(tab, "Move out of Alder County", date: "2027-01-31")
  expect refusal_to_sign(tab) == [
    "{ticked} is marked as covered already, but {fault} when these changes start, so the prices would be wrong. Before you sign, {start_over}",
  ]
}

test "a next form that was saved before step 2 was shut keeps its figures, and is shut too" {
  tab = open_tab("/review")
  saved = `{"form":{"household":{"family":{"people":[{"id":1,"name":"Dan","relation":"employee","born":"1979-05-14"},{"id":2,"name":"Mia","relation":"child","born":"2027-02-01"}]},"current":{"medical":{"plan":"open_ppo","dependents":[2]},"dental":{"dependents":[]},"vision":{"dependents":[]}},"events":[],"lives_in_area":true,"welcomed":[2]},"wishes":{"entries":[]},"repayment":"installments","carried":[{"payday":"2027-03-15","amount":"100.00"},{"payday":"2027-03-31","amount":"33.00"}],"next_id":4}}`
  tab.store(:local, "benefits-change-form", saved)
  expect paychecks(tab)[..2] == [
    "Mar 15, 2027 | $140.50 | +$100.00 From an earlier form | $240.50",
    "Mar 31, 2027 | $140.50 | +$33.00 From an earlier form | $173.50",
  ]
  expect not can_change_any_tile(tab)
  add_event(tab, "Birth", tick: ["Mia"])
  expect warnings(tab) == []
}

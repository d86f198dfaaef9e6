// Starting the next form from one that's signed, and what each screen then shows.
import json
import test_tabs { BrowserTab, css, open_tab, wait }
import ../rules/filing { Filing }
import ../rules/form { Form }
import ../rules/plans { Plan }
import ../rules/samples { dan, day, full_consent, pia }
import ./steps {
  add_child, add_event, balance, click_each, hold, open_with_couple, paychecks, refusal_to_sign,
  save_person, start_next, tick_all_and_sign, warnings,
}

with test_tabs

// Step 2's medical plan, those who are ticked for it, and the total.
fn on_file(tab: BrowserTab) -> List<Text> {
  tab.click("Coverage")
  tab.texts(css("[data-benefit=medical] .tile:has(:checked) b, .total b"))
}

// The people in step 1, or the events in step 3.
fn entries(tab: BrowserTab, stage: Str) -> List<Text> {
  tab.click(stage)
  tab.texts(css("li h2"))
}

// Mia is born on December 1, and Dan adds her and signs on December 10.
fn open_signed_in_december() -> BrowserTab {
  var filled = Form(), filed = Filing()
  for adult in [dan, pia] {
    _ = filled.save_person(none, adult.name, adult.relation, adult.born)
  }

  mia = filled.save_person(none, "Mia", :child, day("2026-12-01"))
  filled.set_current_plan(:medical, Plan.open_ppo)
  filled.set_currently_covered(:medical, pia.id, true)
  birth = filled.save_event(none, :birth, day("2026-12-01"), [mia])
  filled.change_wish(birth, :medical, wish => wish.added = [mia])
  filed.update(filled)
  filed.sign(full_consent(filed, day("2026-12-10")), day("2026-12-10"))

  tab = open_tab("/review")
  tab.store(:local, "benefits-change-form", json.encode(filed))
  tab
}

test "a baby whom one form added is among the losses when the next one cancels the plan" {
  tab = open_signed_in_december()
  start_next(tab)
  expect on_file(tab) == ["Open PPO", "Dan", "Pia", "Mia", "$497.00"]
  expect entries(tab, "Life events") == []

  add_event(tab, "Gained other coverage", date: "2027-02-20", tick: ["Dan", "Pia"])
  click_each(tab, ["Changes", "No medical plan"])
  expect tab.texts(css(".costs b")) == ["$497.00", "$0.00"]
  tab.click("Review")
  expect tab.texts(css(".soon li")) == ["Dan", "Pia", "Mia"].map(name => {
    "{name} loses medical coverage after Feb 28, 2027. Life event: Dan and Pia gained other coverage"
  })

  expect tab.is_visible("Sign the statement")
}

test "the employee is told to print first, and declining changes nothing" {
  tab = open_signed_in_december()
  before = tab.stored(:local, "benefits-change-form")
  tab.click("Start my next form")
  expect tab.has_text(css("dialog"), "Have you handed this form in?")
  expect tab.has_text(css("dialog"), "Print it first, since its statement will be gone")
  tab.click("Cancel")
  expect tab.is_visible("Signed on Dec 10, 2026.")
  expect tab.stored(:local, "benefits-change-form") == before
}

test "the next form waits for the last signed change to start, and names that day" {
  first = open_with_couple()
  hold(first, "Alder HMO", [])
  add_event(first, "Marriage", date: "2027-03-01")
  click_each(first, ["Changes", "Medical for Pia"])
  tick_all_and_sign(first)
  first.close()

  // These are March 1 and March 31. The button is on the locked steps too.
  for (address, days_after) in [("/review", 30), ("/coverage", 1)] {
    early = open_tab(address)
    early.click("Start my next form")
    expect early.has_text(css("body"), "You can start your next form on Apr 1, 2027.")
    expect not early.is_visible("Yes, I handed it in") and early.is_visible("Reopen the form")
    early.close()
    wait(24h * days_after)
  }

  tab = open_tab("/coverage")
  start_next(tab)
  expect on_file(tab) == ["Alder HMO", "Dan", "Pia", "$228.00"]
  expect warnings(tab) == []
}

test "a former spouse and past events go, the address moves, and what's to come stays" {
  tab = open_with_couple()
  add_child(tab, "Maya", "2001-06-10")
  hold(tab, "Alder HMO", ["Pia", "Maya"])
  add_event(tab, "Divorce", date: "2027-02-05")
  add_event(tab, "Move out of Alder County", date: "2027-02-10")
  add_event(tab, "Gained other coverage", date: "2027-03-15", tick: ["Dan"])
  tick_all_and_sign(tab)
  start_next(tab)

  expect entries(tab, "Family") == ["Dan", "Maya"]
  expect on_file(tab) == ["Open PPO", "Dan", "Maya", "$281.00"]
  expect not tab.is_checked("My address on file is in Alder County")
  expect entries(tab, "Life events") == ["Dan gained other coverage"]
  tab.click("Changes")
  expect tab.texts(css(".costs small")) == ["Before", "From Jul 1, 2027"]
  expect tab.texts(css(".costs b")) == ["$281.00", "$148.00"]
  tab.click("Review")
  expect tab.texts(css(".losses li"))
    == ["Maya loses medical coverage after Jun 30, 2027. Life event: Maya turns 26"]
}

const pia_overstays = "Pia hasn't been eligible since the divorce, but it's too late for this form to remove them. Call the benefits office."

test "a late divorce stays, with its warning, while the former spouse is covered" {
  tab = open_with_couple()
  hold(tab, "Alder HMO", ["Pia"])
  add_event(tab, "Divorce", date: "2026-12-15")
  add_event(tab, "Move out of Alder County", date: "2027-02-20")
  tick_all_and_sign(tab)
  start_next(tab)
  expect on_file(tab) == ["Open PPO", "Dan", "Pia", "$342.00"]
  expect entries(tab, "Life events") == ["Divorce from Pia"]
  expect warnings(tab).has(pia_overstays)
}

test "a stepchild who was adopted after a late divorce stays eligible, and doesn't keep it there" {
  is_pia_covered = each(true, false)
  tab = open_with_couple()
  add_child(tab, "Wren", "2015-04-02")
  hold(tab, "Alder HMO", ["Wren"])
  if is_pia_covered { tab.click("Medical for Pia") }
  add_event(tab, "Divorce", date: "2026-12-15", tick: ["Wren"])
  add_event(tab, "Adoption", date: "2027-01-10", tick: ["Wren"])
  add_event(tab, "Move out of Alder County", date: "2027-02-20")
  tick_all_and_sign(tab)
  start_next(tab)
  expect on_file(tab).has("Wren") and entries(tab, "Family").has("Pia") == is_pia_covered
  expect warnings(tab).has(pia_overstays) == is_pia_covered
  expect not warnings(tab).any(text => text.contains("Wren"))
}

test "a stepchild whom a divorce names keeps the month in which they turn 26" {
  tab = open_with_couple()
  add_child(tab, "Wren", "2001-03-01")
  hold(tab, "Alder HMO", ["Wren"])
  add_event(tab, "Divorce", date: "2027-03-01", tick: ["Wren"])
  tick_all_and_sign(tab)
  start_next(tab)
  expect on_file(tab) == ["Alder HMO", "Dan", "Wren", "$187.00"]
  tab.click("Review")
  expect tab.texts(css(".losses li"))
    == ["Wren loses medical coverage after Mar 31, 2027. Life event: Wren turns 26"]
}

test "a stepchild whose adoption is planned is still family once the marriage has gone" {
  tab = open_with_couple()
  add_child(tab, "Wren", "2015-04-02")
  hold(tab, "Alder HMO", [])
  add_event(tab, "Marriage", date: "2027-02-20", tick: ["Wren"])
  click_each(tab, ["Changes", "Medical for Pia"])
  add_event(tab, "Adoption", date: "2027-06-01", tick: ["Wren"])
  tick_all_and_sign(tab)
  start_next(tab)
  add_event(tab, "Lost other coverage", date: "2027-03-01", tick: ["Wren"])
  tab.click("Changes")
  expect tab.is_enabled("Medical for Wren")
}

test "but one who left with a divorce isn't family again until the adoption" {
  tab = open_with_couple()
  add_child(tab, "Wren", "2015-04-02")
  hold(tab, "Alder HMO", ["Pia", "Wren"])
  add_event(tab, "Marriage", date: "2020-02-20", tick: ["Wren"])
  add_event(tab, "Divorce", date: "2027-02-05", tick: ["Wren"])
  add_event(tab, "Adoption", date: "2027-06-01", tick: ["Wren"])
  tick_all_and_sign(tab)
  start_next(tab)
  add_event(tab, "Lost other coverage", date: "2027-03-01", tick: ["Wren"])
  expect warnings(tab).any(text => text.contains("Wren isn't yet part of your family."))
}

test "a later event forgets a former spouse, and goes if it named nobody else" {
  tab = open_with_couple()
  hold(tab, "Alder HMO", ["Pia"])
  add_event(tab, "Divorce", date: "2027-02-05")
  add_event(tab, "Gained other coverage", date: "2027-03-10", tick: ["Pia"])
  add_event(tab, "Lost other coverage", date: "2027-03-15", tick: ["Dan", "Pia"])
  tick_all_and_sign(tab)
  start_next(tab)
  add_event(tab, "Other move", date: "2027-03-01")
  expect entries(tab, "Life events") == ["Other move", "Dan lost other coverage"]
}

test "a yes does nothing if another tab has reopened the form meanwhile" {
  tab = open_signed_in_december()
  tab.click("Start my next form")
  other = open_tab("/review")
  click_each(other, ["Reopen the form", "Reopen"])
  tab.click("Yes, I handed it in")
  expect tab.has_text(css("body"), "changed in another tab")
  expect entries(other, "Life events") == ["Birth of Mia"]
}

const report_theo = "To cover Theo from birth, enter the birth as a life event."

test "the next form asks for a reported birth again only if the baby has no medical plan" {
  is_added = each(true, false)
  tab = open_with_couple()
  add_child(tab, "Theo", "2027-02-17")
  hold(tab, "Alder HMO", [])
  add_event(tab, "Birth", tick: ["Theo"])
  click_each(tab, ["Changes", "Open PPO"])
  if is_added { tab.click("Medical for Theo") }
  tick_all_and_sign(tab)
  start_next(tab)
  expect warnings(tab) == if is_added { [] } else { [report_theo] }
}

test "a baby who was only ticked in step 2 is still pointed out on the next form" {
  tab = open_with_couple()
  add_child(tab, "Theo", "2027-02-17")
  hold(tab, "Alder HMO", ["Theo"])
  add_event(tab, "Move out of Alder County", date: "2027-02-20")
  tick_all_and_sign(tab)
  start_next(tab)
  expect warnings(tab) == [report_theo]
}

test "after a divorce, the next form can add a new spouse" {
  tab = open_with_couple()
  hold(tab, "Open PPO", ["Pia"])
  add_event(tab, "Divorce", date: "2027-02-05")
  tick_all_and_sign(tab)
  start_next(tab)
  expect entries(tab, "Family") == ["Dan"]

  tab.click("Add a spouse")
  save_person(tab, "Ana", "1984-11-23")
  add_event(tab, "Marriage", date: "2027-02-20")
  click_each(tab, ["Changes", "Medical for Ana"])
  expect tab.texts(css(".costs :is(small, b)"))
    == ["Before", "$148.00", "From Mar 1, 2027", "$342.00"]
  expect warnings(tab) == [] and refusal_to_sign(tab) == []
  expect tab.is_visible("Signed on Mar 1, 2027.")
  expect balance(tab) == "This form has no balance to pay or refund."
  expect paychecks(tab)[0] == "Mar 15, 2027 | $171.00 | None | $171.00"
}

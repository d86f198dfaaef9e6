// Starting the next form from one that's signed, and what each screen then shows.
import json
import test_tabs { BrowserTab, css, open_tab }
import ../rules/filing { Consent, Filing }
import ../rules/form { Form }
import ../rules/plans { Plan }
import ../rules/samples { dan, day, pia }
import ../rules/statement { Statement }
import ./steps { add_event }

with test_tabs

fn start_next(tab: BrowserTab) {
  for target in ["Start my next form", "Yes, I handed it in"] { tab.click(target) }
}

// Step 2's medical plan, those who are ticked for it, and the total.
fn on_file(tab: BrowserTab) -> List<Text> {
  tab.click("Coverage")
  tab.texts(css("[data-benefit=medical] .tile:has(:checked) b, .total b"))
}

// Mia is born on December 1, and Dan adds her and signs on December 10.
fn open_signed_for_mia() -> BrowserTab {
  var filled = Form(), filed = Filing()
  for adult in [dan, pia] {
    _ = filled.save_person(none, adult.name, adult.relation, adult.born)
  }

  mia = filled.save_person(none, "Mia", :child, day("2026-12-01"))
  filled.set_current_plan(:medical, Plan.open_ppo)
  filled.set_currently_covered(:medical, pia.id, true)
  birth = filled.save_event(none, :birth, day("2026-12-01"), [mia])
  filled.change_wish(birth, :medical, wish => wish.added = [mia])
  filed.update(filled)
  shown = Statement(filed.history(day("2026-12-10")))
  filed.sign(Consent { shown, acknowledged: [], typed_name: "Dan" }, day("2026-12-10"))

  tab = open_tab("/review")
  tab.store(:local, "benefits-change-form", json.encode(filed))
  tab
}

test "a baby whom one form added is among the losses when the next one cancels the plan" {
  tab = open_signed_for_mia()
  start_next(tab)
  expect on_file(tab) == ["Open PPO", "Dan", "Pia", "Mia", "$497.00"]
  tab.click("Life events")
  expect tab.texts(css("li h2")) == []

  add_event(tab, "Gained other coverage", date: "2027-02-20", tick: ["Dan", "Pia"])
  for target in ["Changes", "No medical plan"] { tab.click(target) }
  expect tab.texts(css(".costs b")) == ["$497.00", "$0.00"]
  tab.click("Review")
  expect tab.texts(css(".soon li")) == ["Dan", "Pia", "Mia"].map(name => {
    "{name} loses medical coverage after Feb 28, 2027. Life event: Dan and Pia gained other coverage"
  })

  expect tab.is_visible("Sign the statement")
}

test "the employee is told to print first, and declining changes nothing" {
  tab = open_signed_for_mia()
  before = tab.stored(:local, "benefits-change-form")
  tab.click("Start my next form")
  expect tab.has_text(css("dialog"), "Have you handed this form in?")
  expect tab.has_text(css("dialog"), "Print it first, since its statement will be gone")
  tab.click("Cancel")
  expect tab.is_visible("Signed on Dec 10, 2026.")
  expect tab.stored(:local, "benefits-change-form") == before
}

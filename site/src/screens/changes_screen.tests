import json
import random
import test_tabs { BrowserTab, css, open_tab }
import ../rules/events { Event }
import ../rules/filing { Filing }
import ../rules/history { History }
import ../rules/invented { invent }
import ../rules/plans { Plan }
import ../rules/samples
import ./steps {
  add_child, add_event, click_each, open_owing_for_mia, open_with_couple, open_with_coverage,
}

with test_tabs

fn after_event(kind: Str, date: Str? = none, tick: [Str] = []) -> BrowserTab {
  tab = open_with_coverage()
  add_event(tab, kind, date: date, tick: tick)
  tab.click("Changes")
  tab
}

fn medical_notes(tab: BrowserTab) -> List<Text> {
  tab.texts(css("[data-benefit=medical] .person small"))
}

test "with no event there's nothing to choose, but a child still ages out" {
  tab = open_with_coverage()
  tab.click("Changes")
  expect tab.count(css(".tile")) == 0 and tab.is_visible("Add a life event")
  expect tab.texts(css(".loss")) == ["Maya loses medical and dental coverage after Jun 30, 2027."]
  expect tab.texts(css(".costs b")) == ["$358.50", "$237.50"]
}

test "a birth opens the baby's places and the medical plan, and nothing else" {
  tab = after_event("Birth", tick: ["Theo"])
  for open in ["Medical for Theo", "Dental for Theo", "Dental for Pia", "Open PPO", "ClearSight"] {
    expect tab.is_enabled(open)
  }

  for shut in ["Medical for Pia", "Medical for Maya", "No medical plan", "Dental Plus"] {
    expect tab.is_disabled(shut)
  }

  expect medical_notes(tab) == ["Holds the plan", "Stays covered", "Stays covered", "Can be added"]
}

test "the price on each date follows the choices, and goes back when they're undone" {
  tab = after_event("Birth", tick: ["Theo"])
  click_each(tab, ["Medical for Theo", "Open PPO", "Dental for Pia"])
  expect tab.texts(css(".offer .tier")) == ["Family", "Family", "Not enrolled"]
  expect tab.texts(css(".costs small")) == ["Before", "From Feb 17, 2027", "From Jul 1, 2027"]
  expect tab.texts(css(".costs b")) == ["$358.50", "$534.00", "$518.00"]
  expect tab.texts(css(".costs .badge")) == ["+$175.50", "−$16.00"]

  click_each(tab, ["Medical for Theo", "Alder HMO", "Dental for Pia"])
  expect tab.texts(css(".costs b")) == ["$358.50", "$237.50"]
}

test "the balance follows the choices, and only a back premium has ways to pay" {
  tab = open_owing_for_mia()
  expect tab.texts(css(".balance :is(h2, legend, label)")) == [
    "You owe a back premium of $315.00.", "How to pay it, starting Mar 15, 2027",
    "$100.00 a paycheck", "All at once",
  ]
  expect tab.is_checked("$100.00 a paycheck")

  // December's premium is then $337.06, and January's and February's are $189.00.
  tab.click("Saver HDHP")
  expect tab.texts(css(".balance > *"))
    == ["You're due a refund of $310.94.", "If you sign today, you'll get it on Mar 15, 2027."]
  click_each(tab, ["Open PPO", "Medical for Mia"])
  expect tab.texts(css(".balance > *")) == ["This form has no balance to pay or refund."]
}

test "a move out of the county puts the family on the PPO, and leaves dental shut" {
  tab = after_event("Move out of Alder County", date: "2027-02-25")
  expect tab.is_checked("Open PPO")
  expect tab.texts(css(".cost")) == ["Outside its area", "$497.00", "$189.00", "Not for this event"]
  expect tab.is_visible("This event opens no dental changes.")
}

test "the HMO is shut to someone whose address is outside the county" {
  tab = after_event("Birth", tick: ["Theo"])
  click_each(tab, ["Coverage", "Open PPO", "My address on file is in Alder County", "Changes"])

  expect tab.is_disabled("Alder HMO")
}

test "canceling a plan says at once who loses it" {
  tab = after_event("Gained other coverage", date: "2027-03-01", tick: ["Dan"])
  tab.click("No dental plan")
  expect tab.texts(css(".loss")) == [
    "Dan loses dental coverage after Mar 31, 2027.",
    "Maya loses dental coverage after Mar 31, 2027.",
    "Maya loses medical coverage after Jun 30, 2027.",
  ]
}

test "only the person who gained other coverage can be dropped" {
  tab = after_event("Gained other coverage", date: "2027-03-01", tick: ["Maya"])
  tab.click("Medical for Maya")
  expect medical_notes(tab)
    == ["Holds the plan", "Stays covered", "Losing coverage", "Not for this event"]
  expect tab.texts(css(".costs b")) == ["$358.50", "$252.50", "$237.50"]
}

test "a former spouse can't be kept on" {
  tab = after_event("Divorce", date: "2027-02-10")
  expect tab.is_disabled("Medical for Pia") and not tab.is_checked("Medical for Pia")
  expect tab.texts(css(".offer .tier"))[0] == "Employee + children"
}

test "removing an event asks first, and takes its choices with it" {
  tab = after_event("Birth", tick: ["Theo"])
  click_each(tab, ["Medical for Theo", "Back", "Remove Birth of Theo", "Remove"])
  add_event(tab, "Birth", tick: ["Theo"])
  tab.click("Changes")
  expect not tab.is_checked("Medical for Theo")
}

test "when two events start on the same day, both show that day's tier" {
  tab = after_event("Gained other coverage", date: "2027-02-20", tick: ["Maya"])
  tab.click("Medical for Maya")
  add_event(tab, "Divorce", date: "2027-02-10")
  tab.click("Changes")
  expect tab.texts(css("[data-benefit=medical] .tier")) == ["Employee only", "Employee only"]
  expect tab.texts(css("[data-benefit=medical] .price b")) == ["$96.00", "$96.00"]
  expect tab.is_visible("This price includes a change below that starts on the same day.")
}

test "a plan that's canceled and chosen again costs what its tile said" {
  tab = after_event("Gained other coverage", date: "2027-02-20", tick: ["Dan", "Maya"])
  click_each(tab, ["Medical for Maya", "No medical plan"])
  expect tab.texts(css(".cost"))[0] == "$334.00"
  tab.click("Alder HMO")
  expect tab.texts(css(".price b"))[0] == "$334.00"
}

test "a move that hasn't happened doesn't open the HMO under another event" {
  tab = after_event("Lost other coverage", date: "2027-03-01", tick: ["Pia"])
  click_each(tab, ["Coverage", "Open PPO", "My address on file is in Alder County"])

  (date, is_open) = each(("2027-03-01", true), ("2027-03-02", false))
  add_event(tab, "Move into Alder County", date: date)
  tab.click("Changes")
  expect tab.is_enabled(css("[data-kind=lost_other] [aria-label='Alder HMO']")) == is_open
}

test "a wedding that hasn't happened doesn't let another event add the spouse" {
  tab = after_event("Lost other coverage", date: "2027-03-01", tick: ["Pia"])
  (date, open_ticks) = each(("2027-03-01", 1), ("2027-03-02", 0))
  add_event(tab, "Marriage", date: date)
  tab.click("Changes")
  expect tab.count(css("[data-kind=lost_other] [aria-label='Dental for Pia']:enabled"))
    == open_ticks
}

// Dan alone is on the HMO, and picks the Saver HDHP since he and this person lost other coverage.
fn after_loss_with(name: Str) -> BrowserTab {
  tab = open_with_couple()
  add_child(tab, "Leo", "2001-02-10")
  click_each(tab, ["Coverage", "Alder HMO"])
  add_event(tab, "Divorce", date: "2026-06-15")
  add_event(tab, "Lost other coverage", date: "2027-02-20", tick: ["Dan", name])
  click_each(tab, ["Changes", "Saver HDHP"])
  tab
}

test "lost coverage that names the employee opens his choices, but doesn't add a former spouse" {
  tab = after_loss_with("Pia")
  expect tab.texts(css(".costs small")) == ["Before", "From Mar 1, 2027"]
  expect tab.texts(css(".costs b")) == ["$96.00", "$44.00"]
  expect tab.is_disabled("Medical for Pia") and not tab.has_text(css("main"), "opens no changes")
}

test "lost coverage that names nobody who's eligible opens nothing, and the form says why" {
  (name, why) = each(
    ("Pia", "Pia isn't eligible after the divorce."),
    ("Leo", "Leo is over the age limit by then."),
  )
  tab = after_loss_with(name)
  click_each(tab, [
    "Back",
    "Edit Dan and {name} lost other coverage",
    "Dan",
    "Save event",
    "Changes",
  ])

  reason = "opens no changes, since it names nobody who's eligible on Mar 1, 2027. {why}"
  expect tab.texts(css(".costs b")) == ["$96.00"] and tab.count(css(".tile")) == 0
  expect tab.texts(css("[data-kind=lost_other] > p")) == ["This {reason}"]
  expect tab.texts(css("main p")).count(text => text.contains(reason)) == 1
  tab.click("Back")
  expect tab.texts(css(".effect"))[1] == "This {reason}"
  tab.click("Review")
  expect tab.has_text(css(".hint"), "0 changes")
  expect tab.texts(css(".caution p")).last()
    == "“{name} lost other coverage” {reason} Anything chosen under it is left out."
}

// Dan alone is on the HMO. He adopts Leo in the month of Leo's 26th birthday, and picks the Saver.
fn after_adopting_leo() -> BrowserTab {
  tab = open_with_couple()
  add_child(tab, "Leo", "2001-02-01")
  click_each(tab, ["Coverage", "Alder HMO"])
  add_event(tab, "Adoption", date: "2027-02-03", tick: ["Leo"])
  click_each(tab, ["Changes", "Saver HDHP"])
  tab
}

test "an adoption opens its choices to the end of the month of the 26th birthday" {
  tab = after_adopting_leo()
  expect tab.texts(css(".costs small")) == ["Before", "From Feb 3, 2027"]
  expect tab.texts(css(".costs b")) == ["$96.00", "$44.00"]
  expect tab.is_enabled("Medical for Pia") and not tab.has_text(css("main"), "opens no changes")
}

test "an adoption of someone who's older opens nothing, even for the spouse, and the form says why" {
  tab = after_adopting_leo()
  click_each(tab, ["Medical for Pia", "Family", "Edit Leo"])
  steps.save_person(tab, "Leo", "2001-01-31")
  tab.click("Changes")

  reason = "opens no changes, since it names nobody who's eligible on Feb 3, 2027. Leo is over the age limit by then."
  expect tab.texts(css(".costs b")) == ["$96.00"] and tab.count(css(".tile")) == 0
  expect tab.texts(css("main p")).filter(text => text.contains(reason)) == ["This {reason}"]
  tab.click("Back")
  expect tab.texts(css(".effect")) == ["This {reason}"]
  tab.click("Review")
  expect tab.has_text(css(".hint"), "0 changes")
  expect tab.texts(css(".caution p"))
    == ["“Adoption of Leo” {reason} Anything chosen under it is left out."]
}

test "a plan costs what its tile said, even if it brings back a tick that was out of sight" {
  tab = after_event("Birth", tick: ["Theo"])
  click_each(tab, ["Medical for Theo", "Coverage", "No medical plan", "Changes"])
  promised = tab.texts(css(".cost"))[0]
  tab.click("Alder HMO")
  expect (promised, tab.texts(css(".price b"))[0]) == ("$187.00", "$187.00")
}

const today = samples.day("2027-03-01")

fn saved_history(tab: BrowserTab) -> History {
  saved = tab.stored(:local, "benefits-change-form") else panic("nothing is saved")
  json.decode<Filing>(saved).history(today)
}

// Another event may replace the plan that same day, so this compares the tier that it's priced at.
fn expect_honest_tile(tab: BrowserTab, event: Event, plan: Plan) {
  radio = "[name='plan-{event.id}-{plan.benefit.name}'][aria-label='{plan.label}']"
  if tab.count(css("{radio}:enabled")) == 0 { return }
  promised = tab.texts(css("{radio} ~ .cost"))
  tab.click(css(radio))
  chosen = saved_history(tab)
  if chosen.on(event.start()).of(plan.benefit).charge(chosen.household.family) is some(charge) {
    expect promised == ["${plan.monthly_price(charge.tier)}"]
  }
}

test "choosing a plan gives the tier that its tile was priced at, on invented forms" {
  set_time_limit(120s)
  var rng = random.new(each(0..5))
  tab = open_tab("/changes")
  for _ in 0..5 {
    var filed = Filing()
    filed.update(invent(edit rng, today).form)
    tab.store(:local, "benefits-change-form", json.encode(filed))
    for event in filed.form.household.events {
      for plan in [Plan.saver, :dental_plus, :clear_sight] { expect_honest_tile(tab, event, plan) }
    }
  }
}

test "twins are each covered from birth, for one price" {
  tab = after_event("Birth", tick: ["Theo"])
  click_each(tab, ["Family", "Add a child"])
  steps.save_person(tab, "Ivy", "2027-02-17")
  add_event(tab, "Birth", tick: ["Ivy"])
  tab.click("Changes")
  for name in ["Ivy", "Theo"] { tab.click(css("[aria-label='Medical for {name}']:enabled")) }
  tab.click("Review")
  tab.click(css(".jumps button", text: "Birth of Theo"))
  expect tab.texts(css(".readout [data-benefit=medical] div > *"))
    == ["Alder HMO · $334.00", "Family", "Dan, Pia, Maya, Theo, Ivy"]
}

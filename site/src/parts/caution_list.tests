import test_tabs { BrowserTab, css, open_tab, wait }
import ../screens/steps {
  add_event, click_each, open_with_couple, open_with_coverage, tick_all_and_sign, warnings,
}

with test_tabs

test "a new baby is pointed out at each stage, until they're on the medical plan" {
  tab = open_with_coverage()
  expect warnings(tab, stage: "Changes")
    == ["To cover Theo from birth, enter the birth as a life event."]
  add_event(tab, "Birth", tick: ["Theo"])
  expect warnings(tab, stage: "Changes") == [
    "Theo isn't being added to a medical plan. It isn't automatic, and the last day to do it is Apr 18, 2027.",
  ]
  click_each(tab, ["Review", "Go to step 4", "Medical for Theo"])
  expect warnings(tab, stage: "Changes") == []
}

test "a baby who's ticked as current coverage is pointed out" {
  tab = open_with_coverage()
  tab.click("Medical for Theo")
  add_event(tab, "Birth", tick: ["Theo"])
  expect warnings(tab, stage: "Changes") == [
    "Theo joined your family on Feb 17, 2027, but is marked as covered already. If they aren't on your cards yet, untick them in step 2 so that this form adds them.",
  ]
}

test "a draft that's left past its deadline loses its changes, and says so" {
  tab = open_with_coverage()
  add_event(tab, "Birth", tick: ["Theo"])
  click_each(tab, ["Changes", "Open PPO"])
  tab.close()
  wait(24h * 49)
  later = open_tab("/events")
  expect warnings(later, stage: "Changes") is [only]
    and only.starts_with("The deadline for “Birth of Theo” was Apr 18, 2027")
  expect later.texts(css(".costs b")) == ["$358.50", "$237.50"]
}

test "a divorce or a move that's reported too late is sent to the benefits office" {
  tab = open_with_coverage()
  add_event(tab, "Divorce", date: "2026-11-01")
  add_event(tab, "Move out of Alder County", date: "2026-11-01")
  office = warnings(tab, stage: "Changes").filter(text => text.ends_with("the benefits office."))
  expect office is [divorce, moved]
    and divorce.starts_with("Pia hasn't")
    and moved.contains("Alder HMO")
}

test "a plan to move back next year doesn't hide that the HMO is out of reach now" {
  tab = open_with_coverage()
  add_event(tab, "Move out of Alder County", date: "2026-11-01")
  add_event(tab, "Move into Alder County", date: "2028-03-20")
  expect warnings(tab, stage: "Changes")
    .any(text => text.starts_with("This leaves you on the Alder HMO"))
}

test "a former stepchild who has been adopted since isn't called ineligible" {
  tab = open_with_coverage()
  add_event(tab, "Divorce", date: "2026-11-01", tick: ["Maya"])
  expect warnings(tab, stage: "Changes").any(text => text.starts_with("Maya hasn't been eligible"))
  add_event(tab, "Adoption", date: "2026-12-10", tick: ["Maya"])
  expect not warnings(tab, stage: "Changes")
    .any(text => text.starts_with("Maya hasn't been eligible"))
}

test "a baby who has only dental so far is still pointed out as having no medical plan" {
  tab = open_with_coverage()
  tab.click("Dental for Theo")
  add_event(tab, "Birth", tick: ["Theo"])
  expect warnings(tab, stage: "Changes")
    .any(text => text.starts_with("Theo isn't being added to a medical plan."))
}

test "a wedding that's months away doesn't hide an unreported birth" {
  tab = open_with_coverage()
  add_event(tab, "Marriage", date: "2027-06-05", tick: ["Theo"])
  expect warnings(tab, stage: "Changes")
    .has("To cover Theo from birth, enter the birth as a life event.")
}

const hmo_is_open = "Your move out put you on the Open PPO. Since you've moved back, you can choose the Alder HMO under “Move into Alder County” until Mar 22, 2027."

fn after_moving_back() -> BrowserTab {
  tab = open_with_couple()
  click_each(tab, ["Coverage", "Alder HMO", "Medical for Pia"])
  add_event(tab, "Move out of Alder County", date: "2027-02-03")
  add_event(tab, "Move into Alder County", date: "2027-02-20")
  tab.click("Review")
  tab
}

test "a family that moves back is told until when it can choose the HMO, and can sign anyway" {
  tab = after_moving_back()
  expect tab.texts(css(".caution p")) == [hmo_is_open]
  tab.click("Go to step 4")
  expect tab.texts(css(".costs small")) == ["Before", "From Mar 1, 2027"]
  expect tab.texts(css(".costs b")) == ["$228.00", "$342.00"]
  tick_all_and_sign(tab)
  expect tab.is_visible("Signed on Mar 1, 2027.")
}

test "that warning goes once the family chooses a plan, even the PPO" {
  tab = after_moving_back()
  (move, plan, prices) = each(
    ("moved_in", "Alder HMO", "$228.00 $228.00"),
    ("moved_in", "Saver HDHP", "$228.00 $126.00"),
    ("moved_out", "Saver HDHP", "$228.00 $126.00"),
    ("moved_out", "Open PPO", "$228.00 $342.00"),
  )
  tab.click("Go to step 4")
  for label in ["Saver HDHP", plan] { tab.click(css("[data-kind={move}] [aria-label='{label}']")) }
  expect tab.texts(css(".costs b")).join(" ") == prices
  tab.click("Review")
  expect tab.count(css(".caution")) == 0
}

import test_tabs { BrowserTab, css, open_tab, wait }
import ../screens/steps { add_event, open_with_coverage }

with test_tabs

fn shown(tab: BrowserTab) -> List<Text> {
  tab.click("Changes")
  tab.texts(css(".caution p"))
}

test "a new baby is pointed out at each stage, until they're on the medical plan" {
  tab = open_with_coverage()
  expect shown(tab) == ["To cover Theo from birth, enter the birth as a life event."]
  add_event(tab, "Birth", tick: ["Theo"])
  expect shown(tab) == [
    "Theo isn't being added to a medical plan. It isn't automatic, and the last day to do it is Apr 18, 2027.",
  ]
  for target in ["Review", "Go to step 4", "Medical for Theo"] { tab.click(target) }
  expect shown(tab) == []
}

test "a baby who's ticked as current coverage is pointed out" {
  tab = open_with_coverage()
  tab.click("Medical for Theo")
  add_event(tab, "Birth", tick: ["Theo"])
  expect shown(tab) is [only] and only.starts_with("Theo joined your family on Feb 17, 2027, but")
}

test "a draft that's left past its deadline loses its changes, and says so" {
  tab = open_with_coverage()
  add_event(tab, "Birth", tick: ["Theo"])
  for target in ["Changes", "Open PPO"] { tab.click(target) }
  tab.close()
  wait(24h * 49)
  later = open_tab("/events")
  expect shown(later) is [only]
    and only.starts_with("The deadline for “Birth of Theo” was Apr 18, 2027")
  expect later.texts(css(".costs b")) == ["$358.50", "$237.50"]
}

test "a divorce or a move that's reported too late is sent to the benefits office" {
  tab = open_with_coverage()
  add_event(tab, "Divorce", date: "2026-11-01")
  add_event(tab, "Move out of Alder County", date: "2026-11-01")
  office = shown(tab).filter(text => text.ends_with("the benefits office."))
  expect office is [divorce, moved]
    and divorce.starts_with("Pia hasn't")
    and moved.contains("Alder HMO")
}

test "a plan to move back next year doesn't hide that the HMO is out of reach now" {
  tab = open_with_coverage()
  add_event(tab, "Move out of Alder County", date: "2026-11-01")
  add_event(tab, "Move into Alder County", date: "2028-03-20")
  expect shown(tab).any(text => text.starts_with("This leaves you on the Alder HMO"))
}

test "a former stepchild who has been adopted since isn't called ineligible" {
  tab = open_with_coverage()
  add_event(tab, "Divorce", date: "2026-11-01", tick: ["Maya"])
  expect shown(tab).any(text => text.starts_with("Maya hasn't been eligible"))
  add_event(tab, "Adoption", date: "2026-12-10", tick: ["Maya"])
  expect not shown(tab).any(text => text.starts_with("Maya hasn't been eligible"))
}

test "a baby who has only dental so far is still pointed out as having no medical plan" {
  tab = open_with_coverage()
  tab.click("Dental for Theo")
  add_event(tab, "Birth", tick: ["Theo"])
  expect shown(tab).any(text => text.starts_with("Theo isn't being added to a medical plan."))
}

test "a wedding that's months away doesn't hide an unreported birth" {
  tab = open_with_coverage()
  add_event(tab, "Marriage", date: "2027-06-05", tick: ["Theo"])
  expect shown(tab).has("To cover Theo from birth, enter the birth as a life event.")
}

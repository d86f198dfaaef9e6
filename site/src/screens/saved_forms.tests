// Forms as earlier versions of the page saved them, which have to open as they did then.
import test_tabs { BrowserTab, css, open_tab }
import ./steps {
  add_child, add_event, balance, click_each, paychecks, refusal_to_sign, open_days_later,
  start_next, warnings,
}

with test_tabs

fn open_saved(saved: Str) -> BrowserTab {
  tab = open_tab("/review")
  tab.store(:local, "benefits-change-form", saved)
  tab
}

fn is_step_2_shut(tab: BrowserTab) -> Bool {
  tab.click("Coverage")
  tab.count(css(".tile input")) > 0 and tab.count(css(".tile input:enabled")) == 0
}

// These two are next forms from before the page kept the latest change and the stepchildren.
const left_an_adjustment = `{"form":{"household":{"family":{"people":[{"id":1,"name":"Dan","relation":"employee","born":"1979-05-14"},{"id":2,"name":"Pia","relation":"spouse","born":"1986-09-02"}]},"current":{"medical":{"plan":"open_ppo","dependents":[2]},"dental":{"dependents":[]},"vision":{"dependents":[]}},"events":[],"lives_in_area":true,"welcomed":[]},"wishes":{"entries":[]},"repayment":"installments","carried":[{"payday":"2027-03-15","amount":52.00}],"next_id":4}}`
const left_a_child = `{"form":{"household":{"family":{"people":[{"id":1,"name":"Dan","relation":"employee","born":"1979-05-14"},{"id":2,"name":"Pia","relation":"spouse","born":"1986-09-02"},{"id":3,"name":"Mia","relation":"child","born":"2027-02-01"}]},"current":{"medical":{"plan":"open_ppo","dependents":[2,3]},"dental":{"dependents":[]},"vision":{"dependents":[]}},"events":[],"lives_in_area":true,"welcomed":[3]},"wishes":{"entries":[]},"repayment":"installments","carried":[],"next_id":5}}`

test "an older next form that was left only an adjustment takes it, and has step 2 shut" {
  tab = open_saved(left_an_adjustment)
  expect paychecks(tab)[..2] == [
    "Mar 15, 2027 | $171.00 | +$52.00 From an earlier form | $223.00",
    "Mar 31, 2027 | $171.00 | None | $171.00",
  ]
  expect is_step_2_shut(tab)
}

test "one that was left only a child counts her as added, and so does the form after it" {
  set_time_limit(120s)
  tab = open_saved(left_a_child)
  expect is_step_2_shut(tab) and warnings(tab) == []
  add_event(tab, "Birth", tick: ["Mia"])
  click_each(tab, ["Changes", "ClearSight"])
  expect warnings(tab) == [] and refusal_to_sign(tab) == []
  expect balance(tab) == "You owe a back premium of $5.25."
  expect paychecks(tab)[0] == "Mar 15, 2027 | $251.13 | +$5.25 Back premium | $256.38"

  start_next(tab)
  add_event(tab, "Birth", tick: ["Mia"])
  expect warnings(tab) == []
}

test "one that was left neither can't be told from a first form" {
  tab = open_saved(left_a_child.replace(`"welcomed":[3]`, `"welcomed":[]`))
  expect not is_step_2_shut(tab)
  expect warnings(tab) == ["To cover Mia from birth, enter the birth as a life event."]
}

// Dan signed on March 1 for $315, and chose all at once on March 20.
const changed_to_at_once = `{"form":{"household":{"family":{"people":[{"id":1,"name":"Dan","relation":"employee","born":"1979-05-14"},{"id":2,"name":"Pia","relation":"spouse","born":"1986-09-02"},{"id":3,"name":"Mia","relation":"child","born":"2026-12-31"}]},"current":{"medical":{"plan":"open_ppo","dependents":[2]},"dental":{"dependents":[]},"vision":{"dependents":[]}},"events":[{"id":4,"kind":"birth","date":"2026-12-31","named":[3]}],"lives_in_area":true,"welcomed":[]},"wishes":{"entries":[{"event":4,"benefit":"medical","wish":{"plan":"keep","added":[3],"dropped":[]}}]},"repayment":"at_once","carried":[],"next_id":5},"signed_on":"2027-03-01","repayment_changed_on":"2027-03-20","fixed_installments":1}`

test "a change in the way of paying keeps its day, and the paycheck that it came too late for" {
  tab = open_days_later(open_saved(changed_to_at_once), 19)
  expect paychecks(tab)[..2] == [
    "Mar 15, 2027 | $248.50 | +$100.00 Back premium | $348.50",
    "Mar 31, 2027 | $248.50 | +$215.00 Back premium | $463.50",
  ]
  expect tab.is_visible("Way of paying changed on Mar 20, 2027")
}

test "a change in the way of paying can't be read without its signature, or without its day" {
  missing = each(`"signed_on":"2027-03-01",`, `"repayment_changed_on":"2027-03-20",`)
  tab = open_saved(changed_to_at_once.replace(missing, ""))
  expect tab.has_text(css(".alert"), "couldn't be read")
}

// Dan signed on March 1 to add Pia and her daughter Wren, and started his next form.
const after_a_wedding = `{"form":{"household":{"family":{"people":[{"id":1,"name":"Dan","relation":"employee","born":"1979-05-14"},{"id":2,"name":"Pia","relation":"spouse","born":"1986-09-02"},{"id":3,"name":"Wren","relation":"child","born":"2015-04-02"}]},"current":{"medical":{"plan":"open_ppo","dependents":[2,3]},"dental":{"dependents":[]},"vision":{"dependents":[]}},"events":[],"lives_in_area":true,"welcomed":[3],"earlier":{"last_change":"2027-03-01","added":[2,3],"stepchildren":[3],"births_and_adoptions":[]}},"wishes":{"entries":[]},"repayment":"installments","carried":[],"next_id":5},"fixed_installments":0}`

test "a next form still knows its stepchild" {
  tab = open_days_later(open_saved(after_a_wedding), 4)
  add_event(tab, "Divorce", date: "2027-03-03")
  expect refusal_to_sign(tab) is [reason] and reason.starts_with("Wren is your stepchild")
}

// Dan signed on March 1 to add Mia, who was born on February 1, and started his next form.
const after_a_birth = `{"form":{"household":{"family":{"people":[{"id":1,"name":"Dan","relation":"employee","born":"1979-05-14"},{"id":2,"name":"Pia","relation":"spouse","born":"1986-09-02"},{"id":3,"name":"Mia","relation":"child","born":"2027-02-01"}]},"current":{"medical":{"plan":"open_ppo","dependents":[2,3]},"dental":{"dependents":[]},"vision":{"dependents":[]}},"events":[],"lives_in_area":true,"welcomed":[3],"earlier":{"last_change":"2027-02-01","added":[3],"stepchildren":[],"births_and_adoptions":[{"id":4,"kind":"birth","date":"2027-02-01","named":[3]}]}},"wishes":{"entries":[]},"repayment":"installments","carried":[{"payday":"2027-03-15","amount":100.00},{"payday":"2027-03-31","amount":55.00}],"next_id":5},"fixed_installments":0}`

test "it still knows the employee's own child" {
  tab = open_saved(after_a_birth)
  add_event(tab, "Divorce", date: "2027-03-01", tick: ["Mia"])
  expect warnings(tab) is [own] and own.starts_with("Mia is your own child")
}

test "it still knows the day of the latest change" {
  tab = open_saved(after_a_birth)
  tab.click("Family")
  add_child(tab, "Leo", "2027-01-31")
  add_event(tab, "Birth", tick: ["Leo"])
  click_each(tab, ["Changes", "Medical for Leo"])
  expect warnings(tab) is [early] and early.contains("from before Feb 1, 2027")
}

test "an older form can't be read if its ids clash, or if a birthday has been entered in it" {
  (sound, damaged) = each(
    (`"id":4`, `"id":3`),
    (`"next_id":5`, `"next_id":4`),
    (`"kind":"birth"`, `"kind":"aged_out"`),
  )
  tab = open_saved(changed_to_at_once.replace(sound, damaged))
  expect tab.has_text(css(".alert"), "couldn't be read")
}

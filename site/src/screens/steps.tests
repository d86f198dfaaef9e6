// The steps that the page tests share. Their clock starts on March 1, 2027.
import test_tabs { BrowserTab, css, open_tab, wait }

pub fn click_each(tab: BrowserTab, targets: [Str]) {
  for target in targets { tab.click(target) }
}

pub fn save_person(tab: BrowserTab, name: Str, born: Str) {
  tab.type("Full name", name)
  tab.type("Date of birth", born)
  tab.click("Save")
}

pub fn open_with_couple() -> BrowserTab {
  tab = open_tab("/family")
  save_person(tab, "Dan", "1979-05-14")
  tab.click("Add a spouse")
  save_person(tab, "Pia", "1986-09-02")
  tab
}

pub fn add_child(tab: BrowserTab, name: Str, born: Str) {
  tab.click("Add a child")
  save_person(tab, name, born)
}

// Maya turns 26 on June 17, and Theo is 12 days old.
pub fn open_with_family() -> BrowserTab {
  tab = open_with_couple()
  add_child(tab, "Maya", "2001-06-17")
  add_child(tab, "Theo", "2027-02-17")
  tab
}

// Everyone but Theo has the HMO, Dan and Maya have dental, and nobody has vision.
pub fn open_with_coverage() -> BrowserTab {
  tab = open_with_family()
  click_each(tab, [
    "Next: Coverage", "Alder HMO", "Medical for Pia", "Medical for Maya", "Dental Basic",
    "Dental for Maya",
  ])

  tab
}

pub fn add_event(tab: BrowserTab, kind: Str, date: Str? = none, tick: [Str] = []) {
  tab.click("Life events")
  tab.click(kind)
  if date is some(day) { tab.type(css("input[type=date]"), day) }
  click_each(tab, tick)
  tab.click("Save event")
}

pub fn hold(tab: BrowserTab, medical_plan: Str, dependents: [Str]) {
  click_each(tab, ["Coverage", medical_plan])
  for name in dependents { tab.click("Medical for {name}") }
}

// Dan and Pia are on the PPO, and he adds Mia. Unless she's born later, that's on her 60th day, and
// he owes $315. This is step 4.
pub fn open_owing_for_mia(born: Str = "2026-12-31") -> BrowserTab {
  tab = open_with_couple()
  add_child(tab, "Mia", born)
  hold(tab, "Open PPO", ["Pia"])
  add_event(tab, "Birth", tick: ["Mia"])
  click_each(tab, ["Changes", "Medical for Mia"])
  tab
}

// He signs that form on March 1, having first clicked any `way` to pay.
pub fn open_signed_for_mia(born: Str = "2026-12-31", way: Str? = none) -> BrowserTab {
  tab = open_owing_for_mia(born: born)
  if way is some(label) { tab.click(label) }
  tick_all_and_sign(tab)
  tab
}

// Dan is alone on the PPO, and adds Pia and her daughter Wren under the wedding. This is step 4.
pub fn open_married(wedding: Str = "2027-02-10") -> BrowserTab {
  tab = open_with_couple()
  add_child(tab, "Wren", "2015-04-02")
  hold(tab, "Open PPO", [])
  add_event(tab, "Marriage", date: wedding, tick: ["Wren"])
  click_each(tab, ["Changes", "Medical for Pia", "Medical for Wren"])
  tab
}

pub fn sign(tab: BrowserTab, name: Str) {
  tab.type("Type your name to sign", name)
  tab.click("Sign the statement")
}

pub fn tick_all_and_sign(tab: BrowserTab) {
  tab.click("Review")
  click_each(tab, tab.texts(css("form > label")))
  sign(tab, "Dan")
}

pub fn rows(tab: BrowserTab, table: Str) -> List<Text> {
  cells = tab.texts(css("[aria-label='{table}'] tbody tr > *"))
  if cells.is_empty() { return [] }
  cells.chunks(tab.count(css("[aria-label='{table}'] thead th")))
    .map(row => row.filter(cell => not cell.is_empty()).join(" | "))
}

pub fn balance(tab: BrowserTab) -> Text {
  tab.click("Review")
  tab.texts(css(".balance h3")).join(" ")
}

pub fn paychecks(tab: BrowserTab) -> List<Text> {
  tab.click("Review")
  rows(tab, "Your paychecks")
}

pub fn start_next(tab: BrowserTab) {
  click_each(tab, ["Start my next form", "Yes, I handed it in"])
}

// Closes the tab, and opens the review in a new one this many days later.
pub fn open_days_later(tab: BrowserTab, days: Int) -> BrowserTab {
  tab.close()
  wait(24h * days)
  open_tab("/review")
}

// Waits this many days after the form was signed, and starts the next one.
pub fn next_after(signed: BrowserTab, days: Int) -> BrowserTab {
  tab = open_days_later(signed, days)
  start_next(tab)
  tab
}

// Dan signs on March 1 to add Mia, who was born on February 1, for $155. He starts his next form on
// March 5.
pub fn open_next_after_mia() -> BrowserTab {
  next_after(open_signed_for_mia(born: "2027-02-01"), 4)
}

pub fn warnings(tab: BrowserTab, stage: Str = "Review") -> List<Text> {
  tab.click(stage)
  tab.texts(css(".caution p"))
}

// Tries to sign, and returns the reason if that's refused.
pub fn refusal_to_sign(tab: BrowserTab) -> List<Text> {
  tick_all_and_sign(tab)
  tab.texts(css("form .alert"))
}

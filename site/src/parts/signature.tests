import test_tabs { BrowserTab, css, open_tab, wait }
import ../screens/steps {
  add_child, add_event, click_each, open_owing_for_mia, open_with_couple, open_with_coverage,
  open_with_family, sign, tick_all_and_sign,
}

with test_tabs

const maya_ages_out = "I understand that Maya loses medical and dental coverage after Jun 30, 2027."

const owes_147 = "I understand that I owe a back premium of $147.00."

// Today is the last day for this marriage, which raises February's premium from $187 to $334.
fn open_draft() -> BrowserTab {
  tab = open_with_coverage()
  tab.click("Medical for Pia")
  add_event(tab, "Marriage", date: "2027-01-30")
  click_each(tab, ["Changes", "Medical for Pia", "Review"])
  tab
}

fn open_signed() -> BrowserTab {
  tab = open_draft()
  click_each(tab, [maya_ages_out, owes_147])
  sign(tab, "Dan")
  tab
}

test "signing takes a tick for each loss, and the employee's own name" {
  tab = open_draft()
  sign(tab, "Dan")
  expect tab.is_visible("Confirm that you've seen that Maya loses coverage.")
  click_each(tab, [maya_ages_out, owes_147])
  sign(tab, "Pia")
  expect tab.is_visible("Type your name as it is on this form: Dan.")
  sign(tab, " dan ")
  expect tab.is_visible("Signed on Mar 1, 2027.") and tab.is_focused("Print")
}

test "the date to sign by is the earliest deadline among the events that are used" {
  tab = open_draft()
  add_event(tab, "Move out of Alder County", date: "2027-02-20")
  tab.click("Review")
  expect tab.texts(css(".sign-by b")) == ["Mar 1, 2027"]
  tab.click("Changes")
  tab.click(css("[data-kind=marriage] [aria-label='Medical for Pia']"))
  tab.click("Review")
  expect tab.texts(css(".sign-by b")) == ["Mar 22, 2027"]
}

test "a signed form keeps its changes past the deadline, until it's reopened" {
  open_signed().close()
  wait(48h)
  tab = open_tab("/review")
  expect tab.texts(css(".statement .success")) == ["Alder HMO"]
  expect tab.is_visible("Day signed") and tab.texts(css(".cursor")) == ["Mar 1, 2027"]
  tab.click("Changes")
  expect tab.count(css(".tile")) == 0
  tab.click("Reopen the form")
  expect tab.has_text(
    css("dialog"),
    "If you've already handed this form in, use “Start my next form”",
  )
  click_each(tab, ["Reopen", "Review"])
  expect tab.texts(css(".statement .success")) == []
}

test "a form can't be signed just after midnight, before the page has noticed the date" {
  open_draft().close()
  wait(14h + 59m + 30s)
  tab = open_tab("/review")
  tab.click(maya_ages_out)
  wait(35s)
  expect tab.texts(css(".sign-by b")) == ["Mar 1, 2027"]
  sign(tab, "Dan")
  expect tab.is_visible("The statement has just changed. Read it again before you sign.")
  expect tab.texts(css(".statement .success")) == []
}

test "a tick goes when another tab changes that loss" {
  tab = open_draft()
  tab.click(maya_ages_out)
  open_tab("/coverage").click("Dental for Maya")
  sign(tab, "Dan")
  expect tab.is_visible("Confirm that you've seen that Maya loses coverage.")
}

const owes_315 = "I understand that I owe a back premium of $315.00."

test "signing takes a tick that names the back premium, however it's paid" {
  tab = open_owing_for_mia()
  click_each(tab, [each("$100.00 a paycheck", "All at once"), "Review"])

  // A tick that's taken back doesn't count.
  for _ in 0..each(0, 2) { tab.click(owes_315) }
  sign(tab, "Dan")
  expect tab.is_visible("Confirm that you've seen that you owe a back premium of $315.00.")
  tab.click(owes_315)
  sign(tab, "Dan")
  expect tab.is_visible("Signed on Mar 1, 2027.")
}

test "that tick goes when another tab changes the amount, and stays gone if it changes back" {
  tab = open_owing_for_mia()
  click_each(tab, ["Review", owes_315])
  other = open_tab("/changes")
  other.click("All at once")
  expect tab.is_checked(owes_315)
  other.click("ClearSight")
  expect not tab.is_checked("I understand that I owe a back premium of $325.67.")
  other.click("No vision plan")
  expect not tab.is_checked(owes_315)
  sign(tab, "Dan")
  expect tab.is_visible("Confirm that you've seen that you owe a back premium of $315.00.")
}

test "a back premium that grows at midnight has to be read and ticked again" {
  first = open_with_couple()
  add_child(first, "Theo", "2027-02-01")
  steps.hold(first, "Alder HMO", [])
  add_event(first, "Birth", tick: ["Theo"])
  click_each(first, ["Changes", "Medical for Theo"])
  first.close()

  // March 10 is the last day that reaches payroll by March 15.
  wait(24h * 9 + 14h + 59m + 30s)
  tab = open_tab("/review")
  tab.click("I understand that I owe a back premium of $91.00.")
  wait(35s)
  sign(tab, "Dan")
  expect tab.is_visible("The statement has just changed. Read it again before you sign.")
  expect not tab.is_checked("I understand that I owe a back premium of $136.50.")
  tick_all_and_sign(tab)
  expect tab.is_visible("Signed on Mar 11, 2027.")
}

test "starting over takes the signature away too" {
  tab = open_signed()
  click_each(tab, ["Start over", "Erase it"])
  expect tab.is_visible("Start with yourself")
}

test "a form with no changes has nothing to sign" {
  tab = open_with_family()
  tab.click("Review")
  expect tab.is_visible("There are no changes to sign for.")
    and not tab.is_visible("Sign the statement")
}

test "a divorce that drops the employee's own baby can't be signed until that's mended" {
  tab = open_with_coverage()
  add_event(tab, "Birth", tick: ["Theo"])
  click_each(tab, ["Changes", "Medical for Theo"])
  add_event(tab, "Divorce", date: "2027-02-20", tick: ["Theo"])
  tick_all_and_sign(tab)
  expect not tab.is_visible("Signed on Mar 1, 2027.")
  expect tab.has_text(css("form .alert"), "Theo is your own child")

  click_each(tab, ["Go to step 3", "Edit Divorce from Pia", "Theo", "Save event"])

  tick_all_and_sign(tab)
  expect tab.is_visible("Signed on Mar 1, 2027.")
}

test "a divorce that keeps a stepchild on the plan can't be signed" {
  tab = open_with_coverage()
  add_event(tab, "Marriage", date: "2020-02-20", tick: ["Maya"])
  add_event(tab, "Divorce", date: "2027-02-20")
  tick_all_and_sign(tab)
  expect not tab.is_visible("Signed on Mar 1, 2027.")
  expect tab.has_text(css("form .alert"), "Maya is your stepchild")
}

test "a stepchild who's adopted before the divorce's changes start can stay" {
  tab = open_with_coverage()
  (adopted, can_stay) = each(("2027-02-28", true), ("2027-03-01", false))
  add_event(tab, "Marriage", date: "2020-02-20", tick: ["Maya"])
  add_event(tab, "Divorce", date: "2027-02-20")
  add_event(tab, "Adoption", date: adopted, tick: ["Maya"])
  tick_all_and_sign(tab)
  expect tab.is_visible("Signed on Mar 1, 2027.") == can_stay
}

test "a statement that charges for a baby before the birth can't be signed until that's mended" {
  tab = open_with_coverage()
  click_each(tab, ["Medical for Maya", "Medical for Theo"])
  add_event(tab, "Move out of Alder County", date: "2027-01-31")
  tick_all_and_sign(tab)
  expect not tab.is_visible("Signed on Mar 1, 2027.")
  expect tab.texts(css("form .alert")) == [
    "Theo is marked as covered already, but wasn't born when these changes start, so the prices would be wrong. Before you sign, untick them in step 2, and add them under their birth.",
  ]

  click_each(tab, ["Go to step 2", "Medical for Theo"])
  add_event(tab, "Birth", tick: ["Theo"])
  tab.click("Changes")
  tab.click(css("[data-kind=birth] [aria-label='Medical for Theo']"))
  expect tab.texts(css("[data-benefit=medical] .tier")) == ["Employee + spouse", "Family"]
  tick_all_and_sign(tab)
  expect tab.is_visible("Signed on Mar 1, 2027.")
}

test "a statement that charges for a spouse before the wedding can't be signed until that's mended" {
  tab = open_with_couple()
  click_each(tab, ["Coverage", "Alder HMO", "Medical for Pia"])
  add_event(tab, "Move out of Alder County", date: "2027-01-31")
  add_event(tab, "Marriage", date: "2027-02-20")
  tick_all_and_sign(tab)
  expect not tab.is_visible("Signed on Mar 1, 2027.")
  expect tab.texts(css("form .alert")) == [
    "Pia is marked as covered already, but you weren't married when these changes start, so the prices would be wrong. Before you sign, untick them in step 2, and add them under the marriage.",
  ]

  tab.click(css(".losses + .caution a"))
  click_each(tab, ["Medical for Pia", "Changes"])
  tab.click(css("[data-kind=marriage] [aria-label='Medical for Pia']"))
  expect tab.texts(css(".costs small")) == ["Before", "From Feb 1, 2027", "From Mar 1, 2027"]
  expect tab.texts(css(".costs b")) == ["$96.00", "$148.00", "$342.00"]
  tick_all_and_sign(tab)
  expect tab.is_visible("Signed on Mar 1, 2027.")
}

test "a covered spouse stops the signing only if a change starts before a wedding that's in time" {
  (born, wedding, can_sign) = each(
    ("2027-01-29", "2027-01-30", false),
    ("2027-01-30", "2027-01-30", true),
    ("2027-01-28", "2027-01-29", true),
  )
  tab = open_with_couple()
  add_child(tab, "Theo", born)
  click_each(tab, ["Coverage", "Alder HMO", "Dental Basic", "Dental for Pia"])
  add_event(tab, "Birth", tick: ["Theo"])
  click_each(tab, ["Changes", "Medical for Theo"])
  add_event(tab, "Marriage", date: wedding)
  tick_all_and_sign(tab)
  expect tab.is_visible("Signed on Mar 1, 2027.") == can_sign
}

test "a spouse who's ticked while the wedding is still to come stops the signing, until unticked" {
  tab = open_with_couple()
  click_each(tab, ["Coverage", "Alder HMO", "Medical for Pia"])
  add_event(tab, "Move out of Alder County", date: "2027-02-03")
  add_event(tab, "Marriage", date: each("2027-03-02", "2027-04-20", "2200-12-31"))
  tick_all_and_sign(tab)
  expect tab.texts(css("form .alert")) == [
    "Pia is marked as covered already, but your wedding is still to come. Before you sign, untick them in step 2.",
  ]

  click_each(tab, ["Go to step 2", "Medical for Pia", "Changes"])
  expect tab.texts(css(".costs small")) == ["Before", "From Mar 1, 2027"]
  expect tab.texts(css(".costs b")) == ["$96.00", "$148.00"]
  tick_all_and_sign(tab)
  expect tab.is_visible("Signed on Mar 1, 2027.")
}

test "a spouse who's ticked doesn't stop it on the wedding day" {
  tab = open_with_couple()
  click_each(tab, ["Coverage", "Alder HMO", "Medical for Pia"])
  add_event(tab, "Move out of Alder County", date: "2027-02-03")
  add_event(tab, "Marriage", date: "2027-03-01")
  tick_all_and_sign(tab)
  expect tab.is_visible("Signed on Mar 1, 2027.")
}

test "a stepchild or an adopted child who's covered before arriving gets only a warning" {
  tab = open_with_couple()
  add_child(tab, "Wren", "2015-04-02")
  click_each(tab, ["Coverage", "Alder HMO", "Medical for Wren"])
  add_event(tab, "Move out of Alder County", date: "2027-01-31")
  add_event(tab, each("Marriage", "Adoption"), date: "2027-02-20", tick: ["Wren"])
  tick_all_and_sign(tab)
  expect tab.texts(css(".caution p")).any(text => text.starts_with("Wren joined your family"))
  expect tab.is_visible("Signed on Mar 1, 2027.")
}

test "the employee can sign with their name as the page shows it" {
  tab = open_draft()
  click_each(tab, ["Family", "Edit Dan"])
  steps.save_person(tab, each("Dan  Ray", "Dan\u{a0}Ray", "Dan Ray\u{202c}"), "1979-05-14")
  click_each(tab, ["Review", maya_ages_out, owes_147])
  sign(tab, "Dan Ray")
  expect tab.is_visible("Signed on Mar 1, 2027.")
}

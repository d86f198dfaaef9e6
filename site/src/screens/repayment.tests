// Changing how a signed form's back premium is paid. Unless a test says otherwise, Dan signs for
// $315 on March 1, which is the last day to add Mia.
import test_tabs { BrowserTab, css, open_tab, wait }
import ./steps {
  add_child, add_event, balance, click_each, hold, next_after, open_owing_for_mia,
  open_signed_for_mia, open_with_couple, paychecks, open_days_later, rows, sign, start_next,
  tick_all_and_sign,
}

with test_tabs

const gradually = "$100.00 a paycheck"
const at_once = "All at once"
const print_again = "Print this form again, and give it to the benefits office."

const paid_gradually: List<Text> = [
  "Mar 15, 2027 | $248.50 | +$100.00 Back premium | $348.50",
  "Mar 31, 2027 | $248.50 | +$100.00 Back premium | $348.50",
  "Apr 15, 2027 | $248.50 | +$100.00 Back premium | $348.50",
  "Apr 30, 2027 | $248.50 | +$15.00 Back premium | $263.50",
  "May 15, 2027 | $248.50 | None | $248.50",
  "May 31, 2027 | $248.50 | None | $248.50",
]

const paid_at_once: List<Text> = [
  "Mar 15, 2027 | $248.50 | +$315.00 Back premium | $563.50",
  "Mar 31, 2027 | $248.50 | None | $248.50",
  "Apr 15, 2027 | $248.50 | None | $248.50",
  "Apr 30, 2027 | $248.50 | None | $248.50",
]

fn choose_after(before: BrowserTab, days: Int, way: Str) -> BrowserTab {
  tab = open_days_later(before, days)
  tab.click(way)
  tab
}

fn offered(tab: BrowserTab) -> List<Text> { tab.texts(css(".balance label")) }

fn notice(tab: BrowserTab) -> List<Text> { tab.texts(css(".changed p")) }

fn changed_on(day: Str) -> List<Text> { ["Way of paying changed on {day}, 2027", print_again] }

fn statement_and_working(tab: BrowserTab) -> List<Text> {
  tables: List<Text> = [
    "Statement for Dan", "Statement for Pia", "Statement for Mia", "Events relied on",
    "What you pay", "How the balance is worked out",
  ]
  tables.flat_map(table => rows(tab, table))
}

test "Dan can go to $100 a paycheck after the deadline, and Mia stays covered" {
  signed = open_signed_for_mia(way: at_once)
  expect offered(signed) == [gradually, at_once]
  expect signed.is_checked(at_once) and not signed.is_checked(gradually)
  before = statement_and_working(signed)

  tab = choose_after(signed, 1, gradually)
  if each(false, true) { tab.reload() }
  expect tab.is_checked(gradually) and not tab.is_checked(at_once)
  expect tab.is_visible("Signed on Mar 1, 2027.") and notice(tab) == changed_on("Mar 2")
  expect rows(tab, "Statement for Mia")[0]
    == "Medical | Not covered | Open PPO | Dec 31, 2026 | Birth of Mia"
  expect statement_and_working(tab) == before
  expect balance(tab) == "You owe a back premium of $315.00." and paychecks(tab) == paid_gradually
}

test "the line is printed, and the two choices and the reminder aren't" {
  set_time_limit(120s)
  tab = choose_after(open_signed_for_mia(way: at_once), 1, gradually)
  tab.resize(340, 700)
  expect not tab.overflows_horizontally(css("html"))
  for text in [gradually, at_once, print_again] { expect tab.is_visible(text) }
  tab.set_printing(true)
  for text in [gradually, at_once, print_again] { expect not tab.is_visible(text) }
  expect tab.is_visible("Way of paying changed on Mar 2, 2027")
}

test "he can change his mind again, and the line gives the latest day" {
  signed = open_signed_for_mia(way: gradually)
  signed.click(gradually)
  expect notice(signed) == []
  first = choose_after(signed, 2, at_once)
  expect paychecks(first) == paid_at_once and notice(first) == changed_on("Mar 3")
  second = choose_after(first, 1, gradually)
  expect paychecks(second) == paid_gradually and notice(second) == changed_on("Mar 4")
  expect second.is_visible("Signed on Mar 1, 2027.")
}

test "a change leaves a payday that's past or under five days away, and shares out what's left" {
  set_time_limit(120s)
  days = each(10, 19)
  changed = choose_after(open_signed_for_mia(way: gradually), days, at_once)
  expected: List<Text> = [
    "Mar 15, 2027 | $248.50 | +$100.00 Back premium | $348.50",
    "Mar 31, 2027 | $248.50 | +$215.00 Back premium | $463.50",
    "Apr 15, 2027 | $248.50 | None | $248.50",
    "Apr 30, 2027 | $248.50 | None | $248.50",
  ]
  expect balance(changed) == "You owe a back premium of $315.00." and paychecks(changed) == expected

  // This is March 20.
  tab = open_days_later(changed, 19 - days)
  expect paychecks(tab) == expected
  start_next(tab)
  expect paychecks(tab)[0] == "Mar 31, 2027 | $248.50 | +$215.00 From an earlier form | $463.50"
}

test "the review says from which payday a choice counts, and which one takes what's left" {
  early = open_days_later(open_signed_for_mia(way: gradually), 9)
  expect early.texts(css("legend")) == ["How to pay it, starting Mar 15, 2027"]
  tab = choose_after(early, 1, at_once)
  expect tab.texts(css("legend")) == ["How to pay what's left, starting Mar 31, 2027"]
  expect tab.texts(css(".balance p"))[0]
    == "This form reaches payroll on Mar 15, 2027. From then on, each paycheck takes $100.00 of the back premium, until the one on Mar 31, 2027 takes all that's left, as you chose."
}

test "a change reaches a payday that's just five days away" {
  expect paychecks(choose_after(open_signed_for_mia(way: gradually), 9, at_once)) == paid_at_once
}

test "the two ways aren't offered once it's too late to change the paycheck that takes it all" {
  set_time_limit(120s)
  early = open_days_later(open_signed_for_mia(way: at_once), 9)
  expect offered(early) == [gradually, at_once]
  late = open_days_later(early, 1)
  expect offered(late) == [] and paychecks(late) == paid_at_once

  // This is March 20.
  tab = open_days_later(late, 9)
  expect offered(tab) == [] and paychecks(tab) == paid_at_once
  tab.click("Changes")
  expect not tab.has_text(css(".empty"), "no need to reopen it")
  start_next(tab)
  expect paychecks(tab) == paid_at_once[1..]
}

test "each of several changes reaches its own paydays, and the line outlasts the choice" {
  set_time_limit(120s)
  changed = choose_after(choose_after(open_signed_for_mia(way: at_once), 9, gradually), 17, at_once)
  expect notice(changed) == changed_on("Mar 27")
  expect paychecks(changed) == [
    "Mar 15, 2027 | $248.50 | +$100.00 Back premium | $348.50",
    "Mar 31, 2027 | $248.50 | +$100.00 Back premium | $348.50",
    "Apr 15, 2027 | $248.50 | +$115.00 Back premium | $363.50",
    "Apr 30, 2027 | $248.50 | None | $248.50",
    "May 15, 2027 | $248.50 | None | $248.50",
    "May 31, 2027 | $248.50 | None | $248.50",
  ]

  // These are April 10 and April 11.
  early = open_days_later(changed, 14)
  expect offered(early) == [gradually, at_once]
  late = open_days_later(early, 1)
  expect offered(late) == [] and notice(late) == changed_on("Mar 27")
}

test "a change just after midnight has the new date, before the page has noticed it" {
  open_signed_for_mia(way: at_once).close()
  wait(14h + 59m + 30s)
  tab = open_tab("/review")
  wait(35s)
  tab.click(gradually)
  expect notice(tab) == changed_on("Mar 2")
}

test "step 4 of a signed form stays shut, and says where to change how to pay" {
  tab = choose_after(open_signed_for_mia(way: at_once), 1, gradually)
  tab.click("Changes")
  expect tab.count(css("input")) == 0 and tab.has_text(css(".empty"), "no need to reopen it")
  tab.click("See your statement")
  expect tab.is_checked(gradually)
}

test "the review of a draft offers no ways to pay" {
  tab = open_owing_for_mia()
  expect balance(tab) == "You owe a back premium of $315.00." and offered(tab) == []
}

test "nor does that of a signed form with a refund, or with no balance" {
  (divorced, expected) = each(
    ("2027-01-05", "You're due a refund of $194.00."),
    ("2027-02-05", "This form has no balance to pay or refund."),
  )
  tab = open_with_couple()
  hold(tab, "Open PPO", ["Pia"])
  add_event(tab, "Divorce", date: divorced)
  tick_all_and_sign(tab)
  expect tab.is_visible("Signed on Mar 1, 2027.") and balance(tab) == expected
  expect offered(tab) == [] and notice(tab) == []
  tab.click("Changes")
  expect not tab.has_text(css(".empty"), "no need to reopen it")
}

test "two tabs follow each other's choice, and a question that was left open can't undo it" {
  tab = open_signed_for_mia(way: at_once)
  other = open_tab("/review")
  tab.click("Start my next form")
  other.click(gradually)
  tab.click("Yes, I handed it in")
  expect tab.has_text(css("body"), "changed in another tab")
  expect tab.is_checked(gradually) and paychecks(tab) == paid_gradually
  tab.click(at_once)
  expect other.is_checked(at_once) and paychecks(other) == paid_at_once
}

test "a form that was signed before this could be done opens, and its way can be changed" {
  tab = open_tab("/review")
  saved = `{"form":{"household":{"family":{"people":[{"id":1,"name":"Dan","relation":"employee","born":"1979-05-14"},{"id":2,"name":"Theo","relation":"child","born":"2026-12-27"}]},"current":{"medical":{"plan":"saver","dependents":[]},"dental":{"dependents":[]},"vision":{"dependents":[]}},"events":[{"id":3,"kind":"birth","date":"2026-12-27","named":[2]}],"lives_in_area":true},"wishes":{"entries":[{"event":3,"benefit":"medical","wish":{"plan":"keep","added":[2],"dropped":[]}}]},"repayment":"at_once","carried":[],"next_id":4},"signed_on":"2027-02-25"}`
  tab.store(:local, "benefits-change-form", saved)
  expect tab.is_checked(at_once) and notice(tab) == []
  tab.click(gradually)
  expect tab.is_visible("Signed on Feb 25, 2027.") and notice(tab) == changed_on("Mar 1")
}

test "the next form carries the paychecks as they then stand, and has no line" {
  (signed_for, days, changed_to, expected) =
    each((at_once, 1, gradually, paid_gradually), (gradually, 2, at_once, paid_at_once))

  // The next form is started on March 5.
  tab = next_after(choose_after(open_signed_for_mia(way: signed_for), days, changed_to), 4 - days)
  expect balance(tab) == "This form has no balance to pay or refund."
  expect notice(tab) == [] and offered(tab) == []
  expect paychecks(tab) == expected.map(row => row.replace("Back premium", "From an earlier form"))
}

test "changing how the next form is paid leaves the amounts from an earlier form" {
  set_time_limit(120s)
  signed = next_after(choose_after(open_signed_for_mia(way: at_once), 1, gradually), 3)
  add_child(signed, "Leo", "2020-06-01")
  add_event(signed, "Adoption", date: "2027-01-10", tick: ["Leo"])
  click_each(signed, [
    "Changes", "Medical for Leo", "Dental Plus", "Dental for Pia", "Dental for Leo",
  ])

  tick_all_and_sign(signed)
  later: List<Text> = [
    "Apr 15, 2027 | $284.75 | +$100.00 From an earlier form | $384.75",
    "Apr 30, 2027 | $284.75 | +$15.00 From an earlier form | $299.75",
    "May 15, 2027 | $284.75 | None | $284.75",
    "May 31, 2027 | $284.75 | None | $284.75",
  ]
  expect balance(signed) == "You owe a back premium of $123.95." and notice(signed) == []
  expect paychecks(signed)[2..] == later
  expect paychecks(signed)[..2] == [
    "Mar 15, 2027 | $284.75 | +$100.00 Back premium +$100.00 From an earlier form | $484.75",
    "Mar 31, 2027 | $284.75 | +$23.95 Back premium +$100.00 From an earlier form | $408.70",
  ]

  tab = choose_after(signed, 1, at_once)
  expect tab.is_visible("Signed on Mar 5, 2027.") and notice(tab) == changed_on("Mar 6")
  expect paychecks(tab)[2..] == later
  expect paychecks(tab)[..2] == [
    "Mar 15, 2027 | $284.75 | +$123.95 Back premium +$100.00 From an earlier form | $508.70",
    "Mar 31, 2027 | $284.75 | +$100.00 From an earlier form | $384.75",
  ]
}

test "reopening keeps the latest choice and removes the line, which signing doesn't bring back" {
  signed = open_signed_for_mia(born: "2027-02-01")
  tab = choose_after(signed, 1, at_once)
  expect notice(tab) == changed_on("Mar 2")

  click_each(tab, ["Reopen the form", "Reopen"])
  expect notice(tab) == [] and offered(tab) == []
  expect paychecks(tab)[0] == "Mar 15, 2027 | $248.50 | +$155.00 Back premium | $403.50"
  tab.click("Changes")
  expect tab.is_checked(at_once)

  tab.click("Review")
  sign(tab, "Dan")
  expect tab.is_visible("Confirm that you've seen that you owe a back premium of $155.00.")
  tab.click("I understand that I owe a back premium of $155.00.")
  sign(tab, "")
  expect tab.is_visible("Type your name as it is on this form: Dan.")
  sign(tab, "Dan")
  expect tab.is_visible("Signed on Mar 2, 2027.") and notice(tab) == [] and tab.is_checked(at_once)
}

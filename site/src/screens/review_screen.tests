import json
import random { Rng }
import test_tabs { BrowserTab, css, open_tab, wait }
import time { Date }
import ../rules/filing { Filing, signed_unchecked }
import ../rules/invented { Invented, days_from, invent }
import ../rules/model { Model }
import ../rules/payroll_model { Chosen }
import ../rules/samples
import ./expected_review as expected
import ./steps { add_event, click_each, open_with_coverage, open_with_family, rows }

with test_tabs

test "each person's statement has a date and an event for every change" {
  tab = open_with_coverage()
  add_event(tab, "Birth", tick: ["Theo"])
  click_each(tab, ["Changes", "Medical for Theo", "Dental for Pia"])
  add_event(tab, "Move out of Alder County", date: "2027-03-01")
  tab.click("Review")

  expect tab.texts(css(".hint"))[0].starts_with("8 changes, as of Mar 1, 2027.")
  expect rows(tab, "Statement for Pia") == [
    "Medical | Alder HMO | Open PPO | Apr 1, 2027 | Move out of Alder County",
    "Dental | Not covered | Dental Basic | Feb 17, 2027 | Birth of Theo",
    "Vision | Not covered | No change",
  ]
  expect rows(tab, "Statement for Maya") == [
    "Medical | Alder HMO | Open PPO | Apr 1, 2027 | Move out of Alder County",
    "Medical | Open PPO | Not covered | Jul 1, 2027 | Maya turns 26",
    "Dental | Dental Basic | Not covered | Jul 1, 2027 | Maya turns 26",
    "Vision | Not covered | No change",
  ]
  expect rows(tab, "Statement for Theo")[0]
    == "Medical | Not covered | Alder HMO | Feb 17, 2027 | Birth of Theo"
  expect rows(tab, "Statement for Dan")[1] == "Dental | Dental Basic | No change"
  expect rows(tab, "Events relied on") == [
    "Birth of Theo | Feb 17, 2027 | Apr 18, 2027 | Feb 17, 2027",
    "Move out of Alder County | Mar 1, 2027 | Mar 31, 2027 | Apr 1, 2027",
    "Maya turns 26 | Jun 17, 2027 | None | Jul 1, 2027",
  ]
  expect rows(tab, "What you pay") == [
    "Before | $334.00 Family | $24.50 Employee + children | Not enrolled | $358.50",
    "From Feb 17, 2027 | $334.00 Family | $37.00 Family | Not enrolled | $371.00",
    "From Apr 1, 2027 | $497.00 Family | $37.00 Family | Not enrolled | $534.00",
    "From Jul 1, 2027 | $497.00 Family | $21.00 Employee + spouse | Not enrolled | $518.00",
  ]
  expect tab.texts(css(".losses li")) == [
    "Maya loses medical and dental coverage after Jun 30, 2027. Life event: Maya turns 26",
    "Later, at 26, Theo loses medical coverage after Feb 28, 2053.",
  ]
}

test "when the employee cancels a plan, everyone on it is named" {
  tab = open_with_coverage()
  add_event(tab, "Gained other coverage", date: "2027-03-01", tick: ["Dan"])
  click_each(tab, ["Changes", "No medical plan", "Review"])
  expect tab.texts(css(".losses b")) == ["Dan", "Pia", "Maya", "Maya"]
  expect not tab.is_visible("Nobody loses coverage in the next year")
}

test "a family with no coverage has nothing to lose or to pay" {
  tab = open_with_family()
  tab.click("Review")
  expect tab.is_visible("Nobody loses coverage in the next year")
  expect rows(tab, "What you pay")
    == ["Before | Not enrolled | Not enrolled | Not enrolled | $0.00"]
}

test "a loss counts as in the next year up to the end of this month a year on" {
  tab = open_with_coverage()
  for (born, list) in [("2002-03-31", ".soon li"), ("2002-04-01", ".later li")] {
    click_each(tab, ["Family", "Edit Maya"])
    steps.save_person(tab, "Maya", born)
    tab.click("Review")
    expect tab.count(css(list)) == 1 and tab.count(css(".losses li")) == 1
  }
}

test "a plan that another event replaces on its first day is marked, and never charged for" {
  tab = open_with_coverage()
  tab.click("Medical for Pia")
  add_event(tab, "Marriage", date: "2027-02-13")
  click_each(tab, ["Changes", "Medical for Pia"])
  add_event(tab, "Move out of Alder County", date: "2027-02-20")
  tab.click("Review")
  expect rows(tab, "Statement for Pia")[..2] == [
    "Medical | Not covered | Alder HMO (replaced that day) | Mar 1, 2027 | Marriage to Pia",
    "Medical | Alder HMO | Open PPO | Mar 1, 2027 | Move out of Alder County",
  ]
  expect rows(tab, "What you pay")[1].starts_with("From Mar 1, 2027 | $497.00 Family")
}

test "a loss that another event undoes that same day says so, in the list and in the tick" {
  tab = open_with_coverage()
  add_event(tab, "Gained other coverage", date: "2027-02-05", tick: ["Maya"])
  click_each(tab, ["Changes", "Medical for Maya", "Dental for Maya"])
  add_event(tab, "Lost other coverage", date: "2027-02-20", tick: ["Maya"])
  tab.click("Changes")
  tab.click(css("[data-kind=lost_other] [aria-label='Medical for Maya']"))
  tab.click("Review")
  loss = "Maya loses medical and dental coverage after Feb 28, 2027, but another event restores medical with no gap."
  expect tab.texts(css(".soon li"))[0] == "{loss} Life event: Maya gained other coverage"
  expect tab.texts(css("form > label")) == [
    "I understand that {loss}",
    "I understand that Maya loses medical coverage after Jun 30, 2027.",
  ]
}

// A form that was filled in on an earlier day. Some were signed that day, and the rest are drafts.
fn filed_before(edit rng: Rng, today: Date, signed_within: Int = 500) -> (Filing, Model) {
  wants_to_sign = rng.chance(0.4)
  given =
    invent(edit rng, days_from(today, -rng.below(if wants_to_sign { signed_within } else { 3 })))
  var filed = Filing()
  filed.update(given.form)
  plain = Model(given)
  if not wants_to_sign or expected.drawn_rows(plain).is_empty() {
    return (filed, Model(Invented { ..given, today }))
  }

  filed.sign(samples.full_consent(filed, given.today), given.today) catch :conflict(_) {
    // An earlier version of the page could have signed this, and it still has to be drawn.
    return (signed_unchecked(given.form, given.today), plain)
  }

  (filed, plain)
}

fn expect_review(tab: BrowserTab, plain: Model, is_signed: Bool, choices: [Chosen] = []) {
  expect tab.texts(css(".hint"))[0].starts_with(expected.summary(plain, is_signed))
  expect tab.texts(css(".soon li")) == expected.losses_soon(plain)
  expect tab.texts(css(".later li")) == expected.losses_later(plain)
  expect tab.is_visible("Nobody loses coverage in the next year")
    == expected.ticks(plain).is_empty()
  expect tab.texts(css(".statement h3")) == plain.people.map(person => person.name)
  for person in plain.people {
    expect rows(tab, "Statement for {person.name}") == expected.statement(plain, person)
  }

  expect rows(tab, "Events relied on") == expected.causes(plain)
  expect rows(tab, "What you pay") == expected.prices(plain)
  pay = payroll_model.pay_for(plain, choices: choices)
  expect tab.texts(css(".balance h3")) == [expected.balance(pay)]
  expect rows(tab, "How the balance is worked out") == expected.working(pay)
  expect rows(tab, "Your paychecks") == expected.paychecks(pay)
  if not is_signed {
    expect tab.texts(css("form > label")) == expected.ticks(plain) + expected.money_ticks(pay)
    expect tab.texts(css(".sign-by b")).first() == expected.sign_by(plain)
  }
}

// The timeline has a button for the day that the form is judged on, and then one for each event.
fn expect_readouts(tab: BrowserTab, plain: Model) {
  tab.click(css(".jumps button:nth-child(1)"))
  expect tab.texts(css(".readout .entry div > *")) == expected.readout(plain, plain.given.today)
  for nth in 2..=tab.count(css(".jumps button")) {
    tab.click(css(".jumps button:nth-child({nth})"))
    cursor = tab.texts(css(".cursor"))[0]
    row = plain.rows.first_where(it => expected.date(it.from) == cursor)
      else panic("nothing changes that day")
    expect tab.texts(css(".readout .entry div > *")) == expected.readout(plain, row.from)
  }
}

// Drawing is slow, so this has a dozen seeds. The rules meet many more forms in statement.tests.
test "the names, dates, tiers and prices agree with the model, on invented forms" {
  set_time_limit(120s)
  var rng = random.new(each(0..12))
  days_waited = rng.below(400)

  // A wait that comes before the first tab counts twice on the page's clock.
  open_tab("/review").close()
  wait(24h * days_waited)
  today = days_from(samples.day("2027-03-01"), days_waited)
  tab = open_tab("/review")
  for _ in 0..10 {
    (filed, plain) = filed_before(edit rng, today)
    tab.store(:local, "benefits-change-form", json.encode(filed))
    expect_review(tab, plain, filed.signed_on() is not none)
    expect_readouts(tab, plain)
  }
}

// These are too rare for the seeds above to meet.
test "so do those of invented forms where someone is dropped and put back on one day" {
  set_time_limit(120s)
  var rng = random.new(1), found = 0
  tab = open_tab("/review")
  while found < 6 {
    (filed, plain) = filed_before(edit rng, samples.day("2027-03-01"))
    drops = plain.rows.filter(row => row.after is none)
    if drops.all(row => plain.plan_on(row.person, row.benefit, row.from) is none) { continue }
    tab.store(:local, "benefits-change-form", json.encode(filed))
    expect_review(tab, plain, filed.signed_on() is not none)
    found += 1
  }
}

test "so do those of invented forms whose way of paying is changed after signing" {
  set_time_limit(120s)
  today = samples.day("2027-03-01")
  var rng = random.new(2), found = 0, too_late = 0, partway = 0
  tab = open_tab("/review")
  while found < 8 or too_late == 0 or partway == 0 {
    (filed, plain) = filed_before(edit rng, today, signed_within: 30)
    if filed.signed_on() is none { continue }
    tab.store(:local, "benefits-change-form", json.encode(filed))
    taking = payroll_model.pay_for(plain).checks.filter(it => it.settlement > 0)
    fixed = taking.count(it => it.payday < days_from(today, 5))
    expect tab.is_visible("All at once") == (fixed < taking.size)
    if fixed == taking.size {
      if fixed > 0 { too_late += 1 }
      continue
    }

    tab.click("All at once")
    expect_review(tab, plain, true, choices: [Chosen { way: :at_once, day: today }])
    expect tab.is_visible("Way of paying changed on Mar 1, 2027")
    found += 1
    if fixed > 0 { partway += 1 }
  }
}

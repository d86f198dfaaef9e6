// What the question before reopening a signed form warns of.
import json
import random
import test_tabs { BrowserTab, css, open_tab, wait }
import ../rules/filing { signed_unchecked }
import ../rules/invented { Invented, days_from, invent }
import ../rules/model { Model }
import ../rules/payroll_model
import ../rules/plans { Benefit }
import ../rules/samples { day }
import ./expected_review { in_a_sentence }
import ./steps {
  add_event, balance, click_each, open_married, open_next_after_mia, open_signed_for_mia, paychecks,
  open_days_later, tick_all_and_sign,
}

with test_tabs

const mia_loses = "Mia would lose medical coverage."
const twice = "If this form was handed in, signing again can count the same days twice."

// The question's sentences, apart from those that it always has.
fn warned(tab: BrowserTab) -> List<Text> {
  sentences = tab.texts(css("dialog p")).join(" ").replace(". ", ".\n").lines()
  expect sentences.any(it => it.starts_with("Your signature will be removed"))
  sentences
    .filter(it => not it.starts_with("Your signature") and not it.ends_with("instead."))
    .map(it => "{it}")
}

fn ask(tab: BrowserTab) -> List<Text> {
  tab.click("Reopen the form")
  warned(tab)
}

test "the question names a baby once her deadline has passed, and declining leaves it signed" {
  signed = open_signed_for_mia()
  expect ask(signed) == []
  tab = open_days_later(signed, 1)
  expect ask(tab) == [mia_loses]
  tab.click("Cancel")
  expect tab.is_visible("Signed on Mar 1, 2027.")
}

test "from the payday that the form reaches, it warns of counting days twice" {
  // These are March 14 and March 15.
  early = open_days_later(open_signed_for_mia(born: "2027-02-01"), 13)
  expect ask(early) == []
  expect ask(open_days_later(early, 1)) == [twice]
}

test "a yes that comes after the deadline's midnight is asked for again, with her name" {
  open_signed_for_mia().close()
  wait(14h + 59m + 30s)
  tab = open_tab("/review")
  expect ask(tab) == []
  wait(35s)
  tab.click("Reopen")
  expect warned(tab) == [mia_loses]
  tab.click("Reopen")
  expect not tab.is_visible("Signed on Mar 1, 2027.") and tab.count(css("dialog p")) == 0
}

test "it names each person in turn, with all the benefits that they'd lose" {
  signed = open_married(wedding: "2027-01-30")
  click_each(signed, ["Dental Basic", "Dental for Wren"])
  tick_all_and_sign(signed)
  expect balance(signed) == "You owe a back premium of $373.50."
  tab = open_days_later(signed, 1)
  tab.click("Reopen the form")
  expect tab.texts(css("dialog p"))[0].starts_with(
    "Dan would lose dental coverage. Pia would lose medical coverage. Wren would lose medical and dental coverage."
  )
}

test "a next form that's reopened keeps what the earlier form left it" {
  set_time_limit(120s)
  signed = open_next_after_mia()
  add_event(signed, "Birth", tick: ["Mia"])
  click_each(signed, ["Changes", "ClearSight"])
  tick_all_and_sign(signed)

  // This is March 15.
  tab = open_days_later(signed, 10)
  expect ask(tab) == [twice]
  tab.click("Reopen")
  expect balance(tab) == "You owe a back premium of $7.88."
  expect paychecks(tab)[..2] == [
    "Mar 15, 2027 Too soon for this form | $248.50 | +$100.00 From an earlier form | $348.50",
    "Mar 31, 2027 | $251.12 | +$7.88 Back premium +$55.00 From an earlier form | $314.00",
  ]
  tab.click("Coverage")
  expect tab.count(css(".tile input:enabled")) == 0
}

// Nothing that's invented starts more than 60 days before signing, or a month after reopening.
fn expected_losses(signed: Model, draft: Model) -> List<Text> {
  days = days_from(signed.given.today, -61).through(days_from(draft.given.today, 32))
  signed.people.filter_map(person => {
    lost = Benefit.all.filter(benefit => days.any(on => {
      signed.plan_on(person, benefit, on) is not none and draft.plan_on(person, benefit, on) is none
    }))

    if lost.is_empty() { return none }
    "{person.name} would lose {in_a_sentence(lost.map(benefit => "{benefit.name}"))} coverage."
  })
}

test "it names just those whom the draft leaves without a benefit, on invented forms" {
  set_time_limit(120s)
  var rng = random.new(each(0..3)), named = 0
  today = day("2027-03-01")
  tab = open_tab("/family")
  while named < 8 {
    given = invent(edit rng, days_from(today, -rng.below(45)))
    tab.store(
      :local,
      "benefits-change-form",
      json.encode(signed_unchecked(given.form, given.today)),
    )
    signed = Model(given)
    var expected = expected_losses(signed, Model(Invented { ..given, today }))
    named += expected.size
    if payroll_model.pay_for(signed).checks.any(it => not it.is_too_soon and it.payday <= today) {
      expected.push(twice)
    }

    expect ask(tab) == expected
    tab.click("Cancel")
  }
}

import random
import ./invented { days_from, invent }
import ./payroll_model { Chosen }
import ./plans { Plan }
import ./samples { dan, day, full_consent, theo }

// Signs with none of the checks, as an earlier version of the page might have.
pub fn signed_unchecked(form: Form, day: Date) -> Filing {
  Filing { form, signing: Signing { day } }
}

// The last day to add Theo is February 25.
fn draft() -> Filing {
  var filled = Form()
  for person in [dan, theo] {
    _ = filled.save_person(none, person.name, person.relation, person.born)
  }

  baby = filled.household.family.people[1].id
  filled.set_current_plan(:medical, Plan.saver)
  birth = filled.save_event(none, :birth, theo.born, [baby])
  filled.change_wish(birth, :medical, wish => wish.added = [baby])
  Filing { form: filled }
}

fn consent_on(filed: Filing, today: Str) -> Consent { full_consent(filed, day(today)) }

fn signed_in_time() -> Filing {
  var filed = draft()
  filed.sign(consent_on(draft(), "2027-02-25"), day("2027-02-25"))
  filed
}

fn adds_theo(filed: Filing, today: Str) -> Bool {
  not filed.history(day(today)).on(theo.born).medical.dependents.is_empty()
}

test "a draft is judged as of today, and a signed form as of its signing day" {
  days = ["2026-12-26", "2026-12-27", "2027-02-25", "2027-02-26", "2200-12-31"]
  expect days.map(today => adds_theo(draft(), today)) == [false, true, true, false, false]
  expect days.all(today => adds_theo(signed_in_time(), today))
}

test "an old signature doesn't let a lapsed change be signed for again" {
  var filed = signed_in_time()
  consent = consent_on(filed, "2027-02-26")
  expect filed.sign(consent, day("2027-02-26")) fails :outdated
  expect filed == signed_in_time()
}

test "an edit starts the clock again, unless it changes nothing" {
  var filed = signed_in_time(), edited = draft().form
  filed.update(edited)
  expect adds_theo(filed, "2027-02-26")
  edited.set_lives_in_area(false)
  filed.update(edited)
  expect filed.signed_on() is none and not adds_theo(filed, "2027-02-26")
}

// December's premium is $52.71, and January's and February's are $98.00, against $44.00.
test "signing takes a tick for just the amount that's owed" {
  var filed = draft()
  consent = Consent {
    ..consent_on(filed, "2027-02-25"),
    agreed_to_owe: each<Usd?>(none, 0.00, 116.70, 116.72),
  }

  expect filed.sign(consent, day("2027-02-25")) fails :unacknowledged_debt(owed) and owed == 116.71
  expect filed == draft()
}

test "paychecks that have changed since they were shown can't be signed for" {
  var filed = draft(), edited = draft().form
  consent = consent_on(filed, "2027-02-25")
  edited.set_repayment(:at_once)
  filed.update(edited)
  expect filed.sign(consent, day("2027-02-25")) fails :outdated
}

test "choosing how to pay in step 4 is an edit like any other" {
  var filed = signed_in_time(), edited = draft().form
  edited.set_repayment(:at_once)
  filed.update(edited)
  expect filed.signed_on() is none
}

fn changed_to_at_once(today: Str) -> Filing {
  var filed = signed_in_time()
  filed.change_repayment(:at_once, day(today))
  filed
}

fn settlements(filed: Filing, today: Str) -> List<Usd> {
  filed.payroll(day(today)).listed().map(it => it.settlement).filter(amount => amount != 0)
}

test "changing how a signed form is paid keeps the signature, the baby and the balance" {
  // These are the signing day, a day past the deadline, and a clock that's far behind.
  today = each("2027-02-25", "2027-02-26", "2020-01-01")
  filed = changed_to_at_once(today)
  expect filed.signed_on() == day("2027-02-25") and filed.repayment_changed_on() == day(today)
  expect adds_theo(filed, today) and filed.payroll(day(today)).balance == 116.71
  expect settlements(signed_in_time(), today) == [100.00, 16.71]
  expect settlements(filed, today) == [116.71]
}

test "a choice that comes too late for the last installment does nothing" {
  expect changed_to_at_once("2027-03-26").repayment_changed_on() == day("2027-03-26")
  expect changed_to_at_once(each("2027-03-27", "2200-12-31")) == signed_in_time()
}

test "a late change that was saved when it reached every payday opens with the figures it had" {
  saved = `{"form":{"household":{"family":{"people":[{"id":1,"name":"Dan","relation":"employee","born":"1979-05-14"},{"id":2,"name":"Theo","relation":"child","born":"2026-12-27"}]},"current":{"medical":{"plan":"saver","dependents":[]},"dental":{"dependents":[]},"vision":{"dependents":[]}},"events":[{"id":3,"kind":"birth","date":"2026-12-27","named":[2]}],"lives_in_area":true},"wishes":{"entries":[{"event":3,"benefit":"medical","wish":{"plan":"keep","added":[2],"dropped":[]}}]},"repayment":"at_once","carried":[],"next_id":4},"signed_on":"2027-02-25","repayment_changed_on":"2027-03-20"}`
  expect settlements(json.decode<Filing>(saved), "2027-03-20") == [116.71]
}

test "reopening forgets which paychecks a change came too late for" {
  var filed = changed_to_at_once("2027-03-20")
  filed.withdraw_signature()
  expect settlements(filed, "2027-02-25") == [116.71]
}

fn shares_of(filed: Filing, today: Date) -> List<(Date, Int)> {
  taking = filed.payroll(today).listed().filter(it => it.settlement != 0)
  taking.map(it => (it.payday, it.settlement.units))
}

// The days may run backward, as a device's clock can.
test "however often the way changes, the paychecks take the back premium once" (seed: u32) {
  set_time_limit(120s)
  var rng = random.new(seed), today = days_from(day("2027-01-01"), rng.below(730))
  var filed = Filing()
  while filed.payroll(today).balance <= 100.00 {
    given = invent(edit rng, today)
    filed = signed_unchecked(given.form, today)
  }

  owed = filed.payroll(today).balance.units
  var expected = shares_of(filed, today), choices = List<Chosen>()
  (first, signed_for) = (expected[0].0, filed.form.repayment)
  for _ in 0..8 {
    today = days_from(today, rng.between(-3, 12))
    way: Repayment = if rng.chance(0.5) { :at_once } else { :installments }
    expect filed.can_change_repayment(today) == expected.any(it => it.0 >= days_from(today, 5))
    if way != filed.form.repayment { choices.push(Chosen { way, day: today }) }
    expected = payroll_model.shares(owed, first, signed_for, choices)
    filed.change_repayment(way, today)
    filed = json.decode<Filing>(json.encode(filed))
    expect shares_of(filed, today) == expected and expected.sum(it => it.1) == owed
  }
}

test "choosing the present way isn't a change, but going back is" {
  var filed = changed_to_at_once("2027-02-26")
  filed.change_repayment(:at_once, day("2027-02-27"))
  expect filed == changed_to_at_once("2027-02-26")
  filed.change_repayment(:installments, day("2027-02-28"))
  repayment_change = RepaymentChange { day: day("2027-02-28"), paychecks_missed: 0 }
  expect filed
    == Filing { ..signed_in_time(), signing: Signing { day: day("2027-02-25"), repayment_change } }
}

test "a choice that comes after the form was reopened or carried forward does nothing" {
  today = day("2027-02-25")
  before = each(draft(), signed_in_time().next(day("2027-02-25")))
  var filed = copy before
  filed.change_repayment(:at_once, today)
  expect filed == before
}

test "any other edit still removes the signature, and the day of the change with it" {
  var filed = changed_to_at_once("2027-02-26")
  var edited = copy filed.form
  filed.update(edited)
  expect filed == changed_to_at_once("2027-02-26")
  edited.set_lives_in_area(false)
  filed.update(edited)
  expect filed == Filing { form: edited }
}

test "a new signature covers the way of paying as it stands" {
  var filed = changed_to_at_once("2027-02-25")
  consent = consent_on(filed, "2027-02-25")
  filed.sign(consent, day("2027-02-25"))
  expect filed.form.repayment == :at_once and filed.repayment_changed_on() is none
}

test "a form that was saved before forms could be carried forward still opens" {
  saved = `{"form":{"household":{"family":{"people":[{"id":1,"name":"Dan","relation":"employee","born":"1979-05-14"},{"id":2,"name":"Theo","relation":"child","born":"2026-12-27"}]},"current":{"medical":{"plan":"saver","dependents":[]},"dental":{"dependents":[]},"vision":{"dependents":[]}},"events":[{"id":3,"kind":"birth","date":"2026-12-27","named":[2]}],"lives_in_area":true},"wishes":{"entries":[{"event":3,"benefit":"medical","wish":{"plan":"keep","added":[2],"dropped":[]}}]},"next_id":4},"signed_on":"2027-02-25"}`
  expect json.decode<Filing>(saved) == signed_in_time()
  opened = json.decode<Filing>(saved).form
  expect opened.repayment == :installments and opened.household.earlier is none
  expect json.decode<Filing>(saved).repayment_changed_on() is none
}

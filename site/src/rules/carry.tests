// Invented forms are carried forward, and set beside the model of the form that was signed.
import random
import ./cautions
import ./conflicts
import ./filing { signed_unchecked }
import ./invented { days_from, invent }
import ./mistakes
import ./model { Model }
import ./payroll { Payroll }
import ./payroll_model
import ./plans { Benefit }
import ./samples
import ./wishes { Wish }

data Carried { plain: Model, signed: History, next: History, next_pay: Payroll }

// Each is tried on some day from its signing on, and again on the day that a refusal names. Forms
// that have a conflict count too, since an earlier version of the page could have signed them.
fn carried_from(seed: Int) -> List<Carried> {
  var rng = random.new(seed), all = List<Carried>()
  for _ in 0..10 {
    signed_on = days_from(samples.day("2027-01-01"), rng.below(365))
    var given = invent(edit rng, signed_on)
    if rng.chance(0.3) { given.form.set_repayment(:at_once) }
    plain = Model(given)
    filed = signed_unchecked(given.form, signed_on)
    var today = days_from(signed_on, if rng.chance(0.5) { 0 } else { rng.below(70) })
    starts = plain.rows.filter(row => row.event.kind != :aged_out).map(row => row.from)
    if starts.max() is some(last) and today < last {
      for early in [today, days_from(last, -1)] {
        expect filed.next(early) fails :pending(named) and named == last
      }

      today = last
    }

    all.push(Carried {
      plain,
      signed: filed.history(today),
      next: filed.next(today).history(today),
      next_pay: filed.next(today).payroll(today),
    })
  }

  all
}

test "the next form has the plans and prices that were signed for" (seed: u32) {
  set_time_limit(120s)
  for Carried { plain, next, .. } in carried_from(seed) {
    family = next.household.family
    entered = Statement(next).changes.filter(change => change.event.kind != :aged_out)
    for from in plain.period_starts() {
      day = max(from else next.as_of, next.as_of)
      if entered.any(change => change.event.start() <= day) { continue }
      expect next.on(day).monthly_total(family).units == plain.total_cents(day)
      for person in plain.people {
        for benefit in Benefit.all {
          held = if family.people.has(person) {
            next.on(day).of(benefit).plan_for(person)
          } else {
            none
          }

          expect held == plain.plan_on(person, benefit, day)
        }
      }
    }
  }
}

test "the next form has the paychecks that were signed for, and lists all that's left" (seed: u32) {
  set_time_limit(120s)
  for Carried { plain, next, next_pay, .. } in carried_from(seed) {
    expect next_pay.terms == :installments
    listed = next_pay.listed()
    for owed in payroll_model.pay_for(plain).checks {
      if owed.payday >= next.as_of and owed.settlement != 0 {
        expect listed.any(it => it.payday == owed.payday)
      }
    }

    // Paychecks that are too soon for the new form stay as they were, whatever its events do.
    is_uneventful = Statement(next).changes.all(change => change.event.kind == :aged_out)
    for paycheck in listed.filter(it => is_uneventful or it.is_too_soon) {
      expect paycheck.total().units == payroll_model.total_on(plain, paycheck.payday)
    }
  }
}

test "the next form has the later events with their choices, the new address, and no mistake" (
  seed: u32,
) {
  set_time_limit(120s)
  for Carried { signed, next, .. } in carried_from(seed) {
    home = next.household
    var is_in_county = signed.household.lives_in_area
    for event in signed.household.events.sorted_by(it => it.date) {
      is_kept =
        home.events.any(it => (it.id, it.kind, it.date) == (event.id, event.kind, event.date))
      if event.date > signed.as_of {
        expect is_kept
          == (event.named.is_empty() or home.family.people.any(it => event.named.has(it.id)))
      } else {
        expect not is_kept or event.kind == :divorce
        if event.kind is :moved_in | :moved_out { is_in_county = event.kind == :moved_in }
      }

      for benefit in Benefit.all {
        expect next.wishes.get(event.id, benefit)
          == if is_kept { signed.wishes.get(event.id, benefit) } else { Wish {} }
      }
    }

    expect home.lives_in_area == is_in_county
    expect mistakes.find(home) is none
  }
}

test "the next form makes nobody eligible or ineligible, and warns of whoever overstays" (
  seed: u32,
) {
  set_time_limit(120s)
  for Carried { plain, signed, next, .. } in carried_from(seed) {
    // A divorce that names the employee's own child is itself wrong about who's eligible.
    if conflicts.first(signed) is some(:own_child_divorced(_) | :stepchild_kept(_)) { continue }
    today = next.as_of
    for person in plain.people {
      reason = signed.household.why_ineligible(person, today, today)

      // A stepchild who is about to age out stays on without the divorce.
      is_ending =
        plain.rows.any(row => row.person == person and today < row.from <= days_from(today, 31))
      if reason == :divorced and is_ending { continue }
      is_eligible = next.household.family.people.has(person)
        and next.household.why_ineligible(person, today, today) is none
      expect is_eligible == (reason is none)
      if reason == :divorced
          and cautions.find(signed).has(:covered_too_long(person))
          and next.on(today).covers(person) {
        expect cautions.find(next).has(:covered_too_long(person))
      }
    }
  }
}

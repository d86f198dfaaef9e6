// Three filled-in forms to look at or start from. Their dates follow today's, so they never go
// stale.
import time { Date }
import ./rules/calendar { EnteredDate }
import ./rules/family { PersonId }
import ./rules/form { Form }
import ./rules/plans { Benefit, Plan }

pub table Example | label: Str {
  baby            | "A new baby"
  wedding         | "A wedding"
  move            | "A move"
}

pub table story(example: Example) -> Str {
  :baby    => "Daniel's son Theo is 12 days old, and is covered from birth. Priya joins the vision plan, and Maya is about to turn 26."
  :wedding => "Rosa married Sam three weeks ago. She adds him and his daughter Wren, and picks a dental plan with braces."
  :move    => "The Lindqvists have left the county for Anna's new job. They lose the HMO, and Anna takes her own medical plan."
}

// Replaces whatever is on the form.
pub fn fill(edit form: Form, example: Example, today: Date) {
  form.clear()
  {
    match example {
      :baby => fill_baby(edit form, today)
      :wedding => fill_wedding(edit form, today)
      :move => fill_move(edit form, today)
    }
  } catch _ {
    panic("an example has a mistake in it")
  }
}

fn ago(today: Date, years: Int = 0, months: Int = 0, days: Int = 0) -> EnteredDate {
  today.plus_months(-12 * years - months)?.plus_days(-days) else panic("today is too early")
}

fn hold(edit form: Form, plan: Plan, dependents: [PersonId]) {
  form.set_current_plan(plan.benefit, plan)
  for id in dependents { form.set_currently_covered(plan.benefit, id, true) }
}

fn fill_baby(edit form: Form, today: Date) {
  _ = form.save_person(none, "Daniel Okafor", :employee, ago(today, years: 47, days: 131))
  priya = form.save_person(none, "Priya Okafor", :spouse, ago(today, years: 39, days: 58))
  maya = form.save_person(none, "Maya Okafor", :child, ago(today, years: 25, months: 10, days: 3))
  theo = form.save_person(none, "Theo Okafor", :child, ago(today, days: 12))
  hold(edit form, :alder_hmo, [priya, maya])
  hold(edit form, :dental_basic, [priya, maya])
  hold(edit form, :clear_sight, [maya])

  birth = form.save_event(none, :birth, ago(today, days: 12), [theo])
  form.change_wish(birth, :medical, wish => wish.added = [theo])
  form.change_wish(birth, :vision, wish => wish.added = [priya])
}

fn fill_wedding(edit form: Form, today: Date) {
  _ = form.save_person(none, "Rosa Delgado", :employee, ago(today, years: 34, days: 203))
  sam = form.save_person(none, "Sam Whitlock", :spouse, ago(today, years: 36, days: 77))
  wren = form.save_person(none, "Wren Whitlock", :child, ago(today, years: 11, days: 290))
  hold(edit form, :saver, [])
  hold(edit form, :dental_basic, [])

  wedding = form.save_event(none, :marriage, ago(today, days: 21), [sam, wren])
  for benefit in [Benefit.medical, :dental] {
    form.change_wish(wedding, benefit, wish => wish.added = [sam, wren])
  }

  form.change_wish(wedding, :dental, wish => wish.plan = :choose(:dental_plus))
}

fn fill_move(edit form: Form, today: Date) {
  _ = form.save_person(none, "Jo Lindqvist", :employee, ago(today, years: 41, days: 19))
  anna = form.save_person(none, "Anna Lindqvist", :spouse, ago(today, years: 42, days: 240))
  nils = form.save_person(none, "Nils Lindqvist", :child, ago(today, years: 8, days: 101))
  for plan in [Plan.alder_hmo, :dental_plus, :clear_sight] { hold(edit form, plan, [anna, nils]) }

  _ = form.save_event(none, :moved_out, ago(today, days: 4), [])
  job = form.save_event(none, :gained_other, ago(today, days: 9), [anna])
  form.change_wish(job, :medical, wish => wish.dropped = [anna])
}

// The words that several screens use for the same things.
import locale
import time { Date }
import ./event_wording
import ./rules/calendar
import ./rules/conflicts { Conflict }
import ./rules/events { Event }
import ./rules/family { Person }
import ./rules/filing { NotYet }
import ./rules/form { Form, Refusal }
import ./rules/history { History }
import ./rules/plans { Benefit, Usd }
import ./rules/reopening { Risks }
import ./rules/statement { Loss, Period }

pub fn money(amount: Usd) -> Text { locale.money(amount, "USD") }

pub fn difference(amount: Usd) -> Text {
  if amount == 0 {
    "same price"
  } else if amount > 0 {
    "+{money(amount)}"
  } else {
    "−{money(-amount)}"
  }
}

pub fn balance(amount: Usd) -> Text {
  if amount == 0 {
    "This form has no balance to pay or refund."
  } else if amount > 0 {
    "You owe a back premium of {money(amount)}."
  } else {
    "You're due a refund of {money(-amount)}."
  }
}

pub fn benefits(list: [Benefit]) -> Text { locale.list(list.map(benefit => "{benefit.name}")) }

pub fn period(priced: Period) -> Text {
  if priced.from is some(from) { "From {locale.date(from)}" } else { "Before" }
}

// This follows the person's name.
pub fn loss(lost: Loss, history: History) -> Text {
  ending = "loses {benefits(lost.benefits)} coverage after {last_day(lost.event)}"
  restored = lost.restored(history)
  if restored.is_empty() { return ending }
  "{ending}, but another event restores {benefits(restored)} with no gap"
}

pub fn age(person: Person, today: Date) -> Text {
  months = person.born.months_until(today)
  if months >= 24 { return "age {months / 12}" }
  if months >= 1 { return "{months.with_noun("month", "months")} old" }
  "newborn"
}

// The last day of any coverage that this event ends.
pub fn last_day(event: Event) -> Text { locale.date(calendar.days_after(event.start(), -1)) }

pub fn deadline(event: Event) -> Text {
  locale.date(event.deadline() else panic("every event that can be entered has a deadline"))
}

pub const start_over = "start over, which forgets what earlier forms still take from your paychecks"

// How to take someone off the current coverage, which a next form can't do in step 2.
pub fn untick(form: Form, and_then: Str = "") -> Text {
  if form.is_next() { start_over } else { "untick them in step 2{and_then}" }
}

pub fn refusal(reason: Refusal, form: Form) -> Text {
  match reason {
    :mistake(:no_name) => "Enter a name."
    :mistake(:same_name(name)) =>
      "There's already a {name} on this form. Add an initial or “Jr.” to tell them apart."
    :mistake(:names_nobody) => "Choose who this happened to."
    :mistake(:names_wrong_people) => "A marriage or a divorce has to include your spouse."
    :mistake(:before_birth(name)) =>
      "That would date one of {name}'s life events before they were born."
    :mistake(:repeated) => "That event is already on this form."
    :mistake(:divorce_before_marriage) => "The divorce has to come after the marriage."
    :outdated => "This form was changed in another tab. Close this and try again."
    :still_covered(name) => "{name} is on your current coverage, which only a life event can end. If that was a slip, {untick(form)}."
    :still_named(name) => "{name} is part of a life event. Change or remove that event first."
  }
}

pub fn reopening(risks: Risks) -> Text {
  var text = ""
  for forfeit in risks.forfeits {
    text.add("{forfeit.person.name} would lose {benefits(forfeit.benefits)} coverage. ")
  }

  text.add("Your signature will be removed, along with any change whose deadline has passed. ")
  if risks.has_reached_payroll {
    text.add("If this form was handed in, signing again can count the same days twice. ")
  }

  "{text}If you've already handed this form in, use “Start my next form” instead."
}

pub fn not_yet(reason: NotYet) -> Text {
  match reason {
    :unsigned => "Sign this form before you start the next one."
    :pending(day) => "A change that you signed for has yet to start. You can start your next form on {locale.date(day)}."
  }
}

pub fn conflict(found: Conflict, form: Form) -> Text {
  match found {
    :reaches_back(event, day) => "“{event_wording.title(event, form.household.family)}” would change your coverage from before {locale.date(day)}, when an earlier form last changed it, so this form can't be signed with that change. Call the benefits office by {deadline(event)}."
    :own_child_divorced(child) => "{child.name} is your own child, so a divorce can't end their coverage. Before you sign, untick them in the divorce."
    :covered_before_birth(baby) => "{baby.name} is marked as covered already, but wasn't born when these changes start, so the prices would be wrong. Before you sign, {untick(form, and_then: ", and add them under their birth")}."
    :covered_before_wedding(spouse) => "{spouse.name} is marked as covered already, but you weren't married when these changes start, so the prices would be wrong. Before you sign, {untick(form, and_then: ", and add them under the marriage")}."
    :covered_while_engaged(spouse) => "{spouse.name} is marked as covered already, but your wedding is still to come. Before you sign, {untick(form)}."
    :stepchild_kept(child) => "{child.name} is your stepchild, so the divorce ends their coverage. Before you sign, tick them in the divorce, or enter their adoption if there was one."
  }
}

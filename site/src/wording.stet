// The words that several screens use for the same things.
import locale
import time { Date }
import ./rules/calendar
import ./rules/events { Event }
import ./rules/family { Person }
import ./rules/form { Refusal }
import ./rules/history { History }
import ./rules/plans { Benefit, Usd }
import ./rules/statement { Loss, Period }

pub fn money(amount: Usd) -> Text { locale.money(amount, "USD") }

pub fn difference(amount: Usd) -> Text {
  if amount == 0 {
    "same price"
  } else if amount > 0 {
    "+{money(amount)}"
  } else {
    "−{money(-amount)}"
  }
}

pub fn balance(amount: Usd) -> Text {
  if amount == 0 {
    "This form has no balance to pay or refund."
  } else if amount > 0 {
    "You owe a back premium of {money(amount)}."
  } else {
    "You're due a refund of {money(-amount)}."
  }
}

pub fn benefits(list: [Benefit]) -> Text { locale.list(list.map(benefit => "{benefit.name}")) }

pub fn period(priced: Period) -> Text {
  if priced.from is some(from) { "From {locale.date(from)}" } else { "Before" }
}

// This follows the person's name.
pub fn loss(lost: Loss, history: History) -> Text {
  ending = "loses {benefits(lost.benefits)} coverage after {last_day(lost.event)}"
  restored = lost.restored(history)
  if restored.is_empty() { return ending }
  "{ending}, but another event restores {benefits(restored)} with no gap"
}

pub fn age(person: Person, today: Date) -> Text {
  months = person.born.months_until(today)
  if months >= 24 { return "age {months / 12}" }
  if months >= 1 { return "{months.with_noun("month", "months")} old" }
  "newborn"
}

// The last day of any coverage that this event ends.
pub fn last_day(event: Event) -> Text { locale.date(calendar.days_after(event.start(), -1)) }

pub fn deadline(event: Event) -> Text {
  locale.date(event.deadline() else panic("every event that can be entered has a deadline"))
}

// Why a person or an event couldn't be saved.
pub fn refusal(reason: Refusal) -> Text {
  match reason {
    :mistake(:no_name) => "Enter a name."
    :mistake(:same_name(name)) =>
      "There's already a {name} on this form. Add an initial or “Jr.” to tell them apart."
    :mistake(:names_nobody) => "Choose who this happened to."
    :mistake(:names_wrong_people) => "A marriage or a divorce has to include your spouse."
    :mistake(:before_birth(name)) =>
      "That would date one of {name}'s life events before they were born."
    :mistake(:repeated) => "That event is already on this form."
    :mistake(:divorce_before_marriage) => "The divorce has to come after the marriage."
    :outdated => "This form was changed in another tab. Close this and try again."
  }
}

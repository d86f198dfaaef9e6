// How each kind of life event is described.
import locale
import time { Date }
import ./rules/events { Event, Kind }
import ./rules/family { Family, age_limit }
import ./rules/household { Household, Ineligibility }
import ./rules/plans { hmo_area }

pub fn label(kind: Kind) -> Text {
  match kind {
    :aged_out => "A child turns {age_limit}"
    :birth => "Birth"
    :adoption => "Adoption"
    :marriage => "Marriage"
    :divorce => "Divorce"
    :moved_out => "Move out of {hmo_area}"
    :moved_in => "Move into {hmo_area}"
    :moved_nearby => "Other move"
    :lost_other => "Lost other coverage"
    :gained_other => "Gained other coverage"
  }
}

pub table permits(kind: Kind) -> Str {
  :aged_out     => "Their coverage ends with the month of their birthday, whether or not you send a form."
  :birth        => "You can enroll, add the baby and your spouse, and change your medical plan."
  :adoption     => "You can enroll, add the child and your spouse, and change your medical plan."
  :marriage     => "You can enroll, add your spouse and stepchildren, and change any plan. You and your own children can also leave, to join your spouse's insurance."
  :divorce      => "Your former spouse and stepchildren leave every plan. You can enroll, and add your own children."
  :moved_out    => "You can change your medical plan, and you can't keep the Alder HMO."
  :moved_in     => "You can change your medical plan, and the Alder HMO opens to you."
  :moved_nearby => "A move that doesn't cross the Alder County line opens no changes."
  :lost_other   => "You can enroll, add those who lost it, and change your medical plan."
  :gained_other => "You can drop those who gained it. If you gained it yourself, you can cancel a plan for everyone."
}

pub fn title(event: Event, family: Family) -> Text {
  named = family.people.filter(person => event.named.has(person.id))
  names = locale.list(named.map(person => person.name))
  spouse = named.first_where(person => person.relation == :spouse)?.name else names
  match event.kind {
    :aged_out => "{names} turns {age_limit}"
    :birth => "Birth of {names}"
    :adoption => "Adoption of {names}"
    :marriage => "Marriage to {spouse}"
    :divorce => "Divorce from {spouse}"
    :lost_other => "{names} lost other coverage"
    :gained_other => "{names} gained other coverage"
    :moved_out | :moved_in | :moved_nearby => label(event.kind)
  }
}

// This follows the event's title, or "This".
pub fn why_moot(event: Event, home: Household, today: Date) -> Text {
  var text =
    "opens no changes, since it names nobody who's eligible on {locale.date(event.start())}."
  for person in home.family.people {
    if event.named.has(person.id)
        and home.why_ineligible(person, event.start(), today) is some(reason) {
      text.add(" {person.name} {explain(reason)}.")
    }
  }

  text
}

table explain(reason: Ineligibility) -> Str {
  :not_born or :not_joined => "isn't yet part of your family"
  :divorced                => "isn't eligible after the divorce"
  :too_old                 => "is over the age limit by then"
}

pub fn time_left(event: Event, today: Date) -> Text {
  deadline = event.deadline() else return "Automatic"
  match event.status(today) {
    :upcoming => "Opens {locale.date(event.date)}"
    :closed => "Deadline passed"
    :open if deadline == today => "Last day"
    :open => "{time.days_between(today, deadline).with_noun("day", "days")} left"
  }
}

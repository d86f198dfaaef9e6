// Finds entries that can't all be true, so that the form can refuse them.
import ./events { Event, Kind }
import ./family { Family, Relation, name_key }
import ./household { Household }

pub type Mistake =
  | no_name
  | same_name(Text)
  | names_nobody
  | names_wrong_people
  | before_birth(name: Text)
  | repeated
  | divorce_before_marriage

pub table can_name(kind: Kind, relation: Relation) -> Bool {
  :birth or :adoption          | :child            => true
  :marriage or :divorce        | :spouse or :child => true
  :lost_other or :gained_other | _                 => true
  _                            | _                 => false
}

pub fn find(home: Household) -> Mistake? {
  claim if result is none {
    every event in home.events { event.kind != :aged_out }
  }

  if in_names(home.family) is some(mistake) { return mistake }
  for event in home.events {
    if in_event(event, home.family) is some(mistake) { return mistake }
    for other in home.events {
      if other.id != event.id and between(event, other) is some(mistake) { return mistake }
    }
  }

  none
}

// The review page lists people by name, so no two can share one.
fn in_names(family: Family) -> Mistake? {
  var seen = Set<Text>()
  for person in family.people {
    name = name_key(person.name)
    if name.is_blank() { return :no_name }
    if seen.has(name) { return :same_name(person.name) }
    seen.add(name)
  }

  none
}

fn in_event(event: Event, family: Family) -> Mistake? {
  named = family.people.filter(person => event.named.has(person.id))
  is_complete = match event.kind {
    :birth => named.size == 1
    :marriage | :divorce => named.any(person => person.relation == :spouse)
    :adoption | :lost_other | :gained_other => not named.is_empty()
    :moved_out | :moved_in | :moved_nearby => true
    :aged_out => false
  }

  if not is_complete {
    return if named.is_empty() { :names_nobody } else { :names_wrong_people }
  }

  if named.any(person => not can_name(event.kind, person.relation)) { return :names_wrong_people }
  named.first_where(person => event.date < person.born).map(person => :before_birth(person.name))
}

fn between(event: Event, other: Event) -> Mistake? {
  if event.kind == :divorce and other.kind == :marriage and event.date <= other.date {
    return :divorce_before_marriage
  }

  if event.kind != other.kind { return none }
  shares_someone = event.named.is_empty() or event.named.any(id => other.named.has(id))
  happens_once = event.kind is :birth | :adoption | :marriage | :divorce
  if shares_someone and (happens_once or event.date == other.date) { :repeated } else { none }
}

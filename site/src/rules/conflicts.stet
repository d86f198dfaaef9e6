// Entries that contradict each other, so that the statement would be wrong. Mending one can take
// several edits, so a draft may have them, but it can't be signed.
import time { Date }
import ./events { Event }
import ./family { Person }
import ./handbook
import ./history { History }
import ./household { Household }

pub type Conflict = own_child_divorced(Person) | stepchild_kept(Person)

pub fn first(history: History) -> Conflict? {
  claim (result is none)
    == handbook.divorce_takes_the_right_children(history.household, history.today)

  (home, today) = (history.household, history.today)
  for event in home.events {
    if event.kind != :divorce or event.date > today { continue }
    for person in home.family.people {
      if person.relation == :child and in_divorce(home, today, event, person) is some(conflict) {
        return conflict
      }
    }
  }

  none
}

fn in_divorce(home: Household, today: Date, divorce: Event, child: Person) -> Conflict? {
  arrivals = home.events.filter(event => event.welcomes(child))

  // A stepchild who's adopted before the divorce's changes start never has to leave.
  is_own =
    arrivals.any(it => it.kind != :marriage and it.date < divorce.start() and it.date <= today)
  if divorce.must_drop(child) {
    if is_own { return :own_child_divorced(child) }
  } else if not is_own and arrivals.any(it => it.kind == :marriage) {
    return :stepchild_kept(child)
  }

  none
}

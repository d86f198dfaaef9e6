// The life events that the employer recognizes: what each permits, from when and for how long.
import time { Date }
import ./calendar
import ./family { Person, PersonId }
import ./plans { Benefit }

// An event names the people that it happened to, such as the baby, or a new spouse and
// stepchildren.
pub type Who = nobody | named | unnamed | named_or_spouse | unnamed_children

pub type Start = same_day | next_month
pub type Switches = no_plan | medical_plan | any_plan

// A kind that `ends` coverage does so for the people that it names, whatever the employee chooses.
// Nobody enters `aged_out`, which comes from a child's date of birth and has no deadline.
pub table Kind | days: Int? | start: Start | adds: Who | drops: Who | switches: Switches
    | ends: Bool {
  aged_out     | none | :next_month | :nobody           | :nobody  | :no_plan      | true
  birth        | 60   | :same_day   | :named_or_spouse  | :nobody  | :medical_plan | false
  adoption     | 60   | :same_day   | :named_or_spouse  | :nobody  | :medical_plan | false
  marriage     | 30   | :next_month | :named            | :unnamed | :any_plan     | false
  divorce      | 60   | :next_month | :unnamed_children | :nobody  | :no_plan      | true
  moved_out    | 30   | :next_month | :nobody           | :nobody  | :medical_plan | false
  moved_in     | 30   | :next_month | :nobody           | :nobody  | :medical_plan | false
  moved_nearby | 30   | :next_month | :nobody           | :nobody  | :no_plan      | false
  lost_other   | 30   | :next_month | :named            | :nobody  | :medical_plan | false
  gained_other | 30   | :next_month | :nobody           | :named   | :no_plan      | false
}

pub data Event { key id: Int, kind: Kind, date: Date, named: List<PersonId> = [] }
  where date.year <= calendar.last_year + family.age_limit

// People and events share one series of ids, so a birthday can use its child's.
pub fn aging_out(child: Person) -> Event {
  claim result.kind == :aged_out and result.named == [child.id]
  claim result.date.year == child.born.year + 26 and result.date.month == child.born.month

  Event { id: child.id, kind: :aged_out, date: child.limit_birthday(), named: [child.id] }
}

// A person's birth, whether or not it has been entered.
pub fn birth_of(person: Person) -> Event {
  Event { id: person.id, kind: :birth, date: person.born, named: [person.id] }
}

// Whether the employee entered this, which is so of every event but a 26th birthday. Claims spell
// that out, so that a slip here would show.
pub fn Event.is_entered(self) -> Bool { @kind != :aged_out }

// The first day on which the event's changes apply.
pub fn Event.start(self) -> Date {
  claim result >= @date
  claim if @kind is :birth | :adoption {
    result == @date
  } else {
    result == calendar.first_of_next_month(@date)
  }

  match @kind.start {
    :same_day => @date
    :next_month => calendar.first_of_next_month(@date)
  }
}

// The last day on which the event can be used.
pub fn Event.deadline(self) -> Date? {
  claim (result is none) == (@kind == :aged_out)
  claim if result is some(last) {
    time.days_between(@date, last) == if @kind is :birth | :adoption | :divorce { 60 } else { 30 }
  }

  calendar.days_after(@date, try @kind.days)
}

pub type Status = upcoming | open | closed

pub fn Event.status(self, today: Date) -> Status {
  claim (result == :open)
    == (@kind == :aged_out or (@deadline() is some(last) and @date <= today <= last))

  deadline = @deadline() else return :open
  if today < @date { :upcoming } else if today <= deadline { :open } else { :closed }
}

// Whether this is how the person came into the family.
pub fn Event.welcomes(self, person: Person) -> Bool {
  @kind is :birth | :adoption | :marriage and @named.has(person.id)
}

// Whether this is how the person became the employee's own child.
pub fn Event.makes_own(self, person: Person) -> Bool {
  @kind is :birth | :adoption and @named.has(person.id)
}

fn Event.includes(self, who: Who, person: Person) -> Bool {
  is_named = @named.has(person.id)
  match who {
    :nobody => false
    :named => is_named
    :unnamed => not is_named
    :named_or_spouse => is_named or person.relation == :spouse
    :unnamed_children => not is_named and person.relation == :child
  }
}

// Nobody is covered without the employee, so an event that adds anyone lets the employee enroll.
pub fn Event.may_add(self, person: Person) -> Bool {
  if person.relation == :employee { @kind.adds != :nobody } else { @includes(@kind.adds, person) }
}

pub fn Event.may_drop(self, person: Person) -> Bool { @includes(@kind.drops, person) }

pub fn Event.must_drop(self, person: Person) -> Bool {
  @kind.ends and person.relation != :employee and @named.has(person.id)
}

pub fn Event.may_switch(self, benefit: Benefit) -> Bool {
  match @kind.switches {
    :no_plan => false
    :medical_plan => benefit == :medical
    :any_plan => true
  }
}

// The lists that the review page shows. guarantees.stet proves that they leave nothing out, and
// make nothing up.
import time { Date }
import ./coverage { Coverage }
import ./events { Event }
import ./family { Family, Person }
import ./history { History, Step }
import ./plans { Benefit, Plan }

// One person's move between two plans, where none stands for having no coverage.
pub data Change { person: Person, benefit: Benefit, before: Plan?, after: Plan?, event: Event }

// The benefits that one event takes from one person.
pub data Loss { person: Person, benefits: List<Benefit>, event: Event }

// The coverage from one day until the next period begins. The first period has no beginning.
pub data Period { from: Date?, coverage: Coverage }

pub data Statement { changes: List<Change>, losses: List<Loss>, periods: List<Period> }

pub fn Statement.new(history: History) -> Statement {
  spec people = history.household.family.people
  claim every change in result.changes {
    people.has(change.person)
      and any step in history.steps { change == change_of(step, change.person, change.benefit) }
  }

  claim every change in result.changes { change.before != change.after }
  claim every loss in result.losses {
    people.has(loss.person) and any step in history.steps { loss.comes_of(step) }
  }

  claim every step in history.steps {
    every person in people {
      every benefit: Benefit {
        has_change(result.changes, step, person, benefit)
          and has_loss(result.losses, step, person, benefit)
      }
    }
  }

  claim every period in result.periods { period.agrees_with(history) }
  claim every change in result.changes {
    any period in result.periods { period.from == change.event.start() }
  }

  claim runs_in_order(result.periods)
  claim every period in result.periods { period.has_cause(result.changes) }
  claim if history.household.has_distinct_ids() {
    result.changes.all_distinct(change_key) and result.losses.all_distinct(loss_key)
  }

  changes = changes_of(history)
  Statement { changes, losses: losses_of(history), periods: periods_of(history, changes) }
}

pub spec fn change_key(change: Change) -> (Int, Int, Benefit) {
  (change.event.id, change.person.id, change.benefit)
}

pub spec fn loss_key(loss: Loss) -> (Int, Int) { (loss.event.id, loss.person.id) }

// If the step changes this person's plan, that's in the list.
pub spec fn has_change(changes: [Change], step: Step, person: Person, benefit: Benefit) -> Bool {
  change = change_of(step, person, benefit)
  change.before == change.after or changes.has(change)
}

// If the step ends this person's coverage, that's in the list.
pub spec fn has_loss(losses: [Loss], step: Step, person: Person, benefit: Benefit) -> Bool {
  if step.before.of(benefit).covers(person) and not step.after.of(benefit).covers(person) {
    any loss in losses {
      loss.person == person and loss.event == step.event and loss.benefits.has(benefit)
    }
  } else {
    true
  }
}

// The step takes these benefits from the person, and no others, and there's at least one.
pub spec fn Loss.comes_of(self, step: Step) -> Bool {
  @event == step.event and not @benefits.is_empty() and every benefit: Benefit {
    @benefits.has(benefit)
      == (step.before.of(benefit).covers(@person) and not step.after.of(benefit).covers(@person))
  }
}

// The benefits that another event gives back on the same day.
pub fn Loss.restored(self, history: History) -> List<Benefit> {
  that_day = history.on(@event.start())
  @benefits.filter(benefit => that_day.of(benefit).covers(@person))
}

pub fn change_of(step: Step, person: Person, benefit: Benefit) -> Change {
  claim result.person == person and result.benefit == benefit and result.event == step.event
  claim result.before == step.before.of(benefit).plan_for(person)
  claim result.after == step.after.of(benefit).plan_for(person)

  before = step.before.of(benefit).plan_for(person)
  after = step.after.of(benefit).plan_for(person)
  Change { person, benefit, before, after, event: step.event }
}

fn changes_in(step: Step, family: Family) -> List<Change> {
  claim every change in result {
    family.people.has(change.person) and change == change_of(step, change.person, change.benefit)
  }

  claim every change in result { change.before != change.after }
  claim result.all_distinct(change_key)
  claim every person in family.people {
    every benefit: Benefit { has_change(result, step, person, benefit) }
  }

  family.people.flat_map(person => changes_to(step, person))
}

fn changes_to(step: Step, person: Person) -> List<Change> {
  claim every change in result {
    change == change_of(step, person, change.benefit) and change.before != change.after
  }

  claim every benefit: Benefit { has_change(result, step, person, benefit) }
  claim result.all_distinct(change_key)

  Benefit.all
    .map(benefit => change_of(step, person, benefit))
    .filter(change => change.before != change.after)
}

fn changes_of(history: History) -> List<Change> {
  spec people = history.household.family.people
  claim every change in result {
    people.has(change.person)
      and change.before != change.after
      and any step in history.steps { change == change_of(step, change.person, change.benefit) }
  }

  claim every step in history.steps {
    every person in people {
      every benefit: Benefit { has_change(result, step, person, benefit) }
    }
  }

  claim is_by_date(result)
  claim if history.household.has_distinct_ids() { result.all_distinct(change_key) }

  var changes = List<Change>()
  for at, step in history.steps {
    invariant every change in changes {
      any done in 0..at { change.event == history.steps[done].event }
    }

    // The steps are in order, so their changes are too.
    invariant is_by_date(changes)

    // Each step has an event of its own, so it can't repeat an earlier one's change.
    invariant if history.household.has_distinct_ids() { changes.all_distinct(change_key) }

    changes += changes_in(step, history.household.family)
  }

  changes
}

spec fn is_by_date(changes: [Change]) -> Bool {
  every i in 0..changes.size {
    every j in 0..i { changes[j].event.start() <= changes[i].event.start() }
  }
}

fn loss_of(step: Step, person: Person) -> Loss {
  benefits = Benefit.all.filter(benefit => {
    step.before.of(benefit).covers(person) and not step.after.of(benefit).covers(person)
  })

  Loss { person, benefits, event: step.event }
}

fn losses_in(step: Step, family: Family) -> List<Loss> {
  claim every loss in result { family.people.has(loss.person) and loss.comes_of(step) }
  claim result.all_distinct(loss_key) and every loss in result { loss.event.id == step.event.id }
  claim every person in family.people {
    every benefit: Benefit { has_loss(result, step, person, benefit) }
  }

  family.people.map(person => loss_of(step, person)).filter(loss => not loss.benefits.is_empty())
}

fn losses_of(history: History) -> List<Loss> {
  spec people = history.household.family.people
  claim every loss in result {
    people.has(loss.person) and any step in history.steps { loss.comes_of(step) }
  }

  claim every step in history.steps {
    every person in people {
      every benefit: Benefit { has_loss(result, step, person, benefit) }
    }
  }

  claim if history.household.has_distinct_ids() { result.all_distinct(loss_key) }

  var losses = List<Loss>()
  for at, step in history.steps {
    invariant every loss in losses {
      any done in 0..at { loss.event.id == history.steps[done].event.id }
    }

    invariant if history.household.has_distinct_ids() { losses.all_distinct(loss_key) }

    losses += losses_in(step, history.household.family)
  }

  losses
}

// "Before" comes first, and each of the others begins on a later day than those above it.
pub spec fn runs_in_order(periods: [Period]) -> Bool {
  periods.size > 0 and periods[0].from is none and every i in 1..periods.size {
    periods[i].from is some(day)
      and every j in 1..i { periods[j].from is some(earlier) and earlier < day }
  }
}

pub spec fn Period.has_cause(self, changes: [Change]) -> Bool {
  @from is none or any change in changes { @from == change.event.start() }
}

pub spec fn Period.agrees_with(self, history: History) -> Bool {
  @coverage == if @from is some(day) { history.on(day) } else { history.household.current }
}

fn periods_of(history: History, changes: [Change]) -> List<Period> {
  proved require is_by_date(changes)
  claim runs_in_order(result)
  claim every period in result { period.has_cause(changes) }
  claim every period in result { period.agrees_with(history) }
  claim every change in changes {
    any period in result { period.from == change.event.start() }
  }

  var periods: List<Period> = [Period { from: none, coverage: history.household.current }]
  for at, change in changes {
    // The changes are in order, so a day that's new is later than all the others.
    invariant runs_in_order(periods)
    invariant every period in periods { period.has_cause(changes[..at]) }

    day = change.event.start()
    if not periods.any(period => period.from == day) {
      periods.push(Period { from: day, coverage: history.on(day) })
    }
  }

  periods
}

pub fn Statement.periods_by(self, horizon: Date) -> List<Period> {
  claim result == @periods.filter(period => (period.from else horizon) <= horizon)
  claim if runs_in_order(@periods) { runs_in_order(result) }

  @periods.filter(period => if period.from is some(from) { from <= horizon } else { true })
}

pub fn Statement.changes_by(self, horizon: Date) -> List<Change> {
  claim every change in result { @changes.has(change) and change.event.start() <= horizon }
  claim every change in @changes { change.event.start() > horizon or result.has(change) }
  claim result.size == @changes.count(change => change.event.start() <= horizon)
  claim if @changes.all_distinct(change_key) { result.all_distinct(change_key) }

  @changes.filter(change => change.event.start() <= horizon)
}

// The rows of one person's statement for one benefit, in the order that they happen.
pub fn Statement.changes_for(
  self,
  person: Person,
  benefit: Benefit,
  horizon: Date,
) -> List<Change> {
  claim every change: Change {
    result.has(change)
      == (@changes_by(horizon).has(change)
        and change.person == person
        and change.benefit == benefit)
  }

  claim if @changes.all_distinct(change_key) { result.all_distinct(change_key) }

  @changes_by(horizon).filter(change => change.person == person and change.benefit == benefit)
}

pub fn Statement.losses_by(self, horizon: Date) -> List<Loss> {
  claim every loss in result { @losses.has(loss) and loss.event.start() <= horizon }
  claim every loss in @losses { loss.event.start() > horizon or result.has(loss) }

  @losses.filter(loss => loss.event.start() <= horizon)
}

pub fn Statement.losses_after(self, horizon: Date) -> List<Loss> {
  claim every loss in result { loss.event.start() > horizon }
  claim is_permutation(@losses_by(horizon) + result, @losses)

  @losses.filter(loss => loss.event.start() > horizon)
}

// Whether another event changes this person's plan again on the same day.
pub fn Statement.is_replaced(self, change: Change) -> Bool {
  change != @changes.last_where(other => {
    (other.person, other.benefit, other.event.start())
      == (change.person, change.benefit, change.event.start())
  })
}

// The events that those changes name, each once.
pub fn Statement.events_by(self, horizon: Date) -> List<Event> {
  claim every change in @changes { change.event.start() > horizon or result.has(change.event) }
  claim every event in result {
    event.start() <= horizon and any change in @changes { change.event == event }
  }

  claim every i in 0..result.size {
    every j in 0..i { result[i] != result[j] }
  }

  var named = List<Event>()
  for change in @changes_by(horizon) {
    if not named.has(change.event) { named.push(change.event) }
  }

  named
}

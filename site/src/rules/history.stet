// The family's coverage on every day, past and future, once the form's changes are made.
import time { Date }
import ./calendar
import ./coverage { Coverage }
import ./events { Event }
import ./handbook
import ./household { Household }
import ./offer { Offer }
import ./plans { Benefit, Plan, Tier }
import ./wishes { Wish, Wishes }

// What one event does, on the day that its changes start. That may be nothing.
pub data Step { event: Event, before: Coverage, after: Coverage }

pub spec fn Step.is_permitted(self, home: Household) -> Bool {
  every person in home.family.people {
    every benefit: Benefit {
      handbook.permits(
        @event,
        home.family,
        person,
        benefit,
        @before.of(benefit),
        @after.of(benefit),
      )
    }
  }
}

// Whoever has to leave does, and nobody joins who isn't eligible.
pub spec fn Step.heeds_eligibility(self, home: Household, as_of: Date) -> Bool {
  every person in home.family.people {
    every benefit: Benefit {
      if @after.of(benefit).covers(person) {
        not @event.must_drop(person)
          and (@before.of(benefit).covers(person)
            or home.why_ineligible(person, @event.start(), as_of) is none)
      }
    }
  }
}

// The step does what was asked under its own event, as far as that's permitted, and no more.
pub spec fn Step.follows(self, home: Household, as_of: Date, wishes: Wishes) -> Bool {
  every benefit: Benefit {
    handbook.grants(
      home,
      as_of,
      @event,
      benefit,
      wishes.get(@event.id, benefit),
      @before.of(benefit),
      @after.of(benefit),
    )
  }
}

fn take_step(home: Household, as_of: Date, event: Event, before: Coverage, wishes: Wishes) -> Step {
  claim result.event == event and result.before == before
  claim result.is_permitted(home) and result.heeds_eligibility(home, as_of)
  claim result.follows(home, as_of, wishes)

  after = coverage.build(benefit => {
    Offer { household: home, as_of, event, benefit, before: before.of(benefit) }.grant(
      wishes.get(event.id, benefit)
    )
  })

  Step { event, before, after }
}

pub type History {
  pub readonly household: Household,
  pub readonly wishes: Wishes,
  // The day on which deadlines are judged: today for a draft, and the signing day once it's signed.
  pub readonly as_of: Date,
  pub readonly steps: List<Step>,
}
  // The steps start from the coverage on file, and follow each other in order with no gaps.
  claim every i in 0..@steps.size {
    @steps[i].before == if i == 0 { @household.current } else { @steps[i - 1].after }
  }
  claim every i in 0..@steps.size {
    every j in 0..i { @steps[j].event.start() <= @steps[i].event.start() }
  }
  claim every i in 0..@steps.size {
    every j in 0..i { handbook.is_in_order(@steps[j].event, @steps[i].event) }
  }
  // Each comes from one of the household's events, which is open on that day and permits it.
  claim every step in @steps {
    @household.has_event(step.event) and step.event.status(@as_of) == :open
  }
  claim every step in @steps {
    step.is_permitted(@household) and step.heeds_eligibility(@household, @as_of)
  }
  claim every step in @steps { step.follows(@household, @as_of, @wishes) }
  // No event is used twice.
  claim if @household.has_distinct_ids() { @steps.all_distinct(step => step.event.id) }
  // No open event is missed, and nor is any child's 26th birthday.
  claim every event in @household.events {
    if event.status(@as_of) == :open {
      any step in @steps { step.event == event }
    }
  }
  claim every child in @household.family.people {
    if child.relation == :child {
      any step in @steps { step.event == events.aging_out(child) }
    }
  }

pub fn History.new(home: Household, wishes: Wishes, as_of: Date) -> History {
  claim result.household == home and result.wishes == wishes and result.as_of == as_of

  var steps = List<Step>()
  for event in home.open_events(as_of) {
    before = steps.last()?.after else home.current
    steps.push(take_step(home, as_of, event, before, wishes))
  }

  History { household: home, wishes, as_of, steps }
}

// The choices that were open at one of the steps.
pub fn History.offer(self, step: Step, benefit: Benefit) -> Offer {
  before = step.before.of(benefit)
  Offer { household: @household, as_of: @as_of, event: step.event, benefit, before }
}

// How many of the steps have started by this day.
pub fn History.steps_by(self, day: Date) -> Size {
  claim result <= @steps.size
  claim every i in 0..@steps.size { (i < result) == (@steps[i].event.start() <= day) }

  @steps.find_where(step => step.event.start() > day) else @steps.size
}

pub fn History.after_steps(self, count: Size) -> Coverage {
  require count <= @steps.size

  if count == 0 { @household.current } else { @steps[count - 1].after }
}

pub fn History.on(self, day: Date) -> Coverage { @after_steps(@steps_by(day)) }

// The tier that would apply on the offer's first day if this plan were chosen. That can differ from
// the present one, since a plan brings the offer's ticks into force, and affects later events that
// day.
pub fn History.tier_if_chosen(self, offered: Offer, plan: Plan?) -> Tier? {
  (event, benefit, family) = (offered.event, offered.benefit, @household.family)
  wish = Wish { ..@wishes.get(event.id, benefit), plan: offered.wish_for(plan) }
  var wanted = copy @wishes
  wanted.set(event.id, benefit, wish)
  that_day = History(@household, wanted, @as_of).on(event.start()).of(benefit)
  if that_day.plan is none { return offered.grant(wish).charge(family)?.tier }
  that_day.charge(family)?.tier
}

// Every child ages out in the end, so the form dwells only on the changes that start by this day.
pub fn History.horizon(self) -> Date {
  claim result.day == 1 and result.year * 12 + result.month == @as_of.year * 12 + @as_of.month + 13

  calendar.first_of_next_month(calendar.years_after(@as_of, 1))
}

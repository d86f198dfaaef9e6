// A slow, plain version of the rules, written from the handbook's page. It uses the types of the
// real code and none of its functions, tables or prices, so that one slip can't change both.
import time { Date }
import ./events { Event }
import ./family { Person }
import ./invented { Invented, days_from }
import ./plans { Benefit, Plan }

pub data Row {
  person: Person,
  benefit: Benefit,
  before: Plan?,
  after: Plan?,
  event: Event,
  from: Date,
}

pub data Model { given: Invented, people: List<Person>, rows: List<Row> = [] }

pub fn Model.new(given: Invented) -> Model {
  var model = Model { given, people: given.form.household.family.people }
  for event in usable_events(given) {
    from = start(event)
    var rows = List<Row>()
    for person in model.people {
      for benefit in Benefit.all {
        (before, after) =
          (model.plan_on(person, benefit, from), model.outcome(event, person, benefit))
        if before != after {
          rows.push(Row { person, benefit, before, after, event, from })
        }
      }
    }

    model.rows += rows
  }

  model
}

fn next_first(day: Date) -> Date {
  var next = days_from(day, 1)
  while next.day != 1 { next = days_from(next, 1) }
  next
}

pub fn start(event: Event) -> Date {
  if event.kind is :birth | :adoption { event.date } else { next_first(event.date) }
}

pub fn deadline(event: Event) -> Date? {
  match event.kind {
    :aged_out => none
    :birth | :adoption | :divorce => days_from(event.date, 60)
    else => days_from(event.date, 30)
  }
}

fn usable_events(given: Invented) -> List<Event> {
  home = given.form.household
  var usable =
    home.events.filter(event => deadline(event) is some(last) and event.date <= given.today <= last)
  for child in home.family.people.filter(person => person.relation == :child) {
    date = child.born.plus_months(26 * 12) else panic("the child was born too late")
    usable.push(Event { id: child.id, kind: :aged_out, date, named: [child.id] })
  }

  usable.sorted_by(
    event => (start(event), event.kind is not :divorce | :aged_out, event.date, event.id)
  )
}

pub fn Model.horizon(self) -> Date {
  next_first(Date { year: @given.today.year + 1, month: @given.today.month, day: 1 })
}

// With no day, this is the plan on file.
pub fn Model.plan_on(self, person: Person, benefit: Benefit, day: Date?) -> Plan? {
  latest = @rows.last_where(
    row => row.person == person and row.benefit == benefit and day is some(it) and row.from <= it
  )
  if latest is some(row) { return row.after }
  current = @given.form.household.current
  held = match benefit {
    :medical => current.medical
    :dental => current.dental
    :vision => current.vision
  }

  if person == @people[0] or held.dependents.has(person.id) { held.plan } else { none }
}

// The person's plan once the event has had its turn.
fn Model.outcome(self, event: Event, person: Person, benefit: Benefit) -> Plan? {
  plan = @plan_chosen(event, benefit)
  if person.relation == :employee { return plan }
  wish = @given.asked.get((event.id, benefit))
  is_named = event.named.has(person.id)
  is_on = if @plan_on(person, benefit, start(event)) is none {
    may_join = match event.kind {
      :adoption if @names_only_grown_children(event) => false
      :birth | :adoption => is_named or person.relation == :spouse
      :marriage | :lost_other => is_named
      :divorce => not is_named
      else => false
    }

    may_join and (wish?.added.has(person.id) else false) and @is_family(person, start(event))
  } else if event.kind is :divorce | :aged_out {
    not is_named
  } else {
    not (may_leave(event, person) and (wish?.dropped.has(person.id) else false))
  }

  if is_on { plan } else { none }
}

fn Model.names_only_grown_children(self, event: Event) -> Bool {
  birthdays = usable_events(@given).filter(it => it.kind == :aged_out)
  event.named.all(id => birthdays.any(it => it.named.has(id) and start(it) <= event.date))
}

fn may_leave(event: Event, person: Person) -> Bool {
  event.kind == if event.named.has(person.id) { :gained_other } else { :marriage }
}

fn Model.plan_chosen(self, event: Event, benefit: Benefit) -> Plan? {
  held = @plan_on(@people[0], benefit, start(event))
  may_choose = match event.kind {
    :marriage => true
    :lost_other if not @people.any(it => event.named.has(it.id) and @is_family(it, start(event))) =>
      false
    :adoption if @names_only_grown_children(event) => false
    :birth | :adoption | :lost_other => held is none or benefit == :medical
    :divorce => held is none
    :moved_in | :moved_out => held is not none and benefit == :medical
    else => false
  }

  loses_hmo = event.kind == :moved_out and held == :alder_hmo
  on_offer: List<Plan> = match benefit {
    :medical if @is_in_county(start(event)) and not loses_hmo => [:alder_hmo, :open_ppo, :saver]
    :medical => [:open_ppo, :saver]
    :dental => [:dental_basic, :dental_plus]
    :vision => [:clear_sight]
  }

  match @given.asked.get((event.id, benefit))?.plan {
    some(:choose(plan)) if may_choose and on_offer.has(plan) => plan
    some(:cancel) if may_leave(event, @people[0]) => none
    else => if loses_hmo { Plan.open_ppo } else { held }
  }
}

fn Model.is_in_county(self, from: Date) -> Bool {
  var is_in = @given.form.household.lives_in_area
  for event in @given.form.household.events.sorted_by(it => it.date) {
    if event.kind == :moved_out { is_in = false }
    if event.kind == :moved_in { is_in = event.date <= from and event.date <= @given.today }
  }

  is_in
}

fn Model.is_family(self, person: Person, day: Date) -> Bool {
  theirs = (@given.form.household.events + usable_events(@given)).filter(
    event => event.named.has(person.id)
  )
  arrivals = theirs.filter(event => event.kind is :birth | :adoption | :marriage)
  adoptions =
    arrivals.filter(event => event.kind == :adoption and event.date <= min(day, @given.today))
  came_earlier = @given.form.household.earlier is some(forms)
    and forms.people.any(it => it.id == person.id and it.has_joined)
  joined = if came_earlier { none } else { arrivals.map(event => event.date).min() }
  (joined else person.born) <= min(day, @given.today)
    and not theirs.any(
      event => event.kind == :divorce
        and event.date <= day
        and adoptions.all(it => it.date < event.date)
    )
    and not theirs.any(event => event.kind == :aged_out and start(event) <= day)
}

pub data Bill { plan: Plan, names: List<Text>, tier: Text, cents: Int }

table cents_by_tier(plan: Plan) -> [Int; 4] {
  :alder_hmo    => [9600, 22800, 18700, 33400]
  :open_ppo     => [14800, 34200, 28100, 49700]
  :saver        => [4400, 12600, 9800, 18900]
  :dental_basic => [950, 2100, 2450, 3700]
  :dental_plus  => [1900, 4150, 4800, 7250]
  :clear_sight  => [525, 1050, 1175, 1700]
}

pub fn Model.bill(self, benefit: Benefit, day: Date?) -> Bill? {
  plan = try @plan_on(@people[0], benefit, day)
  covered = @people.filter(person => @plan_on(person, benefit, day) is not none)
  spouses = covered.count(person => person.relation == :spouse)
  children = covered.count(person => person.relation == :child)
  column = spouses + 2 * min(children, 1)
  tier = ["Employee only", "Employee + spouse", "Employee + children", "Family"][column]
  Bill { plan, names: covered.map(person => person.name), tier, cents: cents_by_tier(plan)[column] }
}

pub fn Model.total_cents(self, day: Date?) -> Int {
  Benefit.all.sum(benefit => @bill(benefit, day)?.cents else 0)
}

// The rows that end coverage, grouped by event and person.
pub fn Model.losses(self) -> List<List<Row>> {
  var groups = Map<(Int, Int), List<Row>>()
  for row in @rows.filter(it => it.after is none) {
    groups.get_or_insert((row.event.id, row.person.id), []).push(row)
  }

  groups.values()
}

// None stands for the time before any change.
pub fn Model.period_starts(self) -> List<Date?> {
  var starts: List<Date?> = [none]
  for row in @rows {
    if not starts.has(row.from) { starts.push(row.from) }
  }

  starts
}

// Lays a history out along a stretch of the calendar, for the timeline to draw.
import time { Date }

import ./coverage { Coverage }
import ./events { Event }
import ./family { Person }
import ./history { History }
import ./plans { Benefit, Plan }
import ./statement { Statement }

// A run of days in which nothing changes. `until` is the day after its last.
pub data Span { key from: Date, until: Date, coverage: Coverage }

// A run of days for which one person has one plan.
pub data Bar { key from: Date, until: Date, plan: Plan }

// `events` has those that change something between `from` and `until`.
pub data Chart { from: Date, until: Date, events: List<Event>, spans: List<Span> }

fn month_start(day: Date, months_later: Int) -> Date {
  day.with_day(1).plus_months(months_later)
    else panic("the form's dates are far from the ends of the calendar")
}

// The chart takes in today and the coming year's changes, with a margin. It doesn't stretch back
// for a child who aged out long ago.
pub fn Chart.new(history: History) -> Chart {
  changing = Statement(history).events_by(history.horizon())
  var (earliest, latest) = (history.as_of, history.as_of)
  for event in changing {
    if event.is_entered() { earliest = min(earliest, event.start()) }
    latest = max(latest, event.start())
  }

  from = month_start(earliest, -1)

  // It stops before the first month in which a change could be beyond the horizon.
  until = min(month_start(latest, 2), month_start(history.horizon(), 1))
  events = changing.filter(event => event.start() > from)
  Chart { from, until, events, spans: spans_of(history, from, until, events) }
}

fn spans_of(history: History, from: Date, until: Date, events: [Event]) -> List<Span> {
  var spans = List<Span>(), begin = from
  for end in events.map(event => event.start()) + [until] {
    if end > begin {
      spans.push(Span { from: begin, until: end, coverage: history.on(begin) })
    }

    begin = end
  }

  spans
}

pub fn Chart.bars(self, person: Person, benefit: Benefit) -> List<Bar> {
  var bars = List<Bar>()
  for span in @spans {
    plan = span.coverage.of(benefit).plan_for(person) else continue
    if bars.last() is some(last) and last.until == span.from and last.plan == plan {
      bars[bars.size - 1].until = span.until
    } else {
      bars.push(Bar { from: span.from, until: span.until, plan })
    }
  }

  bars
}

pub fn Chart.day_count(self) -> Int { time.days_between(@from, @until) }

// How much of the chart's width the days from `begin` until `end` take up.
pub fn Chart.percent(self, begin: Date, end: Date) -> F64 {
  100.0 * F64(time.days_between(begin, end)) / F64(@day_count())
}

pub fn Chart.months(self) -> List<Date> {
  @from.through(@until).filter(day => day.day == 1 and day < @until)
}

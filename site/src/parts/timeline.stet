// A drawing of everyone's coverage over time, with a slider that reads off any one day.
import icons { Icon }
import locale
import time { Date }
import ../event_wording
import ../rules/calendar { days_after }
import ../rules/chart { Chart }
import ../rules/coverage { Coverage }
import ../rules/family { Family, Person }
import ../rules/history { History }
import ../rules/plans { Benefit }
import ../wording
import ./event_heading
import ./pickers { BenefitEmblem }

pub view Timeline(history: History, is_signed: Bool = false) {
  var picked: Date? = none
  live chart = Chart(history)
  live day = if @picked is some(chosen) and @chart.from <= chosen < @chart.until {
    chosen
  } else {
    history.as_of
  }

  family = history.household.family

  <div class="card timeline">
    <div class="row jumps">
      <button class="small" aria-pressed={@day == history.as_of} on.click={@picked = none}>
        if is_signed { "Day signed" } else { "Today" }
      </button>
      for cause in @chart.events {
        <button
          class="small"
          aria-pressed={@day == cause.start()}
          on.click={@picked = cause.start()}
        >
          <Icon name={event_heading.icon(cause.kind)}/>
          {event_wording.title(cause, family)}
        </button>
      }
      <small class="muted end wide-only">"Drag across the chart to see any day."</small>
    </div>
    <div class="plot">
      <Axis chart={@chart}/>
      for person in family.people { <Lanes chart={@chart} person={person}/> }
      <Totals chart={@chart} family={family}/>
      <Cursor chart={@chart} day={@day} on.pick={@picked = value}/>
    </div>
    <Readout coverage={history.on(@day)} family={family}/>
  </div>
}

view Axis(chart: Chart) {
  <div class="overlay" aria-hidden="true">
    for month in chart.months() key month {
      <span
        class="month"
        style.left="{chart.percent(chart.from, month)}%"
        style.width="{100.0 / F64(chart.months().size)}%"
      >
        <span>{locale.date(month, :short_month)}</span>
      </span>
    }
  </div>
}

view Lanes(chart: Chart, person: Person) {
  <div class="band" data-person={person.id}>
    <b>{person.name}</b>
    <div class="lanes" aria-hidden="true">
      for benefit in Benefit.all {
        <div class="lane" data-benefit={benefit}>
          for bar in chart.bars(person, benefit) {
            <span
              class="bar"
              class.begins={bar.from > chart.from}
              class.ends={bar.until < chart.until}
              style.left="{chart.percent(chart.from, bar.from)}%"
              style.width="{chart.percent(bar.from, bar.until)}%"
            >
              <span>{bar.plan.label}</span>
            </span>
          }
        </div>
      }
    </div>
  </div>
}

view Totals(chart: Chart, family: Family) {
  <div class="band">
    <span class="muted">"Each month"</span>
    <div class="totals">
      for span in chart.spans {
        <div style.width="{chart.percent(span.from, span.until)}%">
          <span>{wording.money(span.coverage.monthly_total(family))}</span>
        </div>
      }
    </div>
  </div>
}

// The slider is invisible and covers the plot, which gives the line its dragging and its keys.
view Cursor(chart: Chart, day: Date, on.pick: Date) {
  along = chart.percent(chart.from, day)

  <div class="overlay">
    <input
      type="range"
      aria-label="Day"
      aria-valuetext={locale.date(day)}
      min="0"
      max={chart.day_count() - 1}
      value={time.days_between(chart.from, day)}
      on.input={on.pick(days_after(chart.from, value))}
    />
    <div class="cursor" style.left="{along}%">
      <span style.translate="{-along}%">{locale.date(day)}</span>
    </div>
  </div>
}

view Readout(coverage: Coverage, family: Family) {
  <div class="readout">
    for benefit in Benefit.all {
      <div class="entry" data-benefit={benefit}>
        <BenefitEmblem benefit={benefit}/>
        if coverage.of(benefit).charge(family) is some(charge) {
          <div>
            <b>"{charge.plan.label} · {wording.money(charge.price)}"</b>
            <p class="tier">{charge.tier.label}</p>
            <p>{charge.people.map(person => person.name).join(", ")}</p>
          </div>
        } else {
          <div><b>{benefit.label}</b><p class="tier">"Not enrolled"</p></div>
        }
      </div>
    }
  </div>
}

// The first screen, which shows what the form does with a few examples.
import icons { Icon }
import router
import time { Date }
import widgets/tabs
import ../examples { Example }
import ../parts/frame { Layout }
import ../parts/timeline { Timeline }
import ../rules/form { Form }
import ../rules/history { History }
import ../rules/plans
import ../state

fn preview(example: Example, today: Date) -> History {
  var filled = Form()
  examples.fill(edit filled, example, today)
  History(filled.household, filled.wishes, today)
}

action open_example(example: Example) {
  skip if running

  if await state.replace_with(example) { router.push("/changes") }
}

view WelcomeScreen() at "/" in Layout {
  var shown = Example.baby

  <title>"Benefits Change Form"</title>
  <div class="hero">
    <h1>"Life changed. Your insurance can too."</h1>
    <p>
      "A birth, a marriage or a move lets you change your benefits before the next enrollment period. "
      "This form works out what you can change, for whom, from when, and what it will cost."
    </p>
    <a class="button primary" href="/family">
      if state.family.people.is_empty() { "Start your form" } else { "Continue your form" }
      <Icon name={icons.arrow_right}/>
    </a>
  </div>
  <tabs.Tabs
    id="examples"
    aria-label="Examples"
    items={Example.all}
    selected={@shown}
    on.select={@shown = value}
  >
    view label(example) { {example.label} }
  </tabs.Tabs>
  <tabs.Panel id="examples">
    <div class="story">
      <p>{examples.story(@shown)}</p>
      <button on.click={open_example(@shown)}>"Try this example"</button>
    </div>
    <Timeline key={@shown} history={preview(@shown, state.today)}/>
  </tabs.Panel>
  <p class="muted small-print">
    "{plans.employer} and its rules are made up. What you enter stays in this browser."
  </p>
}

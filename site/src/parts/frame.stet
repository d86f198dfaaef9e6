// What surrounds every screen, and what the form's five stages have in common.
import icons { Icon }
import router
import widgets/dialog
import widgets/toasts
import ../rules/plans
import ../state

pub table Stage | label: Str    | question: Str {
  family        | "Family"      | "Who's in your family?"
  coverage      | "Coverage"    | "What coverage do you have now?"
  events        | "Life events" | "What happened?"
  changes       | "Changes"     | "What would you like to change?"
  review        | "Review"      | "Your statement of changes"
}

action start_over() {
  skip if running

  if await state.replace_with(none) { router.push("/family") }
}

pub view Layout(children: view()) {
  <div class="page">
    <header class="masthead">
      <a class="home" href="/">
        <span class="emblem"><Icon name={icons.umbrella}/></span>
        <span><b>"Benefits Change Form"</b><small>{plans.employer}</small></span>
      </a>
      <a class="button ghost" href="/handbook" aria-label="Handbook">
        <Icon name={icons.book_open}/>
        <span class="wide-only">"Handbook"</span>
      </a>
      if not state.family.people.is_empty() {
        <button class="ghost" aria-label="Start over" on.click={start_over()}>
          <Icon name={icons.rotate_ccw}/>
          <span class="wide-only">"Start over"</span>
        </button>
      }
    </header>
    if state.is_unreadable {
      <p class="alert warning" role="alert">
        "The form that was saved in this browser couldn't be read, so this one is blank."
      </p>
    }
    <main>children()</main>
    <dialog.ConfirmDialog/>
    <toasts.ToastList/>
  </div>
}

pub view StagePage(stage: Stage, hint: Str, children: view()) {
  <title>"{stage.label} · Benefits Change Form"</title>
  <Progress stage={stage}/>
  <div class="stage" class.roomy={stage is :changes | :review}>
    <hgroup>
      <h1 tabindex="-1" autofocus>{stage.question}</h1>
      <p class="hint">{hint}</p>
    </hgroup>
    if stage != :family and state.family.people.is_empty() {
      <div class="card empty">
        <p>"This form doesn't know who you are yet."</p>
        <a class="button primary" href="/family">"Start with your family"</a>
      </div>
    } else if stage != :review and state.signed_on is not none {
      <div class="card empty">
        <p>"You've signed this form, so it can't be changed unless you reopen it."</p>
        if stage == :changes and state.can_change_repayment {
          <p>
            "To change only how you pay, there's no need to reopen it. Do that on your statement."
          </p>
        }
        <div class="row">
          <a class="button" href="/review">"See your statement"</a>
          <button on.click={state.reopen()}>"Reopen the form"</button>
          <button on.click={state.start_next()}>"Start my next form"</button>
        </div>
      </div>
    } else {
      children()
    }
    if not state.family.people.is_empty() { <Neighbors stage={stage}/> }
  </div>
}

view Progress(stage: Stage) {
  <nav class="progress" aria-label="Steps">
    for index, other in Stage.all key index {
      <a
        href="/{other.name}"
        aria-label={other.label}
        aria-current={if other == stage { "step" }}
        class.passed={index < Int(stage)}
      >
        <b>"{index + 1}"</b>
        <span>{other.label}</span>
      </a>
    }
  </nav>
}

view Neighbors(stage: Stage) {
  <footer class="row neighbors">
    if Stage.all.get(Int(stage) - 1) is some(previous) {
      <a class="button ghost" href="/{previous.name}"><Icon name={icons.arrow_left}/>"Back"</a>
    }
    if Stage.all.get(Int(stage) + 1) is some(next) {
      <a class="button primary end" href="/{next.name}">
        "Next: {next.label}"<Icon name={icons.arrow_right}/>
      </a>
    }
  </footer>
}

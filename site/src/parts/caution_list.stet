// Warns of what the employee may have missed, and links to where they can mend it.
import icons { Icon }
import locale
import ../event_wording
import ../rules/cautions { Caution }
import ../rules/offer { fallback_plan }
import ../rules/plans { hmo_area }
import ../state
import ../wording
import ./frame { Stage }

fn message(caution: Caution) -> Text {
  match caution {
    :conflict(conflict) => wording.conflict(conflict, state.form)
    :unusable(event) if event.date > state.history.as_of => "“{event_wording.title(event, state.family)}” is left out until it happens, on {locale.date(event.date)}."
    :unusable(event) => "The deadline for “{event_wording.title(event, state.family)}” was {wording.deadline(event)}, so it's left out, along with anything chosen under it."
    :moot(event) => "“{event_wording.title(event, state.family)}” {event_wording.why_moot(event, state.household, state.history.as_of)} Anything chosen under it is left out."
    :unreported_birth(baby) => "To cover {baby.name} from birth, enter the birth as a life event."
    :left_out(person, event) => "{person.name} isn't being added to a medical plan. It isn't automatic, and the last day to do it is {wording.deadline(event)}."
    :covered_too_soon(person, event) => "{person.name} joined your family on {locale.date(event.date)}, but is marked as covered already. If they aren't on your cards yet, {wording.untick(state.form, and_then: " so that this form adds them")}."
    :covered_too_long(person) => "{person.name} hasn't been eligible since the divorce, but it's too late for this form to remove them. Call the benefits office."
    :hmo_out_of_area => "This leaves you on the Alder HMO, which has no doctors outside {hmo_area}. If no event lets you switch, call the benefits office."
    :hmo_open_again(move) => "Your move out put you on the {fallback_plan.label}. Since you've moved back, you can choose the Alder HMO under “{event_wording.title(move, state.family)}” until {wording.deadline(move)}."
  }
}

table where_to_mend(caution: Caution) -> Stage? {
  :conflict(:reaches_back(_, _))           => none
  :conflict(:covered_before_birth(_))      => :coverage
  :conflict(:covered_before_wedding(_))    => :coverage
  :conflict(:covered_while_engaged(_))     => :coverage
  :conflict(_) or :moot(_)                 => :events
  :unusable(_) or :unreported_birth(_)     => :events
  :left_out(_, _) or :hmo_open_again(_)    => :changes
  :covered_too_soon(_, _)                  => :coverage
  :covered_too_long(_) or :hmo_out_of_area => none
}

pub view CautionList(here: Stage) {
  for index, caution in cautions.find(state.history) key index {
    // In step 4, the event's own card gives the reason.
    if here == :changes and caution is :moot(_) { continue }
    <div class="caution">
      <Icon name={icons.info}/>
      <p>{message(caution)}</p>
      if where_to_mend(caution) is some(stage) and stage != here {
        <a href="/{stage.name}">"Go to step {Int(stage) + 1}"</a>
      }
    </div>
  }
}

// Warns of what the employee may have missed, and links to where they can mend it. A next form's
// step 2 is shut, so advice that leads there has a second version.
import icons { Icon }
import locale
import ../event_wording
import ../rules/cautions { Caution }
import ../rules/conflicts { Conflict }
import ../rules/offer { fallback_plan }
import ../rules/plans { hmo_area }
import ../state
import ../wording
import ./frame { Stage }

fn message(caution: Caution) -> Text {
  match caution {
    :conflict(conflict) => conflict_message(conflict)
    :unusable(event) if event.date > state.history.as_of => "“{event_wording.title(event, state.family)}” is left out until it happens, on {locale.date(event.date)}."
    :unusable(event) => "The deadline for “{event_wording.title(event, state.family)}” was {wording.deadline(event)}, so it's left out, along with anything chosen under it."
    :moot(event) => "“{event_wording.title(event, state.family)}” {event_wording.why_moot(event, state.household, state.history.as_of)} Anything chosen under it is left out."
    :unreported_birth(baby) => "To cover {baby.name} from birth, enter the birth as a life event."
    :left_out(person, event) => "{person.name} isn't being added to a medical plan. It isn't automatic, and the last day to do it is {wording.deadline(event)}."
    :covered_too_soon(person, event) if state.form.is_next() => "{person.name} joined your family on {locale.date(event.date)}, but is marked as covered already. If they aren't on your cards yet, start over, which forgets what earlier forms still take from your paychecks."
    :covered_too_soon(person, event) => "{person.name} joined your family on {locale.date(event.date)}, but is marked as covered already. If they aren't on your cards yet, untick them in step 2 so that this form adds them."
    :covered_too_long(person) => "{person.name} hasn't been eligible since the divorce, but it's too late for this form to remove them. Call the benefits office."
    :hmo_out_of_area => "This leaves you on the Alder HMO, which has no doctors outside {hmo_area}. If no event lets you switch, call the benefits office."
    :hmo_open_again(move) => "Your move out put you on the {fallback_plan.label}. Since you've moved back, you can choose the Alder HMO under “{event_wording.title(move, state.family)}” until {wording.deadline(move)}."
  }
}

// This is also the reason that's given when signing is refused.
pub fn conflict_message(conflict: Conflict) -> Text {
  match conflict {
    :reaches_back(event, day) => "“{event_wording.title(event, state.family)}” would change your coverage from before {locale.date(day)}, when an earlier form last changed it, so this form can't be signed with that change. Call the benefits office by {wording.deadline(event)}."
    :own_child_divorced(child) => "{child.name} is your own child, so a divorce can't end their coverage. Before you sign, untick them in the divorce."
    :stepchild_kept(child) => "{child.name} is your stepchild, so the divorce ends their coverage. Before you sign, tick them in the divorce, or enter their adoption if there was one."
    :covered_before_birth(baby) if state.form.is_next() => "{baby.name} is marked as covered already, but wasn't born when these changes start, so the prices would be wrong. Before you sign, start over, which forgets what earlier forms still take from your paychecks."
    :covered_before_birth(baby) => "{baby.name} is marked as covered already, but wasn't born when these changes start, so the prices would be wrong. Before you sign, untick them in step 2, and add them under their birth."
    :covered_before_wedding(spouse) if state.form.is_next() => "{spouse.name} is marked as covered already, but you weren't married when these changes start, so the prices would be wrong. Before you sign, start over, which forgets what earlier forms still take from your paychecks."
    :covered_before_wedding(spouse) => "{spouse.name} is marked as covered already, but you weren't married when these changes start, so the prices would be wrong. Before you sign, untick them in step 2, and add them under the marriage."
    :covered_while_engaged(spouse) if state.form.is_next() => "{spouse.name} is marked as covered already, but your wedding is still to come. Before you sign, start over, which forgets what earlier forms still take from your paychecks."
    :covered_while_engaged(spouse) => "{spouse.name} is marked as covered already, but your wedding is still to come. Before you sign, untick them in step 2."
  }
}

table where_to_mend(caution: Caution) -> Stage? {
  :conflict(:reaches_back(_, _))           => none
  :conflict(:covered_before_birth(_))      => :coverage
  :conflict(:covered_before_wedding(_))    => :coverage
  :conflict(:covered_while_engaged(_))     => :coverage
  :conflict(_) or :moot(_)                 => :events
  :unusable(_) or :unreported_birth(_)     => :events
  :left_out(_, _) or :hmo_open_again(_)    => :changes
  :covered_too_soon(_, _)                  => :coverage
  :covered_too_long(_) or :hmo_out_of_area => none
}

pub view CautionList(here: Stage) {
  for index, caution in cautions.find(state.history) key index {
    // In step 4, the event's own card gives the reason.
    if here == :changes and caution is :moot(_) { continue }
    <div class="caution">
      <Icon name={icons.info}/>
      <p>{message(caution)}</p>
      if where_to_mend(caution) is some(stage) and stage != here {
        <a href="/{stage.name}">"Go to step {Int(stage) + 1}"</a>
      }
    </div>
  }
}

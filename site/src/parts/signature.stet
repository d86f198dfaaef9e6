// The end of the statement, where the employee confirms each loss and signs.
import icons { Icon }
import locale
import time { Date }
import ../rules/filing { Consent, Unsigned }
import ../rules/plans { Usd }
import ../rules/statement { Loss }
import ../state
import ../wording
import ./caution_list { conflict_message }

fn explain(reason: Unsigned) -> Text {
  match reason {
    :outdated => "The statement has just changed. Read it again before you sign."
    :conflict(conflict) => conflict_message(conflict)
    :no_changes => "There are no changes to sign for."
    :unacknowledged(name) => "Confirm that you've seen that {name} loses coverage."
    :unacknowledged_debt(amount) =>
      "Confirm that you've seen that you owe a back premium of {wording.money(amount)}."
    :wrong_name(expected) => "Type your name as it is on this form: {expected}."
  }
}

pub view Signature() {
  if state.signed_on is some(day) { <Signed day={day}/> } else { <SignatureForm/> }
}

view SignatureForm() {
  // A tick belongs to one exact loss, so it goes if that loss changes.
  var acknowledged: List<Loss> = []
  var agreed_to_owe: Usd? = none
  var typed_name = ""
  var problem: Text? = none
  live changes = state.statement.changes_by(state.history.horizon())
  live balance = state.payroll.balance

  task untick_back_premium {
    restart on @balance

    @agreed_to_owe = none
  }

  fn acknowledge(loss: Loss, is_ticked: Bool) {
    @acknowledged.retain(other => other != loss)
    if is_ticked { @acknowledged.push(loss) }
  }

  fn submit() {
    consent = Consent {
      shown: state.statement,
      paychecks: state.payroll.listed(),
      acknowledged: @acknowledged,
      agreed_to_owe: @agreed_to_owe,
      typed_name: @typed_name,
    }

    state.sign(consent) catch reason {
      @problem = explain(reason)
      return
    }

    Window.focus("print")
  }

  <form class="card" on.submit={submit()} on.input={@problem = none}>
    if @changes.filter_map(change => change.event.deadline()).min() is some(deadline) {
      <p class="sign-by">
        "This is a draft. Sign it by " <b>{locale.date(deadline)}</b> " to keep all of its changes."
      </p>
    }
    for loss in state.statement.losses_by(state.history.horizon())
        key "{loss.event.id}-{loss.person.id}" {
      <label>
        <input
          type="checkbox"
          checked={@acknowledged.has(loss)}
          on.change={acknowledge(loss, checked)}
        />
        "I understand that {loss.person.name} {wording.loss(loss, state.history)}."
      </label>
    }
    if @balance > 0 {
      <label>
        <input
          type="checkbox"
          checked={@agreed_to_owe == @balance}
          on.change={@agreed_to_owe = if checked { @balance } else { none }}
        />
        "I understand that I owe a back premium of {wording.money(@balance)}."
      </label>
    }
    if @changes.is_empty() {
      <p class="muted">{explain(:no_changes)}</p>
    } else {
      <div class="line">
        <label>
          "Type your name to sign" <input class="hand" autocomplete="off" value={edit @typed_name}/>
        </label>
        <button class="primary">"Sign the statement"</button>
      </div>
    }
    if @problem is some(message) { <p class="alert danger" role="alert">{message}</p> }
  </form>
}

view Signed(day: Date) {
  <div class="card line signed">
    <div>
      <p class="hand">{state.family.people.first()?.name else ""}</p>
      <p role="status">"Signed on {locale.date(day)}."</p>
      <p class="muted next">
        "Nothing has been sent. Print this, and give it to the benefits office."
      </p>
    </div>
    <button on.click={state.reopen()}>"Reopen the form"</button>
    <button on.click={state.start_next()}>"Start my next form"</button>
    <button id="print" class="primary" on.click={Window.print()}>
      <Icon name={icons.printer}/>"Print"
    </button>
  </div>
}

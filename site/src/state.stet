// The form, which is saved in this browser, and everything that follows from it today.
import locale
import storage
import time { Date }
import widgets/dialog
import ./examples { Example }
import ./rules/form { Form }
import ./rules/history { History }
import ./rules/statement { Statement }

live saved = storage.slot("benefits-change-form", Form())

pub var today = local_date()

pub live form = @saved.value
pub live household = @form.household
pub live family = @household.family
pub live history = History(@household, @form.wishes, @today)
pub live statement = Statement(@history)

pub fn change<R: Owned, E>(make_change: pure fn(edit Form) -> R fails E) -> R fails E {
  @saved.change(make_change)
}

// Puts an example in place of the form, or else a blank one. Returns false if the person declines.
pub fn replace_with(example: Example?) -> Bool {
  if @family.people.first() is some(employee) {
    question = "Erase {employee.name}'s form?"
    detail = "The family, the events and the choices on it will be gone from this browser."
    if not await dialog.confirm(
      question,
      detail: detail,
      accept: "Erase it",
      is_destructive: true,
    ) {
      return false
    }
  }

  day = @today
  change(it => if example is some(chosen) {
    examples.fill(edit it, chosen, day)
  } else {
    it.clear()
  })

  true
}

fn local_date() -> Date {
  locale.local_date(Clock.now()) else panic("the device's clock is outside the calendar")
}

// A deadline can pass while the page is open.
task follow_the_date {
  loop {
    await sleep(1m)
    @today = local_date()
  }
}

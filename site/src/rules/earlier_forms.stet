// Everything that a next form knows of the forms before it, whose events are gone. carry.stet works
// it out when the form is started, and no edit changes it.
import time { Date }
import ./family { PersonId }
import ./plans { Usd }

pub data EarlierForms {
  // The day on which the latest change that's in the current coverage started. No change under an
  // entered event may start before it.
  last_change: Date?,
  // One for each person of whom there's anything to remember.
  people: List<Remembered>,
  adjustments: List<Adjustment>,
}

// What the earlier forms say of one person. Each fact answers a question of its own, so a child may
// have any mix of them: a stepchild who's ticked in step 2 has joined, but wasn't added.
pub data Remembered {
  id: PersonId,
  // A birth, an adoption or a wedding brought this child into the family, and no divorce has taken
  // them out. So they needn't wait for an arrival on this form, and their birth isn't asked for.
  has_joined: Bool = false,
  // A form put them on a plan, so they aren't warned of as "covered already".
  was_added: Bool = false,
  // A wedding brought this child, so a divorce has to name them, unless they're the employee's own.
  is_stepchild: Bool = false,
  // The day of this child's birth or adoption. A divorce whose changes start later can't name them.
  own_since: Date? = none,
}

pub fn Remembered.is_blank(self) -> Bool { self == Remembered { id: @id } }

// What an earlier form adds to one paycheck, or takes off it.
pub data Adjustment { payday: Date, amount: Usd }

// The changes that the employee has asked for, under each event and benefit.
import json { Json }
import ./family { PersonId }
import ./plans { Benefit, Plan }

pub type PlanWish = keep | cancel | choose(Plan)

// What the employee asked for. The facts may have changed since, so a wish can ask for anything,
// and an Offer grants only the parts of it that are permitted.
pub data Wish { plan: PlanWish = :keep, added: List<PersonId> = [], dropped: List<PersonId> = [] }

data Entry { event: Int, benefit: Benefit, wish: Wish }

pub type Wishes { entries: List<Entry> = [] }
pub Wishes is Json

pub fn Wishes.new() -> Wishes {
  claim every event: Int {
    every benefit: Benefit {
      result.get(event, benefit) == Wish { plan: :keep, added: [], dropped: [] }
    }
  }

  Wishes {}
}

pub fn Wishes.get(self, event: Int, benefit: Benefit) -> Wish {
  @entries.first_where(entry => entry.event == event and entry.benefit == benefit)?.wish
    else Wish {}
}

pub fn Wishes.set(edit self, event: Int, benefit: Benefit, take wish: Wish) {
  claim @get(event, benefit) == wish
  claim every other_event: Int {
    every other_benefit: Benefit {
      (other_event == event and other_benefit == benefit)
        or @get(other_event, other_benefit) == (old self).get(other_event, other_benefit)
    }
  }

  @entries.retain(entry => entry.event != event or entry.benefit != benefit)
  if wish != Wish {} { @entries.push(Entry { event, benefit, wish }) }
}

pub fn Wishes.has_any(self, event: Int) -> Bool { @entries.any(entry => entry.event == event) }

// Just the wishes that were made under these events.
pub fn Wishes.under(self, events: [Int]) -> Wishes {
  Wishes { entries: @entries.filter(entry => events.has(entry.event)) }
}

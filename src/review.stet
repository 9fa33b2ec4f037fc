// Works out what a draft would do, by releasing it on a copy of the ledger.
import json { Json }
import ./changes { Change }
import ./ledger { Ledger, View }

// Why a draft can't be released as it stands. `change` is a position in the draft's list.
pub type Conflict =
  | company_exists(BadChange)
  | unknown_company(BadChange)
  | nothing_to_remove(BadChange)

pub Conflict is Json { tag = :member("type") }

pub data BadChange { change: Int }

pub data Review { conflicts: List<Conflict> }

// Returns the ledger as it would be with these changes.
fn rehearse(ledger: Ledger, changes: [Change]) -> Ledger {
  var rehearsal = copy ledger
  _ = rehearsal.publish(changes, ledger.settled)
  rehearsal
}

pub fn of(ledger: Ledger, changes: [Change]) -> Review {
  rehearsal = rehearse(ledger, changes)
  (before, after) = (ledger.latest(), rehearsal.latest())
  var conflicts = List<Conflict>()
  for at, change in changes {
    if conflict_of(change, BadChange { change: at }, before, after) is some(conflict) {
      conflicts.push(conflict)
    }
  }

  Review { conflicts }
}

fn conflict_of(change: Change, place: BadChange, before: View, after: View) -> Conflict? {
  company = change.company()
  if after.name(company) is none { return :unknown_company(place) }

  match change {
    // A second company under one id would inherit the first one's history.
    :add_company(_) if before.name(company) is not none => :company_exists(place)
    :rename_company(_) if before.name(company) is none => :unknown_company(place)

    // This is likely to be a mistyped date, which would leave the wrong fact in place.
    :remove_price(it) if before.price_on(company, it.date) is none => :nothing_to_remove(place)
    :add_company(_) | :rename_company(_) | :price(_) | :remove_price(_) => none
  }
}

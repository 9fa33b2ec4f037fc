// Each change has to fit the history: it names a company that exists, removes only what's there,
// and replaces nothing that was released after its draft was last saved.
import ../changes { Change }
import ../ledger { View }
import ./conflict { BadChange, Conflict }

pub spec fn is_overtaken(change: Change, before: View, saved_after: Moment?) -> Bool {
  saved_after is some(since) and before.known_to_have_changed(change, since)
}

// A change has at most one conflict.
pub fn conflicts(
  changes: [Change],
  before: View,
  after: View,
  saved_after: Moment?,
) -> List<Conflict> {
  claim every change in changes {
    if result.is_empty() { not is_overtaken(change, before, saved_after) }
  }

  var found = List<Conflict>()
  for at, change in changes {
    if conflict_of(change, BadChange { change: at }, before, after, saved_after) is some(it) {
      found.push(it)
    }
  }

  found
}

fn conflict_of(
  change: Change,
  place: BadChange,
  before: View,
  after: View,
  saved_after: Moment?,
) -> Conflict? {
  claim if result is none { not is_overtaken(change, before, saved_after) }
  claim if result is some(:overtaken(_)) { is_overtaken(change, before, saved_after) }

  company = change.company()
  if after.name(company) is none { return :unknown_company(place) }

  match change {
    // A second company under one id would inherit the first one's history.
    :add_company(_) if before.name(company) is not none => :company_exists(place)
    :rename_company(_) if before.name(company) is none => :unknown_company(place)

    // This is likely to be a mistyped date, which would leave the wrong fact in place.
    :remove_price(it) if before.price_on(company, it.date) is none => :nothing_to_remove(place)
    :remove_split(it) if before.split_on(company, it.date) is none => :nothing_to_remove(place)
    :remove_dividend(it) if before.dividend_on(company, it.date) is none =>
      :nothing_to_remove(place)
    :remove_ticker(it) if before.status_on(company, it.date) is none => :nothing_to_remove(place)

    _ if saved_after is some(since) and before.was_changed_since(change, since) => :overtaken(place)
    else => none
  }
}

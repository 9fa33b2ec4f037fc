// A table that keeps every version of a daily fact, such as a company's closing price.
import time { Date }
import server/store { Indexes, Place }
import ./market { Dated, Period }

// A company, a day, and the moment at which that version was released.
pub type Key = (Text, Date, Moment)

// `value` is none if the release removed the fact.
pub data Version<T> { value: T? }

pub type Timeline<T: Copy + Owned, In: Place<Version<T>>, By: Indexes<Key, Version<T>>> =
  store.Table<Key, Version<T>, In, By>

// Returns a company's facts in a period as they were known at a moment, in order of date.
pub fn during<T: Copy + Owned, In: Place<Version<T>>, By: Indexes<Key, Version<T>>>(
  timeline: Timeline<T, In, By>,
  company: Str,
  period: Period,
  known_at: Moment,
) -> List<Dated<T>> {
  rows = timeline.all().from((company, period.from)).through((company, period.to)).to_list()
  var facts = List<Dated<T>>()
  for ((_, date, released_at), version) in rows {
    if released_at > known_at { continue }

    // A day's versions come oldest first, and each replaces the one before.
    if facts.last()?.date == date { _ = facts.pop() }
    if version.value is some(value) { facts.push(Dated { date, value }) }
  }

  facts
}

// Returns a company's fact for one day, as it was known at a moment.
pub fn on<T: Copy + Owned, In: Place<Version<T>>, By: Indexes<Key, Version<T>>>(
  timeline: Timeline<T, In, By>,
  company: Str,
  date: Date,
  known_at: Moment,
) -> T? {
  during(timeline, company, Period { from: date, to: date }, known_at).first()?.value
}

// Returns true if the only edits since `before` are new rows, all released after `settled`.
pub fn only_grew<T: Copy + Owned + Equal, In: Place<Version<T>>, By: Indexes<Key, Version<T>>>(
  timeline: Timeline<T, In, By>,
  before: Timeline<T, In, By>,
  settled: Moment,
) -> Bool {
  timeline.all_changes(
    before,
    ((_, _, released_at), was, _) => was is none and released_at > settled,
  )
}

// A table that keeps every version of a daily fact, such as a company's closing price.
import time { Date }
import server/store { Indexes, Place, Prefix }
import ./market { Dated, Period }

// A company, a day, and the moment at which that version was released.
pub type Key = (Text, Date, Moment)

// `value` is none if the release removed the fact.
pub data Version<T> { value: T? }

pub type Timeline<T: Copy + Owned, In: Place<Version<T>>, By: Indexes<Key, Version<T>>> =
  store.Table<Key, Version<T>, In, By>

// Whether a day's version from `at` had been released by `known_at`, and no later one had.
pub spec fn is_latest<T: Copy + Owned, In: Place<Version<T>>, By: Indexes<Key, Version<T>>>(
  timeline: Timeline<T, In, By>,
  company: Text,
  date: Date,
  at: Moment,
  known_at: Moment,
) -> Bool {
  at <= known_at and timeline.row((company, date, at)) is not none and every later: Moment {
    if at < later <= known_at { timeline.row((company, date, later)) is none }
  }
}

// What was known of one day at a moment: its latest version then, or none if it had none.
pub spec fn known<T: Copy + Owned, In: Place<Version<T>>, By: Indexes<Key, Version<T>>>(
  timeline: Timeline<T, In, By>,
  company: Text,
  date: Date,
  known_at: Moment,
) -> T? {
  opaque

  claim every at: Moment {
    if is_latest(timeline, company, date, at, known_at) {
      identical(result, timeline.row((company, date, at))?.value)
    }
  }

  claim result is none or any at: Moment { is_latest(timeline, company, date, at, known_at) }

  rows = timeline.entries()
  i = rows.find_last_where(row => row.0.0 == company and row.0.1 == date and row.0.2 <= known_at)
    else return none
  prove is_latest(timeline, company, date, rows[i].0.2, known_at)
  rows[i].1.value
}

// What was known of each day of a period at a moment, in order of date.
pub spec fn known_during<T: Copy + Owned, In: Place<Version<T>>, By: Indexes<Key, Version<T>>>(
  timeline: Timeline<T, In, By>,
  company: Text,
  period: Period,
  known_at: Moment,
) -> List<Dated<T>> {
  opaque

  // It has just what was known of each day of the period, once, and leaves no day out.
  claim every fact in result {
    period.from <= fact.date <= period.to
      and identical(known(timeline, company, fact.date, known_at), some(fact.value))
  }

  claim every date: Date {
    if period.from <= date <= period.to and known(timeline, company, date, known_at) is not none {
      any fact in result { fact.date == date }
    }
  }

  claim market.is_by_date(result)

  rows = timeline.entries().filter((((owner, date, at), version)) => {
    owner == company
      and period.from <= date <= period.to
      and is_latest(timeline, company, date, at, known_at)
      and version.value is not none
  })

  prove every i in 0..rows.size, j in 0..rows.size {
    if i < j { rows[i].0 < rows[j].0 }
  }

  prove every i in 0..rows.size, j in 0..rows.size {
    if i < j { rows[i].0.1 < rows[j].0.1 }
  }

  facts = rows.filter_map((((_, date, _), version)) => if version.value is some(value) {
    some(Dated { date, value })
  } else {
    none
  })

  prove facts.size == rows.size
  prove every i in 0..rows.size { facts[i].date == rows[i].0.1 }
  facts
}

// Returns a company's facts in a period as they were known at a moment, in order of date.
pub fn during<T: Copy + Owned, In: Place<Version<T>>, By: Indexes<Key, Version<T>>>(
  timeline: Timeline<T, In, By>,
  company: Text,
  period: Period,
  known_at: Moment,
) -> List<Dated<T>> {
  // No fact is another company's, or was released after the moment.
  claim every fact in result {
    any at: Moment {
      at <= known_at and identical(timeline.row((company, fact.date, at))?.value, some(fact.value))
    }
  }

  claim identical(result, known_during(timeline, company, period, known_at))

  var facts = newest_first(timeline, company, period, known_at)
  facts.reverse()
  proof same_members_sorted(
    facts,
    known_during(timeline, company, period, known_at),
    (a, b) => a.date < b.date,
  )
  facts
}

// A day can have any number of versions, so this keeps only the one that it returns. Going
// backward, that's the first that had been released.
fn newest_first<T: Copy + Owned, In: Place<Version<T>>, By: Indexes<Key, Version<T>>>(
  timeline: Timeline<T, In, By>,
  company: Text,
  period: Period,
  known_at: Moment,
) -> List<Dated<T>> {
  claim every fact in result {
    period.from <= fact.date <= period.to
      and identical(known(timeline, company, fact.date, known_at), some(fact.value))
  }

  claim every date: Date {
    if period.from <= date <= period.to and known(timeline, company, date, known_at) is not none {
      any fact in result { fact.date == date }
    }
  }

  claim every i in 0..result.size, j in 0..result.size {
    if i < j { result[j].date < result[i].date }
  }

  versions = timeline.all()
    .under(company)
    .from(bound(company, period.from))
    .through(bound(company, period.to))
    .reversed()
  prove every date: Date, at: Moment {
    (versions.plan.rows.get((company, date, at)) is not none)
      == (period.from <= date <= period.to and timeline.row((company, date, at)) is not none)
  }

  var facts = List<Dated<T>>()
  var reached: Date? = none  // This day and the later ones are done.
  for row in versions {
    invariant every fact in facts {
      period.from <= fact.date <= period.to
        and identical(known(timeline, company, fact.date, known_at), some(fact.value))
        and reached is some(day)
        and day <= fact.date
    }

    invariant every date: Date {
      if reached is some(day)
          and day <= date <= period.to
          and known(timeline, company, date, known_at) is not none {
        any fact in facts { fact.date == date }
      }
    }

    invariant every date: Date, at: Moment {
      if period.from <= date <= period.to
          and at <= known_at
          and timeline.row((company, date, at)) is not none
          and (reached is not some(day) or date < day) {
        _rest.rows_left().has((company, date, at))
      }
    }

    invariant every date: Date, at: Moment {
      if reached is some(day) and _rest.rows_left().has((company, date, at)) { date <= day }
    }

    (_, date, at) = row.key()
    prove row.key().0 == company
    if at > known_at or reached == date { continue }

    prove is_latest(timeline, company, date, at, known_at)
    reached = date
    if row.value().value is some(value) { facts.push(Dated { date, value }) }
  }

  facts
}

// Returns the start of the keys of one day's versions, for a walk to begin or end at.
pub fn bound(company: Text, day: Date) -> Prefix<Key> {
  claim every date: Date, at: Moment { result.follows((company, date, at)) == (date < day) }
  claim every date: Date, at: Moment { result.covers((company, date, at)) == (date == day) }

  prefix: Prefix<Key> = (company, day)

  // The prover only works out how keys compare when it's given one at a time.
  prove every date: Date, at: Moment { prefix.follows((company, date, at)) == (date < day) } by {
    prove prefix.follows((company, date, at)) == (date < day)
  }

  prefix
}

// Returns a company's fact for one day, as it was known at a moment.
pub fn on<T: Copy + Owned, In: Place<Version<T>>, By: Indexes<Key, Version<T>>>(
  timeline: Timeline<T, In, By>,
  company: Str,
  date: Date,
  known_at: Moment,
) -> T? {
  claim identical(result, known(timeline, company, date, known_at))

  during(timeline, company, Period { from: date, to: date }, known_at).first()?.value
}

// Returns true if a day has a version that was released after `since`, and by `known_at`.
pub fn was_changed_since<T: Copy + Owned, In: Place<Version<T>>, By: Indexes<Key, Version<T>>>(
  timeline: Timeline<T, In, By>,
  company: Text,
  date: Date,
  since: Moment,
  known_at: Moment,
) -> Bool {
  claim result == any at: Moment {
    since < at <= known_at and timeline.row((company, date, at)) is not none
  }

  versions = timeline.all()
    .under(company)
    .from(bound(company, date))
    .through(bound(company, date))
    .reversed()
  prove every day: Date, at: Moment {
    (versions.plan.rows.get((company, day, at)) is not none)
      == (day == date and timeline.row((company, day, at)) is not none)
  }

  for row in versions {
    invariant every at: Moment {
      if since < at <= known_at and timeline.row((company, date, at)) is not none {
        _rest.rows_left().has((company, date, at))
      }
    }

    (_, day, at) = row.key()
    prove row.key().0 == company and day == date
    if at <= known_at { return at > since }
  }

  false
}

// Returns true if the only edits since `before` are new rows, all released after `settled`.
pub fn only_grew<T: Copy + Owned + Equal, In: Place<Version<T>>, By: Indexes<Key, Version<T>>>(
  timeline: Timeline<T, In, By>,
  before: Timeline<T, In, By>,
  settled: Moment,
) -> Bool {
  timeline.all_changes(
    before,
    ((_, _, released_at), was, _) => was is none and released_at > settled,
  )
}

// Whether two timelines have just the same versions up to a moment.
pub spec fn agree_until<T: Copy + Owned, In: Place<Version<T>>, By: Indexes<Key, Version<T>>>(
  one: Timeline<T, In, By>,
  other: Timeline<T, In, By>,
  moment: Moment,
) -> Bool {
  every company: Text, date: Date, at: Moment {
    if at <= moment {
      identical(one.row((company, date, at)), other.row((company, date, at)))
    }
  }
}

pub proof fn same_facts_were_known<T: Copy + Owned, In: Place<Version<T>>, By: Indexes<Key, Version<T>>>(
  one: Timeline<T, In, By>,
  other: Timeline<T, In, By>,
  company: Text,
  period: Period,
  known_at: Moment,
) {
  require agree_until(one, other, known_at)
  claim identical(
    known_during(one, company, period, known_at),
    known_during(other, company, period, known_at),
  )

  prove every date: Date, at: Moment {
    is_latest(one, company, date, at, known_at) == is_latest(other, company, date, at, known_at)
  }

  same_members_sorted(
    known_during(one, company, period, known_at),
    known_during(other, company, period, known_at),
    (a, b) => a.date < b.date,
  )
}

pub proof fn same_days_were_known<T: Copy + Owned, In: Place<Version<T>>, By: Indexes<Key, Version<T>>>(
  one: Timeline<T, In, By>,
  other: Timeline<T, In, By>,
  company: Text,
  days: Period,
  known_at: Moment,
) {
  require every date: Date, at: Moment {
    if days.from <= date <= days.to {
      identical(one.row((company, date, at)), other.row((company, date, at)))
    }
  }

  claim every date: Date {
    if days.from <= date <= days.to {
      identical(known(one, company, date, known_at), known(other, company, date, known_at))
    }
  }
}

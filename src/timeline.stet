// A table that keeps every version of a daily fact, such as a company's closing price.
import time { Date }
import server/store { Indexes, Place, Prefix }
import ./market { Dated, Period }

// A company, a day, and the moment at which that version was released.
pub type Key = (Text, Date, Moment)

// `value` is none if the release removed the fact.
pub data Version<T> { value: T? }

pub type Timeline<T: Copy + Owned, In: Place<Version<T>>, By: Indexes<Key, Version<T>>> =
  store.Table<Key, Version<T>, In, By>

// Whether a day's version from `at` had been released by `known_at`, and no later one had.
pub spec fn is_latest<T: Copy + Owned, In: Place<Version<T>>, By: Indexes<Key, Version<T>>>(
  timeline: Timeline<T, In, By>,
  company: Text,
  date: Date,
  at: Moment,
  known_at: Moment,
) -> Bool {
  at <= known_at and timeline.row((company, date, at)) is not none and every later: Moment {
    if at < later <= known_at { timeline.row((company, date, later)) is none }
  }
}

// What was known of one day at a moment: its latest version then, or none if it had none.
pub spec fn known<T: Copy + Owned, In: Place<Version<T>>, By: Indexes<Key, Version<T>>>(
  timeline: Timeline<T, In, By>,
  company: Text,
  date: Date,
  known_at: Moment,
) -> T? {
  opaque

  claim every at: Moment {
    if is_latest(timeline, company, date, at, known_at) {
      identical(result, timeline.row((company, date, at))?.value)
    }
  }

  claim result is none or any at: Moment { is_latest(timeline, company, date, at, known_at) }

  rows = timeline.entries()
  i = rows.find_last_where(row => row.0.0 == company and row.0.1 == date and row.0.2 <= known_at)
    else return none
  prove is_latest(timeline, company, date, rows[i].0.2, known_at)
  rows[i].1.value
}

// What was known of each day of a period at a moment, in order of date.
pub spec fn known_during<T: Copy + Owned, In: Place<Version<T>>, By: Indexes<Key, Version<T>>>(
  timeline: Timeline<T, In, By>,
  company: Text,
  period: Period,
  known_at: Moment,
) -> List<Dated<T>> {
  opaque

  // It has just what was known of each day of the period, once, and leaves no day out.
  claim every fact in result {
    period.from <= fact.date <= period.to
      and identical(known(timeline, company, fact.date, known_at), some(fact.value))
  }

  claim every date: Date {
    if period.from <= date <= period.to and known(timeline, company, date, known_at) is not none {
      any fact in result { fact.date == date }
    }
  }

  claim market.is_by_date(result)

  rows = timeline.entries().filter((((owner, date, at), version)) => {
    owner == company
      and period.from <= date <= period.to
      and is_latest(timeline, company, date, at, known_at)
      and version.value is not none
  })

  prove every i in 0..rows.size, j in 0..rows.size {
    if i < j { rows[i].0 < rows[j].0 }
  }

  prove every i in 0..rows.size, j in 0..rows.size {
    if i < j { rows[i].0.1 < rows[j].0.1 }
  }

  facts = rows.filter_map((((_, date, _), version)) => if version.value is some(value) {
    some(Dated { date, value })
  } else {
    none
  })

  prove facts.size == rows.size
  prove every i in 0..rows.size { facts[i].date == rows[i].0.1 }
  facts
}

// Returns a company's facts in a period as they were known at a moment, in order of date.
pub fn during<T: Copy + Owned, In: Place<Version<T>>, By: Indexes<Key, Version<T>>>(
  timeline: Timeline<T, In, By>,
  company: Text,
  period: Period,
  known_at: Moment,
) -> List<Dated<T>> {
  // No fact is another company's, or was released after the moment.
  claim every fact in result {
    any at: Moment {
      at <= known_at and identical(timeline.row((company, fact.date, at))?.value, some(fact.value))
    }
  }

  // It has just what was known of each day of the period, once, and leaves no day out.
  claim every fact in result {
    period.from <= fact.date <= period.to
      and identical(known(timeline, company, fact.date, known_at), some(fact.value))
  }

  claim every date: Date {
    if period.from <= date <= period.to and known(timeline, company, date, known_at) is not none {
      any fact in result { fact.date == date }
    }
  }

  claim market.is_by_date(result)
  claim identical(result, known_during(timeline, company, period, known_at))

  rows = versions(timeline, company, period)
  prove every i in 0..rows.size {
    is_current(rows, i, known_at)
      == is_latest(timeline, company, date_of(rows[i]), released_at(rows[i]), known_at)
  }

  facts = as_known(rows, known_at)
  prove every fact in facts {
    period.from <= fact.date <= period.to
      and identical(known(timeline, company, fact.date, known_at), some(fact.value))
  }

  prove every date: Date {
    if period.from <= date <= period.to and known(timeline, company, date, known_at) is not none {
      any fact in facts { fact.date == date }
    }
  }

  proof same_members_sorted(
    facts,
    known_during(timeline, company, period, known_at),
    (a, b) => a.date < b.date,
  )
  facts
}

// Returns every version of a company's facts in a period, by date and then oldest first.
fn versions<T: Copy + Owned, In: Place<Version<T>>, By: Indexes<Key, Version<T>>>(
  timeline: Timeline<T, In, By>,
  company: Text,
  period: Period,
) -> List<(Key, Version<T>)> {
  claim every i in 0..result.size {
    period.from <= date_of(result[i]) <= period.to
      and identical(
        timeline.row((company, date_of(result[i]), released_at(result[i]))),
        some(result[i].1),
      )
  }

  claim every date: Date, at: Moment {
    if period.from <= date <= period.to and timeline.row((company, date, at)) is not none {
      any i in 0..result.size { date_of(result[i]) == date and released_at(result[i]) == at }
    }
  }

  claim every i in 0..result.size, j in 0..result.size {
    if i < j {
      (date_of(result[i]), released_at(result[i])) < (date_of(result[j]), released_at(result[j]))
    }
  }

  walk = timeline.all()
    .under(company)
    .from(bound(company, period.from))
    .through(bound(company, period.to))
  prove every date: Date, at: Moment {
    (walk.plan.rows.get((company, date, at)) is not none)
      == (period.from <= date <= period.to and timeline.row((company, date, at)) is not none)
  }

  rows = walk.to_list()
  prove every i in 0..rows.size { rows[i].0.0 == company }
  rows
}

// Returns the start of the keys of one day's versions, for a walk to begin or end at.
pub fn bound(company: Text, day: Date) -> Prefix<Key> {
  claim every date: Date, at: Moment { result.follows((company, date, at)) == (date < day) }
  claim every date: Date, at: Moment { result.covers((company, date, at)) == (date == day) }

  prefix: Prefix<Key> = (company, day)

  // The prover only works out how keys compare when it's given one at a time.
  prove every date: Date, at: Moment { prefix.follows((company, date, at)) == (date < day) } by {
    prove prefix.follows((company, date, at)) == (date < day)
  }

  prefix
}

spec fn date_of<T: Copy + Owned>(row: (Key, Version<T>)) -> Date { row.0.1 }
spec fn released_at<T: Copy + Owned>(row: (Key, Version<T>)) -> Moment { row.0.2 }

// Whether row `i` had been released by `known_at`, and no later version of its day had.
spec fn is_current<T: Copy + Owned>(rows: [(Key, Version<T>)], i: Int, known_at: Moment) -> Bool {
  0 <= i < rows.size and released_at(rows[i]) <= known_at and every j in 0..rows.size {
    not (date_of(rows[j]) == date_of(rows[i])
      and released_at(rows[i]) < released_at(rows[j]) <= known_at)
  }
}

// Takes the versions of one company's facts, by date and then oldest first.
fn as_known<T: Copy + Owned>(rows: [(Key, Version<T>)], known_at: Moment) -> List<Dated<T>> {
  proved require every i in 0..rows.size, j in 0..rows.size {
    if i < j {
      (date_of(rows[i]), released_at(rows[i])) < (date_of(rows[j]), released_at(rows[j]))
    }
  }

  // The result has each day's current version, once, unless that's a removal, and nothing else.
  claim every fact in result {
    any i in 0..rows.size {
      is_current(rows, i, known_at)
        and date_of(rows[i]) == fact.date
        and identical(rows[i].1.value, some(fact.value))
    }
  }

  claim every i in 0..rows.size {
    if is_current(rows, i, known_at) and rows[i].1.value is not none {
      any fact in result { fact.date == date_of(rows[i]) }
    }
  }

  claim market.is_by_date(result)

  var facts = List<Dated<T>>()
  for i, ((_, date, at), version) in rows {
    invariant every fact in facts {
      any j in 0..i {
        is_current(rows, j, known_at)
          and date_of(rows[j]) == fact.date
          and identical(rows[j].1.value, some(fact.value))
      }
    }

    is_replaced = rows.get(i + 1) is some(((_, next_date, next_at), _))
      and next_date == date
      and next_at <= known_at

    // The rows are in order, so only the next one has to be looked at.
    prove is_current(rows, i, known_at) == (at <= known_at and not is_replaced)
    if at <= known_at and not is_replaced and version.value is some(value) {
      facts.push(Dated { date, value })
    }
  }

  facts
}

// Returns a company's fact for one day, as it was known at a moment.
pub fn on<T: Copy + Owned, In: Place<Version<T>>, By: Indexes<Key, Version<T>>>(
  timeline: Timeline<T, In, By>,
  company: Str,
  date: Date,
  known_at: Moment,
) -> T? {
  claim identical(result, known(timeline, company, date, known_at))

  during(timeline, company, Period { from: date, to: date }, known_at).first()?.value
}

// Returns true if the only edits since `before` are new rows, all released after `settled`.
pub fn only_grew<T: Copy + Owned + Equal, In: Place<Version<T>>, By: Indexes<Key, Version<T>>>(
  timeline: Timeline<T, In, By>,
  before: Timeline<T, In, By>,
  settled: Moment,
) -> Bool {
  timeline.all_changes(
    before,
    ((_, _, released_at), was, _) => was is none and released_at > settled,
  )
}

// Whether two timelines have just the same versions up to a moment.
pub spec fn agree_until<T: Copy + Owned, In: Place<Version<T>>, By: Indexes<Key, Version<T>>>(
  one: Timeline<T, In, By>,
  other: Timeline<T, In, By>,
  moment: Moment,
) -> Bool {
  every company: Text, date: Date, at: Moment {
    if at <= moment {
      identical(one.row((company, date, at)), other.row((company, date, at)))
    }
  }
}

pub proof fn same_facts_were_known<T: Copy + Owned, In: Place<Version<T>>, By: Indexes<Key, Version<T>>>(
  one: Timeline<T, In, By>,
  other: Timeline<T, In, By>,
  company: Text,
  period: Period,
  known_at: Moment,
) {
  require agree_until(one, other, known_at)
  claim identical(
    known_during(one, company, period, known_at),
    known_during(other, company, period, known_at),
  )

  prove every date: Date, at: Moment {
    is_latest(one, company, date, at, known_at) == is_latest(other, company, date, at, known_at)
  }

  same_members_sorted(
    known_during(one, company, period, known_at),
    known_during(other, company, period, known_at),
    (a, b) => a.date < b.date,
  )
}

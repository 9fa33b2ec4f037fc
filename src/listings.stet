// Who held a ticker, and when. Prices belong to a company, and a ticker is only a way to find one.
import json { Json }
import time { Date }
import ./market { Dated, Period, Ticker }

// What a company trades as, from some day until its next status.
pub type Status = listed(Ticker) | delisted

// `until` is the first day on which the company no longer had the ticker, if there is one yet.
pub data Listing { company: Text, ticker: Text, from: Date, until: Date? }
  where until is not some(end) or from < end

pub Listing is Json { writes_null = true }

// Takes one company's statuses, in order of date.
pub fn of(company: Str, statuses: [Dated<Status>]) -> List<Listing> {
  proved require market.is_by_date(statuses)

  // The company has a listing for a ticker on just the days when that's its latest status.
  claim every listing in result, date: Date {
    if holds_on(listing, date) {
      listing.company == company and trades_as(statuses, listing.ticker, date)
    }
  }

  claim every ticker: Text, date: Date {
    if trades_as(statuses, ticker, date) {
      any listing in result { listing.ticker == ticker and holds_on(listing, date) }
    }
  }

  claim identical(result, spells(company, statuses))

  var listings = List<Listing>()
  for at, status in statuses {
    invariant identical(listings, range_list(0, at).filter_map(i => spell(company, statuses, i)))

    invariant every i in 0..at {
      if statuses[i].value is :listed(_) {
        any listing in listings { is_listing_of(listing, statuses, i) }
      }
    }

    if status.value is :listed(ticker) {
      listings.push(Listing {
        company,
        ticker,
        from: status.date,
        until: statuses.get(at + 1)?.date,
      })
    }
  }

  listings
}

// Whether the latest status on or before this day is a listing under this ticker.
pub spec fn trades_as(statuses: [Dated<Status>], ticker: Str, date: Date) -> Bool {
  any status in statuses {
    status.date <= date
      and status.value is :listed(symbol)
      and symbol == ticker
      and every other in statuses { not (status.date < other.date <= date) }
  }
}

// Whether the company had been delisted by this day, and hadn't had a ticker since.
pub spec fn delisted_on(statuses: [Dated<Status>], date: Date) -> Bool {
  opaque
  any status in statuses {
    status.date <= date and status.value is :delisted and every other in statuses {
      other.value is :delisted or not (status.date < other.date <= date)
    }
  }
}

// Takes one company's statuses, in order of date. One that has none yet isn't delisted.
pub fn is_delisted(statuses: [Dated<Status>], date: Date) -> Bool {
  proved require market.is_by_date(statuses)
  claim result == delisted_on(statuses, date)

  latest = statuses.get(statuses.partition_point(status => status.date <= date) - 1)
  latest?.value is some(:delisted)
}

// What `of` returns, for claims to name.
pub spec fn spells(company: Str, statuses: [Dated<Status>]) -> List<Listing> {
  opaque
  range_list(0, statuses.size).filter_map(i => spell(company, statuses, i))
}

spec fn spell(company: Str, statuses: [Dated<Status>], i: Int) -> Listing? {
  status = statuses.get(i) else return none
  until = statuses.get(i + 1)?.date
  if until is some(end) and end <= status.date { return none }
  if status.value is :listed(ticker) {
    Listing { company, ticker, from: status.date, until }
  } else {
    none
  }
}

// Whether the listing runs from status `i` to the next.
spec fn is_listing_of(listing: Listing, statuses: [Dated<Status>], i: Int) -> Bool {
  0 <= i < statuses.size
    and statuses[i].value is :listed(ticker)
    and listing.ticker == ticker
    and listing.from == statuses[i].date
    and listing.until == statuses.get(i + 1)?.date
}

pub fn earliest_first(listings: [Listing]) -> List<Listing> { listings.sorted_by(it => it.from) }

fn Listing.covers(self, date: Date) -> Bool {
  @from <= date and (@until is not some(end) or date < end)
}

fn Listing.meets(self, period: Period) -> Bool {
  claim result == any date: Date { period.from <= date <= period.to and holds_on(self, date) }

  first = max(@from, period.from)
  first <= period.to and @covers(first)
}

pub spec fn holds_on(listing: Listing, date: Date) -> Bool {
  listing.from <= date and if listing.until is some(end) { date < end } else { true }
}

pub type Holder = nobody | one(Text) | several

// Takes one ticker's listings, and says whose it was during a period.
pub fn holder(listings: [Listing], period: Period) -> Holder {
  // A company is named only if nobody else had the ticker on any day of the period.
  claim every listing in listings, date: Date {
    if period.from <= date <= period.to and holds_on(listing, date) {
      result == :several or result == :one(listing.company)
    }
  }

  // And the answer is only `several` if it has to be.
  claim if result is :one(company) {
    listings.any(it => it.meets(period) and it.company == company)
  }

  claim if result is :several {
    any a in listings, b in listings {
      a.company != b.company and a.meets(period) and b.meets(period)
    }
  }

  first = listings.first_where(it => it.meets(period)) else return :nobody
  if listings.any(it => it.meets(period) and it.company != first.company) { return :several }
  :one(first.company)
}

spec fn is_shared_on(listings: [Listing], date: Date) -> Bool {
  any a in listings, b in listings {
    a.company != b.company and holds_on(a, date) and holds_on(b, date)
  }
}

// Takes one ticker's listings, and returns a day on which two companies have it, if there is one.
pub fn shared_day(listings: [Listing]) -> Date? {
  claim if result is some(date) { is_shared_on(listings, date) }
  claim if result is none {
    every date: Date { not is_shared_on(listings, date) }
  }

  for later in listings {
    if listings.any(it => it.covers(later.from) and it.company != later.company) {
      return later.from
    }
  }

  none
}

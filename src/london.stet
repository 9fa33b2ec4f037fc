// The firm's calendar. Every date in the service is a date in London.
import time { Date }
import tzdata
import zone { Zone }
import ./market { Day }

const london: Zone = tzdata.load("Europe/London") else panic("tzdata has London")

pub fn date_at(moment: Moment) -> Date { london.to_local(moment).date }

pub fn start_of(date: Date) -> Moment { london.start_of_day(date) }

// Returns the day's last microsecond.
pub fn end_of(date: Day) -> Moment {
  start_of(date.plus_days(1) else panic("every Day has a next")) - 1us
}

// The firm's calendar. Every date in the service is a date in London.
import time { Date }
import tzdata
import zone { Zone }

const london: Zone = tzdata.load("Europe/London") else panic("tzdata has London")

pub fn date_at(moment: Moment) -> Date { london.to_local(moment).date }

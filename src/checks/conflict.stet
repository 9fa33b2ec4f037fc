// Why a draft can't be released as it stands.
import json { Json }
import time { Date }

pub type Conflict =
  | company_exists(BadChange)
  | unknown_company(BadChange)
  | nothing_to_remove(BadChange)
  | overtaken(BadChange)
  | too_many_splits(BadCompany)
  | repeated_split(BadDay)
  | too_many_dividends(BadCompany)
  | dividend_too_large(BadDay)
  | too_many_tickers(BadCompany)
  | ticker_shared(BadTicker)

pub Conflict is Json { tag = :member("type") }

pub data BadChange { change: Int }  // This is a position in the draft's list.
pub data BadCompany { company: Text }
pub data BadDay { company: Text, date: Date }
pub data BadTicker { ticker: Text, date: Date }

// No two companies have one ticker on a day, and no company has too many.
import ../ledger { View }
import ../listings
import ./conflict { BadCompany, BadTicker, Conflict }

// Each of a company's tickers is checked against its other holders when one of them changes.
const max_listings = 100

// Takes the companies that a draft names.
pub fn conflicts(companies: [Text], before: View, after: View) -> List<Conflict> {
  // A change to one of a company's statuses can lengthen the listing before it, so all of its
  // tickers are checked, and not just those that the draft names.
  var found = List<Conflict>(), tickers = Set<Text>()
  for company in companies {
    held = after.listings(company)
    if held.size > max_listings {
      found.push(:too_many_tickers(BadCompany { company }))
    } else if held != before.listings(company) {
      for listing in held { tickers.add(listing.ticker) }
    }
  }

  for ticker in tickers {
    if listings.shared_day(after.listings_of_ticker(ticker)) is some(date) {
      found.push(:ticker_shared(BadTicker { ticker, date }))
    }
  }

  found
}

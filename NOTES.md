# Notes

## Open questions
- **Should removing an admin also touch the accounts that they set up?** It doesn't. Someone who added a member or reset a password may know that password, and can log in with it after they've been removed. README.md says to look for those, and the server's log is the only record of who set them.

## Rules that must always hold
1. Nothing released after the moment that I chose affects my answer, in the releases too, so asking again gives the same answer.
2. What was released is never changed or lost. A correction is a new release.
3. Each split adjusts each earlier price exactly once, by its exact ratio.
4. A history has one company's prices, even if another company has used its ticker.
5. Only a lead releases a draft, and researchers see nothing of it until then.
6. A lead releases just what they previewed, all of it or none, and no unexplained jump gets past them unflagged.
7. There's always an enabled admin, even when admins remove each other at the same time.
8. Once someone has been disabled or demoted, they change nothing more with the access that they lost.

## Other rules
- A lead may release their own draft. Each release records both names.
- An unexplained jump stops a release unless the lead accepts it, and that's recorded.
- A fact is known from its release, and never earlier. So a first load of old prices is unknown at any earlier moment.
- While the disk is full, a moment that can't be settled gets 507, and from the next midnight so does `latest`. Moments that are already settled are still answered.
- A price's unit isn't stored, so stewards keep to one for each company. A company here is one line of shares.
- A price is above 0 and below 1,000,000,000, and can't be dated after today. Splits and ticker changes can.
- Dates are in the years 1900 to 2199. There's no trading calendar, and a day without a price is left out.
- A company's id is 1 to 40 of a-z, 0-9 and -. A ticker is 1 to 20 of A-Z, 0-9, . and -, and starts with a letter or a digit. A name, a title or a reason has at most 500 bytes.
- Each side of a split is 1 to 1,000,000 shares, so a consolidation is a split too. A company has at most one split on a day, 100 splits in all, and 100 spells under a ticker.
- A draft can't have two changes to the same thing. It can't be released if it adds a company that exists, names one that doesn't, removes what isn't there, or gives two companies one ticker on a day.
- An explanation covers a jump only in its own draft, and only if its reason isn't blank.
- A company's preview applies every split, even one that's still to come, so its `adjusted_to` is 2199-12-31.
- Any release makes every earlier preview stale, even one about other companies.
- Only its author edits a draft, and only they or a lead discard it. A steward has at most 100 open.
- A history by ticker is the whole company's for the period, including days under its other tickers.
- An empty `known_at` is refused, even on the releases, where it can be left out.
- A query name that a route doesn't take is refused even if it has no value. If the name itself is empty, as in `?=1`, the refusal has no `field`.
- A cursor for the releases works with any `known_at`, or none. One that the server didn't give gets the first page.
- A release is always dated after every moment that has been answered for. So if the server's clock ever ran ahead, releases are dated ahead too, until real time catches up.
- Members are disabled and never removed, and releases go on naming them. Their drafts stay open, for a lead to release or discard.
- No admin can reset an admin's password, even a disabled one's. It can be reset once they've been demoted.

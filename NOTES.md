# Notes

## Open questions
None.

## Rules that must always hold
1. Nothing released after the moment that I chose affects my answer, in the releases too. So asking again gives the same answer, whatever the clock has done.
2. What was released is never changed or lost. A correction is a new release.
3. Each split and each dividend adjusts each earlier price exactly once, by its exact ratio. So a price that moves by just its splits and dividends shows no gain or loss in its total return.
4. A history has one company's prices, even if another company has used its ticker.
5. `from`, `to` and `fill` choose which days I get, and never change a day's figures.
6. A filled day always says that it's filled, and from when.
7. Only a lead releases a draft, and researchers see nothing of it until then.
8. A lead releases just what they previewed, all of it or none, and no unexplained jump gets past them unflagged.
9. No release leaves a dividend at or above its base.
10. No release repeats a split within 30 days without a reason.
11. No draft replaces something that was released after it was last saved.
12. There's always an enabled admin, even when admins remove each other at the same time.
13. Once someone has been disabled or demoted, they change nothing more with the access that they lost.

## Other rules

### Values
- A company is one line of shares. A price's unit isn't stored, so stewards keep to one for each company, and use it for dividends too.
- A price or a dividend is above 0 and below 1,000,000,000, with up to six decimal places.
- Dates are in the years 1900 to 2199. A price can't be dated after today, but any other change can, even the removal of a price.
- A company's id is 1 to 40 of a-z, 0-9 and -. A ticker is 1 to 20 of A-Z, 0-9, . and -, and starts with a letter or a digit. A name, a title or a reason has 1 to 500 bytes.
- Each side of a split is 1 to 1,000,000 shares, so a consolidation is a split too.
- A company has at most 100 spells under a ticker. Its limits on splits and dividends count those that are still to come.

### Drafts and releases
- Only its author edits a draft, and only they or a lead discard it. A steward has at most 100 open.
- A draft can't have two changes to the same thing. It can't be released if it adds a company that exists, names one that doesn't, removes what isn't there, or gives two companies one ticker on a day.
- A preview lists the conflicts of single changes first, then each company's splits and dividends, and then the tickers. Companies are in the order in which the draft first names them.
- A company with too many dividends isn't checked for `dividend_too_large`. One with too many splits is, so it can have both conflicts, and its own preview's refusal then names the splits.
- A dividend that's still to come has the latest close as its base. So a close that's at or below it can't be released until the dividend is corrected or removed, which the same draft can do.
- An explanation counts only in its own draft, and only if its reason isn't blank. One covers both a jump and a repeated split, if they have the same date.
- If a draft has both splits of a repeated pair, each needs a reason. A pair that's already released stops no draft, unless that sets one of them again.
- Adding a company sets its name, so it overtakes an earlier draft that renames it.
- A draft that was last saved by a build without the check for `overtaken` isn't checked for it until it's saved again.
- A company's preview applies every split and dividend, even one that's still to come, so its `adjusted_to` is 2199-12-31.
- Any release makes every earlier preview stale, even one about other companies.
- An unexplained jump stops a release unless the lead accepts it. A release records how many were accepted, who drafted it and who released it. A lead may release their own draft.

### Questions
- A fact is known from its release, and never earlier. So a first load of old prices is unknown at any earlier moment.
- A history by ticker is the whole company's for the period, including days under its other tickers.
- Filling goes up to and including the chosen moment's date, even if that day's close hasn't been released yet. A `delist` stops it even if the company has never had a ticker.
- An empty `known_at` is refused, even on the releases, where it can be left out.
- A query name that a route doesn't take is refused even if it has no value. If the name itself is empty, as in `?=1`, the refusal has no `field`.
- A cursor for the releases works with any `known_at`, or none. One that the server didn't give gets the first page.

### Members
- Members are disabled and never removed, and releases go on naming them. Their drafts stay open, for a lead to release or discard.
- No admin can reset an admin's password, even a disabled one's. It can be reset once they've been demoted.

### A wrong clock or a full disk
- A release is dated after every moment that has been answered for, even with a 404. A question with a time or a date counts as just that moment, and not as the clock's time. So after a fast clock, `latest` and releases can be dated up to 24 hours ahead. Beyond that they get `clock_behind`, with `Retry-After: 1` however long it will last. It comes before `stale_preview` and `conflicts`, but after a draft's 404 and `already_released`.
- While the disk is full, a change of access gets 507. So does a moment that isn't settled yet, and from the next midnight so does `latest`. Settled moments are still answered, and `/healthz` still says that the server is up.

# Notes

## Open questions
None.

## Rules that must always hold
1. Nothing released after the moment that I chose affects my answer, in the releases too, so asking again gives the same answer. That includes a later dividend, or a correction to its base.
2. What was released is never changed or lost. A correction is a new release.
3. Each split adjusts each earlier price exactly once, by its exact ratio.
4. A history has one company's prices, even if another company has used its ticker.
5. Only a lead releases a draft, and researchers see nothing of it until then.
6. A lead releases just what they previewed, all of it or none, and no unexplained jump gets past them unflagged.
7. There's always an enabled admin, even when admins remove each other at the same time.
8. Once someone has been disabled or demoted, they change nothing more with the access that they lost.
9. Each dividend adjusts each earlier price exactly once, so a price that moves by just its dividends and splits shows no gain or loss.
10. No release leaves a dividend at or above its base.
11. A day with a price of its own is the same with `fill=true` as without it.
12. A filled day always says that it's filled, and from when.
13. `from` and `to` choose which days I get, and never change a day's figures.
14. No release repeats a split within 30 days without a reason.
15. No draft replaces something that was released after it was last saved.
16. Asking again for a moment gives the same answer, whatever the clock has done.

## Other rules
- A lead may release their own draft. Each release records both names.
- An unexplained jump stops a release unless the lead accepts it, and that's recorded.
- A fact is known from its release, and never earlier. So a first load of old prices is unknown at any earlier moment.
- While the disk is full, a moment that can't be settled gets 507, and from the next midnight so does `latest`. Moments that are already settled are still answered.
- While the disk is full, a change of access gets 507, and `/healthz` only says that the server is up.
- A price's unit isn't stored, so stewards keep to one for each company. A company here is one line of shares.
- A price is above 0 and below 1,000,000,000, and can't be dated after today. Splits, dividends and ticker changes can.
- Dates are in the years 1900 to 2199. There's no trading calendar, and a day without a price is left out, unless it's a weekday and a history asks for `fill=true`.
- A filled day has all the figures of the close that it repeats. So a split or a dividend between the two still adjusts that close once, as rules 3 and 9 need, and a filled day never shows a gain or a loss.
- A `delist` stops the filling, even if the company has never had a ticker.
- A day is still to come, and so isn't filled, if it's after the chosen moment's date in London, whatever today is. Rule 1 needs that. The moment's own date is filled, even if its close hasn't been released yet.
- A company's id is 1 to 40 of a-z, 0-9 and -. A ticker is 1 to 20 of A-Z, 0-9, . and -, and starts with a letter or a digit. A name, a title or a reason has at most 500 bytes.
- Each side of a split is 1 to 1,000,000 shares, so a consolidation is a split too. A company has at most one split on a day, 100 splits in all, and 100 spells under a ticker.
- A dividend's amount has a price's unit and limits. A company has at most one dividend on a day, and 1,000 in all, counting those that are still to come.
- A company with too many dividends isn't checked for `dividend_too_large`. One with too many splits is, so it can have both conflicts.
- A dividend that's still to come has the latest close as its base. So a close that's at or below it can't be released until the dividend is corrected or removed, which the same draft can do.
- A draft can't have two changes to the same thing. It can't be released if it adds a company that exists, names one that doesn't, removes what isn't there, or gives two companies one ticker on a day.
- An explanation covers a jump or a repeated split only in its own draft, and only if its reason isn't blank. One explanation covers both, if they have the same date.
- If a draft has both splits of a repeated pair, each needs a reason. A pair that's already released stops no draft, unless that sets one of them again.
- A company's preview applies every split and dividend, even one that's still to come, so its `adjusted_to` is 2199-12-31. It always shows dividends, so it refuses `dividends` as a name that it doesn't take.
- A draft that was open at the upgrade that brought in `overtaken` isn't checked for it until it's next saved.
- Adding a company sets its name, so it overtakes an earlier draft that renames it.
- Any release makes every earlier preview stale, even one about other companies.
- Only its author edits a draft, and only they or a lead discard it. A steward has at most 100 open.
- A history by ticker is the whole company's for the period, including days under its other tickers. Filling doesn't change which company that is, even if it repeats a close from when another company had the ticker.
- An empty `known_at` is refused, even on the releases, where it can be left out.
- `dividends` and `fill` are each exactly `true` or `false`. An empty one is refused.
- A query name that a route doesn't take is refused even if it has no value. If the name itself is empty, as in `?=1`, the refusal has no `field`.
- A cursor for the releases works with any `known_at`, or none. One that the server didn't give gets the first page.
- A release is always dated after every moment that has been answered for. So if the server's clock ever ran ahead, `latest` and releases are dated ahead too, until real time catches up: by up to 24 hours, or by any amount under `ALLOW_CLOCK_BEHIND`.
- A question with a time or a date settles just that moment, and not the clock's time. So asking about an earlier day on a fast clock causes no `clock_behind`. A moment counts as answered for even if its answer was a 404. In data from before this rule, such a question counts as the clock's time then.
- While the clock is behind, a release gets `clock_behind` even if its preview is stale or has conflicts. A draft that's missing or already released still gets its own refusal.
- Members are disabled and never removed, and releases go on naming them. Their drafts stay open, for a lead to release or discard.
- Removing an admin leaves the accounts that they set up alone, even though they may know those passwords.
- No admin can reset an admin's password, even a disabled one's. It can be reset once they've been demoted.

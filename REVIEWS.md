# Reviews

## 2027-01-07, at 00d5649

One bug, which takes a very large market to meet. No wrong figure, foresight, lost data, panic or breach of access was seen.

### Bug: correcting one old day for a whole market can time out, and then can't be released

- **Input.** Release 10,000 companies. Each has a close of 100 on the first of every January, April, July and October from 1977 to 2026, and a dividend of 1 on the day after each, so 200 dividends. Draft one change for each company, a `price` of 101 on 1977-01-01. Then ask for `GET /drafts/:id/preview`, with the server otherwise idle.
- **Right answer.** 200 within a few seconds, with no conflicts and no jumps, and then a release. The draft and the dividends are within the limits in README.md and NOTES.md, and each change alters the base of just one dividend. The same draft for 2026-10-01 is previewed in 1.4 s.
- **What it did.** The preview got 504 `unavailable` after 30 s, on both tries. `POST /drafts/:id/release` got 503 after 30 s. Nothing was changed or lost. A steward can get round it with smaller drafts, but the correction is then no longer one release, and neither refusal suggests it.
- **Smaller markets** are only slow, on 4 cores. The draft above took 4 s for 1,000 of the companies, and 18 s for 5,000. With 3,000 companies, each with 30 years of daily closes and 120 dividends, correcting 1997-01-03 took 10 s to preview, and correcting the last day took 0.3 s.

### For the owner to decide

README.md or NOTES.md names each of these, so they aren't counted as bugs. Each was tried, and could hurt a user.

1. **A clock that once ran ahead spoils answers until real time catches up.** With a simulated clock a week fast, one researcher asked for `latest`, and then the clock was put right. A release on 03-01 was dated 03-08. On 03-01, `latest` applied a split due on 03-05, and filled days up to 03-08. Two days later, `known_at=2027-03-02` lacked that release. No reply warned of it, and no route undoes it, so a mistyped year would last for years.
2. **An admin can release in a lead's name, even after being removed.** An admin reset a lead's password, and was then disabled. That password still released a draft, recorded as the lead's. A second admin account that they had added still worked too. Should a member have to choose their own password after an admin sets it?
3. **A real crash in one share can hold up the whole day's prices.** A company at 100 has announced a dividend of 10, and then closes at 9. That day's draft gets `dividend_too_large`, and the lead can't accept it. So the steward has to leave out a true close, or else remove a dividend that the company hasn't yet cancelled.
4. **A filled day after a split has a `close` in the old shares.** With a close of 100, a 2-for-1 split the next day and no price on it, the filled day has `close` 100 and `factor` 1/2. Its `adjusted_close` is right. A backtest that doubles its own holding on the split's date, and values it by `close`, shows a gain of 100% until the next price.

### What was tried

- An independent model in exact fractions, against the built server: 3,000 random drafts with their conflicts, jumps and company previews, and 18,000 histories and comparisons, by company and by ticker, with dividends and filling. All agreed, and each of the 18,000 had the same bytes after later releases and a kill. These moments were all on one date.
- Odd input: moments from the year 0 to 9999, London's clock changes, a leap second, empty, repeated and escaped query names, bad cursors, prices at their limits and with exponents, repeated and unknown JSON fields, blank reasons, and the ticker `BP.`.
- A stranger, a researcher and another steward on the routes that aren't theirs. Repeats under an `Idempotency-Key`, and eight releases at once, of one draft and of rival drafts.
- 15 kills during releases and reads. No acknowledged price was missing, and none of about 19,000 answers changed.
- A journal that was cut short, altered or missing, and a second server on the same data. The server refused to start each time. Data reached through a link worked.
- 64 histories or comparisons of 46,000 days at once, with 100 splits and 1,000 dividends, and a store of 23 million prices.

Not tried: a full disk, and data from an earlier build.

## 2027-01-07, at 19ade3a

A second review, of what the first left out. It found no new bug. The code hasn't changed, so the bug and the four questions above are still open.

### For the owner to decide

An owner could fairly have wanted each of these, so they aren't counted as bugs. Each was tried, and could hurt a user.

5. **A small split can be counted twice, with no flag.** A company closes at 110, 100 and 100 from 06-03 to 06-05, and its 11-for-10 split was released for 06-05 by mistake. A steward drafts it for 06-04, and forgets `remove_split`. The preview has no conflict or jump, and once it's released, 06-03 has the `factor` 100/121, so the history shows a gain of 10% that nobody made. That's under the 25% that makes a jump. Should a preview flag two equal splits that are a few days apart?
6. **An older draft can undo a newer correction.** A draft sets a close to 111, and then another release corrects that day to 112. The first draft's new preview has no conflict, and releasing it leaves 111. A lead would have to notice that in the company's own preview.
7. **While nothing can be written to the disk, nobody can be disabled.** Disabling a lead got 507, and their session went on reading. A question about a moment that wasn't yet settled got 507 too, as NOTES.md says. `/healthz` still gave 200, so a monitor wouldn't show either.
8. **A member's 21st login ends one of their other sessions.** After 25 logins by one researcher, the first five tokens got 401. So a backtest whose workers each log in can sign its own workers out. The limit is the library's default, and neither README.md nor NOTES.md gives it.

### What was tried

- **Data from earlier builds,** 19c242a and 9e79160, each with 200,000 prices, an open draft and a disabled member, and one store that went through both. None of the 165 to 328 answers changed in an upgrade, and the old draft could be released. Going back after a dividend was refused, and lost nothing.
- **A full disk,** both simulated and as a limit on the built server's file size. Refused releases left nothing behind, acknowledged ones survived a kill, and releases went on once there was room. A file system that's really full wasn't tried.
- **Full memory,** with `STET_MEMORY` at 256M and 512M. Researchers were still answered, and nothing was lost. In one mix, drafts of 5 MB couldn't be discarded (507) until smaller ones had been.
- **Moments on different dates,** against an independent model in exact fractions: 54 releases and 270 filled histories with dividends, on a simulated clock. They ran through both of London's clock changes, close to either side of each midnight, and through power cuts. All agreed.
- **The prices' own file,** removed, cut short, altered, or restored from an older copy than the journal. The server refused to start, or gave 500 for the one damaged answer. It gave no wrong figure.
- **Load.** With 128 researchers reading 30-year histories, a release for 10,000 companies took about 1 s, and no request failed. Also 30,000 releases, 100 of the largest drafts, 5,000 holders of one ticker, and a draft of 9,998 splits.
- **Retries** of a large release under one key, after a hang-up, after SIGTERM, and overlapping the first try. Each was released once, and whole.
- **Accounts and odd input.** Names that differ by case or accents, odd passwords, sessions after a change of password, and a key that's replayed by another member or after a demotion. Prices, dates and flags of the wrong type, bad UTF-8, invisible reasons, and ids and cursors of 20,000 bytes. README.md's example gave the figures that it shows.

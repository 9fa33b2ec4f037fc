# Market History as Known

This HTTP service publishes corrected share price histories, and can say exactly what was known at any earlier moment. It's for researchers who test trading strategies on old prices, since a correction that came later would give such a backtest unfair foresight.

A steward drafts new or corrected prices, splits, dividends and tickers. The service previews their effect and flags any unexplained jump in a price, and a lead releases the draft. A researcher then asks for a company's history as it was known at a chosen moment, or compares two moments. Nothing that's released after that moment ever changes the answer.

## Try it

Build the server and start it. The two `ADMIN_` settings make the first account.

    stet build
    ADMIN_NAME=ada ADMIN_PASSWORD='a long password' tmp/main

It listens on http://127.0.0.1:8080 and saves its data in data/. `HOST`, `PORT` and `DATA` change those.

Run the rest in a second shell, which needs curl 7.82 or later and Python 3. It starts from an empty data/. First log in as the admin, who can act in every role, and release a company whose price halves overnight.

```sh
field() { python3 -c "import json, sys; print(json.load(sys.stdin)['$1'])"; }
token=$(curl -s 127.0.0.1:8080/login --json '{"name": "ada", "password": "a long password"}' | field token)
api() { target=$1; shift; curl -s -w '\n' -H "Authorization: Bearer $token" "127.0.0.1:8080$target" "$@"; }

draft=$(api /drafts --json '{"title": "Load Acme", "changes": [
  {"type": "add_company", "company": "acme", "name": "Acme plc"},
  {"type": "ticker", "company": "acme", "date": "2020-01-02", "ticker": "ACM"},
  {"type": "price", "company": "acme", "date": "2024-06-03", "close": 300},
  {"type": "price", "company": "acme", "date": "2024-06-04", "close": 151.5}]}' | field id)
api /drafts/$draft/preview    # flags a jump on 2024-06-04
first=$(api /drafts/$draft/release \
  --json '{"revision": 1, "based_on": 0, "accept_unexplained_jumps": true}' | field released_at)
```

That release copied `revision` and `based_on` from the preview, and accepted the jump. Later, someone finds that Acme had split each share in two. Once that's released, the latest history is corrected, and the history as it was known before stays as it was.

```sh
draft=$(api /drafts --json '{"title": "Missed split", "changes": [
  {"type": "split", "company": "acme", "date": "2024-06-04", "new_shares": 2, "old_shares": 1}]}' | field id)
api /drafts/$draft/preview/acme    # 2024-06-03 goes from 300 to 150
api /drafts/$draft/release --json '{"revision": 1, "based_on": 1}'

api "/tickers/ACM/history?known_at=$first"    # 300, 151.5
api "/tickers/ACM/history?known_at=latest"    # 150, 151.5
api "/tickers/ACM/comparison?before=$first&after=latest"
```

Then Acme pays a dividend of 1.5, and its price falls by just that. The adjusted close shows a loss, and the total return close shows none.

```sh
draft=$(api /drafts --json '{"title": "Dividend", "changes": [
  {"type": "dividend", "company": "acme", "date": "2024-06-05", "amount": 1.5},
  {"type": "price", "company": "acme", "date": "2024-06-05", "close": 150}]}' | field id)
api /drafts/$draft/release --json '{"revision": 1, "based_on": 2}'
api "/tickers/ACM/history?known_at=latest&dividends=true"
```

| `date` | `close` | `factor` | `adjusted_close` | The dividend's ratio | `total_return_close` |
|-|-|-|-|-|-|
| 2024-06-03 | 300 | 1/2 | 150 | 150/151.5 | 148.514851 |
| 2024-06-04 | 151.5 | 1/1 | 151.5 | 150/151.5 | 150 |
| 2024-06-05 | 150 | 1/1 | 150 | | 150 |

## Routes

The roles are researcher, steward, lead and admin, and each may do all that the ones before it may.

| Role | Route | What it does |
|-|-|-|
| anyone | `POST /login` | Takes `name` and `password`, and gives a bearer `token` |
| anyone | `GET /healthz` | Says that the server is up |
| researcher | `GET /companies?known_at=` | Lists the companies |
| researcher | `GET /companies/:company/history?known_at=` | Gives prices, splits and tickers, and maybe dividends |
| researcher | `GET /companies/:company/comparison?before=&after=` | Gives the days that differ between two moments |
| researcher | `GET /tickers/:ticker?known_at=` | Says which companies had a ticker, and when |
| researcher | `GET /tickers/:ticker/history`, `…/comparison` | Answers as for a company, or with 409 `ambiguous_ticker` if several had the ticker in the period |
| researcher | `GET /releases`, `GET /releases/:number` | Says who released what, and when. Both may take `known_at` |
| researcher | `POST /logout`, `POST /password` | Ends a session, or changes your password. The second takes `password` and `new_password` |
| steward | `POST /drafts`, `PUT /drafts/:id` | Takes a `title` and 1 to 10,000 `changes`, in a body of up to 8 MiB |
| steward | `GET /drafts`, `GET /drafts/:id`, `DELETE /drafts/:id` | Lists, shows and discards drafts |
| steward | `GET /drafts/:id/preview` | Gives the draft's companies, conflicts and jumps |
| steward | `GET /drafts/:id/preview/:company` | Gives each day that the draft would change, before and after, always with dividends |
| lead | `POST /drafts/:id/release` | Takes the preview's `revision` and `based_on`, and maybe `accept_unexplained_jumps` |
| admin | `GET /members`, `POST /members` | Lists and adds members. The second takes `name`, `password` and `role` |
| admin | `PUT /members/:id/access`, `PUT /members/:id/password` | The first takes `role` and `disabled`, and the second `password` |

A refusal looks like `{"error": "stale_preview", "message": "…"}`. Lists take `limit` and `cursor`, and give the `next` cursor. A write to a draft or a release can be retried safely under an `Idempotency-Key` header.

A history, a comparison and a company's preview also take `from` and `to`, which are inclusive. A history and a comparison take `dividends`, and a history takes `fill`. Each is `true` or `false`. Every GET under `/companies`, `/tickers`, `/releases` and `/drafts` refuses a query name that it doesn't take, with 400 `unknown_name` and that name in `field`. Of those, the lists that take `limit` and `cursor` are `/companies`, `/releases` and `/drafts`.

## Asking for a history

**Moments.** `known_at`, `before` and `after` are each an RFC 3339 time, a date, which means the end of that day in London, or `latest`. A moment that's still to come is refused. A reply names its exact moment, and asking with that gives the same answer for good.

With `known_at`, the list of releases has just those made at or before that moment, newest first, and a later release gets the same 404 as a number that has never been used. Without it, both routes show every release so far and name no moment, so a backtest should always send it.

**Adjusted prices.** Each day has its `close`, an exact `factor` such as `"2/3"`, and their product `adjusted_close`, rounded half to even at six places. The factor has every known split after that day, up to the London date of the chosen moment.

**Total returns.** With `dividends=true`, each day also has a `total_return_close`, which allows for cash dividends as well as splits, so it's the figure for a backtest's gains and losses. It's the close, times its `factor`, times the ratio of every dividend after that day up to `adjusted_to`, rounded once, half to even, at six places. `from` and `to` never change it. The reply then has `dividends` beside `splits`, with every known one's `date` and `amount`, and a comparison also lists the days whose total differs.

A dividend's ratio is exactly (base − amount) / base. Its base is the company's last close before its date, carried in date order through the splits and dividends in between: a split rescales it, and a dividend is taken off it. One with no earlier close adjusts nothing. So if a share closes at 240, pays 60, consolidates 3 for 4 and closes at 240 again, its adjusted closes are 320 and 240, and its totals are 240 and 240.

**Filled days.** With `fill=true`, a history also has a row for each Monday to Friday in the period that has no price, bank holidays included. It repeats the company's last earlier close, even one from before `from` or from a weekend, and gives that close's date in `filled_from`. Its `factor`, `adjusted_close` and any `total_return_close` are that close's too, so a split or a dividend in the gap shows no gain or loss. Nothing is filled before the first close, after `adjusted_to`, or from a `delist` until the company next has a ticker. A day with a price of its own is always shown, just as it is without `fill`, and has no `filled_from`.

## Drafting and releasing

**Changes.** A draft is a list of changes. Each has a `type` and a `company`, which is a permanent id that the steward chooses. A price, split, dividend or ticker replaces the one that the company had for that date.

| `type` | Other fields |
|-|-|
| `add_company`, `rename_company` | `name` |
| `price` | `date`, and `close` as it traded, with up to six decimal places |
| `split` | `date`, the first day in the new shares, and `new_shares` for each `old_shares` |
| `dividend` | `date`, the first day that trades without it, and `amount`, the cash for each share. With a split on that date, it's paid on the old shares |
| `ticker` | `date`, from which the company has it, and `ticker` |
| `delist` | `date`, from which the company has no ticker |
| `remove_price`, `remove_split`, `remove_dividend`, `remove_ticker` | `date`. The last also takes back a `delist` |
| `explain_jump` | `date`, on which the jump ends or the repeated split falls, and `reason` |

**Previews.** A draft's preview lists its conflicts, each of which stops its release, and its jumps, which a steward can explain or a lead can accept.

**Jumps.** A jump is a rise of 25% or more, or a fall of 20% or more, from one close to the next, after allowing for splits and dividends. Its `factor` has those after its first day, up to and including its last. A preview flags those that start on, end on or pass over a day whose price, split or dividend the draft changes.

**Repeated splits.** A split in a draft has the conflict `repeated_split`, with its `company` and `date`, if the draft would leave that company another split of equal ratio at most 30 days away. So to move a split, also send `remove_split` for its old date. If both are real, an `explain_jump` for that company and date, with a reason that isn't blank, lifts the conflict. It stops the release, even with `accept_unexplained_jumps`, but the jumps and the company's own preview are still given. A company with over 100 splits has `too_many_splits`, and isn't checked for repeats.

**Dividends that are too large.** A draft has the conflict `dividend_too_large` if it would leave a dividend at or above its base, even one that's still to come. That names the `company` and the earliest such `date`. It has `too_many_dividends` if a company would have more than 1,000. Either stops the release, that company's jumps aren't listed, and its own preview gets 409 `conflicts`.

**Overtaken drafts.** A change has the conflict `overtaken`, with its position in `change`, if a release since the draft was last saved has set or removed the same price, split, dividend, ticker or name, even to the same value. A change that has `company_exists`, `unknown_company` or `nothing_to_remove` keeps just that one. It stops the release, but the jumps and each company's own preview are still given, so the author can see what the draft would replace. Saving the draft again clears it, even with no edit.

NOTES.md has the limits on each value, and the finer rules.

## Looking after the server

**Access.** Any admin may set any member's `role` and `disabled`, including another admin's and their own. It applies from that member's next request, and to any write of theirs that's under way. Disabling ends their sessions. A change that would leave no enabled admin gets 409 `last_admin`, and changes nothing. A member may have 1,000 sessions at once, and a login beyond that ends an old one.

**If you're locked out.** One admin can disable or demote all the others. To get back in, restart the server with an `ADMIN_NAME` that no member has ever had, and an `ADMIN_PASSWORD` for it. That adds an admin, who can log in and put everyone's access right. A name that's already in use gets nothing back, neither its access nor a new password. When you remove an admin whom you don't trust, also look for members that they added, or whose passwords they set.

**If the clock ran ahead.** A moment that has been answered for is final, even if the clock was wrong. So while the clock is more than 24 hours behind the newest moment that has been answered for or released at, `latest` and releasing get 503 `clock_behind`, and change nothing. The message gives that moment. Everything else still works, including drafts, previews and questions with a time or a date. If the clock is slow, put it right. If it was fast, either wait until it's within 24 hours, or restart with `ALLOW_CLOCK_BEHIND=true`. That turns the refusal off, so `latest` is that future moment, with its splits, dividends and filled days, and releases are dated after it.

## What's proved, and what's only tested

A proved rule holds for every input, and `stet prove` checks that. A tested rule has been tried on chosen and random cases, by `stet test`.

### Where the proofs stop

The proofs take the store and the other libraries at their word, and assume that memory and time don't run out. They start after a request has been parsed, and stop before its reply is encoded as JSON. So these parts are only tested, whichever rule relies on them:

- A route passes on the company, ticker, period and options that were asked for, and sends the answer that it gets. It refuses the query names that it doesn't take, and any value of `fill` or `dividends` but `true` and `false`.
- A comparison or a company's preview is given the right two histories: the right company, period and figures, with each side at its own moment and adjusted to the right date. Given two histories, it's proved that just the days that differ are listed, each with both sides.
- A preview runs the checks on that draft and the latest history, and a release relies on that preview. What's proved below is about the checks themselves.
- London's calendar is right, and so are the `adjusted_to`, `splits` and `dividends` that a reply shows beside its prices.

### An answer never changes

Before the server answers for a moment, it settles it, which means that no release can be dated at or before it from then on.

It's proved that nothing released later alters an answer or a refusal for a settled moment. That covers histories, comparisons, a ticker's listings and pages of companies, with or without dividends and filling. Each name, price, split, dividend and ticker is read as it stood at that moment, a period leaves out no price that was known, and a page skips no company. A route reads only at a time or a date that it was asked for. No route edits or removes a release or anything that it published, and no release is dated earlier than the server's clock.

It's also proved that the releases up to a settled moment never change. With a time or a date in `known_at`, a page has only releases made by then, whatever the cursor, and one that's asked for by number is found just if it had been made by then.

It's proved that the check of the clock refuses just when the clock is more than 24 hours behind, and that isn't allowed. The moment that `latest` stands for has passed that check, and so has the newest settled moment when a release is made.

The rest is only tested. That includes what `latest` means, that a moment stays settled through a race, a restart or a clock that goes back, and that releases survive crashes, power cuts and a full disk. Only tests show that a page of releases leaves none out, is newest first and keeps the same cursor, and that a later release gets the same 404 as an unused number. They also cover the `known_at` that those replies show, and the details and `changes` of a release that's asked for by number. For the clock, they show that `latest` is checked against the server's own clock, that the setting reaches the check, and that the refusal has the right status and message and changes nothing.

### A history is exact, and is one company's

It's proved that a history without `fill` has just the company's known closes. Each `factor` is exact, and counts each known split after that day once, up to the moment's date. `adjusted_close` is the close times that factor, rounded half to even. `total_return_close` counts each such split and dividend once, is rounded half to even, and doesn't depend on the period. If a price moves by just its splits and dividends from one close to the next, and neither close is after the moment's date, their totals are equal.

It's proved that a history with `fill=true` has just these days of the period, in order: each day with a known close, and each weekday after the first close, up to the moment's date, on which the company isn't delisted. A row has `filled_from` just if its day has no close, and that's the date of the last earlier one. Without `fill`, no row has it. Each row has the figures of its own close, or of the one that it repeats, whatever the period. For a filled history's totals, the proof assumes that closes are dated from 1900 on.

It's proved that a history's rows come from the prices, splits and dividends of the one company that it names. By id, that's the company that was asked for, and it's found just if it was known. By ticker, a history or a comparison is only given if no other company had the ticker in the period. A ticker's listings cover just the days on which each company was known to have it.

It's only tested that a factor is in its lowest terms, that a reply has nothing of dividends unless they're asked for, and that a day with a price has the very same text with `fill` as without. It's also only tested that a comparison's prices are those of the company that it names, and that a ticker is answered if one company had it in the period, and refused if none did.

### A lead releases what they saw

It's proved that only a release publishes anything, and that no route publishes or records one for anyone below a lead. A release uses up one draft, and records and publishes all of that draft's changes and no others, at one moment. It's only made if neither the draft nor the history has changed since the preview that the lead names, there's no conflict, and each flagged jump is explained or accepted. That check refuses nothing else. Only its author edits a draft.

If the checks on a draft find no conflict, these four things are proved:

- They flag every jump that starts on, ends on or passes over a changed day, unless the draft gives it a reason that isn't blank.
- None of the draft's splits has another of equal ratio within 30 days, unless the draft gives it a reason that isn't blank.
- No dividend that the draft reaches is at or above its base. A draft reaches a dividend if it changes one of that company's prices, splits or dividends on a day from the base's close to the dividend's date, and it can't make any other dividend too large.
- No release since the draft was last saved has set or removed anything that it changes. Every route that saves a draft records how far the history had got, and every later release is dated after that, whatever the clock does. This leaves out a draft that was last saved by a build without the check.

It's also proved that the checks never wrongly name a split as repeated, a dividend as too large or a change as overtaken. When they name a dividend, they miss no earlier one that the draft reaches.

Finding every other conflict is only tested, including two companies with one ticker, and the limit of 1,000 dividends. So are the order of the conflicts, that each of several repeats is listed, which conflict a change gets if it could have two, and the position that it names. Only tests show that a draft can't cause a jump anywhere else, that a repeat hides no jump, and that a jump shows the right `factor`. They also cover what a company's preview refuses, and the two names and the count of accepted jumps that a release records.

### Access is only tested

Apart from who releases and who edits a draft, nothing about access is proved. Tests show which role each route needs, and that researchers can't tell that there's a draft. They also show that a change of access applies at once, to writes under way and after a restart, and that an enabled admin is left, even in a race.

### Checks as the server runs

Every write is checked against the rules on stored data, in src/rules.stet. Two more rules are only proved: that a release publishes just its draft's changes, and that it's recorded in small rows. A steward's limit of 100 drafts is only checked, and so is the rule that an admin's write leaves an enabled admin. Every call is checked to read only a settled moment, to reduce a factor with no remainder, and to leave something of a close after the dividends in a total or a jump.

## Working on it

A change has to pass both of these:

    stet prove --thorough
    stet test --thorough --scripts

The tests compare whole replies with a plain model, ask every question again after each kind of release, limit what a pile of corrections may cost in memory and time, and send the built server the largest drafts and histories. slow/market.stet times corrections of old days for 10,000 companies. It takes a few minutes, so run it by hand after `stet build`:

    PROGRAM=$PWD/tmp/main PORT=8099 URL=http://127.0.0.1:8099 DATA=$(mktemp -d) stet run slow/market.stet

To read the code, start with src/ledger.stet, which holds what was released, src/view.stet, which reads it at a moment, and src/moments.stet, which says what settling a moment means. src/history.stet adjusts a company's prices, and src/fill.stet fills the days that have none. src/review.stet runs the checks on a draft, which are in src/checks/. src/carry.stet has the rule for a dividend's base, and src/proofs/ratios.stet says what a total return is. The proofs about whole answers are in src/proofs/. AGENTS.md has what to know before you change anything.

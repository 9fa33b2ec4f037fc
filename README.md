# Market History as Known

An HTTP service that publishes corrected share price histories, and gives researchers exactly what was known at any earlier moment. Stewards draft prices, splits, dividends and ticker changes. The service previews their effect and flags unexplained jumps, and a lead releases them.

## Running it

    stet build
    ADMIN_NAME=ada ADMIN_PASSWORD='a long password' tmp/main

It listens on http://127.0.0.1:8080 and saves its data in data/. `HOST`, `PORT` and `DATA` change those. The two `ADMIN_` settings make the first account.

**If you're locked out.** One admin can disable or demote all the others. To get back in, restart the server with an `ADMIN_NAME` that no member has ever had, and an `ADMIN_PASSWORD` for it. That adds an admin, who can log in and put everyone's access right. A name that's already in use gets nothing back, neither its access nor a new password. When you remove an admin whom you don't trust, also look for members that they added, or whose passwords they set.

## An example

Log in, and draft a company whose price halves overnight. The admin can act in every role.

```sh
field() { python3 -c "import json, sys; print(json.load(sys.stdin)['$1'])"; }
token=$(curl -s 127.0.0.1:8080/login --json '{"name": "ada", "password": "a long password"}' | field token)
api() { target=$1; shift; curl -s -w '\n' -H "Authorization: Bearer $token" "127.0.0.1:8080$target" "$@"; }

draft=$(api /drafts --json '{"title": "Load Acme", "changes": [
  {"type": "add_company", "company": "acme", "name": "Acme plc"},
  {"type": "ticker", "company": "acme", "date": "2020-01-02", "ticker": "ACM"},
  {"type": "price", "company": "acme", "date": "2024-06-03", "close": 300},
  {"type": "price", "company": "acme", "date": "2024-06-04", "close": 151.5}]}' | field id)
api /drafts/$draft/preview    # flags a jump on 2024-06-04
first=$(api /drafts/$draft/release \
  --json '{"revision": 1, "based_on": 0, "accept_unexplained_jumps": true}' | field released_at)
```

Later, someone finds the missing split. The history as it was known before stays as it was.

```sh
draft=$(api /drafts --json '{"title": "Missed split", "changes": [
  {"type": "split", "company": "acme", "date": "2024-06-04", "new_shares": 2, "old_shares": 1}]}' | field id)
api /drafts/$draft/preview/acme    # 2024-06-03 goes from 300 to 150
api /drafts/$draft/release --json '{"revision": 1, "based_on": 1}'

api "/tickers/ACM/history?known_at=$first"    # 300, 151.5
api "/tickers/ACM/history?known_at=latest"    # 150, 151.5
api "/tickers/ACM/comparison?before=$first&after=latest"
```

Then Acme pays a dividend of 1.5, and its price falls by just that. The adjusted close shows a loss, and the total return close shows none.

```sh
draft=$(api /drafts --json '{"title": "Dividend", "changes": [
  {"type": "dividend", "company": "acme", "date": "2024-06-05", "amount": 1.5},
  {"type": "price", "company": "acme", "date": "2024-06-05", "close": 150}]}' | field id)
api /drafts/$draft/release --json '{"revision": 1, "based_on": 2}'
api "/tickers/ACM/history?known_at=latest&dividends=true"
```

| `date` | `close` | `factor` | `adjusted_close` | The dividend's ratio | `total_return_close` |
|-|-|-|-|-|-|
| 2024-06-03 | 300 | 1/2 | 150 | 150/151.5 | 148.514851 |
| 2024-06-04 | 151.5 | 1/1 | 151.5 | 150/151.5 | 150 |
| 2024-06-05 | 150 | 1/1 | 150 | | 150 |

## Routes

The roles are researcher, steward, lead and admin, and each may do all that the ones before it may. A refusal looks like `{"error": "stale_preview", "message": "…"}`. Lists take `limit` and `cursor`, and give the `next` cursor. A write to a draft or a release can be retried safely under an `Idempotency-Key` header.

| Role | Route | What it does |
|-|-|-|
| anyone | `POST /login` | Takes `name` and `password`, and gives a bearer `token` |
| anyone | `GET /healthz` | Says that the server is up |
| researcher | `GET /companies?known_at=` | Lists the companies |
| researcher | `GET /companies/:company/history?known_at=` | Gives prices, splits and tickers, and maybe dividends |
| researcher | `GET /companies/:company/comparison?before=&after=` | Gives the days that differ between two moments |
| researcher | `GET /tickers/:ticker?known_at=` | Says which companies had a ticker, and when |
| researcher | `GET /tickers/:ticker/history`, `…/comparison` | As for a company. It's 409 `ambiguous_ticker` if several had the ticker in the period |
| researcher | `GET /releases`, `GET /releases/:number` | Says who released what, and when. Both may take `known_at` |
| researcher | `POST /logout`, `POST /password` | The second takes `password` and `new_password` |
| steward | `POST /drafts`, `PUT /drafts/:id` | Takes a `title` and 1 to 10,000 `changes`, in a body of up to 8 MiB |
| steward | `GET /drafts`, `GET /drafts/:id`, `DELETE /drafts/:id` | Lists, shows and discards drafts |
| steward | `GET /drafts/:id/preview` | Gives the draft's companies, conflicts and jumps |
| steward | `GET /drafts/:id/preview/:company` | Gives each day that the draft would change, before and after, always with dividends |
| lead | `POST /drafts/:id/release` | Takes the preview's `revision` and `based_on`, and maybe `accept_unexplained_jumps` |
| admin | `GET /members`, `POST /members` | The second takes `name`, `password` and `role` |
| admin | `PUT /members/:id/access`, `PUT /members/:id/password` | The first takes `role` and `disabled`, and the second `password` |

A history, a comparison and a company's preview also take `from` and `to`, which are inclusive. A history and a comparison take `dividends`, and a history takes `fill`. Each is `true` or `false`. Every GET under `/companies`, `/tickers`, `/releases` and `/drafts` refuses a query name that it doesn't take, with 400 `unknown_name` and that name in `field`. Of those, the lists that take `limit` and `cursor` are `/companies`, `/releases` and `/drafts`.

**Access.** Any admin may set any member's `role` and `disabled`, including another admin's and their own. It applies from that member's next request, and to any write of theirs that's under way. Disabling ends their sessions. A change that would leave no enabled admin gets 409 `last_admin`, and changes nothing.

**Moments.** `known_at`, `before` and `after` are each an RFC 3339 time, a date, which means the end of that day in London, or `latest`. A moment that's still to come is refused. A reply names its exact moment, and asking with that gives the same answer for good.

With `known_at`, the list of releases has just those made at or before that moment, newest first, and a later release gets the same 404 as a number that has never been used. Without it, both routes show every release so far and name no moment, so a backtest should always send it.

**Changes.** Each has a `type` and a `company`, which is a permanent id that the steward chooses. A price, split, dividend or ticker replaces the one that the company had for that date.

| `type` | Other fields |
|-|-|
| `add_company`, `rename_company` | `name` |
| `price` | `date`, and `close` as it traded, with up to six decimal places |
| `split` | `date`, the first day in the new shares, and `new_shares` for each `old_shares` |
| `dividend` | `date`, the first day that trades without it, and `amount`, the cash for each share. With a split on that date, it's paid on the old shares |
| `ticker` | `date`, from which the company has it, and `ticker` |
| `delist` | `date`, from which the company has no ticker |
| `remove_price`, `remove_split`, `remove_dividend`, `remove_ticker` | `date`. The last also takes back a `delist` |
| `explain_jump` | `date`, on which the jump ends, and `reason` |

**Adjusted prices.** Each day has its `close`, an exact `factor` such as `"2/3"`, and their product `adjusted_close`, rounded half to even at six places. The factor has every known split after that day, up to the London date of the chosen moment.

**Total returns.** With `dividends=true`, each day also has a `total_return_close`, which allows for cash dividends as well as splits, so it's the figure for a backtest's gains and losses. It's the close, times its `factor`, times the ratio of every dividend after that day up to `adjusted_to`, rounded once, half to even, at six places. `from` and `to` never change it. The reply then has `dividends` beside `splits`, with every known one's `date` and `amount`, and a comparison also lists the days whose total differs.

A dividend's ratio is exactly (base − amount) / base. Its base is the company's last close before its date, carried in date order through the splits and dividends in between: a split rescales it, and a dividend is taken off it. One with no earlier close adjusts nothing. So if a share closes at 240, pays 60, consolidates 3 for 4 and closes at 240 again, its adjusted closes are 320 and 240, and its totals are 240 and 240.

A draft has the conflict `dividend_too_large` if it would leave a dividend at or above its base, even one that's still to come. That names the `company` and the earliest such `date`. It has `too_many_dividends` if a company would have more than 1,000. Either stops the release, that company's jumps aren't listed, and its own preview gets 409 `conflicts`.

**Filled days.** With `fill=true`, a history also has a row for each Monday to Friday in the period that has no price, bank holidays included. It repeats the company's last earlier close, even one from before `from` or from a weekend, and gives that close's date in `filled_from`. Its `factor`, `adjusted_close` and any `total_return_close` are that close's too, so a split or a dividend in the gap shows no gain or loss. Nothing is filled before the first close, after `adjusted_to`, or from a `delist` until the company next has a ticker. A day with a price of its own is always shown, just as it is without `fill`, and has no `filled_from`.

**Jumps.** A jump is a rise of 25% or more, or a fall of 20% or more, from one close to the next, after allowing for splits and dividends. Its `factor` has those after its first day, up to and including its last. A preview flags those that start on, end on or pass over a day whose price, split or dividend the draft changes.

## What's proved, and what's only tested

The proofs take the store and the other libraries at their word, and assume that memory and time don't run out. They start after a request has been parsed, and stop before its reply is encoded as JSON. London's calendar is only tested.

| Rule | Proved | Only tested |
|-|-|-|
| No foresight | No later change alters a history, a comparison, a ticker's listings or a page of companies for a settled moment, or a refusal of one, with dividends or without, and filled or not. Each name, price, split, dividend and ticker status that's read is its latest version at that moment, and a period has every day that was known. A page has the next companies that were known. A route reads only at the time or the date that it was asked for. No release is dated earlier than the server's clock when it was made | That a route passes on the rest of its question, and sends that answer. What `latest` means. That settling holds through a race, a restart or a clock that goes back |
| No foresight in the releases | No later change adds, edits or removes a release at or before a settled moment. A page has only releases made by its moment, whatever the cursor. One that's asked for by number is found just if it had been made by then. Both routes read at the time or the date that they were asked for | That a page leaves none out and is newest first, and that its cursor stays the same. That the two 404s are alike. The `known_at` and the `changes` that a reply shows |
| A misspelt question is refused | Nothing | That each route refuses the query names that it doesn't take |
| Nothing released is lost | No route edits or removes a released fact or a release | Surviving crashes, power cuts and a full disk |
| Exact splits, once each | Without `fill`, a history's rows are just the company's known closes. Each factor is exactly the product of its known splits after that day, up to the moment's date, each counted once. `adjusted_close` has the digits of the close times that factor, rounded half to even | That a factor is in its lowest terms. The `adjusted_to` and `splits` that a reply shows. The date that each side of a comparison or a preview is adjusted to |
| Exact dividends, once each | In a history with dividends and without `fill`, `total_return_close` has the digits of the close times one ratio for each known split and dividend after that day, up to the moment's date, rounded half to even. Each base comes from all of the company's known closes, whatever the period. If a close is just the one before it, carried through the splits and dividends between them, and neither is after that date, their totals are equal | The `dividends` that a reply shows. That a reply has nothing of dividends unless they're asked for. The digits of a jump's `factor` |
| Filled days | With `fill=true`, the rows are, in order, just the period's days that have a known close, and its weekdays that follow one, up to the moment's date, while the company isn't delisted. A row has `filled_from` just if its day has no close, and that's the date of the last earlier one. Without `fill`, no row has it. Each row's figures are those of its own close or of that one, by the two rules above, whatever the period. The proof for totals assumes that closes are dated from 1900 on | That a day with a price is written in just the same way with `fill` as without, since the proof gives its factor's value and not its terms. That a filled history has a total only if it's asked for. Which values of `fill` are refused, and on which routes |
| No dividend reaches its base | A review with no conflicts leaves no dividend at or above its base, from the first day on which the draft changes that company's prices, splits or dividends. A release can't make an earlier dividend too large. A dividend that's named is too large, and no earlier one from that day on is | That the preview is a review of that draft on the latest history, which is what joins those into a rule for every release. The limit of 1,000. What a company's preview refuses |
| Companies stay apart | A history has one company's prices, splits and dividends. A history or a comparison by id is that company's, and one by ticker is only given if no other company had the ticker in the period. A ticker's listings cover just the days on which each company was known to have it. A history by id is found just when the company was known | That a route passes on the id or the ticker asked for, and that a ticker with one holder is answered. That a draft can't give two companies one ticker, though a day that two given listings share is always noticed |
| Only a lead releases | No route publishes a fact or records a release for anyone below a lead. Only its author edits a draft | That researchers can't tell that there's a draft, and each route's role |
| A lead releases what they saw | Facts are only published by a release. It uses up one draft, records that draft's changes, and writes all of them and no others, at its own moment. It's only made once its check has passed, which is just when the approval and the preview are current, there's no conflict, and each jump is explained or accepted. A review with no conflicts flags every jump that meets a changed day, unless the draft gives it a reason that isn't blank. Given two histories, a comparison lists just the days that differ, with both sides | That the preview is a review of that draft on the latest history. That no jump can be new without meeting a changed day. Finding conflicts. Which two histories a comparison or a company's preview is given |
| Lost access stays lost, and an admin is left | Nothing | That a change of access applies at once, to writes under way and after a restart. That an enabled admin is left, even in a race |

The rules on stored data are also checked at every write, except for two that are only proved: that a release's facts are just its draft's changes, and that it's recorded in small rows. A steward's limit of 100 drafts is only checked at every write. That an admin is left is only checked at an admin's writes. That reducing a factor leaves no remainder, that the dividends in a total or a jump leave something of their close, and that only a settled moment is read, are checked on every call.

The tests compare whole replies with a plain model, ask every question again after each kind of release, limit what a pile of corrections may cost in memory and time, and send the built server the largest drafts and histories.

To read the code, start with src/ledger.stet, which holds what was released, src/view.stet, which reads it at a moment, and src/moments.stet, which says what settling a moment means. src/carry.stet has the rule for a dividend's base, and src/proofs/ratios.stet says what a total return is. src/fill.stet fills the days that have no price. The proofs about whole answers are in src/proofs/.

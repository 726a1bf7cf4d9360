# Coin provenance register

Before buying an old coin, a collector wants to know who held it and when. This HTTP service keeps that record.

Collectors register coins, claim the periods in which they held them, and sell them to each other. They can also cite a past owner from a published source, which a registrar reviews before buyers see it. A claim that conflicts with another, or that a collector contests, becomes a dispute. The coin is then frozen, and can't be sold until a registrar rules. A collector is private until they choose to be public, and a coin's history shows private and unknown stretches alike as gaps.

This page gets you started. NOTES.md has the finer rules and the limits, and AGENTS.md is for whoever changes the code.

## Running it

    stet build
    REGISTRAR_NAME=rita REGISTRAR_PASSWORD='a long password' tmp/main

The server listens on `HOST` (127.0.0.1) and `PORT` (8080), and keeps its data in the folder `DATA` (data). Everyone who signs up is a collector. To add a registrar, start the server with a new `REGISTRAR_NAME`. To retire one for good, start it with their name in `RETIRE_REGISTRAR`.

## An example

With a new server running, paste this into bash in another terminal. It needs curl and Python. Ann offers a coin to Bo, who contests her claim to it, and then buys it once Rita has dismissed the contest.

    api() { curl -s -H "Authorization: Bearer $1" "127.0.0.1:8080$2" "${@:3}"; }
    field() { python3 -c "import json, sys; print(json.load(sys.stdin)['$1'])"; }
    token() { curl -s "127.0.0.1:8080$1" --json "{\"name\": \"$2\", \"password\": \"a long password\"}" | field token; }
    ann=$(token /join ann); bo=$(token /join bo); rita=$(token /login rita)
    for who in $ann $bo; do api $who /me/visibility -X PUT --json '{"public": true}' -o /dev/null; done

    coin=$(api $ann /coins --json '{"description": "1804 dollar", "held_since": "1990-05-01", "evidence": "Invoice 17"}' | field id)
    api $ann /coins/$coin/offer --json '{"buyer": "bo"}'
    dispute=$(api $bo /coins/$coin/disputes --json '{"day": "1995-01-01", "reason": "It was in a museum"}' | field id)
    api $bo /coins/$coin/offer/accept -X POST | field message
    api $rita /disputes/$dispute/ruling --json '{"decision": "dismissed", "reason": "It was on loan"}' -o /dev/null
    api $bo /coins/$coin/offer/accept -X POST -o /dev/null
    api $bo /coins/$coin | python3 -c "import json, sys; [print(json.dumps(item)) for item in json.load(sys.stdin)['history']]"

It prints the refusal of Bo's first try, and then the history that he gets. Your ids will differ, and the sale will have today's date.

    This coin is frozen by a dispute.
    {"kind": "gap", "from": null, "to": "1990-05-01"}
    {"kind": "held", "from": "1990-05-01", "to": "2027-01-07", "approximate": false, "holder": "ann", "claim": "…", "bought_here": false, "bought_from": null}
    {"kind": "held", "from": "2027-01-07", "to": null, "approximate": false, "holder": "bo", "claim": "…", "bought_here": true, "bought_from": "ann"}

`bought_here` says that the register itself saw the sale, and `bought_from` names the seller while they're public.

## Routes

Bodies are JSON, and a `?` marks an optional field. Every route but `/join`, `/login` and `/healthz` needs a bearer token. A refusal is `{"error": code, "message": text}`. A list takes a `limit` from 1 to 100, which is 50 by default, and a `cursor`, which is the `next` of the page before. A write can be retried safely under the same `Idempotency-Key` header for one day, and after that it's done again.

| Route | Who | Input | What it does |
|-|-|-|-|
| `POST /join`, `POST /login` | anyone | `name`, `password` | Returns a `token` |
| `POST /logout` | signed in | | Ends the session |
| `POST /me/password` | signed in | `old_password`, `new_password` | Ends all your sessions, and returns a new `token`. If the reply is lost, log in with the new password |
| `GET /coins` | signed in | `q?`, `holder?`, `owner?` | Finds coins with all the words of `q`, that the public collector `holder` has held, and with a cited item that has all the words of `owner` |
| `GET /coins/:id` | signed in | | The description, whether it's `frozen`, and the public `history`, whose items have the `kind` `held`, `cited` or `gap` |
| `GET /coins/:id/disputes` | signed in | | Its disputes and their decisions, without names or reasons |
| `GET /me/visibility` | signed in | | Whether your name is `public` |
| `PUT /me/visibility` | collector | `public` | Shows or hides your name, for all your periods |
| `POST /coins` | collector | `description`, `held_since`, `evidence`, `approximate?` | Registers a coin that you hold |
| `POST /coins/:id/claims` | collector | `from`, `to?`, `evidence`, `approximate?` | Claims a period, which is `accepted` or `disputed` |
| `GET /me/claims` | signed in | | Your claims, and what stands of each |
| `POST /coins/:id/citations` | collector | `owner`, `source`, `from`, `to`, `approximate?` | Cites a past owner, and waits for a review |
| `GET /me/citations` | signed in | | Your `citations`, oldest first, each with its `status` and what stands of it |
| `POST /coins/:id/disputes` | collector | `reason`, and `claim` or `day` | Contests an accepted claim or citation. Use `day` for one that a gap hides |
| `POST /coins/:id/offer` | holder | `buyer` | Offers the coin to a collector, by name |
| `POST /coins/:id/offer/accept` | buyer | | Takes the coin from today |
| `DELETE /coins/:id/offer` | either | | Withdraws or declines the offer |
| `GET /me/offers` | signed in | | Offers that you've made or been made |
| `GET /citations` | registrar | | The waiting `citations`, oldest first, each with `sent_by` |
| `POST /citations/:id/review` | registrar | `decision` | `approved` or `rejected`, once. Returns the `status`, and the `dispute` that an approval opened, or null |
| `GET /disputes` | registrar | | The open disputes, oldest first |
| `GET /disputes/:id` | registrar | | The case: the `claim` and its `rivals` with their names and evidence, what was `struck` out on its days, and the coin's `other_open` disputes |
| `POST /disputes/:id/ruling` | registrar | `decision`, `reason` | `upheld` if whoever opened it wins, or `dismissed` |

A `from`, `to` or `held_since` may be a year ("1954") or a month ("1954-02"). It then stands for its first day, even as a `to`, and always makes the period approximate.

A search matches whole words and ignores case, though accents count. A word with full stops or apostrophes inside it is found both joined and in parts, so `q=sothebys` and `q=sotheby` both find "Sotheby's".

## Reviewing citations

**Registrars should reject any citation whose `owner` or `source` could identify a private collector,** since an approval can show both to everyone who's signed in. The server refuses an `owner` that's an account's name when it's sent, with 409 `owner_has_account`. It can't notice a real name, another spelling, a hint such as "the present owner's father", or a source that gives away the sender. Nor does it warn you if someone has joined under that name since. Adding an invisible character, other than U+200C or U+200D, gets an account's name past the check, so you have to notice that too.

## What it can't stop

- Anyone can join under a famous owner's name and claim free days with no review, which also blocks citing that name. Names can look alike too, as with l and I.
- A new account escapes a collector's limits, and the bar on disputing a coin after three dismissals.
- A coin that's registered twice has two separate histories, so a new registration escapes a freeze.
- Private accounts can use up a coin's claimed periods or purchases unseen, which blocks real claims or a resale.
- One account can fill a small server within its limits. With 256 MB that took under half a minute.
- `/healthz` says `ok` even while nothing can be saved.

## What's proved

`stet prove` shows that these hold for every input. The proofs trust the server library's sign-in and store, and say nothing of a request that panics.

These are proved of every route:

- **Periods.** A coin's accepted periods never overlap. A claim is never edited or removed, or saved with a future date. A collector adds only their own periods and changes no others, except that a sale ends the seller's today.
- **Sales.** Only a coin's holder can offer it, and only the seller, the buyer or a ruling that takes the coin ends the offer. The coin changes hands only when that buyer takes it with no dispute open, or by a ruling. A new claim is saved as a purchase exactly when it comes from accepting an offer, and then has that offer's buyer and seller.
- **Disputes.** Each dispute is recorded when it's opened, and only a registrar ends it, by a ruling that's final. An upheld conflict takes just the days that were claimed, and marks what it cuts as approximate if it's approximate itself. An upheld contest removes just that claim's periods, and a dismissal changes none. After three dismissals about a coin, a collector opens no other dispute about it unless they hold it.
- **Registrars.** A citation waits until a registrar reviews it, once. A registrar changes periods only by upholding a dispute or approving a citation.
- **Visibility.** Only a collector's own request makes them public or private.

It's also proved that each period lies within a claim or an approved citation, and that a citation never changes who holds a coin. Those two proofs start from an empty register, so they don't cover data that an earlier version saved.

The rest is proved of the functions that the routes call. That the routes call them rightly is only tested, and the limits in NOTES.md can still refuse a request.

- **Claims and citations.** A claim to past days is saved with the dates that were sent. It's held as a dispute if it conflicts, and is otherwise accepted, and so is an approved citation. Three dismissals refuse only one that conflicts. A contest is about an accepted claim with the id or the past day that was sent.
- **Offers.** A buyer can accept whenever no dispute is open, unless the server's date is before the seller's period began. Either party can always cancel.
- **Histories.** A history leaves no time out. It shows just the accepted periods of public holders and approved citations, in order and as they're stored. Each private period is inside a gap, and gaps never touch. A purchase is shown as one, and names its saved seller only if they're public.
- **Cases.** In an open case, the rivals include each accepted claim that would lose days to the disputed one, and each waiting claim that would take its days. Two accepted claims are never rivals.
- **Privacy.** A collector gets the same answer whoever the private collectors are, whoever sent a citation, and whatever an unapproved one says. That covers reading a coin or one item of a list, searching by words or for a private holder, and claiming, citing, contesting, offering, canceling or accepting. Evidence, reasons and unapproved citations can be read only by a registrar, or by the account that they're saved under.

The privacy proof takes one request at a time. It doesn't hide a private period's dates, which a claim or a contest can find out, or a name that's written in a description or an approved citation.

## What's only tested

`stet test --scripts` runs the tests, which are all that checks the following.

- The rest of privacy is tested by sending every route to two servers that differ only in a secret, and comparing their replies. That covers whole lists and their cursors, the other searches and the account routes. Another test covers refusals at a limit. Nothing compares how long replies take.
- Tests check that a registration, an offer, a citation, a ruling and a review are saved as they were sent and under their author's account, and that each refusal has the right code.
- Searches, and whole runs of claims, rulings and sales, are compared with plain models. Paging, a registrar's queues and the rest of a case have tests too.
- Tests cover the rules for names, and that a retired registrar, a replaced password and its old tokens get nobody in.
- Simulations check that acknowledged writes survive crashes and disk faults, that a retry isn't done twice, and that simultaneous requests agree.
- Data that three earlier versions saved is opened and read.
- The limits are checked at each write, and test/largest.stet fills coins to their limits on the built server.

# Coin provenance register

An HTTP register of coins and their ownership histories. Collectors register coins, claim the periods in which they held them, and transfer them. A conflicting or contested claim becomes a dispute, which freezes the coin until a registrar rules. Public histories show unknown and private stretches as gaps.

## Running it

    stet build
    REGISTRAR_NAME=rita REGISTRAR_PASSWORD='a long password' tmp/main

It listens on `HOST` (127.0.0.1) and `PORT` (8080), and keeps its data in the folder `DATA` (data). Starting it with a new `REGISTRAR_NAME` adds another registrar. Everyone who signs up is a collector, and is private until they say otherwise.

    field() { python3 -c "import json, sys; print(json.load(sys.stdin)['$1'])"; }
    api() { curl -s -H "Authorization: Bearer $1" "127.0.0.1:8080$2" "${@:3}"; }
    ann=$(curl -s 127.0.0.1:8080/join --json '{"name": "ann", "password": "a long password"}' | field token)
    bo=$(curl -s 127.0.0.1:8080/join --json '{"name": "bo", "password": "a long password"}' | field token)
    rita=$(curl -s 127.0.0.1:8080/login --json '{"name": "rita", "password": "a long password"}' | field token)

    api $ann /me/visibility -X PUT --json '{"public": true}'
    coin=$(api $ann /coins --json '{"description": "1804 dollar", "held_since": "1990-05-01", "evidence": "Invoice 17"}' | field id)
    api $ann /coins/$coin/offer --json '{"buyer": "bo"}'
    dispute=$(api $bo /coins/$coin/disputes --json '{"day": "1995-01-01", "reason": "It was in a museum"}' | field id)
    api $bo /coins/$coin/offer/accept -X POST    # refused: the coin is frozen
    api $rita /disputes/$dispute/ruling --json '{"decision": "dismissed", "reason": "It was on loan"}'
    api $bo /coins/$coin/offer/accept -X POST
    api $ann /coins/$coin                        # a gap, Ann's period, and a gap for Bo

## Routes

Bodies are JSON, and a `?` marks an optional field. Every route but `/join`, `/login` and `/healthz` needs a bearer token. A list takes `limit` (up to 100) and `cursor`, which is the `next` of the page before. A refusal is `{"error": code, "message": text}`. A write can be retried safely under the same `Idempotency-Key` header.

| Route | Who | Input | What it does |
|-|-|-|-|
| `POST /join`, `POST /login` | anyone | `name`, `password` | Returns a `token` |
| `POST /logout` | signed in | | Ends the session |
| `GET /coins` | signed in | `q?`, `holder?` | Finds coins with all the words of `q`, that the public collector `holder` has held |
| `GET /coins/:id` | signed in | | The description, whether it's `frozen`, and the public `history` |
| `GET /coins/:id/disputes` | signed in | | Its disputes and their decisions, without names or reasons |
| `GET`, `PUT /me/visibility` | collector | `public` | Whether your name is shown |
| `POST /coins` | collector | `description`, `held_since`, `evidence`, `approximate?` | Registers a coin that you hold |
| `POST /coins/:id/claims` | collector | `from`, `to?`, `evidence`, `approximate?` | Claims a period, which is `accepted` or `disputed` |
| `GET /me/claims` | collector | | Your claims, and what stands of each |
| `POST /coins/:id/disputes` | collector | `reason`, and `claim` or `day` | Contests an accepted claim. Use `day` for one that a gap hides |
| `POST /coins/:id/offer` | holder | `buyer` | Offers the coin to a collector, by name |
| `POST /coins/:id/offer/accept` | buyer | | Takes the coin from today |
| `DELETE /coins/:id/offer` | either | | Withdraws or declines the offer |
| `GET /me/offers` | collector | | Offers that you've made or been made |
| `GET /disputes` | registrar | | The open disputes, oldest first |
| `GET /disputes/:id` | registrar | | The claim and its rivals, with names and evidence |
| `POST /disputes/:id/ruling` | registrar | `decision`, `reason` | `upheld` if whoever opened it wins, or `dismissed` |

NOTES.md has the rules for dates, rulings and limits.

## What's proved

These hold for every route, and all but the first are also checked at each write:
- A coin's accepted periods never overlap.
- While a coin has an open dispute, no collector's request changes its holder.
- Only a registrar ends a dispute, and a ruling is never edited.
- Only a coin's holder can offer it. Its holder changes only by a request from the buyer in that offer, or by a registrar's request that ends one of its disputes.
- Only a collector's own request switches them between public and private.

These hold for the functions that the routes call, though a limit can still refuse the write:
- A claim that overlaps an accepted period is held as a dispute, and one that conflicts with nothing is accepted. Neither takes a period from anyone.
- A buyer can accept an offer exactly when no dispute is open, unless the server's date is before the seller's period began.
- A public history leaves no time out. It shows all the periods of public holders and no others, and would be the same if the private periods had other private holders or other dates.
- Evidence and reasons can be read only with their author's sign-in or a registrar's.

The proofs trust the server library's sign-in and store.

## What's only tested
- That searches, offers, disputes and errors give away no private holder. A test sends every route to two servers that differ only in who the holder is, and compares the replies. It doesn't compare how long they take.
- What an upheld dispute does to the periods, against a plain year-by-year model.
- That acknowledged writes survive crashes and disk faults, and that simultaneous claims, sales and rulings agree.
- Search results, paging and the limits. test/largest.stet runs a full record through the built server.

# Coin provenance register

An HTTP register of coins and their ownership histories. Collectors register coins, claim the periods in which they held them, and transfer them. They can also cite past owners from published sources, and a registrar checks each citation before buyers see it. A conflicting or contested claim becomes a dispute, which freezes the coin until a registrar rules. Public histories show unknown and private stretches as gaps.

## Running it

    stet build
    REGISTRAR_NAME=rita REGISTRAR_PASSWORD='a long password' tmp/main

It listens on `HOST` (127.0.0.1) and `PORT` (8080), and keeps its data in the folder `DATA` (data). Starting it with a new `REGISTRAR_NAME` adds another registrar, unless someone already has that name, which the log warns of. Everyone who signs up is a collector, and is private until they say otherwise.

Starting it with `RETIRE_REGISTRAR` set to a registrar's name retires them for good, before any request is served. Their tokens stop working and they can't log in, but their name stays taken and their rulings still name them. If that name is no registrar's, the server says so and exits with a failure.

Here's a sale that a dispute holds up:

    field() { python3 -c "import json, sys; print(json.load(sys.stdin)['$1'])"; }
    api() { curl -s -H "Authorization: Bearer $1" "127.0.0.1:8080$2" "${@:3}"; }
    ann=$(curl -s 127.0.0.1:8080/join --json '{"name": "ann", "password": "a long password"}' | field token)
    bo=$(curl -s 127.0.0.1:8080/join --json '{"name": "bo", "password": "a long password"}' | field token)
    rita=$(curl -s 127.0.0.1:8080/login --json '{"name": "rita", "password": "a long password"}' | field token)

    api $ann /me/visibility -X PUT --json '{"public": true}'
    coin=$(api $ann /coins --json '{"description": "1804 dollar", "held_since": "1990-05-01", "evidence": "Invoice 17"}' | field id)
    api $ann /coins/$coin/offer --json '{"buyer": "bo"}'
    dispute=$(api $bo /coins/$coin/disputes --json '{"day": "1995-01-01", "reason": "It was in a museum"}' | field id)
    api $bo /coins/$coin/offer/accept -X POST    # refused: the coin is frozen
    api $rita /disputes/$dispute/ruling --json '{"decision": "dismissed", "reason": "It was on loan"}'
    api $bo /coins/$coin/offer/accept -X POST
    api $ann /coins/$coin                        # a gap, Ann's period, and a gap for Bo

## Routes

Bodies are JSON, and a `?` marks an optional field. Every route but `/join`, `/login` and `/healthz` needs a bearer token. A list takes `limit` (up to 100) and `cursor`, which is the `next` of the page before. A refusal is `{"error": code, "message": text}`. A write can be retried safely under the same `Idempotency-Key` header for one day. A key is kept only that long, and after that the write is done again.

| Route | Who | Input | What it does |
|-|-|-|-|
| `POST /join`, `POST /login` | anyone | `name`, `password` | Returns a `token` |
| `POST /logout` | signed in | | Ends the session |
| `POST /me/password` | signed in | `old_password`, `new_password` | Ends all your sessions, and returns a new `token`. If the reply is lost, log in with the new password |
| `GET /coins` | signed in | `q?`, `holder?`, `owner?` | Finds coins with all the words of `q`, that the public collector `holder` has held, and with a cited item that has all the words of `owner` |
| `GET /coins/:id` | signed in | | The description, whether it's `frozen`, and the public `history`, whose items have the `kind` `held`, `cited` or `gap` |
| `GET /coins/:id/disputes` | signed in | | Its disputes and their decisions, without names or reasons |
| `GET`, `PUT /me/visibility` | collector | `public` | Whether your name is shown |
| `POST /coins` | collector | `description`, `held_since`, `evidence`, `approximate?` | Registers a coin that you hold |
| `POST /coins/:id/claims` | collector | `from`, `to?`, `evidence`, `approximate?` | Claims a period, which is `accepted` or `disputed` |
| `GET /me/claims` | collector | | Your claims, and what stands of each |
| `POST /coins/:id/citations` | collector | `owner`, `source`, `from`, `to`, `approximate?` | Cites a past owner, and waits for a review. An account's name gets 409 `owner_has_account` |
| `GET /me/citations` | collector | | Your `citations`, oldest first, each with its `status` and what stands of it |
| `POST /coins/:id/disputes` | collector | `reason`, and `claim` or `day` | Contests an accepted claim or citation. Use `day` for one that a gap hides, if it lasted a day or more. It can't be after today |
| `POST /coins/:id/offer` | holder | `buyer` | Offers the coin to a collector, by name |
| `POST /coins/:id/offer/accept` | buyer | | Takes the coin from today |
| `DELETE /coins/:id/offer` | either | | Withdraws or declines the offer |
| `GET /me/offers` | collector | | Offers that you've made or been made |
| `GET /citations` | registrar | | The waiting `citations`, oldest first, each with `sent_by` |
| `POST /citations/:id/review` | registrar | `decision` | `approved` or `rejected`, once. Returns the `status`, and the `dispute` that an approval opened, or null |
| `GET /disputes` | registrar | | The open disputes, oldest first |
| `GET /disputes/:id` | registrar | | The claim and its rivals, with names and evidence, or for a citation `owner`, `source` and `sent_by`. `struck` has what was struck out on its days, as `from`, `to` and `dispute`. `other_open` has the ids of the coin's other open disputes, oldest first |
| `POST /disputes/:id/ruling` | registrar | `decision`, `reason` | `upheld` if whoever opened it wins, or `dismissed` |

After three of a collector's disputes about a coin have been dismissed, a contest or a conflicting claim of theirs gets 409 `too_many_dismissed`, unless they hold the coin. A `from`, `to` or `held_since` may be a year ("1954") or a month ("1954-02"), which stands for its first day and makes the period approximate. If an approximate claim or citation is upheld, what remains of each period that it cuts is approximate too. NOTES.md has the rules for dates, rulings and limits.

## Searching
A search matches whole words, and ignores case. Accents still count. Spaces, punctuation and symbols split words, but a word with full stops or apostrophes (' or ’) between its letters, or commas between its digits, also counts as that word with all those marks left out.
- In a description or a cited owner, it counts both as that joined word and as its separate parts. So `q=sothebys` and `q=sotheby` both find "Sotheby's".
- In `q` or `owner`, it matches if the joined word is there, or if all its parts are. So `q=1,000` finds "1000 lire", and `q=St.Gaudens` finds "St. Gaudens".

Other marks only split words, so `q=louisdor` doesn't find "Louis-d'or". The characters that Unicode calls default ignorable, such as a soft hyphen, a direction mark or an emoji's variation selector, are treated as if they weren't there. Texts are still kept and shown as they were sent.

## Purchases
Each `held` item of a history, each item of `/me/claims`, and the claim and each rival in a case always have these two fields. Gaps and citations have neither.
- `bought_here` is true if the claim was made by accepting an offer. It's false for a registration or a filed claim, even an upheld one, whatever its evidence says.
- `bought_from` is the name of the collector who made that offer. It's null if `bought_here` is false, or if the sale is from before sellers were kept. It's also null while the seller is private, except in a registrar's case.

They tell how a claim was made, so no ruling changes them, even one that splits the purchase or strikes out the seller's period. A search doesn't look at them.

## Reviewing citations
**Registrars: reject any citation whose text could identify a private collector.** Read both `owner` and `source`, since an approval can show them to everyone who's signed in. The server refuses only an `owner` that was an account's name when it was sent. It can't notice a real name, another spelling, a hint such as "the present owner's father", or a source that gives away the sender.

An approved citation is judged as a claim that its sender filed at that moment. It's accepted or, if it conflicts, held as a dispute that the sender opened. If three dismissals or a limit would refuse that claim, the review gets that 409 and the citation still waits, so approve it later or reject it. A review is final, but an accepted citation can be contested like any claim.

## Names
A new collector's name may have only A to Z, a to z, the letters from U+00C0 to U+017F, 0 to 9, single spaces, and the marks `. ' - _ &`. A letter typed with a separate accent counts as the combined letter. Anything else, including × and ÷, gets 400 `bad_name`. Accounts from before this rule work as they did.

Joining and citing ignore case, and take ß as ss and ſ as s. So once Strauß has joined, joining as STRAUSS gets 409 `taken`, and citing STRAUSS gets 409 `owner_has_account`. Accents count, and Turkish ı and İ aren't i and I. Logging in, offers and `holder` ignore case but keep ß and ſ apart from s, so older accounts whose names now clash all work.

## What it can't stop
- Names can still look alike, as with l and I.
- Sign-up is open, so a new account escapes a collector's limits, including that of three dismissals.
- The register can't recognize a coin that's registered twice, so a new registration escapes a freeze.

## What's proved

The proofs trust the server library's sign-in and store, and say nothing of a request that panics.

### For every route
A coin's accepted periods never overlap, whether cited or claimed. These are proved, and also checked at each write:
- While a coin has an open dispute, no collector's request changes its holder.
- Only a registrar ends a dispute, by a ruling that's recorded and never edited.
- Once three of a collector's disputes about a coin have been dismissed, they open no other about it unless they hold it.
- A registrar changes a coin's periods only by upholding one of its disputes or approving a citation.
- A new citation waits, and only a registrar approves or rejects it, once.
- A claim is never edited or removed, though a ruling can take its days away.
- Only a coin's holder can offer it.
- A coin's holder changes only when the buyer in its offer takes it, or a registrar ends one of its disputes.
- Only a collector's own request can make them public or private.

These are proved, but not checked again at each write, since that would be slow (src/proved_rules.stet):
- An offer is ended only by its seller, its buyer, or a ruling that takes the coin from the seller.
- Each dispute is recorded when it's opened, with its coin, its claim and who opened it. For an approved citation, that's its sender.
- Except by a ruling, a registrar removes or edits no period, and adds one only by approving its citation.
- A collector's request removes or edits no accepted period, and adds only their own. The one exception is that the present holder's period may end today, as in a sale.
- An upheld conflict gives the claimant just the days that they claimed, and every other day stays with the claim that had it. An upheld contest removes that claim's periods and no others. A dismissal changes none.
- An upheld conflict makes what remains of a period approximate if it takes days from that period and is approximate itself, and changes no other period's `approximate`. Nor does a sale change one.
- Each period is within the dates that its holder claimed or bought the coin for, or those of an approved citation. No coin changes hands when a citation is sent or reviewed, or by a ruling on a dispute about one. These two proofs start from an empty register, so they don't cover data that an earlier version saved.
- No claim, citation or purchase is saved with a date in the future.
- A new claim is saved as a purchase exactly when it's made by accepting an offer. It then has that offer's buyer and seller, and no other claim has a seller.
- Whenever a collector's request changes a coin's holder, it saves a purchase from whoever held the coin until then.

### For the functions that the routes call
That each route gives these functions the right input, and reports their answers rightly, is only tested. The proofs also leave out the limits in NOTES.md, which can still refuse a claim, a citation, an approval or a sale.
- A collector's claim to past days of a registered coin is saved with the dates that were sent, unless it conflicts and three dismissals bar that collector. If a saved claim overlaps an accepted period it's held as a dispute, and if it conflicts with nothing it's accepted.
- Sending or rejecting a citation changes no coin's periods, open disputes or offer. A registrar can always reject a waiting one, and can approve it unless it conflicts and three dismissals bar its sender. Its stored dates are then held as a dispute if they conflict, and otherwise accepted.
- A contest of a day after today is refused.
- After a conflict is upheld, each date of an exact period was already an exact period's, or is an exact winner's.
- A buyer can accept an offer exactly when no dispute is open, unless the server's date is before the seller's period began. Either party can always cancel it.
- A public history leaves no time out. It shows all the accepted periods of public holders and approved citations, and no others, in order, with their dates, `approximate`, `owner` and `source` as they're stored.
- In a history and in an item of `/me/claims`, `bought_here` says whether that claim is saved as a purchase. `bought_from` is its saved seller's public name, and is null if it has no seller or they're private.
- Each private period is inside a gap. Two owners stand side by side only if no accepted period lies between them, even one of less than a day. Gaps never touch. The history would be the same if the private periods had other private holders, or other dates within their gaps.
- In an open case, the disputed claim's rivals include each accepted claim that it would take days from, and each waiting claim that would take its days. Two accepted claims are never rivals.
- Evidence, reasons and unapproved citations can be read only by a registrar, or by the account that they're saved under. That they're saved under their author's account is only tested.

### Private collectors
The proof in src/privacy.stet treats these as secret from other collectors:
- which private collector holds, held, claimed, sold, disputed or is offered a coin
- a private collector's claim ids and evidence, and any dispute's reasons
- who sent a citation, even if they're public, and what an unapproved one says

Whatever those secrets are, a collector gets the same answer when they:
- read a coin and its history
- search by words, or for a holder who isn't public
- read an item of a coin's disputes, or of their own offers, claims or citations
- claim, cite, contest, offer, cancel or accept, even if they're refused, unless it's by one of the limits

Whether a coin matches a search's `owner` doesn't depend on them either.

This proof too is about the functions that the routes call, and it takes one request at a time. It doesn't hide a private period's dates, which a claim or a contest can find out. Nor does it hide a name that's written in a description or an approved citation.

## What's only checked at run time
The limits in NOTES.md are checked at each write, and tested.

## What's only tested
- The rest of privacy: which items a list has and its cursors, a search for a public holder's coins, the pages of a search by `owner`, the replies to registering a coin and to the account routes, and that no write copies a private identity or an unapproved citation into something public. A test sends every route to two servers that differ only in a private collector, and compares the replies. In its stories that collector claims, sells, buys, is offered coins, and wins and loses disputes. Two more such tests differ in who sent some citations, and in whether unapproved ones were sent at all. Nothing compares how long replies take.
- That nothing shows whether one private collector has sold to another, even a refusal at a coin's limit.
- That a collector turns public only by asking to, and is then shown under their own name.
- That an offer goes to the collector whom the seller named, that a contest is about the claim or day that was sent, and that a coin is registered with the date and `approximate` that were sent.
- That a request with a date in the future gets 400 `bad_dates` and saves nothing, and that today can be contested.
- That a registrar can rule on any open dispute, and that a ruling or a review has the decision that they sent.
- That a citation is saved and published with the texts and dates that were sent, that an account's name can't be cited, and how a year or a month is read.
- Whole runs of claims, approved citations, rulings and sales, including several sales on one day, against a plain model.
- That a retired registrar, a replaced password and its old tokens get nobody in, even after a power failure. The compiler checks that no code enables or removes an account.
- That a contest isn't refused before three dismissals, and that the refusal after them is `too_many_dismissed`.
- Which names a new collector may take, and which spellings are the same name.
- `bought_here` and `bought_from` in a registrar's case, and for claims that an earlier version saved. The test of those opens src/old_data/before_sellers, which that version wrote.
- That searches and the rule for names cover data that an earlier version saved, and that its clashing names, cut periods and contests stay as they were. The tests of those open src/old_data/before_joined_words.
- That a direct sale between public holders shows no gap.
- That a retry under the same key isn't done again within a day, and is after that.
- That acknowledged writes survive crashes and disk faults, and that simultaneous claims, reviews, sales and rulings agree.
- Search results, paging, a registrar's queues and the rest of a case file, including `struck` and `other_open`. Searches by `q` and `owner` are compared with a plain model of words. A search by words alone reads only the coins that have its rarest word, or that word's rarest part. test/largest.stet runs a full record through the built server.

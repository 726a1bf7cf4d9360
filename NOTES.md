# Notes

## Open questions about the spec
None.

## Rules that must always hold
1. Two accepted periods of one coin never overlap, whether cited or claimed. A claim or an approved citation that conflicts is held as a dispute, unless rule 8 or a limit refuses it.
2. While any dispute is open, a coin can't change hands, even by an offer that was made earlier. A ruling corrects the record, so it may change the holder while another dispute is open.
3. Only a registrar ends a dispute.
4. A holder loses their coin only if they offer it and that buyer accepts, or a registrar rules against them. A citation never changes who holds a coin now.
5. No other collector can change someone's past periods, and a ruling takes only the days or the claim that it's about.
6. Only its seller or its buyer ends an offer, unless a ruling takes the coin from the seller.
7. A claim is marked `bought_here` exactly when its holder got it by accepting an offer, and `bought_from` never names anyone but the seller in that very sale.
8. Once three of a collector's disputes about a coin have been dismissed, they can't open another about it unless they hold it now. That bars a past holder even from defending or retracting their own period.
9. Unless a collector is public, nothing that another collector is shown says that they held a coin. For a citation's text, that rests on the registrar who reviews it.
10. No other collector learns who sent a citation, or its owner or source unless a registrar has approved it.
11. A public history hides no stretch of time: what's unknown or private is marked as a gap.
12. A period that a ruling cuts at an approximate date is never shown as exact, unless it was cut before this rule.
13. No request with a date in the future changes anything.
14. A retired registrar, a replaced password and its old tokens get nobody in.
15. A search lists each coin once, and finds it by the separate parts of its words, however they're joined.

## Other rules

### Dates
- Dates are whole days in UTC, in the years 0 to 9999, and one after today gets 400 `bad_dates`. A contest's `day` can't be a year or a month. Approximate dates are compared as they're given.
- A period may begin on the day that another ends, and that day is the new holder's. A claimed period has at least one day, but a coin can be bought and sold on the same day.
- A gap and a case's `struck` have no `approximate`, so their dates may be guesses.

### Claims and citations
- A claim also conflicts if it runs up to the present, or overlaps a claim that's waiting for a ruling, days that were struck out, or the claimant's own period.
- A description, a claim and a citation can't be edited or withdrawn. To retract an accepted claim, contest it.
- A dismissed claim that's filed again is judged afresh. If its days are free by then, it's accepted with no ruling.
- A waiting citation freezes nothing, and nothing conflicts with it.
- An approved citation is judged as a claim that its sender filed at that moment, so its dispute counts toward their dismissals and limits. If rule 8 or a limit on disputes or periods refuses it, the review gets that 409 and the citation still waits. It stays "approved" whatever a ruling later does to it.

### Disputes
- Rule 8 refuses with 409 `too_many_dismissed`. The collector's open disputes still await rulings.
- An upheld contest strikes out the whole claim, and leaves later buyers' periods alone. If that leaves no holder, the coin can't be sold until a claim to it is upheld.
- When an approximate claim or citation is upheld, what remains of each period that it takes days from is approximate for good, even if the winner is later struck out. Nothing else makes an exact period approximate, and what the loser `claimed` doesn't change.
- A case shows the coin as it is now. Its days are those that the disputed claim has or awaits, or asked for if it was dismissed, and its rivals are the other claims that have or await any of them. A citation in a case has `owner`, `source` and `sent_by`, and a null `holder` and `evidence`.
- A case's `struck` has the whole of each struck-out stretch that overlaps its days, as `from`, `to` and `dispute`, in the order of their rulings and then by date. `dispute` is null for one from before those ids were kept. `other_open` has ids, oldest first.

### Sales
- A coin has one offer at a time, which never expires.
- A `held` item, an item of `/me/claims` and a claim in a case always have `bought_here` and `bought_from`, unless it's a citation. No ruling changes them, and a search doesn't look at them.
- `bought_from` is null while the seller is private, even in the buyer's own claims, but a registrar's case names them. It's also null for a sale that was accepted before sellers were kept.

### Privacy
- A seller knows whom they sold to, since they name the buyer. The register never shows them a private buyer's name, or whether that buyer still holds the coin.
- Unknown and private stretches that touch are one gap. A purchase after a gap shows that a collector sold the coin, and a coin's limit may show how many claimed periods are hidden, but neither names anyone.
- A dispute shows its claim's id only if the claim is a citation or its holder is public. Only a private holder can contest their claim by its id, and anyone else is answered as for an unknown id. So nobody else can contest their period of less than a day, since that day is the next holder's.

### Searching
- Spaces, punctuation and symbols split words and aren't words themselves, so £5 finds $5, and `q=!` finds every coin. A `q` of only spaces gets 400.
- A full stop or an apostrophe (' or ’) that stands alone between two letters joins a word, as does a comma between two digits, in any script. A letter's accents count as part of it. So "2.5" isn't 25, "U..S" isn't US, and `q=louisdor` doesn't find "Louis-d'or".
- A joined word in `q` or `owner` matches if it's there without its marks, or if all its parts are. So `q=1,000` finds "1000 lire", and `q=St.Gaudens` finds "St. Gaudens".
- A search ignores the characters that Unicode calls default ignorable, such as a soft hyphen. Texts are still kept and shown as they were sent.
- `owner` has to match within one cited item that's in the history now. With no words, even as an empty `owner=`, any cited item will do. `q` and `holder` don't look at citations.

### Accounts
- A new collector's name may have only A to Z, a to z, the letters from U+00C0 to U+017F (not × or ÷), 0 to 9, single spaces, and `. ' - _ &`, or it gets 400 `bad_name`. It's saved with its accents and letters combined. It then has up to 64 bytes, can't begin or end with a space, and can't be `.` or `..`. A registrar's name isn't held to this alphabet.
- Joining and citing compare names by Unicode's full case folding, without outer spaces, so ß is ss, ſ is s and ﬁ is fi. Accents count, and Turkish ı and İ aren't i and I. Joining under a name that's in use gets 409 `taken`.
- Logging in, offers, `holder` and `REGISTRAR_NAME` ignore case but keep ß and ſ apart from s, so a start can add the registrar STRAUSS beside Strauß. If someone already has `REGISTRAR_NAME`, the start adds nobody, and the log warns of it.
- Accounts can't be renamed or deleted.
- A password has at least 8 characters and at most 4,096 bytes, and can't be a well-known one. A change gets 400 `bad_password` if the new one breaks that rule, and 403 `bad_password` if the old one is wrong. A forgotten password can't be reset.
- A registrar can't register, claim, contest or buy a coin, but can read the `/me` lists and `/me/visibility`.
- A retired registrar's login gets 403 `shut_out`, but their name stays taken and their rulings still name them. The last registrar can be retired too, and disputes then wait for a new one.
- A start retires before it adds or serves, so `RETIRE_REGISTRAR` has to name a registrar from an earlier start. If it doesn't, the server says so, exits with 2 and adds nobody.

### Limits
- One address can sign up 600 times an hour.
- A description has up to 500 characters, and evidence or a reason up to 2,000. Evidence is only judged in a dispute. A citation's `owner` has up to 100 characters, and its `source` up to 500.
- A collector can have 10,000 claims, counting registrations, purchases and every citation that they've sent, even a rejected one, and 100 to one coin. They can open 10,000 disputes, and 10 at a time about one coin.
- A coin can have 100 open disputes. It can have 1,000 periods that were claimed or cited, counting its registration, and 1,000 that were bought. No limit blocks a ruling or a rejection.

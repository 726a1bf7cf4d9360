# Notes

## Open questions about the spec
None.

## Rules that must always hold
1. Two accepted periods of one coin never overlap, whether cited or claimed. A claim or an approved citation that conflicts is held as a dispute, unless rule 10 or a limit refuses it.
2. While any dispute is open, a coin can't change hands, even by an offer that was made earlier. A ruling corrects the record, so it may change the holder while another dispute is open.
3. Only a registrar ends a dispute.
4. I lose my coin only if I offer it and that buyer accepts, or a registrar rules against me.
5. Unless I make my name public, nothing that another collector is shown says that I held a coin. For a citation's text, that rests on the registrar who reviews it.
6. A public history hides no stretch of time: what's unknown or private is marked as a gap.
7. No other collector can change my past periods, and a ruling takes only the days or the claim that it's about.
8. Only its seller or its buyer ends an offer, unless a ruling takes the coin from the seller.
9. A retired registrar, a replaced password and its old tokens get nobody in.
10. After three dismissals about my coin, that collector can't open another dispute about it. That bars a past holder too, even from defending or retracting their own period.
11. No other collector learns a citation's owner or source unless a registrar has approved it.
12. A citation never changes who holds a coin now.
13. Nothing that another collector is shown says who sent a citation.
14. A claim is marked as bought here exactly when its holder got it by accepting an offer.
15. `bought_from` never names anyone but the seller in that very sale.
16. No request with a date in the future changes anything.
17. A period that a ruling cuts at an approximate date is never shown as exact, unless it was cut before this rule.
18. A search lists each coin once, and finds it by the separate parts of its words, however they're joined.

## Other rules
- Dates are whole days in UTC, in the years 0 to 9999. One after today gets 400 `bad_dates`, in a contest too. `approximate` is shown to readers, but the dates are compared as they're given.
- In a claim, a citation or `held_since`, a date may be a four-digit year ("1954") or a month ("1954-02"). It stands for its first day, even as a `to`, and makes the period approximate whatever `approximate` says. A contest's `day` is a whole date.
- A period may begin on the day that another ends, and that day is the new holder's. A claimed period has at least one day, but a coin can be bought and sold on the same day.
- A collector claims only their own periods, so an owner who never had an account is a gap until a citation of them is accepted.
- A citation's `owner` can't be any account's name when it's sent, even a retired registrar's, ignoring case and outer spaces. Its texts are kept and shown as they were sent.
- A registrar isn't warned when someone has joined under a waiting citation's name.
- A waiting citation freezes nothing, and nothing conflicts with it. It can't be edited or withdrawn, and its review is final.
- An approved citation is judged as a claim that its sender filed at that moment, so its dispute counts toward their dismissals and limits. If three dismissals or a limit on disputes or periods refuses it, it still waits. It stays "approved" whatever a ruling later does to it.
- A claim also conflicts if it runs up to the present, or overlaps a claim that's waiting for a ruling, days that were struck out, or the claimant's own period.
- An upheld conflicting claim takes just its own days from other periods. An upheld contest strikes out the whole claim, and leaves later buyers' periods alone. If that leaves no holder, the coin can't be sold until a claim to it is upheld.
- When an approximate claim or citation is upheld, what remains of each period that it takes days from becomes approximate for good, even if the winner is later struck out. The loser's other periods, and what they `claimed`, stay as they were. An exact winner, a dismissal and an upheld contest make nothing approximate.
- A case shows the coin as it is now. Its rivals are the claims that have or await days that the disputed claim has or awaits, or asked for if it was dismissed.
- A case's `struck` has each struck-out stretch that overlaps the days by which its rivals are found, so it's empty once the disputed claim is itself struck out. Each is whole, and they're in the order of their rulings and then by date. One's `dispute` is null if it was struck before those ids were kept.
- A claim can't be edited or withdrawn. To retract an accepted one, contest it.
- A dismissed claim that's filed again is judged afresh. If its days are free by then, it's accepted with no ruling.
- Once three of a collector's contests or conflicting claims about a coin have been dismissed, at any time, another gets 409 `too_many_dismissed` and saves nothing, unless they hold the coin now. Their open disputes still await rulings, and a claim that conflicts with nothing is still accepted.
- A seller knows whom they sold to, since they name the buyer. The register never shows them a private buyer's name, or whether that buyer still holds the coin.
- By rule 5, `bought_from` is null while the seller is private, in a history and even in the buyer's own claims. What counts is whether they're public now, not at the sale. A registrar's case names a private seller too.
- A sale has no `bought_from` if it was accepted before sellers were kept. An offer from that time that's accepted now has one.
- A coin has one offer at a time, which never expires. It survives a dispute, unless a ruling takes the coin from the seller.
- Being public or private covers all of a collector's periods, past ones too.
- Unknown and private stretches that touch are one gap. Claiming or contesting a day can show that it's claimed, and a purchase after a gap shows that a collector sold the coin, but neither names a private holder.
- A dispute shows its claim's id only while that claim's holder is public. While they're private, only they can contest it by its id, and anyone else is answered as for an unknown id. A dispute about a citation always shows its id, and anyone can contest an accepted one by it.
- A private period of less than a day can be contested only by its holder. Contesting that day contests the next holder.
- A description is public and can't be edited, so whoever writes one should leave private names out.
- Punctuation and symbols aren't words in a search. So £5 finds $5, and `q=!` finds every coin. A `q` of only spaces gets 400.
- A mark joins a word only if it stands alone between two letters, or for a comma two digits, in any script. A letter's accents count as part of it. So "2.5" isn't 25, and "U..S" isn't US.
- A search's `owner` has to match within one cited item that's in the history now. With no words, even as an empty `owner=`, any cited item will do. `q` and `holder` don't look at citations.
- Sign-up is open to anyone, at 600 an hour from one address.
- The register can't recognize a coin that's registered twice. Each registration has its own history and disputes.
- A registrar can't register, claim, contest or buy a coin, but can read the `/me` lists and `/me/visibility`. Accounts can't be renamed or deleted.
- A new collector's name is saved with its accents and letters combined. It then has up to 64 bytes, can't begin or end with a space, and can't be `.` or `..`. Names that differ only in case are the same name. A registrar's name isn't held to the alphabet in README.md.
- For joining and citing, case is ignored by Unicode's full folding, so a cited ligature such as ﬁ also counts as its letters. `REGISTRAR_NAME` is compared as logging in is, so a start can add the registrar STRAUSS beside Strauß.
- A password has at least 8 characters and at most 4,096 bytes, and can't be a well-known one. A change gets 400 `bad_password` if the new one breaks that rule, and 403 `bad_password` if the old one is wrong. A forgotten password can't be reset.
- A retired registrar's login gets 403 `shut_out`. The last registrar can be retired too, and disputes then wait for a new one.
- A start retires before it adds, so `RETIRE_REGISTRAR` has to name a registrar from an earlier start. If it doesn't, the server exits with 2 and adds nobody.
- A description has up to 500 characters, and evidence or a reason up to 2,000. Evidence is required, but only judged in a dispute. A citation's `owner` has up to 100 characters, and its `source` up to 500.
- A collector can have 10,000 claims, counting registrations, purchases and every citation that they've sent, even a rejected one, and 100 to one coin. They can open 10,000 disputes, and 10 at a time about one coin.
- A coin can have 100 open disputes. It can have 1,000 periods that were claimed or cited, counting its registration, and 1,000 that were bought. No limit blocks a ruling or a rejection.
- A coin's limit may show how many claimed periods are hidden. That names nobody, and sales aren't in the count.
- A gap and a case's `struck` have no `approximate`, so their dates may be guesses.
- Adding an invisible character, other than U+200C or U+200D, gets an account's name past `owner_has_account`, so the registrar has to notice it.
- `/healthz` says `ok` even while nothing can be saved.
- One account can fill a small server within its limits. With 256 MB that took under half a minute.
- Private accounts can use up a coin's claimed periods or purchases unseen, which blocks real claims or a resale.
- Anyone can join under a famous owner's name and claim free days with no review, which also blocks citing that name.

# Reviews

## 2027-01-06, at 879312e
I found three small bugs, all in matching text. I found no overlap, no sale of a frozen coin, no private name shown, no lost write and no panic.

### What I tried, on the built server
- 24,000 random steps on 400 coins, against a model written for this review: claims, citations, reviews, contests, rulings, offers, sales and changes of visibility, with many tied dates and periods of less than a day. Each history and each open case that was read agreed with it. So did the searches and paged lists after a kill.
- A stranger and the wrong role, repeats under one key before and after a restart, and 150 races of two accepts, a cancel, a contest and a repeated claim.
- Five kills during about 1,200 sales, which lost none that was acknowledged. A journal that's cut short, damaged or missing stops the start, as does a second server on the same data. A linked data folder works.
- Retiring and adding registrars, changing a password, and odd dates, names, texts, cursors and bodies.
- 50,000 coins with long descriptions, 10,000 citations, and a coin at all its limits. The slowest search took 0.6 s, and a restart 5 s.

All my sales were on one day, since the server ran on the real clock.

### Bugs, worst first
1. **A name with ß isn't recognized in capitals.** Join as `Strauß`. Then cite the owner `STRAUSS`, and join as `STRAUSS`.
   - Right: 409 `owner_has_account`, and 409 `taken`. NOTES.md says that an owner can't be an account's name, ignoring case, and that names that differ only in case are the same. A search by `q` does treat the two as one word.
   - Got: 201 both times. `Yıldız` and `YILDIZ` do the same, though that pair is arguable, since I is also the capital of i.
2. **An emoji can make a search miss a coin.** Register `⭐️Peace dollar`, where the star is U+2B50 U+FE0F, its emoji form, and search with `q=peace`. Or search with `q=dollar ❤️`, where the heart is U+2764 U+FE0F.
   - Right: both find the coin, since NOTES.md says that a search ignores symbols.
   - Got: 200, without the coin. Both work without the U+FE0F. `owner` misses in the same way. So does a word that touches an invisible mark from pasted text, such as `1911` between U+200F and U+200E.
3. **A search for just a space is refused.** Send `GET /coins?q=%20`.
   - Right: every coin, since NOTES.md says that a search with no words finds every coin. `q=` and `q=!` do.
   - Got: 400, "q: it must have 1 to 500 characters".

### For the owner to decide
README.md or NOTES.md allows each of these. I tried each, and it could hurt a user.
1. **A frozen coin can be sold by registering it again.** With a contest open, ann registered the same coin again and sold that to di. Di's history shows a purchase from ann, and no sign of the dispute.
2. **Anyone can add a famous owner to anyone's coin, with no review.** A new public account named `King Farouk` claimed 1944 to 1954 on ann's coin, and was in its history at once. Citing the real King Farouk, on any coin, then gets 409 `owner_has_account`. That account can also sell a coin, whose buyer gets `bought_from: "King Farouk"`.
3. **A new account can freeze a coin again.** After bo's three dismissals, `bo2` opened the same contest.
4. **Strangers can fill a coin's record, unseen.** Ten private accounts claimed the years 0 to 999 on an 1804 dollar, with no dispute and no change to its history. A real past owner's claim, and the approval of a citation, then got 409. It could still be sold.
5. **A private holder's dates can be found without a trace.** A collector with three dismissals on a coin gets `no_such_claim` for contesting the day before a hidden period, and `too_many_dismissed` for its first day. Neither opens a dispute, so they can ask about every day. No name is shown, but an exact date could be matched to an auction.
6. **Nobody else can contest a private dealer's period of less than a day.** Ann sold to the private pat, who sold to bo that day. Ann's contest of pat's claim got 404, and her contest of that day opened a dispute about bo's claim.
7. **A dismissed claim can come back with no ruling.** Bo's claim overlapped a waiting one, and both were dismissed. He filed it again, and it was accepted.
8. **A ruling can change the holder of a coin that's still frozen.** With di's contest open, upholding bo's claim to the present gave him the coin. SPEC.md says that a coin can't change hands while any dispute is open, and NOTES.md makes this exception.
9. **Three dismissals stop a past holder from retracting their own period.** Contesting it got 409 `too_many_dismissed`.

## 2027-01-07, at b6254a5
I looked where the review above didn't, and found two more small bugs, both about time. The code is as it was then, so that review's three bugs stand. I found no overlap, no sale of a frozen coin, no lost write and no panic, and no private name shown except in text that a collector wrote.

### What I tried, on the built server
- **Sales on different days,** by shifting the time that the server's process was told. Five runs of 8,000 random steps, each over 150 days or more, made about 2,000 sales and 4,800 rulings. Histories, cases, collectors' lists and searches by holder agreed with a new model. I also tried midnight in UTC under another time zone, a leap day, and a clock that's behind or ahead.
- **Upgrades.** Four of those runs began on data from the builds at 3e78539, fac4051 and 16dc7a5, and one went through all three. Those builds refuse today's data, which still opens afterwards.
- **Full memory.** Logging in, going private, withdrawing an offer, changing a password, ruling, reviewing and replacing a registrar all still work.
- **Failing writes and syncs** (EIO and ENOSPC), and then a kill and a retry of each request under its key. None was lost or done twice. I also replaced, moved and removed the data under a running server.
- Races of two password changes with three logins, and of three sign-ups under one name. Paging a search while its rarest word changes. Each accented letter that a name may have, Unicode spaces, ids and names of up to 60,000 bytes, and README.md's example.

### Bugs, worst first
1. **A write that's retried a day later is done twice.** Send `POST /coins` with an `Idempotency-Key`, and send the same request 25 hours later. Do the same with bo's claim of 1950 to 1960 on ann's coin.
   - Right: the first replies, and nothing new saved. README.md says that a write can be retried safely under the same key, and gives no time limit.
   - Got: 201 with a second coin, which can't be removed. Bo's retry got 201 `disputed`, since it conflicts with his own first claim, and that dispute freezes ann's coin. After 23 hours, the coin's retry still got the first reply. The owner may want the limit, in which case it's README.md that's wrong.
2. **A contest of a day in the future is accepted, and freezes the coin.** Ann has held a coin since 1990, and offers it to bo. Pat sends `POST /coins/:id/disputes` with the `day` "2995-01-01", as a slip for 1995.
   - Right: 400, and no dispute. NOTES.md says that dates can't be in the future, and a claim from that day gets 400 `bad_dates`.
   - Got: 201, and bo's acceptance then got 409 `frozen`. Tomorrow and 9999-12-31 are accepted too. The dispute is about whoever holds the coin now, and the case doesn't show the day, so the registrar can't see the slip.

The earlier bug with ß also happens with ſ: `ſam` and `SAM` can both join.

### For the owner to decide
These add to the nine above. I tried each, and it could hurt a user.
1. **A buyer can get a coin that they can't sell, with no warning.** Eleven private accounts passed a coin among themselves 999 times, and then sold it to bo. Its history showed just one gap for them. Bo's own offer got 204, but his buyer got 409, by the limit of 1,000 purchases.
2. **One account can fill the server, within its limits.** With `STET_MEMORY=256M`, 9,774 coins with the longest texts took 23 seconds and about 180 MB. Other collectors' registrations, contests and purchases then got 507. A restart didn't help, and no route removes a coin.
3. **A ruling can make a guessed date look exact.** Ann held a coin from 1990-05-01, and the private pat's claim of "1980" to "1995" was upheld. The history then had a gap, and ann from 1995-01-01 with `approximate` false.
4. **Going private doesn't take a name out of a description.** Jo Ames registered "1804 dollar, Jo Ames collection", and later went private. `q=Jo Ames` still finds it, and nobody can edit or hide it, not even a registrar.
5. **An approval can publish a private collector's name.** While a citation of "Lee Roy" for 1970 to 1980 waited, Lee Roy joined, stayed private and claimed 1980 to 1990. The approval put his name in the history, just before his gap.
6. **Punctuation inside a word makes a search miss.** `q=US cent` doesn't find "U.S. cent", `q=1000 yen` doesn't find "1,000 yen", and `q=sothebys` doesn't find "Sotheby's". NOTES.md says that a search ignores punctuation, but in fact it splits words there, which "Louis-d'or" needs. Nor does `q=istanbul` find "İstanbul".
7. **`/healthz` says `ok` while nothing can be saved.** With the data folder removed, every write got 503, and it still gave 200.

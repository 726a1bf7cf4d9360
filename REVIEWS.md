# Reviews

## 2027-01-06, at 879312e
I found three small bugs, all in matching text. I found no overlap, no sale of a frozen coin, no private name shown, no lost write and no panic.

### What I tried, on the built server
- 24,000 random steps on 400 coins, against a model written for this review: claims, citations, reviews, contests, rulings, offers, sales and changes of visibility, with many tied dates and periods of less than a day. Each history and each open case that was read agreed with it. So did the searches and paged lists after a kill.
- A stranger and the wrong role, repeats under one key before and after a restart, and 150 races of two accepts, a cancel, a contest and a repeated claim.
- Five kills during about 1,200 sales, which lost none that was acknowledged. A journal that's cut short, damaged or missing stops the start, as does a second server on the same data. A linked data folder works.
- Retiring and adding registrars, changing a password, and odd dates, names, texts, cursors and bodies.
- 50,000 coins with long descriptions, 10,000 citations, and a coin at all its limits. The slowest search took 0.6 s, and a restart 5 s.

All my sales were on one day, since the server ran on the real clock.

### Bugs, worst first
1. **A name with ß isn't recognized in capitals.** Join as `Strauß`. Then cite the owner `STRAUSS`, and join as `STRAUSS`.
   - Right: 409 `owner_has_account`, and 409 `taken`. NOTES.md says that an owner can't be an account's name, ignoring case, and that names that differ only in case are the same. A search by `q` does treat the two as one word.
   - Got: 201 both times. `Yıldız` and `YILDIZ` do the same, though that pair is arguable, since I is also the capital of i.
2. **An emoji can make a search miss a coin.** Register `⭐️Peace dollar`, where the star is U+2B50 U+FE0F, its emoji form, and search with `q=peace`. Or search with `q=dollar ❤️`, where the heart is U+2764 U+FE0F.
   - Right: both find the coin, since NOTES.md says that a search ignores symbols.
   - Got: 200, without the coin. Both work without the U+FE0F. `owner` misses in the same way. So does a word that touches an invisible mark from pasted text, such as `1911` between U+200F and U+200E.
3. **A search for just a space is refused.** Send `GET /coins?q=%20`.
   - Right: every coin, since NOTES.md says that a search with no words finds every coin. `q=` and `q=!` do.
   - Got: 400, "q: it must have 1 to 500 characters".

### For the owner to decide
README.md or NOTES.md allows each of these. I tried each, and it could hurt a user.
1. **A frozen coin can be sold by registering it again.** With a contest open, ann registered the same coin again and sold that to di. Di's history shows a purchase from ann, and no sign of the dispute.
2. **Anyone can add a famous owner to anyone's coin, with no review.** A new public account named `King Farouk` claimed 1944 to 1954 on ann's coin, and was in its history at once. Citing the real King Farouk, on any coin, then gets 409 `owner_has_account`. That account can also sell a coin, whose buyer gets `bought_from: "King Farouk"`.
3. **A new account can freeze a coin again.** After bo's three dismissals, `bo2` opened the same contest.
4. **Strangers can fill a coin's record, unseen.** Ten private accounts claimed the years 0 to 999 on an 1804 dollar, with no dispute and no change to its history. A real past owner's claim, and the approval of a citation, then got 409. It could still be sold.
5. **A private holder's dates can be found without a trace.** A collector with three dismissals on a coin gets `no_such_claim` for contesting the day before a hidden period, and `too_many_dismissed` for its first day. Neither opens a dispute, so they can ask about every day. No name is shown, but an exact date could be matched to an auction.
6. **Nobody else can contest a private dealer's period of less than a day.** Ann sold to the private pat, who sold to bo that day. Ann's contest of pat's claim got 404, and her contest of that day opened a dispute about bo's claim.
7. **A dismissed claim can come back with no ruling.** Bo's claim overlapped a waiting one, and both were dismissed. He filed it again, and it was accepted.
8. **A ruling can change the holder of a coin that's still frozen.** With di's contest open, upholding bo's claim to the present gave him the coin. SPEC.md says that a coin can't change hands while any dispute is open, and NOTES.md makes this exception.
9. **Three dismissals stop a past holder from retracting their own period.** Contesting it got 409 `too_many_dismissed`.

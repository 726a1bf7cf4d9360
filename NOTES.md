# Notes

## Open questions about the spec
- **Whose periods may a collector add?** Only their own. Naming someone else as a holder could expose a private one, so an owner who never had an account is a gap.
- **May a seller know who bought their coin?** A seller names the buyer, so they know who took it from them. The register never shows them a private buyer's name, or whether that buyer still holds it.
- **May a coin's limit show how many claimed periods its gaps hide?** It does today, to someone who fills the coin with claims from ten accounts. That names nobody, and sales aren't in the count.
- **How is a private holder of less than a day contested?** Only by that holder. Their period covers no day, and its id is hidden from everyone else, so contesting that day contests the next holder. Others can only claim days on both sides of it. Letting them aim at it would show a seller that their private buyer had sold on.
- **Does a ruling count as changing hands?** No. It corrects the record, so it may change the holder while another dispute is still open. The alternative is to make a registrar end the others first.
- **What makes two registrations the same coin?** Nothing here can tell. A coin that's registered twice has two histories, and a dispute freezes only one, so a holder can register a frozen coin again and sell that.
- **May someone contest a claim again after losing?** Yes, up to their limits, so a persistent collector can keep a coin frozen. The spec has no way to ban anyone.
- **Should a dismissed claim be held back if it's filed again?** It isn't today. If its days are free by then, the same claim is accepted with no ruling. Holding it back would also delay an honest claimant who corrects their dates.
- **Should a case show the coin's other disputes?** It doesn't today. A claim to days that were struck out has no rivals and no sign of why it's held, and a registrar who upholds a contested holder's second claim leaves the contest nothing to strike. They have to look in the coin's list of disputes.
- **Should anyone be able to sign up, under any name?** They can today, 600 an hour from one address. A name may look just like another, as with a Cyrillic а. Ten accounts can fill a coin with claims that have to be contested one by one, and each account can store over 100 MB, so a few hundred can fill the server.
- **How does a registrar lose access?** They can't today, and no password can be changed. A registrar who leaves, or whose password leaks, can still rule and read private names.

## Rules that must always hold
1. Two accepted periods of one coin never overlap. A claim that conflicts is held as a dispute.
2. While any dispute is open, a coin can't change hands, even by an offer that was made earlier.
3. Only a registrar ends a dispute.
4. I lose my coin only if I offer it and that buyer accepts, or a registrar rules against me.
5. Unless I make my name public, nothing that another collector is shown says that I held a coin.
6. A public history hides no stretch of time: what's unknown or private is marked as a gap.
7. No other collector can change my past periods, and a ruling takes only the days or the claim that it's about.
8. Only its seller or its buyer ends an offer, unless a ruling takes the coin from the seller.

## Other rules
- Dates are whole days in UTC, in the years 0 to 9999, and can't be in the future. `approximate` is shown to readers, but the dates are compared as they're given.
- A period may begin on the day that another ends, and that day is the new holder's. A claimed period has at least one day, but a coin can be bought and sold on the same day.
- A claim also conflicts if it runs up to the present, or overlaps a claim that's waiting for a ruling, days that were struck out, or the claimant's own period.
- An upheld conflicting claim takes just its own days from other periods. An upheld contest strikes out the whole claim, and leaves later buyers' periods alone. If that leaves no holder, the coin can't be sold until a claim to it is upheld.
- A case shows the coin as it is now. Its rivals are the claims that have or await days that the disputed claim has or awaits, or asked for if it was dismissed.
- A claim can't be edited or withdrawn. To retract an accepted one, contest it.
- A coin has one offer at a time, which never expires. It survives a dispute, unless a ruling takes the coin from the seller.
- Being public or private covers all of a collector's periods, past ones too.
- Unknown and private stretches that touch are one gap. Claiming or contesting a day can show that it's claimed, but not by whom.
- A dispute shows its claim's id only while that claim's holder is public. While they're private, only they can contest it by its id, and anyone else is answered as for an unknown id.
- A description is public and can't be edited, so whoever writes one should leave private names out.
- A search matches whole words, and ignores case, punctuation and symbols. So £5 finds $5, and a search with no words finds every coin.
- A registrar can't register, claim, contest or buy a coin. Accounts can't be renamed or deleted, and a collector's name can't contain @.
- A description has up to 500 characters, and evidence or a reason up to 2,000. Evidence is required, but only judged in a dispute.
- A collector can have 10,000 claims, counting registrations and purchases, and 100 to one coin. They can open 10,000 disputes, and 10 at a time about one coin.
- A coin can have 100 open disputes. It can have 1,000 periods that were claimed, counting its registration, and 1,000 that were bought. No limit blocks a ruling.

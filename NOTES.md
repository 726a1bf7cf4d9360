# Notes

## Open questions about the spec
- **Whose periods may a collector add?** Only their own. Naming someone else as a holder could expose a private one, so an owner who never had an account is a gap.
- **May a seller know who bought their coin?** A seller names the buyer, so they know who took it from them. The register never shows them a private buyer's name, or what became of the coin while it was private.
- **Does a ruling count as changing hands?** No. It corrects the record, so it may change the holder while another dispute is still open.
- **What makes two registrations the same coin?** Nothing here can tell. A coin that's registered twice has two histories, and a dispute freezes only one.

## Rules that must always hold
1. Two accepted periods of one coin never overlap. A claim that conflicts is held as a dispute.
2. While any dispute is open, a coin can't change hands, even by an offer that was made earlier.
3. Only a registrar ends a dispute.
4. I lose my coin only if I offer it and that buyer accepts, or a registrar rules against me.
5. Unless I make my name public, nothing that another collector is shown says that I held a coin.
6. A public history hides no stretch of time: what's unknown or private is marked as a gap.

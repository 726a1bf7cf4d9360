// Proves that what a collector is sent doesn't depend on who the private collectors are, on who
// sent a citation, or on what an unapproved one says. Each proof
// builds one reply from two registers that differ only in that, and compares them. Nothing calls
// this code, so add a proof here for each new route.
part proofs/privacy

import error
import server/http { Response, SignedIn }
import server/members { Members }
import server/saved_state { Tx }
import ./access
import ./citations
import ./claims
import ./coins
import ./disputes
import ./history
import ./proved_rules
import ./provenance { Issue, Provenance, Target }
import ./search { Search }
import ./span { Span }
import ./state { Claim, Dispute, State }
import ./timeline { Period }
import ./transfers
import ./words { Word }

// ## What's secret

// Two registers, and the collector who mustn't be able to tell them apart.
pub data Worlds { a: State, b: State, viewer: Text }

// Wherever one has a private collector other than the viewer, as a holder, a claimant, a seller, a
// buyer or the opener of a dispute, the other may have any other. So may the id of their claim
// differ, and their evidence, and any dispute's reasons. A citation that the viewer didn't send may
// have any other sender, public or not, and any other texts until an approval publishes them. A
// purchase, even the viewer's own, may have any other private seller.
spec fn Worlds.are_alike(self) -> Bool {
  same_provenances = every id: Text {
    match (@a.provenances.row(id), @b.provenances.row(id)) {
      (some(x), some(y)) => @provenances_are_alike(x, y)
      (x, y) => x is none and y is none
    }
  }

  same_claims = every id: Text {
    (x, y) = (@a.claims.row(id), @b.claims.row(id))
    identical(x, y)
      or (x is some(in_a) and y is some(in_b) and @citations_are_alike(in_a, in_b))
      or (x is some(in_a) and y is some(in_b) and @purchases_are_alike(in_a, in_b))
      or ((x is none or @is_hidden_claim(@a, id)) and (y is none or @is_hidden_claim(@b, id)))
  }

  same_disputes = every id: Text {
    match (@a.disputes.row(id), @b.disputes.row(id)) {
      (some(x), some(y)) => @disputes_are_alike(x, y)
      (x, y) => x is none and y is none
    }
  }

  identical(@a.public_names, @b.public_names)
    and identical(@a.taken_names, @b.taken_names)
    and identical(@a.coins, @b.coins)
    and identical(@a.reviews, @b.reviews)
    and same_provenances
    and same_claims
    and same_disputes
    and proved_rules.all_were_claimed(@a)
    and proved_rules.all_were_claimed(@b)
}

spec fn Worlds.is_hidden(self, collector_id: Text) -> Bool {
  collector_id != @viewer and not @a.public_names.has(collector_id)
}

spec fn Worlds.is_hidden_claim(self, state: State, claim_id: Text) -> Bool {
  state.claims.row(claim_id) is some(row) and not row.is_citation() and @is_hidden(row.claimant_id)
}

spec fn Worlds.citations_are_alike(self, x: Claim, y: Claim) -> Bool {
  x.is_citation() and y.is_citation() and x.claimant_id != @viewer and y.claimant_id != @viewer
}

spec fn Worlds.purchases_are_alike(self, x: Claim, y: Claim) -> Bool {
  x.kind is :purchase(some(in_a))
    and y.kind is :purchase(some(in_b))
    and @collectors_are_alike(in_a, in_b)
    and identical(y, Claim { ..x, kind: :purchase(in_b) })
}

spec fn Worlds.collectors_are_alike(self, x: Text, y: Text) -> Bool {
  x == y or (@is_hidden(x) and @is_hidden(y))
}

spec fn Worlds.claim_ids_are_alike(self, x: Text, y: Text) -> Bool {
  x == y or (@is_hidden_claim(@a, x) and @is_hidden_claim(@b, y))
}

spec fn Worlds.periods_are_alike(self, x: Period, y: Period) -> Bool {
  x == y or (x.span == y.span and @is_hidden_period(x) and @is_hidden_period(y))
}

spec fn Worlds.is_hidden_period(self, period: Period) -> Bool {
  period.holder_id is some(holder_id) and @is_hidden(holder_id)
}

spec fn Worlds.issues_are_alike(self, x: Issue, y: Issue) -> Bool {
  match (x, y) {
    (:conflict(xs), :conflict(ys)) => @periods_are_alike(xs, ys)
    (:contest(xs), :contest(ys)) => @claim_ids_are_alike(xs, ys)
    else => false
  }
}

spec fn Worlds.provenances_are_alike(self, x: Provenance, y: Provenance) -> Bool {
  opaque
  same_periods = x.timeline.periods.size == y.timeline.periods.size
    and every i in 0..x.timeline.periods.size {
      @periods_are_alike(x.timeline.periods[i], y.timeline.periods[i])
    }

  same_disputes = x.open_disputes.size == y.open_disputes.size
    and every i in 0..x.open_disputes.size {
      x.open_disputes[i].id == y.open_disputes[i].id
        and @issues_are_alike(x.open_disputes[i].issue, y.open_disputes[i].issue)
    }

  same_offer = match (x.offer, y.offer) {
    (some(xs), some(ys)) => @collectors_are_alike(xs.seller_id, ys.seller_id)
      and @collectors_are_alike(xs.buyer_id, ys.buyer_id)
    (xs, ys) => xs is none and ys is none
  }

  same_strikes = x.struck.size == y.struck.size
    and every i in 0..x.struck.size { x.struck[i].span == y.struck[i].span }

  same_periods and same_disputes and same_offer and same_strikes
}

spec fn Worlds.disputes_are_alike(self, x: Dispute, y: Dispute) -> Bool {
  x.coin_id == y.coin_id
    and @claim_ids_are_alike(x.claim_id, y.claim_id)
    and (x.grounds is :conflict) == (y.grounds is :conflict)
    and (x.opener_id == @viewer) == (y.opener_id == @viewer)
    and x.opened_at == y.opened_at
    and x.ruling?.decision == y.ruling?.decision
    and x.ruling?.ruled_at == y.ruling?.ruled_at
}

// A refusal is compared too.
type Outcome<T> = replied(T) | refused(error.Error)

inline fn outcome<T: Owned>(reply: fn() -> T fails error.Error) -> Outcome<T> {
  :replied(reply() catch refusal { return :refused(refusal) })
}

// ## Reads

// GET /coins/:id
pub fn coin_is_the_same(worlds: Worlds, id: Text) -> ProofOnly<Bool> fails nothing {
  proved require worlds.are_alike()
  claim result

  proof history_is_alike(worlds, id)
  in_a = outcome(() => coins.public_view(worlds.a, id))
  in_b = outcome(() => coins.public_view(worlds.b, id))
  proof_only(identical(in_a, in_b))
}

// GET /coins, unless it asks for the coins of a public collector or a cited owner
pub fn search_is_the_same(worlds: Worlds, accounts: Members, query: Search) -> ProofOnly<Bool>
    fails nothing {
  proved require worlds.are_alike()
  claim result

  if query.owner is not none { return proof_only(true) }
  if query.holder is some(name)
      and access.public_collector_named(worlds.a, accounts, name) is not none {
    return proof_only(true)
  }

  in_a = search.find(worlds.a, accounts, query)
  in_b = search.find(worlds.b, accounts, query)
  proof_only(identical(in_a, in_b))
}

// Whether a coin matches the `owner` of GET /coins
pub fn owner_matches_alike(worlds: Worlds, id: Text, owner_words: List<Word>) -> Bool
    fails nothing {
  proved require worlds.are_alike()
  claim result

  Worlds { a, b, .. } = worlds
  prove if a.provenances.row(id) is some(x) and b.provenances.row(id) is some(y) {
    worlds.provenances_are_alike(x, y)
  }

  search.has_cited_owner(a, id, owner_words) == search.has_cited_owner(b, id, owner_words)
}

// An item of GET /coins/:id/disputes
pub fn dispute_is_the_same(worlds: Worlds, id: Text) -> Bool fails nothing {
  proved require worlds.are_alike()
  claim result

  Worlds { a, b, .. } = worlds
  a.disputes.get(id).map(dispute => disputes.public_view(a, id, dispute))
    == b.disputes.get(id).map(dispute => disputes.public_view(b, id, dispute))
}

// An item of GET /me/offers
pub fn own_offer_is_the_same(worlds: Worlds, id: Text) -> Bool fails nothing {
  proved require worlds.are_alike()
  claim result

  Worlds { a, b, viewer } = worlds
  a.provenances.get(id).map(provenance => transfers.own_view(a, viewer, id, provenance))
    == b.provenances.get(id).map(provenance => transfers.own_view(b, viewer, id, provenance))
}

// An item of GET /me/claims
pub fn own_claim_is_the_same(worlds: Worlds, caller: SignedIn<Text>, id: Text) -> Bool
    fails nothing {
  proved require worlds.are_alike() and caller.id == worlds.viewer
  claim result

  Worlds { a, b, viewer } = worlds
  in_a = a.claims.get(id) else return true
  if in_a.claimant_id != viewer { return true }
  in_b = b.claims.get(id) else return false
  proof own_claim_stands_alike(worlds, in_a.coin_id, id)
  claims.own_view(a, caller, id, in_a) == claims.own_view(b, caller, id, in_b)
}

// An item of GET /me/citations
pub fn own_citation_is_the_same(worlds: Worlds, caller: SignedIn<Text>, id: Text) -> Bool
    fails nothing {
  proved require worlds.are_alike() and caller.id == worlds.viewer
  claim result

  Worlds { a, b, viewer } = worlds
  in_a = a.claims.get(id) else return true
  if in_a.claimant_id != viewer { return true }
  in_b = b.claims.get(id) else return false
  proof own_claim_stands_alike(worlds, in_a.coin_id, id)
  citations.own_view(a, caller, id, in_a) == citations.own_view(b, caller, id, in_b)
}

// ## Writes

// The viewer's change in each of the two worlds. Both have the same time, accounts and new ids.
pub data Changes { worlds: Worlds, tx_a: Tx, tx_b: Tx }

spec fn Changes.are_alike(self) -> Bool {
  @worlds.are_alike() and identical(@tx_a, @tx_b) and @tx_a.user_id == @worlds.viewer
}

inline fn Changes.answer_alike(
  edit self,
  write: fn(edit State, edit Tx) -> Response fails error.Error,
) -> ProofOnly<Bool> {
  in_a = outcome(() => write(edit @worlds.a, edit @tx_a))
  in_b = outcome(() => write(edit @worlds.b, edit @tx_b))
  proof_only(identical(in_a, in_b))
}

// POST /coins/:id/claims
pub fn claim_is_answered_alike(
  edit changes: Changes,
  id: Text,
  new: claims.NewClaim,
) -> ProofOnly<Bool> fails nothing {
  proved require changes.are_alike()
  claim result

  proof conflicts_are_alike(changes.worlds, id)
  proof losses_are_alike(changes.worlds, id)
  changes.answer_alike((state, tx) => claims.save_claim(edit state, edit tx, id, new))
}

// POST /coins/:id/citations
pub fn citation_is_answered_alike(
  edit changes: Changes,
  id: Text,
  new: citations.NewCitation,
) -> ProofOnly<Bool> fails nothing {
  proved require changes.are_alike()
  claim result

  changes.answer_alike((state, tx) => citations.save_citation(edit state, edit tx, id, new))
}

// POST /coins/:id/disputes
pub fn contest_is_answered_alike(
  edit changes: Changes,
  id: Text,
  new: disputes.NewContest,
) -> ProofOnly<Bool> fails nothing {
  proved require changes.are_alike()
  claim result

  proof {
    losses_are_alike(changes.worlds, id)
    if new.day is some(day) { targets_are_alike(changes.worlds, id, :covering(day)) }
    if new.claim_id is some(named)
        and access.may_name_claim(changes.worlds.a, changes.worlds.viewer, named) {
      targets_are_alike(changes.worlds, id, :with_id(named))
    }
  }

  changes.answer_alike((state, tx) => disputes.save_contest(edit state, edit tx, id, new))
}

// POST /coins/:id/offer
pub fn offer_is_answered_alike(
  edit changes: Changes,
  id: Text,
  new: transfers.NewOffer,
) -> ProofOnly<Bool> fails nothing {
  proved require changes.are_alike()
  claim result

  proof sale_stands_alike(changes.worlds, id)
  changes.answer_alike((state, tx) => transfers.save_offer(edit state, edit tx, id, new))
}

// DELETE /coins/:id/offer
pub fn cancel_is_answered_alike(edit changes: Changes, id: Text) -> ProofOnly<Bool> fails nothing {
  proved require changes.are_alike()
  claim result

  proof sale_stands_alike(changes.worlds, id)
  changes.answer_alike((state, tx) => transfers.remove_offer(edit state, edit tx, id))
}

// POST /coins/:id/offer/accept
pub fn accept_is_answered_alike(edit changes: Changes, id: Text) -> ProofOnly<Bool> fails nothing {
  proved require changes.are_alike()
  claim result

  proof sale_stands_alike(changes.worlds, id)
  changes.answer_alike((state, tx) => transfers.save_sale(edit state, edit tx, id))
}

// These tests break each rule in `State.rules` on purpose. The routes never do, so nothing else
// would notice if a rule were weakened or removed.
import ./provenance { Offer, Refusal }
import ./samples { farouk, period, years }

// Returns the first rule that refuses this edit by `user_id`. Rita is a registrar.
fn broken_rule(before: State, user_id: Str, make_edit: fn(edit State) fails Refusal) -> Text? {
  role = if user_id == "rita" { access.registrar_role } else { 0 }
  var after = copy before, tx = saved_state.fake_tx(user_id, Moment.epoch(), role)
  make_edit(edit after)
  saved_state.run_rules(before, after, edit tx)
  (tx.broken_rule?.text()).map(line => copy Str(line))
}

fn is_allowed(before: State, user_id: Str, make_edit: fn(edit State) fails Refusal) -> Bool {
  broken_rule(before, user_id, make_edit) is none
}

// A test names the rule, or another that refuses the same edit could hide its loss.
fn breaks(rule: Str, before: State, user_id: Str, make_edit: fn(edit State) fails Refusal) -> Bool {
  broken_rule(before, user_id, make_edit) == rule
}

fn claim_by(holder_id: Str, from: Int = 1990) -> Claim {
  Claim {
    coin_id: "coin",
    claimant_id: holder_id,
    span: years(from, none),
    kind: :filed(Private<Statement>(holder_id, "an invoice")),
  }
}

// Ann has held the coin since 1990.
fn with_coin() -> State {
  var state = State {}
  state.provenances.put("coin", Provenance(period("ann", 1990, none)))
  state.claims.put("ann's claim", claim_by("ann"))
  state.coins.put("coin", Coin { description: "1804 dollar" })
  state
}

test "a coin is never edited or removed" {
  rule = "a coin is never edited or removed"
  penny = Coin { description: "penny" }
  expect is_allowed(with_coin(), "ann", state => state.coins.put("other", penny))
  expect breaks(rule, with_coin(), "ann", state => state.coins.put("coin", penny))
  expect breaks(rule, with_coin(), "ann", state => state.coins.remove("coin"))
}

test "a provenance is never removed" {
  rule = "a provenance is never removed"
  expect breaks(rule, with_coin(), "ann", state => state.provenances.remove("coin"))
}

test "a claim is made by its claimant, and never edited" {
  rule = "a claim is made by its claimant, and never edited"
  expect is_allowed(with_coin(), "bo", state => state.claims.put("new", claim_by("bo")))
  expect breaks(rule, with_coin(), "bo", state => state.claims.put("new", claim_by("ann")))
  earlier = claim_by("ann", 1980)
  expect breaks(rule, with_coin(), "ann", state => state.claims.put("ann's claim", earlier))
}

test "only a collector can make their name public" {
  rule = "only a collector can make their name public"
  expect is_allowed(with_coin(), "ann", state => state.public_names.put("ann", "Ann"))
  expect breaks(rule, with_coin(), "bo", state => state.public_names.put("ann", "Ann"))
}

const bos_dispute = Dispute {
  coin_id: "coin",
  claim_id: "bo's claim",
  grounds: :conflict,
  opener_id: "bo",
  opened_at: Moment.epoch(),
}

// Bo claims to have held the coin since 1980.
fn open_dispute(edit state: State) {
  _ = state.provenances.update("coin", provenance => {
    provenance.open_dispute("dispute", :conflict(period("bo", 1980, none)))
  })

  state.disputes.put("dispute", bos_dispute)
}

fn with_dispute() -> State {
  var state = with_coin()
  open_dispute(edit state)
  state
}

fn unfreeze(edit state: State) {
  _ = state.provenances.update("coin", provenance => provenance.rule("dispute", :dismissed))
}

fn ruled_dispute(decision: Decision) -> Dispute {
  ruling = Ruling {
    decision,
    reason: Private<Statement>("rita", "no proof"),
    ruled_at: Moment.epoch(),
  }

  Dispute { ..bos_dispute, ruling }
}

fn record_ruling(edit state: State, decision: Decision) {
  state.disputes.put("dispute", ruled_dispute(decision))
}

fn dismiss(edit state: State) {
  unfreeze(edit state)
  record_ruling(edit state, :dismissed)
}

fn uphold(edit state: State, recorded: Decision) {
  _ = state.provenances.update("coin", provenance => provenance.rule("dispute", :upheld))
  record_ruling(edit state, recorded)
}

test "a dispute freezes its coin until it's ruled on" {
  rule = "a dispute freezes its coin until it's ruled on"
  expect breaks(rule, with_dispute(), "rita", state => record_ruling(edit state, :dismissed))
  expect is_allowed(with_coin(), "bo", open_dispute)
  expect breaks(rule, with_coin(), "bo", state => state.disputes.put("dispute", bos_dispute))
}

test "only a registrar ends a dispute" {
  rule = "only a registrar ends a dispute"
  expect is_allowed(with_dispute(), "rita", dismiss)
  expect breaks(rule, with_dispute(), "ann", dismiss)
  expect breaks(rule, with_dispute(), "ann", unfreeze)
}

test "a dispute ends only by a recorded ruling" {
  rule = "a dispute ends only by a recorded ruling"
  expect breaks(rule, with_dispute(), "rita", unfreeze)
}

test "a registrar changes periods only by upholding or approving" {
  rule = "a registrar changes periods only by upholding or approving"
  expect is_allowed(with_dispute(), "rita", state => uphold(edit state, recorded: :upheld))
  expect breaks(rule, with_dispute(), "rita", state => uphold(edit state, recorded: :dismissed))
}

test "a ruling is final" {
  rule = "a ruling is final"
  var ruled = with_dispute()
  dismiss(edit ruled)
  expect breaks(rule, ruled, "rita", state => record_ruling(edit state, :upheld))
}

test "only its holder disputes a coin after three dismissals" {
  rule = "only its holder disputes a coin after three dismissals"
  var state = with_coin()
  for count in 0..3 {
    expect is_allowed(state, "bo", open_dispute)
    state.disputes.put("lost {count}", ruled_dispute(:dismissed))
  }

  expect breaks(rule, state, "bo", open_dispute)
  give_to_bo(edit state)
  expect is_allowed(state, "bo", open_dispute)
}

// Puts the coin in Bo's hands, and keeps its dispute open if it has one.
fn give_to_bo(edit state: State) {
  var provenance = Provenance(period("bo", 1990, none))
  if state.disputes.has("dispute") {
    provenance.open_dispute("dispute", :conflict(period("bo", 1980, none)))
  }

  state.provenances.put("coin", provenance)
}

fn offer_to_bo(edit state: State) {
  _ = state.provenances.update("coin", provenance => provenance.make_offer(Offer {
    seller_id: "ann",
    buyer_id: "bo",
  }))
}

test "only its holder offers a coin" {
  rule = "only its holder offers a coin"
  expect is_allowed(with_coin(), "ann", offer_to_bo)
  expect breaks(rule, with_coin(), "bo", offer_to_bo)
}

test "a coin moves only by an accepted offer or a ruling" {
  rule = "a coin moves only by an accepted offer or a ruling"
  expect breaks(rule, with_coin(), each("ann", "bo", "rita"), give_to_bo)
  expect breaks(rule, with_dispute(), "rita", give_to_bo)
}

test "no collector moves a disputed coin" {
  rule = "no collector moves a disputed coin"
  var offered = with_coin()
  offer_to_bo(edit offered)
  expect is_allowed(offered, "bo", give_to_bo)
  open_dispute(edit offered)
  expect breaks(rule, offered, "bo", give_to_bo)
}

// Bo cites King Farouk.
fn cite(edit state: State, review: Review?) {
  state.claims.put("citation", Claim {
    coin_id: "coin",
    claimant_id: "bo",
    span: years(1944, 1954),
    kind: :citation(Private("bo", farouk)),
  })

  if review is some(first) { state.reviews.put("citation", first) }
}

test "a new citation waits for a review" {
  rule = "a new citation waits for a review"
  expect is_allowed(with_coin(), "bo", state => cite(edit state, :waiting))
  expect breaks(rule, with_coin(), "bo", state => cite(edit state, none))
  expect breaks(rule, with_coin(), "bo", state => cite(edit state, :approved("coin", farouk)))
}

fn with_citation(review: Review) -> State {
  var state = with_coin()
  cite(edit state, review)
  state
}

test "only a registrar reviews a citation, once" {
  rule = "only a registrar reviews a citation, once"
  review: Review = each(:approved("coin", farouk), :rejected)
  (waiting, reviewed) = (with_citation(:waiting), with_citation(review))
  expect is_allowed(waiting, "rita", state => state.reviews.put("citation", review))
  expect breaks(rule, waiting, "bo", state => state.reviews.put("citation", review))
  expect breaks(rule, waiting, "rita", state => state.reviews.remove("citation"))
  expect breaks(rule, reviewed, "rita", state => state.reviews.put("citation", :waiting))
  expect breaks(rule, with_coin(), "ann", state => state.reviews.put("ann's claim", :waiting))
}

fn accept_citation(edit state: State, review: Review) {
  cited = Period { claim_id: "citation", holder_id: none, span: years(1944, 1954) }
  _ = state.provenances.update("coin", provenance => { provenance.accept_claim(cited) })
  state.reviews.put("citation", review)
}

test "a registrar adds a cited period only by approving it" {
  rule = "a registrar changes periods only by upholding or approving"
  waiting = with_citation(:waiting)
  expect is_allowed(
    waiting,
    "rita",
    state => accept_citation(edit state, :approved("coin", farouk)),
  )
  review: Review = each(:waiting, :rejected)
  expect breaks(rule, waiting, "rita", state => accept_citation(edit state, review))
}

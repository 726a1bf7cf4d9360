// These tests break each rule in `State.rules` on purpose. The routes never do, so nothing else
// would notice if a rule were weakened or removed.
import ./samples { period, years }

// Returns whether the rules let `user_id` make this edit.
fn is_allowed(before: State, user_id: Str, make_edit: fn(edit State)) -> Bool {
  var after = copy before, tx = saved_state.fake_tx(user_id, Moment.epoch())
  make_edit(edit after)
  saved_state.run_rules(before, after, edit tx)
  tx.broken_rule is none
}

fn claim_by(holder_id: Str, from: Int = 1990) -> Claim {
  Claim {
    coin_id: "coin",
    holder_id,
    span: years(from, none),
    evidence: Private<Statement>(holder_id, "an invoice"),
  }
}

// Ann has held the coin since 1990.
fn with_coin() -> State {
  var state = State {}
  state.provenances.put("coin", Provenance(period("ann", 1990, none)))
  state.claims.put("ann's claim", claim_by("ann"))
  state.coins.put("coin", Coin { description: "1804 dollar" })
  state
}

test "a coin is never edited or removed" {
  penny = Coin { description: "penny" }
  expect is_allowed(with_coin(), "ann", state => state.coins.put("other", penny))
  expect not is_allowed(with_coin(), "ann", state => state.coins.put("coin", penny))
  expect not is_allowed(with_coin(), "ann", state => state.coins.remove("coin"))
}

test "a provenance is never removed" {
  expect not is_allowed(with_coin(), "ann", state => state.provenances.remove("coin"))
}

test "a claim is made by its holder, and never edited" {
  expect is_allowed(with_coin(), "bo", state => state.claims.put("new", claim_by("bo")))
  expect not is_allowed(with_coin(), "bo", state => state.claims.put("new", claim_by("ann")))
  earlier = claim_by("ann", 1980)
  expect not is_allowed(with_coin(), "ann", state => state.claims.put("ann's claim", earlier))
}

test "only a collector can make their name public" {
  expect is_allowed(with_coin(), "ann", state => state.public_names.put("ann", "Ann"))
  expect not is_allowed(with_coin(), "bo", state => state.public_names.put("ann", "Ann"))
}

const bos_dispute = Dispute {
  coin_id: "coin",
  claim_id: "bo's claim",
  grounds: :conflict,
  opener_id: "bo",
  opened_at: Moment.epoch(),
}

// Bo claims to have held the coin since 1980.
fn open_dispute(edit state: State) {
  _ = state.provenances.update("coin", provenance => {
    _ = provenance.file_claim(period("bo", 1980, none), "dispute")
  })

  state.disputes.put("dispute", bos_dispute)
}

test "a dispute freezes its coin" {
  expect is_allowed(with_coin(), "bo", open_dispute)
  expect not is_allowed(with_coin(), "bo", state => state.disputes.put("dispute", bos_dispute))
}

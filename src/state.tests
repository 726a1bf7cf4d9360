// These tests break each rule in `State.rules` on purpose. The routes never do, so nothing else
// would notice if a rule were weakened or removed.

// Returns whether the rules let `user_id` make this edit.
fn is_allowed(before: State, user_id: Str, make_edit: fn(edit State)) -> Bool {
  var after = copy before, tx = saved_state.fake_tx(user_id, Moment.epoch())
  make_edit(edit after)
  saved_state.run_rules(before, after, edit tx)
  tx.broken_rule is none
}

fn with_coin() -> State {
  var state = State {}
  state.coins.put("coin", Coin { description: "1804 dollar" })
  state
}

test "a coin is never edited or removed" {
  penny = Coin { description: "penny" }
  expect is_allowed(with_coin(), "ann", state => state.coins.put("other", penny))
  expect not is_allowed(with_coin(), "ann", state => state.coins.put("coin", penny))
  expect not is_allowed(with_coin(), "ann", state => state.coins.remove("coin"))
}

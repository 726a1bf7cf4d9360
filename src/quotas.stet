// Limits on what can be stored. A request that would pass one gets 409, and saves nothing. None of
// them ever blocks a ruling. An approval meets the limits that its sender's claim would.
import server/saved_state { Tx }
import ./access
import ./provenance { Provenance }
import ./state { State }

// Tests pass a small `max_periods`, so that a few steps reach it.
pub fn enforce(before: State, after: State, edit tx: Tx, max_periods: Int = 1_000) {
  reviews_nothing = after.reviews.all_old_rows(before.reviews, _ => false)
  if access.is_registrar(tx.role) and reviews_nothing { return }

  limit_collector(before, after, edit tx)
  limit_coins(before, after, edit tx, max_periods)
}

// The limits for one coin keep a single collector from using up all of that coin's room.
fn limit_collector(before: State, after: State, edit tx: Tx) {
  State { claims, disputes, .. } = after
  few_claims = claims.all_changes(before.claims, (_, _, row) => {
    added = row else return true
    own = claims.count_by(it => it.holder, added.claimant_id)
    cited = claims.count_by(it => it.sender, added.claimant_id)
    own + cited <= 10_000
      and claims.count_by(it => it.claimant_and_coin, (added.claimant_id, added.coin_id)) <= 100
  })

  tx.guard_rule(
    "a collector has few claims",
    few_claims,
    message: "You can have 10,000 claims, and 100 to one coin.",
  )

  few_disputes = disputes.all_changes(before.disputes, (_, _, row) => {
    added = row else return true
    disputes.count_by(it => it.opener, added.opener_id) <= 10_000
      and disputes.count_by(it => it.awaited_by, (added.opener_id, added.coin_id)) <= 10
  })

  tx.guard_rule(
    "a collector has few disputes",
    few_disputes,
    message: "You can open 10,000 disputes, and 10 at a time about one coin.",
  )
}

// Each change rewrites a coin's whole provenance, so that has to stay small.
fn limit_coins(before: State, after: State, edit tx: Tx, max_periods: Int) {
  has_room = after.provenances.all_changes(before.provenances, (_, old_row, row) => {
    (some(earlier), some(later)) = (old_row, row) else return true
    has_room_for_periods(after, earlier, later, max_periods) and later.open_disputes.size <= 100
  })

  tx.guard_rule(
    "a provenance is small",
    has_room,
    message: "This coin's record has no room for that.",
  )
}

// Periods that were bought and periods that were claimed are counted apart. So strangers' claims
// can't block a sale, and how many of them fit doesn't show how often private holders have sold.
fn has_room_for_periods(
  state: State,
  earlier: Provenance,
  later: Provenance,
  max_periods: Int,
) -> Bool {
  periods = later.timeline.periods[..]
  if periods.size <= max(max_periods, earlier.timeline.periods.size) { return true }

  is_sale = later.holder_id() != earlier.holder_id()
  periods.count(period => was_bought(state, period.claim_id) == is_sale) <= max_periods
}

fn was_bought(state: State, claim_id: Str) -> Bool {
  state.claims.read(claim_id, row => row.is_purchase()) else panic("a claim is never removed")
}

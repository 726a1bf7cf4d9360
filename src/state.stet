// The stored data, and the rules that every change to it has to follow.
part tables/names, tables/coins, tables/claims, tables/reviews, tables/disputes, tables/provenances

import time
import server/private_rows { Private }
import server/saved_state { Tx }
import server/store
import ./access
import ./names { NameKey }
import ./proved_rules
import ./provenance { Decision, Provenance }
import ./quotas
import ./span { Span }
import ./timeline { Period }
import ./words

// Free text may name a private holder, so it's always stored as `Private`, under its author's id.
pub type Statement = Text
  where not it.is_blank() and it.char_count() <= 2_000, "must have 1 to 2,000 characters"

pub type State {
  pub public_names: PublicNames = store.Table(),
  pub coins: Coins = store.Table(),
  pub provenances: Provenances = store.Table(),
  pub claims: Claims = store.Table(),
  pub disputes: Disputes = store.Table(),
  pub reviews: Reviews = store.Table(),
  pub taken_names: TakenNames = store.Table(),
}

pub State is store.Tables

pub const database = saved_state.Database<State>.new()

pub State is saved_state.Stored {
  keeps_members = true

  fn rules(before: State, after: State, edit tx: Tx) {
    // A new table won't compile until it's listed here.
    State { public_names, coins, provenances, claims, disputes, reviews, taken_names: _ } = after

    only_own_name = public_names.all_changes(before.public_names, (id, _, _) => id == tx.user_id)
    kept_names = tx.keeps_rule("only a collector can make their name public", only_own_name)
    proved require kept_names

    coins_are_fixed = coins.all_old_rows(before.coins, _ => false)
    kept_coins = tx.keeps_rule("a coin is never edited or removed", coins_are_fixed)
    proved require kept_coins

    provenances_stay = provenances.all_changes(before.provenances, (_, _, row) => row is not none)
    kept_provenances = tx.keeps_rule("a provenance is never removed", provenances_stay)
    proved require kept_provenances

    claims_are_own = claims.all_old_rows(before.claims, _ => false)
      and claims.all_new_values(before.claims, row => row.claimant_id, id => id == tx.user_id)
    kept_claims = tx.keeps_rule("a claim is made by its claimant, and never edited", claims_are_own)
    proved require kept_claims

    citations_wait = claims.all_changes(before.claims, (id, _, row) => {
      row?.citation is none or reviews.get(id) is some(:waiting)
    })

    kept_waiting = tx.keeps_rule("a new citation waits for a review", citations_wait)
    proved require kept_waiting

    disputes_are_listed = disputes.all_changes(before.disputes, (id, _, row) => {
      row is some(dispute)
        and provenances.get(dispute.coin_id) is some(provenance)
        and provenance.has_open(id) == (dispute.ruling is none)
    })

    kept_listed =
      tx.keeps_rule("a dispute freezes its coin until it's ruled on", disputes_are_listed)
    proved require kept_listed

    is_registrar = access.is_registrar(tx.role)
    reviews_are_in_order = reviews.all_changes(
      before.reviews,
      (id, old_row, row) => match (old_row, row) {
        (none, some(:waiting)) => claims.get(id)?.citation is not none
        (some(:waiting), some(_)) => is_registrar
        else => false
      },
    )

    kept_reviews = tx.keeps_rule("only a registrar reviews a citation, once", reviews_are_in_order)
    proved require kept_reviews

    nothing_is_ruled = disputes.all_changes(before.disputes, (_, old_row, row) => {
      old_row is none and row?.ruling is none
    })

    disputes_stay_open = all_provenance_edits(before, after, (earlier, later) => {
      earlier.open_disputes.all(dispute => later.open_disputes.has(dispute))
    })

    kept_rulings = tx.keeps_rule(
      "only a registrar ends a dispute",
      is_registrar or (nothing_is_ruled and disputes_stay_open),
    )
    proved require kept_rulings

    // The rule above leaves only a registrar to check.
    rulings_are_recorded = not is_registrar
      or all_provenance_edits(before, after, (earlier, later) => {
        earlier.open_disputes.all(
          dispute => later.open_disputes.has(dispute) or decision_on(after, dispute.id) is not none
        )
      })

    kept_recorded = tx.keeps_rule("a dispute ends only by a recorded ruling", rulings_are_recorded)
    proved require kept_recorded

    rulings_are_final = disputes.all_old_rows(before.disputes, dispute => dispute.ruling is none)
    kept_final = tx.keeps_rule("a ruling is final", rulings_are_final)
    proved require kept_final

    losers_open_nothing = disputes.all_changes(before.disputes, (_, old_row, row) => {
      (none, some(opened)) = (old_row, row) else return true
      access.may_open_dispute(before, opened.opener_id, opened.coin_id)
    })

    kept_losers =
      tx.keeps_rule("only its holder disputes a coin after three dismissals", losers_open_nothing)
    proved require kept_losers

    frozen_coins_stay = all_provenance_edits(before, after, (earlier, later) => {
      earlier.open_disputes.is_empty() or later.holder_id() == earlier.holder_id()
    })

    kept_frozen =
      tx.keeps_rule("no collector moves a disputed coin", is_registrar or frozen_coins_stay)
    proved require kept_frozen

    offers_are_own = provenances.all_new_values(
      before.provenances,
      row => row.offer,
      offer => { offer is none or offer?.seller_id == tx.user_id },
    )
    kept_offers = tx.keeps_rule("only its holder offers a coin", offers_are_own)
    proved require kept_offers

    moves_are_agreed = all_provenance_edits(before, after, (earlier, later) => {
      is_sale = earlier.offer?.buyer_id == tx.user_id and later.holder_id() == tx.user_id
      is_ruling =
        is_registrar and earlier.open_disputes.any(dispute => not later.has_open(dispute.id))
      later.holder_id() == earlier.holder_id() or is_sale or is_ruling
    })

    kept_moves =
      tx.keeps_rule("a coin moves only by an accepted offer or a ruling", moves_are_agreed)
    proved require kept_moves

    edits_are_upheld = not is_registrar or all_provenance_edits(before, after, (earlier, later) => {
      later.timeline == earlier.timeline
        or earlier.open_disputes.any(dispute => decision_on(after, dispute.id) == :upheld)
        or later.timeline.periods.any(
          period => proved_rules.is_newly_approved(before, after, period.claim_id)
        )
    })

    kept_upheld =
      tx.keeps_rule("a registrar changes periods only by upholding or approving", edits_are_upheld)
    proved require kept_upheld

    if not tx.skips_proof {
      proved require proved_rules.offers_stand(before, after, tx.user_id, is_registrar)
      proved require proved_rules.disputes_are_recorded(before, after, tx.user_id)
      proved require is_registrar
        or proved_rules.collector_spares_others(before, after, tx.user_id, time.date(tx.now))
      proved require not is_registrar or proved_rules.approvals_only_add(before, after)
      proved require proved_rules.rulings_take_effect(before, after)
      proved require proved_rules.new_claims_are_past(before, after, time.date(tx.now))
      proved require proved_rules.claims_say_how_they_were_made(before, after)
      proved require is_registrar or proved_rules.sales_are_recorded(before, after)
      proved require if proved_rules.all_were_claimed(before) {
        proved_rules.all_were_claimed(after)
      }

      proved require if proved_rules.all_were_claimed(before) {
        proved_rules.citations_move_no_coin(before, after, is_registrar)
      }
    }

    quotas.enforce(before, after, edit tx)
  }
}

inline fn decision_on(state: State, dispute_id: Str) -> Decision? {
  state.disputes.get(dispute_id)?.ruling?.decision
}

// Tests each provenance that was edited, as it was before and as it is after.
inline fn all_provenance_edits(
  before: State,
  after: State,
  rule: fn(Provenance, Provenance) -> Bool,
) -> Bool {
  after.provenances.all_changes(before.provenances, (_, old_row, row) => {
    if old_row is some(earlier) and row is some(later) { rule(earlier, later) } else { true }
  })
}

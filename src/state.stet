// The stored data, and the rules that every change to it has to follow. Each file in tables/ has a
// table's row, its indexes and the rules that guard it.
part tables/names, tables/coins, tables/claims, tables/reviews, tables/disputes, tables/provenances

import time
import server/private_rows { Private }
import server/saved_state { Tx }
import server/store
import ./access
import ./proved_rules
import ./provenance { Decision, Provenance }
import ./quotas
import ./span { Span }
import ./timeline { Period }
import ./words

// Free text may name a private holder, so it's always stored as `Private`, under its author's id.
pub type Statement = Text
  where not it.is_blank() and it.char_count() <= 2_000, "must have 1 to 2,000 characters"

pub type State {
  pub public_names: PublicNames = store.Table(),
  pub coins: Coins = store.Table(),
  pub provenances: Provenances = store.Table(),
  pub claims: Claims = store.Table(),
  pub disputes: Disputes = store.Table(),
  pub reviews: Reviews = store.Table(),
  pub taken_names: TakenNames = store.Table(),
}

pub State is store.Tables

pub const database = saved_state.Database<State>.new()

pub State is saved_state.Stored {
  keeps_members = true

  fn rules(before: State, after: State, edit tx: Tx) {
    // A new table won't compile until it's listed here, so that it isn't left with no rules.
    State {
      public_names: _,
      coins: _,
      claims: _,
      reviews: _,
      disputes: _,
      provenances: _,
      taken_names: _,
    } = after

    only_own_name_is_published(before, after, edit tx)
    coins_are_fixed(before, after, edit tx)
    claims_are_own_and_fixed(before, after, edit tx)

    new_citations_wait(before, after, edit tx)
    registrars_review_once(before, after, edit tx)

    open_disputes_freeze(before, after, edit tx)
    only_registrars_end_disputes(before, after, edit tx)
    endings_are_recorded(before, after, edit tx)
    rulings_are_final(before, after, edit tx)
    three_dismissals_bar(before, after, edit tx)

    provenances_stay(before, after, edit tx)
    frozen_coins_stay(before, after, edit tx)
    only_holders_offer(before, after, edit tx)
    moves_are_agreed(before, after, edit tx)
    registrars_only_uphold_or_approve(before, after, edit tx)

    // These are proved, and never run.
    is_registrar = access.is_registrar(tx.role)
    if not tx.skips_proof {
      proved require proved_rules.offers_stand(before, after, tx.user_id, is_registrar)
      proved require proved_rules.disputes_are_recorded(before, after, tx.user_id)
      proved require is_registrar
        or proved_rules.collector_spares_others(before, after, tx.user_id, time.date(tx.now))
      proved require not is_registrar or proved_rules.approvals_only_add(before, after)
      proved require proved_rules.rulings_take_effect(before, after)
      proved require proved_rules.new_claims_are_past(before, after, time.date(tx.now))
      proved require proved_rules.claims_say_how_they_were_made(before, after)
      proved require is_registrar or proved_rules.sales_are_recorded(before, after)
      proved require if proved_rules.all_were_claimed(before) {
        proved_rules.all_were_claimed(after)
      }

      proved require if proved_rules.all_were_claimed(before) {
        proved_rules.citations_move_no_coin(before, after, is_registrar)
      }
    }

    quotas.enforce(before, after, edit tx)
  }
}

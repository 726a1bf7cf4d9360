// The table of provenances, by their coins' ids. Its row is in provenance.stet, and the rules for a
// provenance's open disputes are in tables/disputes.stet.
part of state

pub data ProvenanceIndexes { holder: store.Index<Text>, offer_party: store.Index<Text> }

pub ProvenanceIndexes is store.Indexes<Text, Provenance> {
  fn add_keys(edit self, _coin_id: Text, provenance: Provenance) {
    for period in provenance.timeline.periods {
      if period.holder_id is some(holder_id) { @holder.add(holder_id) }
    }

    if provenance.offer is some(offer) {
      @offer_party.add(offer.seller_id)
      @offer_party.add(offer.buyer_id)
    }
  }
}

pub type Provenances = store.Table<Text, Provenance, store.InMemory, ProvenanceIndexes>

// ## Rules

fn provenances_stay(before: State, after: State, edit tx: Tx) {
  holds = after.provenances.all_changes(before.provenances, (_, _, row) => row is not none)
  is_kept = tx.keeps_rule("a provenance is never removed", holds)
  proved require is_kept
}

fn frozen_coins_stay(before: State, after: State, edit tx: Tx) {
  holds = access.is_registrar(tx.role) or all_provenance_edits(before, after, (earlier, later) => {
    earlier.open_disputes.is_empty() or later.holder_id() == earlier.holder_id()
  })

  is_kept = tx.keeps_rule("no collector moves a disputed coin", holds)
  proved require is_kept
}

fn only_holders_offer(before: State, after: State, edit tx: Tx) {
  holds = after.provenances.all_new_values(
    before.provenances,
    row => row.offer,
    offer => { offer is none or offer?.seller_id == tx.user_id },
  )
  is_kept = tx.keeps_rule("only its holder offers a coin", holds)
  proved require is_kept
}

fn moves_are_agreed(before: State, after: State, edit tx: Tx) {
  holds = all_provenance_edits(before, after, (earlier, later) => {
    is_sale = earlier.offer?.buyer_id == tx.user_id and later.holder_id() == tx.user_id
    is_ruling = access.is_registrar(tx.role)
      and earlier.open_disputes.any(dispute => not later.has_open(dispute.id))
    later.holder_id() == earlier.holder_id() or is_sale or is_ruling
  })

  is_kept = tx.keeps_rule("a coin moves only by an accepted offer or a ruling", holds)
  proved require is_kept
}

fn registrars_only_uphold_or_approve(before: State, after: State, edit tx: Tx) {
  holds = not access.is_registrar(tx.role)
    or all_provenance_edits(before, after, (earlier, later) => {
      later.timeline == earlier.timeline
        or earlier.open_disputes.any(dispute => decision_on(after, dispute.id) == :upheld)
        or later.timeline.periods.any(
          period => proved_rules.is_newly_approved(before, after, period.claim_id)
        )
    })

  is_kept = tx.keeps_rule("a registrar changes periods only by upholding or approving", holds)
  proved require is_kept
}

// Tests each provenance that was edited, as it was before and as it is after.
inline fn all_provenance_edits(
  before: State,
  after: State,
  rule: fn(Provenance, Provenance) -> Bool,
) -> Bool {
  after.provenances.all_changes(before.provenances, (_, old_row, row) => {
    if old_row is some(earlier) and row is some(later) { rule(earlier, later) } else { true }
  })
}

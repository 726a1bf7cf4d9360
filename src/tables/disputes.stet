// The table of disputes, by their ids.
part of state

// A conflict is about a claim that was held back, and a contest about one that was accepted.
pub type Grounds = conflict | contest(reason: Private<Statement>)

pub data Ruling { decision: Decision, reason: Private<Statement>, ruled_at: Moment }

// The record of a dispute. While it's open, the coin's Provenance lists it too.
pub data Dispute {
  coin_id: Text,
  claim_id: Text,
  grounds: Grounds,
  opener_id: Text,
  opened_at: Moment,
  ruling: Ruling? = none,
}

pub data DisputeIndexes {
  coin: store.Index<Text>,
  opener: store.Index<Text>,
  status: store.Index<Text>,              // "open", or nothing
  awaited_by: store.Index<(Text, Text)>,  // an open dispute's opener and coin
  lost_by: store.Index<(Text, Text)>,     // a dismissed dispute's opener and coin
}

pub DisputeIndexes is store.Indexes<Text, Dispute> {
  fn add_keys(edit self, _id: Text, dispute: Dispute) {
    @coin.add(dispute.coin_id)
    @opener.add(dispute.opener_id)
    if dispute.ruling is none {
      @status.add("open")
      @awaited_by.add((dispute.opener_id, dispute.coin_id))
    }

    if dispute.ruling?.decision == :dismissed { @lost_by.add((dispute.opener_id, dispute.coin_id)) }
  }
}

pub type Disputes = store.Table<Text, Dispute, store.InMemory, DisputeIndexes>

// ## Rules

fn open_disputes_freeze(before: State, after: State, edit tx: Tx) {
  holds = after.disputes.all_changes(before.disputes, (id, _, row) => {
    row is some(dispute)
      and after.provenances.get(dispute.coin_id) is some(provenance)
      and provenance.has_open(id) == (dispute.ruling is none)
  })

  is_kept = tx.keeps_rule("a dispute freezes its coin until it's ruled on", holds)
  proved require is_kept
}

fn only_registrars_end_disputes(before: State, after: State, edit tx: Tx) {
  nothing_is_ruled = after.disputes.all_changes(before.disputes, (_, old_row, row) => {
    old_row is none and row?.ruling is none
  })

  all_stay_open = all_provenance_edits(before, after, (earlier, later) => {
    earlier.open_disputes.all(dispute => later.open_disputes.has(dispute))
  })

  holds = access.is_registrar(tx.role) or (nothing_is_ruled and all_stay_open)
  is_kept = tx.keeps_rule("only a registrar ends a dispute", holds)
  proved require is_kept
}

// The rule above leaves only a registrar to check.
fn endings_are_recorded(before: State, after: State, edit tx: Tx) {
  holds = not access.is_registrar(tx.role)
    or all_provenance_edits(before, after, (earlier, later) => {
      earlier.open_disputes.all(
        dispute => later.open_disputes.has(dispute) or decision_on(after, dispute.id) is not none
      )
    })

  is_kept = tx.keeps_rule("a dispute ends only by a recorded ruling", holds)
  proved require is_kept
}

fn rulings_are_final(before: State, after: State, edit tx: Tx) {
  holds = after.disputes.all_old_rows(before.disputes, dispute => dispute.ruling is none)
  is_kept = tx.keeps_rule("a ruling is final", holds)
  proved require is_kept
}

fn three_dismissals_bar(before: State, after: State, edit tx: Tx) {
  holds = after.disputes.all_changes(before.disputes, (_, old_row, row) => {
    (none, some(opened)) = (old_row, row) else return true
    access.may_open_dispute(before, opened.opener_id, opened.coin_id)
  })

  is_kept = tx.keeps_rule("only its holder disputes a coin after three dismissals", holds)
  proved require is_kept
}

inline fn decision_on(state: State, dispute_id: Str) -> Decision? {
  state.disputes.get(dispute_id)?.ruling?.decision
}

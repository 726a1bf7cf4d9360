// The table of disputes, by their ids.
part of state

// A conflict is about a claim that was held back, and a contest about one that was accepted.
pub type Grounds = conflict | contest(reason: Private<Statement>)

pub data Ruling { decision: Decision, reason: Private<Statement>, ruled_at: Moment }

// The record of a dispute. While it's open, the coin's Provenance lists it too.
pub data Dispute {
  coin_id: Text,
  claim_id: Text,
  grounds: Grounds,
  opener_id: Text,
  opened_at: Moment,
  ruling: Ruling? = none,
}

pub data DisputeIndexes {
  coin: store.Index<Text>,
  opener: store.Index<Text>,
  status: store.Index<Text>,              // "open", or nothing
  awaited_by: store.Index<(Text, Text)>,  // an open dispute's opener and coin
  lost_by: store.Index<(Text, Text)>,     // a dismissed dispute's opener and coin
}

pub DisputeIndexes is store.Indexes<Text, Dispute> {
  fn add_keys(edit self, _id: Text, dispute: Dispute) {
    @coin.add(dispute.coin_id)
    @opener.add(dispute.opener_id)
    if dispute.ruling is none {
      @status.add("open")
      @awaited_by.add((dispute.opener_id, dispute.coin_id))
    }

    if dispute.ruling?.decision == :dismissed { @lost_by.add((dispute.opener_id, dispute.coin_id)) }
  }
}

pub type Disputes = store.Table<Text, Dispute, store.InMemory, DisputeIndexes>

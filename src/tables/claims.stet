// The table of claims, by their ids.
part of state

pub type Owner = Text
  where not it.is_blank() and it.char_count() <= 100, "must have 1 to 100 characters"

pub type Source = Text
  where not it.is_blank() and it.char_count() <= 500, "must have 1 to 500 characters"

// A past owner who has no account, and the published source that names them.
pub data Citation { owner: Owner, source: Source }

// Registering a coin files a claim too. A purchase has no evidence, since the register saw the
// sale, and has no seller if it was made before sellers were kept. A citation says that the cited
// owner held the coin, so its claimant is only its sender.
pub type ClaimKind =
  | filed(evidence: Private<Statement>)
  | purchase(seller_id: Text?)
  | citation(Private<Citation>)

// What a collector said, as they said it. The coin's Provenance says how much of it stands.
pub data Claim { coin_id: Text, claimant_id: Text, span: Span, kind: ClaimKind }
  where kind is not :citation(_) or span.to is not none

pub fn Claim.is_citation(self) -> Bool { @kind is :citation(_) }

pub fn Claim.is_purchase(self) -> Bool { @kind is :purchase(_) }

pub fn Claim.seller_id(self) -> Text? {
  if @kind is :purchase(seller_id) { seller_id } else { none }
}

// The `bought_here` and `bought_from` that a collector should be shown.
pub spec fn Claim.shown_purchase(self, state: State) -> (Bool, Text?) {
  match @kind {
    :purchase(some(seller_id)) => (true, state.public_names.row(seller_id))
    :purchase(none) => (true, none)
    :filed(_) | :citation(_) => (false, none)
  }
}

// The period that this claim asks for.
pub fn Claim.period(self, claim_id: Str) -> Period {
  Period { claim_id, holder_id: if @is_citation() { none } else { @claimant_id }, span: @span }
}

pub data ClaimIndexes {
  holder: store.Index<Text>,  // of a collector's own period
  sender: store.Index<Text>,  // of a citation
  claimant_and_coin: store.Index<(Text, Text)>,
}

pub ClaimIndexes is store.Indexes<Text, Claim> {
  fn add_keys(edit self, _id: Text, row: Claim) {
    if row.is_citation() { @sender.add(row.claimant_id) } else { @holder.add(row.claimant_id) }
    @claimant_and_coin.add((row.claimant_id, row.coin_id))
  }
}

pub type Claims = store.Table<Text, Claim, store.InMemory, ClaimIndexes>

// ## Rules

fn claims_are_own_and_fixed(before: State, after: State, edit tx: Tx) {
  holds = after.claims.all_old_rows(before.claims, _ => false)
    and after.claims.all_new_values(before.claims, row => row.claimant_id, id => id == tx.user_id)
  is_kept = tx.keeps_rule("a claim is made by its claimant, and never edited", holds)
  proved require is_kept
}

// ## Older rows

pub Claim is store.Row {
  version = 2
  fn upgrade(take old: ClaimV1) -> Claim {
    ClaimV1 { coin_id, claimant_id, span, evidence, citation, seller_id } = take old
    kind: ClaimKind = match take (citation, evidence) {
      (some(cited), _) => :citation(cited)
      (none, some(given)) => :filed(given)
      (none, none) => :purchase(seller_id)
    }

    Claim { coin_id, claimant_id, span, kind }
  }
}

// A claim as it was saved before it had a `kind`.
data ClaimV1 {
  coin_id: Text,
  claimant_id: Text,
  span: Span,
  evidence: Private<Statement>?,
  citation: Private<Citation>? = none,
  seller_id: Text? = none,
}
  where (citation is none or (span.to is not none and evidence is none))
    and (seller_id is none or (evidence is none and citation is none))

pub ClaimV1 is store.Row { claimant_id as "holder_id" }

// Who may do what. Handlers don't test a caller's role themselves.
import error
import server/http
import server/members
import server/private_rows { Private }
import server/saved_state { Tx }
import ./state { Claim, database, State }

// Collectors have role 0.
pub const registrar_role = 1

pub fn is_registrar(role: Int) -> Bool { role >= registrar_role }

// Returns the id of the registrar who is making this change, and refuses anyone else.
pub fn registrar(tx: Tx) -> Text {
  claim succeeds == (tx.role >= registrar_role)

  if not is_registrar(tx.role) { fail error.forbidden() }
  tx.user_id
}

// Returns the id of the collector who is making this change. A registrar is refused, so that none
// ever has a stake in a dispute.
pub fn collector(tx: Tx) -> Text {
  claim fails == (tx.role >= registrar_role)
  claim if succeeds { result == tx.user_id }

  if is_registrar(tx.role) {
    fail error.forbidden("Only a collector can do that.", code: "collectors_only")
  }

  tx.user_id
}

// Returns some evidence, a reason or a citation, or none if the caller may not see it.
pub fn statement<T: Copy>(caller: http.SignedIn<Text>, stored: Private<T>) -> T? {
  claim (result is not none) == (caller.id == stored.owner)

  try stored.read(private_rows.read_as(caller.id))
}

// A registrar may read whatever anyone has written.
pub fn statement_for_registrar<T: Copy>(_: http.Staff<Text>, stored: Private<T>) -> T {
  stored.read(private_rows.read_as(stored.owner)) else panic("an owner can read their own row")
}

// A registrar may know a collector's name even if it's private.
pub fn name_for_registrar(_: http.Staff<Text>, collector_id: Str) -> Text {
  database.members().get(collector_id)?.name else panic("an account is never removed")
}

pub fn own_name(tx: Tx) -> Text {
  tx.members.get(tx.user_id)?.name else panic("the caller has an account")
}

// Finds the collector whom a seller has named. That an account exists is no secret, since signing
// up shows whether a name is taken.
pub fn buyer_named(tx: Tx, name: Str) -> Text {
  if tx.members.by_name(name) is some(member) and not is_registrar(member.role) { return member.id }
  fail error.new(404, "No collector has that name.", code: "no_such_buyer")
}

// Finds a registrar's id, even if they've been retired.
pub fn registrar_named(accounts: members.Members, name: Str) -> Text? {
  member = try accounts.by_name(name)
  if is_registrar(member.role) { member.id } else { none }
}

// Returns none for a private collector, just as for a name that nobody has.
pub fn public_collector_named(state: State, accounts: members.Members, name: Str) -> Text? {
  claim if result is some(id) { state.public_names.has(id) }

  member = try accounts.by_name(name)
  if state.public_names.has(member.id) { member.id } else { none }
}

// A seller held the coin, so a private one's name is kept from every collector, even the buyer.
pub fn public_seller(state: State, row: Claim) -> Text? {
  state.public_names.get(try row.seller_id())
}

// A private holder's claim answers to its id only for them. Anyone else who kept the id from when
// they were public could otherwise ask whether they're still in the coin's history.
pub fn may_name_claim(state: State, collector_id: Str, claim_id: Str) -> Bool {
  row = state.claims.get(claim_id) else return false
  row.claimant_id == collector_id or has_public_id(state, row)
}

// If a citation's id came and went with its sender's name, that would show who sent it.
pub fn has_public_id(state: State, row: Claim) -> Bool {
  row.is_citation() or state.public_names.has(row.claimant_id)
}

// A dispute freezes its coin, so someone who keeps losing could otherwise block a sale for good.
pub fn may_open_dispute(state: State, collector_id: Str, coin_id: Str) -> Bool {
  claim result
    == (state.provenances.row(coin_id)?.holder_id() == collector_id
      or not has_lost_three(state, collector_id, coin_id))

  // If the index counts three, its first three keys are the disputes that were lost.
  spec lost = state.disputes.rows_with(it => it.lost_by, (collector_id, coin_id)).keys()
  prove if lost.size >= 3 {
    lost[0] != lost[1]
      and lost[1] != lost[2]
      and lost[0] != lost[2]
      and has_lost(state, collector_id, coin_id, lost[0])
      and has_lost(state, collector_id, coin_id, lost[1])
      and has_lost(state, collector_id, coin_id, lost[2])
  }

  state.disputes.count_by(it => it.lost_by, (collector_id, coin_id)) < 3
    or state.provenances.get(coin_id)?.holder_id() == collector_id
}

spec fn has_lost_three(state: State, collector_id: Str, coin_id: Str) -> Bool {
  opaque
  any a: Text, b: Text, c: Text {
    a != b
      and b != c
      and a != c
      and has_lost(state, collector_id, coin_id, a)
      and has_lost(state, collector_id, coin_id, b)
      and has_lost(state, collector_id, coin_id, c)
  }
}

spec fn has_lost(state: State, collector_id: Str, coin_id: Str, dispute_id: Text) -> Bool {
  state.disputes.row(dispute_id) is some(dispute)
    and dispute.opener_id == collector_id
    and dispute.coin_id == coin_id
    and dispute.ruling?.decision == :dismissed
}

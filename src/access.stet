// Who may do what. Handlers don't test a caller's role themselves.
import error
import server/saved_state { Tx }

// Collectors have role 0.
pub const registrar_role = 1

// Returns the id of the collector who is making this change. A registrar is refused, so that none
// ever has a stake in a dispute.
pub fn collector(tx: Tx) -> Text {
  claim fails == (tx.role >= registrar_role)
  claim if succeeds { result == tx.user_id }

  if tx.role >= registrar_role {
    fail error.forbidden("Only a collector can do that.", code: "collectors_only")
  }

  tx.user_id
}

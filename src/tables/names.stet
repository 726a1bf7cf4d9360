// The two tables of names. The accounts themselves are kept by server/members.
part of state

// The names of the collectors who have chosen to be public, by their ids. A private collector's
// name is only in their account, so no table here could give it away.
pub type PublicNames = store.Table<Text, Text>

pub type NameKey = [u8; 32]

// The key of every account's name, as src/names.stet explains.
pub type TakenNames = store.Table<NameKey, (), store.Unsaved>

// ## Rules

fn only_own_name_is_published(before: State, after: State, edit tx: Tx) {
  holds = after.public_names.all_changes(before.public_names, (id, _, _) => id == tx.user_id)
  is_kept = tx.keeps_rule("only a collector can make their name public", holds)
  proved require is_kept
}

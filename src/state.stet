// The stored data, and the rules that every change to it has to follow.
import server/saved_state { Tx }
import server/store

pub type Description = Text
  where not it.is_blank() and it.char_count() <= 500, "must have 1 to 500 characters"

// What anyone who's signed in may know about a coin. It doesn't say who registered it.
pub data Coin { description: Description }

pub type State { pub coins: store.Table<Text, Coin> = store.Table() }
pub State is store.Tables

pub const database = saved_state.Database<State>.new()

pub State is saved_state.Stored {
  keeps_members = true

  fn rules(before: State, after: State, edit tx: Tx) {
    State { coins } = after  // A new table won't compile until it's listed here.

    coins_are_fixed = coins.all_old_rows(before.coins, _ => false)
    kept_coins = tx.keeps_rule("a coin is never edited or removed", coins_are_fixed)
    proved require kept_coins
  }
}

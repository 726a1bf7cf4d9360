// The table of coins, by their ids.
part of state

pub type Description = Text
  where not it.is_blank() and it.char_count() <= 500, "must have 1 to 500 characters"

// What anyone who's signed in may know about a coin. It doesn't say who registered it.
pub data Coin { description: Description }

pub data CoinIndexes { word: store.Index<Text> }

pub CoinIndexes is store.Indexes<Text, Coin> {
  fn add_keys(edit self, _id: Text, coin: Coin) {
    for word in words.of(coin.description) { @word.add(word) }
  }
}

pub type Coins = store.Table<Text, Coin, store.InMemory, CoinIndexes>

// ## Rules

fn coins_are_fixed(before: State, after: State, edit tx: Tx) {
  holds = after.coins.all_old_rows(before.coins, _ => false)
  is_kept = tx.keeps_rule("a coin is never edited or removed", holds)
  proved require is_kept
}

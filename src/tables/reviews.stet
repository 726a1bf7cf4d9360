// The table of citations' reviews, by their claims' ids.
part of state

// An approval publishes a citation's texts, by copying them here. Until then they're only in the
// claim, where they're private. A review doesn't say who sent the citation.
pub type Review = waiting | approved(coin_id: Text, citation: Citation) | rejected

pub data ReviewIndexes {
  status: store.Index<Text>,                 // "waiting", or nothing
  word_and_coin: store.Index<(Text, Text)>,  // for each word of an approved owner, and `any_word`
}

pub const any_word = ""

pub ReviewIndexes is store.Indexes<Text, Review> {
  fn add_keys(edit self, _id: Text, review: Review) {
    if review is :waiting { @status.add("waiting") }
    if review is :approved(coin_id, citation) {
      @word_and_coin.add((any_word, coin_id))
      for word in words.of(citation.owner) { @word_and_coin.add((word, coin_id)) }
    }
  }
}

pub type Reviews = store.Table<Text, Review, store.InMemory, ReviewIndexes>

// The table of citations' reviews, by their claims' ids.
part of state

// An approval publishes a citation's texts, by copying them here. Until then they're only in the
// claim, where they're private. A review doesn't say who sent the citation.
pub type Review = waiting | approved(coin_id: Text, citation: Citation) | rejected

pub data ReviewIndexes {
  status: store.Index<Text>,                 // "waiting", or nothing
  word_and_coin: store.Index<(Text, Text)>,  // for each word of an approved owner, and `any_word`
}

pub const any_word = ""

pub ReviewIndexes is store.Indexes<Text, Review> {
  fn add_keys(edit self, _id: Text, review: Review) {
    if review is :waiting { @status.add("waiting") }
    if review is :approved(coin_id, citation) {
      @word_and_coin.add((any_word, coin_id))
      for word in words.of(citation.owner) { @word_and_coin.add((word, coin_id)) }
    }
  }
}

pub type Reviews = store.Table<Text, Review, store.InMemory, ReviewIndexes>

// ## Rules

fn new_citations_wait(before: State, after: State, edit tx: Tx) {
  holds = after.claims.all_changes(before.claims, (id, _, row) => {
    row?.is_citation() != true or after.reviews.get(id) is some(:waiting)
  })

  is_kept = tx.keeps_rule("a new citation waits for a review", holds)
  proved require is_kept
}

fn registrars_review_once(before: State, after: State, edit tx: Tx) {
  holds = after.reviews.all_changes(before.reviews, (id, old_row, row) => match (old_row, row) {
    (none, some(:waiting)) => after.claims.get(id)?.is_citation() == true
    (some(:waiting), some(_)) => access.is_registrar(tx.role)
    else => false
  })

  is_kept = tx.keeps_rule("only a registrar reviews a citation, once", holds)
  proved require is_kept
}

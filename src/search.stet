// The route that finds coins by their descriptions, their public holders and their cited owners.
import json { Json }
import server/http { Request, SignedIn }
import server/members { Members }
import server/store { Page }
import server/verbs { Verbs }
import ./access
import ./paging { PageSize, Paging }
import ./state { any_word, Coin, Coins, database, Description, Reviews, State }
import ./words { Word }

pub fn add_routes(edit router: http.Router<Text>) { router.read("GET /coins", search) }

// A coin has to have every word of `q`, to have been held by `holder` at some time, and to have a
// cited item with every word of `owner`.
pub data Search is http.Query {
  q: Description?,
  holder: Text?,
  owner: Text?? = none,  // An empty one is `some(none)`, which still asks for a cited item.
  cursor: Text = "",
  limit: PageSize = 50,
}

pub data Match { id: Text, description: Text }
data Matches { coins: List<Match>, next: Text? }
Matches is Json { writes_null = true }

fn search(_: SignedIn<Text>, request: Request, query: Search) -> Matches {
  accounts = database.members()
  page = database.read(request, state => find(state, accounts, query))
  Matches { coins: page.items, next: page.next }
}

// A search goes through one index, and tests those coins for the rest of what it wants.
pub fn find(state: State, accounts: Members, query: Search) -> Page<Match> {
  description_words = words.wanted(query.q else "")
  owner_words = query.owner.map(owner => words.wanted(owner else ""))
  paging = Paging { cursor: query.cursor, limit: query.limit }
  match (query.holder, owner_words) {
    (some(name), _) => match access.public_collector_named(state, accounts, name) {
      some(holder_id) => by_holder(state, holder_id, owner_words, description_words, paging)
      none => Page<Match> {}
    }
    (none, some(owner)) => by_owner(state, owner, description_words, paging)
    (none, none) => by_description(state.coins, description_words, paging)
  }
}

fn by_holder(
  state: State,
  holder_id: Str,
  owner_words: List<Word>?,
  description_words: [Word],
  paging: Paging,
) -> Page<Match> {
  state.provenances
    .all_with_key(it => it.holder, holder_id)
    .page(paging.cursor, paging.limit, (id, _) => {
      if owner_words is some(owner) and not has_cited_owner(state, id, owner) { return none }
      coin = state.coins.get(id) else panic("each provenance has a coin")
      if_described(id, coin, description_words)
    })
}

fn by_owner(
  state: State,
  owner_words: [Word],
  description_words: [Word],
  paging: Paging,
) -> Page<Match> {
  rarest =
    rarest_keys(owner_words, key => state.reviews.all_by(it => it.word_and_coin).under(key).count())
  keys: List<Text> = rarest else [any_word]
  page_under(
    keys,
    state.coins,
    paging,
    (key, last_id) => next_cited_coin(state.reviews, key, last_id),
    (id, coin) => {
      found = try if_described(id, coin, description_words)
      if has_cited_owner(state, id, owner_words) { found } else { none }
    },
  )
}

fn by_description(coins: Coins, description_words: [Word], paging: Paging) -> Page<Match> {
  match rarest_keys(description_words, key => coins.count_by(it => it.word, key)) {
    none => coins.all()
      .page(paging.cursor, paging.limit, (id, coin) => Match { id, description: coin.description })
    some(keys) => page_under(
      keys,
      coins,
      paging,
      (key, last_id) => coins
        .all_with_key(it => it.word, key)
        .after(last_id)
        .limit(1)
        .keys()
        .first(),
      (id, coin) => if_described(id, coin, description_words),
    )
  }
}

// A search reads only the coins that may have its rarest word. An index has those under the joined
// word, or under the rarest of its parts. Returns none if there are no words.
fn rarest_keys(wanted: [Word], count: fn(Text) -> Int) -> List<Text>? {
  choices = wanted.map(word => {
    rarest = word.parts.min_by(part => count(part)) else word.joined
    Set.of([word.joined, rarest]).keys()
  })

  choices.min_by(keys => keys.sum(key => count(key)))
}

// Goes through the coins that an index has under any of these keys, once each and in order of id.
// Another word may be the rarest by the next page, and the store's own cursor would then start
// again. So this one is the id of the page's last coin.
fn page_under(
  keys: [Text],
  coins: Coins,
  paging: Paging,
  next_coin: fn(Str, Str) -> Text?,
  to_match: fn(Str, Coin) -> Match?,
) -> Page<Match> {
  var page = Page<Match> {}
  var last_id: Text = if coins.has(paging.cursor) { paging.cursor } else { "" }
  while keys.filter_map(key => next_coin(key, last_id)).min() is some(id) {
    last_id = id
    coin = coins.get(id) else panic("an indexed coin is registered")
    found = to_match(id, coin) else continue
    if page.items.size == paging.limit {
      page.next = page.items.last()?.id
      break
    }

    page.items.push(found)
  }

  page
}

fn next_cited_coin(reviews: Reviews, word: Str, last_id: Str) -> Text? {
  rows = reviews.all_by(it => it.word_and_coin).under(word).after((word, last_id))
  [:approved(coin_id, _)] = rows.limit(1).values() else return none
  coin_id
}

// An approved citation counts only while some of it stands.
pub fn has_cited_owner(state: State, coin_id: Str, owner_words: [Word]) -> Bool {
  provenance = state.provenances.get(coin_id) else panic("each coin has a provenance")
  provenance.timeline.periods.any(period => {
    period.holder_id is none
      and state.reviews.get(period.claim_id) is some(:approved(_, citation))
      and words.are_in(owner_words, citation.owner)
  })
}

fn if_described(id: Str, coin: Coin, description_words: [Word]) -> Match? {
  if words.are_in(description_words, coin.description) {
    Match { id, description: coin.description }
  } else {
    none
  }
}

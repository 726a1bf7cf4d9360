// The route that finds coins by their descriptions, their public holders and their cited owners.
import json { Json }
import server/http { Request, SignedIn }
import server/members { Members }
import server/store { Page }
import server/verbs { Verbs }
import ./access
import ./paging { PageSize }
import ./state { any_word, Coin, Coins, database, Description, Reviews, State }
import ./words

pub fn add_routes(edit router: http.Router<Text>) { router.read("GET /coins", search) }

// A coin has to have every word of `q`, to have been held by `holder` at some time, and to have a
// cited item with every word of `owner`.
pub data Search is http.Query {
  q: Description?,
  holder: Text?,
  owner: Text?? = none,  // An empty one is `some(none)`, which still asks for a cited item.
  cursor: Text = "",
  limit: PageSize = 50,
}

pub data Match { id: Text, description: Text }
data Matches { coins: List<Match>, next: Text? }
Matches is Json { writes_null = true }

fn search(_: SignedIn<Text>, request: Request, query: Search) -> Matches {
  accounts = database.members()
  page = database.read(request, state => find(state, accounts, query))
  Matches { coins: page.items, next: page.next }
}

pub fn find(state: State, accounts: Members, query: Search) -> Page<Match> {
  wanted = words.of(query.q else "")
  owner_words = query.owner.map(owner => words.of(owner else ""))
  name = query.holder else {
    if owner_words is some(cited) { return by_owner(state, cited, wanted, query) }
    return by_words(state.coins, wanted, query)
  }

  holder_id = access.public_collector_named(state, accounts, name) else return Page<Match> {}
  state.provenances
    .all_with_key(it => it.holder, holder_id)
    .page(query.cursor, query.limit, (id, _) => {
      if owner_words is some(cited) and not has_cited_owner(state, id, cited) { return none }
      if_matches(id, state.coins.get(id) else panic("each provenance has a coin"), wanted)
    })
}

fn by_words(coins: Coins, wanted: Set<Text>, query: Search) -> Page<Match> {
  candidates = wanted.keys()
  if candidates.min_by(word => coins.count_by(it => it.word, word)) is some(rarest) {
    // Another word may be the rarest by the next page, and the store's own cursor would then start
    // again. So this one is the id of the page's last coin.
    last_id: Text? = if coins.has(query.cursor) { query.cursor } else { none }
    var page = coins
      .all_with_key(it => it.word, rarest)
      .after(last_id)
      .page("", query.limit, (id, coin) => if_matches(id, coin, wanted))
    if page.next is not none { page.next = page.items[page.items.size - 1].id }
    return page
  }

  coins.all()
    .page(query.cursor, query.limit, (id, coin) => Match { id, description: coin.description })
}

// Reads only the coins that were cited with the rarest of the owner's words. As in `by_words`, the
// cursor is the id of the page's last coin.
fn by_owner(state: State, owner_words: Set<Text>, wanted: Set<Text>, query: Search) -> Page<Match> {
  candidates = owner_words.keys()
  rarest: Text = candidates.min_by(
    word => state.reviews.all_by(it => it.word_and_coin).under(word).count()
  ) else any_word
  var page = Page<Match> {}
  var last_id: Text = if state.coins.has(query.cursor) { query.cursor } else { "" }
  while next_cited_coin(state.reviews, rarest, last_id) is some(id) {
    last_id = id
    coin = state.coins.get(id) else panic("a cited coin is registered")
    found = if_matches(id, coin, wanted) else continue
    if not has_cited_owner(state, id, owner_words) { continue }
    if page.items.size == query.limit {
      page.next = page.items.last()?.id
      break
    }

    page.items.push(found)
  }

  page
}

fn next_cited_coin(reviews: Reviews, word: Str, last_id: Str) -> Text? {
  rows = reviews.all_by(it => it.word_and_coin).under(word).after((word, last_id))
  [:approved(coin_id, _)] = rows.limit(1).values() else return none
  coin_id
}

// An approved citation counts only while some of it stands.
pub fn has_cited_owner(state: State, coin_id: Str, owner_words: Set<Text>) -> Bool {
  provenance = state.provenances.get(coin_id) else panic("each coin has a provenance")
  provenance.timeline.periods.any(period => {
    period.holder_id is none
      and state.reviews.get(period.claim_id) is some(:approved(_, citation))
      and words.of(citation.owner).has_all(owner_words)
  })
}

fn if_matches(id: Str, coin: Coin, wanted: Set<Text>) -> Match? {
  if words.of(coin.description).has_all(wanted) {
    Match { id, description: coin.description }
  } else {
    none
  }
}

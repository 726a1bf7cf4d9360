// The route that finds coins by their descriptions and their public holders.
import json { Json }
import server/http { Request, SignedIn }
import server/members { Members }
import server/store { Page }
import server/verbs { Verbs }
import ./access
import ./paging { PageSize }
import ./state { Coin, Coins, database, Description, State }
import ./words

pub fn add_routes(edit router: http.Router<Text>) { router.read("GET /coins", search) }

// A coin has to have every word of `q`, and to have been held by `holder` at some time.
pub data Search is http.Query {
  q: Description?,
  holder: Text?,
  cursor: Text = "",
  limit: PageSize = 50,
}

pub data Match { id: Text, description: Text }
data Matches { coins: List<Match>, next: Text? }
Matches is Json { writes_null = true }

fn search(_: SignedIn<Text>, request: Request, query: Search) -> Matches {
  accounts = database.members()
  page = database.read(request, state => find(state, accounts, query))
  Matches { coins: page.items, next: page.next }
}

pub fn find(state: State, accounts: Members, query: Search) -> Page<Match> {
  wanted = words.of(query.q else "")
  name = query.holder else return by_words(state.coins, wanted, query)
  holder_id = access.public_collector_named(state, accounts, name) else return Page<Match> {}
  state.provenances
    .all_with_key(it => it.holder, holder_id)
    .page(query.cursor, query.limit, (id, _) => {
      if_matches(id, state.coins.get(id) else panic("each provenance has a coin"), wanted)
    })
}

fn by_words(coins: Coins, wanted: Set<Text>, query: Search) -> Page<Match> {
  candidates = wanted.keys()
  if candidates.min_by(word => coins.count_by(it => it.word, word)) is some(rarest) {
    // Another word may be the rarest by the next page, and the store's own cursor would then start
    // again. So this one is the id of the page's last coin.
    last_id: Text? = if coins.has(query.cursor) { query.cursor } else { none }
    var page = coins
      .all_with_key(it => it.word, rarest)
      .after(last_id)
      .page("", query.limit, (id, coin) => if_matches(id, coin, wanted))
    if page.next is not none { page.next = page.items[page.items.size - 1].id }
    return page
  }

  coins.all()
    .page(query.cursor, query.limit, (id, coin) => Match { id, description: coin.description })
}

fn if_matches(id: Str, coin: Coin, wanted: Set<Text>) -> Match? {
  if words.of(coin.description).has_all(wanted) {
    Match { id, description: coin.description }
  } else {
    none
  }
}

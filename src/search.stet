// The route that finds coins by their descriptions and their public holders.
import json { Json }
import server/http { Request, SignedIn }
import server/members { Members }
import server/store { Page }
import server/verbs { Verbs }
import ./access
import ./paging { PageSize }
import ./state { Coin, Coins, database, Description, State }
import ./words

pub fn add_routes(edit router: http.Router<Text>) { router.read("GET /coins", search) }

// A coin has to have every word of `q`, and to have been held by `holder` at some time.
pub data Search is http.Query {
  q: Description?,
  holder: Text?,
  cursor: Text = "",
  limit: PageSize = 50,
}

pub data Match { id: Text, description: Text }
data Matches { coins: List<Match>, next: Text? }
Matches is Json { writes_null = true }

fn search(_: SignedIn<Text>, request: Request, query: Search) -> Matches {
  accounts = database.members()
  page = database.read(request, state => find(state, accounts, query))
  Matches { coins: page.items, next: page.next }
}

pub fn find(state: State, accounts: Members, query: Search) -> Page<Match> {
  wanted = words.of(query.q else "")
  name = query.holder else return by_words(state.coins, wanted, query)
  holder_id = access.public_collector_named(state, accounts, name) else return Page<Match> {}
  state.provenances
    .all_with_key(it => it.holder, holder_id)
    .page(query.cursor, query.limit, (id, _) => {
      if_matches(id, state.coins.get(id) else panic("each provenance has a coin"), wanted)
    })
}

fn by_words(coins: Coins, wanted: Set<Text>, query: Search) -> Page<Match> {
  // The longest word is likely to be the rarest, and unlike the rarest, it's the same for each
  // page.
  candidates = wanted.keys()
  if candidates.max_by(word => word.size) is some(longest) {
    return coins
      .all_with_key(it => it.word, longest)
      .page(query.cursor, query.limit, (id, coin) => if_matches(id, coin, wanted))
  }

  coins.all()
    .page(query.cursor, query.limit, (id, coin) => Match { id, description: coin.description })
}

fn if_matches(id: Str, coin: Coin, wanted: Set<Text>) -> Match? {
  if words.of(coin.description).has_all(wanted) {
    Match { id, description: coin.description }
  } else {
    none
  }
}

// The routes that register coins and show them.
import error
import json { Json }
import time
import server/http { Created, Reply, Request, Response, SignedIn }
import server/private_rows { Private }
import server/verbs { Verbs }
import ./claims
import ./dates { GivenDate }
import ./history { Entry }
import ./provenance { Provenance }
import ./state { Coin, database, Description, State, Statement }

pub fn add_routes(edit router: http.Router<Text>) {
  router.write("POST /coins", register)
  router.read("GET /coins/:id", show)
}

// Registering a coin is also a claim to hold it now.
data NewCoin is Json {
  description: Description,
  held_since: GivenDate,
  approximate: Bool = false,
  evidence: Statement,
}

data Registered is Json { id: Text }

fn register(caller: SignedIn<Text>, request: Request, new: NewCoin) -> Response {
  database.write(request, caller, (state, tx) => {
    span = dates.claimed_span(new.held_since, none, new.approximate, time.date(tx.now))
    id = tx.new_id()
    first = claims.record(edit state, edit tx, id, span, :filed(Private(tx.user_id, new.evidence)))
    state.provenances.insert(id, Provenance(first))
    state.coins.insert(id, Coin { description: new.description })
    Created(Registered { id }).respond()
  })
}

pub data PublicCoin is Json { id: Text, description: Text, frozen: Bool, history: List<Entry> }

fn show(_: SignedIn<Text>, request: Request, id: Str) -> PublicCoin {
  database.read(request, state => public_view(state, id))
}

// Everyone is shown the same history, so a holder sees just what a buyer would.
pub fn public_view(state: State, id: Str) -> PublicCoin {
  coin = error.found(state.coins.get(id))
  provenance = state.provenances.get(id) else panic("each coin has a provenance")
  PublicCoin {
    id,
    description: coin.description,
    frozen: provenance.is_frozen(),
    history: history.public_history(provenance.timeline, state),
  }
}

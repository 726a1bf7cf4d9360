// The routes that register coins and show them.
import json { Json }
import server/http { Created, Reply, Request, Response, SignedIn }
import server/verbs { Verbs }
import ./access
import ./state { Coin, database, Description }

pub fn add_routes(edit router: http.Router<Text>) { router.write("POST /coins", register) }

data NewCoin is Json { description: Description }
data Registered is Json { id: Text }

fn register(caller: SignedIn<Text>, request: Request, new: NewCoin) -> Response {
  database.write(request, caller, (state, tx) => {
    _ = access.collector(tx)
    id = tx.new_id()
    state.coins.insert(id, Coin { description: new.description })
    Created(Registered { id }).respond()
  })
}

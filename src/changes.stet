// How a route changes a coin's provenance.
import error
import ./provenance { Provenance, Refusal }
import ./state { State }

// Saves what `change` does to the coin's provenance, and turns a refusal into a reply.
pub fn to_coin<T: Owned>(
  edit state: State,
  coin_id: Str,
  change: fn(edit Provenance) -> T fails Refusal | error.Error,
) -> T {
  var provenance = error.found(state.provenances.get(coin_id))
  outcome = change(edit provenance) catch Refusal(refusal) { fail explain(refusal) }
  state.provenances.put(coin_id, provenance)
  outcome
}

// These are fixed sentences, so none can name a holder.
table explain(refusal: Refusal) -> error.Error {
  :no_such_claim => error.new(404, "No accepted claim matches that.", code: "no_such_claim")
}

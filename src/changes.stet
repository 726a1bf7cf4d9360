// How a route changes a coin's provenance.
import error
import ./provenance { Provenance, Refusal }
import ./state { State }

// Saves what `change` does to the coin's provenance, and turns a refusal into a reply.
pub fn to_coin<T: Owned>(
  edit state: State,
  coin_id: Str,
  change: fn(edit Provenance) -> T fails Refusal | error.Error,
) -> T {
  var provenance = error.found(state.provenances.get(coin_id))
  outcome = change(edit provenance) catch Refusal(refusal) { fail explain(refusal) }
  state.provenances.put(coin_id, provenance)
  outcome
}

// These are fixed sentences, so none can name a holder.
table explain(refusal: Refusal) -> error.Error {
  :not_holder      => error.forbidden("You don't hold this coin.", code: "not_holder")
  :offer_to_self   => error.bad_request("You already hold this coin.", code: "offer_to_self")
  :already_offered => error.conflict("Withdraw your other offer first.", code: "already_offered")
  :no_offer        => error.new(404, "You have no offer for this coin.", code: "no_offer")
  :frozen          => error.conflict("This coin is frozen by a dispute.", code: "frozen")
  :clock_is_behind => error.conflict("The server's date is wrong. Try later.", code: "clock_is_behind")
}

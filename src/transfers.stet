// The routes by which a coin changes hands. A coin has at most one offer at a time.
import json { Json }
import time
import server/http { Request, Response, SignedIn }
import server/saved_state { Tx }
import server/verbs { Verbs }
import ./access
import ./changes
import ./claims
import ./paging { Paging }
import ./provenance { Offer, Provenance }
import ./span { Span }
import ./state { database, State }

pub fn add_routes(edit router: http.Router<Text>) {
  router.write("POST /coins/:id/offer", make_offer)
  router.write("DELETE /coins/:id/offer", cancel)
  router.write("POST /coins/:id/offer/accept", accept)
  router.read("GET /me/offers", list_own)
}

pub data NewOffer is Json { buyer: Text }

fn make_offer(caller: SignedIn<Text>, request: Request, id: Str, new: NewOffer) -> Response {
  database.write(request, caller, (state, tx) => save_offer(edit state, edit tx, id, new))
}

pub fn save_offer(edit state: State, edit tx: Tx, id: Str, new: NewOffer) -> Response {
  offer = Offer { seller_id: access.collector(tx), buyer_id: access.buyer_named(tx, new.buyer) }
  changes.to_coin(edit state, id, provenance => provenance.make_offer(offer))
  http.empty(204)
}

fn cancel(caller: SignedIn<Text>, request: Request, id: Str) -> Response {
  database.write(request, caller, (state, tx) => remove_offer(edit state, edit tx, id))
}

pub fn remove_offer(edit state: State, edit tx: Tx, id: Str) -> Response {
  spec offer = (old state).provenances.row(id)?.offer
  spec is_party = offer?.seller_id == (old tx).user_id or offer?.buyer_id == (old tx).user_id
  claim succeeds == (is_party and not access.is_registrar(tx.role))
  claim if succeeds { state.provenances.row(id)?.offer is none }

  collector_id = access.collector(tx)
  changes.to_coin(edit state, id, provenance => provenance.cancel_offer(collector_id))
  http.empty(204)
}

data Bought { claim_id: Text }
Bought is Json { claim_id as "claim" }

fn accept(caller: SignedIn<Text>, request: Request, id: Str) -> Response {
  database.write(request, caller, (state, tx) => save_sale(edit state, edit tx, id))
}

pub fn save_sale(edit state: State, edit tx: Tx, id: Str) -> Response {
  claim succeeds
    == (not access.is_registrar(tx.role)
      and (old state).provenances.row(id) is some(earlier)
      and earlier.offer?.buyer_id == tx.user_id
      and earlier.open_disputes.is_empty()
      and earlier.timeline.periods.all(period => period.span.from <= time.date(tx.now)))
  claim if succeeds { state.provenances.row(id)?.holder_id() == tx.user_id }

  from_today = Span { from: time.date(tx.now), to: none }
  seller_id = state.provenances.read(id, provenance => provenance.offer?.seller_id) else none
  bought = claims.record(edit state, edit tx, id, from_today, :purchase(seller_id))
  changes.to_coin(edit state, id, provenance => provenance.accept_offer(bought))
  http.json_of(200, Bought { claim_id: bought.claim_id })
}

pub type Side = seller | buyer

// `other_party` is none if they're private, even for the seller who named them.
pub data OwnOffer { coin: Text, side: Side, other_party: Text?, frozen: Bool }
OwnOffer is Json { writes_null = true }

data OwnOffers { offers: List<OwnOffer>, next: Text? }
OwnOffers is Json { writes_null = true }

fn list_own(caller: SignedIn<Text>, request: Request, paging: Paging) -> OwnOffers {
  database.read(request, state => {
    rows = state.provenances.all_with_key(it => it.offer_party, caller.id)
    page = rows.page(
      paging.cursor,
      paging.limit,
      (coin, provenance) => own_view(state, caller.id, coin, provenance),
    )
    OwnOffers { offers: page.items, next: page.next }
  })
}

pub fn own_view(state: State, caller_id: Str, coin: Str, provenance: Provenance) -> OwnOffer {
  offer = provenance.offer else panic("only a coin with an offer is listed")
  is_selling = offer.seller_id == caller_id
  other_id = if is_selling { offer.buyer_id } else { offer.seller_id }
  OwnOffer {
    coin,
    side: if is_selling { :seller } else { :buyer },
    other_party: state.public_names.get(other_id),
    frozen: provenance.is_frozen(),
  }
}

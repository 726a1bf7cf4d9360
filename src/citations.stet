// The routes by which collectors cite past owners from published sources.
import error
import json { Json }
import time
import server/http { Created, Reply, Request, Response, SignedIn }
import server/private_rows { Private }
import server/saved_state { Tx }
import server/verbs { Verbs }
import ./access
import ./accounts
import ./claims
import ./dates { GivenDate }
import ./paging { Paging }
import ./span { Span }
import ./state { Citation, Claim, database, Owner, Review, Source, State }

pub fn add_routes(edit router: http.Router<Text>) {
  router.write("POST /coins/:id/citations", send)
  router.read("GET /me/citations", list_own)
}

pub type Status = waiting | approved | rejected

table status_of(review: Review) -> Status {
  :waiting        => :waiting
  :approved(_, _) => :approved
  :rejected       => :rejected
}

pub data NewCitation is Json {
  owner: Owner,
  source: Source,
  from: GivenDate,
  to: GivenDate,
  approximate: Bool = false,
}

data SentCitation is Json { id: Text, status: Status }

fn send(caller: SignedIn<Text>, request: Request, id: Str, new: NewCitation) -> Response {
  database.write(request, caller, (state, tx) => save_citation(edit state, edit tx, id, new))
}

pub fn save_citation(edit state: State, edit tx: Tx, coin_id: Str, new: NewCitation) -> Response {
  // A waiting citation freezes nothing, and nothing conflicts with it.
  claim identical(state.provenances, (old state).provenances)

  span = dates.claimed_span(new.from, new.to, new.approximate, time.date(tx.now))
  sender_id = access.collector(tx)
  _ = error.found(state.coins.get(coin_id))
  if accounts.is_name_taken(state, new.owner) {
    fail error.conflict(
      "An account has that name, so it can't be cited.",
      code: "owner_has_account",
    )
  }

  citation = Private(sender_id, Citation { owner: new.owner, source: new.source })
  id = claims.record(edit state, edit tx, coin_id, span, :citation(citation)).claim_id
  state.reviews.insert(id, :waiting)
  Created(SentCitation { id, status: :waiting }).respond()
}

// What a citation's sender may know of it. `accepted` is what stands of the span that was
// `claimed`.
pub data CitationView is Json {
  id: Text,
  coin: Text,
  owner: Text,
  source: Text,
  status: Status,
  claimed: Span,
  accepted: List<Span>,
  disputed: Bool,
  sent_by: Text? = none,  // left out, except for a registrar
}

pub data Citations { citations: List<CitationView>, next: Text? }
pub Citations is Json { writes_null = true }

fn list_own(caller: SignedIn<Text>, request: Request, paging: Paging) -> Citations {
  database.read(request, state => {
    rows = state.claims.all_with_key(it => it.sender, caller.id)
    page = rows.page(paging.cursor, paging.limit, (id, row) => own_view(state, caller, id, row))
    Citations { citations: page.items, next: page.next }
  })
}

// Returns none unless the claim is a citation that the caller sent.
pub fn own_view(state: State, caller: SignedIn<Text>, id: Str, row: Claim) -> CitationView? {
  :citation(stored) = row.kind else return none
  view(state, id, row, try access.statement(caller, stored))
}

pub fn view(state: State, id: Str, row: Claim, citation: Citation) -> CitationView {
  provenance = state.provenances.get(row.coin_id) else panic("a claim's coin is registered")
  CitationView {
    id,
    coin: row.coin_id,
    owner: citation.owner,
    source: citation.source,
    status: status_of(state.reviews.get(id) else panic("each citation has a review")),
    claimed: row.span,
    accepted: provenance.timeline.spans_of(id),
    disputed: provenance.is_disputed(id),
  }
}

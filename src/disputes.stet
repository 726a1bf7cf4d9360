// The routes by which collectors contest claims and follow a coin's disputes.
import error
import json { Json }
import time { Date }
import server/http { Created, Reply, Request, Response, SignedIn }
import server/private_rows { Private }
import server/saved_state { Tx }
import server/verbs { Verbs }
import ./access
import ./changes
import ./dates
import ./paging { Paging }
import ./provenance { Decision, Refusal, Target }
import ./state { database, Dispute, State, Statement }

pub fn add_routes(edit router: http.Router<Text>) {
  router.write("POST /coins/:id/disputes", contest)
  router.read("GET /coins/:id/disputes", list)
}

pub type Kind = conflict | contest

// What anyone who's signed in may know of a dispute. It has no names and no free text. A private
// holder's claim has no id here, since that would show which days are the same person's.
pub data PublicDispute {
  id: Text,
  coin: Text,
  claim_id: Text?,
  kind: Kind,
  opened_at: Moment,
  decision: Decision?,
  ruled_at: Moment?,
}

pub PublicDispute is Json {
  claim_id as "claim"
  writes_null = true
}

pub fn public_view(state: State, id: Str, dispute: Dispute) -> PublicDispute {
  disputed = state.claims.get(dispute.claim_id) else panic("a claim is never removed")
  kind: Kind = match dispute.grounds {
    :conflict => :conflict
    :contest(_) => :contest
  }

  PublicDispute {
    id,
    coin: dispute.coin_id,
    claim_id: if access.has_public_id(state, disputed) { dispute.claim_id } else { none },
    kind,
    opened_at: dispute.opened_at,
    decision: dispute.ruling?.decision,
    ruled_at: dispute.ruling?.ruled_at,
  }
}

pub data NewContest { claim_id: Text?, day: Date?, reason: Statement }
NewContest is Json { claim_id as "claim" }

fn NewContest.target(self, today: Date) -> Target {
  match (@claim_id, @day) {
    (some(claim_id), none) => :with_id(claim_id)
    (none, some(day)) => {
      dates.refuse_future(day, today)
      :covering(day)
    }
    else => fail error.bad_request("Send either `claim` or `day`.", code: "bad_target")
  }
}

fn contest(caller: SignedIn<Text>, request: Request, id: Str, new: NewContest) -> Response {
  database.write(request, caller, (state, tx) => save_contest(edit state, edit tx, id, new))
}

pub fn save_contest(edit state: State, edit tx: Tx, id: Str, new: NewContest) -> Response {
  // Only a day that has begun can freeze a coin.
  claim if succeeds and new.day is some(day) { day <= time.date((old tx).now) }

  opener_id = access.collector(tx)
  dispute_id = tx.new_id()
  is_hidden = new.claim_id is some(named) and not access.may_name_claim(state, opener_id, named)
  may_dispute = access.may_open_dispute(state, opener_id, id)
  claim_id = changes.to_coin(edit state, id, provenance => {
    target = new.target(time.date(tx.now))
    if is_hidden { fail Refusal.no_such_claim }
    contested_id = provenance.contest(target, dispute_id)
    if not may_dispute { fail Refusal.too_many_dismissed }
    contested_id
  })

  dispute = Dispute {
    coin_id: id,
    claim_id,
    grounds: :contest(Private(opener_id, new.reason)),
    opener_id,
    opened_at: tx.now,
  }

  state.disputes.insert(dispute_id, dispute)
  Created(public_view(state, dispute_id, dispute)).respond()
}

pub data Disputes { disputes: List<PublicDispute>, next: Text? }
pub Disputes is Json { writes_null = true }

fn list(_: SignedIn<Text>, request: Request, id: Str, paging: Paging) -> Disputes {
  database.read(request, state => {
    _ = error.found(state.coins.get(id))
    page = state.disputes
      .all_with_key(it => it.coin, id)
      .page(
        paging.cursor,
        paging.limit,
        (dispute_id, dispute) => public_view(state, dispute_id, dispute),
      )
    Disputes { disputes: page.items, next: page.next }
  })
}

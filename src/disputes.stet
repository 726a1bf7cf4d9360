// How a dispute is opened, and the routes by which collectors contest claims and follow a coin's
// disputes.
import error
import json { Json }
import time { Date }
import server/http { Created, Reply, Request, Response, SignedIn }
import server/private_rows { Private }
import server/saved_state { Tx }
import server/verbs { Verbs }
import ./access
import ./changes
import ./dates
import ./paging { Paging }
import ./provenance { Decision, Issue, Target }
import ./state { database, Dispute, Grounds, State, Statement }
import ./timeline { Period }

pub fn add_routes(edit router: http.Router<Text>) {
  router.write("POST /coins/:id/disputes", contest)
  router.read("GET /coins/:id/disputes", list)
}

// Freezes the coin and records why, unless three dismissals bar the opener. Returns the dispute's
// id.
pub fn open(
  edit state: State,
  edit tx: Tx,
  coin_id: Str,
  opener_id: Str,
  issue: Issue,
  take grounds: Grounds,
) -> Text {
  if not access.may_open_dispute(state, opener_id, coin_id) {
    fail error.conflict("You've lost three disputes about this coin.", code: "too_many_dismissed")
  }

  id = tx.new_id()
  changes.to_coin(edit state, coin_id, provenance => provenance.open_dispute(id, issue))
  state.disputes.insert(id, Dispute {
    coin_id,
    claim_id: issue.claim_id(),
    grounds,
    opener_id,
    opened_at: tx.now,
  })

  id
}

pub type Kind = conflict | contest

// What anyone who's signed in may know of a dispute. It has no names and no free text. A private
// holder's claim has no id here, since that would show which days are the same person's.
pub data PublicDispute {
  id: Text,
  coin: Text,
  claim_id: Text?,
  kind: Kind,
  opened_at: Moment,
  decision: Decision?,
  ruled_at: Moment?,
}

pub PublicDispute is Json {
  claim_id as "claim"
  writes_null = true
}

pub fn public_view(state: State, id: Str, dispute: Dispute) -> PublicDispute {
  disputed = state.claims.get(dispute.claim_id) else panic("a claim is never removed")
  kind: Kind = match dispute.grounds {
    :conflict => :conflict
    :contest(_) => :contest
  }

  PublicDispute {
    id,
    coin: dispute.coin_id,
    claim_id: if access.has_public_id(state, disputed) { dispute.claim_id } else { none },
    kind,
    opened_at: dispute.opened_at,
    decision: dispute.ruling?.decision,
    ruled_at: dispute.ruling?.ruled_at,
  }
}

pub data NewContest { claim_id: Text?, day: Date?, reason: Statement }
NewContest is Json { claim_id as "claim" }

fn NewContest.target(self, today: Date) -> Target {
  match (@claim_id, @day) {
    (some(claim_id), none) => :with_id(claim_id)
    (none, some(day)) => {
      dates.refuse_future(day, today)
      :covering(day)
    }
    else => fail error.bad_request("Send either `claim` or `day`.", code: "bad_target")
  }
}

spec fn NewContest.is_about(self, period: Period) -> Bool {
  @claim_id == period.claim_id or (@day is some(day) and period.span.covers(day))
}

fn contest(caller: SignedIn<Text>, request: Request, id: Str, new: NewContest) -> Response {
  database.write(request, caller, (state, tx) => save_contest(edit state, edit tx, id, new))
}

pub fn save_contest(edit state: State, edit tx: Tx, id: Str, new: NewContest) -> Response {
  // Only a day that has begun can freeze a coin.
  claim if succeeds and new.day is some(day) { day <= time.date((old tx).now) }

  // The dispute is about an accepted claim that has the id or the day that was sent.
  claim if succeeds {
    state.provenances.row(id) is some(later)
      and later.open_disputes.last()?.issue is some(:contest(claim_id))
      and later.timeline.periods.any(period => period.claim_id == claim_id and new.is_about(period))
  }

  // Callers see the order of these refusals. Three dismissals come last, since they bar only a
  // contest that would otherwise open a dispute.
  opener_id = access.collector(tx)
  _ = error.found(state.coins.get(id))
  target = new.target(time.date(tx.now))
  claim_id = contested_claim(state, opener_id, id, target)
    else fail error.new(404, "No accepted claim matches that.", code: "no_such_claim")
  grounds: Grounds = :contest(Private(opener_id, new.reason))
  dispute_id = open(edit state, edit tx, id, opener_id, :contest(claim_id), grounds)
  dispute = state.disputes.get(dispute_id) else panic("it has just been opened")
  Created(public_view(state, dispute_id, dispute)).respond()
}

// An id that the opener may not use is like one that no claim has.
fn contested_claim(state: State, opener_id: Str, coin_id: Str, target: Target) -> Text? {
  if target is :with_id(named) and not access.may_name_claim(state, opener_id, named) {
    return none
  }

  try state.provenances.read(coin_id, provenance => provenance.find_claim(target))
}

pub data Disputes { disputes: List<PublicDispute>, next: Text? }
pub Disputes is Json { writes_null = true }

fn list(_: SignedIn<Text>, request: Request, id: Str, paging: Paging) -> Disputes {
  database.read(request, state => {
    _ = error.found(state.coins.get(id))
    page = state.disputes
      .all_with_key(it => it.coin, id)
      .page(
        paging.cursor,
        paging.limit,
        (dispute_id, dispute) => public_view(state, dispute_id, dispute),
      )
    Disputes { disputes: page.items, next: page.next }
  })
}

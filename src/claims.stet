// The routes for a collector's claims to have held a coin.
import error
import json { Json }
import time
import server/http { Created, Reply, Request, Response, SignedIn }
import server/private_rows { Private }
import server/saved_state { Tx }
import server/verbs { Verbs }
import ./access
import ./changes
import ./dates { GivenDate }
import ./disputes
import ./paging { Paging }
import ./provenance { OpenDispute }
import ./span { Span }
import ./state { Claim, ClaimKind, database, State, Statement }
import ./timeline { Period }

pub fn add_routes(edit router: http.Router<Text>) {
  router.write("POST /coins/:id/claims", file)
  router.read("GET /me/claims", list_own)
}

// Saves a claim of any kind by the caller, and returns the period that it asks for.
pub fn record(
  edit state: State,
  edit tx: Tx,
  coin_id: Str,
  span: Span,
  take kind: ClaimKind,
) -> Period {
  row = Claim { coin_id, claimant_id: access.collector(tx), span, kind }
  period = row.period(tx.new_id())
  state.claims.insert(period.claim_id, row)
  period
}

pub data NewClaim is Json {
  from: GivenDate,
  to: GivenDate?,
  approximate: Bool = false,
  evidence: Statement,
}

spec fn NewClaim.asks_for(self, period: Period, collector_id: Text) -> Bool {
  period.holder_id == collector_id and dates.is_as_given(period.span, @from, @to, @approximate)
}

type Filed = accepted | disputed

// It doesn't say what the claim conflicts with, since that may be a private period.
data FiledClaim { id: Text, status: Filed, dispute: Text? }
FiledClaim is Json { writes_null = true }

fn file(caller: SignedIn<Text>, request: Request, id: Str, new: NewClaim) -> Response {
  database.write(request, caller, (state, tx) => save_claim(edit state, edit tx, id, new))
}

pub fn save_claim(edit state: State, edit tx: Tx, id: Str, new: NewClaim) -> Response {
  claim succeeds
    == (dates.has_past_days(new.from, new.to, time.date((old tx).now))
      and not access.is_registrar((old tx).role)
      and may_file(old state, (old tx).user_id, id, Span { from: new.from.day, to: new.to?.day }))

  // The dates that were sent are either accepted or held back, in the caller's name.
  claim if succeeds {
    state.provenances.row(id) is some(later)
      and (later.timeline.periods.any(period => new.asks_for(period, tx.user_id))
        or later.open_disputes.any(
          dispute => dispute.issue is :conflict(period) and new.asks_for(period, tx.user_id)
        ))
  }

  span = dates.claimed_span(new.from, new.to, new.approximate, time.date(tx.now))
  period = record(edit state, edit tx, id, span, :filed(Private(tx.user_id, new.evidence)))
  dispute = judge(edit state, edit tx, id, tx.user_id, period)
  status: Filed = if dispute is none { :accepted } else { :disputed }
  Created(FiledClaim { id: period.claim_id, status, dispute }).respond()
}

// Accepts a claimed or cited period, or holds it back in a dispute that its claimant opens, and
// returns that dispute's id.
pub fn judge(
  edit state: State,
  edit tx: Tx,
  coin_id: Str,
  claimant_id: Str,
  period: Period,
) -> Text? {
  claim if succeeds {
    (old state).provenances.row(coin_id) is some(earlier)
      and state.provenances.row(coin_id) is some(later)
      and (result is not none) == earlier.conflicts_with(period.span)
      and match result {
        none => later.timeline.periods.has(period) and later.open_disputes == earlier.open_disputes
        some(id) => later.timeline == earlier.timeline
          and later.open_disputes
            == earlier.open_disputes + [OpenDispute { id, issue: :conflict(period) }]
      }
  }

  conflicts = error.found(state.provenances.read(coin_id, it => it.conflicts_with(period.span)))
  if conflicts {
    return disputes.open(edit state, edit tx, coin_id, claimant_id, :conflict(period), :conflict)
  }

  changes.to_coin(edit state, coin_id, provenance => provenance.accept_claim(period))
  none
}

pub spec fn may_file(state: State, claimant_id: Str, coin_id: Str, span: Span) -> Bool {
  state.provenances.row(coin_id) is some(provenance)
    and (access.may_open_dispute(state, claimant_id, coin_id)
      or not provenance.conflicts_with(span))
}

// `accepted` is what stands of the span that was `claimed`.
pub data OwnClaim {
  id: Text,
  coin: Text,
  claimed: Span,
  accepted: List<Span>,
  disputed: Bool,
  evidence: Text?,
  bought_here: Bool,
  bought_from: Text?,
}

OwnClaim is Json { writes_null = true }

data OwnClaims { claims: List<OwnClaim>, next: Text? }
OwnClaims is Json { writes_null = true }

fn list_own(caller: SignedIn<Text>, request: Request, paging: Paging) -> OwnClaims {
  database.read(request, state => {
    rows = state.claims.all_with_key(it => it.holder, caller.id)
    page = rows.page(paging.cursor, paging.limit, (id, row) => own_view(state, caller, id, row))
    OwnClaims { claims: page.items, next: page.next }
  })
}

pub fn own_view(state: State, caller: SignedIn<Text>, id: Str, row: Claim) -> OwnClaim {
  claim (result.bought_here, result.bought_from) == row.shown_purchase(state)

  provenance = state.provenances.get(row.coin_id) else panic("a claim's coin is registered")
  OwnClaim {
    id,
    coin: row.coin_id,
    claimed: row.span,
    accepted: provenance.timeline.spans_of(id),
    disputed: provenance.is_disputed(id),
    evidence: if row.kind is :filed(stored) { access.statement(caller, stored) } else { none },
    bought_here: row.is_purchase(),
    bought_from: access.public_seller(state, row),
  }
}

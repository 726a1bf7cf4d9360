// The routes that only a registrar may use.
import error
import format { Coded }
import json { Json }
import time { Date }
import server/http { Request, Response, Staff }
import server/private_rows { Private }
import server/verbs { Verbs }
import ./access
import ./changes
import ./disputes { Disputes, PublicDispute }
import ./paging { Paging }
import ./provenance { Decision, Provenance, Strike }
import ./span { Span }
import ./state { Citation, Claim, database, Dispute, Ruling, State, Statement }

pub fn add_routes(edit router: http.Router<Text>) {
  claim before http.Router.adds(_, route, _) { route.entry is :staff }

  router.read("GET /disputes", list_open)
  router.read("GET /disputes/:id", show_case)
  router.write("POST /disputes/:id/ruling", rule)
}

// Oldest first.
fn list_open(_: Staff<Text>, request: Request, paging: Paging) -> Disputes {
  database.read(request, state => {
    rows = state.disputes.all_with_key(it => it.status, "open")
    page = rows.page(
      paging.cursor,
      paging.limit,
      (id, dispute) => disputes.public_view(state, id, dispute),
    )
    Disputes { disputes: page.items, next: page.next }
  })
}

// ## Cases

type ClaimInCase = held(HeldInCase) | cited(CitedInCase)

// It's sent as just its record, with nothing to say which that is, and is never read back.
ClaimInCase is Json {
  fn put_to(self, edit out: json.Out, levels: format.Levels) {
    match self {
      :held(held) => held.put_to(edit out, levels)
      :cited(cited) => cited.put_to(edit out, levels)
    }
  }

  fn get_from<I: format.Reader of json.In>(edit _input: I, _: format.Levels) -> ClaimInCase? {
    none
  }
}

// A filed claim or a purchase.
data HeldInCase {
  id: Text,
  holder: Text,
  claimed: Span,
  accepted: List<Span>,
  evidence: Text?,
  bought_here: Bool,
  bought_from: Text?,
}

HeldInCase is Json { writes_null = true }

// `holder` and `evidence` are always null.
data CitedInCase {
  id: Text,
  holder: Text? = none,
  claimed: Span,
  accepted: List<Span>,
  evidence: Text? = none,
  owner: Text,
  source: Text,
  sent_by: Text,
}

CitedInCase is Json { writes_null = true }

data StrikeInCase { from: Date, to: Date?, dispute: Text? }
StrikeInCase is Json { writes_null = true }

// `rivals` are the other claims that have, or are waiting for, some of the disputed claim's days.
// `struck` is what was struck out on those same days, and `other_open` is oldest first.
data Case {
  dispute: PublicDispute,
  opened_by: Text,
  contest_reason: Text?,
  disputed_claim: ClaimInCase,
  rivals: List<ClaimInCase>,
  struck: List<StrikeInCase>,
  other_open: List<Text>,
  ruled_by: Text?,
  ruling_reason: Text?,
}

Case is Json {
  disputed_claim as "claim"
  writes_null = true
}

// What the tables have on a case. Its names are added afterwards, since a read of the tables can't
// look up accounts.
data CaseFile {
  dispute: Dispute,
  public_view: PublicDispute,
  disputed: Standing,
  rivals: List<Standing>,
  struck: List<Strike>,
  other_open: List<Text>,
}

// A claim, and the spans for which it stands now.
data Standing { id: Text, row: Claim, accepted: List<Span> }

fn show_case(caller: Staff<Text>, request: Request, id: Str) -> Case {
  database.read(request, state => case_file(state, id)).shown_to(caller)
}

fn case_file(state: State, id: Str) -> CaseFile {
  dispute = error.found(state.disputes.get(id))
  provenance = state.provenances.get(dispute.coin_id) else panic("a dispute's coin is registered")
  disputed = standing(state, provenance, dispute.claim_id)
  days = days_at_stake(dispute, disputed.row, provenance)
  rival_ids = Set.of(provenance.rivals(dispute.claim_id, days).map(period => period.claim_id))
  CaseFile {
    public_view: disputes.public_view(state, id, dispute),
    dispute,
    disputed,
    rivals: rival_ids.map(claim_id => standing(state, provenance, claim_id)),
    struck: provenance.strikes_on(days),
    other_open: provenance.open_disputes.map(other => other.id).filter(other_id => other_id != id),
  }
}

// A dismissed claim has no days left, so its case is about the ones that it asked for.
fn days_at_stake(dispute: Dispute, disputed: Claim, provenance: Provenance) -> List<Span> {
  was_dismissed = dispute.grounds is :conflict and dispute.ruling?.decision == :dismissed
  if was_dismissed { [disputed.span] } else { provenance.spans_at_stake(dispute.claim_id) }
}

fn standing(state: State, provenance: Provenance, claim_id: Str) -> Standing {
  row = state.claims.get(claim_id) else panic("a claim is never removed")
  Standing { id: claim_id, row, accepted: provenance.timeline.spans_of(claim_id) }
}

fn CaseFile.shown_to(self, caller: Staff<Text>) -> Case {
  Case {
    dispute: @public_view,
    opened_by: access.name_for_registrar(caller, @dispute.opener_id),
    contest_reason: match @dispute.grounds {
      :conflict => none
      :contest(reason) => access.statement_for_registrar(caller, reason)
    },
    disputed_claim: @disputed.shown_to(caller),
    rivals: @rivals.map(rival => rival.shown_to(caller)),
    struck: @struck.map(strike => StrikeInCase {
      from: strike.span.from,
      to: strike.span.to,
      dispute: strike.dispute_id,
    }),
    other_open: @other_open,
    ruled_by: @dispute.ruling.map(ruling => access.name_for_registrar(caller, ruling.reason.owner)),
    ruling_reason: @dispute.ruling.map(
      ruling => access.statement_for_registrar(caller, ruling.reason)
    ),
  }
}

fn Standing.shown_to(self, caller: Staff<Text>) -> ClaimInCase {
  claimant = access.name_for_registrar(caller, @row.claimant_id)
  match @row.kind {
    :filed(evidence) => :held(HeldInCase {
      id: @id,
      holder: claimant,
      claimed: @row.span,
      accepted: @accepted,
      evidence: access.statement_for_registrar(caller, evidence),
      bought_here: false,
      bought_from: none,
    })
    :purchase(seller_id) => :held(HeldInCase {
      id: @id,
      holder: claimant,
      claimed: @row.span,
      accepted: @accepted,
      evidence: none,
      bought_here: true,
      bought_from: seller_id.map(id => access.name_for_registrar(caller, id)),
    })
    :citation(stored) => {
      Citation { owner, source } = access.statement_for_registrar(caller, stored)
      :cited(CitedInCase {
        id: @id,
        claimed: @row.span,
        accepted: @accepted,
        owner,
        source,
        sent_by: claimant,
      })
    }
  }
}

// ## Rulings

data NewRuling is Json { decision: Decision, reason: Statement }

fn rule(caller: Staff<Text>, request: Request, id: Str, new: NewRuling) -> Response {
  database.write(request, caller, (state, tx) => {
    reason = Private(access.registrar(tx), new.reason)
    var dispute = error.found(state.disputes.get(id))
    if dispute.ruling is not none {
      fail error.conflict("That dispute has been ruled on.", code: "already_ruled")
    }

    changes.to_coin(edit state, dispute.coin_id, provenance => provenance.rule(id, new.decision))
    dispute.ruling = Ruling { decision: new.decision, reason, ruled_at: tx.now }
    state.disputes.put(id, dispute)
    http.json_of(200, disputes.public_view(state, id, dispute))
  })
}

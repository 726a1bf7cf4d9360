// The routes by which a registrar checks citations.
import error
import json { Json }
import server/http { Request, Response, Staff }
import server/saved_state { Tx }
import server/verbs { Verbs }
import ./access
import ./citations { Citations, CitationView }
import ./claims
import ./paging { Paging }
import ./state { database, State }

pub fn add_routes(edit router: http.Router<Text>) {
  claim before http.Router.adds(_, route, _) { route.entry is :staff }

  router.read("GET /citations", list_waiting)
  router.write("POST /citations/:id/review", review)
}

// Oldest first.
fn list_waiting(caller: Staff<Text>, request: Request, paging: Paging) -> Citations {
  page = database.read(request, state => {
    rows = state.reviews.all_with_key(it => it.status, "waiting")
    rows.page(paging.cursor, paging.limit, (id, _) => {
      row = state.claims.get(id) else panic("each review has a claim")
      :citation(stored) = row.kind else panic("only a citation has a review")
      citation = access.statement_for_registrar(caller, stored)
      (citations.view(state, id, row, citation), row.claimant_id)
    })
  })

  views = page.items.map(((view, sender_id)) => CitationView {
    ..view,
    sent_by: access.name_for_registrar(caller, sender_id),
  })

  Citations { citations: views, next: page.next }
}

pub type Verdict = approved | rejected

data NewReview is Json { decision: Verdict }

pub data Reviewed { status: Verdict, dispute: Text? }
Reviewed is Json { writes_null = true }

fn review(caller: Staff<Text>, request: Request, id: Str, new: NewReview) -> Response {
  database.write(request, caller, (state, tx) => {
    http.json_of(200, save_review(edit state, edit tx, caller, id, new.decision))
  })
}

pub fn save_review(
  edit state: State,
  edit tx: Tx,
  caller: Staff<Text>,
  id: Str,
  verdict: Verdict,
) -> Reviewed {
  spec sent = (old state).claims.row(id)
  claim succeeds
    == (access.is_registrar((old tx).role)
      and (old state).reviews.row(id) is some(:waiting)
      and sent is some(row)
      and row.is_citation()
      and (verdict is :rejected
        or claims.may_file(old state, row.claimant_id, row.coin_id, row.span)))

  // The dates that were sent are accepted, or held back if they conflict.
  claim if succeeds and verdict is :approved {
    sent is some(row)
      and (old state).provenances.row(row.coin_id) is some(earlier)
      and state.provenances.row(row.coin_id) is some(later)
      and if earlier.conflicts_with(row.span) {
        later.open_disputes.any(
          dispute => result.dispute == dispute.id and dispute.issue == :conflict(row.period(id))
        )
      } else {
        result.dispute is none and later.timeline.periods.has(row.period(id))
      }
  }

  claim if verdict is :rejected { identical(state.provenances, (old state).provenances) }

  _ = access.registrar(tx)
  cited = error.found(state.claims.get(id))
  :citation(stored) = cited.kind else fail error.not_found()
  citation = access.statement_for_registrar(caller, stored)
  if state.reviews.get(id) is not some(:waiting) {
    fail error.conflict("That citation has been reviewed.", code: "already_reviewed")
  }

  match verdict {
    :approved => {
      dispute =
        claims.judge(edit state, edit tx, cited.coin_id, cited.claimant_id, cited.period(id))
      state.reviews.put(id, :approved(cited.coin_id, citation))
      Reviewed { status: verdict, dispute }
    }
    :rejected => {
      state.reviews.put(id, :rejected)
      Reviewed { status: verdict, dispute: none }
    }
  }
}

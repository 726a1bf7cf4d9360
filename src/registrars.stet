// The routes that only a registrar may use.
import error
import json { Json }
import server/http { Request, Response, Staff }
import server/private_rows { Private }
import server/verbs { Verbs }
import ./access
import ./changes
import ./disputes
import ./provenance { Decision }
import ./state { database, Ruling, Statement }

pub fn add_routes(edit router: http.Router<Text>) {
  claim before http.Router.adds(_, route, _) { route.entry is :staff }

  router.write("POST /disputes/:id/ruling", rule)
}

data NewRuling is Json { decision: Decision, reason: Statement }

fn rule(caller: Staff<Text>, request: Request, id: Str, new: NewRuling) -> Response {
  database.write(request, caller, (state, tx) => {
    reason = Private(access.registrar(tx), new.reason)
    var dispute = error.found(state.disputes.get(id))
    if dispute.ruling is not none {
      fail error.conflict("That dispute has been ruled on.", code: "already_ruled")
    }

    changes.to_coin(edit state, dispute.coin_id, provenance => provenance.rule(id, new.decision))
    dispute.ruling = Ruling { decision: new.decision, reason, ruled_at: tx.now }
    state.disputes.put(id, dispute)
    http.json_of(200, disputes.public_view(id, dispute))
  })
}

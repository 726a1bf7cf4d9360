import tasks
import server/scenarios
import ./scene {
  cite, cite_farouk, claim_years, contest_year, is_frozen, refusal, register, registrar, rule,
  sign_up, with_server, approve,
}

with scenarios

const accepted = `{"status":"approved","dispute":null}`

test "only a registrar reviews a citation, and only once" {
  decision = each("approved", "rejected")
  with_server(() => {
    (ann, bo, cy, rita) = (sign_up("ann"), sign_up("bo"), sign_up("cy"), registrar())
    sent = cite_farouk(bo, register(ann))
    for collector in [bo, cy] {
      expect collector.get("/citations").status() == 403
      expect scene.review(collector, sent, decision).status() == 403
    }

    expect scene.review(rita, sent, "waiting").status() == 400
    for id in ["unknown", ann.get("/me/claims").text_at("claims.0.id")] {
      expect rita.post("/citations/{id}/review", `{"decision":"approved"}`).status() == 404
    }

    reviewed = scene.review(rita, sent, decision)
    expect reviewed.status() == 200 and reviewed.text_at("status") == decision
    expect reviewed.json_at("dispute") == "null"
    for again in ["approved", "rejected"] {
      expect refusal(scene.review(rita, sent, again)) == "409 already_reviewed"
    }

    expect rita.get("/citations").json_at("citations") == "[]"
    own = bo.get("/me/citations")
    expect own.text_at("citations.0.status") == decision
    expect own.int_at("citations.0.accepted.size") == if decision == "approved" { 1 } else { 0 }
  })
}

test "a registrar's queue has the waiting citations and their senders, oldest first" {
  with_server(() => {
    (coin, bo, cy, rita) = (register(sign_up("ann")), sign_up("bo"), sign_up("cy"), registrar())
    sent = [cy, bo, bo].map(sender => cite_farouk(sender, coin))
    _ = scene.review(rita, sent[1], "rejected")
    first = rita.get("/citations?limit=1")
    expect first.json_at("citations.0")
      == cy.get("/me/citations").json_at("citations.0").trim_suffix("}") + `,"sent_by":"cy"}`

    second = rita.get("/citations?limit=1&cursor={first.text_at("next")}")
    expect second.text_at("citations.0.id") == sent[2].text_at("id")
    expect second.text_at("citations.0.sent_by") == "bo" and second.json_at("next") == "null"
  })
}

test "its sender's three dismissals leave a conflicting citation waiting" {
  with_server(() => {
    (coin, cy, rita) = (register(sign_up("ann")), sign_up("cy"), registrar())
    loses_by_citing = each(false, true)
    for _ in 0..3 {
      dispute = if loses_by_citing {
        approve(rita, cite(cy, coin, "Mehl", "2000", "2001")).text_at("dispute")
      } else {
        contest_year(cy, coin, 2000).text_at("id")
      }

      _ = rule(rita, dispute, "dismissed")
    }

    sent = cite(cy, coin, "Mehl", "1985", "1995")
    expect sent.status() == 201
    expect refusal(approve(rita, sent)) == "409 too_many_dismissed"
    expect rita.get("/citations").text_at("citations.0.id") == sent.text_at("id")
    expect not is_frozen(cy, coin)

    expect scene.review(rita, sent, "rejected").status() == 200
    own = cy.get("/me/citations")
    expect own.text_at("citations.{own.int_at("citations.size") - 1}.status") == "rejected"
    expect approve(rita, cite(cy, coin, "Mehl", "1970", "1980")).body == accepted
  })
}

test "a review meets its sender's limit on disputes, but not their limit on claims" {
  with_server(() => {
    (coin, bo, rita) = (register(sign_up("ann")), sign_up("bo"), registrar())
    sent = List.filled_by(100, _ => cite_farouk(bo, coin))
    expect approve(rita, sent[0]).body == accepted
    disputes = sent[1..11].map(citation => approve(rita, citation).text_at("dispute"))
    expect refusal(approve(rita, sent[11])) == "409 conflict"
    expect rita.get("/citations").text_at("citations.0.id") == sent[11].text_at("id")

    expect scene.review(rita, sent[12], "rejected").status() == 200
    expect refusal(cite_farouk(bo, coin)) == "409 conflict"
    expect rule(rita, disputes[0], "dismissed").status() == 200
    expect approve(rita, sent[11]).status() == 200
  })
}

test "of two reviews and a rival claim at once, one review counts and one period is accepted" {
  with_server(() => {
    (coin, bo, cy, rita) = (register(sign_up("ann")), sign_up("bo"), sign_up("cy"), registrar())
    sent = cite_farouk(bo, coin)
    replies = simulate(only: [], () => tasks.map_index(3, i => match i {
      0 => approve(rita, sent)
      1 => scene.review(rita, sent, "rejected")
      else => claim_years(cy, coin, 1950, 1960)
    }))

    expect replies.map(reply => reply.status()).sorted() == [200, 201, 409]
    expect is_frozen(bo, coin) == (replies[0].status() == 200)
    expect bo.get("/me/citations").int_at("citations.0.accepted.size")
        + cy.get("/me/claims").int_at("claims.0.accepted.size")
      == 1
  })
}

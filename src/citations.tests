import server/scenarios { kill, start }
import ./scene {
  accept, contest_claim, contest_year, rule, approve, cite, cite_farouk, claim_dates, claim_years,
  history, is_frozen, refusal, register, registrar, sign_up, sign_up_in_public, with_server,
}

with scenarios

test "a citation waits in its sender's list, freezes nothing and conflicts with nothing" {
  with_server(() => {
    (ann, bo) = (sign_up_in_public("ann"), sign_up_in_public("bo"))
    coin = register(ann)
    sent = cite_farouk(bo, coin)
    expect sent.status() == 201 and sent.text_at("status") == "waiting"
    expect cite(bo, coin, "B. Max Mehl", "1985", "1995").status() == 201
    kill()
    start([])

    expect history(ann, coin) == "gap ..1990-01-01, ann 1990-01-01.."
    expect claim_years(ann, coin, 1950, 1960).text_at("status") == "accepted"
    expect not is_frozen(ann, coin)

    first = bo.get("/me/citations?limit=1")
    claimed =
      json.object().put("from", "1944-01-01").put("to", "1954-01-01").put("approximate", true)
    expect first.json_at("citations.0")
      == json.object()
        .put("id", sent.text_at("id"))
        .put("coin", coin.trim_prefix("/coins/"))
        .put("owner", "King Farouk")
        .put("source", "Sotheby's 1954, lot 185")
        .put("status", "waiting")
        .object("claimed", claimed)
        .put("accepted", List<Span>())
        .put("disputed", false)
        .finish()

    second = bo.get("/me/citations?limit=1&cursor={first.text_at("next")}")
    expect second.text_at("citations.0.owner") == "B. Max Mehl" and second.json_at("next") == "null"
    expect bo.get("/me/claims").json_at("claims") == "[]"
    expect ann.get("/me/citations").json_at("citations") == "[]"
  })
}

test "an account's name can't be cited, however it's typed" {
  with_server(() => {
    (coin, bo) = (register(sign_up_in_public("ann")), sign_up("bo"))
    for name in ["cy", "José"] { _ = sign_up(name) }
    start([
      "RETIRE_REGISTRAR=rita",
      "REGISTRAR_NAME=sam@example.com",
      "REGISTRAR_PASSWORD=sam password",
    ])
    for owner in [
      " ANN ",
      "\u{a0}ann\t",
      "bo",
      "cy",
      "JOSE\u{301}",
      "rita",
      "Sam@example.com",
      "a\u{200c}n\u{200d}n",
    ] {
      expect refusal(cite(bo, coin, owner, "1944", "1954")) == "409 owner_has_account"
    }

    expect bo.get("/me/citations").json_at("citations") == "[]"
    expect cite(bo, coin, "Ann Smith", "1944", "1954").status() == 201
  })
}

test "a citation needs a coin, a collector, both texts, and days that have ended" {
  with_server(() => {
    (coin, bo, rita) = (register(sign_up("ann")), sign_up("bo"), registrar())
    expect cite_farouk(bo, "/coins/unknown").status() == 404
    expect refusal(cite_farouk(rita, coin)) == "403 collectors_only"
    expect bo.post("{coin}/citations", `{"owner":"Mehl","source":"a book","from":"1944"}`).status()
      == 400
    expect cite(bo, coin, "Mehl", "1944", "1954-13").status() == 400
    for to in ["1954", "2999"] {
      expect refusal(cite(bo, coin, "Mehl", "1954", to)) == "400 bad_dates"
    }

    (owner, source) = ("é".repeat(100), "é".repeat(500))
    bad_texts: List<(Text, Text)> = [
      (" ", source),
      (owner, " "),
      (owner + "é", source),
      (owner, source + "é"),
    ]
    for (bad_owner, bad_source) in bad_texts {
      expect cite(bo, coin, bad_owner, "1944", "1954", bad_source).status() == 400
    }

    for sender in [bo, rita] {
      expect sender.get("/me/citations").json_at("citations") == "[]"
    }

    expect cite(bo, coin, owner, "1944", "1954", source).status() == 201
  })
}

test "citations count toward a collector's 100 claims to a coin" {
  with_server(() => {
    (coin, bo) = (register(sign_up("ann")), sign_up("bo"))
    for _ in 0..100 { expect cite_farouk(bo, coin).status() == 201 }
    expect refusal(cite_farouk(bo, coin)) == "409 conflict"
    expect refusal(claim_years(bo, coin, 1960, 1970)) == "409 conflict"
  })
}

// ## In the record

const with_farouk = "gap ..1944-01-01, King Farouk 1944-01-01..1954-01-01, "
  + "gap 1954-01-01..1990-01-01, ann 1990-01-01.."

test "a history shows an approved citation, whether or not its sender is public" {
  with_server(() => {
    (ann, bo, rita) = (sign_up_in_public("ann"), sign_up_in_public("bo"), registrar())
    coin = register(ann)
    sent = cite_farouk(bo, coin)
    _ = approve(rita, sent)
    _ = scene.review(rita, cite(bo, coin, "Mehl", "1970", "1980"), "rejected")
    expect history(ann, coin) == with_farouk

    shown = ann.get(coin)
    expect shown.json_at("history.1")
      == json.object()
        .put("kind", "cited")
        .put("from", "1944-01-01")
        .put("to", "1954-01-01")
        .put("approximate", true)
        .put("owner", "King Farouk")
        .put("source", "Sotheby's 1954, lot 185")
        .put("claim", sent.text_at("id"))
        .finish()
    expect bo.get("/me/claims").json_at("claims") == "[]"

    scene.set_public(bo, false)
    expect ann.get(coin).body == shown.body
    kill()
    start([])
    expect ann.get(coin).body == shown.body
  })
}

test "cited owners can meet with no gap, and joining under a cited name changes nothing" {
  with_server(() => {
    (ann, bo, cy, rita) = (sign_up("ann"), sign_up_in_public("bo"), sign_up("cy"), registrar())
    coin = register(ann)
    _ = approve(rita, cite_farouk(bo, coin))
    mehl = cite(cy, coin, "B. Max Mehl", "1943-06", "1944")
    namesakes = ["King Farouk", "B. Max Mehl"].map(name => sign_up_in_public(name))
    expect approve(rita, mehl).status() == 200
    expect history(ann, coin)
      == "gap ..1943-06-01, B. Max Mehl 1943-06-01..1944-01-01, "
        + "King Farouk 1944-01-01..1954-01-01, gap 1954-01-01.."
    for namesake in namesakes {
      for list in ["claims", "citations"] {
        expect namesake.get("/me/{list}").json_at(list) == "[]"
      }
    }

    for holder in ["bo", "King+Farouk"] {
      expect ann.get("/coins?holder={holder}").json_at("coins") == "[]"
    }
  })
}

test "a conflicting citation is held as its sender's dispute, and freezes the coin" {
  with_server(() => {
    (ann, bo, cy) = (sign_up_in_public("ann"), sign_up_in_public("bo"), sign_up("cy"))
    (coin, rita) = (register(ann), registrar())
    sent = cite_farouk(bo, coin)
    cys_claim = claim_years(cy, coin, 1950, 1960)
    expect cys_claim.text_at("status") == "accepted"
    expect scene.offer(ann, coin, "bo").status() == 204

    reviewed = approve(rita, sent)
    expect reviewed.text_at("status") == "approved"
    expect history(ann, coin) == "gap ..1990-01-01, ann 1990-01-01.."
    expect refusal(accept(bo, coin)) == "409 frozen"
    expect bo.get("/me/citations").json_at("citations.0.disputed") == "true"

    case = rita.get("/disputes/{reviewed.text_at("dispute")}")
    expect case.text_at("opened_by") == "bo" and case.text_at("claim.sent_by") == "bo"
    expect case.text_at("claim.owner") == "King Farouk"
    expect case.text_at("claim.source") == "Sotheby's 1954, lot 185"
    expect case.json_at("claim.holder") == "null" and case.json_at("claim.evidence") == "null"
    expect case.int_at("rivals.size") == 1
      and case.text_at("rivals.0.id") == cys_claim.text_at("id")
    expect not case.json_at("rivals.0").contains("sent_by")

    _ = rule(rita, reviewed.text_at("dispute"), "upheld")
    expect history(ann, coin) == with_farouk
    expect cy.get("/me/claims").json_at("claims.0.accepted")
      == `[{"from":"1954-01-01","to":"1960-01-01","approximate":true}]`
    expect accept(bo, coin).status() == 200
  })
}

test "a citation can be split and struck out, and sending it again needs a ruling" {
  with_server(() => {
    (ann, bo, cy) = (sign_up_in_public("ann"), sign_up_in_public("bo"), sign_up("cy"))
    (coin, rita) = (register(ann), registrar())
    sent = cite_farouk(bo, coin)
    id = sent.text_at("id")
    expect refusal(contest_claim(ann, coin, id)) == "404 no_such_claim"
    _ = approve(rita, sent)

    cys_claim = claim_dates(cy, coin, "1948", "1950")
    case = rita.get("/disputes/{cys_claim.text_at("dispute")}")
    expect case.text_at("rivals.0.sent_by") == "bo" and case.json_at("rivals.0.holder") == "null"
    _ = rule(rita, cys_claim.text_at("dispute"), "upheld")
    expect history(ann, coin) == with_farouk.replace(
      "..1954-01-01",
      "..1948-01-01, gap 1948-01-01..1950-01-01, King Farouk 1950-01-01..1954-01-01",
    )
    for at in [1, 3] { expect ann.get(coin).text_at("history.{at}.claim") == id }

    scene.set_public(bo, false)
    contest = if each(true, false) {
      contest_claim(ann, coin, id)
    } else {
      contest_year(ann, coin, 1951)
    }

    expect contest.status() == 201 and contest.text_at("claim") == id
    _ = rule(rita, contest.text_at("id"), "upheld")
    expect history(ann, coin) == "gap ..1990-01-01, ann 1990-01-01.."
    own = bo.get("/me/citations")
    expect own.text_at("citations.0.status") == "approved"
      and own.json_at("citations.0.accepted") == "[]"

    resent = cite_farouk(bo, coin)
    again = rita.get("/disputes/{approve(rita, resent).text_at("dispute")}")
    expect again.int_at("rivals.size") == 1 and again.text_at("rivals.0.holder") == "cy"
    expect again.int_at("struck.size") == 2
    expect ann.get("{coin}/disputes").text_at("disputes.2.claim") == resent.text_at("id")
  })
}

test "an upheld citation of all the holder's past days leaves them the coin and their offer" {
  with_server(() => {
    (ann, bo, rita) = (sign_up_in_public("ann"), sign_up("bo"), registrar())
    coin = register(ann)
    _ = scene.offer(ann, coin, "bo")
    _ = rule(
      rita,
      approve(rita, cite(bo, coin, "Mehl", "1980", "2027-03")).text_at("dispute"),
      "upheld",
    )
    expect history(ann, coin) == "gap ..1980-01-01, Mehl 1980-01-01..2027-03-01, ann 2027-03-01.."
    expect accept(bo, coin).status() == 200
  })
}

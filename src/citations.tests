import server/scenarios { kill, start }
import ./scene {
  approve, cite, cite_farouk, claim_years, history, is_frozen, refusal, register, registrar,
  sign_up, sign_up_in_public, with_server,
}

with scenarios

test "a citation waits in its sender's list, freezes nothing and conflicts with nothing" {
  with_server(() => {
    (ann, bo) = (sign_up_in_public("ann"), sign_up_in_public("bo"))
    coin = register(ann)
    sent = cite_farouk(bo, coin)
    expect sent.status() == 201 and sent.text_at("status") == "waiting"
    expect cite(bo, coin, "B. Max Mehl", "1985", "1995").status() == 201
    kill()
    start([])

    expect history(ann, coin) == "gap ..1990-01-01, ann 1990-01-01.."
    expect claim_years(ann, coin, 1950, 1960).text_at("status") == "accepted"
    expect not is_frozen(ann, coin)

    first = bo.get("/me/citations?limit=1")
    claimed =
      json.object().put("from", "1944-01-01").put("to", "1954-01-01").put("approximate", true)
    expect first.json_at("citations.0")
      == json.object()
        .put("id", sent.text_at("id"))
        .put("coin", coin.trim_prefix("/coins/"))
        .put("owner", "King Farouk")
        .put("source", "Sotheby's 1954, lot 185")
        .put("status", "waiting")
        .object("claimed", claimed)
        .put("accepted", List<Span>())
        .put("disputed", false)
        .finish()

    second = bo.get("/me/citations?limit=1&cursor={first.text_at("next")}")
    expect second.text_at("citations.0.owner") == "B. Max Mehl" and second.json_at("next") == "null"
    expect bo.get("/me/claims").json_at("claims") == "[]"
    expect ann.get("/me/citations").json_at("citations") == "[]"
  })
}

test "an account's name can't be cited, however it's typed" {
  with_server(() => {
    (coin, bo) = (register(sign_up_in_public("ann")), sign_up("bo"))
    for name in ["cy", "José"] { _ = sign_up(name) }
    start([
      "RETIRE_REGISTRAR=rita",
      "REGISTRAR_NAME=sam@example.com",
      "REGISTRAR_PASSWORD=sam password",
    ])
    for owner in [" ANN ", "\u{a0}ann\t", "bo", "cy", "JOSE\u{301}", "rita", "Sam@example.com"] {
      expect refusal(cite(bo, coin, owner, "1944", "1954")) == "409 owner_has_account"
    }

    expect bo.get("/me/citations").json_at("citations") == "[]"
    expect cite(bo, coin, "Ann Smith", "1944", "1954").status() == 201
  })
}

test "a citation needs a coin, a collector, both texts, and days that have ended" {
  with_server(() => {
    (coin, bo, rita) = (register(sign_up("ann")), sign_up("bo"), registrar())
    expect cite_farouk(bo, "/coins/unknown").status() == 404
    expect refusal(cite_farouk(rita, coin)) == "403 collectors_only"
    expect bo.post("{coin}/citations", `{"owner":"Mehl","source":"a book","from":"1944"}`).status()
      == 400
    expect cite(bo, coin, "Mehl", "1944", "1954-13").status() == 400
    for to in ["1954", "2999"] {
      expect refusal(cite(bo, coin, "Mehl", "1954", to)) == "400 bad_dates"
    }

    (owner, source) = ("é".repeat(100), "é".repeat(500))
    bad_texts: List<(Text, Text)> = [
      (" ", source),
      (owner, " "),
      (owner + "é", source),
      (owner, source + "é"),
    ]
    for (bad_owner, bad_source) in bad_texts {
      expect cite(bo, coin, bad_owner, "1944", "1954", bad_source).status() == 400
    }

    for sender in [bo, rita] {
      expect sender.get("/me/citations").json_at("citations") == "[]"
    }

    expect cite(bo, coin, owner, "1944", "1954", source).status() == 201
  })
}

test "citations count toward a collector's 100 claims to a coin" {
  with_server(() => {
    (coin, bo) = (register(sign_up("ann")), sign_up("bo"))
    for _ in 0..100 { expect cite_farouk(bo, coin).status() == 201 }
    expect refusal(cite_farouk(bo, coin)) == "409 conflict"
    expect refusal(claim_years(bo, coin, 1960, 1970)) == "409 conflict"
  })
}

// ## In the record

const with_farouk = "gap ..1944-01-01, King Farouk 1944-01-01..1954-01-01, "
  + "gap 1954-01-01..1990-01-01, ann 1990-01-01.."

test "a history shows an approved citation, whether or not its sender is public" {
  with_server(() => {
    (ann, bo, rita) = (sign_up_in_public("ann"), sign_up_in_public("bo"), registrar())
    coin = register(ann)
    sent = cite_farouk(bo, coin)
    _ = approve(rita, sent)
    _ = scene.review(rita, cite(bo, coin, "Mehl", "1970", "1980"), "rejected")
    expect history(ann, coin) == with_farouk

    shown = ann.get(coin)
    expect shown.json_at("history.1")
      == json.object()
        .put("kind", "cited")
        .put("from", "1944-01-01")
        .put("to", "1954-01-01")
        .put("approximate", true)
        .put("owner", "King Farouk")
        .put("source", "Sotheby's 1954, lot 185")
        .put("claim", sent.text_at("id"))
        .finish()
    expect bo.get("/me/claims").json_at("claims") == "[]"

    scene.set_public(bo, false)
    expect ann.get(coin).body == shown.body
    kill()
    start([])
    expect ann.get(coin).body == shown.body
  })
}

test "cited owners can meet with no gap, and joining under a cited name changes nothing" {
  with_server(() => {
    (ann, bo, cy, rita) = (sign_up("ann"), sign_up_in_public("bo"), sign_up("cy"), registrar())
    coin = register(ann)
    _ = approve(rita, cite_farouk(bo, coin))
    mehl = cite(cy, coin, "B. Max Mehl", "1943-06", "1944")
    namesakes = ["King Farouk", "B. Max Mehl"].map(name => sign_up_in_public(name))
    expect approve(rita, mehl).status() == 200
    expect history(ann, coin)
      == "gap ..1943-06-01, B. Max Mehl 1943-06-01..1944-01-01, "
        + "King Farouk 1944-01-01..1954-01-01, gap 1954-01-01.."
    for namesake in namesakes {
      for list in ["claims", "citations"] {
        expect namesake.get("/me/{list}").json_at(list) == "[]"
      }
    }

    for holder in ["bo", "King+Farouk"] {
      expect ann.get("/coins?holder={holder}").json_at("coins") == "[]"
    }
  })
}

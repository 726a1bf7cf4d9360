// Tests of which periods a ruling makes approximate, in each reply that shows them.
import json
import server/scenarios { kill, start, TestClient }
import ./scene {
  approve, Cast, cite_farouk, claim_dates, contest_claim, history, rule, sell, set_up, sign_up,
  with_server,
}

with scenarios

// The `approximate` of each item in the history that isn't a gap.
fn marks(client: TestClient, coin: Str) -> List<Bool> {
  reply = json.parse(client.get(coin).body)
  reply.at("history").items().filter_map(item => item.at("approximate").opt_bool())
}

test "a period that's cut at a guessed date is approximate, even after a sale and a restart" {
  with_server(() => {
    Cast { ann, bo, di, rita, coin } = set_up(held_since: "1990-05-01")
    _ = rule(rita, claim_dates(sign_up("pat"), coin, "1980", "1995").text_at("dispute"), "upheld")
    expect history(di, coin) == "gap ..1995-01-01, ann 1995-01-01.."
    expect marks(di, coin) == [true]
    expect ann.get("/me/claims").json_at("claims.0.accepted")
      == `[{"from":"1995-01-01","to":null,"approximate":true}]`

    sell(ann, coin, bo)
    if each(false, true) {
      kill()
      start([])
    }

    expect marks(di, coin) == [true, false]
    case = rita.get("/disputes/{scene.contest_year(di, coin, 2000).text_at("id")}")
    for (reply, item) in [(ann.get("/me/claims"), "claims.0"), (case, "claim")] {
      expect reply.json_at("{item}.claimed")
        == `{"from":"1990-05-01","to":null,"approximate":false}`
      expect reply.json_at("{item}.accepted")
        == `[{"from":"1995-01-01","to":"2027-03-01","approximate":true}]`
    }
  })
}

test "only an approximate winner makes anything approximate, and only the period that it cuts" {
  (from, to, approximate, decision, expected): (Text, Text, Bool, Text, List<Bool>) = each(
    ("1995", "2000", false, "upheld", [false, true, true, true]),
    ("1995-01-01", "2000-01-01", false, "upheld", [false, false, false, false]),
    ("1995-01-01", "2000-01-01", true, "upheld", [false, true, true, true]),
    ("1995", "2000", false, "dismissed", [false, false]),
    ("1990-05", "2000", false, "upheld", [false, true, true]),  // This only meets Di's period.
  )
  with_server(() => {
    Cast { bo, di, rita, coin, .. } = set_up(held_since: "1990-05-01")
    expect claim_dates(di, coin, "1980-01-01", "1990-05-01").text_at("status") == "accepted"
    _ = rule(rita, claim_dates(bo, coin, from, to, approximate).text_at("dispute"), decision)
    expect marks(di, coin) == expected
  })
}

test "a claim's other periods stay exact, and an exact winner makes none exact again" {
  with_server(() => {
    Cast { bo, di, rita, coin, .. } = set_up(held_since: "1990-05-01")
    for (from, to) in [
      ("1995-01-01", "2000-01-01"),
      ("2005", "2010"),
      ("2004-01-01", "2011-01-01"),
    ] {
      _ = rule(rita, claim_dates(bo, coin, from, to).text_at("dispute"), "upheld")
    }

    expect history(di, coin)
      == "gap ..1990-05-01, ann 1990-05-01..1995-01-01, bo 1995-01-01..2000-01-01, "
        + "ann 2000-01-01..2004-01-01, bo 2004-01-01..2011-01-01, ann 2011-01-01.."
    expect marks(di, coin) == [false, false, true, false, true]
  })
}

test "a period that a citation has cut stays approximate once the citation is struck out" {
  with_server(() => {
    Cast { ann, bo, di, rita, coin } = set_up(held_since: "1990-05-01")
    expect claim_dates(bo, coin, "1950-06-01", "1960-06-01").text_at("status") == "accepted"
    sent = cite_farouk(di, coin)
    _ = rule(rita, approve(rita, sent).text_at("dispute"), "upheld")
    later = "bo 1954-01-01..1960-06-01, gap 1960-06-01..1990-05-01, ann 1990-05-01.."
    expect history(di, coin) == "gap ..1944-01-01, King Farouk 1944-01-01..1954-01-01, {later}"
    expect marks(di, coin) == [true, true, false]

    _ = rule(rita, contest_claim(ann, coin, sent.text_at("id")).text_at("id"), "upheld")
    expect history(di, coin) == "gap ..1954-01-01, {later}"
    expect marks(di, coin) == [true, false]
  })
}

test "a cited period that's cut at a guessed date is approximate too" {
  with_server(() => {
    Cast { bo, di, rita, coin, .. } = set_up(held_since: "1990-05-01")
    _ = approve(rita, scene.cite(di, coin, "Mehl", "1940-02-03", "1950-02-03"))
    _ = rule(rita, claim_dates(bo, coin, "1945", "1955").text_at("dispute"), "upheld")
    expect marks(di, coin) == [true, true, false]
    expect di.get("/me/citations").json_at("citations.0.accepted")
      == `[{"from":"1940-02-03","to":"1945-01-01","approximate":true}]`
  })
}

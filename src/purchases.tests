// Tests of `bought_here` and `bought_from`, in each reply that has them.
import server/scenarios { day, kill, move_clock, start, TestClient }
import ./scene {
  approve, Cast, cite_farouk, claim_dates, claim_years, contest_year, history, offer, own_purchases,
  purchase, purchases, rule, sell, set_public, set_up, shown_purchases, with_server,
}

with scenarios

test "an accepted offer makes a purchase, which outlasts a restart, and a declined one doesn't" {
  with_server(() => {
    Cast { ann, bo, di, coin, .. } = set_up()
    expect shown_purchases(di, coin) == "- (false, null)"
    expect own_purchases(ann) == "(false, null)"

    _ = offer(ann, coin, "di")
    expect di.delete("{coin}/offer").status() == 204
    sell(ann, coin, bo)
    if each(false, true) {
      kill()
      start([])
    }

    expect history(di, coin) == "gap ..1990-01-01, ann 1990-01-01..2027-03-01, bo 2027-03-01.."
    expect shown_purchases(di, coin) == `- (false, null) (true, "ann")`
    expect own_purchases(bo) == `(true, "ann")`
    expect own_purchases(di) == ""
  })
}

test "each sale of one day has its own seller" {
  with_server(() => {
    Cast { ann, bo, di, coin, .. } = set_up()
    sell(ann, coin, bo)
    sell(bo, coin, di)
    sell(di, coin, ann)
    expect shown_purchases(di, coin) == `- (false, null) (true, "ann") (true, "bo") (true, "di")`
    expect own_purchases(ann) == `(false, null) (true, "di")`
  })
}

test "collectors are shown a seller's name only while it's public" {
  with_server(() => {
    Cast { ann, bo, di, rita, coin } = set_up()
    set_public(ann, each(false, true))
    sell(ann, coin, bo)

    set_public(ann, false)
    for reader in [ann, bo, di, rita] { expect shown_purchases(reader, coin) == "- (true, null)" }
    expect own_purchases(bo) == "(true, null)"

    set_public(ann, true)
    expect shown_purchases(di, coin) == `- (false, null) (true, "ann")`
    expect own_purchases(bo) == `(true, "ann")`
  })
}

test "a private buyer's purchase is a plain gap, and is in their own claims" {
  with_server(() => {
    Cast { ann, bo, di, coin, .. } = set_up()
    set_public(bo, false)
    sell(ann, coin, bo)
    expect shown_purchases(ann, coin) == "- (false, null) -"
    expect own_purchases(bo) == `(true, "ann")`

    sell(bo, coin, di)
    expect shown_purchases(ann, coin) == "- (false, null) - (true, null)"
  })
}

test "a filed claim is no purchase, whatever its evidence says, and a cited item has neither field" {
  with_server(() => {
    Cast { bo, di, rita, coin, .. } = set_up()
    _ = claim_dates(
      bo,
      coin,
      "1980-01-01",
      "1990-01-01",
      evidence: "Bought from di, and sold to ann",
    )
    _ = approve(rita, cite_farouk(di, coin))
    expect history(di, coin)
      == "gap ..1944-01-01, King Farouk 1944-01-01..1954-01-01, gap 1954-01-01..1980-01-01, "
        + "bo 1980-01-01..1990-01-01, ann 1990-01-01.."
    expect shown_purchases(di, coin) == "- - - (false, null) (false, null)"
  })
}

test "a purchase keeps a seller who was struck out, and a search doesn't find them by it" {
  with_server(() => {
    Cast { ann, bo, di, rita, coin } = set_up()
    sell(ann, coin, bo)
    _ = rule(rita, contest_year(di, coin, 1990).text_at("id"), "upheld")
    expect history(di, coin) == "gap ..2027-03-01, bo 2027-03-01.."
    expect shown_purchases(di, coin) == `- (true, "ann")`
    expect di.get("/coins?holder=ann").int_at("coins.size") == 0
    expect di.get("/coins?holder=bo").int_at("coins.size") == 1

    set_public(ann, false)
    expect shown_purchases(di, coin) == "- (true, null)"
  })
}

test "whoever is awarded the days before a sale doesn't become its seller" {
  with_server(() => {
    Cast { ann, bo, di, rita, coin } = set_up()
    sell(ann, coin, bo)
    filed = claim_dates(di, coin, "2000-01-01", "2027-03-01")
    _ = rule(rita, filed.text_at("dispute"), "upheld")
    expect history(di, coin)
      == "gap ..1990-01-01, ann 1990-01-01..2000-01-01, di 2000-01-01..2027-03-01, bo 2027-03-01.."
    expect shown_purchases(di, coin) == `- (false, null) (false, null) (true, "ann")`
  })
}

test "each part of a purchase that a ruling splits has both fields" {
  with_server(() => {
    Cast { ann, bo, di, rita, coin } = set_up()
    sell(ann, coin, bo)
    move_clock(day * 3)
    filed = claim_dates(di, coin, "2027-03-02", "2027-03-03")
    _ = rule(rita, filed.text_at("dispute"), "upheld")
    expect shown_purchases(di, coin) == `- (false, null) (true, "ann") (false, null) (true, "ann")`
  })
}

test "a case marks purchases, and one that loses all its days is still a purchase" {
  with_server(() => {
    Cast { ann, bo, di, rita, coin } = set_up()
    sell(ann, coin, bo)
    dispute = claim_years(di, coin, 2000, none).text_at("dispute")
    case = rita.get("/disputes/{dispute}")
    expect purchase(case.json_at("claim")) == "(false, null)"
    expect case.text_at("rivals.0.holder") == "ann" and case.text_at("rivals.1.holder") == "bo"
    expect purchases(case, "rivals") == `(false, null) (true, "ann")`

    _ = rule(rita, dispute, "upheld")
    expect history(di, coin) == "gap ..1990-01-01, ann 1990-01-01..2000-01-01, di 2000-01-01.."
    expect shown_purchases(di, coin) == "- (false, null) (false, null)"
    expect own_purchases(bo) == `(true, "ann")`
    expect bo.get("/me/claims").json_at("claims.0.accepted") == "[]"
  })
}

test "a case names a private seller" {
  with_server(() => {
    Cast { ann, bo, di, rita, coin } = set_up()
    set_public(ann, false)
    sell(ann, coin, bo)
    contest = rita.get("/disputes/{scene.contest_day(di, coin, scene.today).text_at("id")}")
    expect purchase(contest.json_at("claim")) == `(true, "ann")`

    conflict = rita.get("/disputes/{claim_years(di, coin, 2000, none).text_at("dispute")}")
    expect purchases(conflict, "rivals") == `(false, null) (true, "ann")`
  })
}

test "a citation has neither field in a case, as its claim or as a rival" {
  with_server(() => {
    Cast { bo, di, rita, coin, .. } = set_up()
    _ = approve(rita, cite_farouk(bo, coin))
    case = rita.get("/disputes/{approve(rita, cite_farouk(di, coin)).text_at("dispute")}")
    expect purchase(case.json_at("claim")) == "-" and purchases(case, "rivals") == "-"
  })
}

import tasks
import server/scenarios
import ./scene {
  accept, Cast, claim_dates, claim_years, contest_claim, contest_day, contest_year, history,
  is_frozen, offer, refusal, register, registrar, rule, sell, set_up, sign_up, sign_up_in_public,
  with_server,
}

with scenarios

test "a contested claim stands while its coin is frozen" {
  with_server(() => {
    (ann, bo) = (sign_up_in_public("ann"), sign_up("bo"))
    coin = register(ann)
    claim_id = bo.get(coin).text_at("history.1.claim")
    body = json.object().put("claim", claim_id).put("reason", "it was stolen").finish()
    expect bo.post("{coin}/disputes", body).status() == 201
    expect is_frozen(bo, coin)
    expect history(bo, coin) == "gap ..1990-01-01, ann 1990-01-01.."
    expect ann.get("/me/claims").json_at("claims.0.disputed") == "true"

    // A claim can only be contested on its own coin.
    expect refusal(bo.post("{register(ann)}/disputes", body)) == "404 no_such_claim"
  })
}

test "a private claim is contested by a day, and a handover's day is the new holder's" {
  with_server(() => {
    (ann, bo, cy) = (sign_up("ann"), sign_up("bo"), sign_up("cy"))
    coin = register(ann)
    _ = claim_years(bo, coin, 1980, 1990)
    expect refusal(contest_year(cy, coin, 1979)) == "404 no_such_claim"
    expect not is_frozen(cy, coin)
    expect contest_year(cy, coin, 1990).status() == 201
    expect ann.get("/me/claims").json_at("claims.0.disputed") == "true"
    expect bo.get("/me/claims").json_at("claims.0.disputed") == "false"
  })
}

test "a contest needs a collector and exactly one target" {
  with_server(() => {
    ann = sign_up("ann")
    coin = register(ann)
    expect refusal(contest_year(registrar(), coin, 1990)) == "403 collectors_only"
    for body in [`{"reason":"no"}`, `{"claim":"a","day":"1990-01-01","reason":"no"}`] {
      expect refusal(ann.post("{coin}/disputes", body)) == "400 bad_target"
    }
  })
}

test "a contest of a future day is refused and freezes nothing, but today can be contested" {
  with_server(() => {
    (ann, bo, pat) = (sign_up_in_public("ann"), sign_up_in_public("bo"), sign_up("pat"))
    coin = register(ann)
    _ = offer(ann, coin, "bo")
    for day in ["2027-03-02", "2995-01-01", "9999-12-31"] {
      expect refusal(contest_day(pat, coin, day)) == "400 bad_dates"
    }

    expect pat.get("{coin}/disputes").json_at("disputes") == "[]"
    expect not is_frozen(pat, coin)
    expect accept(bo, coin).status() == 200
    expect contest_day(pat, coin, scene.today).status() == 201
  })
}

test "a coin's disputes are listed in order, a page at a time" {
  with_server(() => {
    (ann, bo) = (sign_up("ann"), sign_up("bo"))
    coin = register(ann)
    _ = claim_years(bo, coin, 1980, none)
    _ = contest_year(bo, coin, 1990)
    first = ann.get("{coin}/disputes?limit=1")
    second = ann.get("{coin}/disputes?limit=1&cursor={first.text_at("next")}")
    expect first.text_at("disputes.0.kind") == "conflict"
    expect second.text_at("disputes.0.kind") == "contest" and second.json_at("next") == "null"
    expect ann.get("/coins/unknown/disputes").status() == 404
  })
}

test "a collector's eleventh open dispute about a coin waits for a ruling" {
  with_server(() => {
    (coin, bo) = (register(sign_up("ann")), sign_up("bo"))
    ids = List.filled_by(10, _ => contest_year(bo, coin, 1990).text_at("id"))
    expect refusal(contest_year(bo, coin, 1990)) == "409 conflict"
    _ = rule(registrar(), ids[0], "dismissed")
    expect contest_year(bo, coin, 1990).status() == 201
  })
}

test "after three dismissals, a collector can't freeze that coin again" {
  with_server(() => {
    (ann, bo, cy, rita) = (sign_up("ann"), sign_up("bo"), sign_up("cy"), registrar())
    coin = register(ann)
    _ = offer(ann, coin, "bo")
    for _ in 0..2 {
      _ = rule(rita, contest_year(cy, coin, 2000).text_at("id"), "dismissed")
    }

    _ = rule(rita, claim_years(cy, coin, 1985, 1995).text_at("dispute"), "dismissed")

    expect refusal(contest_year(cy, coin, 2000)) == "409 too_many_dismissed"
    expect refusal(claim_years(cy, coin, 1985, 1995)) == "409 too_many_dismissed"
    expect not is_frozen(cy, coin)
    expect cy.get("{coin}/disputes").int_at("disputes.size") == 3
    expect cy.get("/me/claims").int_at("claims.size") == 1

    // None of these opens a dispute about that coin.
    expect refusal(contest_year(cy, coin, 1975)) == "404 no_such_claim"
    expect claim_years(cy, coin, 1970, 1980).text_at("status") == "accepted"
    expect accept(bo, coin).status() == 200
    expect contest_year(cy, register(ann), 2000).status() == 201
  })
}

test "three dismissals are the last thing that a contest is refused for" {
  with_server(() => {
    Cast { bo, rita, coin, .. } = set_up()
    hidden_id = claim_dates(sign_up("pat"), coin, "1970", "1980").text_at("id")
    for _ in 0..3 {
      _ = rule(rita, contest_year(bo, coin, 1995).text_at("id"), "dismissed")
    }

    expect refusal(contest_year(bo, coin, 2995)) == "400 bad_dates"
    expect refusal(contest_year(bo, coin, 1900)) == "404 no_such_claim"
    expect refusal(contest_claim(bo, coin, hidden_id)) == "404 no_such_claim"
    both = json.object().put("claim", hidden_id).put("day", "1975-01-01").put("reason", "no")
    expect refusal(bo.post("{coin}/disputes", both.finish())) == "400 bad_target"
    expect refusal(contest_year(bo, coin, 1975)) == "409 too_many_dismissed"
  })
}

test "three dismissals don't end an open dispute, or bind the coin's holder" {
  with_server(() => {
    (ann, cy, rita) = (sign_up("ann"), sign_up("cy"), registrar())
    coin = register(ann)
    ids = List.filled_by(4, _ => contest_year(cy, coin, 2000).text_at("id"))
    for id in ids[..3] { _ = rule(rita, id, "dismissed") }
    expect is_frozen(cy, coin)
    expect refusal(contest_year(cy, coin, 2000)) == "409 too_many_dismissed"

    expect rule(rita, ids[3], "dismissed").status() == 200
    sell(ann, coin, cy)
    expect contest_year(cy, coin, 2000).status() == 201
  })
}

test "a contest that's sent during a third dismissal either comes before it or is refused" {
  with_server(() => {
    (coin, cy, rita) = (register(sign_up("ann")), sign_up("cy"), registrar())
    ids = List.filled_by(3, _ => contest_year(cy, coin, 2000).text_at("id"))
    for id in ids[..2] { _ = rule(rita, id, "dismissed") }
    (_, fourth) = simulate(
      only: [],
      () => tasks.all(() => rule(rita, ids[2], "dismissed"), () => contest_year(cy, coin, 2000)),
    )

    if is_frozen(cy, coin) {
      expect fourth.status() == 201
    } else {
      expect refusal(fourth) == "409 too_many_dismissed"
    }

    expect refusal(contest_year(cy, coin, 2000)) == "409 too_many_dismissed"
  })
}

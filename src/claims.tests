import tasks
import server/scenarios { kill, start }
import ./scene {
  claim_dates, claim_years, history, is_frozen, refusal, register, registrar, sign_up,
  sign_up_in_public, with_server,
}

with scenarios

test "registering a coin makes a claim, which survives a crash" {
  with_server(() => {
    ann = sign_up("ann")
    _ = register(ann)
    kill()
    start([])

    own = ann.get("/me/claims")
    expect own.json_at("claims.0.accepted")
      == `[{"from":"1990-01-01","to":null,"approximate":false}]`
    expect own.text_at("claims.0.evidence") == "an invoice"
    expect sign_up("bo").get("/me/claims").int_at("claims.size") == 0
  })
}

test "a claim to free days is accepted" {
  with_server(() => {
    (ann, bo) = (sign_up_in_public("ann"), sign_up_in_public("bo"))
    coin = register(ann)
    claimed = claim_dates(bo, coin, "1980-01-01", "1990-01-01", approximate: true)
    expect claimed.status() == 201 and claimed.text_at("status") == "accepted"
    expect history(ann, coin) == "gap ..1980-01-01, bo 1980-01-01..1990-01-01, ann 1990-01-01.."
    expect ann.get(coin).json_at("history.1.approximate") == "true"
    expect not is_frozen(ann, coin)
  })
}

test "a conflicting claim is held back as a dispute" {
  with_server(() => {
    (ann, bo) = (sign_up_in_public("ann"), sign_up_in_public("bo"))
    coin = register(ann)
    claimed = claim_dates(bo, coin, "1980-01-01", "1990-01-02")
    expect claimed.status() == 201 and claimed.text_at("status") == "disputed"
    expect history(ann, coin) == "gap ..1990-01-01, ann 1990-01-01.."
    expect is_frozen(ann, coin)
    expect bo.get("/me/claims").json_at("claims.0.accepted") == "[]"
    for party in [ann, bo] {
      expect party.get("/me/claims").json_at("claims.0.disputed") == "true"
    }

    // Nobody can take the days that Bo is waiting for.
    expect claim_years(sign_up("cy"), coin, 1981, 1982).text_at("status") == "disputed"
  })
}

test "a claim needs a coin, a collector, and at least a day in the past" {
  with_server(() => {
    ann = sign_up("ann")
    coin = register(ann)
    expect claim_years(ann, "/coins/unknown", 1950, 1960).status() == 404
    expect refusal(claim_years(registrar(), coin, 1950, 1960)) == "403 collectors_only"
    for (from, to) in [(1960, 1950), (1960, 1960), (1950, 9999)] {
      expect refusal(claim_years(ann, coin, from, to)) == "400 bad_dates"
    }
  })
}

test "of three claims to the same days at once, one is accepted" {
  with_server(() => {
    coin = register(sign_up("ann"))
    rivals = ["bo", "cy", "di"].map(name => sign_up(name))
    replies = simulate(
      only: [],
      () => tasks.map_index(3, i => claim_years(rivals[i], coin, 1950, 1960 + i)),
    )
    expect replies.map(reply => reply.text_at("status")).sorted()
      == ["accepted", "disputed", "disputed"]
  })
}

test "a year or a month at either end makes a claim approximate" {
  (from, to, approximate) = each(
    ("1950", "1960-02-01", "true"),
    ("1950-01-01", "1960-02", "true"),
    ("1950-01-01", "1960-02-01", "false"),
  )
  with_server(() => {
    (coin, bo) = (register(sign_up("ann")), sign_up("bo"))
    expect claim_dates(bo, coin, from, to).status() == 201
    expect bo.get("/me/claims").json_at("claims.0.claimed")
      == `{"from":"1950-01-01","to":"1960-02-01","approximate":A}`.replace("A", approximate)
  })
}

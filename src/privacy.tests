// Tests that nothing a collector is sent says who a private holder is.
import server/scenarios { anonymous, Reply, TestClient }
import server/two_worlds
import ./scene {
  accept, claim_years, contest_claim, contest_year, offer, register, registrar, rule, set_public,
  sign_up, sign_up_in_public, with_server,
}

with scenarios

// Does everything that a holder can, on a coin of their own and on Bo's. The reply has their coin.
fn collect(holder: TestClient, bo: TestClient, rita: TestClient, bos_coin: Str) -> Reply {
  coin = register(holder)
  expect claim_years(holder, bos_coin, 1950, 1960).text_at("status") == "accepted"
  _ = rule(rita, claim_years(holder, bos_coin, 1995, 2000).text_at("dispute"), "upheld")
  expect contest_year(holder, bos_coin, 1990).status() == 201
  expect claim_years(holder, bos_coin, 1980, none).text_at("status") == "disputed"

  sold = register(holder)
  _ = offer(holder, sold, "bo")
  expect accept(bo, sold).status() == 200
  expect offer(holder, coin, "bo").status() == 204
  holder.get(coin)
}

// Ann collects in one world and Cy in the other. Then Bo and a guest try every route, and have to
// be sent the same bytes in both.
test "nobody can tell one private holder from another" {
  set_time_limit(5m)
  two_worlds.run(with_server, worlds => {
    (ann, cy, bo, rita) = (sign_up("ann"), sign_up("cy"), sign_up_in_public("bo"), registrar())
    bos_coin = register(bo)
    coin = worlds
      .secretly_either(
        owner: ann,
        outsiders: [bo, anonymous()],
        () => collect(ann, bo, rita, bos_coin),
        () => collect(cy, bo, rita, bos_coin),
      )
      .text_at("id")

    worlds.also_get(["/coins?holder=ann", "/coins?holder=cy", "/coins?q=ann", "/coins?q=invoice"])
    for name in ["ann", "cy"] {
      _ = offer(bo, "/coins/{coin}", name)
      _ = offer(bo, bos_coin, name)
    }

    _ = claim_years(bo, "/coins/{coin}", 1980, none)
    _ = contest_year(bo, "/coins/{coin}", 1990)
    _ = accept(bo, "/coins/{coin}")
  })
}

test "a holder who turns private leaves no name, evidence or reason in what others read" {
  with_server(() => {
    (holder, bo) = (sign_up_in_public("annabel"), sign_up_in_public("bo"))
    bos_coin = register(bo)
    coin = "/coins/{collect(holder, bo, registrar(), bos_coin).text_at("id")}"
    paths: List<Text> = [coin, bos_coin, "/me/offers"]
    for path in paths { expect bo.get(path).contains("annabel") }

    set_public(holder, false)
    for path in paths + ["{bos_coin}/disputes", "/me/claims", "/coins", "/coins?holder=annabel"] {
      reply = bo.get(path)
      expect reply.status() == 200
      for secret in ["annabel", "catalog", "forged", "papers"] { expect not reply.contains(secret) }
    }
  })
}

test "a contest doesn't confirm that someone who turned private still holds the coin" {
  with_server(() => {
    (ann, bo) = (sign_up_in_public("ann"), sign_up("bo"))
    coin = register(ann)
    anns_claim = bo.get(coin).text_at("history.1.claim")
    expect contest_year(bo, coin, 2027).text_at("claim") == anns_claim

    set_public(ann, false)
    expect contest_year(bo, coin, 2027).json_at("claim") == "null"
    expect not bo.get("{coin}/disputes").contains(anns_claim)
  })
}

test "a remembered id doesn't show whether the claim of someone who turned private still stands" {
  with_server(() => {
    (ann, bo) = (sign_up_in_public("ann"), sign_up("bo"))
    coin = register(ann)
    anns_claim = bo.get(coin).text_at("history.1.claim")
    set_public(ann, false)
    expect contest_claim(bo, coin, anns_claim).body == contest_claim(bo, coin, "unknown").body
    expect not scene.is_frozen(bo, coin)

    // Ann can still retract it.
    expect contest_claim(ann, coin, anns_claim).status() == 201
  })
}

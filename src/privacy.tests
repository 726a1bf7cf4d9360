// Tests that nothing a collector is sent says who a private holder is, who sent a citation, or
// what an unapproved one says.
import server/scenarios { anonymous, Reply, TestClient }
import server/two_worlds
import ./scene {
  accept, approve, cite, cite_farouk, claim_years, contest_claim, contest_year, offer, register,
  registrar, rule, sell, set_public, sign_up, sign_up_in_public, with_server,
}

with scenarios

// Does everything that a holder can, on a coin of their own and on Bo's. The reply has their coin.
fn collect(holder: TestClient, bo: TestClient, rita: TestClient, bos_coin: Str) -> Reply {
  coin = register(holder)
  expect claim_years(holder, bos_coin, 1950, 1960).text_at("status") == "accepted"
  _ = rule(rita, claim_years(holder, bos_coin, 1995, 2000).text_at("dispute"), "upheld")
  expect contest_year(holder, bos_coin, 1990).status() == 201
  expect claim_years(holder, bos_coin, 1980, none).text_at("status") == "disputed"

  sell(holder, register(holder), bo)
  expect offer(holder, coin, "bo").status() == 204
  holder.get(coin)
}

// Buys two of Di's coins, sells one on to Bo the same day, and offers him the other.
fn buy(holder: TestClient, bo: TestClient, di: TestClient) -> Reply {
  (coin, resold) = (register(di), register(di))
  for bought in [coin, resold] {
    sell(di, bought, holder)
    expect offer(holder, bought, "bo").status() == 204
  }

  expect accept(bo, resold).status() == 200
  holder.get(coin)
}

// Is offered three of Di's coins. They decline one, find one frozen, and leave one waiting.
fn be_offered(holder: TestClient, bo: TestClient, di: TestClient) -> Reply {
  (coin, declined, frozen) = (register(di), register(di), register(di))
  for offered in [coin, declined, frozen] { expect offer(di, offered, holder.name).status() == 204 }
  expect holder.delete("{declined}/offer").status() == 204
  _ = contest_year(bo, frozen, 1990)
  expect accept(holder, frozen).status() == 409
  holder.get(coin)
}

// Loses a dispute in each of the four ways. The last costs them a coin that they'd offered to Bo.
fn lose(
  holder: TestClient,
  bo: TestClient,
  di: TestClient,
  rita: TestClient,
  bos_coin: Str,
) -> Reply {
  coin = register(holder)
  expect offer(holder, coin, "bo").status() == 204
  _ = claim_years(holder, bos_coin, 1950, 1960)
  rulings = [
    (claim_years(holder, bos_coin, 1980, none).text_at("dispute"), "dismissed"),
    (contest_year(holder, bos_coin, 1990).text_at("id"), "dismissed"),
    (contest_year(bo, bos_coin, 1955).text_at("id"), "upheld"),
    (claim_years(di, coin, 2000, none).text_at("dispute"), "upheld"),
  ]
  for (dispute, decision) in rulings { expect rule(rita, dispute, decision).status() == 200 }
  holder.get(coin)
}

type Story = collects | buys | is_offered | loses

// Bo and Di are public, and Rita is the registrar.
data Others { bo: TestClient, di: TestClient, rita: TestClient, bos_coin: Text }

fn Story.play(self, holder: TestClient, others: Others) -> Reply {
  Others { bo, di, rita, bos_coin } = others
  match self {
    :collects => collect(holder, bo, rita, bos_coin)
    :buys => buy(holder, bo, di)
    :is_offered => be_offered(holder, bo, di)
    :loses => lose(holder, bo, di, rita, bos_coin)
  }
}

// Sends the requests whose inputs have to agree, which `two_worlds` wouldn't make up.
fn pry(edit worlds: two_worlds.Worlds, bo: TestClient, coin: Str, bos_coin: Str) {
  worlds.also_get(["/coins?holder=ann", "/coins?holder=cy", "/coins?q=ann", "/coins?q=invoice"])
  for name in ["ann", "cy"] {
    _ = offer(bo, coin, name)
    _ = offer(bo, bos_coin, name)
    _ = bo.delete("{bos_coin}/offer")
  }

  _ = claim_years(bo, coin, 1980, none)
  for day in ["1990-01-01", scene.today, "2028-01-01"] { _ = scene.contest_day(bo, coin, day) }
  _ = accept(bo, coin)
}

// The story is Ann's in one world and Cy's in the other. Then Bo and a guest try every route, and
// have to be sent the same bytes in both.
test "nobody can tell one private holder from another" {
  set_time_limit(10m)
  story = each(Story.all)
  two_worlds.run(with_server, worlds => {
    (ann, cy, bo, rita) = (sign_up("ann"), sign_up("cy"), sign_up_in_public("bo"), registrar())
    (di, bos_coin) = (sign_up_in_public("di"), register(bo))
    others = Others { bo, di, rita, bos_coin }
    coin = worlds
      .secretly_either(
        owner: ann,
        outsiders: [bo, anonymous()],
        () => story.play(ann, others),
        () => story.play(cy, others),
      )
      .text_at("id")
    pry(edit worlds, bo, "/coins/{coin}", bos_coin)
  })
}

test "a seller can't tell whether a private buyer has sold the coin on" {
  set_time_limit(5m)
  two_worlds.run(with_server, worlds => {
    (ann, cy, bo) = (sign_up("ann"), sign_up("cy"), sign_up_in_public("bo"))
    (coin, bos_coin) = (register(bo), register(bo))
    sell(bo, coin, ann)
    _ = worlds.secretly(owner: ann, outsiders: [bo, anonymous()], () => {
      _ = offer(ann, coin, "cy")
      accept(cy, coin)
    })

    pry(edit worlds, bo, coin, bos_coin)
  })
}

// Claims one year after another until the coin has no room, and returns how many were accepted.
fn fill_with_claims(coin: Str, claimants: [TestClient]) -> Int {
  var count = 0
  loop {
    reply = claim_years(claimants[count % claimants.size], coin, 100 + count, 101 + count)
    if reply.status() != 201 {
      expect reply.text_at("message") == "This coin's record has no room for that."
      return count
    }

    count += 1
  }
}

test "filling a coin with claims doesn't show whether its private buyer has sold it on" {
  set_time_limit(5m)
  with_server(() => {
    (ann, cy, bo) = (sign_up("ann"), sign_up("cy"), sign_up_in_public("bo"))
    (kept, resold) = (register(bo), register(bo))
    for coin in [kept, resold] { sell(bo, coin, ann) }
    sell(ann, resold, cy)

    bos_accounts = List.filled_by(10, i => sign_up("bo{i}"))
    expect fill_with_claims(kept, bos_accounts) == fill_with_claims(resold, bos_accounts)
  })
}

test "a holder who turns private leaves no name, evidence or reason in what others read" {
  with_server(() => {
    (holder, bo) = (sign_up_in_public("annabel"), sign_up_in_public("bo"))
    bos_coin = register(bo)
    coin = "/coins/{collect(holder, bo, registrar(), bos_coin).text_at("id")}"
    paths: List<Text> = [coin, bos_coin, "/me/offers"]
    for path in paths { expect bo.get(path).contains("annabel") }

    set_public(holder, false)
    for path in paths + ["{bos_coin}/disputes", "/me/claims", "/coins", "/coins?holder=annabel"] {
      reply = bo.get(path)
      expect reply.status() == 200
      for secret in ["annabel", "catalog", "forged", "papers"] { expect not reply.contains(secret) }
    }
  })
}

test "a contest doesn't confirm that someone who turned private still holds the coin" {
  with_server(() => {
    (ann, bo) = (sign_up_in_public("ann"), sign_up("bo"))
    coin = register(ann)
    anns_claim = bo.get(coin).text_at("history.1.claim")
    expect contest_year(bo, coin, 2027).text_at("claim") == anns_claim

    set_public(ann, false)
    expect contest_year(bo, coin, 2027).json_at("claim") == "null"
    expect not bo.get("{coin}/disputes").contains(anns_claim)
  })
}

test "a remembered id doesn't show whether the claim of someone who turned private still stands" {
  with_server(() => {
    (ann, bo) = (sign_up_in_public("ann"), sign_up("bo"))
    coin = register(ann)
    anns_claim = bo.get(coin).text_at("history.1.claim")
    set_public(ann, false)
    expect contest_claim(bo, coin, anns_claim).body == contest_claim(bo, coin, "unknown").body
    expect not scene.is_frozen(bo, coin)

    // Ann can still retract it.
    expect contest_claim(ann, coin, anns_claim).status() == 201
  })
}

// ## Citations

test "nobody else can tell that a citation is waiting, or was rejected" {
  set_time_limit(5m)
  two_worlds.run(with_server, worlds => {
    (ann, bo, rita) = (sign_up_in_public("ann"), sign_up_in_public("bo"), registrar())
    coin = register(bo)
    _ = worlds.secretly(owner: ann, outsiders: [bo, anonymous()], () => {
      _ = scene.review(rita, cite(ann, coin, "Mehl", "1985", "1995"), "rejected")
      cite_farouk(ann, coin)
    })

    worlds.also_get(["/coins?owner=farouk", "/coins?owner=mehl", "/coins?owner=&holder=bo"])
    _ = contest_year(bo, coin, 1950)
    _ = cite_farouk(bo, coin)
    _ = claim_years(bo, coin, 1940, 1990)
  })
}

// One citation stands, one is struck out, and three conflict, of which one still awaits a ruling.
fn cite_owners(sender: TestClient, bo: TestClient, rita: TestClient, coin: Str) -> Reply {
  standing = cite_farouk(sender, coin)
  _ = approve(rita, standing)
  _ = approve(rita, cite(sender, coin, "Mehl", "1960", "1970"))
  _ = rule(rita, contest_year(bo, coin, 1965).text_at("id"), "upheld")
  disputes = List.filled_by(
    3,
    _ => approve(rita, cite(sender, coin, "Mehl", "1995", "2000")).text_at("dispute"),
  )
  for at, decision in ["upheld", "dismissed"] {
    expect rule(rita, disputes[at], decision).status() == 200
  }

  standing
}

test "nobody can tell whether a public or a private collector sent a citation" {
  set_time_limit(5m)
  two_worlds.run(with_server, worlds => {
    (ann, cy, bo) = (sign_up_in_public("ann"), sign_up("cy"), sign_up_in_public("bo"))
    (coin, rita) = (register(bo), registrar())
    standing = worlds.secretly_either(
      owner: ann,
      outsiders: [bo, anonymous()],
      () => cite_owners(ann, bo, rita, coin),
      () => cite_owners(cy, bo, rita, coin),
    )
    worlds.also_get(["/coins?owner=farouk", "/coins?owner=&holder=ann"])
    _ = contest_claim(bo, coin, standing.text_at("id"))
    _ = contest_year(bo, coin, 1950)
    pry(edit worlds, bo, coin, coin)
  })
}

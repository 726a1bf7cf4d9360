import tasks
import server/scenarios { day, move_clock }
import ./scene {
  Cast, claim_years, contest_year, history, offer, refusal, register, registrar, rule, sell, set_up,
  sign_up, sign_up_in_public, with_server,
}

with scenarios

test "a coin changes hands when the buyer accepts" {
  with_server(() => {
    (ann, bo) = (sign_up_in_public("ann"), sign_up_in_public("bo"))
    coin = register(ann)
    expect offer(ann, coin, "Bo").status() == 204
    expect history(bo, coin) == "gap ..1990-01-01, ann 1990-01-01.."
    expect bo.get("/me/offers").text_at("offers.0.other_party") == "ann"
    expect bo.get("/me/offers").text_at("offers.0.side") == "buyer"

    move_clock(day * 2)
    expect scene.accept(bo, coin).status() == 200
    expect history(bo, coin) == "gap ..1990-01-01, ann 1990-01-01..2027-03-03, bo 2027-03-03.."
    expect ann.get("/me/offers").int_at("offers.size") == 0
    expect refusal(scene.accept(bo, coin)) == "404 no_offer"
    expect refusal(offer(ann, coin, "bo")) == "403 not_holder"
  })
}

test "only the holder can offer, to one other collector, who alone can accept" {
  with_server(() => {
    (ann, bo, cy) = (sign_up("ann"), sign_up("bo"), sign_up("cy"))
    coin = register(ann)
    for name in ["nobody", "rita", ""] {
      expect refusal(offer(ann, coin, name)) == "404 no_such_buyer"
    }

    expect refusal(offer(ann, coin, "ann")) == "400 offer_to_self"
    expect offer(ann, coin, "bo").status() == 204
    expect refusal(offer(ann, coin, "cy")) == "409 already_offered"
    expect refusal(offer(cy, coin, "bo")) == "403 not_holder"
    for other in [ann, cy] { expect refusal(scene.accept(other, coin)) == "404 no_offer" }
    expect refusal(cy.delete("{coin}/offer")) == "404 no_offer"
    expect cy.get("/me/offers").int_at("offers.size") == 0
    expect cy.get("/me/claims").int_at("claims.size") == 0
    for party in [ann, bo] {
      expect party.get("/me/offers").json_at("offers.0.other_party") == "null"
    }
  })
}

test "either party can end an offer" {
  with_server(() => {
    (ann, bo) = (sign_up("ann"), sign_up("bo"))
    coin = register(ann)
    for party in [ann, bo] {
      expect offer(ann, coin, "bo").status() == 204
      expect party.delete("{coin}/offer").status() == 204
      expect refusal(scene.accept(bo, coin)) == "404 no_offer"
    }
  })
}

test "a dispute blocks new offers and earlier ones, until it's dismissed" {
  with_server(() => {
    (ann, bo, cy) = (sign_up("ann"), sign_up("bo"), sign_up("cy"))
    (offered, other) = (register(ann), register(ann))
    _ = offer(ann, offered, "bo")
    dispute = contest_year(cy, offered, 1990).text_at("id")
    _ = claim_years(cy, other, 1980, 1991)
    expect refusal(scene.accept(bo, offered)) == "409 frozen"
    expect bo.get("/me/offers").json_at("offers.0.frozen") == "true"
    expect refusal(offer(ann, other, "bo")) == "409 frozen"

    _ = rule(registrar(), dispute, "dismissed")
    expect scene.accept(bo, offered).status() == 200
  })
}

test "a ruling can move a frozen coin, which ends its offer and leaves it frozen" {
  with_server(() => {
    Cast { ann, bo, di, rita, coin } = set_up()
    pat = sign_up("pat")
    expect offer(ann, coin, "pat").status() == 204
    contest = contest_year(di, coin, 1995).text_at("id")
    _ = rule(rita, claim_years(bo, coin, 2000, none).text_at("dispute"), "upheld")

    expect history(di, coin) == "gap ..1990-01-01, ann 1990-01-01..2000-01-01, bo 2000-01-01.."
    expect scene.is_frozen(di, coin)
    expect pat.get("/me/offers").json_at("offers") == "[]"
    expect refusal(scene.accept(pat, coin)) == "404 no_offer"
    expect refusal(offer(bo, coin, "pat")) == "409 frozen"

    _ = rule(rita, contest, "upheld")
    expect history(di, coin) == "gap ..2000-01-01, bo 2000-01-01.."
    sell(bo, coin, pat)
  })
}

test "a sale that races with a rival's claim comes wholly before it, or is refused" {
  with_server(() => {
    (ann, bo, cy) = (sign_up_in_public("ann"), sign_up("bo"), sign_up("cy"))
    coin = register(ann)
    _ = offer(ann, coin, "bo")
    (sale, rival) = simulate(
      only: [],
      () => tasks.all(() => scene.accept(bo, coin), () => claim_years(cy, coin, 1980, none)),
    )
    expect rival.text_at("status") == "disputed" and scene.is_frozen(ann, coin)
    if sale.status() == 200 {
      expect sale.text_at("claim") < rival.text_at("id")  // Ids are in the order of their changes.
      expect history(ann, coin) == "gap ..1990-01-01, ann 1990-01-01..2027-03-01, gap 2027-03-01.."
    } else {
      expect refusal(sale) == "409 frozen"
      expect history(ann, coin) == "gap ..1990-01-01, ann 1990-01-01.."
    }
  })
}

test "a private dealer who sells on the same day leaves a gap, and an approximate date stays marked" {
  with_server(() => {
    (ann, bo, cy) = (sign_up_in_public("ann"), sign_up("bo"), sign_up_in_public("cy"))
    new =
      `{"description":"penny","held_since":"1990-01-01","approximate":true,"evidence":"a diary"}`
    coin = "/coins/{ann.post("/coins", new).text_at("id")}"
    sell(ann, coin, bo)
    sell(bo, coin, cy)
    expect history(cy, coin)
      == "gap ..1990-01-01, ann 1990-01-01..2027-03-01, gap 2027-03-01..2027-03-01, cy 2027-03-01.."
    expect cy.get(coin).json_at("history.1.approximate") == "true"
    expect cy.get(coin).json_at("history.3.approximate") == "false"
  })
}

test "a sale waits while the server's date is before the seller's period began" {
  with_server(() => {
    (ann, bo) = (sign_up("ann"), sign_up("bo"))
    coin = register(ann, held_since: scene.today)
    _ = offer(ann, coin, "bo")
    move_clock(day * -1)
    expect refusal(scene.accept(bo, coin)) == "409 clock_is_behind"
    expect bo.get("/me/claims").int_at("claims.size") == 0

    move_clock(day)
    expect scene.accept(bo, coin).status() == 200
  })
}

// Tests on data that earlier builds saved. Each folder in old_data/ is named for the change that
// came after its build, which wrote it in a scene so that its passwords work.
import server/scenarios { day, move_clock, start, TestClient }
import ./main
import ./scene {
  cite, claim_years, history, is_frozen, log_in, own_purchases, purchases, refusal, registrar, sell,
  shown_purchases, try_sign_up,
}

with scenarios

fn with_old_data(files: [(Str, [u8])], steps: fn()) {
  scenarios.run(main.main, autostart: false, () => {
    for (name, contents) in files { scenarios.write_file("data/{name}", contents) }
    move_clock(day)
    start([])
    steps()
  })
}

fn only_coin(client: TestClient, query: Str) -> Text {
  page = client.get("/coins?{query}")
  expect page.int_at("coins.size") == 1
  "/coins/{page.text_at("coins.0.id")}"
}

// ## Before sellers were kept

// After `set_up`, Ann sold her dollar to Bo, and offered a penny to Di.
const before_sellers = embed "old_data/before_sellers/"

test "a sale from before sellers were kept has none, and a later sale does" {
  with_old_data(before_sellers, () => {
    (bo, di, rita) = (log_in("bo"), log_in("di"), registrar())
    coin = only_coin(di, "q=dollar")
    expect history(di, coin) == "gap ..1990-01-01, ann 1990-01-01..2027-03-01, bo 2027-03-01.."
    expect shown_purchases(di, coin) == "- (false, null) (true, null)"
    expect own_purchases(bo) == "(true, null)"

    sell(bo, coin, di)
    expect shown_purchases(di, coin) == `- (false, null) (true, null) (true, "bo")`
    case = rita.get("/disputes/{claim_years(bo, coin, 2000, none).text_at("dispute")}")
    expect purchases(case, "rivals") == `(false, null) (true, null) (true, "bo")`

    penny = "/coins/{di.get("/me/offers").text_at("offers.0.coin")}"
    expect scene.accept(di, penny).status() == 200
    expect shown_purchases(di, penny) == `- (false, null) (true, "ann")`
  })
}

// ## Before words were joined

// This build also took future contests, left cut periods exact and kept ß apart from ss. Strauß,
// STRAUSS and Weiß have joined. Ann is public, and has a "U.S. cent" with a cited J.P. Morgan, a
// "Peace medal" after an emoji, and an "1804 dollar" since 1990-05-01. On the dollar, the private
// Pat's claim of "1980" to "1995" was upheld, and Pat's contest of 2995-01-01 is open.
const before_joined_words = embed "old_data/before_joined_words/"

test "old accounts whose names now clash each work, and an old name is taken in any spelling" {
  with_old_data(before_joined_words, () => {
    for name in ["Strauß", "STRAUSS"] {
      expect scene.try_log_in(name, "{name} password").text_at("name") == name
    }

    ann = log_in("ann")
    cent = only_coin(ann, "q=cent")
    expect scene.offer(ann, cent, "STRAUSS").status() == 204
    expect log_in("STRAUSS").get("/me/offers").int_at("offers.size") == 1
    expect log_in("Strauß").get("/me/offers").int_at("offers.size") == 0

    expect refusal(try_sign_up("WEISS")) == "409 taken"
    expect refusal(cite(ann, cent, "WEISS", "1944", "1954")) == "409 owner_has_account"
  })
}

test "old coins and citations are found by joined words, and past invisible characters" {
  with_old_data(before_joined_words, () => {
    ann = log_in("ann")
    expect only_coin(ann, "q=US") == only_coin(ann, "q=cent")
    expect only_coin(ann, "owner=JP+Morgan") == only_coin(ann, "q=cent")
    expect only_coin(ann, "q=peace") == only_coin(ann, "q=medal")
  })
}

test "an old cut stays exact, and an old contest of a future day can be dismissed" {
  with_old_data(before_joined_words, () => {
    rita = registrar()
    dollar = only_coin(rita, "q=dollar")
    expect is_frozen(rita, dollar)
    contest = rita.get("/disputes").text_at("disputes.0.id")
    expect scene.rule(rita, contest, "dismissed").status() == 200
    expect not is_frozen(rita, dollar)

    expect history(rita, dollar) == "gap ..1995-01-01, ann 1995-01-01.."
    expect rita.get(dollar).json_at("history.1.approximate") == "false"
  })
}

// ## Before a claim's kind was saved

// After `set_up`, Ann sold her dollar to Bo. Di's citation of King Farouk was approved, her
// citation of Mehl is waiting, and her claim from 1940 to the present is disputed.
const before_claim_kinds = embed "old_data/before_claim_kinds/"

test "an old filed claim, purchase and citation each keep what they had" {
  with_old_data(before_claim_kinds, () => {
    (di, rita) = (log_in("di"), registrar())
    coin = only_coin(di, "q=dollar")
    if each(false, true) {
      _ = scene.register(di, "penny")
      scenarios.kill()
      start([])
    }

    expect shown_purchases(di, coin) == `- - - (false, null) (true, "ann")`
    expect di.get("/me/claims").text_at("claims.0.evidence") == "a sale catalog"
    expect di.get("/me/citations").int_at("citations.size") == 2

    case = rita.get("/disputes/{rita.get("/disputes").text_at("disputes.0.id")}")
    expect case.text_at("rivals.0.owner") == "King Farouk"
      and case.text_at("rivals.0.sent_by") == "di"
    expect case.text_at("rivals.1.evidence") == "an invoice"
      and case.json_at("rivals.2.evidence") == "null"
    expect purchases(case, "rivals") == `- (false, null) (true, "ann")`

    waiting = rita.get("/citations").text_at("citations.0.id")
    expect rita.post("/citations/{waiting}/review", `{"decision":"approved"}`).status() == 200
    expect history(di, coin).starts_with("gap ..1920-01-01, Mehl 1920-01-01..1930-01-01, gap")
  })
}

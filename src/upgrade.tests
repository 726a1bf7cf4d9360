// Tests on data from before future contests were refused, cut periods became approximate, words
// were joined and ß was ss.
import server/scenarios { day, move_clock, start }
import ./main
import ./scene { cite, history, is_frozen, log_in, refusal, registrar, try_sign_up }

with scenarios

// That build wrote these files, in a scene so that their passwords work. Strauß, STRAUSS and Weiß
// have joined. Ann is public, and has a "U.S. cent" with a cited J.P. Morgan, a "Peace medal" after
// an emoji, and an "1804 dollar" since 1990-05-01. On the dollar, the private Pat's claim of "1980"
// to "1995" was upheld, and Pat's contest of 2995-01-01 is open.
const old_data = embed "old_data_2/"

fn with_old_data(steps: fn()) {
  scenarios.run(main.main, autostart: false, () => {
    for (name, contents) in old_data { scenarios.write_file("data/{name}", contents) }
    move_clock(day)
    start([])
    steps()
  })
}

fn only_coin(client: scenarios.TestClient, query: Str) -> Text {
  page = client.get("/coins?{query}")
  expect page.int_at("coins.size") == 1
  "/coins/{page.text_at("coins.0.id")}"
}

test "old accounts whose names now clash each work, and an old name is taken in any spelling" {
  with_old_data(() => {
    for name in ["Strauß", "STRAUSS"] {
      expect scene.try_log_in(name, "{name} password").text_at("name") == name
    }

    ann = log_in("ann")
    cent = only_coin(ann, "q=cent")
    expect scene.offer(ann, cent, "STRAUSS").status() == 204
    expect log_in("STRAUSS").get("/me/offers").int_at("offers.size") == 1
    expect log_in("Strauß").get("/me/offers").int_at("offers.size") == 0

    expect refusal(try_sign_up("WEISS")) == "409 taken"
    expect refusal(cite(ann, cent, "WEISS", "1944", "1954")) == "409 owner_has_account"
  })
}

test "old coins and citations are found by joined words, and past invisible characters" {
  with_old_data(() => {
    ann = log_in("ann")
    expect only_coin(ann, "q=US") == only_coin(ann, "q=cent")
    expect only_coin(ann, "owner=JP+Morgan") == only_coin(ann, "q=cent")
    expect only_coin(ann, "q=peace") == only_coin(ann, "q=medal")
  })
}

test "an old cut stays exact, and an old contest of a future day can be dismissed" {
  with_old_data(() => {
    rita = registrar()
    dollar = only_coin(rita, "q=dollar")
    expect is_frozen(rita, dollar)
    contest = rita.get("/disputes").text_at("disputes.0.id")
    expect scene.rule(rita, contest, "dismissed").status() == 200
    expect not is_frozen(rita, dollar)

    expect history(rita, dollar) == "gap ..1995-01-01, ann 1995-01-01.."
    expect rita.get(dollar).json_at("history.1.approximate") == "false"
  })
}

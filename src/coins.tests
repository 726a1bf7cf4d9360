import server/scenarios { anonymous }
import ./scene { new_coin, refusal, registrar, set_public, sign_up, with_server }

with scenarios

test "only a collector can register a coin" {
  with_server(() => {
    coin = new_coin("1804 dollar", "1990-01-01")
    expect sign_up("ann").post("/coins", coin).status() == 201
    expect anonymous().post("/coins", coin).status() == 401
    expect refusal(registrar().post("/coins", coin)) == "403 collectors_only"
  })
}

test "a coin needs a description, evidence and a real date that has come" {
  with_server(() => {
    ann = sign_up("ann")
    expect ann.post("/coins", new_coin(" ", "1990-01-01")).status() == 400
    expect ann.post("/coins", `{"description":"penny","held_since":"1990-01-01"}`).status() == 400
    expect ann.post("/coins", new_coin("penny", "1990-02-30")).status() == 400
    expect refusal(ann.post("/coins", new_coin("penny", "2027-03-02"))) == "400 bad_dates"
    expect ann.post("/coins", new_coin("penny", "2027-03-01")).status() == 201
  })
}

test "a holder is hidden until they choose to be public, and can hide again" {
  with_server(() => {
    (ann, bo) = (sign_up("ann"), sign_up("bo"))
    coin = scene.register(ann)
    expect bo.get(coin).json_at("history") == `[{"kind":"gap","from":null,"to":null}]`
    expect ann.get("/me/visibility").json_at("public") == "false"

    set_public(ann, true)
    expect scene.history(bo, coin) == "gap ..1990-01-01, ann 1990-01-01.."
    expect ann.get("/me/visibility").json_at("public") == "true"

    set_public(ann, false)
    expect scene.history(bo, coin) == "gap .."
  })
}

test "a history is for anyone who's signed in" {
  with_server(() => {
    coin = scene.register(sign_up("ann"))
    expect registrar().get(coin).text_at("description") == "1804 dollar"
    expect registrar().get("/coins/unknown").status() == 404
    expect anonymous().get(coin).status() == 401
  })
}

test "a description has up to 500 characters, and evidence up to 2,000" {
  with_server(() => {
    ann = sign_up("ann")
    for (description, evidence, status) in [(500, 2_000, 201), (501, 1, 400), (1, 2_001, 400)] {
      body = json.object()
        .put("description", "é".repeat(description))
        .put("held_since", "1990-01-01")
        .put("evidence", "é".repeat(evidence))
      expect ann.post("/coins", body.finish()).status() == status
    }
  })
}

test "a coin that's held since a year is approximate, but a contest needs a whole date" {
  with_server(() => {
    ann = scene.sign_up_in_public("ann")
    body = `{"description":"penny","held_since":"1950","approximate":false,"evidence":"a diary"}`
    coin = "/coins/{ann.post("/coins", body).text_at("id")}"
    expect scene.history(ann, coin) == "gap ..1950-01-01, ann 1950-01-01.."
    expect ann.get(coin).json_at("history.1.approximate") == "true"
    expect ann.post("{coin}/disputes", `{"day":"1995","reason":"no"}`).status() == 400
  })
}

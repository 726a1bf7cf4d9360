import server/scenarios { anonymous }
import ./scene { new_coin, refusal, registrar, sign_up, with_server }

with scenarios

test "only a collector can register a coin" {
  with_server(() => {
    coin = new_coin("1804 dollar", "1990-01-01")
    expect sign_up("ann").post("/coins", coin).status() == 201
    expect anonymous().post("/coins", coin).status() == 401
    expect refusal(registrar().post("/coins", coin)) == "403 collectors_only"
  })
}

test "a coin needs a description, evidence and a real date that has come" {
  with_server(() => {
    ann = sign_up("ann")
    expect ann.post("/coins", new_coin(" ", "1990-01-01")).status() == 400
    expect ann.post("/coins", `{"description":"penny","held_since":"1990-01-01"}`).status() == 400
    expect ann.post("/coins", new_coin("penny", "1990-02-30")).status() == 400
    expect refusal(ann.post("/coins", new_coin("penny", "2027-03-02"))) == "400 bad_dates"
    expect ann.post("/coins", new_coin("penny", "2027-03-01")).status() == 201
  })
}

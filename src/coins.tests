import server/scenarios { anonymous }
import ./scene { refusal, registrar, sign_up, with_server }

with scenarios

test "only a collector can register a coin" {
  with_server(() => {
    coin = `{"description":"1804 dollar"}`
    expect sign_up("ann").post("/coins", coin).status() == 201
    expect anonymous().post("/coins", coin).status() == 401
    expect refusal(registrar().post("/coins", coin)) == "403 collectors_only"
  })
}

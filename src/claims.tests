import server/scenarios { kill, start }
import ./scene { register, sign_up, with_server }

with scenarios

test "registering a coin makes a claim, which survives a crash" {
  with_server(() => {
    ann = sign_up("ann")
    _ = register(ann)
    kill()
    start([])

    own = ann.get("/me/claims")
    expect own.json_at("claims.0.accepted")
      == `[{"from":"1990-01-01","to":null,"approximate":false}]`
    expect own.text_at("claims.0.evidence") == "an invoice"
    expect sign_up("bo").get("/me/claims").int_at("claims.size") == 0
  })
}

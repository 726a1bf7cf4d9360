// Tests of `bought_here` and `bought_from`, in each reply that has them.
import server/scenarios { kill, start, TestClient }
import ./scene {
  offer, own_purchases, register, registrar, sell, set_public, sign_up_in_public, with_server,
}

with scenarios

data Cast { ann: TestClient, bo: TestClient, di: TestClient, rita: TestClient, coin: Text }

// The three collectors are public, and Ann has held the coin since 1990.
fn set_up() -> Cast {
  (ann, bo, di) = (sign_up_in_public("ann"), sign_up_in_public("bo"), sign_up_in_public("di"))
  Cast { ann, bo, di, rita: registrar(), coin: register(ann) }
}

test "an accepted offer makes a purchase, which outlasts a restart, and a declined one doesn't" {
  with_server(() => {
    Cast { ann, bo, di, coin, .. } = set_up()
    expect own_purchases(ann) == "(false, null)"

    _ = offer(ann, coin, "di")
    expect di.delete("{coin}/offer").status() == 204
    sell(ann, coin, bo)
    if each(false, true) {
      kill()
      start([])
    }

    expect own_purchases(bo) == `(true, "ann")`
    expect own_purchases(di) == ""
  })
}

test "each sale of one day has its own seller" {
  with_server(() => {
    Cast { ann, bo, di, coin, .. } = set_up()
    sell(ann, coin, bo)
    sell(bo, coin, di)
    sell(di, coin, ann)
    expect own_purchases(ann) == `(false, null) (true, "di")`
  })
}

test "collectors are shown a seller's name only while it's public" {
  with_server(() => {
    Cast { ann, bo, coin, .. } = set_up()
    set_public(ann, each(false, true))
    sell(ann, coin, bo)

    set_public(ann, false)
    expect own_purchases(bo) == "(true, null)"

    set_public(ann, true)
    expect own_purchases(bo) == `(true, "ann")`
  })
}

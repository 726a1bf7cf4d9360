// Tests of the whole server: who may send each request, and what survives a fault.
import tasks
import server/access_test { Customer }
import server/request_search
import server/scenarios
import ./scene {
  accept, claim_years, contest_year, history, is_frozen, log_in, offer, register, registrar, rule,
  sell, sign_up, sign_up_in_public, with_server,
}

with scenarios

// Two collectors who trade with each other. They have a coin that's disputed, one that was sold,
// and one that's on offer.
fn set_up_customer(name: Str) -> Customer {
  partner_name = "{name}-partner"
  _ = scene.change_password(sign_up_in_public(name), "{name} password", "{name} password")
  (owner, partner) = (log_in(name), sign_up_in_public(partner_name))
  (spare, rita) = (log_in(name), registrar())

  sold = register(owner, "{name} crown")
  sell(owner, sold, partner)
  _ = scene.cite(owner, sold, "{name} the elder", "1950", "1960", "{name} archive")
  _ = scene.approve(rita, scene.cite_farouk(owner, sold))

  disputed = register(owner, "{name} dollar")
  _ = claim_years(partner, disputed, 1980, none)
  _ = rule(rita, contest_year(partner, disputed, 1990).text_at("id"), "dismissed")

  _ = offer(owner, register(owner, "{name} penny"), partner_name)
  _ = offer(partner, register(partner, "{name} groat"), name)
  Customer {
    people: [owner, partner],
    staff: [rita],
    staff_only: ["/disputes/*", "/citations/*"],
    leavers: [(spare, spare.new_request("POST", "/logout", ""))],
  }
}

// Any collector may read, claim and dispute any coin, and be offered one.
const open_to_all: List<access_test.Exception> = [
  :shared("GET /coins"),
  :shared("GET /coins/:id"),
  :shared("POST /coins/:id/claims"),
  :shared("POST /coins/:id/citations"),
  :shared("/coins/:id/disputes"),
  :shared_input("POST /coins/:id/offer", "buyer"),
]

test "each route keeps collectors apart" {
  set_time_limit(5m)
  access_test.run(with_server, set_up_customer, open_to_all)
}

test "no sequence of requests breaks a rule" (seed: request_search.Seed) {
  request_search.run(with_server, seed, set_up_customer)
}

// `simulate` runs this with a crash, a power loss or a disk fault at each write in turn.
test "whatever fails, an acknowledged sale or dispute is kept, and a retry doesn't repeat it" {
  set_time_limit(2m)
  with_server(() => {
    (ann, bo) = (sign_up_in_public("ann"), sign_up_in_public("bo"))
    (sold, disputed) = (register(ann), register(ann))
    _ = offer(ann, sold, "bo")
    (buyer, rival) =
      (bo.with_header("idempotency-key", "a"), bo.with_header("idempotency-key", "b"))
    (sale, dispute) = simulate(
      () => tasks.all(() => accept(buyer, sold), () => claim_years(rival, disputed, 1980, none))
    )

    after_sale = "gap ..1990-01-01, ann 1990-01-01..2027-03-01, bo 2027-03-01.."
    if sale.end is :status(200) { expect history(ann, sold) == after_sale }
    if dispute.end is :status(201) { expect is_frozen(ann, disputed) }

    expect accept(buyer, sold).status() == 200
    expect claim_years(rival, disputed, 1980, none).status() == 201
    expect history(ann, sold) == after_sale
    expect ann.get("{disputed}/disputes").int_at("disputes.size") == 1
    expect bo.get("/me/claims").int_at("claims.size") == 2
  })
}

test "whatever fails, a citation is approved along with its dispute, or still waits" {
  set_time_limit(2m)
  with_server(() => {
    (coin, bo) = (register(sign_up("ann")), sign_up("bo"))
    sent = scene.cite(bo, coin, "Mehl", "1985", "1995")
    rita = registrar().with_header("idempotency-key", "a")
    review = simulate(() => scene.approve(rita, sent))

    is_approved = bo.get("/me/citations").text_at("citations.0.status") == "approved"
    if review.end is :status(200) { expect is_approved }
    expect is_frozen(bo, coin) == is_approved

    expect scene.approve(rita, sent).status() == 200
    expect bo.get("{coin}/disputes").int_at("disputes.size") == 1
  })
}

test "an idempotency key is kept for one day, and after that the write is done again" {
  with_server(() => {
    ann = sign_up("ann").with_header("idempotency-key", "a")
    first = register(ann)
    scenarios.wait(23h)
    expect register(ann) == first
    scenarios.wait(2h)
    expect register(ann) != first
  })
}

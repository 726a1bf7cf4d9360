// Tests of the whole server, which find its routes by themselves.
import server/access_test { Customer }
import server/request_search
import server/scenarios
import ./scene {
  accept, offer, claim_years, registrar, rule, contest_year, log_in, register, sign_up, with_server,
}

with scenarios

fn set_up_customer(name: Str) -> Customer {
  (owner, spare) = (sign_up(name), log_in(name))
  (coin, rita) = (register(owner), registrar())
  _ = rule(rita, contest_year(owner, coin, 1990).text_at("id"), "dismissed")
  _ = claim_years(owner, coin, 1980, none)

  // One coin has been bought, and another is on offer.
  partner = sign_up("{name}-partner")
  bought = register(partner)
  _ = offer(partner, bought, name)
  _ = accept(owner, bought)
  _ = offer(owner, bought, "{name}-partner")
  Customer {
    people: [owner, partner],
    staff: [rita],
    staff_only: ["/disputes/*"],
    leavers: [(spare, spare.new_request("POST", "/logout", ""))],
  }
}

// Any collector may read, claim and dispute any coin.
const open_to_all: List<access_test.Exception> = [
  :shared("GET /coins"),
  :shared("GET /coins/:id"),
  :shared("POST /coins/:id/claims"),
  :shared("/coins/:id/disputes"),
]

test "each route keeps collectors apart" {
  set_time_limit(5m)
  access_test.run(with_server, set_up_customer, open_to_all)
}

test "no sequence of requests breaks a rule" (seed: request_search.Seed) {
  request_search.run(with_server, seed, set_up_customer)
}

// Steps for the tests that run the real server on a simulated network, disk and clock. The date
// there is 2027-03-01.
import json
import server/scenarios { anonymous, as_user, Reply, TestClient }
import ./main
import ./samples { farouk, year }

pub const today = "2027-03-01"

pub fn with_server(scene: fn()) {
  settings = ["REGISTRAR_NAME=rita", "REGISTRAR_PASSWORD=rita password"]
  scenarios.run(main.main, settings: settings, scene)
}

pub fn login(name: Str, password: Str) -> Text {
  json.object().put("name", name).put("password", password).finish()
}

pub fn try_sign_up(name: Str) -> Reply { anonymous().post("/join", login(name, "{name} password")) }

pub fn try_log_in(name: Str, password: Str) -> Reply {
  anonymous().post("/login", login(name, password))
}

pub fn sign_up(name: Str) -> TestClient { as_user(name).with_login(try_sign_up(name)) }

pub fn log_in(name: Str) -> TestClient {
  as_user(name).with_login(try_log_in(name, "{name} password"))
}

pub fn change_password(client: TestClient, old_password: Str, new_password: Str) -> Reply {
  client.post(
    "/me/password",
    json.object().put("old_password", old_password).put("new_password", new_password).finish(),
  )
}

pub fn registrar() -> TestClient { log_in("rita") }

// A refusal's status and code, as in "409 frozen".
pub fn refusal(reply: Reply) -> Text { "{reply.status()} {reply.text_at("error")}" }

pub fn new_coin(description: Str, held_since: Str) -> Text {
  json.object()
    .put("description", description)
    .put("held_since", held_since)
    .put("evidence", "an invoice")
    .finish()
}

// Registers a coin, and returns its path.
pub fn register(
  client: TestClient,
  description: Str = "1804 dollar",
  held_since: Str = "1990-01-01",
) -> Text {
  "/coins/{client.post("/coins", new_coin(description, held_since)).text_at("id")}"
}

pub fn set_public(client: TestClient, is_public: Bool) {
  expect client.put("/me/visibility", json.object().put("public", is_public).finish()).status()
    == 200
}

pub fn sign_up_in_public(name: Str) -> TestClient {
  client = sign_up(name)
  set_public(client, true)
  client
}

// Ann, Bo and Di are public collectors, Rita is the registrar, and Ann holds the coin.
pub data Cast { ann: TestClient, bo: TestClient, di: TestClient, rita: TestClient, coin: Text }

pub fn set_up(held_since: Str = "1990-01-01") -> Cast {
  (ann, bo, di) = (sign_up_in_public("ann"), sign_up_in_public("bo"), sign_up_in_public("di"))
  Cast { ann, bo, di, rita: registrar(), coin: register(ann, held_since: held_since) }
}

// A coin's public history, as in "gap ..1990-01-01, ann 1990-01-01..".
pub fn history(client: TestClient, coin: Str) -> Text {
  reply = json.parse(client.get(coin).body)
  var entries = List<Text>()
  for entry in reply.at("history").items() {
    who = entry.at("holder").opt_text()
      else entry.at("owner").opt_text()
      else entry.at("kind").text()
    entries.push("{who} {entry.at("from").opt_text() else ""}..{entry.at("to").opt_text() else ""}")
  }

  entries.join(", ")
}

// Claims the coin between two dates, or up to now. `approximate` is only sent if it's given.
pub fn claim_dates(
  client: TestClient,
  coin: Str,
  from: Str,
  to: Text?,
  approximate: Bool? = none,
  evidence: Str = "a sale catalog",
) -> Reply {
  var body = json.object().put("from", from).put("evidence", evidence)
  if to is some(end) { body = body.put("to", end) }
  if approximate is some(given) { body = body.put("approximate", given) }
  client.post("{coin}/claims", body.finish())
}

// Claims the coin from the start of one year to the start of another, or up to now.
pub fn claim_years(client: TestClient, coin: Str, from: Int, to: Int?) -> Reply {
  claim_dates(client, coin, "{year(from)}", to.map(end => "{year(end)}"))
}

pub fn cite(
  client: TestClient,
  coin: Str,
  owner: Str,
  from: Str,
  to: Str,
  source: Str = "a book",
) -> Reply {
  body = json.object().put("owner", owner).put("source", source).put("from", from).put("to", to)
  client.post("{coin}/citations", body.finish())
}

pub fn cite_farouk(client: TestClient, coin: Str) -> Reply {
  cite(client, coin, farouk.owner, "1944", "1954", farouk.source)
}

// Reviews the citation that `sent` is the reply to.
pub fn review(client: TestClient, sent: Reply, decision: Str) -> Reply {
  client.post(
    "/citations/{sent.text_at("id")}/review",
    json.object().put("decision", decision).finish(),
  )
}

pub fn approve(client: TestClient, sent: Reply) -> Reply { review(client, sent, "approved") }

pub fn is_frozen(client: TestClient, coin: Str) -> Bool {
  client.get(coin).json_at("frozen") == "true"
}

// Contests whichever claim covers this day.
pub fn contest_day(client: TestClient, coin: Str, day: Str) -> Reply {
  client.post(
    "{coin}/disputes",
    json.object().put("day", day).put("reason", "the invoice is forged").finish(),
  )
}

pub fn contest_year(client: TestClient, coin: Str, held_in: Int) -> Reply {
  contest_day(client, coin, "{year(held_in)}")
}

pub fn contest_claim(client: TestClient, coin: Str, claim_id: Str) -> Reply {
  client.post(
    "{coin}/disputes",
    json.object().put("claim", claim_id).put("reason", "the invoice is forged").finish(),
  )
}

pub fn rule(client: TestClient, dispute_id: Str, decision: Str) -> Reply {
  client.post(
    "/disputes/{dispute_id}/ruling",
    json.object().put("decision", decision).put("reason", "the papers settle it").finish(),
  )
}

pub fn offer(client: TestClient, coin: Str, buyer: Str) -> Reply {
  client.post("{coin}/offer", json.object().put("buyer", buyer).finish())
}

pub fn accept(client: TestClient, coin: Str) -> Reply { client.post("{coin}/offer/accept", "") }

pub fn sell(seller: TestClient, coin: Str, buyer: TestClient) {
  expect offer(seller, coin, buyer.name).status() == 204
  expect accept(buyer, coin).status() == 200
}

// The `bought_here` and `bought_from` of an item, as in `(true, "ann")`, or "-" if it has neither.
pub fn purchase(item: Str) -> Text {
  fields = json.decode<Map<Text, json.RawJson>>(item)
  match (fields.get("bought_here"), fields.get("bought_from")) {
    (some(here), some(from)) => "({here.text()}, {from.text()})"
    (none, none) => "-"
    else => panic("an item has just one of the two fields")
  }
}

pub fn purchases(reply: Reply, list: Str) -> Text {
  List
    .filled_by(reply.int_at("{list}.size"), at => purchase(reply.json_at("{list}.{at}")))
    .join(" ")
}

pub fn own_purchases(client: TestClient) -> Text { purchases(client.get("/me/claims"), "claims") }

pub fn shown_purchases(client: TestClient, coin: Str) -> Text {
  purchases(client.get(coin), "history")
}

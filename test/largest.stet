// Fills one coin's record to its limits on the built server, with the longest texts, and then reads
// it through each route, before and after a kill.
//
// This runs in an empty folder, with the program's path in PROGRAM and its address in URL.
import exec
import json { Json }
import settings
import web

const password = "a long password"

data Session is Json { token: Text }
data Saved is Json { id: Text }

// Starts the server, and waits until it says that it's ready.
fn start() -> exec.Child {
  program = settings.program("PROGRAM") else panic("PROGRAM isn't set")
  options = exec.Start {
    output: :pipe,
    error: :default,
    settings: [
      exec.EnvVar { name: "REGISTRAR_NAME", value: "rita" },
      exec.EnvVar { name: "REGISTRAR_PASSWORD", value: password },
    ],
    overrides: exec.any_environment(),
  }

  :started(server) = exec.start(program, options) else panic("the server didn't start")
  if Exec.stream(server, :output)?.next() is none { panic("the server didn't start") }
  server
}

fn sign_in(path: Url, name: Str) -> web.Client {
  url = settings.url("URL") else panic("URL isn't set")
  var client = web.Client { site: web.site(url) }
  login = json.object().put("name", name).put("password", password).finish()
  token = client.post_json<Session>(path, login).token
  client.auth = web.bearer_from_secret(copy token, url)
  client
}

fn send(client: web.Client, method: Literal, path: Url, body: Str) {
  _ = client.request(path, web.Request {
    method,
    body: :bytes("application/json", copy body.bytes),
  })
}

fn longest_statement() -> Text { "𝔈".repeat(2_000) }

fn file_claim(client: web.Client, coin: Str, from: Int, to: Int?) {
  var body = json.object().put("from", "{from}-01-01").put("evidence", longest_statement())
  if to is some(end) { body = body.put("to", "{end}-01-01") }
  send(client, "POST", "/coins/{coin}/claims", body.finish())
}

// Returns a list from a reply, which has to be of this size.
fn read_list(client: web.Client, path: Url, field: Str, size: Int) -> List<json.Tree> {
  began = Clock.monotonic()
  items = client.get_json<json.Tree>(path).at(field).decode<List<json.Tree>>()
  if items.size != size { panic("{field} has {items.size} items, and not {size}") }
  Console.print("{size} {field} in {Clock.monotonic() - began}")
  items
}

// The items have to include the 1,000 sales, which went round the collectors in turn.
fn check_sales(items: [json.Tree]) {
  sellers = items
    .filter(item => item.at("bought_here").opt_bool() == true)
    .map(item => item.at("bought_from").text())
  if sellers != List.filled_by(1_000, sale => "collector{sale % 22}") {
    panic("the sellers are wrong")
  }
}

fn cite(sender: web.Client, coin: Str, owner: Str, from: Int, to: Int) -> Text {
  body = json.object()
    .put("owner", owner)
    .put("source", "𝔈".repeat(500))
    .put("from", "{from}")
    .put("to", "{to}")
  sender.post_json<Saved>("/coins/{coin}/citations", body.finish()).id
}

fn approve(registrar: web.Client, id: Str) {
  send(registrar, "POST", "/citations/{id}/review", `{"decision":"approved"}`)
}

// Gives a new coin 999 cited periods, and then 100 citations that conflict with them all.
fn fill_with_citations(collectors: [web.Client], rita: web.Client, coin: Str) {
  name = List.filled_by(32, i => "{10 + i} ").join("")
  for year in 1_001..2_000 {
    approve(rita, cite(collectors[year % 22], coin, "{name}{year}", year, year + 1))
  }

  ids = List.filled_by(100, i => cite(collectors[i % 22], coin, "𝔈".repeat(100), 1_000, 2_001))
  _ = read_list(rita, "/citations?limit=100", "citations", 100)
  for id in ids { approve(rita, id) }

  _ = read_list(rita, "/coins/{coin}", "history", 1_001)
  _ = read_list(rita, "/coins?owner={name}1999", "coins", 1)
  _ = read_list(rita, "/coins?owner={name}2000&holder=collector0", "coins", 0)
  in_parts = "{name}1999".replace(" ", ",")
  _ = read_list(rita, "/coins?owner={in_parts}", "coins", 1)
  _ = read_list(collectors[0], "/me/citations?limit=100", "citations", 50)
  dispute = read_list(rita, "/coins/{coin}/disputes?limit=100", "disputes", 100)[0].at("id").text()
  _ = read_list(rita, "/disputes/{dispute}", "rivals", 1_099)

  // The winner covers the 999, and cuts the holder's period at a guessed date.
  send(rita, "POST", "/disputes/{dispute}/ruling", `{"decision":"upheld","reason":"a book"}`)
  if not read_list(rita, "/coins/{coin}", "history", 3)[2].at("approximate").bool() {
    panic("a guessed date is shown as exact")
  }
}

fn main() {
  var server = start()
  collectors = List.filled_by(22, i => sign_in("/join", "collector{i}"))
  for collector in collectors { send(collector, "PUT", "/me/visibility", `{"public":true}`) }

  description = List.filled_by(125, i => "{100 + i} ").join("")
  new_coin = json.object()
    .put("description", description)
    .put("held_since", "2000-01-01")
    .put("evidence", longest_statement())
    .finish()
  coin = collectors[0].post_json<Saved>("/coins", new_coin).id

  // With the first, that's 1,000 periods by claims, 1,000 by transfers, and 100 open disputes.
  for year in 1_001..2_000 { file_claim(collectors[year % 22], coin, year, year + 1) }
  for sale in 0..1_000 {
    buyer = (sale + 1) % 22
    offer = json.object().put("buyer", "collector{buyer}").finish()
    send(collectors[sale % 22], "POST", "/coins/{coin}/offer", offer)
    send(collectors[buyer], "POST", "/coins/{coin}/offer/accept", "")
  }

  // The last one runs up to the present, so every purchase is its rival too.
  for i in 0..100 {
    file_claim(collectors[i % 22], coin, 1_000, if i < 99 { 2_001 } else { none })
  }

  _ = exec.stop(server, :kill, 0s)
  server = start()
  rita = sign_in("/login", "rita")
  check_sales(read_list(rita, "/coins/{coin}", "history", 2_001))
  _ = read_list(rita, "/coins?holder=collector0&q={description}", "coins", 1)
  _ = read_list(rita, "/coins?q={description.replace(" ", ",")}", "coins", 1)
  _ = read_list(rita, "/coins/{coin}/disputes?limit=100", "disputes", 100)
  _ = read_list(collectors[0], "/me/claims?limit=100", "claims", 96)
  dispute = read_list(rita, "/disputes?limit=100", "disputes", 100)[0].at("id").text()
  _ = read_list(rita, "/disputes/{dispute}", "rivals", 1_099)
  _ = read_list(rita, "/disputes/{dispute}", "other_open", 99)
  widest = read_list(rita, "/disputes?limit=100", "disputes", 100)[99].at("id").text()
  check_sales(read_list(rita, "/disputes/{widest}", "rivals", 2_099))

  // The upheld claim takes the place of the 999 that it covers.
  ruling = json.object().put("decision", "upheld").put("reason", longest_statement()).finish()
  send(rita, "POST", "/disputes/{dispute}/ruling", ruling)
  _ = read_list(rita, "/coins/{coin}", "history", 1_003)

  // On a second coin, 999 claims are struck out, and one more then covers all of their days.
  forged = collectors[0].post_json<Saved>("/coins", new_coin).id
  for year in 1_001..2_000 {
    file_claim(collectors[year % 22], forged, year, year + 1)
    contest = json.object().put("day", "{year}-01-01").put("reason", longest_statement()).finish()
    id = collectors[0].post_json<Saved>("/coins/{forged}/disputes", contest).id
    send(rita, "POST", "/disputes/{id}/ruling", ruling)
  }

  file_claim(collectors[1], forged, 1_000, 2_000)
  refiled = read_list(rita, "/disputes?limit=100", "disputes", 100)[99].at("id").text()
  _ = read_list(rita, "/disputes/{refiled}", "struck", 999)

  fill_with_citations(collectors, rita, collectors[0].post_json<Saved>("/coins", new_coin).id)

  change = json.object().put("old_password", password).put("new_password", "𝔈 ab ".repeat(512))
  send(rita, "POST", "/me/password", change.finish())

  if exec.stop(server, :term, 10s) is not :exited(0) { panic("the server didn't stop cleanly") }
}

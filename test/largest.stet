// Fills three coins' records to their limits on the built server, with the longest texts, and reads
// them through each route. The first is read after a kill.
//
// This runs in an empty folder, with the program's path in PROGRAM and its address in URL.
import exec
import json { Json }
import settings
import web

const password = "a long password"

// A coin can have this many claimed periods, counting its registration, and as many bought ones.
const max_periods = 1_000
const max_open_disputes = 100

// Each coin is registered as held since `last_year`, and the years before it fill its other
// periods.
const past_periods = max_periods - 1
const last_year = 2_000
const first_year = last_year - past_periods

// One collector can have only 100 claims to a coin, so they take turns.
const collector_count = 22

data Session is Json { token: Text }
data Saved is Json { id: Text }

// ## Requests

// Starts the server, and waits until it says that it's ready.
fn start() -> exec.Child {
  program = settings.program("PROGRAM") else panic("PROGRAM isn't set")
  options = exec.Start {
    output: :pipe,
    error: :default,
    settings: [
      exec.EnvVar { name: "REGISTRAR_NAME", value: "rita" },
      exec.EnvVar { name: "REGISTRAR_PASSWORD", value: password },
    ],
    overrides: exec.any_environment(),
  }

  :started(server) = exec.start(program, options) else panic("the server didn't start")
  if Exec.stream(server, :output)?.next() is none { panic("the server didn't start") }
  server
}

fn sign_in(path: Url, name: Str) -> web.Client {
  url = settings.url("URL") else panic("URL isn't set")
  var client = web.Client { site: web.site(url) }
  login = json.object().put("name", name).put("password", password).finish()
  token = client.post_json<Session>(path, login).token
  client.auth = web.bearer_from_secret(copy token, url)
  client
}

fn send(client: web.Client, method: Literal, path: Url, body: Str) {
  _ = client.request(path, web.Request {
    method,
    body: :bytes("application/json", copy body.bytes),
  })
}

fn longest_statement() -> Text { "𝔈".repeat(2_000) }

fn longest_description() -> Text { List.filled_by(125, i => "{100 + i} ").join("") }

// Returns a list from a reply, which has to be of this size.
fn read_list(client: web.Client, path: Url, field: Str, size: Int) -> List<json.Tree> {
  began = Clock.monotonic()
  items = client.get_json<json.Tree>(path).at(field).decode<List<json.Tree>>()
  if items.size != size { panic("{field} has {items.size} items, and not {size}") }
  Console.print("{size} {field} in {Clock.monotonic() - began}")
  items
}

data Cast { collectors: List<web.Client>, rita: web.Client }

fn Cast.collector(self, turn: Int) -> read web.Client { @collectors[turn % collector_count] }

fn collector_name(turn: Int) -> Text { "collector{turn % collector_count}" }

// How many of the turns from `first` up to `end` are the first collector's.
fn first_collectors_turns(first: Int, end: Int) -> Int {
  end.ceil_div(collector_count) - first.ceil_div(collector_count)
}

// The first collector registers a coin.
fn Cast.register(self) -> Text {
  body = json.object()
    .put("description", longest_description())
    .put("held_since", "{last_year}-01-01")
    .put("evidence", longest_statement())
  @collector(0).post_json<Saved>("/coins", body.finish()).id
}

fn Cast.file_claim(self, turn: Int, coin: Str, from: Int, to: Int?) {
  var body = json.object().put("from", "{from}-01-01").put("evidence", longest_statement())
  if to is some(end) { body = body.put("to", "{end}-01-01") }
  send(@collector(turn), "POST", "/coins/{coin}/claims", body.finish())
}

fn Cast.cite(self, turn: Int, coin: Str, owner: Str, from: Int, to: Int) -> Text {
  body = json.object()
    .put("owner", owner)
    .put("source", "𝔈".repeat(500))
    .put("from", "{from}")
    .put("to", "{to}")
  @collector(turn).post_json<Saved>("/coins/{coin}/citations", body.finish()).id
}

fn Cast.approve(self, id: Str) {
  send(@rita, "POST", "/citations/{id}/review", `{"decision":"approved"}`)
}

fn Cast.uphold(self, dispute: Str) {
  ruling = json.object().put("decision", "upheld").put("reason", longest_statement())
  send(@rita, "POST", "/disputes/{dispute}/ruling", ruling.finish())
}

// The ids in a list of disputes, which has to fill its page.
fn Cast.dispute_ids(self, path: Url) -> List<Text> {
  read_list(@rita, path, "disputes", max_open_disputes).map(item => copy item.at("id").text())
}

// ## A coin that's full of claims, sales and disputes

fn fill_with_claims_and_sales(cast: Cast) -> Text {
  coin = cast.register()
  for year in first_year..last_year { cast.file_claim(year, coin, year, year + 1) }
  for turn in 0..max_periods {
    offer = json.object().put("buyer", collector_name(turn + 1)).finish()
    send(cast.collector(turn), "POST", "/coins/{coin}/offer", offer)
    send(cast.collector(turn + 1), "POST", "/coins/{coin}/offer/accept", "")
  }

  // Each of these conflicts with every claimed period, and the last with every purchase too.
  for turn in 0..max_open_disputes {
    is_last = turn == max_open_disputes - 1
    cast.file_claim(turn, coin, first_year - 1, if is_last { none } else { last_year + 1 })
  }

  coin
}

fn read_full_coin(cast: Cast, coin: Str) {
  // A history begins with a gap.
  check_sales(read_list(cast.rita, "/coins/{coin}", "history", 1 + 2 * max_periods))
  _ = read_list(cast.rita, "/coins?holder=collector0&q={longest_description()}", "coins", 1)
  _ = read_list(cast.rita, "/coins?q={longest_description().replace(" ", ",")}", "coins", 1)
  _ = cast.dispute_ids("/coins/{coin}/disputes?limit=100")

  accepted = 1 + first_collectors_turns(first_year, last_year)  // with the registration
  bought = first_collectors_turns(1, max_periods + 1)
  disputed = first_collectors_turns(0, max_open_disputes)
  _ = read_list(cast.collector(0), "/me/claims?limit=100", "claims", accepted + bought + disputed)
}

fn rule_on_full_coin(cast: Cast, coin: Str) {
  ids = cast.dispute_ids("/disputes?limit=100")
  other_open = max_open_disputes - 1
  _ = read_list(cast.rita, "/disputes/{ids[0]}", "rivals", max_periods + other_open)
  _ = read_list(cast.rita, "/disputes/{ids[0]}", "other_open", other_open)
  check_sales(
    read_list(cast.rita, "/disputes/{ids[ids.size - 1]}", "rivals", 2 * max_periods + other_open)
  )

  // Before the purchases, that leaves a gap, the winner and the rest of the registration.
  cast.uphold(ids[0])
  _ = read_list(cast.rita, "/coins/{coin}", "history", 3 + max_periods)
}

// The items have to include every sale, in turn.
fn check_sales(items: [json.Tree]) {
  sellers = items
    .filter(item => item.at("bought_here").opt_bool() == true)
    .map(item => item.at("bought_from").text())
  if sellers != List.filled_by(max_periods, collector_name) { panic("the sellers are wrong") }
}

// ## A coin whose past claims are all struck out

fn strike_out_and_claim_again(cast: Cast) {
  coin = cast.register()
  for year in first_year..last_year {
    cast.file_claim(year, coin, year, year + 1)
    contest = json.object().put("day", "{year}-01-01").put("reason", longest_statement()).finish()
    cast.uphold(cast.collector(0).post_json<Saved>("/coins/{coin}/disputes", contest).id)
  }

  // This dispute ends the queue's first page, after those that are left from the first coin.
  cast.file_claim(1, coin, first_year - 1, last_year)
  ids = cast.dispute_ids("/disputes?limit=100")
  _ = read_list(cast.rita, "/disputes/{ids[ids.size - 1]}", "struck", past_periods)
}

// ## A coin that's full of citations

// The longest name, with as many words as fit.
fn owner_in(year: Int) -> Text { List.filled_by(32, i => "{10 + i} ").join("") + "{year}" }

fn fill_with_citations(cast: Cast) -> Text {
  coin = cast.register()
  for year in first_year..last_year {
    cast.approve(cast.cite(year, coin, owner_in(year), year, year + 1))
  }

  // Each of these conflicts with every period.
  ids = List.filled_by(
    max_open_disputes,
    turn => cast.cite(turn, coin, "𝔈".repeat(100), first_year - 1, last_year + 1),
  )
  _ = read_list(cast.rita, "/citations?limit=100", "citations", max_open_disputes)
  for id in ids { cast.approve(id) }
  coin
}

fn read_cited_coin(cast: Cast, coin: Str) {
  (cited, never_cited) = (owner_in(last_year - 1), owner_in(last_year))
  _ = read_list(cast.rita, "/coins/{coin}", "history", 1 + max_periods)
  _ = read_list(cast.rita, "/coins?owner={cited}", "coins", 1)
  _ = read_list(cast.rita, "/coins?owner={never_cited}&holder=collector0", "coins", 0)
  _ = read_list(cast.rita, "/coins?owner={cited.replace(" ", ",")}", "coins", 1)

  sent =
    first_collectors_turns(first_year, last_year) + first_collectors_turns(0, max_open_disputes)
  _ = read_list(cast.collector(0), "/me/citations?limit=100", "citations", sent)
}

fn rule_on_cited_coin(cast: Cast, coin: Str) {
  dispute = cast.dispute_ids("/coins/{coin}/disputes?limit=100")[0]
  _ = read_list(cast.rita, "/disputes/{dispute}", "rivals", max_periods + max_open_disputes - 1)

  // That leaves a gap, the winner, and the holder's period, which is cut at a guessed date.
  cast.uphold(dispute)
  if not read_list(cast.rita, "/coins/{coin}", "history", 3)[2].at("approximate").bool() {
    panic("a guessed date is shown as exact")
  }
}

// ## The run

fn set_up() -> Cast {
  collectors = List.filled_by(collector_count, turn => sign_in("/join", collector_name(turn)))
  for collector in collectors { send(collector, "PUT", "/me/visibility", `{"public":true}`) }
  Cast { collectors, rita: sign_in("/login", "rita") }
}

fn change_to_longest_password(client: web.Client) {
  change = json.object().put("old_password", password).put("new_password", "𝔈 ab ".repeat(512))
  send(client, "POST", "/me/password", change.finish())
}

fn main() {
  var server = start()
  var cast = set_up()

  full = fill_with_claims_and_sales(cast)
  _ = exec.stop(server, :kill, 0s)
  server = start()
  cast.rita = sign_in("/login", "rita")
  read_full_coin(cast, full)
  rule_on_full_coin(cast, full)

  strike_out_and_claim_again(cast)

  cited = fill_with_citations(cast)
  read_cited_coin(cast, cited)
  rule_on_cited_coin(cast, cited)

  change_to_longest_password(cast.rita)
  if exec.stop(server, :term, 10s) is not :exited(0) { panic("the server didn't stop cleanly") }
}

// Tests of sessions, passwords and retiring. names.tests has those of names.
import json
import tasks
import server/scenarios { anonymous, as_user, Call, kill, power_loss, Reply, start, TestClient }
import ./scene { refusal, sign_up, try_log_in, try_sign_up, with_server }

with scenarios

fn read_status(client: TestClient) -> Int { client.get("/coins").status() }

fn gives_access(reply: Reply) -> Bool {
  reply.status() < 300 and read_status(anonymous().with_login(reply)) == 200
}

test "logging out ends that session, and no other" {
  with_server(() => {
    (leaving, staying) = (sign_up("ann"), scene.log_in("ann"))
    coin = scene.register(leaving)
    expect leaving.post("/logout", "").status() == 204
    expect leaving.get(coin).status() == 401
    expect scene.offer(leaving, coin, "bo").status() == 401
    expect staying.get(coin).status() == 200
  })
}

test "a new password ends the old one and all of its sessions" {
  name: Text = each("ann", "rita")
  with_server(() => {
    _ = sign_up("ann")
    (first, second, password) = (scene.log_in(name), scene.log_in(name), "{name} password")
    expect refusal(scene.change_password(first, "a wrong password", "a new password"))
      == "403 bad_password"
    expect refusal(scene.change_password(first, password, "x")) == "400 bad_password"
    expect read_status(first) == 200 and read_status(second) == 200

    changed = scene.change_password(first, password, "a new password")
    expect changed.status() == 200
    for restarts in [false, true] {
      if restarts { start([]) }
      expect read_status(first) == 401 and read_status(second) == 401
      expect read_status(as_user(name).with_login(changed)) == 200
      expect try_log_in(name, password).status() == 401
      expect try_log_in(name, "a new password").status() == 200
    }
  })
}

test "a retired registrar stays out, and their name and rulings stand" {
  with_server(() => {
    (coin, rita) = (scene.register(sign_up("ann")), scene.registrar())
    dispute = scene.contest_year(sign_up("cy"), coin, 2000).text_at("id")
    _ = scene.rule(rita, dispute, "dismissed")

    start(["RETIRE_REGISTRAR=rita", "REGISTRAR_NAME=sam", "REGISTRAR_PASSWORD=sam password"])
    expect read_status(rita) == 401
    expect refusal(try_log_in("rita", "rita password")) == "403 shut_out"
    expect refusal(try_sign_up("rita")) == "409 taken"
    expect scene.log_in("sam").get("/disputes/{dispute}").text_at("ruled_by") == "rita"

    start([])  // This retires her again.
    start(["RETIRE_REGISTRAR=", "REGISTRAR_NAME=rita", "REGISTRAR_PASSWORD=rita password"])
    expect read_status(rita) == 401
    expect refusal(try_log_in("rita", "rita password")) == "403 shut_out"
  })
}

test "a registrar can be retired whatever their name is" {
  name: Text = each("sam@example.com", "Иван")
  with_server(() => {
    start(["REGISTRAR_NAME={name}", "REGISTRAR_PASSWORD={name} password"])
    leaver = scene.log_in(name)
    start(["RETIRE_REGISTRAR={name}"])
    expect read_status(leaver) == 401
  })
}

test "a thief who logs in while the password is being changed is left with no access" {
  with_server(() => {
    ann = sign_up("ann")
    (changed, stolen) = simulate(
      only: [],
      () => tasks.all(
        () => scene.change_password(ann, "ann password", "a new password"),
        () => try_log_in("ann", "ann password"),
      ),
    )

    expect gives_access(changed) and not gives_access(stolen)
  })
}

test "the server won't start if it's told to retire someone who isn't a registrar" {
  name = each("ann", "nobody")
  with_server(() => {
    (ann, rita) = (sign_up("ann"), scene.registrar())
    kill()
    server = scenarios.start_command("RETIRE_REGISTRAR={name}")
    expect server.wait_for_exit(10s) == 2
    expect server.stderr().contains("RETIRE_REGISTRAR: no registrar has that name")

    start([])
    expect read_status(ann) == 200 and read_status(rita) == 200
  })
}

test "a registrar can read their own lists and visibility, but can't turn public" {
  with_server(() => {
    rita = scene.set_up().rita
    for list in ["claims", "offers"] { expect rita.get("/me/{list}").json_at(list) == "[]" }
    expect rita.get("/me/visibility").json_at("public") == "false"
    expect refusal(rita.put("/me/visibility", `{"public":true}`)) == "403 collectors_only"
  })
}

// ## Against a plain model

type Person = ann | rita | sam
type Step = log_in(Person) | change_password(Person) | retire_rita | restart
type Steps = List<Step> where it.size <= 8  // So nobody reaches the limit of 20 sessions.

// A request that was given a token, under a password that may since have been replaced.
data Entry { person: Person, password: Text, request: Call, client: TestClient }

data Model { entries: List<Entry> = [], is_rita_retired: Bool = false }

fn Model.latest(self, person: Person) -> Entry {
  @entries.last_where(entry => entry.person == person) else panic("everyone has logged in")
}

fn Model.admits(self, entry: Entry) -> Bool {
  entry.password == @latest(entry.person).password
    and not (entry.person is :rita and @is_rita_retired)
}

// The request has an idempotency key, so the server may keep its reply.
fn Model.enter(edit self, person: Person, password: Str, sender: TestClient, path: Str, body: Str) {
  request = sender.with_header("idempotency-key", "{@entries.size}").new_request("POST", path, body)
  client = as_user(person.name).with_login(request.send())
  @entries.push(Entry { person, password, request, client })
}

fn Model.take_step(edit self, step: Step) {
  match step {
    :log_in(person) => {
      last = @latest(person)
      if not @admits(last) { return }
      @enter(person, last.password, anonymous(), "/login", scene.login(person.name, last.password))
    }
    :change_password(person) => {
      (last, password) = (@latest(person), "password number {@entries.size}")
      if not @admits(last) { return }
      body = json.object().put("old_password", last.password).put("new_password", password)
      @enter(person, password, last.client, "/me/password", body.finish())
    }
    :retire_rita => {
      start(["RETIRE_REGISTRAR=rita"])
      @is_rita_retired = true
    }
    :restart => {
      power_loss()
      start(["RETIRE_REGISTRAR=", "REGISTRAR_NAME=rita", "REGISTRAR_PASSWORD=rita password"])
    }
  }
}

test "a password and its tokens work just until it's replaced or its owner is retired" (
  steps: Steps,
) {
  set_time_limit(2m)
  with_server(() => {
    start(["REGISTRAR_NAME=sam", "REGISTRAR_PASSWORD=sam password"])
    var model = Model {}
    for person in Person.all {
      (path, password) = (if person is :ann { "/join" } else { "/login" }, "{person.name} password")
      model.enter(person, password, anonymous(), path, scene.login(person.name, password))
    }

    for step in steps {
      model.take_step(step)
      for entry in model.entries {
        expect read_status(entry.client) == if model.admits(entry) { 200 } else { 401 }
      }
    }

    for entry in model.entries {
      expect gives_access(try_log_in(entry.person.name, entry.password)) == model.admits(entry)
      if not model.admits(entry) { expect not gives_access(entry.request.send()) }
    }
  })
}

// Tests that access can be taken back.
import server/scenarios { as_user, kill, start, TestClient }
import ./scene { change_password, log_in, refusal, sign_up, try_log_in, try_sign_up, with_server }

with scenarios

fn read_status(client: TestClient) -> Int { client.get("/coins").status() }

test "a new password ends the old one and all of its sessions" {
  name: Text = each("ann", "rita")
  with_server(() => {
    _ = sign_up("ann")
    (first, second, password) = (log_in(name), log_in(name), "{name} password")
    expect refusal(change_password(first, "a wrong password", "a new password"))
      == "403 bad_password"
    expect refusal(change_password(first, password, "x")) == "400 bad_password"
    expect read_status(first) == 200 and read_status(second) == 200

    changed = change_password(first, password, "a new password")
    expect changed.status() == 200
    for restarts in [false, true] {
      if restarts { start([]) }
      expect read_status(first) == 401 and read_status(second) == 401
      expect read_status(as_user(name).with_login(changed)) == 200
      expect try_log_in(name, password).status() == 401
      expect try_log_in(name, "a new password").status() == 200
    }
  })
}

test "a retired registrar stays out, and their name and rulings stand" {
  with_server(() => {
    (coin, rita) = (scene.register(sign_up("ann")), scene.registrar())
    dispute = scene.contest_year(sign_up("cy"), coin, 2000).text_at("id")
    _ = scene.rule(rita, dispute, "dismissed")

    start(["RETIRE_REGISTRAR=rita", "REGISTRAR_NAME=sam", "REGISTRAR_PASSWORD=sam password"])
    expect read_status(rita) == 401
    expect refusal(try_log_in("rita", "rita password")) == "403 shut_out"
    expect refusal(try_sign_up("rita")) == "409 taken"
    expect log_in("sam").get("/disputes/{dispute}").text_at("ruled_by") == "rita"

    start([])  // This retires her again.
    start(["RETIRE_REGISTRAR=", "REGISTRAR_NAME=rita", "REGISTRAR_PASSWORD=rita password"])
    expect read_status(rita) == 401
    expect refusal(try_log_in("rita", "rita password")) == "403 shut_out"
  })
}

test "the server won't start if it's told to retire someone who isn't a registrar" {
  name = each("ann", "nobody")
  with_server(() => {
    (ann, rita) = (sign_up("ann"), scene.registrar())
    kill()
    server = scenarios.start_command("RETIRE_REGISTRAR={name}")
    expect server.wait_for_exit(10s) == 2
    expect server.stderr().contains("RETIRE_REGISTRAR: no registrar has that name")

    start([])
    expect read_status(ann) == 200 and read_status(rita) == 200
  })
}

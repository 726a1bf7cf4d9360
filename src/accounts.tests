import server/scenarios { anonymous }
import ./scene { refusal, with_server }

with scenarios

test "nobody can sign up as an email address, since sellers would trust it" {
  with_server(() => {
    login = `{"name":"ann@example.com","password":"a long password"}`
    expect refusal(anonymous().post("/join", login)) == "400 bad_name"
    expect anonymous().post("/login", login).status() == 401
  })
}

test "logging out ends that session, and no other" {
  with_server(() => {
    (leaving, staying) = (scene.sign_up("ann"), scene.log_in("ann"))
    coin = scene.register(leaving)
    expect leaving.post("/logout", "").status() == 204
    expect leaving.get(coin).status() == 401
    expect scene.offer(leaving, coin, "bo").status() == 401
    expect staying.get(coin).status() == 200
  })
}

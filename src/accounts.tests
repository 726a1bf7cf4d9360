import server/scenarios { anonymous }
import ./scene { refusal, try_sign_up, with_server }

with scenarios

test "nobody can sign up as an email address, since sellers would trust it" {
  with_server(() => {
    login = `{"name":"ann@example.com","password":"a long password"}`
    expect refusal(anonymous().post("/join", login)) == "400 bad_name"
    expect anonymous().post("/login", login).status() == 401
  })
}

test "logging out ends that session, and no other" {
  with_server(() => {
    (leaving, staying) = (scene.sign_up("ann"), scene.log_in("ann"))
    coin = scene.register(leaving)
    expect leaving.post("/logout", "").status() == 204
    expect leaving.get(coin).status() == 401
    expect scene.offer(leaving, coin, "bo").status() == 401
    expect staying.get(coin).status() == 200
  })
}

test "nobody can join under a name that passes for another in a different script or spacing" {
  with_server(() => {
    for name in ["ann", "a b", "Kim"] { _ = scene.sign_up(name) }

    // A Cyrillic a, full-width letters, two spaces and the kelvin sign.
    for name in ["\u{430}nn", "ａｎｎ", "a  b", "\u{212a}im"] {
      reply = try_sign_up(name)
      expect reply.status() == 400 and reply.text_at("error") == "bad_name"
    }

    for name in ["Müller", "Łukasz", "O'Neil-Smith Jr.", "A & B", "Re\u{301}my"] {
      expect try_sign_up(name).status() == 201
    }
  })
}

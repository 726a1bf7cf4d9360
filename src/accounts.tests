import server/scenarios { anonymous }
import ./scene { refusal, with_server }

with scenarios

test "nobody can sign up as an email address, since sellers would trust it" {
  with_server(() => {
    login = `{"name":"ann@example.com","password":"a long password"}`
    expect refusal(anonymous().post("/join", login)) == "400 bad_name"
    expect anonymous().post("/login", login).status() == 401
  })
}

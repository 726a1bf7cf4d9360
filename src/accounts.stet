// Signing up, signing in, taking access back and choosing whether to be public. An account can't be
// deleted, since histories and rulings refer to it.
part names

import error
import json { Json }
import settings
import sha256
import unicode
import server/account { Password }
import server/http { Anyone, NoLimit, Request, Response, SignedIn }
import server/members
import server/rules
import server/saved_state { Draft }
import server/verbs { Verbs }
import ./access
import ./state { database, NameKey, State }

pub fn add_routes(edit router: http.Router<Text>) {
  router.write("POST /logout", log_out)
  router.read("GET /me/visibility", show_visibility)
  router.write("PUT /me/visibility", set_visibility)

  // These hash a password, so they get a longer time limit.
  router.with(members.slow, group => {
    group.write("POST /join", join)
    group.write("POST /login", log_in)
    group.write("POST /me/password", change_password)
  })
}

// server/members limits how often these two are called.
fn join(_: Anyone<NoLimit>, request: Request) -> Response {
  var login = members.login_in(request, "name")
  login.name = name_for_new_collector(login.name) else fail error.bad_request(
    "A name can have only A to Z, a to z, the letters À to ſ, digits, single spaces and . ' - _ &",
    code: "bad_name",
  )

  members.sign_up_and_log_in(request, login, database, (Draft { state, .. }, member) => {
    take_name(edit state, member.name)
    member.to_member().to_response(201)
  })
}

fn log_in(_: Anyone<NoLimit>, request: Request) -> Response {
  members.log_in_by_name(request, database)
}

fn log_out(caller: SignedIn<Text>, request: Request) -> Response {
  members.log_out(request, caller, database)
}

data PasswordChange is Json { old_password: Password, new_password: Password }

// This ends all of the caller's sessions, and the reply has the token of a new one.
fn change_password(caller: SignedIn<Text>, request: Request, change: PasswordChange) -> Response {
  PasswordChange { old_password, new_password } = change
  members.new_password(request, caller, old_password, new_password, database, (_, member) => {
    member.to_response()
  })
}

// Shuts a registrar out for good. Their account stays, so that their rulings still name them.
pub fn retire_registrar(name: Str) {
  id = access.registrar_named(database.members(), name)
    else fail settings.invalid("RETIRE_REGISTRAR", "no registrar has that name")
  permission = members.allowed_by_app()
  database.change(rules.no_caller(), (_, tx) => {
    tx.allow_when_full()
    members.disable(edit tx, id, permission, database)
  })
}

data Visibility is Json { public: Bool }

fn show_visibility(caller: SignedIn<Text>) -> Visibility {
  Visibility { public: database.state().public_names.has(caller.id) }
}

fn set_visibility(caller: SignedIn<Text>, request: Request, wanted: Visibility) -> Response {
  database.write(request, caller, (state, tx) => {
    id = access.collector(tx)
    if wanted.public {
      state.public_names.put(id, access.own_name(tx))
    } else {
      tx.allow_when_full()  // A full disk mustn't keep a name public.
      state.public_names.remove(id)
    }

    http.json_of(200, wanted)
  })
}

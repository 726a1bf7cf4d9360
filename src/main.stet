// A register of coins and their ownership histories. NOTES.md lists what must always hold.

import cores
import settings
import system
import server/auth
import server/config
import server/http
import server/members
import server/private_rows
import server/saved_state
import ./access
import ./accounts
import ./citations
import ./claims
import ./coins
import ./disputes
import ./privacy
import ./registrars
import ./reviews
import ./search
import ./state { database }
import ./transfers

// Evidence, reasons and unapproved citations can be read only through the functions listed here.
claim never uses private_rows.read_as except [access.statement, access.statement_for_registrar]
claim never uses private_rows.Private.read_for_index  // Any route could search that index.

// Nothing lets a retired registrar back in, or frees their name.
claim never uses members.enable
claim never uses members.remove_account

fn add_routes(edit router: http.Router<Text>) {
  accounts.add_routes(edit router)
  coins.add_routes(edit router)
  claims.add_routes(edit router)
  citations.add_routes(edit router)
  disputes.add_routes(edit router)
  registrars.add_routes(edit router)
  reviews.add_routes(edit router)
  transfers.add_routes(edit router)
  search.add_routes(edit router)
  router.health("/healthz", () => true)
}

fn sign_in(request: http.SignInRequest) -> auth.SignIn<Text> {
  members.identify_caller(request, database.members())
}

pub fn main() {
  system.private_file_modes()  // so that this machine's other users can't read what it saves
  host = settings.host("HOST") else "127.0.0.1"
  port = settings.port("PORT") else 8080
  retiring = settings.text("RETIRE_REGISTRAR")
  http_config = http.Config {
    max_body: 65_536,
    staff_role: access.registrar_role,
    logged_params: ["id"],
  }

  // Check the settings first, since opening the data may upgrade it, and that can't be undone.
  http_config.validate(host)
  with saved_state.Store = database.open() {
    // This comes first, so that a start that fails for a wrong name adds nobody.
    if retiring is some(name) { accounts.retire_registrar(name) }
    members.add_admin_from_env(
      "REGISTRAR_NAME",
      "REGISTRAR_PASSWORD",
      database,
      role: access.registrar_role,
    )

    accounts.load_taken_names()  // This has to follow any account that a start adds.
    cores.each(config.core_count(port), _ => {
      http.serve(
        host,
        port,
        http_config,
        sign_in,
        http.coded_errors,
        add_routes,
        store: database.upkeep(),
      )
    })
  }
}

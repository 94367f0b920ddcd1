// A catalog of keyboard layouts and keycap kits. NOTES.md lists the rules that must always hold.

import cores
import settings
import system
import server/auth
import server/config
import server/http
import server/members
import server/saved_state
import ./access { Role }
import ./accounts
import ./build_routes
import ./kit_routes
import ./layout_routes
import ./plan_routes
import ./ranks
import ./receipt
import ./set_routes
import ./state { database }
import ./tolerance_routes

fn add_routes(edit router: http.Router<Text>) {
  accounts.add_routes(edit router)
  layout_routes.add_routes(edit router)
  kit_routes.add_routes(edit router)
  tolerance_routes.add_routes(edit router)
  plan_routes.add_routes(edit router)
  set_routes.add_routes(edit router)
  build_routes.add_routes(edit router)
  router.health("/healthz", () => true)
}

fn sign_in(request: http.SignInRequest) -> auth.SignIn<Text> {
  members.identify_caller(request, database.members())
}

// HOSTS lists the names that the server answers to, and DATA is the folder for its data.
fn main() {
  system.private_file_modes()  // so that this machine's other users can't read what it saves
  host = settings.host("HOST") else "127.0.0.1"
  port = settings.port("PORT") else 8080

  http_config = http.Config {
    max_body: 1 << 20,     // The largest layout takes about 300 KB, before any escapes.
    calls_per_tenant: 16,  // so that one member's plans can't fill the server
    max_kept_response: receipt.max_bytes,
    staff_role: Role.moderator.rank,
    logged_params: ["id"],  // The log shows each write's :id, so it mustn't be a secret.
  }

  // Check the settings first, since opening the data may upgrade it, and that can't be undone.
  http_config.validate(host)
  with saved_state.Store = database.open() {
    ranks.add_admin_from_settings()
    cores.each(config.core_count(port), _ => {
      http.serve(
        host,
        port,
        http_config,
        sign_in,
        http.coded_errors,
        add_routes,
        store: database.upkeep(),
      )
    })
  }
}

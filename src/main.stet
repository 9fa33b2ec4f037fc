// Publishes corrected share price histories, and what was known of them at any earlier moment.
// NOTES.md lists the rules that must always hold, and README.md says how each is checked.

import cores
import settings
import system
import server/auth
import server/config
import server/http
import server/members
import server/saved_state
import server/saved_state_disk
import ./access { Role }
import ./accounts
import ./clock_behind
import ./drafts
import ./previews
import ./releases
import ./research
import ./state { database }

fn add_routes(edit router: http.Router<Text>) {
  accounts.add_routes(edit router)
  drafts.add_routes(edit router)
  previews.add_routes(edit router)
  releases.add_routes(edit router)
  research.add_routes(edit router)
  router.health("/healthz", () => true)
}

fn sign_in(request: http.SignInRequest) -> auth.SignIn<Text> {
  members.identify_caller(request, database.members())
}

pub fn main() {
  system.private_file_modes()  // so that this machine's other users can't read what it saves
  host = settings.host("HOST") else "127.0.0.1"
  port = settings.port("PORT") else 8080
  http_config = http.Config {
    max_body: 65_536,
    logged_params: ["id"],
    staff_role: access.staff_role,
  }

  // Each of a backtest's workers may log in for itself.
  store_options = saved_state.Options {
    members: members.Options { max_sessions_per_member: 1_000 },
  }

  // Check the settings first, since opening the data may upgrade it, and that can't be undone.
  http_config.validate(host)
  clock_policy = clock_behind.read_policy()
  with saved_state.Store = saved_state_disk.open(database, store_options),
      settings.Given = settings.give(clock_policy) {
    members.add_admin_from_env("ADMIN_NAME", "ADMIN_PASSWORD", database, Role.admin.rank)
    cores.each(config.core_count(port), _ => {
      http.serve(
        host,
        port,
        http_config,
        sign_in,
        clock_behind.errors,
        add_routes,
        store: database.upkeep(),
      )
    })
  }
}

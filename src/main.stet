// Books trucks, trailers and dollies for one-way freight runs. NOTES.md lists the rules that must
// always hold, and README.md says what enforces each.

import cores
import settings
import system
import server/auth
import server/config
import server/http
import server/members
import server/saved_state
import ./accounts
import ./booking_routes
import ./cancel_routes
import ./equipment_routes
import ./network_routes
import ./roles { Role }
import ./run_routes
import ./state { database }

fn add_routes(edit router: http.Router<Text>) {
  accounts.add_routes(edit router)
  network_routes.add_routes(edit router)
  equipment_routes.add_routes(edit router)
  booking_routes.add_routes(edit router)
  cancel_routes.add_routes(edit router)
  run_routes.add_routes(edit router)
  router.health("/healthz", () => true)
}

fn sign_in(request: http.SignInRequest) -> auth.SignIn<Text> {
  members.identify_caller(request, database.members())
}

fn main() {
  system.private_file_modes()  // so that this machine's other users can't read what it saves
  host = settings.host("HOST") else "127.0.0.1"
  port = settings.port("PORT") else 8080
  http_config = http.Config {
    max_body: 65_536,
    staff_role: Role.manager.rank,
    logged_params: ["id", "code"],
  }

  // Check the settings first, since opening the data may upgrade it, and that can't be undone.
  http_config.validate(host)
  with saved_state.Store = database.open() {
    members.add_admin_from_env_with(
      "MANAGER_NAME",
      "MANAGER_PASSWORD",
      database,
      role: Role.manager.rank,
      (draft, manager) => draft.state.manager_ids.push(manager.id),
    )
    cores.each(config.core_count(port), _ => {
      http.serve(
        host,
        port,
        http_config,
        sign_in,
        http.coded_errors,
        add_routes,
        store: database.upkeep(),
      )
    })
  }
}

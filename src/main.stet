// A service that aligns a sorter's photographs of return envelopes with its log. NOTES.md lists the
// rules that must always hold, and README.md says what checks each of them.

import cores
import settings
import system
import server/auth
import server/config
import server/http
import server/members
import server/saved_state
import ./access { Role }
import ./accounts
import ./aligning
import ./conflicts
import ./decisions
import ./envelopes
import ./images
import ./passes
import ./reports
import ./sign_offs
import ./state { database }
import ./trays

fn add_routes(edit router: http.Router<Text>) {
  // Only the team sees anything: every other route needs a caller who's signed in.
  claim before http.Router.adds(_, route, _) {
    route.entry is :credential | :staff
      or route.text == "POST /login"
      or route.text == "GET /healthz"
  }

  accounts.add_routes(edit router)
  passes.add_routes(edit router)
  images.add_routes(edit router)
  aligning.add_routes(edit router)
  reports.add_routes(edit router)
  trays.add_routes(edit router)
  sign_offs.add_routes(edit router)
  envelopes.add_routes(edit router)
  conflicts.add_routes(edit router)
  decisions.add_routes(edit router)
  router.health("/healthz", () => true)
}

fn sign_in(request: http.SignInRequest) -> auth.SignIn<Text> {
  members.identify_caller(request, database.members())
}

// HOSTS lists the names that the server answers to, and DATA is the folder for its data.
fn main() {
  system.private_file_modes()  // so that this machine's other users can't read what it saves
  host = settings.host("HOST") else "127.0.0.1"
  port = settings.port("PORT") else 8080

  http_config = http.Config {
    max_body: 65_536,
    staff_role: Role.admin.rank,
    logged_params: ["tray", "pass", "position", "number", "id"],
  }

  // Check the settings first, since opening the data may upgrade it, and that can't be undone.
  http_config.validate(host)
  with saved_state.Store = database.open(saved_state.Options { files: images.tray_quota }) {
    accounts.add_named_admin()
    cores.each(config.core_count(port), _ => {
      http.serve(
        host,
        port,
        http_config,
        sign_in,
        http.coded_errors,
        add_routes,
        store: database.upkeep(),
      )
    })
  }
}

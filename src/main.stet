// A service that rebuilds past utility bills after misread or crossed meters. NOTES.md lists the
// rules that must always hold, and README.md says what checks each of them.

import cores
import settings
import system
import server/auth
import server/config
import server/http
import server/members
import server/saved_state
import ./routes/accounts
import ./routes/addresses
import ./routes/customers
import ./routes/notices
import ./routes/privacy
import ./routes/readings
import ./routes/review
import ./routes/terms
import ./state { admin_role, database }

fn add_routes(edit router: http.Router<Text>) {
  accounts.add_routes(edit router)
  terms.add_routes(edit router)
  customers.add_routes(edit router)
  addresses.add_routes(edit router)
  readings.add_routes(edit router)

  // A case may hold decades of readings, and a landlord's comparison thousands of bills.
  router.with(http.Options { memory: 512 << 20, cpu: 2s }, group => {
    review.add_routes(edit group)
    notices.add_routes(edit group)
  })

  router.health("/healthz", () => true)
}

fn sign_in(request: http.SignInRequest) -> auth.SignIn<Text> {
  members.identify_caller(request, database.members())
}

fn main() {
  system.private_file_modes()  // so that this machine's other users can't read what it saves
  host = settings.host("HOST") else "127.0.0.1"
  port = settings.port("PORT") else 8080
  http_config = http.Config { max_body: 1 << 20, staff_role: admin_role, logged_params: ["id"] }

  // Check the settings first, since opening the data may upgrade it, and that can't be undone.
  http_config.validate(host)
  with saved_state.Store = database.open() {
    members.add_admin_from_env("ADMIN_NAME", "ADMIN_PASSWORD", database, admin_role)
    cores.each(config.core_count(port), _ => {
      http.serve(
        host,
        port,
        http_config,
        sign_in,
        http.coded_errors,
        add_routes,
        store: database.upkeep(),
      )
    })
  }
}

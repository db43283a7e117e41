// Deliberately unreliable endpoints, on which developers' clients practice retrying and recovering.
// NOTES.md lists the rules that must always hold, and README.md says what checks each of them.

import cores
import settings
import system
import server/auth
import server/config
import server/http
import server/members
import server/private_rows
import server/saved_state
import ./access
import ./accounts { Role }
import ./call_list
import ./endpoints
import ./fairness
import ./privacy
import ./records
import ./reports
import ./results
import ./sessions
import ./state { database }

// A session's rows can only be read through these functions, whose claims say for whom.
claim never uses private_rows.read_as except [access.viewer_for, access.writer_for, access.review]

// `database.write` keeps a keyed request's reply for a day, and answers a repeat by itself. So no
// route for sessions may use it. The reply would outlast its session, and the same calls could have
// another outcome.
claim never uses saved_state.Database.write except [accounts.add_routes, endpoints.add_routes]

fn add_routes(edit router: http.Router<Text>) {
  accounts.add_routes(edit router)
  endpoints.add_routes(edit router)
  sessions.add_routes(edit router)
  records.add_routes(edit router)
  reports.add_routes(edit router)
  call_list.add_routes(edit router)
  results.add_routes(edit router)
  router.health("/healthz", () => true)
}

fn sign_in(request: http.SignInRequest) -> auth.SignIn<Text> {
  members.identify_caller(request, database.members())
}

fn main() { serve(http.UsualOrder {}) }

fn serve(order: any http.Order<Text> of Text) {
  system.private_file_modes()
  host = settings.host("HOST") else "127.0.0.1"
  port = settings.port("PORT") else 8080
  http_config = http.Config { max_body: 65_536, staff_role: Role.lead.rank }

  // Check the settings first, since opening the data may upgrade it, and that can't be undone.
  http_config.validate(host)
  with saved_state.Store = database.open() {
    members.add_admin_from_env("ADMIN_NAME", "ADMIN_PASSWORD", database, role: Role.admin.rank)
    cores.each(config.core_count(port), _ => {
      http.serve(
        host,
        port,
        http_config,
        sign_in,
        http.coded_errors,
        add_routes,
        store: database.upkeep(),
        order: order,
      )
    })
  }
}

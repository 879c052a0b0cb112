// The RP Move Review Desk: an HTTP service where engineers propose, preview and approve changes to
// the candidate rendezvous points. Any number of copies can share the database. NOTES.md lists the
// rules that must always hold.

import cores
import settings
import system
import server/config
import server/db { Db }
import server/http
import server/members
import server/members_sql
import server/session
import server/session_sql
import ./database { accounts }
import ./desk
import ./engineers
import ./previews
import ./proposals
import ./refusals
import ./reports
import ./service_list

// Apart from accounts, only `desk.update` writes to the database, so its rules cover every route.
claim never uses Db.write except [
  desk.update,
  members.add_admin_from_env_with,
  members.add_account,
  members.disable,
  members.log_in_by_name,
  members.log_out,
  members.new_password,
  members.set_role,
]

// A role is only set as an admin is added, and nothing else gets around the order of roles.
claim never uses members.set_role except [engineers.add_admin]
claim never uses members.allowed_by_app except [engineers.add_admin]

// Every route but these two needs a session, including any that's added later.
claim before http.Router.adds(_, route, _) {
  route.entry is :credential | :staff or route.text == "POST /login" or route.text == "GET /healthz"
}

fn add_routes(edit router: http.Router<Text>) {
  engineers.add_routes(edit router)
  proposals.add_routes(edit router)
  previews.add_routes(edit router)
  reports.add_routes(edit router)
  service_list.add_routes(edit router)
  router.health("/healthz", () => true)
}

fn main() {
  system.private_file_modes()
  host = settings.host("HOST") else "127.0.0.1"
  port = settings.port("PORT") else 8080
  http_config = http.Config { max_body: 65_536, staff_role: engineers.lowest_admin_role }

  // Check the settings first, since a migration can't be undone.
  http_config.validate(host)

  var opened = db.open_from_settings(db.all_serializable())
  opened.migrate<database.Migrations>()
  with Db = opened { engineers.add_admin() }

  cores.each(config.core_count(port), _ => {
    with Db = opened, session.Sessions = session_sql.in_db() {
      http.serve(
        host,
        port,
        http_config,
        request => members_sql.identify_caller(request, accounts),
        refusals.reply,
        add_routes,
      )
    }
  })
}

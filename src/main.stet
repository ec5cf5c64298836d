// A service that previews an edit to a shared template on every page that depends on it, and scales
// its review to its reach.

import cores
import settings
import system
import server/auth
import server/config
import server/http
import server/members
import server/saved_state
import ./affected_list
import ./api/accounts
import ./api/pages
import ./api/requests
import ./api/reviews
import ./api/templates
import ./review { Policy }
import ./roles
import ./scheduler
import ./state { database }
import ./upgrades

fn add_routes(edit router: http.Router<Text>) {
  accounts.add_routes(edit router)
  pages.add_routes(edit router)
  requests.add_routes(edit router)
  reviews.add_routes(edit router)
  templates.add_routes(edit router)
  router.background(() => scheduler.run())
  router.background(() => affected_list.discard_when_due())
  router.health("/healthz", () => true)
}

fn sign_in(request: http.SignInRequest) -> auth.SignIn<Text> {
  members.identify_caller(request, database.members())
}

fn main() {
  system.private_file_modes()  // so that this machine's other users can't read what it saves
  host = settings.host("HOST") else "127.0.0.1"
  port = settings.port("PORT") else 8080

  policy = Policy {
    wide_from: settings.int("WIDE_PAGES", 1) else 100,
    waiting_period: settings.duration("WAITING_PERIOD") else 24h,
  }

  http_config = http.Config {
    max_body: 1_250_000,  // The longest text fits, even if JSON escapes every byte of it.
    staff_role: roles.administrator,
    logged_params: ["id"],  // The log shows each write's :id, so it mustn't be a secret.
  }

  // Check the settings first, since opening the data may upgrade it, and that can't be undone.
  http_config.validate(host)
  with saved_state.Store = database.open(), settings.Given = settings.give(policy) {
    members.add_admin_from_env("ADMIN_NAME", "ADMIN_PASSWORD", database, roles.administrator)
    upgrades.run()
    cores.each(config.core_count(port), _ => {
      http.serve(
        host,
        port,
        http_config,
        sign_in,
        http.coded_errors,
        add_routes,
        store: database.upkeep(),
      )
    })
  }
}

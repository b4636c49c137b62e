// Decides when an old server credential can be retired, given devices that are still in their
// boxes. NOTES.md lists the rules that must always hold, and README.md says what checks each.

import cores
import settings
import system
import server/auth
import server/config
import server/http
import server/mailbox
import server/saved_state
import ./credentials
import ./firmware
import ./upgrades
import ./batches
import ./outlook
import ./forecast
import ./retirements
import ./revocations
import ./renewals
import ./endpoints
import ./endpoint_plans
import ./midnight
import ./queries
import ./state { database }

fn add_routes(edit router: http.Router<Text>) {
  // Only the health check is open to strangers.
  claim before http.Router.adds(_, route, _) {
    route.entry is :credential or (route.text == "GET /healthz" and not route.writes)
  }

  credentials.add_routes(edit router)
  firmware.add_routes(edit router)
  upgrades.add_routes(edit router)
  batches.add_routes(edit router)
  outlook.add_routes(edit router)
  forecast.add_routes(edit router)
  retirements.add_routes(edit router)
  revocations.add_routes(edit router)
  renewals.add_routes(edit router)
  endpoints.add_routes(edit router)
  endpoint_plans.add_routes(edit router)
  router.background(midnight.run_clerk)
  router.health("/healthz", () => true)
}

// TOKENS has a name:token pair for each engineer. HOSTS lists the names that the server answers to,
// and DATA is the folder for its data.
pub fn main() {
  system.private_file_modes()  // so that this machine's other users can't read what it saves
  host = settings.host("HOST") else "127.0.0.1"
  port = settings.port("PORT") else 8080
  engineers = config.tokens_from_env("TOKENS")
  http_config = http.Config { max_body: 65_536, logged_params: ["name"] }

  // Check the settings first, since opening the data may upgrade it, and that can't be undone.
  http_config.validate(host)
  with saved_state.Store = database.open(), midnight.Clerk = mailbox.new() {
    midnight.begin()
    cores.each(config.core_count(port), _ => {
      http.serve(
        host,
        port,
        http_config,
        request => auth.by_token(request.bearer(), engineers),
        http.coded_errors,
        add_routes,
        store: database.upkeep(),
        order: queries.KnownOnly {},
      )
    })
  }
}

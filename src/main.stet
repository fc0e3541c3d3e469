// A fuel buying club's service. It splits delivery tickets across members' price contracts, checks
// dealers' invoices against that split, and warns who will run out of protected gallons.
// NOTES.md lists the rules that must always hold, and README.md says what checks each of them.

import cores
import keys
import settings
import system
import server/config
import server/db { Db, Tx }
import server/http
import ./access { Role }
import ./accounts
import ./contracts
import ./corrections
import ./database
import ./forecast
import ./invoices
import ./ledger
import ./prices
import ./refusals
import ./tank_records
import ./temperatures
import ./tickets

fn add_routes(edit router: http.Router<Text>) {
  // A dealer adds its prices, tickets and invoices, and a member keeps the records of their tank.
  // Any other write is a coordinator's.
  claim before http.Router.adds(_, route, _) {
    route.entry is :staff
      or not route.writes
      or route.text == "POST /prices"
      or route.text == "POST /tickets"
      or route.text == "POST /invoices"
      or route.text == "PUT /members/:id/gauge/:day"
      or route.text == "DELETE /members/:id/gauge/:day"
      or route.text == "PUT /members/:id/outside/:day"
      or route.text == "DELETE /members/:id/outside/:day"
      or route.text == "PUT /members/:id/estimate"
      or route.text == "DELETE /members/:id/estimate"
  }

  accounts.add_routes(edit router)
  contracts.add_routes(edit router)
  prices.add_routes(edit router)
  tickets.add_routes(edit router)
  ledger.add_routes(edit router)
  corrections.add_routes(edit router)
  invoices.add_routes(edit router)
  temperatures.add_routes(edit router)
  tank_records.add_routes(edit router)
  forecast.add_routes(edit router)
  router.health("/healthz", () => true)
}

// HOSTS lists the names that the server answers to, and DATABASE_URL names the database.
fn main() {
  system.private_file_modes()  // so that this machine's other users can't read what it saves
  host = settings.host("HOST") else "127.0.0.1"
  port = settings.port("PORT") else 8080
  admin_token = Keys.get("ADMIN_TOKEN") else fail config.invalid("ADMIN_TOKEN", "it isn't set")
  if not keys.has_min_size(admin_token, 16) {
    fail config.invalid("ADMIN_TOKEN", "it's under 16 bytes, so it could be guessed")
  }

  http_config = http.Config { max_body: 131_072, staff_role: Int(Role.coordinator) }

  // Check the settings first, since a migration can't be undone.
  http_config.validate(host)

  // Transactions behave as if they ran one at a time, across all copies of the server. So what a
  // handler has checked is still true when it commits.
  var opened = db.open_from_settings(db.all_serializable())
  opened.migrate<database.Migrations>()

  cores.each(config.core_count(port), _ => {
    with Db = opened {
      http.serve(
        host,
        port,
        http_config,
        request => access.sign_in(request, admin_token),
        refusals.respond,
        add_routes,
      )
    }
  })
}

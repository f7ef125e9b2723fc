// A service that turns payments into keypad codes for offline solar kits. NOTES.md has the rules
// that must always hold, and README.md says what checks each of them.

import cores
import settings
import system
import server/config
import server/http
import server/rate
import server/saved_state
import ./access
import ./household  // This and privacy are imported only for their proofs.
import ./keypad { Secret }
import ./privacy
import ./routes/accounts
import ./routes/kits
import ./routes/payments
import ./routes/readings
import ./routes/reversals
import ./state { database }

// No route gives a free guess at check digits. A request is charged before they're checked.
claim never uses Secret.verify except [
  readings.count_guess,
  readings.take_reading,
  readings.retire_kit,
]

claim before readings.take_reading(_, _, _) inside http.run_route {
  rate.try_charge returned some(_)
}

claim before readings.retire_kit(_, _, body) inside http.run_route {
  body.reading is none or rate.try_charge returned some(_)
}

// It only gets the charge back if they were right.
claim before rate.refund(_, _) inside http.run_route { last Secret.verify returned some(_) }

fn add_routes(edit router: http.Router<Text>) {
  // Strangers only get the health check, and all that an agent may save is a reading.
  claim before http.Router.adds(_, route, _) {
    route.entry is :staff
      or (route.entry is :credential
        and (not route.writes or route.text == "POST /kits/:serial/readings"))
      or (route.text == "GET /healthz" and not route.writes)
  }

  accounts.add_routes(edit router)
  kits.add_routes(edit router)
  payments.add_routes(edit router)
  readings.add_routes(edit router)
  reversals.add_routes(edit router)
  router.health("/healthz", () => true)
}

fn main() {
  system.private_file_modes()  // The data holds every kit's secret.
  host = settings.host("HOST") else "127.0.0.1"
  port = settings.port("PORT") else 8080
  callers = access.Callers.from_env()
  http_config = http.Config { max_body: 65_536, staff_role: access.office_role }

  // Check the settings first, since opening the data may upgrade it, and that can't be undone.
  http_config.validate(host)
  with saved_state.Store = database.open() {
    cores.each(config.core_count(port), _ => {
      http.serve(
        host,
        port,
        http_config,
        request => callers.sign_in(request),
        http.coded_errors,
        add_routes,
        store: database.upkeep(),
      )
    })
  }
}

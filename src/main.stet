// A rocketry club's flight log service. NOTES.md lists the rules that must always hold.

import cores
import keys
import settings
import system
import server/config
import server/db { Db, Tx }
import server/http
import server/owned
import ./access { Role }
import ./accounts
import ./database
import ./flight_log { Meters }
import ./flights
import ./pages
import ./reconstruction { Tuning }
import ./search
import ./spreadsheet
import ./uploads

// Every route turns a stranger away, apart from these three.
claim before http.Router.adds(_, route, _) {
  route.entry is :credential | :maybe_staff | :staff
    or route.text is "POST /sign-in" | "POST /sign-out" | "GET /healthz"
}

// The account routes are for staff, or a member could take another's token.
claim before http.Router.adds(_, route, _) {
  route.entry is :staff or not route.text.contains("/accounts")
}

// A member's role doesn't count as staff.
claim before http.serve(config: given) { Int(Role.member) < given.staff_role <= Int(Role.staff) }

// Everyone's flights can only be reached through these, which take a signed-in caller and can't
// write.
claim never uses owned.Whole.shared except [access.club_flights, access.club_points]

// Nothing else reads the database. Each but the first takes a signed-in caller.
claim never uses Db.read except [
  access.sign_in,
  accounts.add_account,
  accounts.replace_token,
  flights.find,
  flights.last_layout,
  search.find_flights,
  spreadsheet.download,
  uploads.save,
]

// Nothing else writes to the database.
claim never uses Db.write except [
  accounts.add_account,
  accounts.replace_token,
  uploads.save,
  access.delete_flight,
]

fn add_routes(edit router: http.Router<Text>) {
  accounts.add_routes(edit router)
  flights.add_routes(edit router)
  pages.add_routes(edit router)
  search.add_routes(edit router)
  spreadsheet.add_routes(edit router)
  uploads.add_routes(edit router)
  router.health("/healthz", () => true)
}

fn tuning_from_settings() -> Tuning {
  var tuning = Tuning {}
  if settings.int("DESCENT_SAMPLES", 1, 100_000) is some(count) { tuning.descent_samples = count }
  if settings.int("MAX_PRESSURE_RATE", 1, 1_000_000_000) is some(rate) {
    tuning.max_pressure_rate = rate
  }

  if settings.int("LAUNCH_ALTITUDE", 1, 10_000) is some(meters) {
    tuning.launch_altitude = Meters(meters)
  }

  tuning
}

fn main() { serve(cpu: 250ms) }

// HOSTS lists the names that the server answers to, and DATABASE_URL names the database. A request
// is stopped if it computes for `cpu` without waiting, unless its route sets another limit.
fn serve(cpu: http.CpuTime) {
  system.private_file_modes()  // so that this machine's other users can't read what it saves
  host = settings.host("HOST") else "127.0.0.1"
  port = settings.port("PORT") else 8080
  admin_token = Keys.get("ADMIN_TOKEN") else fail config.invalid("ADMIN_TOKEN", "it isn't set")
  if not keys.has_min_size(admin_token, 16) {
    fail config.invalid("ADMIN_TOKEN", "it's under 16 bytes, so it could be guessed")
  }

  tuning = tuning_from_settings()
  http_config = http.Config { max_body: 65_536, staff_role: Int(Role.staff), cpu }

  // Check the settings first, since a migration can't be undone.
  http_config.validate(host)

  // No rule depends on what a handler has read, and long uploads would conflict if they were
  // serializable.
  var opened = db.open_from_settings(db.all_read_committed())
  opened.migrate<database.Migrations>()

  // Up to four cores serve requests. They share what's created above, and the database's
  // connections. Each has its own copy of anything that's created inside this call.
  cores.each(config.core_count(port), _ => {
    with Db = opened, settings.Given = settings.give(tuning) {
      http.serve(
        host,
        port,
        http_config,
        request => access.sign_in(request, admin_token),
        pages.show_error,
        add_routes,
      )
    }
  })
}

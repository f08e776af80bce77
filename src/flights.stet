// What's kept about each flight, and the routes that show and remove it.
import error
import format
import json { Json }
import sql { Row }
import time { Date }
import server/db { Tx }
import server/http { MaybeStaff, SignedIn }
import server/row_ids { Id }
import server/verbs { Verbs }
import ./access { Flights }
import ./flight_log { Meters, Seconds, Skipped }
import ./layout { Layout }

pub fn add_routes(edit router: http.Router<Text>) {
  router.read("GET /flights/:id", find)
  router.with(
    http.Options { time_limit: 120s },
    group => group.change("DELETE /flights/:id", remove),
  )
}

pub data Flight {
  id: Id<Flights>,
  flier: Text,
  motor_class: Text,
  site: Text?,
  elevation_m: Meters,
  flown_on: Date,

  // These three are none if no descent was confirmed.
  apogee_altitude_m: Meters?,
  apogee_time_s: Seconds?,
  confirmed_time_s: Seconds?,

  // If this is well above the apogee, the log climbs again later, and deserves a closer look.
  highest_altitude_m: Meters,

  accepted_samples: Int,
  skipped_rows: Int,
  first_skipped: json.AsText<List<Skipped>>,

  // The columns and units that the log was read in.
  layout: format.Flat<Layout>,

  // The settings at the time of the upload.
  descent_samples: Int,
  max_pressure_rate: Int,
  launch_altitude_m: Meters,
}

pub Flight is Row
pub Flight is Json { writes_null = true }

// A flight with the column that only searches use, which is its site's `names.key`.
pub data FlightRow { flight: Flight, site_key: Text? }
pub FlightRow is Row

pub fn find(member: SignedIn<Text>, id: Int) -> Flight {
  error.found(
    db.one<Flight>("select * from {access.club_flights(member)} as flight where id = {id}")
  )
}

// That of the member's latest upload that's still saved, whatever its date, or else the defaults.
pub fn last_layout(member: SignedIn<Text>) -> Layout {
  own = access.own_flights(member).read_only()
  db.one<Layout>("select * from {own} order by id desc limit 1") else Layout {}
}

// Its points go with it. Another member's flight gets 404.
fn remove(user: MaybeStaff<Text>, edit tx: Tx, id: Int) { access.delete_flight(user, edit tx, id) }

pub const motor_classes: List<Text> = [
  "1/8A", "1/4A", "1/2A", "A", "B", "C", "D", "E", "F", "G", "H", "I", "J", "K", "L", "M", "N", "O",
  "P", "Q", "R", "S", "T",
]

pub fn parse_motor_class(text: Str) -> Text {
  class = text.trim().upper_ascii()
  known = if motor_classes.has(class) { some(class) } else { none }
  error.check_field("motor_class", known, "must be 1/8A, 1/4A, 1/2A or a letter from A to T")
}

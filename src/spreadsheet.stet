// Sends a flight as a spreadsheet, with a row for each accepted sample.
import csv
import error
import server/db
import server/http { SignedIn }
import server/sheets
import server/verbs { Verbs }
import ./access
import ./apogee { Point }
import ./flights { Flight }

pub fn add_routes(edit router: http.Router<Text>) {
  router.with(http.Options { time_limit: 120s }, group => {
    group.read("GET /flights/:id/sheet", download)
  })
}

const header: List<Text> = [
  "time_s", "raw_altitude_m", "filtered_altitude_m", "velocity_m_per_s", "apogee", "note",
]

fn download(member: SignedIn<Text>, id: Int) -> http.Response {
  flight = flights.find(member, id)

  // No cell has anyone's text, so none can be a formula. `for_people` would quote negative numbers.
  var sheet = csv.Writer.for_programs(','), rows = 0
  sheet.write_row(header)
  db.each_batch(
    "select * from {access.club_points(member)} where flight_id = {id} order by time",
    (points: List<Point>) => {
      for point in points { sheet.write_row(cells(flight, point)) }
      rows += points.size
    },
  )

  // The points are read from one snapshot, so there are none if the flight has just been deleted.
  if rows == 0 { fail error.not_found() }
  sheets.download("flight-{id}.csv", sheet)
}

fn cells(flight: Flight, point: Point) -> List<Text> {
  [
    point.time.text().without_trailing_zeros(),
    "{point.raw_altitude}",
    "{point.altitude}",
    "{point.velocity}",
    if flight.apogee_time_s == point.time { "APOGEE" } else { "" },
    note(flight, point),
  ]
}

fn note(flight: Flight, point: Point) -> Str {
  if point.in_spike { return "spike" }
  if point.in_lockout { return "mach lockout" }
  if flight.confirmed_time_s == point.time { "descent confirmed" } else { "" }
}

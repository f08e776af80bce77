// Sends a flight as a spreadsheet, with a row for each accepted sample.
part judging

import csv
import error
import server/db
import server/http { SignedIn }
import server/sheets
import server/verbs { Verbs }
import ./access
import ./apogee { Meters, MetersPerSecond, Point }
import ./findings { Findings }
import ./flight_log { FlightLog }
import ./reconstruction { Elevation, Reconstruction, Tuning }
import ./spikes

pub fn add_routes(edit router: http.Router<Text>) {
  router.with(http.Options { time_limit: 120s }, group => {
    group.read("GET /flights/:id/sheet", download)
  })
}

const header: List<Text> = [
  "time_s", "raw_altitude_m", "filtered_altitude_m", "velocity_m_per_s", "apogee", "note",
]

fn download(member: SignedIn<Text>, id: Int) -> http.Response {
  // Nothing is sent but a sheet that `write` made, from the findings that were read.
  claim before write(findings, _) {
    last db.one<Findings> returned some(saved) and saved == findings
  }

  claim before sheets.download(_, sheet) {
    last write returned written and identical(written, sheet)
  }

  claim if succeeds {
    last sheets.download returned reply and identical(reply, result)
  }

  found = error.found(
    db.one<Findings>("select * from {access.club_flights(member)} as flight where id = {id}")
  )
  var points = List<Point>()
  db.each_batch(
    "select * from {access.club_points(member)} where flight_id = {id} order by time",
    (batch: List<Point>) => points.append(batch),
  )

  // The points are read from one snapshot, so there are none if the flight has just been deleted.
  if points.is_empty() { fail error.not_found() }
  sheets.download("flight-{id}.csv", write(found, points))
}

fn write(findings: Findings, points: [Point]) -> csv.Writer {
  // It has the header, and then exactly one row for each point, in order.
  claim before csv.Writer.write_row(_, row) {
    written = csv.Writer.write_row.calls.size
    if written == 0 {
      row == header
    } else {
      written <= points.size and row == cells(findings, points[written - 1])
    }
  }

  claim if succeeds { csv.Writer.write_row.calls.size == points.size + 1 }
  claim if succeeds {
    points.size == findings.accepted_samples
      and every i in 1..points.size { points[i - 1].time < points[i].time }
  }

  claim if is_whole(findings, points) { succeeds }

  // A proof can't see what the database gives back. A rule there would triple an upload's time.
  if not is_whole(findings, points) { fail error.other("a flight's points don't match its row") }

  // No cell has anyone's text, so none can be a formula. `for_people` would quote negative numbers.
  var sheet = csv.Writer.for_programs(',')
  sheet.write_row(header)
  for point in points { sheet.write_row(cells(findings, point)) }

  sheet
}

fn is_whole(findings: Findings, points: [Point]) -> Bool {
  points.size == findings.accepted_samples
    and every i in 1..points.size { points[i - 1].time < points[i].time }
    and (findings.apogee_time_s is none
      or points.any(
        point => findings.apogee_time_s == point.time
          and findings.apogee_altitude_m == point.altitude
      ))
}

fn cells(findings: Findings, point: Point) -> List<Text> {
  // The numbers that a judge reads are exactly the point's, under their own titles.
  claim result.size == header.size
  claim header[0] == "time_s" and result[0] == point.time.text().without_trailing_zeros()
  claim header[1] == "raw_altitude_m" and Meters.read(result[1]) == point.raw_altitude
  claim header[2] == "filtered_altitude_m" and Meters.read(result[2]) == point.altitude
  claim header[3] == "velocity_m_per_s" and MetersPerSecond.read(result[3]) == point.velocity
  claim header[4] == "apogee" and result[4] == mark(findings, point)
  claim header[5] == "note" and result[5] == note(findings, point)

  [
    point.time.text().without_trailing_zeros(),
    point.raw_altitude.text(),
    point.altitude.text(),
    point.velocity.text(),
    mark(findings, point),
    note(findings, point),
  ]
}

fn mark(findings: Findings, point: Point) -> Str {
  if findings.apogee_time_s == point.time { "APOGEE" } else { "" }
}

fn note(findings: Findings, point: Point) -> Str {
  if point.in_spike { return "spike" }
  if point.in_lockout { return "mach lockout" }
  if findings.confirmed_time_s == point.time { "descent confirmed" } else { "" }
}

// Sends a flight as a spreadsheet, with a row for each accepted sample.
part judging

import csv
import error
import server/db
import server/http { SignedIn }
import server/sheets
import server/verbs { Verbs }
import ./access
import ./apogee { MetersPerSecond, Point }
import ./findings { Findings }
import ./flight_log { Elevation, FlightLog, Meters, Seconds }
import ./reconstruction { Reconstruction, Tuning }
import ./shown_time
import ./spikes

// Only a few downloads read the database at once, so on a busy machine the rest can wait a long
// time.
pub fn add_routes(edit router: http.Router<Text>) {
  router.with(http.Options { time_limit: 30m }, group => {
    group.read("GET /flights/:id/sheet", download)
  })
}

const header: List<Text> = [
  "time_s", "raw_altitude_m", "filtered_altitude_m", "velocity_m_per_s", "apogee", "note",
]

fn download(member: SignedIn<Text>, id: Int) -> http.Response {
  // Nothing is sent but one finished Sheet, of the findings that were read.
  claim Sheet.new.calls.size <= 1
  claim before Sheet.finish(sheet) {
    last db.one<Findings> returned some(saved) and saved == sheet.tally.findings
  }

  claim before sheets.download(_, sheet) {
    last Sheet.finish returned written and identical(written, sheet)
  }

  claim if succeeds {
    last sheets.download returned reply and identical(reply, result)
  }

  // No row is written without its point being tallied, or the other way around.
  claim never uses csv.Writer.write_row except [Sheet.new, Sheet.add, Sheet.finish]
  claim never uses Tally.add except [Sheet.add]

  found = error.found(
    db.one<Findings>("select * from {access.club_flights(member)} as flight where id = {id}")
  )

  // The CPU limit starts again at each wait for a batch, so all of the work on a point is done
  // here.
  var sheet = Sheet(found)
  db.each_batch(
    "select * from {access.club_points(member)} where flight_id = {id} order by time",
    (batch: List<Point>) => sheet.add(batch),
  )

  // The points are read from one snapshot, so there are none if the flight has just been deleted.
  if sheet.tally.count == 0 { fail error.not_found() }
  sheets.download("flight-{id}.csv", sheet.finish())
}

// A flight's spreadsheet, as far as it has been written. How a row's time is shown depends on the
// next one's, so the latest point is held back.
type Sheet { rows: csv.Writer, tally: Tally, held: Point? = none, before_held: Seconds? = none }
  claim @held == @tally.points.last()
  claim @before_held == @tally.points.get(@tally.points.size - 2)?.time

fn Sheet.new(findings: Findings) -> Sheet {
  claim result.tally.findings == findings and result.tally.points == []
  claim before csv.Writer.write_row(_, row) { row == header }
  claim csv.Writer.write_row.calls.size == 1

  // No cell has anyone's text, so none can be a formula. `for_people` would quote negative numbers.
  var rows = csv.Writer.for_programs(',')
  rows.write_row(header)
  Sheet { rows, tally: Tally { findings } }
}

fn Sheet.add(edit self, batch: [Point]) {
  // It gets exactly one row for each point, in order, from the one that was held up to the latest.
  spec points = old @tally.points + batch
  spec first = max((old @tally.points).size - 1, 0)
  claim before csv.Writer.write_row(_, row) {
    at = first + csv.Writer.write_row.calls.size
    at + 1 < points.size
      and row
        == cells(old @tally.findings, points.get(at - 1)?.time, points[at], points[at + 1].time)
  }

  claim first + csv.Writer.write_row.calls.size == max(points.size - 1, 0)
  claim @tally.findings == old @tally.findings and @tally.points == points

  for point in batch {
    if @held is some(held) {
      @rows.write_row(cells(@tally.findings, @before_held, held, point.time))
    }

    @before_held = @held?.time
    @held = point
    @tally.add(point)
  }
}

fn Sheet.finish(take self) -> csv.Writer {
  spec points = old @tally.points
  claim succeeds == is_whole(old @tally.findings, points)

  // It gets the last point's row, and nothing else.
  claim if succeeds {
    if points.last() is some(point) {
      row = cells(old @tally.findings, points.get(points.size - 2)?.time, point, none)
      identical(result, with_row(old @rows, row))
    } else {
      identical(result, old @rows)
    }
  }

  // A proof can't see what the database gives back. A rule there would triple an upload's time.
  if not @tally.is_whole() { fail error.other("a flight's points don't match its row") }
  held = @held else return take @rows
  with_row(take @rows, cells(@tally.findings, @before_held, held, none))
}

fn with_row(take rows: csv.Writer, row: [Text]) -> csv.Writer {
  claim before csv.Writer.write_row(_, written) { written == row }
  claim csv.Writer.write_row.calls.size == 1

  rows.write_row(row)
  rows
}

spec fn is_whole(findings: Findings, points: [Point]) -> Bool {
  points.size == findings.accepted_samples
    and every i in 1..points.size { points[i - 1].time < points[i].time }
    and (findings.apogee_time_s is none or any point in points {
      findings.apogee_time_s == point.time and findings.apogee_altitude_m == point.altitude
    })
}

// Keeps just enough of the points that it has seen to tell whether they match their flight.
type Tally {
  findings: Findings,
  points: ProofOnly<List<Point>> = proof_only([]),
  count: Int = 0,
  last_time: Seconds? = none,
  is_in_order: Bool = true,
  has_apogee: Bool = false,
}
  claim @count == @points.size and @last_time == @points.last()?.time
  claim @is_in_order == every i in 1..@points.size { @points[i - 1].time < @points[i].time }
  claim @has_apogee == any point in @points {
    @findings.apogee_time_s == point.time and @findings.apogee_altitude_m == point.altitude
  }

fn Tally.add(edit self, point: Point) {
  if @last_time is some(time) and point.time <= time { @is_in_order = false }
  if @findings.apogee_time_s == point.time and @findings.apogee_altitude_m == point.altitude {
    @has_apogee = true
  }

  @points = proof_only(@points + [point])
  @count += 1
  @last_time = point.time
}

fn Tally.is_whole(self) -> Bool {
  @count == @findings.accepted_samples
    and @is_in_order
    and (@has_apogee or @findings.apogee_time_s is none)
}

fn cells(findings: Findings, previous: Seconds?, point: Point, next: Seconds?) -> List<Text> {
  // A judge reads the point's own time, and exactly its other numbers, under their own titles.
  claim result.size == header.size
  claim header[0] == "time_s" and result[0] == shown_time.for_row(previous, point.time, next)
  claim header[1] == "raw_altitude_m" and Meters.read(result[1]) == point.raw_altitude
  claim header[2] == "filtered_altitude_m" and Meters.read(result[2]) == point.altitude
  claim header[3] == "velocity_m_per_s" and MetersPerSecond.read(result[3]) == point.velocity
  claim header[4] == "apogee" and result[4] == mark(findings, point)
  claim header[5] == "note" and result[5] == note(findings, point)

  [
    shown_time.for_row(previous, point.time, next),
    point.raw_altitude.text(),
    point.altitude.text(),
    point.velocity.text(),
    mark(findings, point),
    note(findings, point),
  ]
}

fn mark(findings: Findings, point: Point) -> Str {
  if findings.apogee_time_s == point.time { "APOGEE" } else { "" }
}

fn note(findings: Findings, point: Point) -> Str {
  if point.in_spike { return "spike" }
  if point.in_lockout { return "mach lockout" }
  if findings.confirmed_time_s == point.time { "descent confirmed" } else { "" }
}

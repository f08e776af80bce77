// Takes a flier's form, reconstructs the flight in its log, and saves that.
import error
import json
import multipart
import settings
import sql
import time { Date }
import unicode
import server/db { Db, Tx }
import server/http { Created, SignedIn }
import server/row
import server/verbs { Verbs }
import ./access { Flights, Points }
import ./apogee { Point }
import ./error_messages
import ./findings { Findings }
import ./flight_log { Elevation, Meters, Refusal, Skipped }
import ./flights { Flight }
import ./layout { Column, Layout, ReadingUnit, TimeUnit }
import ./names
import ./reconstruction { Reconstruction, Tuning }

pub const limits = http.Options {
  max_body: 32 << 20,
  time_limit: 120s,
  cpu: 10s,
  memory: 512 << 20,
}

// The filtering is done before the transaction, so that it doesn't hold a connection.
pub fn add_routes(edit router: http.Router<Text>) {
  router.with(limits, group => {
    group.change_after(
      "POST /flights",
      prepare,
      (flier: SignedIn<Text>, edit tx: Tx, upload: Upload) => {
        Created(save(flier, edit tx, upload))
      },
    )
  })
}

type Site = Text
  where it.char_count() <= 100 and not it.char_list().any(c => c.is_unsafe_to_print())

data Launch { motor_class: Text, site: Site?, elevation: Elevation, flown_on: Date }

// Its fields are private, so that no other module can alter one on its way to `save`.
pub type Upload {
  launch: Launch,
  layout: Layout,
  tuning: Tuning,
  flight: Reconstruction,
  skipped: List<Skipped>,
}
  claim @flight.apogee
    == apogee.find(@flight.points, @tuning.descent_samples, @tuning.launch_altitude)

pub fn prepare(
  _: SignedIn<Text>,
  take _key: http.CallKey,
  request: http.Request,
  form: multipart.Form,
) -> Frozen<Upload> {
  // What's passed on to be saved is the analysis of the form's whole log.
  claim if succeeds {
    form.file("log") is some(log)
      and analyze(log.content, result.launch, result.layout, result.tuning) returns upload
      and upload.flight == result.flight
  }

  launch = read_launch(form.fields, today: time.date(Clock.now()))
  layout = read_layout(form.fields)
  file = error.check_field("log", form.file("log"), "must be an altimeter's log file")
  tuning = settings.Given<Tuning>.get()
  request.compute(() => Frozen.of(analyze(file.content, launch, layout, tuning) catch refusal {
    fail explain(refusal, layout)
  }))
}

fn analyze(file: [u8], launch: Launch, layout: Layout, tuning: Tuning) -> Upload {
  // No log is refused for any other reason, and its reconstruction isn't altered.
  claim if flight_log.read(file, layout, launch.elevation) returns log
      and reconstruction.reconstruct(log, launch.elevation, tuning) returns flight {
    succeeds and result == Upload { launch, layout, tuning, flight, skipped: log.skipped }
  } else {
    fails
  }

  log = flight_log.read(file, layout, launch.elevation)
  flight = reconstruction.reconstruct(log, launch.elevation, tuning)
  Upload { launch, layout, tuning, flight, skipped: log.skipped }
}

fn explain(refusal: Refusal, layout: Layout) -> error.Error {
  match refusal {
    :no_header =>
      error_messages.with_unlogged(error.new(422, code: "no_header"), no_header_message(layout))
    :too_many_rows =>
      error.new(413, "The log has over {flight_log.max_rows} rows.", code: "too_many_rows")
    :clock_restarted(line) => error.new(
      422,
      "The log's clock restarts at line {line}. Keep only the run with your flight, and upload the log again.",
      code: "clock_restarted",
    )
    :too_few_samples =>
      error.new(422, "The log has fewer than two usable rows.", code: "too_few_samples")
    :wrong_pad_height(meters) => error.new(
      422,
      "The log's height on the pad is {meters} m. Heights must be above the pad, and not above sea level.",
      code: "wrong_pad_height",
    )
    :wrong_pad_pressure(measured, expected) => error.new(
      422,
      "The log starts at {measured} Pa, but a pad at that elevation is near {expected} Pa.",
      code: "wrong_pad_pressure",
    )
    :unclear_pad => error.new(
      422,
      "The log's first readings disagree, so it doesn't show where the pad is. Upload a log with more rows on the pad.",
      code: "unclear_pad",
    )
  }
}

fn no_header_message(layout: Layout) -> Text {
  (time, reading) = (layout.time_column, layout.reading_column)
  wanted = match layout.choice() {
    :titles(_, _) => "both of the titles \"{time}\" and \"{reading}\""
    :positions(_, _) => "a number in both of the columns {time} and {reading}"
  }

  "None of the log's first 1,000 lines has {wanted}."
}

fn read_launch(fields: multipart.Fields, today: Date) -> Launch {
  var launch = Launch {
    motor_class: flights.parse_motor_class(fields.get("motor_class") else ""),
    site: none,
    elevation: error.check_field(
      "elevation_m",
      parse_elevation(fields.get("elevation_m") else ""),
      "must be from -500 to 6000 meters",
    ),
    flown_on: today,
  }

  if filled_in(fields, "site") is some(site) {
    launch.site =
      error.check_field("site", Site.of(site), "must be one line of up to 100 characters")
  }

  if filled_in(fields, "flown_on") is some(day) {
    launch.flown_on =
      error.check_field("flown_on", Date.read(day), "must be a date such as 2027-01-31")
  }

  launch
}

fn read_layout(fields: multipart.Fields) -> Layout {
  var layout = Layout {}
  if read_column(fields, "time_column") is some(column) { layout.time_column = column }
  if filled_in(fields, "time_unit") is some(unit) {
    layout.time_unit =
      error.check_field("time_unit", TimeUnit.from_name(unit.lower_ascii()), "must be s, ms or us")
  }

  if read_column(fields, "reading_column") is some(column) { layout.reading_column = column }
  if filled_in(fields, "reading_unit") is some(unit) {
    layout.reading_unit = error.check_field(
      "reading_unit",
      ReadingUnit.read(unit),
      "must be Pa, hPa, mbar, kPa, atm, m or ft",
    )
  }

  error.check_field(
    "reading_column",
    if layout.has_two_columns() { some(layout) } else { none },
    "must differ from the time's column, and the two must be both titles or both numbers",
  )
}

fn read_column(fields: multipart.Fields, name: Str) -> Column? {
  error.check_field(
    name,
    Column.of(try filled_in(fields, name)),
    "must be a number from 1, or a title on one line, of up to 100 characters",
  )
}

// A browser sends a field even if it was left blank.
fn filled_in(fields: multipart.Fields, name: Str) -> Text? {
  text = unicode.trim(try fields.get(name))
  if text.is_empty() { none } else { text }
}

fn parse_elevation(text: Str) -> Elevation? {
  Elevation.of(try Meters.from_float(try text.trim().to_float(), :half_even))
}

// Enough to show what's wrong with a log.
const skipped_rows_listed = 20

// It's saved as a record, and not by a list of values, so that a claim can say what's in each
// column.
data NewFlight {
  id: Int,
  motor_class: Text,
  site: Text?,
  site_key: Text?,
  elevation_m: Meters,
  flown_on: Date,
  findings: Findings,
  skipped_rows: Int,
  first_skipped: json.AsText<List<Skipped>>,
  layout: Layout,
}

NewFlight is sql.Row

pub fn save(flier: SignedIn<Text>, edit tx: Tx, upload: Upload) -> Flight {
  // The apogee that's saved is the one that was found.
  claim before Tx.insert<Flights, sql.OneOwner, NewFlight>(_, _, new) {
    new.findings.describes(upload.flight, upload.tuning)
  }

  // So are the columns and units that it was read in.
  claim before Tx.insert<Flights, sql.OneOwner, NewFlight>(_, _, new) {
    new.layout == upload.layout
  }

  // All of its points are saved as they are, under that flight.
  claim before Tx.insert_all<Points, sql.OneOwner, Point>(_, _, points, _) {
    points == upload.flight.points
  }

  claim before access.own_points(_, flight_id) {
    any Tx.insert<Flights, sql.OneOwner, NewFlight>(_, _, new) returned _ { new.id == flight_id }
  }

  claim if succeeds {
    Tx.insert<Flights, sql.OneOwner, NewFlight>.calls.size == 1
      and Tx.insert_all<Points, sql.OneOwner, Point>.calls.size == 1
  }

  // Apart from drawing the id, it writes nothing else.
  claim never uses Db.write except [Tx.execute_one, Tx.insert, Tx.insert_all]
  claim Tx.execute_one.calls.size <= 1
    and Tx.insert.calls.size <= 1
    and Tx.insert_all.calls.size <= 1

  Upload { launch, layout, tuning, flight, skipped } = upload
  id = row.required(tx.execute_one<Int>("select nextval('flight_id_seq')"))
  tx.insert(access.own_flights(flier), NewFlight {
    id,
    motor_class: launch.motor_class,
    site: launch.site,
    site_key: launch.site.map(site => names.key(site)),
    elevation_m: launch.elevation,
    flown_on: launch.flown_on,
    findings: Findings.of(flight, tuning),
    skipped_rows: skipped.size,
    first_skipped: json.AsText(copy skipped.first_items(skipped_rows_listed)),
    layout,
  })

  _ = tx.insert_all(access.own_points(flier, id), flight.points)
  row.required(tx.find<Flight>(access.club_flights(flier), id))
}

// Takes a flier's form, reconstructs the flight in its log, and saves that.
import error
import json
import multipart
import settings
import time { Date }
import unicode
import server/db { Tx }
import server/http { Created, SignedIn }
import server/row
import server/verbs { Verbs }
import ./access
import ./apogee { Meters }
import ./flight_log { Refusal, Skipped }
import ./flights { Flight }
import ./reconstruction { Elevation, Reconstruction, Tuning, WrongPadPressure }

pub const limits = http.Options {
  max_body: 32 << 20,
  time_limit: 120s,
  cpu: 10s,
  memory: 512 << 20,
}

// The filtering is done before the transaction, so that it doesn't hold a connection.
pub fn add_routes(edit router: http.Router<Text>) {
  router.with(limits, group => {
    group.change_after(
      "POST /flights",
      prepare,
      (flier: SignedIn<Text>, edit tx: Tx, upload: Upload) => {
        Created(save(flier, edit tx, upload))
      },
    )
  })
}

type Site = Text
  where it.char_count() <= 100 and not it.char_list().any(c => c.is_unsafe_to_print())

data Launch { motor_class: Text, site: Site?, elevation: Elevation, flown_on: Date }

pub data Upload { launch: Launch, tuning: Tuning, flight: Reconstruction, skipped: List<Skipped> }

pub fn prepare(
  _: SignedIn<Text>,
  take _key: http.CallKey,
  request: http.Request,
  form: multipart.Form,
) -> Frozen<Upload> {
  launch = read_launch(form.fields, today: time.date(Clock.now()))
  file = error.check_field("log", form.file("log"), "must be an altimeter's log file")
  tuning = settings.Given<Tuning>.get()
  request.compute(() => {
    log = flight_log.read(file.content) catch refusal { fail explain(refusal) }
    flight = reconstruction.reconstruct(log, launch.elevation, tuning) catch wrong {
      fail error.new(
        422,
        "The log starts at {wrong.measured} Pa, but a pad at that elevation is near {wrong.expected} Pa.",
        code: "wrong_pad_pressure",
      )
    }

    Frozen.of(Upload { launch, tuning, flight, skipped: log.skipped })
  })
}

fn explain(refusal: Refusal) -> error.Error {
  match refusal {
    :no_header => error.new(
      422,
      "The log's first row has to name the columns time_s and pressure_pa.",
      code: "{refusal}",
    )
    :too_few_samples => error.new(422, "The log has fewer than two usable rows.", code: "{refusal}")
    :too_many_rows =>
      error.new(413, "The log has over {flight_log.max_rows} rows.", code: "{refusal}")
  }
}

fn read_launch(fields: multipart.Fields, today: Date) -> Launch {
  var launch = Launch {
    motor_class: flights.parse_motor_class(fields.get("motor_class") else ""),
    site: none,
    elevation: error.check_field(
      "elevation_m",
      parse_elevation(fields.get("elevation_m") else ""),
      "must be from -500 to 6000 meters",
    ),
    flown_on: today,
  }

  if filled_in(fields, "site") is some(site) {
    launch.site =
      error.check_field("site", Site.of(site), "must be one line of up to 100 characters")
  }

  if filled_in(fields, "flown_on") is some(day) {
    launch.flown_on =
      error.check_field("flown_on", Date.read(day), "must be a date such as 2027-01-31")
  }

  launch
}

// A browser sends a field even if it was left blank.
fn filled_in(fields: multipart.Fields, name: Str) -> Text? {
  text = unicode.trim(try fields.get(name))
  if text.is_empty() { none } else { text }
}

fn parse_elevation(text: Str) -> Elevation? {
  Elevation.of(try Meters.from_float(try text.trim().to_float(), :half_even))
}

// Enough to show what's wrong with a log.
const skipped_rows_listed = 20

pub fn save(flier: SignedIn<Text>, edit tx: Tx, upload: Upload) -> Flight {
  Upload { launch, tuning, flight, skipped } = upload
  peak = flight.apogee.map(found => flight.points[found.peak])
  confirmed = flight.apogee.map(found => flight.points[found.confirmed])
  highest = flight.points.max_by(point => point.altitude) else panic("a log has samples")
  first_skipped = json.AsText(copy skipped.first_items(skipped_rows_listed))

  id = row.required(tx.execute_one<Int>("""
    insert into {access.own_flights(flier)} (
      motor_class, site, site_key, elevation_m, flown_on,
      apogee_altitude_m, apogee_time_s, confirmed_time_s, highest_altitude_m,
      accepted_samples, skipped_rows, first_skipped,
      descent_samples, max_pressure_rate, launch_altitude_m)
    values (
      {launch.motor_class}, {launch.site}, {launch.site.map(site => flights.site_key(site))},
      {launch.elevation}, {launch.flown_on},
      {peak?.altitude}, {peak?.time}, {confirmed?.time}, {highest.altitude},
      {flight.points.size}, {skipped.size}, {first_skipped},
      {tuning.descent_samples}, {tuning.max_pressure_rate}, {tuning.launch_altitude})
    returning id
    """))

  _ = tx.insert_all(access.own_points(flier, id), flight.points)
  row.required(tx.find<Flight>(access.club_flights(flier), id))
}

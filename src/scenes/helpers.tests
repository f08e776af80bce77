// What the tests in this folder share. Each runs the real server beside an empty database, on a
// simulated network and clock.
import codec
import csv
import json
import keys { FakeKeys }
import multipart
import sha256
import server/db { Schema }
import server/scenarios { Reply, TestClient, as_user }
import server/test_db
import ../database
import ../main
import ../simulated

const admin_token: Str = "the admin's token for tests"

// The test database accepts any client, so its password is empty.
pub fn server_keys() -> FakeKeys {
  FakeKeys.with_keys([("DATABASE_URL", "".bytes), ("ADMIN_TOKEN", admin_token.bytes)])
}

pub fn with_server(scene: fn()) { test_db.run(main.main, database.Migrations.steps, scene) }

pub fn with_settings(variables: [Text], scene: fn()) {
  test_db.run(main.main, database.Migrations.steps, settings: variables, scene)
}

pub fn saved_flights_and_points() -> (Int, Int) {
  (test_db.rows("select id from flight").size, test_db.rows("select time from point").size)
}

// ## Members

pub fn with_token(name: Str, token: Str) -> TestClient {
  as_user(name).with_header("authorization", "Bearer {token}")
}

pub fn admin() -> TestClient { with_token("admin", admin_token) }

pub fn add_member(name: Str) -> TestClient { with_token(name, new_members_token(name)) }

pub fn new_members_token(name: Str, role: Str = "member") -> Text {
  body = json.object().text("name", name).text("role", role).finish()
  id = admin().post("/accounts", body).int_at("id")
  admin().post("/accounts/{id}/token", "").text_at("token")
}

// ## Uploading

pub data Entry {
  log: Text = short_log,
  motor_class: Text = "C",
  site: Text = "",
  elevation_m: Text = "0",
  flown_on: Text = "",
  layout: List<(Text, Text)> = [],  // The fields for columns and units that are sent.
}

// This climbs to about 120 m. Line 4 is damaged, and line 7 repeats a time.
pub const short_log: Text = """
  time_s,pressure_pa
  -1,101325
  0,101325
  0.5,#ERR
  1,100800
  2,100300
  2,100301
  3,100000
  4,99890
  5,99950
  6,100050
  7,100150
  """

pub fn columns(time: Str, reading: Str) -> List<(Text, Text)> {
  [("time_column", time), ("reading_column", reading)]
}

pub fn entry_in(unit: Str, log: Str) -> Entry {
  Entry { log, layout: columns("1", "2") + [("reading_unit", unit)] }
}

pub fn entry_in_hpa(reading_column: Str = "Druck", reading_unit: Str = "HPA") -> Entry {
  Entry {
    log: simulated.log_in_hpa(),
    layout: columns("zeit (ms)", reading_column)
      + [("time_unit", "ms"), ("reading_unit", reading_unit)],
  }
}

pub fn entry_in_feet(added: Int = 0) -> Entry {
  Entry {
    log: simulated.log_in_feet(added),
    elevation_m: "1190",
    layout: columns("T", "Alt") + [("reading_unit", "ft")],
  }
}

// The usual log with its times in microseconds, and this many added to each.
pub fn shifted_entry(added: Int) -> Entry {
  log = simulated.header + simulated.rows_of(time => {
    "{(time * 1_000_000.0 + F64(added)).to_fixed(0)},{simulated.usual_pressure(time).to_fixed(0)}"
  })

  Entry { log, layout: [("time_unit", "us")] }
}

pub fn Entry.form(self) -> multipart.EncodedForm {
  var parts: List<multipart.Part> = [
    :field("motor_class", @motor_class),
    :field("site", @site),
    :file("log", "flight.csv", "text/csv", @log.bytes),
    :field("elevation_m", @elevation_m),
    :field("flown_on", @flown_on),
  ]
  for (name, value) in @layout { parts.push(:field(name, value)) }
  multipart.encode(parts) catch e { panic("the form can be encoded: {e}") }
}

pub fn send_form(client: TestClient, form: multipart.EncodedForm, path: Str = "/flights") -> Reply {
  client.with_header("content-type", form.content_type).call_with_bytes("POST", path, form.body)
}

pub fn upload(client: TestClient, entry: Entry = Entry {}) -> Reply {
  send_form(client, entry.form())
}

pub fn upload_on_page(client: TestClient, entry: Entry) -> Reply {
  send_form(client, entry.form(), "/upload")
}

// This is for a log that isn't UTF-8, which an Entry can't hold.
pub fn upload_bytes(log: [u8]) -> Reply {
  form = multipart.encode([
    :field("motor_class", "C"),
    :field("elevation_m", "0"),
    :file("log", "flight.csv", "text/csv", log),
  ])

  send_form(admin(), form)
}

// Uploads a log, and checks its apogee and its rows in the reply and in the sheet. The defaults are
// those of the usual log.
pub fn expect_flight(
  entry: Entry,
  meters: F64 = 550.0,
  seconds: F64 = 11.0,
  accepted: Int = 1_201,
  skipped: Int = 0,
) -> Reply {
  reply = upload(admin(), entry)
  expect is_near(reply, "apogee_altitude_m", meters, 1.0)
  expect is_near(reply, "apogee_time_s", seconds, 0.2)
  expect reply.int_at("accepted_samples") == accepted and reply.int_at("skipped_rows") == skipped
  expect reply.int_at("first_skipped.size") == min(skipped, 20)

  rows = sheet_of(admin(), reply)
  marked = rows.filter(row => row.apogee != "")
  expect rows.size == accepted and marked.size == 1
  expect reply.json_at("apogee_time_s").to_float() == marked[0].time_s
  expect judge(rows, 10) is some((peak, _)) and rows[peak].apogee == "APOGEE"
  reply
}

// Checks that the JSON route and the page's form refuse an upload in the same words, and save
// nothing. `reason` is the code or, for a 400, the field. Returns the words.
pub fn expect_refusal(
  entry: Entry,
  reason: Str,
  status: Int = 422,
  client: TestClient = admin(),
) -> Text {
  (listed, saved) = (admin().get("/flights").body, saved_flights_and_points())
  (reply, page) = (upload(client, entry), upload_on_page(client, entry))
  expect reply.status() == status and page.status() == status
  expect reply.text_at(if status == 400 { "field" } else { "code" }) == reason

  message = reply.text_at("error")
  expect page.body.contains("<h1>") and page.body.contains("<p role='alert'>")
  expect page.contains(message)
  expect admin().get("/flights").body == listed and saved_flights_and_points() == saved
  message
}

pub fn expect_restart(entry: Entry, line: Int) {
  message = expect_refusal(entry, "clock_restarted")
  expect message.contains("clock restarts at line {line}.")
  expect message.contains("Keep only the run with your flight, and upload the log again.")
}

// ## Reading a flight

pub fn is_near(reply: Reply, field: Str, expected: F64, tolerance: F64) -> Bool {
  reply.json_at(field).to_float() is some(actual) and (actual - expected).abs() <= tolerance
}

pub fn has_apogee(reply: Reply, meters: F64) -> Bool {
  is_near(reply, "apogee_altitude_m", meters, 0.02)
}

pub fn has_time(reply: Reply, field: Str, seconds: F64) -> Bool {
  is_near(reply, field, seconds, 0.0)
}

pub const layout_fields: List<Text> = ["time_column", "time_unit", "reading_column", "reading_unit"]
pub const default_layout: List<Text> = ["time_s", "s", "pressure_pa", "Pa"]

pub fn layout_of(values: [Text]) -> List<(Text, Text)> {
  List.filled_by(4, i => (layout_fields[i], values[i]))
}

pub fn expect_layout(uploaded: Reply, values: [Text]) {
  expect layout_fields.map(field => uploaded.json_at(field))
    == values.map(value => json.quote(value))
  expect admin().get("/flights/{uploaded.int_at("id")}").body == uploaded.body
  expect admin().get("/flights").json_at("items.0") == uploaded.body
}

// ## Searching

pub fn ids_in(page: Reply) -> List<Int> {
  List.filled_by(page.int_at("items.size"), i => page.int_at("items.{i}.id"))
}

pub fn flights_at(site: Str) -> List<Int> {
  ids_in(admin().get("/flights?site={site.percent_encode()}"))
}

// ## Reading a sheet

pub data SheetRow is csv.Csv {
  time_s: F64,
  raw_altitude_m: F64,
  filtered_altitude_m: F64,
  velocity_m_per_s: F64,
  apogee: Text,
  note: Text,
}

pub fn sheet_of(client: TestClient, uploaded: Reply) -> List<SheetRow> {
  csv.decode<SheetRow>(client.get("/flights/{uploaded.int_at("id")}/sheet").body, ',')
}

pub fn sheet_text(uploaded: Reply) -> Text {
  reply = admin().get("/flights/{uploaded.int_at("id")}/sheet")
  expect reply.status() == 200
  reply.body
}

pub fn times_in(sheet: Str) -> List<Text> { sheet.lines()[1..].map(row => "{row.cut(',').0}") }

pub fn digest(sheet: Str) -> Text { codec.hex(sha256.sha256(sheet)) }

// Follows README.md's three steps, and returns the rows of the apogee and of its confirmation.
pub fn judge(rows: [SheetRow], needed: Int) -> (Int, Int)? {
  highest = try rows.filter(has_neither_note).map(hundredths).max()
  liftoff = try rows.map(hundredths).find_where(height => height >= 1_000 and height * 3 >= highest)
  for last in liftoff + needed..rows.size {
    run = rows[last - needed + 1..=last]
    if not run.all(row => row.velocity_m_per_s < 0.0 and has_neither_note(row)) { continue }

    raw = run[0].raw_altitude_m
    differing = rows[last..].first_where(row => has_neither_note(row) and row.raw_altitude_m != raw)
    if differing is some(row) and row.raw_altitude_m > raw { continue }
    return (try rows[..last].find_max_by(row => row.filtered_altitude_m), last)
  }

  none
}

fn has_neither_note(row: SheetRow) -> Bool { row.note != "spike" and row.note != "mach lockout" }

fn hundredths(row: SheetRow) -> Int {
  (row.filtered_altitude_m * 100.0).round().to_int() else panic("an altitude is finite")
}

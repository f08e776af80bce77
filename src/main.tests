import csv
import keys { FakeKeys }
import multipart
import sql
import tasks
import unicode
import server/db { Schema }
import server/scenarios {
  Reply, TestClient, anonymous, as_user, becomes_true, day, kill, set_peer, start, wait,
}
import server/test_db
import ./apogee { Meters, Point }
import ./flight_log { Seconds }
import ./names
import ./reconstruction
import ./scenes/helpers {
  Entry, SheetRow, add_member, admin, columns, default_layout, digest, entry_in, entry_in_feet,
  entry_in_hpa, expect_flight, expect_layout, expect_refusal, flights_at, has_apogee, has_time,
  ids_in, is_near, judge, layout_fields, layout_of, new_members_token, saved_flights_and_points,
  send_form, server_keys, sheet_of, sheet_text, shifted_entry, short_log, times_in, upload,
  upload_on_page, with_server, with_settings, with_token,
}
import ./simulated {
  Disturbance, Plan, Spike, Timing, bench_run, clean_log, disturbed_log, flight_run, header,
  log_in_meters, log_of, log_with_leak, low_flight, usual_flight, usual_log, usual_pressure,
  with_fault, with_reading, with_time,
}

with scenarios, Keys, KeyChecks = server_keys()

test "a sheet has one row for each accepted sample, and no mark if there's no apogee" {
  with_server(() => {
    (ann, bo) = (add_member("ann"), add_member("bo"))
    _ = upload(bo, Entry { log: simulated.fly(Plan {}).file })
    uploaded = upload(ann)
    rows = sheet_of(bo, uploaded)
    expect rows.map(row => row.time_s) == [-1.0, 0.0, 1.0, 2.0, 3.0, 4.0, 5.0, 6.0, 7.0]
    expect rows[5].raw_altitude_m == 120.14
    expect rows.all(row => row.apogee == "" and row.note == "")

    reply = bo.get("/flights/2/sheet")
    expect reply.header("content-type") == "text/csv; charset=utf-8"
    expect reply.header("content-disposition").contains("flight-2.csv")
    expect reply.body.lines()[1] == "-1.00,0.00,0.00,0.00,,"
    expect anonymous().get("/flights/2/sheet").status() == 401
    expect bo.get("/flights/3/sheet").status() == 404
  })
}

// The usual flight at 100 rows a second. The more rows there are, the longer it waits on the pad.
fn long_log(rows: Int) -> Text {
  usual_log(Timing { per_second: 100, from: 60.0 - F64(rows - 1) / 100.0 })
}

// A scene counts steps for CPU time, so this doesn't depend on the machine that runs it.
test "the longest flight's sheet downloads whole" {
  set_time_limit(5m)
  with_server(() => {
    uploaded = upload(admin(), Entry { log: long_log(500_000) })
    expect is_near(uploaded, "apogee_altitude_m", 550.0, 1.0)
    reply = admin().get("/flights/1/sheet")
    expect reply.status() == 200
    expect reply.body.count("\n") == 500_001 and reply.body.count("APOGEE") == 1
  })
}

// To a request, a 25th of the CPU time is the same as a machine that's 25 times slower.
fn main_on_slow_machine() -> u8 {
  serve(cpu: 10ms) catch e { panic("the server didn't start: {e}") }
  0
}

// Work that grows with a flight has to be done in pieces, or some flight is too long for it.
test "members can read a saved flight of any length together, on a slow machine" {
  set_time_limit(5m)
  (rows, readers) = each((2, 8), (30_000, 8), (500_000, 1))
  test_db.run(main_on_slow_machine, database.Migrations.steps, () => {
    _ = upload(admin(), Entry { log: long_log(rows) })
    for path in ["/", "/flights", "/flights/1"] { expect admin().get(path).status() == 200 }

    replies = tasks.map_index(readers, _ => admin().get("/flights/1/sheet"))
    expect replies.all(reply => reply.status() == 200 and reply.body == replies[0].body)
    times = csv.decode<SheetRow>(replies[0].body, ',').map(row => row.time_s)
    expect times == List.filled_by(rows, i => F64(6_001 - rows + i) / 100.0)
  })
}

test "a sheet downloads whole, even if it has to wait minutes for a busy database" {
  with_server(() => {
    _ = upload(admin())
    whole = admin().get("/flights/1/sheet").body
    set_peer("sql", :slow(100s))
    reply = admin().with_timeout(1h).get("/flights/1/sheet")
    expect reply.status() == 200 and reply.body == whole
  })
}

// No route can do this to a flight.
test "a sheet isn't sent if its saved points have been damaged" {
  damage: sql.Statement = match each(0..3) {
    0 => "delete from point where time = 7"
    1 => "update point set altitude = 120.07 where time = 4"
    else => "update point set time = 4.5 where time = 4"
  }

  with_settings(["DESCENT_SAMPLES=2"], () => {
    expect sheet_of(admin(), upload(admin()))[5].apogee == "APOGEE"
    with db.Pool = db.new_pool(), db.Db = test_db.of_scene() { _ = db.execute(damage) }
    expect admin().get("/flights/1/sheet").status() == 500
  })
}

test "two corrupt times in a row cost the rest of a log, until they're removed" {
  corrupt = usual_log().replace("\n2,", "\n9998,").replace("\n2.1,", "\n9999,")
  mended = corrupt.lines().filter(line => not line.starts_with("999")).join("\n")
  with_server(() => {
    reply = upload(admin(), Entry { log: corrupt })
    expect reply.int_at("accepted_samples") == 622 and reply.int_at("skipped_rows") == 579
    expect reply.json_at("first_skipped.0") == `{"line":624,"reason":"out_of_order"}`
    expect reply.json_at("apogee_altitude_m") == "null"

    _ = expect_flight(Entry { log: mended }, accepted: 1_199)
  })
}

test "one corrupt time costs only its own row, in a log that repeats its times" {
  log = usual_log(Timing { to: 30.0 }).replace("\n2.1,", "\n9999,99520\n2.0,99520\n2.1,")
  with_server(() => { _ = expect_flight(Entry { log }, accepted: 901, skipped: 2) })
}

test "a time or a pressure with a byte that isn't text costs only its own row" {
  // The byte takes the place of a 3 in the pressure, or of the last 0 in the time.
  (start, end) = each(("-30.0,101", "25"), ("-30.", ",101325"))
  (earlier, later) = usual_log().cut_text("\n-30,101325\n")
  log = concat([earlier, "\n{start}", [0xb0], "{end}\n", later else panic("the row is there")])
  form = multipart.encode([
    :field("motor_class", "C"),
    :field("elevation_m", "0"),
    :file("log", "flight.csv", "text/csv", log),
  ])

  with_server(() => {
    reply = send_form(admin(), form)
    expect reply.int_at("accepted_samples") == 1_200
    expect reply.json_at("first_skipped") == `[{"line":302,"reason":"unreadable"}]`
    expect is_near(reply, "apogee_altitude_m", 550.0, 1.0)
    expect is_near(reply, "apogee_time_s", 11.0, 0.2)
  })
}

test "the usual log's sheet is as it has been, byte for byte" {
  with_server(() => {
    reply = upload(admin(), Entry { log: usual_log() })
    expect has_apogee(reply, 550.01) and has_time(reply, "apogee_time_s", 11.0)
    expect has_time(reply, "confirmed_time_s", 11.9)
    expect digest(sheet_text(reply))
      == "d606e9fd931b8281318de08770bc85c66080e48da923bc7792b0f50d32ab5990"
  })
}

fn expect_restart(entry: Entry, line: Int) {
  message = expect_refusal(entry, "clock_restarted")
  expect message.contains("clock restarts at line {line}.")
  expect message.contains("Keep only the run with your flight, and upload the log again.")
}

test "a run on the bench and then a flight is refused, until the first is removed" {
  (bench, flight) = (bench_run(height: 0.0, to: 60.0), flight_run(liftoff: 20.0, to: 90.0))
  with_server(() => {
    expect_restart(Entry { log: "{header}{bench}{flight}" }, line: 603)
    _ = expect_flight(Entry { log: "{header}{flight}" }, seconds: 31.0, accepted: 901)
  })
}

test "the page's form shows where the clock restarted, after a second header" {
  (bench, flight) = (bench_run(height: 120.0, to: 60.0), flight_run(liftoff: 300.0, to: 370.0))
  entry = Entry { log: "{header}{bench}{header}{flight}" }
  with_server(() => expect_restart(entry, line: 604))
}

test "ten rows that go back in time are a restart" {
  log = with_time(usual_log(), from: 20.0, to: 20.9, time: 0.0)
  with_server(() => expect_restart(Entry { log }, line: 802))
}

test "a restart is reported ahead of the pad's pressure" {
  log = with_time(usual_log(), from: 20.0, to: 20.9, time: 0.0)
  with_server(() => expect_restart(Entry { log, elevation_m: "3900" }, line: 802))
}

test "nine rows that go back in time aren't a restart, even twice over" {
  once = with_time(usual_log(), from: 20.0, to: 20.8, time: 0.0)
  log = with_time(once, from: 21.0, to: 21.8, time: 0.0)
  with_server(() => {
    _ = expect_flight(Entry { log }, accepted: 1_183, skipped: 18)
  })
}

test "rows that repeat their time aren't a restart" {
  log = header + usual_log().lines()[1..].map(row => "{row}\n".repeat(12)).join("")
  with_server(() => {
    _ = expect_flight(Entry { log }, accepted: 1_201, skipped: 13_211)
  })
}

test "a later run that never passes the flight's last time is skipped" {
  log = usual_log() + bench_run(height: 0.0, to: 30.0)
  with_server(() => {
    _ = expect_flight(Entry { log }, accepted: 1_201, skipped: 301)
  })
}

test "columns can be chosen by title or by number" {
  (longest, rows) = ("é".repeat(100), usual_log().trim_prefix(header))
  with_server(() => {
    usual = sheet_text(upload(admin(), Entry { log: usual_log() }))
    for layout in [columns(" -1 ", longest), columns("1", " 02 ")] {
      expect sheet_text(upload(admin(), Entry { log: "-1,{longest}\n{rows}", layout })) == usual
    }
  })
}

test "a bad column or unit is refused by its field's name" {
  cases: List<(List<(Text, Text)>, Text)> = [
    (columns("0", "2"), "time_column"),
    (columns("x".repeat(101), "0"), "time_column"),
    (columns("a\nb", ""), "time_column"),
    (columns("1", "00"), "reading_column"),
    (columns("", "a\u{0}b"), "reading_column"),
    ([("reading_column", "TIME_S")], "reading_column"),
    (columns("Höhe", " HÖHE"), "reading_column"),
    (columns("2", "02"), "reading_column"),
    ([("time_column", "1")], "reading_column"),
    (columns("T", "2"), "reading_column"),
    ([("time_unit", "min")], "time_unit"),
    ([("reading_unit", "psi")], "reading_unit"),
  ]
  with_server(() => {
    for (layout, field) in cases {
      _ = expect_refusal(Entry { log: usual_log(), layout }, field, status: 400)
    }
  })
}

test "if no table is found, the message gives both columns as they were typed" {
  (time, reading) = each(
    (`<b>"Zeit"`, `{wanted} \ Höhe`),
    ("1", "30"),
    ("99999999999999999998", "99999999999999999999"),
  )
  entry = Entry { layout: columns(time, reading) }
  with_server(() => {
    message = expect_refusal(entry, "no_header")
    expect message.contains(time) and message.contains(reading)
    expect not upload_on_page(admin(), entry).body.contains("<b>")
  })
}

test "a log in hPa and milliseconds, below a summary, gets the usual log's sheet" {
  expect entry_in_hpa().log.lines()[4] == "-60000;21,5;1013,25;"
  with_server(() => {
    (own, usual) = (expect_flight(entry_in_hpa()), expect_flight(Entry { log: usual_log() }))
    expect sheet_text(own) == sheet_text(usual)
  })
}

test "a log in hPa is refused for a restart, the wrong unit or the wrong title" {
  var restarted = entry_in_hpa()
  for time in 20_000..21_000 by 100 { restarted.log = restarted.log.replace("\n{time};", "\n0;") }
  with_server(() => {
    expect_restart(restarted, line: 805)
    _ = expect_refusal(entry_in_hpa(reading_unit: "Pa"), "wrong_pad_pressure")

    message = expect_refusal(entry_in_hpa(reading_column: "Pressure"), "no_header")
    expect message.contains("zeit (ms)") and message.contains("Pressure")
  })
}

test "a bad height is skipped or noted, as its pressure would be" {
  var entry = entry_in_feet()
  entry.log = entry.log
    .replace("\n-30.0\t0\t", "\n-30.0\t999999\t")
    .replace("\n5.0\t1214\t", "\n5.0\t214\t")
    .replace("\n40.0\t869\t", "\n40.0\t-99999\t")
  skipped = `[{"line":302,"reason":"out_of_range"},{"line":1002,"reason":"out_of_range"}]`
  with_server(() => {
    reply = expect_flight(entry, accepted: 1_199, skipped: 2)
    expect reply.json_at("first_skipped") == skipped
    expect sheet_of(admin(), reply).first_where(row => row.time_s == 5.0)?.note == "spike"
  })
}

test "a log with no titles is read by its columns' numbers" {
  entry = Entry {
    log: simulated.untitled_log_in_feet(),
    elevation_m: "1190",
    layout: columns("1", "2") + [("reading_unit", "ft")],
  }

  with_server(() => {
    reply = expect_flight(entry, accepted: 1_200, skipped: 1)
    expect reply.json_at("first_skipped") == `[{"line":903,"reason":"unreadable"}]`
  })
}

test "a flight shows its columns as they were typed, and its units as they're spelled" {
  with_server(() => {
    expect_layout(upload(admin(), entry_in_hpa()), ["zeit (ms)", "ms", "Druck", "hPa"])
    expect_layout(upload(admin(), Entry { log: usual_log() }), default_layout)
    for (unit, pad) in [
      ("Pa", "101325"),
      ("mbar", "1013"),
      ("kPa", "101"),
      ("atm", "1"),
      ("m", "0"),
      ("ft", "0"),
    ] {
      layout = layout_of([" 01 ", " US ", "2", " {unit.upper_ascii()} "])
      expect_layout(upload(admin(), Entry { log: "0,{pad}\n1,{pad}", layout }), [
        "01",
        "us",
        "2",
        unit,
      ])
    }
  })
}

test "a flight that was saved before there were columns and units shows the defaults" {
  points: Sql =
    "insert into point values (1, 0, 0, 0, 0, false, false), (1, 1, 7, 7, 7, false, false)"
  saved = [insert_flights([OlderFlight {}]), points]
  test_db.run(main, database.Migrations.steps[..5], inserts: saved, () => {
    flight = admin().get("/flights/1")
    expect_layout(flight, default_layout)
    expect sheet_of(admin(), flight).map(row => row.raw_altitude_m) == [0.0, 7.0]
  })
}

fn times_marked(sheet: Str, mark: Str) -> List<Text> {
  sheet.lines().filter(row => row.contains(mark)).map(row => "{row.cut(',').0}")
}

fn without_times(sheet: Str) -> List<Text> {
  sheet.lines().map(row => "{row.cut(',').1 else panic("a row has six cells")}")
}

test "a sheet's times have two decimals, and a clock that's under 0.005 s off doesn't show" {
  with_server(() => {
    sheet = sheet_text(upload(admin(), Entry { log: usual_log() }))
    times = times_in(sheet)
    expect sheet.lines()[0]
      == "time_s,raw_altitude_m,filtered_altitude_m,velocity_m_per_s,apogee,note"
    expect times == List.filled_by(1_201, i => (F64(i - 600) / 10.0).to_fixed(2))
    expect [times[0], times[1], times[600], times[1_200]] == ["-60.00", "-59.90", "0.00", "60.00"]
    expect times_marked(sheet, "APOGEE") == ["11.00"]
    expect times_marked(sheet, "descent confirmed") == ["11.90"]
    for added in [4_999, -4_000] {
      expect sheet_text(upload(admin(), shifted_entry(added))) == sheet
    }
  })
}

test "a sheet's time that's halfway goes away from zero, and its other cells don't change" {
  with_server(() => {
    sheet = sheet_text(upload(admin(), shifted_entry(5_000)))
    times = times_in(sheet)
    expect [times[0], times[599], times[600], times[1_200]] == ["-60.00", "-0.10", "0.01", "60.01"]
    expect times_marked(sheet, "APOGEE") == ["11.01"]
    expect without_times(sheet) == without_times(sheet_text(upload(admin(), shifted_entry(0))))
  })
}

test "a sheet rounds times since 1970" {
  with_server(() => {
    sheet = sheet_text(upload(admin(), shifted_entry(1_799_336_400_126_000)))
    expect times_in(sheet)[0] == "1799336340.13"
    expect times_marked(sheet, "APOGEE") == ["1799336411.13"]
  })
}

// A flight's row as an earlier server wrote it, with only the columns that every server has had.
data OlderFlight {
  site: Text? = none,
  site_key: Text? = none,
  apogee_m: Meters? = none,
  apogee_s: Seconds? = none,
  confirmed_s: Seconds? = none,
  highest_m: Meters = 7,
  samples: Int = 2,
}

fn insert_flights(older: [OlderFlight]) -> Sql {
  var rows = List<Sql>()
  for OlderFlight { site, site_key, apogee_m, apogee_s, confirmed_s, highest_m, samples } in older {
    rows.push("""
      (1, 'C', {site}, {site_key}, 0, '2026-09-19', {apogee_m}, {apogee_s}, {confirmed_s},
        {highest_m}, {samples}, 0, '[]', 10, 5000, 10)
      """)
  }

  """
    insert into flight (flier_id, motor_class, site, site_key, elevation_m, flown_on,
      apogee_altitude_m, apogee_time_s, confirmed_time_s, highest_altitude_m, accepted_samples,
      skipped_rows, first_skipped, descent_samples, max_pressure_rate, launch_altitude_m)
    values {Sql.join(rows, ", ")}
    """
}

// Saves a log's points as those of flight 1.
fn insert_points(log: Str) -> Sql {
  flight = reconstruction.reconstruct(flight_log.read(log), 0, reconstruction.Tuning {})
  var rows = List<Sql>()
  for Point { time, raw_altitude, altitude, velocity, in_spike, in_lockout } in flight.points {
    rows.push("(1, {time}, {raw_altitude}, {altitude}, {velocity}, {in_spike}, {in_lockout})")
  }

  "insert into point values {Sql.join(rows, ", ")}"
}

test "a flight that was saved before times were rounded is shown in hundredths" {
  flight = OlderFlight {
    apogee_m: 550.01,
    apogee_s: 11,
    confirmed_s: 11.9,
    highest_m: 550.01,
    samples: 1_201,
  }

  saved = [insert_flights([flight]), insert_points(usual_log())]
  test_db.run(main, database.Migrations.steps, inserts: saved, () => {
    expect admin().get("/").contains("550.01 m at 11.00 s")
    expect sheet_text(admin().get("/flights/1"))
      == sheet_text(upload(admin(), Entry { log: usual_log() }))
  })
}

test "a fast log's rows keep their own times, so that they increase and one is the apogee" {
  set_time_limit(120s)

  // The slower log ends at 21.356 s, and no other row is rounded to that hundredth.
  (samples_per_second, last) = each((500, 21.36), (1_000, 21.356))
  flown = simulated.fly(Plan { samples_per_second, noise_pascals: 0.0 })
  logged = times_in(flown.file).filter_map(time => time.to_float())
  with_server(() => {
    uploaded = upload(admin(), Entry { log: flown.file })
    rows = sheet_of(admin(), uploaded)
    expect rows.map(row => row.time_s) == logged[..flown.rows - 1] + [last]
    expect rows.filter(row => row.apogee != "").map(row => some(row.time_s))
      == [uploaded.json_at("apogee_time_s").to_float()]
  })
}

// It's read in several batches, and the rows at its start move the pairs across their joins.
test "in a long sheet, just the rows that would share a hundredth keep their own times" {
  var log = "{header}", expected = List<Text>()
  for second in 1_000 - each(0..3)..3_000 {
    log.add("{second}.003,101325\n")
    expected.push("{second}.00")
    if second >= 1_000 {
      log.add("{second}.501,101325\n{second}.502,101325\n")
      expected.append(["{second}.501", "{second}.502"])
    }
  }

  with_server(() => {
    expect times_in(sheet_text(upload(admin(), Entry { log }))) == expected
  })
}

test "a title matches in Turkish capitals, and other accents still count" {
  log = usual_log().replace(header, "ZAMAN,BASINÇ\n")
  with_server(() => {
    expect has_apogee(upload(admin(), Entry { log, layout: columns("zaman", "basınç") }), 550.01)
    _ = expect_refusal(Entry { log, layout: columns("zaman", "basınc") }, "no_header")
  })
}

// Their keys were made by `unicode.name_key` alone.
test "older flights are searched by the keys that their sites would get today" {
  sites =
    names.spelled_words().map(((_, spelling)) => spelling) + ["Black Rock", "Straße 5", "서울"]
  older = insert_flights(sites.map(site => OlderFlight { site, site_key: unicode.name_key(site) }))
  test_db.run(main, database.Migrations.steps[..6], inserts: [older], () => {
    with db.Pool = db.new_pool(), db.Db = test_db.of_scene() {
      expect db.all<Text>("select site_key from flight order by id")
        == sites.map(site => names.key(site))
    }
  })
}

// The row and the digest are what the server gave this log then.
test "an older flight at İzmir is found, and keeps its early apogee and its sheet" {
  flight = OlderFlight {
    site: "İzmir",
    site_key: "i\u{307}zmir",
    apogee_m: 340.27,
    apogee_s: 4.57,
    confirmed_s: 5.6,
    highest_m: 549.56,
    samples: 4_501,
  }

  saved = [insert_flights([flight]), insert_points(log_with_leak(per_second: 100, at: 5.0))]
  test_db.run(main, database.Migrations.steps[..6], inserts: saved, () => {
    shown = admin().get("/flights/1")
    expect has_apogee(shown, 340.27) and shown.text_at("site") == "İzmir"
    expect digest(sheet_text(shown))
      == "82131cc61f032ef57c7317bdb8e7aecfec7565f872358e3eaf8e7fe20f8bfc4a"
    expect flights_at("izmir") == [1]
  })
}

test "a sheet that's downloaded as its flight is deleted is whole, or not found" {
  set_time_limit(5m)
  with_server(() => {
    _ = upload(admin())
    whole = admin().get("/flights/1/sheet").body
    replies = simulate(only: [], () => tasks.map_index(2, i => {
      if i == 0 { admin().get("/flights/1/sheet") } else { admin().delete("/flights/1") }
    }))

    expect replies[0].body == whole or replies[0].status() == 404
    expect replies[1].status() == 204
  })
}

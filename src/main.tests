import csv
import keys { FakeKeys }
import sql
import tasks
import unicode
import server/db { Schema }
import server/scenarios {
  Reply, TestClient, anonymous, as_user, becomes_true, day, kill, set_peer, start, wait,
}
import server/test_db
import ./apogee { Meters, Point }
import ./flight_log { Seconds }
import ./names
import ./reconstruction
import ./scenes/helpers {
  Entry, SheetRow, add_member, admin, columns, default_layout, digest, entry_in, entry_in_feet,
  entry_in_hpa, expect_flight, expect_layout, expect_refusal, flights_at, has_apogee, has_time,
  ids_in, is_near, judge, layout_fields, layout_of, new_members_token, saved_flights_and_points,
  send_form, server_keys, sheet_of, sheet_text, shifted_entry, short_log, times_in, upload,
  upload_on_page, with_server, with_settings, with_token,
}
import ./simulated {
  Disturbance, Plan, Spike, Timing, bench_run, clean_log, disturbed_log, flight_run, header,
  log_in_meters, log_of, log_with_leak, low_flight, usual_flight, usual_log, usual_pressure,
  with_fault, with_reading, with_time,
}

with scenarios, Keys, KeyChecks = server_keys()

test "a sheet has one row for each accepted sample, and no mark if there's no apogee" {
  with_server(() => {
    (ann, bo) = (add_member("ann"), add_member("bo"))
    _ = upload(bo, Entry { log: simulated.fly(Plan {}).file })
    uploaded = upload(ann)
    rows = sheet_of(bo, uploaded)
    expect rows.map(row => row.time_s) == [-1.0, 0.0, 1.0, 2.0, 3.0, 4.0, 5.0, 6.0, 7.0]
    expect rows[5].raw_altitude_m == 120.14
    expect rows.all(row => row.apogee == "" and row.note == "")

    reply = bo.get("/flights/2/sheet")
    expect reply.header("content-type") == "text/csv; charset=utf-8"
    expect reply.header("content-disposition").contains("flight-2.csv")
    expect reply.body.lines()[1] == "-1.00,0.00,0.00,0.00,,"
    expect anonymous().get("/flights/2/sheet").status() == 401
    expect bo.get("/flights/3/sheet").status() == 404
  })
}

// The usual flight at 100 rows a second. The more rows there are, the longer it waits on the pad.
fn long_log(rows: Int) -> Text {
  usual_log(Timing { per_second: 100, from: 60.0 - F64(rows - 1) / 100.0 })
}

// A scene counts steps for CPU time, so this doesn't depend on the machine that runs it.
test "the longest flight's sheet downloads whole" {
  set_time_limit(5m)
  with_server(() => {
    uploaded = upload(admin(), Entry { log: long_log(500_000) })
    expect is_near(uploaded, "apogee_altitude_m", 550.0, 1.0)
    reply = admin().get("/flights/1/sheet")
    expect reply.status() == 200
    expect reply.body.count("\n") == 500_001 and reply.body.count("APOGEE") == 1
  })
}

// To a request, a 25th of the CPU time is the same as a machine that's 25 times slower.
fn main_on_slow_machine() -> u8 {
  serve(cpu: 10ms) catch e { panic("the server didn't start: {e}") }
  0
}

// Work that grows with a flight has to be done in pieces, or some flight is too long for it.
test "members can read a saved flight of any length together, on a slow machine" {
  set_time_limit(5m)
  (rows, readers) = each((2, 8), (30_000, 8), (500_000, 1))
  test_db.run(main_on_slow_machine, database.Migrations.steps, () => {
    _ = upload(admin(), Entry { log: long_log(rows) })
    for path in ["/", "/flights", "/flights/1"] { expect admin().get(path).status() == 200 }

    replies = tasks.map_index(readers, _ => admin().get("/flights/1/sheet"))
    expect replies.all(reply => reply.status() == 200 and reply.body == replies[0].body)
    times = csv.decode<SheetRow>(replies[0].body, ',').map(row => row.time_s)
    expect times == List.filled_by(rows, i => F64(6_001 - rows + i) / 100.0)
  })
}

test "a sheet downloads whole, even if it has to wait minutes for a busy database" {
  with_server(() => {
    _ = upload(admin())
    whole = admin().get("/flights/1/sheet").body
    set_peer("sql", :slow(100s))
    reply = admin().with_timeout(1h).get("/flights/1/sheet")
    expect reply.status() == 200 and reply.body == whole
  })
}

// No route can do this to a flight.
test "a sheet isn't sent if its saved points have been damaged" {
  damage: sql.Statement = match each(0..3) {
    0 => "delete from point where time = 7"
    1 => "update point set altitude = 120.07 where time = 4"
    else => "update point set time = 4.5 where time = 4"
  }

  with_settings(["DESCENT_SAMPLES=2"], () => {
    expect sheet_of(admin(), upload(admin()))[5].apogee == "APOGEE"
    with db.Pool = db.new_pool(), db.Db = test_db.of_scene() { _ = db.execute(damage) }
    expect admin().get("/flights/1/sheet").status() == 500
  })
}

test "the usual log's sheet is as it has been, byte for byte" {
  with_server(() => {
    reply = upload(admin(), Entry { log: usual_log() })
    expect has_apogee(reply, 550.01) and has_time(reply, "apogee_time_s", 11.0)
    expect has_time(reply, "confirmed_time_s", 11.9)
    expect digest(sheet_text(reply))
      == "d606e9fd931b8281318de08770bc85c66080e48da923bc7792b0f50d32ab5990"
  })
}

test "a flight that was saved before there were columns and units shows the defaults" {
  points: Sql =
    "insert into point values (1, 0, 0, 0, 0, false, false), (1, 1, 7, 7, 7, false, false)"
  saved = [insert_flights([OlderFlight {}]), points]
  test_db.run(main, database.Migrations.steps[..5], inserts: saved, () => {
    flight = admin().get("/flights/1")
    expect_layout(flight, default_layout)
    expect sheet_of(admin(), flight).map(row => row.raw_altitude_m) == [0.0, 7.0]
  })
}

fn times_marked(sheet: Str, mark: Str) -> List<Text> {
  sheet.lines().filter(row => row.contains(mark)).map(row => "{row.cut(',').0}")
}

fn without_times(sheet: Str) -> List<Text> {
  sheet.lines().map(row => "{row.cut(',').1 else panic("a row has six cells")}")
}

test "a sheet's times have two decimals, and a clock that's under 0.005 s off doesn't show" {
  with_server(() => {
    sheet = sheet_text(upload(admin(), Entry { log: usual_log() }))
    times = times_in(sheet)
    expect sheet.lines()[0]
      == "time_s,raw_altitude_m,filtered_altitude_m,velocity_m_per_s,apogee,note"
    expect times == List.filled_by(1_201, i => (F64(i - 600) / 10.0).to_fixed(2))
    expect [times[0], times[1], times[600], times[1_200]] == ["-60.00", "-59.90", "0.00", "60.00"]
    expect times_marked(sheet, "APOGEE") == ["11.00"]
    expect times_marked(sheet, "descent confirmed") == ["11.90"]
    for added in [4_999, -4_000] {
      expect sheet_text(upload(admin(), shifted_entry(added))) == sheet
    }
  })
}

test "a sheet's time that's halfway goes away from zero, and its other cells don't change" {
  with_server(() => {
    sheet = sheet_text(upload(admin(), shifted_entry(5_000)))
    times = times_in(sheet)
    expect [times[0], times[599], times[600], times[1_200]] == ["-60.00", "-0.10", "0.01", "60.01"]
    expect times_marked(sheet, "APOGEE") == ["11.01"]
    expect without_times(sheet) == without_times(sheet_text(upload(admin(), shifted_entry(0))))
  })
}

test "a sheet rounds times since 1970" {
  with_server(() => {
    sheet = sheet_text(upload(admin(), shifted_entry(1_799_336_400_126_000)))
    expect times_in(sheet)[0] == "1799336340.13"
    expect times_marked(sheet, "APOGEE") == ["1799336411.13"]
  })
}

// A flight's row as an earlier server wrote it, with only the columns that every server has had.
data OlderFlight {
  site: Text? = none,
  site_key: Text? = none,
  apogee_m: Meters? = none,
  apogee_s: Seconds? = none,
  confirmed_s: Seconds? = none,
  highest_m: Meters = 7,
  samples: Int = 2,
}

fn insert_flights(older: [OlderFlight]) -> Sql {
  var rows = List<Sql>()
  for OlderFlight { site, site_key, apogee_m, apogee_s, confirmed_s, highest_m, samples } in older {
    rows.push("""
      (1, 'C', {site}, {site_key}, 0, '2026-09-19', {apogee_m}, {apogee_s}, {confirmed_s},
        {highest_m}, {samples}, 0, '[]', 10, 5000, 10)
      """)
  }

  """
    insert into flight (flier_id, motor_class, site, site_key, elevation_m, flown_on,
      apogee_altitude_m, apogee_time_s, confirmed_time_s, highest_altitude_m, accepted_samples,
      skipped_rows, first_skipped, descent_samples, max_pressure_rate, launch_altitude_m)
    values {Sql.join(rows, ", ")}
    """
}

// Saves a log's points as those of flight 1.
fn insert_points(log: Str) -> Sql {
  flight = reconstruction.reconstruct(flight_log.read(log), 0, reconstruction.Tuning {})
  var rows = List<Sql>()
  for Point { time, raw_altitude, altitude, velocity, in_spike, in_lockout } in flight.points {
    rows.push("(1, {time}, {raw_altitude}, {altitude}, {velocity}, {in_spike}, {in_lockout})")
  }

  "insert into point values {Sql.join(rows, ", ")}"
}

test "a flight that was saved before times were rounded is shown in hundredths" {
  flight = OlderFlight {
    apogee_m: 550.01,
    apogee_s: 11,
    confirmed_s: 11.9,
    highest_m: 550.01,
    samples: 1_201,
  }

  saved = [insert_flights([flight]), insert_points(usual_log())]
  test_db.run(main, database.Migrations.steps, inserts: saved, () => {
    expect admin().get("/").contains("550.01 m at 11.00 s")
    expect sheet_text(admin().get("/flights/1"))
      == sheet_text(upload(admin(), Entry { log: usual_log() }))
  })
}

test "a fast log's rows keep their own times, so that they increase and one is the apogee" {
  set_time_limit(120s)

  // The slower log ends at 21.356 s, and no other row is rounded to that hundredth.
  (samples_per_second, last) = each((500, 21.36), (1_000, 21.356))
  flown = simulated.fly(Plan { samples_per_second, noise_pascals: 0.0 })
  logged = times_in(flown.file).filter_map(time => time.to_float())
  with_server(() => {
    uploaded = upload(admin(), Entry { log: flown.file })
    rows = sheet_of(admin(), uploaded)
    expect rows.map(row => row.time_s) == logged[..flown.rows - 1] + [last]
    expect rows.filter(row => row.apogee != "").map(row => some(row.time_s))
      == [uploaded.json_at("apogee_time_s").to_float()]
  })
}

// It's read in several batches, and the rows at its start move the pairs across their joins.
test "in a long sheet, just the rows that would share a hundredth keep their own times" {
  var log = "{header}", expected = List<Text>()
  for second in 1_000 - each(0..3)..3_000 {
    log.add("{second}.003,101325\n")
    expected.push("{second}.00")
    if second >= 1_000 {
      log.add("{second}.501,101325\n{second}.502,101325\n")
      expected.append(["{second}.501", "{second}.502"])
    }
  }

  with_server(() => {
    expect times_in(sheet_text(upload(admin(), Entry { log }))) == expected
  })
}

// Their keys were made by `unicode.name_key` alone.
test "older flights are searched by the keys that their sites would get today" {
  sites =
    names.spelled_words().map(((_, spelling)) => spelling) + ["Black Rock", "Straße 5", "서울"]
  older = insert_flights(sites.map(site => OlderFlight { site, site_key: unicode.name_key(site) }))
  test_db.run(main, database.Migrations.steps[..6], inserts: [older], () => {
    with db.Pool = db.new_pool(), db.Db = test_db.of_scene() {
      expect db.all<Text>("select site_key from flight order by id")
        == sites.map(site => names.key(site))
    }
  })
}

// The row and the digest are what the server gave this log then.
test "an older flight at İzmir is found, and keeps its early apogee and its sheet" {
  flight = OlderFlight {
    site: "İzmir",
    site_key: "i\u{307}zmir",
    apogee_m: 340.27,
    apogee_s: 4.57,
    confirmed_s: 5.6,
    highest_m: 549.56,
    samples: 4_501,
  }

  saved = [insert_flights([flight]), insert_points(log_with_leak(per_second: 100, at: 5.0))]
  test_db.run(main, database.Migrations.steps[..6], inserts: saved, () => {
    shown = admin().get("/flights/1")
    expect has_apogee(shown, 340.27) and shown.text_at("site") == "İzmir"
    expect digest(sheet_text(shown))
      == "82131cc61f032ef57c7317bdb8e7aecfec7565f872358e3eaf8e7fe20f8bfc4a"
    expect flights_at("izmir") == [1]
  })
}

test "a sheet that's downloaded as its flight is deleted is whole, or not found" {
  set_time_limit(5m)
  with_server(() => {
    _ = upload(admin())
    whole = admin().get("/flights/1/sheet").body
    replies = simulate(only: [], () => tasks.map_index(2, i => {
      if i == 0 { admin().get("/flights/1/sheet") } else { admin().delete("/flights/1") }
    }))

    expect replies[0].body == whole or replies[0].status() == 404
    expect replies[1].status() == 204
  })
}

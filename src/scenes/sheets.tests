// A flight's spreadsheet.
import csv
import keys
import sql
import tasks
import server/db { Schema }
import server/scenarios { anonymous, set_peer }
import server/test_db
import ../database
import ../main
import ../simulated { Plan, Timing, header, usual_log }
import ./helpers {
  Entry, SheetRow, add_member, admin, digest, has_apogee, has_time, is_near, server_keys, sheet_of,
  sheet_text, shifted_entry, times_in, upload, with_server, with_settings,
}

with scenarios, Keys, KeyChecks = server_keys()

test "a sheet has one row for each accepted sample, and no mark if there's no apogee" {
  with_server(() => {
    (ann, bo) = (add_member("ann"), add_member("bo"))
    _ = upload(bo, Entry { log: simulated.fly(Plan {}).file })
    uploaded = upload(ann)
    rows = sheet_of(bo, uploaded)
    expect rows.map(row => row.time_s) == [-1.0, 0.0, 1.0, 2.0, 3.0, 4.0, 5.0, 6.0, 7.0]
    expect rows[5].raw_altitude_m == 120.14
    expect rows.all(row => row.apogee == "" and row.note == "")

    reply = bo.get("/flights/2/sheet")
    expect reply.header("content-type") == "text/csv; charset=utf-8"
    expect reply.header("content-disposition").contains("flight-2.csv")
    expect reply.body.lines()[1] == "-1.00,0.00,0.00,0.00,,"
    expect anonymous().get("/flights/2/sheet").status() == 401
    expect bo.get("/flights/3/sheet").status() == 404
  })
}

test "the usual log's sheet is as it has been, byte for byte" {
  with_server(() => {
    reply = upload(admin(), Entry { log: usual_log() })
    expect has_apogee(reply, 550.01) and has_time(reply, "apogee_time_s", 11.0)
    expect has_time(reply, "confirmed_time_s", 11.9)
    expect digest(sheet_text(reply))
      == "d606e9fd931b8281318de08770bc85c66080e48da923bc7792b0f50d32ab5990"
  })
}

// ## Downloading

// The usual flight at 100 rows a second. The more rows there are, the longer it waits on the pad.
fn long_log(rows: Int) -> Text {
  usual_log(Timing { per_second: 100, from: 60.0 - F64(rows - 1) / 100.0 })
}

// A scene counts steps for CPU time, so this doesn't depend on the machine that runs it.
test "the longest flight's sheet downloads whole" {
  set_time_limit(5m)
  with_server(() => {
    uploaded = upload(admin(), Entry { log: long_log(500_000) })
    expect is_near(uploaded, "apogee_altitude_m", 550.0, 1.0)
    reply = admin().get("/flights/1/sheet")
    expect reply.status() == 200
    expect reply.body.count("\n") == 500_001 and reply.body.count("APOGEE") == 1
  })
}

// Work that grows with a flight has to be done in pieces, or some flight is too long for it.
test "members can read a saved flight of any length together, on a slow machine" {
  set_time_limit(5m)
  (rows, readers) = each((2, 8), (30_000, 8), (500_000, 1))
  test_db.run(main.main_on_slow_machine, database.Migrations.steps, () => {
    _ = upload(admin(), Entry { log: long_log(rows) })
    for path in ["/", "/flights", "/flights/1"] { expect admin().get(path).status() == 200 }

    replies = tasks.map_index(readers, _ => admin().get("/flights/1/sheet"))
    expect replies.all(reply => reply.status() == 200 and reply.body == replies[0].body)
    times = csv.decode<SheetRow>(replies[0].body, ',').map(row => row.time_s)
    expect times == List.filled_by(rows, i => F64(6_001 - rows + i) / 100.0)
  })
}

test "a sheet downloads whole, even if it has to wait minutes for a busy database" {
  with_server(() => {
    _ = upload(admin())
    whole = admin().get("/flights/1/sheet").body
    set_peer("sql", :slow(100s))
    reply = admin().with_timeout(1h).get("/flights/1/sheet")
    expect reply.status() == 200 and reply.body == whole
  })
}

test "a sheet that's downloaded as its flight is deleted is whole, or not found" {
  set_time_limit(5m)
  with_server(() => {
    _ = upload(admin())
    whole = admin().get("/flights/1/sheet").body
    replies = simulate(only: [], () => tasks.map_index(2, i => {
      if i == 0 { admin().get("/flights/1/sheet") } else { admin().delete("/flights/1") }
    }))

    expect replies[0].body == whole or replies[0].status() == 404
    expect replies[1].status() == 204
  })
}

// No route can do this to a flight.
test "a sheet isn't sent if its saved points have been damaged" {
  damage: sql.Statement = match each(0..3) {
    0 => "delete from point where time = 7"
    1 => "update point set altitude = 120.07 where time = 4"
    else => "update point set time = 4.5 where time = 4"
  }

  with_settings(["DESCENT_SAMPLES=2"], () => {
    expect sheet_of(admin(), upload(admin()))[5].apogee == "APOGEE"
    with db.Pool = db.new_pool(), db.Db = test_db.of_scene() { _ = db.execute(damage) }
    expect admin().get("/flights/1/sheet").status() == 500
  })
}

// ## Times in hundredths

fn times_marked(sheet: Str, mark: Str) -> List<Text> {
  sheet.lines().filter(row => row.contains(mark)).map(row => "{row.cut(',').0}")
}

fn without_times(sheet: Str) -> List<Text> {
  sheet.lines().map(row => "{row.cut(',').1 else panic("a row has six cells")}")
}

test "a sheet's times have two decimals, and a clock that's under 0.005 s off doesn't show" {
  with_server(() => {
    sheet = sheet_text(upload(admin(), Entry { log: usual_log() }))
    times = times_in(sheet)
    expect sheet.lines()[0]
      == "time_s,raw_altitude_m,filtered_altitude_m,velocity_m_per_s,apogee,note"
    expect times == List.filled_by(1_201, i => (F64(i - 600) / 10.0).to_fixed(2))
    expect [times[0], times[1], times[600], times[1_200]] == ["-60.00", "-59.90", "0.00", "60.00"]
    expect times_marked(sheet, "APOGEE") == ["11.00"]
    expect times_marked(sheet, "descent confirmed") == ["11.90"]
    for added in [4_999, -4_000] {
      expect sheet_text(upload(admin(), shifted_entry(added))) == sheet
    }
  })
}

test "a sheet's time that's halfway goes away from zero, and its other cells don't change" {
  with_server(() => {
    sheet = sheet_text(upload(admin(), shifted_entry(5_000)))
    times = times_in(sheet)
    expect [times[0], times[599], times[600], times[1_200]] == ["-60.00", "-0.10", "0.01", "60.01"]
    expect times_marked(sheet, "APOGEE") == ["11.01"]
    expect without_times(sheet) == without_times(sheet_text(upload(admin(), shifted_entry(0))))
  })
}

test "a sheet rounds times since 1970" {
  with_server(() => {
    sheet = sheet_text(upload(admin(), shifted_entry(1_799_336_400_126_000)))
    expect times_in(sheet)[0] == "1799336340.13"
    expect times_marked(sheet, "APOGEE") == ["1799336411.13"]
  })
}

test "a fast log's rows keep their own times, so that they increase and one is the apogee" {
  set_time_limit(120s)

  // The slower log ends at 21.356 s, and no other row is rounded to that hundredth.
  (samples_per_second, last) = each((500, 21.36), (1_000, 21.356))
  flown = simulated.fly(Plan { samples_per_second, noise_pascals: 0.0 })
  logged = times_in(flown.file).filter_map(time => time.to_float())
  with_server(() => {
    uploaded = upload(admin(), Entry { log: flown.file })
    rows = sheet_of(admin(), uploaded)
    expect rows.map(row => row.time_s) == logged[..flown.rows - 1] + [last]
    expect rows.filter(row => row.apogee != "").map(row => some(row.time_s))
      == [uploaded.json_at("apogee_time_s").to_float()]
  })
}

// It's read in several batches, and the rows at its start move the pairs across their joins.
test "in a long sheet, just the rows that would share a hundredth keep their own times" {
  var log = "{header}", expected = List<Text>()
  for second in 1_000 - each(0..3)..3_000 {
    log.add("{second}.003,101325\n")
    expected.push("{second}.00")
    if second >= 1_000 {
      log.add("{second}.501,101325\n{second}.502,101325\n")
      expected.append(["{second}.501", "{second}.502"])
    }
  }

  with_server(() => {
    expect times_in(sheet_text(upload(admin(), Entry { log }))) == expected
  })
}

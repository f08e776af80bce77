// Flights that earlier versions of the server saved.
import keys
import sql
import unicode
import server/db { Schema }
import server/scenarios
import server/test_db
import ../apogee { Point }
import ../database
import ../flight_log { Meters, Seconds }
import ../main
import ../names
import ../reconstruction
import ../simulated { log_with_leak, usual_log }
import ./helpers {
  Entry, admin, default_layout, digest, expect_layout, flights_at, has_apogee, server_keys,
  sheet_of, sheet_text, upload,
}

with scenarios, Keys, KeyChecks = server_keys()

// A flight's row as an earlier server wrote it, with only the columns that every server has had.
data OlderFlight {
  site: Text? = none,
  site_key: Text? = none,
  apogee_m: Meters? = none,
  apogee_s: Seconds? = none,
  confirmed_s: Seconds? = none,
  highest_m: Meters = 7,
  samples: Int = 2,
}

fn insert_flights(older: [OlderFlight]) -> Sql {
  var rows = List<Sql>()
  for OlderFlight { site, site_key, apogee_m, apogee_s, confirmed_s, highest_m, samples } in older {
    rows.push("""
      (1, 'C', {site}, {site_key}, 0, '2026-09-19', {apogee_m}, {apogee_s}, {confirmed_s},
        {highest_m}, {samples}, 0, '[]', 10, 5000, 10)
      """)
  }

  """
    insert into flight (flier_id, motor_class, site, site_key, elevation_m, flown_on,
      apogee_altitude_m, apogee_time_s, confirmed_time_s, highest_altitude_m, accepted_samples,
      skipped_rows, first_skipped, descent_samples, max_pressure_rate, launch_altitude_m)
    values {Sql.join(rows, ", ")}
    """
}

// Saves a log's points as those of flight 1.
fn insert_points(log: Str) -> Sql {
  flight = reconstruction.reconstruct(flight_log.read(log), 0, reconstruction.Tuning {})
  var rows = List<Sql>()
  for Point { time, raw_altitude, altitude, velocity, in_spike, in_lockout } in flight.points {
    rows.push("(1, {time}, {raw_altitude}, {altitude}, {velocity}, {in_spike}, {in_lockout})")
  }

  "insert into point values {Sql.join(rows, ", ")}"
}

test "a flight that was saved before there were columns and units shows the defaults" {
  points: Sql =
    "insert into point values (1, 0, 0, 0, 0, false, false), (1, 1, 7, 7, 7, false, false)"
  saved = [insert_flights([OlderFlight {}]), points]
  test_db.run(main.main, database.Migrations.steps[..5], inserts: saved, () => {
    flight = admin().get("/flights/1")
    expect_layout(flight, default_layout)
    expect sheet_of(admin(), flight).map(row => row.raw_altitude_m) == [0.0, 7.0]
  })
}

test "a flight that was saved before times were rounded is shown in hundredths" {
  flight = OlderFlight {
    apogee_m: 550.01,
    apogee_s: 11,
    confirmed_s: 11.9,
    highest_m: 550.01,
    samples: 1_201,
  }

  saved = [insert_flights([flight]), insert_points(usual_log())]
  test_db.run(main.main, database.Migrations.steps, inserts: saved, () => {
    expect admin().get("/").contains("550.01 m at 11.00 s")
    expect sheet_text(admin().get("/flights/1"))
      == sheet_text(upload(admin(), Entry { log: usual_log() }))
  })
}

// Their keys were made by `unicode.name_key` alone.
test "older flights are searched by the keys that their sites would get today" {
  sites =
    names.spelled_words().map(((_, spelling)) => spelling) + ["Black Rock", "Straße 5", "서울"]
  older = insert_flights(sites.map(site => OlderFlight { site, site_key: unicode.name_key(site) }))
  test_db.run(main.main, database.Migrations.steps[..6], inserts: [older], () => {
    with db.Pool = db.new_pool(), db.Db = test_db.of_scene() {
      expect db.all<Text>("select site_key from flight order by id")
        == sites.map(site => names.key(site))
    }
  })
}

// The row and the digest are what the server gave this log then.
test "an older flight at İzmir is found, and keeps its early apogee and its sheet" {
  flight = OlderFlight {
    site: "İzmir",
    site_key: "i\u{307}zmir",
    apogee_m: 340.27,
    apogee_s: 4.57,
    confirmed_s: 5.6,
    highest_m: 549.56,
    samples: 4_501,
  }

  saved = [insert_flights([flight]), insert_points(log_with_leak(per_second: 100, at: 5.0))]
  test_db.run(main.main, database.Migrations.steps[..6], inserts: saved, () => {
    shown = admin().get("/flights/1")
    expect has_apogee(shown, 340.27) and shown.text_at("site") == "İzmir"
    expect digest(sheet_text(shown))
      == "82131cc61f032ef57c7317bdb8e7aecfec7565f872358e3eaf8e7fe20f8bfc4a"
    expect flights_at("izmir") == [1]
  })
}

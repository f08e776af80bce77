// Which rise is the flight, and when its descent is confirmed.
import keys
import server/scenarios
import ../simulated {
  Disturbance, Plan, Spike, Timing, clean_log, disturbed_log, log_of, log_with_leak, low_flight,
  usual_flight, usual_log, usual_pressure, with_fault,
}
import ./helpers {
  Entry, admin, expect_flight, has_apogee, has_time, is_near, judge, server_keys, sheet_of, upload,
  with_server,
}

with scenarios, Keys, KeyChecks = server_keys()

test "a low flight gets its apogee" {
  with_server(() => {
    _ = expect_flight(Entry { log: disturbed_log(low_flight, []) }, 20.0, 2.0, accepted: 901)
  })
}

// ## Checking an apogee from its sheet

// This is long enough to be read from the database in several batches.
test "a judge can check a transonic flight's apogee from its sheet alone" {
  set_time_limit(120s)
  with_server(() => {
    spike = Spike { shape: :square, pascals: 4_000.0, seconds: 0.3 }
    flown = simulated.fly(Plan { rocket: :transonic, samples_per_second: 100, spike })
    uploaded = upload(admin(), Entry { log: flown.file })
    rows = sheet_of(admin(), uploaded)
    expect rows.size == flown.rows
    for i in 1..rows.size { expect rows[i - 1].time_s < rows[i].time_s }

    expect rows.count(row => row.apogee == "APOGEE") == 1
    peak = rows.first_where(row => row.apogee == "APOGEE") else panic("it was counted")
    expect uploaded.json_at("apogee_altitude_m").to_float() == peak.filtered_altitude_m
    expect (peak.filtered_altitude_m - flown.apogee).abs() < 2.0

    confirmed =
      rows.find_where(row => row.note == "descent confirmed") else panic("no row confirms it")
    expect rows[..confirmed].all(row => row.filtered_altitude_m <= peak.filtered_altitude_m)
    expect rows[confirmed - 9..confirmed].all(row => row.velocity_m_per_s < 0.0 and row.note == "")
    expect rows[confirmed].velocity_m_per_s < 0.0 and judge(rows, 10)?.1 == confirmed

    // The raw column shows the spike, and the filtered one doesn't.
    wrong = rows.filter(row => row.filtered_altitude_m - row.raw_altitude_m > 200.0)
    expect wrong.size >= 30 and wrong.all(row => row.note == "spike")
    expect rows.any(row => row.note == "mach lockout")
  })
}

// A rocket that breaks up at 250 m/s, and starts to fall at once.
fn stops_short(time: F64) -> F64 { 250.0 * time.clamp(0.0, 2.0) - 10.0 * max(time - 2.0, 0.0) }

// The proof of this stops at the database. A spike, the lockout or the raw altitudes bar some rows
// with a negative velocity here.
test "the three steps lead to the marked row, by way of the notes" {
  (log, barred_by) = match each(0..3) {
    0 => (simulated.fly(Plan { ejection_pascals: 2_000.0 }).file, "spike")
    1 => (log_with_leak(per_second: 100, at: 5.0), "")
    else => (disturbed_log(stops_short, []), "mach lockout")
  }

  with_server(() => {
    rows = sheet_of(admin(), upload(admin(), Entry { log }))
    (peak, confirmed) = judge(rows, 10) else panic("the steps found no descent")
    expect rows[..confirmed].any(row => row.velocity_m_per_s < 0.0 and row.note == barred_by)
    for i, row in rows {
      expect (row.apogee == "APOGEE") == (i == peak)
      expect (row.note == "descent confirmed") == (i == confirmed)
    }
  })
}

// ## Before liftoff

const gust = Disturbance { cause: :bump, size: 25.0, at: -15.0 }

test "a bad reading or a gust on the pad isn't taken for the flight" {
  disturbance = each(Disturbance { cause: :low_reading, size: 400.0, at: -15.0 }, gust)
  with_server(() => {
    _ = expect_flight(Entry { log: disturbed_log(usual_flight, [disturbance]) }, accepted: 901)
  })
}

test "a walk uphill isn't taken for the flight, which is measured from where the log starts" {
  log = disturbed_log(usual_flight, [
    Disturbance { cause: :carried, size: 15.0, at: -35.0 },
    Disturbance { cause: :bump, size: -2.0, at: -20.0 },
  ])
  with_server(() => {
    _ = expect_flight(Entry { log }, meters: 565.0, accepted: 901)
  })
}

test "a gust isn't the apogee of a log that ends on the way up" {
  with_server(() => {
    uploaded = upload(admin(), Entry { log: disturbed_log(usual_flight, [gust], to: 6.0) })
    expect uploaded.status() == 201 and uploaded.json_at("apogee_altitude_m") == "null"
    rows = sheet_of(admin(), uploaded)
    expect rows.size == 661 and rows.all(row => row.apogee == "")
  })
}

// ## On the way up

test "a gap in the log after burnout isn't taken for apogee" {
  flown = simulated.fly(Plan { samples_per_second: 100 })
  log = simulated.with_gap(flown.file, from: 6.2, to: 9.2)
  with_server(() => {
    _ = expect_flight(Entry { log }, flown.apogee, flown.apogee_time, accepted: flown.rows - 299)
  })
}

test "a spike on the way up doesn't cut the flight short" {
  with_server(() => {
    early = upload(admin(), Entry { log: log_with_leak(per_second: 100, at: 5.0) })
    expect has_apogee(early, 549.56) and has_time(early, "apogee_time_s", 10.99)
    expect has_time(early, "confirmed_time_s", 11.22)

    late = upload(admin(), Entry { log: log_with_leak(per_second: 50, at: 8.0) })
    expect has_apogee(late, 543.44) and has_time(late, "apogee_time_s", 11.48)
  })
}

test "a log that never falls before its top gets its apogee there" {
  (log, meters, seconds) = match each(0..4) {
    0 => (clean_log(170.0, 2.6, 0.0004, rows: 50, readings: 5), 2_835.45, 21.3)
    1 => (clean_log(200.0, 0.8, 0.04, rows: 50, readings: 50), 75.34, 2.94)
    2 => (clean_log(200.0, 0.8, 0.04, rows: 20, readings: 20), 75.21, 3.05)
    else => (
      log_of(time => usual_pressure(if 6.0 <= time < 7.0 { 6.0 } else { time }), Timing {
        per_second: 100,
        from: -5.0,
        to: 40.0,
      }),
      550.0,
      10.96,
    )
  }

  with_server(() => {
    reply = upload(admin(), Entry { log })
    expect has_apogee(reply, meters) and has_time(reply, "apogee_time_s", seconds)
  })
}

test "a coarse sensor that reads level at the top keeps its apogee" {
  (per_second, meters, confirmed) = each((10, 548.34, 11.6), (100, 550.48, 10.92))
  log = log_of(time => (usual_pressure(time) / 100.0).round() * 100.0, Timing {
    per_second,
    from: -5.0,
    to: 40.0,
  })

  with_server(() => {
    reply = upload(admin(), Entry { log })
    expect has_apogee(reply, meters) and has_time(reply, "confirmed_time_s", confirmed)
  })
}

// ## After the confirmation

test "a bump on the way down doesn't move the apogee, though it's the highest in the log" {
  log = disturbed_log(usual_flight, [Disturbance { cause: :bump, size: 40.0, at: 14.0 }])
  with_server(() => {
    uploaded = expect_flight(Entry { log }, accepted: 901)
    expect is_near(uploaded, "highest_altitude_m", 567.0, 1.0)
  })
}

test "a sensor fault under the chute doesn't move the apogee, with or without a gust on the pad" {
  log = disturbed_log(usual_flight, [gust].first_items(each(0, 1)), to: 60.0)
  faulty = with_fault(log, from: 30.0, to: 31.9, pascals: 30_000)
  with_server(() => {
    uploaded = expect_flight(Entry { log: faulty })
    expect is_near(uploaded, "highest_altitude_m", 11_122.0, 1.0)
  })
}

test "a sensor fault in the log's last second doesn't take the apogee away" {
  faulty = with_fault(usual_log(), from: 59.0, to: 60.0, pascals: 30_000)
  with_server(() => { _ = expect_flight(Entry { log: faulty }) })
}

// ## The limits that README.md gives

test "a log that doesn't hold the whole flight gives a low apogee" {
  (log, meters, seconds) = match each(0..3) {
    0 => (simulated.with_gap(usual_log(), from: 5.0, to: 25.0), 414.99, 25.0)
    1 => (log_of(time => max(usual_pressure(time), 97_000.0)), 370.7, 5.2)
    else => (usual_log(Timing { from: 3.0 }), 313.75, 11.0)
  }

  with_server(() => {
    reply = upload(admin(), Entry { log })
    expect has_apogee(reply, meters) and has_time(reply, "apogee_time_s", seconds)
    expect reply.int_at("skipped_rows") == 0 and is_near(reply, "highest_altitude_m", meters, 0.02)
  })
}

test "one bad reading that's under the rate limit can be the apogee" {
  log = log_of(time => usual_pressure(time) - if time == 9.0 { 2_000.0 } else { 0.0 }, Timing {
    per_second: 2,
  })

  with_server(() => {
    reply = upload(admin(), Entry { log })
    expect has_apogee(reply, 689.2) and has_time(reply, "apogee_time_s", 9.0)
  })
}

test "a log that ends before its raw altitude falls can get no apogee" {
  log = simulated.with_gap(log_with_leak(per_second: 100, at: 5.0), from: 8.0, to: 60.0)
  with_server(() => {
    reply = upload(admin(), Entry { log })
    expect reply.status() == 201 and reply.json_at("apogee_altitude_m") == "null"
    expect is_near(reply, "highest_altitude_m", 496.35, 0.02)
  })
}

// An upload's form, its reply, and saving it once.
import keys
import multipart
import tasks
import server/scenarios { anonymous, becomes_true, kill, start }
import ../simulated { Plan }
import ./helpers {
  Entry, add_member, admin, expect_refusal, saved_flights_and_points, send_form, server_keys,
  sheet_of, short_log, upload, with_server, with_settings,
}

with scenarios, Keys, KeyChecks = server_keys()

test "an upload gets its apogee, which another member can see after a restart" {
  with_server(() => {
    flown = simulated.fly(Plan { pad_elevation: 1_190.0 })
    reply = upload(add_member("ann"), Entry {
      log: flown.file,
      motor_class: " f",
      site: " Black Rock ",
      elevation_m: "1190.004",
      flown_on: "2026-09-19",
    })

    expect reply.status() == 201
    expect reply.json_at("apogee_altitude_m").to_float() is some(meters)
      and (meters - flown.apogee).abs() < 1.0
    expect reply.text_at("flier") == "ann" and reply.text_at("motor_class") == "F"
    expect reply.text_at("site") == "Black Rock" and reply.text_at("flown_on") == "2026-09-19"
    expect reply.json_at("elevation_m") == "1190.00"
    expect reply.int_at("accepted_samples") == flown.rows and reply.int_at("skipped_rows") == 0

    kill()
    start([])
    expect add_member("bo").get("/flights/{reply.int_at("id")}").body == reply.body
    expect anonymous().get("/flights/{reply.int_at("id")}").status() == 401
    expect admin().get("/flights/99").status() == 404
  })
}

test "a log with no confirmed descent is kept without an apogee, and lists its skipped rows" {
  with_server(() => {
    reply = upload(add_member("ann"))
    expect reply.status() == 201 and reply.json_at("apogee_altitude_m") == "null"
    expect reply.json_at("site") == "null" and reply.text_at("flown_on") == "2027-03-01"
    expect reply.int_at("accepted_samples") == 9 and reply.int_at("skipped_rows") == 2
    expect reply.json_at("first_skipped")
      == `[{"line":4,"reason":"unreadable"},{"line":7,"reason":"out_of_order"}]`
  })
}

test "each setting changes what's declared, and is saved with the flight" {
  (setting, field, confirmed) = each(
    ("DESCENT_SAMPLES=2", "descent_samples", "6.000000"),
    ("MAX_PRESSURE_RATE=90", "max_pressure_rate", "null"),
    ("LAUNCH_ALTITUDE=500", "launch_altitude_m", "null"),
  )
  first: List<Text> = if field == "descent_samples" { [] } else { ["DESCENT_SAMPLES=2"] }
  with_settings(first + [setting], () => {
    reply = upload(admin())
    expect reply.json_at("confirmed_time_s") == confirmed
    expect reply.json_at(field).to_float() == setting.cut('=').1?.to_float()
  })
}

test "a bad form or log is refused with the reason, and saves nothing" {
  with_server(() => {
    cases: List<(Entry, Int, Text)> = [
      (Entry { motor_class: "Z" }, 400, "motor_class"),
      (Entry { motor_class: "" }, 400, "motor_class"),
      (Entry { elevation_m: "" }, 400, "elevation_m"),
      (Entry { elevation_m: "6000.01" }, 400, "elevation_m"),
      (Entry { flown_on: "2027-02-30" }, 400, "flown_on"),
      (Entry { site: "x".repeat(101) }, 400, "site"),
      (Entry { site: "a\u{0}b" }, 400, "site"),
      (Entry { log: "t,p\n0,101325\n1,101325" }, 422, "no_header"),
      (Entry { log: "time_s,pressure_pa\n0,101325" }, 422, "too_few_samples"),
      (Entry { elevation_m: "3900" }, 422, "wrong_pad_pressure"),
    ]
    for (entry, status, reason) in cases { _ = expect_refusal(entry, reason, status) }

    no_file = multipart.encode([:field("motor_class", "C"), :field("elevation_m", "0")])
    expect send_form(admin(), no_file).status() == 400
    expect upload(anonymous()).status() == 401
    expect saved_flights_and_points() == (0, 0)
  })
}

test "a log that's too short, or has the wrong pressure on the pad, is told so" {
  with_server(() => {
    expect expect_refusal(Entry { log: "time_s,pressure_pa\n0,101325" }, "too_few_samples")
      == "The log has fewer than two usable rows."
    expect expect_refusal(Entry { log: "time_s,pressure_pa\n0,1013\n1,1013" }, "wrong_pad_pressure")
      == "The log starts at 1013 Pa, but a pad at that elevation is near 101325 Pa."
  })
}

test "a retried upload is saved once and whole, whatever fails" {
  set_time_limit(5m)
  with_server(() => {
    (ann, form) = (add_member("ann").with_header("idempotency-key", "k"), Entry {}.form())
    _ = simulate(() => send_form(ann, form))

    // The library keeps no reply to a form, so once one try is saved, the others are told so.
    expect becomes_true(5m, () => send_form(ann, form).contains("already_done"))
    expect saved_flights_and_points() == (1, 9)
  })
}

test "members who upload at the same time each get their own flight" {
  with_server(() => {
    fliers = ["ann", "bo", "cy"].map(name => add_member(name))
    replies = tasks.map_index(3, i => {
      upload(fliers[i], Entry { log: short_log.lines().first_items(10 + i).join("\n") })
    })

    for i, reply in replies {
      expect reply.text_at("flier") == fliers[i].name and sheet_of(admin(), reply).size == 7 + i
    }
  })
}

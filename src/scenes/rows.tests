// Which rows are skipped, and when a log is refused for its clock.
import keys
import multipart
import server/scenarios
import ../simulated { Timing, bench_run, flight_run, header, usual_log, with_time }
import ./helpers {
  Entry, admin, entry_in_feet, expect_flight, expect_restart, has_apogee, is_near, server_keys,
  sheet_of, upload, upload_bytes, with_server,
}

with scenarios, Keys, KeyChecks = server_keys()

// ## Skipped rows

test "every skipped row is counted, and the first 20 are listed" {
  lines = usual_log().lines().map(line => "{line}\n")
  log = lines[..101].join("") + "junk\n".repeat(25) + lines[101..].join("")
  listed = List.filled_by(20, i => "\{\"line\":{102 + i},\"reason\":\"unreadable\"}")
  with_server(() => {
    reply = expect_flight(Entry { log }, skipped: 25)
    expect has_apogee(reply, 550.01) and reply.json_at("first_skipped") == "[{listed.join(",")}]"
  })
}

test "one corrupt time costs only its own row, in a log that repeats its times" {
  log = usual_log(Timing { to: 30.0 }).replace("\n2.1,", "\n9999,99520\n2.0,99520\n2.1,")
  with_server(() => { _ = expect_flight(Entry { log }, accepted: 901, skipped: 2) })
}

test "two corrupt times in a row cost the rest of a log, until they're removed" {
  corrupt = usual_log().replace("\n2,", "\n9998,").replace("\n2.1,", "\n9999,")
  mended = corrupt.lines().filter(line => not line.starts_with("999")).join("\n")
  with_server(() => {
    reply = upload(admin(), Entry { log: corrupt })
    expect reply.int_at("accepted_samples") == 622 and reply.int_at("skipped_rows") == 579
    expect reply.json_at("first_skipped.0") == `{"line":624,"reason":"out_of_order"}`
    expect reply.json_at("apogee_altitude_m") == "null"

    _ = expect_flight(Entry { log: mended }, accepted: 1_199)
  })
}

test "a time or a pressure with a byte that isn't text costs only its own row" {
  // The byte takes the place of a 3 in the pressure, or of the last 0 in the time.
  (start, end) = each(("-30.0,101", "25"), ("-30.", ",101325"))
  (earlier, later) = usual_log().cut_text("\n-30,101325\n")
  log = concat([earlier, "\n{start}", [0xb0], "{end}\n", later else panic("the row is there")])
  with_server(() => {
    reply = upload_bytes(log)
    expect reply.int_at("accepted_samples") == 1_200
    expect reply.json_at("first_skipped") == `[{"line":302,"reason":"unreadable"}]`
    expect is_near(reply, "apogee_altitude_m", 550.0, 1.0)
    expect is_near(reply, "apogee_time_s", 11.0, 0.2)
  })
}

test "a bad height is skipped or noted, as its pressure would be" {
  var entry = entry_in_feet()
  entry.log = entry.log
    .replace("\n-30.0\t0\t", "\n-30.0\t999999\t")
    .replace("\n5.0\t1214\t", "\n5.0\t214\t")
    .replace("\n40.0\t869\t", "\n40.0\t-99999\t")
  skipped = `[{"line":302,"reason":"out_of_range"},{"line":1002,"reason":"out_of_range"}]`
  with_server(() => {
    reply = expect_flight(entry, accepted: 1_199, skipped: 2)
    expect reply.json_at("first_skipped") == skipped
    expect sheet_of(admin(), reply).first_where(row => row.time_s == 5.0)?.note == "spike"
  })
}

// ## A clock that restarts

test "a run on the bench and then a flight is refused, until the first is removed" {
  (bench, flight) = (bench_run(height: 0.0, to: 60.0), flight_run(liftoff: 20.0, to: 90.0))
  with_server(() => {
    expect_restart(Entry { log: "{header}{bench}{flight}" }, line: 603)
    _ = expect_flight(Entry { log: "{header}{flight}" }, seconds: 31.0, accepted: 901)
  })
}

test "the page's form shows where the clock restarted, after a second header" {
  (bench, flight) = (bench_run(height: 120.0, to: 60.0), flight_run(liftoff: 300.0, to: 370.0))
  entry = Entry { log: "{header}{bench}{header}{flight}" }
  with_server(() => expect_restart(entry, line: 604))
}

test "ten rows that go back in time are a restart" {
  log = with_time(usual_log(), from: 20.0, to: 20.9, time: 0.0)
  with_server(() => expect_restart(Entry { log }, line: 802))
}

test "a restart is reported ahead of the pad's pressure" {
  log = with_time(usual_log(), from: 20.0, to: 20.9, time: 0.0)
  with_server(() => expect_restart(Entry { log, elevation_m: "3900" }, line: 802))
}

test "nine rows that go back in time aren't a restart, even twice over" {
  once = with_time(usual_log(), from: 20.0, to: 20.8, time: 0.0)
  log = with_time(once, from: 21.0, to: 21.8, time: 0.0)
  with_server(() => {
    _ = expect_flight(Entry { log }, accepted: 1_183, skipped: 18)
  })
}

test "rows that repeat their time aren't a restart" {
  log = header + usual_log().lines()[1..].map(row => "{row}\n".repeat(12)).join("")
  with_server(() => {
    _ = expect_flight(Entry { log }, accepted: 1_201, skipped: 13_211)
  })
}

test "a later run that never passes the flight's last time is skipped" {
  log = usual_log() + bench_run(height: 0.0, to: 30.0)
  with_server(() => {
    _ = expect_flight(Entry { log }, accepted: 1_201, skipped: 301)
  })
}

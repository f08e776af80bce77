// The pad's reading, which every altitude is measured from, and the logs that are refused for it.
import keys
import server/scenarios
import ../simulated { Plan, Timing, header, log_in_meters, usual_flight, usual_log, with_reading }
import ./helpers {
  Entry, admin, entry_in, entry_in_feet, expect_flight, expect_refusal, has_apogee, is_near,
  server_keys, sheet_of, upload, with_server,
}

with scenarios, Keys, KeyChecks = server_keys()

test "a bad first reading doesn't shift a slow log's apogee" {
  flown = simulated.fly(Plan { samples_per_second: 5 })
  log = with_reading(flown.file, at: 0.0, pascals: 103_325)
  with_server(() => {
    _ = expect_flight(Entry { log }, flown.apogee, flown.apogee_time, accepted: flown.rows)
  })
}

test "a faster log of pressures may start at liftoff" {
  (per_second, meters) = each((5, 550.0), (10, 549.52))
  log = usual_log(Timing { per_second, from: 0.0 })
  with_server(() => { expect has_apogee(upload(admin(), Entry { log }), meters) })
}

// ## First readings that disagree

fn expect_unclear_pad(entry: Entry) {
  message = expect_refusal(entry, "unclear_pad")
  expect message.contains("first readings disagree") and message.contains("more rows on the pad")
}

test "a slow log is refused if its two readings on the pad disagree" {
  (per_second, from, at, pascals) = each(
    (1, -1.0, -1.0, 104_325),
    (1, -1.0, -1.0, 98_325),
    (1, -1.0, -1.0, 101_426),
    (4, -0.25, 0.0, 104_325),
  )
  log = with_reading(usual_log(Timing { per_second, from }), at, pascals)
  with_server(() => expect_unclear_pad(Entry { log }))
}

test "a slow log is accepted if its first readings are within 100 Pa, or a third outvotes one" {
  (from, first, meters) =
    each((-1.0, 101_325, 549.99), (-1.0, 101_425, 558.2), (-2.0, 104_325, 549.99))
  log = with_reading(usual_log(Timing { per_second: 1, from }), at: from, pascals: first)
  with_server(() => { expect has_apogee(upload(admin(), Entry { log }), meters) })
}

test "a bad reading within 25 Pa of the third is taken for the pad, and one further off is refused" {
  log = usual_log(Timing { per_second: 1, from: -1.0 })
  expect log.contains("\n1,100726\n")
  with_server(() => {
    expect has_apogee(
      upload(admin(), Entry { log: with_reading(log, at: 0.0, pascals: 100_751) }),
      502.64,
    )
    expect_unclear_pad(Entry { log: with_reading(log, at: 0.0, pascals: 100_752) })
  })
}

test "a slow log with one row on the pad is refused, until it has an earlier copy of that row" {
  log = usual_log(Timing { per_second: 1, from: 0.0 })
  mended = log.replace(header, "{header}{each("-1", "-0.001")},101325\n")
  with_server(() => {
    expect_unclear_pad(Entry { log })
    expect is_near(upload(admin(), Entry { log: mended }), "apogee_altitude_m", 550.0, 0.1)
  })
}

// At sea level, 100 Pa is 8.3 m.
test "heights disagree if the pressures that they stand for do" {
  with_server(() => {
    expect_unclear_pad(entry_in("m", "0,1\n1,9.5\n2,50"))
    expect upload(admin(), entry_in("m", "0,1\n1,9.2\n2,50")).status() == 201
  })
}

test "a wrong pressure or height on the pad is reported ahead of readings that disagree" {
  (unit, log, code) = each(
    ("Pa", "0,50000\n1,101325\n2,100700", "wrong_pad_pressure"),
    ("m", "0,31\n1,0\n2,50", "wrong_pad_height"),
  )
  with_server(() => { _ = expect_refusal(entry_in(unit, log), code) })
}

// ## Heights

test "a log in feet keeps its own heights as the raw altitudes" {
  expect entry_in_feet().log.contains("\n11.0\t1804\t\n")
  with_server(() => {
    row = sheet_of(admin(), expect_flight(entry_in_feet()))[710]
    expect row.time_s == 11.0 and row.raw_altitude_m == 549.86
  })
}

test "a log of heights that starts at liftoff keeps its own heights" {
  (per_second, first) = each((10, [0.0, 0.5, 2.0, 4.5]), (1, [0.0, 50.0, 145.0, 230.0]))
  with_server(() => {
    reply =
      upload(admin(), entry_in("m", log_in_meters(usual_flight, Timing { per_second, from: 0.0 })))
    expect has_apogee(reply, 550.0)
    expect sheet_of(admin(), reply)[..4].map(row => row.raw_altitude_m) == first
  })
}

test "it's the first height that's accepted that has to be 0" {
  with_server(() => {
    reply = upload(admin(), entry_in("ft", "-1,999999\n0,-0.0\n1,100\n2,300"))
    expect sheet_of(admin(), reply).map(row => row.raw_altitude_m) == [0.0, 30.48, 91.44]
    expect upload(admin(), entry_in("ft", "9,0\n0,0.01\n1,100\n2,300")).contains("unclear_pad")
  })
}

test "heights that don't start at 0 are measured from the pad's reading" {
  log = log_in_meters(time => usual_flight(time) + 12.0)
  with_server(() => {
    expect has_apogee(upload(admin(), entry_in("m", log)), 550.15)
  })
}

// The last of these is also too far from the elevation's pressure.
test "heights are refused if the pad's is over 30 m from 0" {
  (added, meters) = each((99, 30), (-99, -30), (3_904, 1_190), (10_000, 3_048))
  with_server(() => {
    message = expect_refusal(entry_in_feet(added), "wrong_pad_height")
    expect message.contains(" {meters} m.")
    expect message.contains("must be above the pad, and not above sea level")
    _ = expect_flight(entry_in_feet(added: 98))
  })
}

test "a first height of 0 doesn't excuse heights from sea level" {
  log = log_in_meters(time => if time == -60.0 { 0.0 } else { usual_flight(time) + 1_190.0 })
  with_server(() => { _ = expect_refusal(entry_in("m", log), "wrong_pad_height") })
}

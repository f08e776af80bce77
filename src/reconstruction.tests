import ./flight_log { Pascals, Seconds }
import ./layout { Layout }
import ./simulated {
  Cause, Disturbance, Flown, Plan, Rocket, Shape, Spike, Timing, disturbed_log, usual_flight,
  low_flight,
}

fn from_text(file: Str, elevation: Elevation = 0, tuning: Tuning = Tuning {}) -> Reconstruction {
  reconstruct(flight_log.read(file), elevation, tuning)
}

fn expect_true_apogee(plan: Plan, elevation: Elevation = 0) {
  expect_apogee_as_flown(simulated.fly(plan), elevation)
}

fn expect_apogee_as_flown(flown: Flown, elevation: Elevation = 0) {
  flight = from_text(flown.file, elevation)
  found = flight.apogee else panic("no apogee was declared")
  peak = flight.points[found.peak]
  expect flight.points.size == flown.rows
  expect (F64(peak.altitude) - flown.apogee).abs() < 1.5 + flown.apogee / 1_000.0
  expect (F64(peak.time) - flown.apogee_time).abs() < 0.6 + flown.apogee / 20_000.0
}

test "the true apogee is found, for each size of rocket and rate of logging" {
  expect_true_apogee(Plan { rocket: each(Rocket.all), samples_per_second: each(10, 20, 100, 500) })
}

test "the weather and the site's elevation don't change the height above the pad" {
  elevation: Elevation = each(-80, 1_190, 3_000)
  plan = Plan { rocket: :transonic, pad_elevation: F64(elevation), weather: each(0.97, 1.03) }
  expect_true_apogee(plan, elevation)
}

test "no shape of transonic spike is taken for apogee" {
  spike = Spike {
    shape: each(Shape.all),
    pascals: each(1_000.0, 3_000.0, 6_000.0, -1_000.0, -3_000.0, -6_000.0),
    seconds: each(0.1, 0.4, 1.0, 2.0),
  }

  expect_true_apogee(Plan {
    rocket: each(Rocket.light_and_fast, :transonic),
    samples_per_second: each(20, 100),
    spike,
  })
}

test "a flagged spike stays out of the filtered velocity, and the limit decides what's flagged" {
  spike = Spike { shape: :square, pascals: 6_000.0, seconds: 0.4 }
  file = simulated.fly(Plan { rocket: :transonic, samples_per_second: 100, spike }).file
  (usual, lax) = (from_text(file), from_text(file, tuning: Tuning { max_pressure_rate: 1_000_000 }))
  expect usual.points[600..1_200].all(point => point.velocity > 100)
  expect lax.points[600..1_200].any(point => point.velocity < -100)
}

test "an ejection charge doesn't add to the apogee" {
  expect_true_apogee(Plan {
    rocket: each(Rocket.tiny, :model),
    ejection_pascals: each(-2_000.0, 2_000.0),
  })
}

test "a long wait on the pad isn't taken for apogee" {
  expect_true_apogee(Plan { pad_seconds: 300.0, seed: each(1, 2, 3) })
}

// Each gap's start is from the last, so a log can resume for a single row.
type TenthsLogged = Int where 0 <= it <= 30
type TenthsLost = Int where 1 <= it <= 120
type Gaps = List<(TenthsLogged, TenthsLost)> where 1 <= it.size <= 3

test "no gaps on the way up change the apogee, if the log shows the top" (
  rocket: Rocket,
  is_fast: Bool,
  gaps: Gaps,
) {
  var flown = simulated.fly(Plan { rocket, samples_per_second: if is_fast { 200 } else { 20 } })
  var resumed = 4.5  // Liftoff is at 5 s.
  for (logged, lost) in gaps {
    from = resumed + F64(logged) / 10.0
    resumed = min(from + F64(lost) / 10.0, flown.apogee_time - 1.0)
    flown.file = simulated.with_gap(flown.file, from + 0.001, resumed - 0.001)
  }

  flown.rows = flown.file.lines().size - 1
  expect_apogee_as_flown(flown)
}

type Thrust = Int where 100 <= it <= 200
type TenthsOfBurn = Int where 8 <= it <= 26
type TenThousandthsOfDrag = Int where 4 <= it <= 400

test "no descent is confirmed before the top of a clean log, however slow its barometer" (
  thrust: Thrust,
  burn: TenthsOfBurn,
  drag: TenThousandthsOfDrag,
) {
  (rows, readings) = each((20, 20), (50, 5), (100, 2), (100, 50))
  flight = from_text(
    simulated.clean_log(F64(thrust), F64(burn) / 10.0, F64(drag) / 10_000.0, rows, readings)
  )
  top = flight.points.find_max_by(point => point.raw_altitude) else panic("a log has samples")
  expect flight.apogee is some(found) and found.confirmed >= top
}

type TenthsAfterLiftoff = Int where 5 <= it <= 80
type LeakPressure = Int where 500 <= it <= 4_000

// The rocket climbs until 11 s.
test "no descent is confirmed on the way up, whenever a charge leaks into the bay" (
  at: TenthsAfterLiftoff,
  pascals: LeakPressure,
) {
  flight = from_text(simulated.log_with_leak(each(20, 50, 100), F64(at) / 10.0, F64(pascals)))
  expect flight.apogee is some(found) and flight.points[found.confirmed].time >= 11
}

// Three of the largest at once, and the filter's overshoot, stay under a third of the flight.
type PercentOfFlight = Int where -10 <= it <= 10
type BeforeLiftoff = Int where -44 <= it <= -1
type PadEvents = List<(Cause, PercentOfFlight, BeforeLiftoff)> where it.size <= 3
type FlightHeight = Int where 50 <= it <= 1_100

test "nothing small that happens before liftoff takes the flight's apogee" (
  height: FlightHeight,
  events: PadEvents,
) {
  disturbances = events.map(((cause, percent, at)) => {
    meters = F64(height * percent) / 100.0
    Disturbance {
      cause,
      size: if cause is :low_reading { meters * 12.0 } else { meters },
      at: F64(at),
    }
  })

  flight = from_text(disturbed_log(time => usual_flight(time) * F64(height) / 550.0, disturbances))
  peak = flight.points[(flight.apogee else panic("no apogee was declared")).peak]
  uphill = disturbances.filter(each => each.cause is :carried).sum(carry => carry.size)
  expect (F64(peak.altitude) - F64(height) - uphill).abs() <= 1.0
  expect (F64(peak.time) - 11.0).abs() <= 0.3
}

test "a low flight keeps its apogee after a larger bump, or a bad reading of any size" {
  (cause, size) = each((Cause.bump, 40.0), (:low_reading, 490.0), (:low_reading, 50_000.0))
  flight = from_text(disturbed_log(low_flight, [
    Disturbance { cause, size, at: each(5.0, 6.0, 20.0, 30.0) },
  ]))
  peak = flight.points[(flight.apogee else panic("no apogee was declared")).peak]
  expect 19 <= peak.altitude <= 21 and 1.8 <= peak.time <= 2.2
}

// The descent is confirmed at 11.9 s, and a spike's notes start half a second before it does.
type TenthsAfterConfirmation = Int where 125 <= it <= 600
type FaultLength = Int where 1 <= it <= 30
type StuckPressure = Int where 1 <= it <= 120_000

test "no short sensor fault after the confirmation changes the apogee" (
  start: TenthsAfterConfirmation,
  readings: FaultLength,
  pascals: StuckPressure,
) {
  (log, from, to) = (simulated.usual_log(), F64(start) / 10.0, F64(start + readings - 1) / 10.0)
  (clean, faulty) = (from_text(log), from_text(simulated.with_fault(log, from, to, pascals)))
  found = clean.apogee else panic("no apogee was declared")
  expect faulty.apogee == found and faulty.points[found.peak] == clean.points[found.peak]
}

test "a log that ends on the way up has no apogee" {
  flight = from_text(simulated.fly(Plan {}).file.lines().first_items(160).join("\n"))
  expect flight.apogee is none and flight.points[158].velocity > 0
}

test "a bad first reading doesn't move the pad" {
  flight = from_text("time_s,pressure_pa\n0,50000\n0.1,99000\n0.2,99000\n0.3,99000\n1,99000")
  expect flight.points[3].raw_altitude == 0 and flight.points[3].altitude == 0
}

type SamplesPerSecond = Int where 1 <= it <= 20
type EarlyRow = Int where 0 <= it <= 4

// The noise can move any one reading by 1.5 m from another.
test "no single bad reading on the pad shifts the other rows, at any rate of logging" (
  samples_per_second: SamplesPerSecond,
  row: EarlyRow,
  pascals: StuckPressure,
  seed: u64,
) {
  log = simulated.fly(Plan { samples_per_second, seed }).file
  clean = from_text(log)
  faulty = from_text(simulated.with_reading(log, at: F64(clean.points[row].time), pascals: pascals))
  for i, point in faulty.points {
    expect i == row or (point.raw_altitude - clean.points[i].raw_altitude).abs() <= 1.5
  }
}

type RowsOnPad = Int where 2 <= it <= 4
type PressureError = Int where -4_000 <= it <= 4_000

// 100 Pa is under 9 m. A bad reading that matches the third makes the good one look wrong.
test "a bad reading on a short wait gets a log refused, or barely shifts it" (
  per_second: SamplesPerSecond,
  on_pad: RowsOnPad,
  error: PressureError,
) {
  log = simulated.usual_log(Timing {
    per_second,
    from: F64(1 - on_pad) / F64(per_second),
    to: 40.0,
  })

  (row, pascals) = (each(0, 1), 101_325 + error)
  if (flight_log.read(log).samples[2].pressure - Pascals(pascals)).abs() <= 25 { return }

  at = F64(1 - on_pad + row) / F64(per_second)
  faulty = from_text(simulated.with_reading(log, at, pascals)) catch _ {
    expect on_pad == 2 and error.abs() > 100
    return
  }

  for i, point in from_text(log).points {
    expect i == row or (point.raw_altitude - faulty.points[i].raw_altitude).abs() < 9
  }
}

test "a slow log that starts at liftoff is measured from there, but may need that row twice" {
  plan = Plan { rocket: each(Rocket.all), samples_per_second: each(1, 2, 5), pad_seconds: 0.0 }
  var file = simulated.fly(plan).file
  [first, second, ..] = flight_log.read(file).samples else panic("a log has two samples")
  if first.pressure - second.pressure > 100 {
    expect from_text(file) fails :unclear_pad
    file = file.replace("pressure_pa\n", "pressure_pa\n-1,{first.pressure}\n")
  }

  expect from_text(file).points[0].raw_altitude.abs() <= 1
}

test "the pad is unclear only if the first two readings are apart, and the third is late and apart" {
  start = "time_s,pressure_pa\n0,101000\n0.1,"
  for rest in [
    "101100.001\n0.250001,100974.999",
    "100899.999\n1,100925",
    "101101\n1,101126.001",
  ] {
    expect from_text("{start}{rest}") fails :unclear_pad
  }

  for rest in [
    "101100\n1,90000",
    "100900\n1,90000",
    "101200\n0.25,90000",
    "101200\n1,100975",
    "101200\n1,101225",
    "101200",
  ] {
    expect from_text("{start}{rest}").points.size == rest.lines().size + 1
  }
}

test "a log in hectopascals is refused" {
  expect from_text("time_s,pressure_pa\n0,1013\n1,1012") fails :wrong_pad_pressure(1_013, 101_325)
}

test "any log that starts on the pad can be filtered" (
  steps: List<(u8, flight_log.Pressure)>,
  limit: RateLimit,
) {
  var file = "time_s,pressure_pa\n0,101325\n1,101325\n", time: Seconds = 1
  for (gap, pressure) in steps {
    time += Seconds.units(10.pow(Int(gap) % 10))
    file.add("{time},{pressure}\n")
  }

  expect from_text(file, tuning: Tuning { max_pressure_rate: limit }).points.size == steps.size + 2
}

// ## Heights

fn of_heights(
  heights: [F64],
  elevation: Elevation,
  in_feet: Bool = false,
  per_second: Int = 1,
) -> FlightLog {
  var file = ""
  for i, height in heights { file.add("{F64(i) / F64(per_second)},{height}\n") }
  reading_unit: layout.ReadingUnit = if in_feet { :ft } else { :m }
  flight_log.read(file, Layout { time_column: "1", reading_column: "2", reading_unit }, elevation)
}

fn expect_own_heights(heights: [F64], elevation: Elevation, in_feet: Bool, per_second: Int = 1) {
  log = of_heights(
    heights.map(height => if in_feet { height / 0.3048 } else { height }),
    elevation,
    in_feet,
    per_second,
  )
  points = reconstruct(log, elevation, Tuning {}).points
  expect points.size == heights.size
  for i, point in points { expect (F64(point.raw_altitude) - heights[i]).abs() <= 0.02 }
}

type Millimeters = Int where -500_000 <= it <= 30_000_000

fn in_meters(heights: [Millimeters]) -> List<F64> { heights.map(height => F64(height) / 1_000.0) }

test "a raw altitude is the log's own height, if the pad's is 0" (
  heights: List<Millimeters>,
  elevation: Elevation,
  in_feet: Bool,
) {
  expect_own_heights([0.0, 0.0, 0.0] + in_meters(heights), elevation, in_feet)
}

// The first readings are within 30 m of 0, and they're otherwise unrelated.
type NearPad = Int where -29_999 <= it <= 29_999

test "a raw altitude is the log's own height, if the first is 0, whatever comes next" (
  next: [NearPad; 5],
  later: List<Millimeters>,
  per_second: SamplesPerSecond,
  elevation: Elevation,
  in_feet: Bool,
) {
  heights = [0.0] + next.map(height => F64(height) / 1_000.0) + in_meters(later)
  expect_own_heights(heights, elevation, in_feet, per_second)
}

// A thousandth of a pascal is the most height at the top.
test "that holds where the atmosphere's layers meet, and at 30 km above the highest site" {
  elevation: Elevation = each(-500, 1_190.37, 6_000)
  altitude =
    each(11_000.0, 20_000.0, min(32_000.0, F64(elevation) + 30_000.0), F64(elevation) + 29_999.0)
  heights = List.filled_by(2_000, i => altitude - F64(elevation) + F64(i - 1_000) / 1_000.0)
  expect_own_heights([0.0, 0.0, 0.0] + heights, elevation, each(false, true))
}

test "the pad may read 30 m from 0, and no more" (elevation: Elevation) {
  for sign in [1, -1] {
    (limit, over) = (F64(sign) * 30.0, F64(sign) * 30.001)
    log = of_heights([900.0, limit, limit, 900.0], elevation)
    expect reconstruct(log, elevation, Tuning {}).points[1].raw_altitude == 0
    expect pad.find(
      of_heights([0.0, over, over, 0.0], elevation),
      elevation,
    ) fails :wrong_pad_height(meters) and meters == sign * 30
  }
}

import ./layout { Layout }
import ./reconstruction { StuckPressure, Tuning, from_text, reconstruct }
import ./simulated { Plan, Rocket, Timing }

test "a bad first reading doesn't move the pad" {
  flight = from_text("time_s,pressure_pa\n0,50000\n0.1,99000\n0.2,99000\n0.3,99000\n1,99000")
  expect flight.points[3].raw_altitude == 0 and flight.points[3].altitude == 0
}

type SamplesPerSecond = Int where 1 <= it <= 20
type EarlyRow = Int where 0 <= it <= 4

// The noise can move any one reading by 1.5 m from another.
test "no single bad reading on the pad shifts the other rows, at any rate of logging" (
  samples_per_second: SamplesPerSecond,
  row: EarlyRow,
  pascals: StuckPressure,
  seed: u64,
) {
  log = simulated.fly(Plan { samples_per_second, seed }).file
  clean = from_text(log)
  faulty = from_text(simulated.with_reading(log, at: F64(clean.points[row].time), pascals: pascals))
  for i, point in faulty.points {
    expect i == row or (point.raw_altitude - clean.points[i].raw_altitude).abs() <= 1.5
  }
}

type RowsOnPad = Int where 2 <= it <= 4
type PressureError = Int where -4_000 <= it <= 4_000

// 100 Pa is under 9 m. A bad reading that matches the third makes the good one look wrong.
test "a bad reading on a short wait gets a log refused, or barely shifts it" (
  per_second: SamplesPerSecond,
  on_pad: RowsOnPad,
  error: PressureError,
) {
  log = simulated.usual_log(Timing {
    per_second,
    from: F64(1 - on_pad) / F64(per_second),
    to: 40.0,
  })

  (row, pascals) = (each(0, 1), 101_325 + error)
  if (flight_log.read(log).samples[2].pressure - Pascals(pascals)).abs() <= 25 { return }

  at = F64(1 - on_pad + row) / F64(per_second)
  faulty = from_text(simulated.with_reading(log, at, pascals)) catch _ {
    expect on_pad == 2 and error.abs() > 100
    return
  }

  for i, point in from_text(log).points {
    expect i == row or (point.raw_altitude - faulty.points[i].raw_altitude).abs() < 9
  }
}

test "a slow log that starts at liftoff is measured from there, but may need that row twice" {
  plan = Plan { rocket: each(Rocket.all), samples_per_second: each(1, 2, 5), pad_seconds: 0.0 }
  var file = simulated.fly(plan).file
  [first, second, ..] = flight_log.read(file).samples else panic("a log has two samples")
  if first.pressure - second.pressure > 100 {
    expect from_text(file) fails :unclear_pad
    file = file.replace("pressure_pa\n", "pressure_pa\n-1,{first.pressure}\n")
  }

  expect from_text(file).points[0].raw_altitude.abs() <= 1
}

test "the pad is unclear only if the first two readings are apart, and the third is late and apart" {
  start = "time_s,pressure_pa\n0,101000\n0.1,"
  for rest in [
    "101100.001\n0.250001,100974.999",
    "100899.999\n1,100925",
    "101101\n1,101126.001",
  ] {
    expect from_text("{start}{rest}") fails :unclear_pad
  }

  for rest in [
    "101100\n1,90000",
    "100900\n1,90000",
    "101200\n0.25,90000",
    "101200\n1,100975",
    "101200\n1,101225",
    "101200",
  ] {
    expect from_text("{start}{rest}").points.size == rest.lines().size + 1
  }
}

test "a log in hectopascals is refused" {
  expect from_text("time_s,pressure_pa\n0,1013\n1,1012") fails :wrong_pad_pressure(1_013, 101_325)
}

// ## Heights

fn of_heights(
  heights: [F64],
  elevation: Elevation,
  in_feet: Bool = false,
  per_second: Int = 1,
) -> FlightLog {
  var file = ""
  for i, height in heights { file.add("{F64(i) / F64(per_second)},{height}\n") }
  reading_unit: layout.ReadingUnit = if in_feet { :ft } else { :m }
  flight_log.read(file, Layout { time_column: "1", reading_column: "2", reading_unit }, elevation)
}

fn expect_own_heights(heights: [F64], elevation: Elevation, in_feet: Bool, per_second: Int = 1) {
  log = of_heights(
    heights.map(height => if in_feet { height / 0.3048 } else { height }),
    elevation,
    in_feet,
    per_second,
  )
  points = reconstruct(log, elevation, Tuning {}).points
  expect points.size == heights.size
  for i, point in points { expect (F64(point.raw_altitude) - heights[i]).abs() <= 0.02 }
}

type Millimeters = Int where -500_000 <= it <= 30_000_000

fn in_meters(heights: [Millimeters]) -> List<F64> { heights.map(height => F64(height) / 1_000.0) }

test "a raw altitude is the log's own height, if the pad's is 0" (
  heights: List<Millimeters>,
  elevation: Elevation,
  in_feet: Bool,
) {
  expect_own_heights([0.0, 0.0, 0.0] + in_meters(heights), elevation, in_feet)
}

// The first readings are within 30 m of 0, and they're otherwise unrelated.
type NearPad = Int where -29_999 <= it <= 29_999

test "a raw altitude is the log's own height, if the first is 0, whatever comes next" (
  next: [NearPad; 5],
  later: List<Millimeters>,
  per_second: SamplesPerSecond,
  elevation: Elevation,
  in_feet: Bool,
) {
  heights = [0.0] + next.map(height => F64(height) / 1_000.0) + in_meters(later)
  expect_own_heights(heights, elevation, in_feet, per_second)
}

// A thousandth of a pascal is the most height at the top.
test "that holds where the atmosphere's layers meet, and at 30 km above the highest site" {
  elevation: Elevation = each(-500, 1_190.37, 6_000)
  altitude =
    each(11_000.0, 20_000.0, min(32_000.0, F64(elevation) + 30_000.0), F64(elevation) + 29_999.0)
  heights = List.filled_by(2_000, i => altitude - F64(elevation) + F64(i - 1_000) / 1_000.0)
  expect_own_heights([0.0, 0.0, 0.0] + heights, elevation, each(false, true))
}

test "the pad may read 30 m from 0, and no more" (elevation: Elevation) {
  for sign in [1, -1] {
    (limit, over) = (F64(sign) * 30.0, F64(sign) * 30.001)
    log = of_heights([900.0, limit, limit, 900.0], elevation)
    expect reconstruct(log, elevation, Tuning {}).points[1].raw_altitude == 0
    expect find(of_heights([0.0, over, over, 0.0], elevation), elevation) fails :wrong_pad_height(
      meters
    ) and meters == sign * 30
  }
}

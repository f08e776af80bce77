import ./flight_log { Seconds }
import ./simulated {
  Cause, Disturbance, Flown, Plan, Rocket, Shape, Spike, disturbed_log, usual_flight, low_flight,
}

pub fn from_text(
  file: Str,
  elevation: Elevation = 0,
  tuning: Tuning = Tuning {},
) -> Reconstruction {
  reconstruct(flight_log.read(file), elevation, tuning)
}

fn expect_true_apogee(plan: Plan, elevation: Elevation = 0) {
  expect_apogee_as_flown(simulated.fly(plan), elevation)
}

fn expect_apogee_as_flown(flown: Flown, elevation: Elevation = 0) {
  flight = from_text(flown.file, elevation)
  found = flight.apogee else panic("no apogee was declared")
  peak = flight.points[found.peak]
  expect flight.points.size == flown.rows
  expect (F64(peak.altitude) - flown.apogee).abs() < 1.5 + flown.apogee / 1_000.0
  expect (F64(peak.time) - flown.apogee_time).abs() < 0.6 + flown.apogee / 20_000.0
}

test "the true apogee is found, for each size of rocket and rate of logging" {
  expect_true_apogee(Plan { rocket: each(Rocket.all), samples_per_second: each(10, 20, 100, 500) })
}

test "the weather and the site's elevation don't change the height above the pad" {
  elevation: Elevation = each(-80, 1_190, 3_000)
  plan = Plan { rocket: :transonic, pad_elevation: F64(elevation), weather: each(0.97, 1.03) }
  expect_true_apogee(plan, elevation)
}

test "no shape of transonic spike is taken for apogee" {
  spike = Spike {
    shape: each(Shape.all),
    pascals: each(1_000.0, 3_000.0, 6_000.0, -1_000.0, -3_000.0, -6_000.0),
    seconds: each(0.1, 0.4, 1.0, 2.0),
  }

  expect_true_apogee(Plan {
    rocket: each(Rocket.light_and_fast, :transonic),
    samples_per_second: each(20, 100),
    spike,
  })
}

test "a flagged spike stays out of the filtered velocity, and the limit decides what's flagged" {
  spike = Spike { shape: :square, pascals: 6_000.0, seconds: 0.4 }
  file = simulated.fly(Plan { rocket: :transonic, samples_per_second: 100, spike }).file
  (usual, lax) = (from_text(file), from_text(file, tuning: Tuning { max_pressure_rate: 1_000_000 }))
  expect usual.points[600..1_200].all(point => point.velocity > 100)
  expect lax.points[600..1_200].any(point => point.velocity < -100)
}

test "an ejection charge doesn't add to the apogee" {
  expect_true_apogee(Plan {
    rocket: each(Rocket.tiny, :model),
    ejection_pascals: each(-2_000.0, 2_000.0),
  })
}

test "a long wait on the pad isn't taken for apogee" {
  expect_true_apogee(Plan { pad_seconds: 300.0, seed: each(1, 2, 3) })
}

// Each gap's start is from the last, so a log can resume for a single row.
type TenthsLogged = Int where 0 <= it <= 30
type TenthsLost = Int where 1 <= it <= 120
type Gaps = List<(TenthsLogged, TenthsLost)> where 1 <= it.size <= 3

test "no gaps on the way up change the apogee, if the log shows the top" (
  rocket: Rocket,
  is_fast: Bool,
  gaps: Gaps,
) {
  var flown = simulated.fly(Plan { rocket, samples_per_second: if is_fast { 200 } else { 20 } })
  var resumed = 4.5  // Liftoff is at 5 s.
  for (logged, lost) in gaps {
    from = resumed + F64(logged) / 10.0
    resumed = min(from + F64(lost) / 10.0, flown.apogee_time - 1.0)
    flown.file = simulated.with_gap(flown.file, from + 0.001, resumed - 0.001)
  }

  flown.rows = flown.file.lines().size - 1
  expect_apogee_as_flown(flown)
}

type Thrust = Int where 100 <= it <= 200
type TenthsOfBurn = Int where 8 <= it <= 26
type TenThousandthsOfDrag = Int where 4 <= it <= 400

test "no descent is confirmed before the top of a clean log, however slow its barometer" (
  thrust: Thrust,
  burn: TenthsOfBurn,
  drag: TenThousandthsOfDrag,
) {
  (rows, readings) = each((20, 20), (50, 5), (100, 2), (100, 50))
  flight = from_text(
    simulated.clean_log(F64(thrust), F64(burn) / 10.0, F64(drag) / 10_000.0, rows, readings)
  )
  top = flight.points.find_max_by(point => point.raw_altitude) else panic("a log has samples")
  expect flight.apogee is some(found) and found.confirmed >= top
}

type TenthsAfterLiftoff = Int where 5 <= it <= 80
type LeakPressure = Int where 500 <= it <= 4_000

// The rocket climbs until 11 s.
test "no descent is confirmed on the way up, whenever a charge leaks into the bay" (
  at: TenthsAfterLiftoff,
  pascals: LeakPressure,
) {
  flight = from_text(simulated.log_with_leak(each(20, 50, 100), F64(at) / 10.0, F64(pascals)))
  expect flight.apogee is some(found) and flight.points[found.confirmed].time >= 11
}

// Three of the largest at once, and the filter's overshoot, stay under a third of the flight.
type PercentOfFlight = Int where -10 <= it <= 10
type BeforeLiftoff = Int where -44 <= it <= -1
type PadEvents = List<(Cause, PercentOfFlight, BeforeLiftoff)> where it.size <= 3
type FlightHeight = Int where 50 <= it <= 1_100

test "nothing small that happens before liftoff takes the flight's apogee" (
  height: FlightHeight,
  events: PadEvents,
) {
  disturbances = events.map(((cause, percent, at)) => {
    meters = F64(height * percent) / 100.0
    Disturbance {
      cause,
      size: if cause is :low_reading { meters * 12.0 } else { meters },
      at: F64(at),
    }
  })

  flight = from_text(disturbed_log(time => usual_flight(time) * F64(height) / 550.0, disturbances))
  peak = flight.points[(flight.apogee else panic("no apogee was declared")).peak]
  uphill = disturbances.filter(each => each.cause is :carried).sum(carry => carry.size)
  expect (F64(peak.altitude) - F64(height) - uphill).abs() <= 1.0
  expect (F64(peak.time) - 11.0).abs() <= 0.3
}

test "a low flight keeps its apogee after a larger bump, or a bad reading of any size" {
  (cause, size) = each((Cause.bump, 40.0), (:low_reading, 490.0), (:low_reading, 50_000.0))
  flight = from_text(disturbed_log(low_flight, [
    Disturbance { cause, size, at: each(5.0, 6.0, 20.0, 30.0) },
  ]))
  peak = flight.points[(flight.apogee else panic("no apogee was declared")).peak]
  expect 19 <= peak.altitude <= 21 and 1.8 <= peak.time <= 2.2
}

// The descent is confirmed at 11.9 s, and a spike's notes start half a second before it does.
type TenthsAfterConfirmation = Int where 125 <= it <= 600
type FaultLength = Int where 1 <= it <= 30
pub type StuckPressure = Int where 1 <= it <= 120_000

test "no short sensor fault after the confirmation changes the apogee" (
  start: TenthsAfterConfirmation,
  readings: FaultLength,
  pascals: StuckPressure,
) {
  (log, from, to) = (simulated.usual_log(), F64(start) / 10.0, F64(start + readings - 1) / 10.0)
  (clean, faulty) = (from_text(log), from_text(simulated.with_fault(log, from, to, pascals)))
  found = clean.apogee else panic("no apogee was declared")
  expect faulty.apogee == found and faulty.points[found.peak] == clean.points[found.peak]
}

test "a log that ends on the way up has no apogee" {
  flight = from_text(simulated.fly(Plan {}).file.lines().first_items(160).join("\n"))
  expect flight.apogee is none and flight.points[158].velocity > 0
}

test "any log that starts on the pad can be filtered" (
  steps: List<(u8, flight_log.Pressure)>,
  limit: RateLimit,
) {
  var file = "time_s,pressure_pa\n0,101325\n1,101325\n", time: Seconds = 1
  for (gap, pressure) in steps {
    time += Seconds.units(10.pow(Int(gap) % 10))
    file.add("{time},{pressure}\n")
  }

  expect from_text(file, tuning: Tuning { max_pressure_rate: limit }).points.size == steps.size + 2
}

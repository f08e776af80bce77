// Flies made-up rockets, so that tests know the true answer. It uses none of the program's code.
// Every time is in seconds, as the log gives it.
import math { pi }
import random

pub const header: Str = "time_s,pressure_pa\n"

fn air_pressure(altitude: F64) -> F64 {
  if altitude < 11_000.0 {
    return 101_325.0 * (1.0 - altitude / 44_330.77).pow(5.255876)
  }

  if altitude < 20_000.0 { return 22_632.06 * ((11_000.0 - altitude) / 6_341.62).exp() }
  5_474.889 * (1.0 + (altitude - 20_000.0) / 216_650.0).pow(-34.1632)
}

// ## Rockets with thrust and drag

// Thrust is in m/s², and drag in m/s² at 1 m/s in the pad's air.
pub table Rocket | thrust: F64 | burn_seconds: F64 | drag: F64 {
  tiny           | 70.0        | 0.35              | 0.006
  model          | 90.0        | 1.0               | 0.003
  light_and_fast | 520.0       | 0.9               | 0.0015
  transonic      | 170.0       | 2.6               | 0.0004
  stratospheric  | 170.0       | 8.0               | 0.0001
}

pub type Shape = square | rounded | sudden_then_fading

// A pressure error that starts when the rocket reaches 300 m/s.
pub data Spike { shape: Shape, pascals: F64, seconds: F64 }

pub data Plan {
  rocket: Rocket = :model,
  samples_per_second: Int = 20,
  pad_seconds: F64 = 5.0,
  pad_elevation: F64 = 0.0,
  weather: F64 = 1.0,  // This scales every pressure.
  noise_pascals: F64 = 3.0,
  spike: Spike? = none,
  ejection_pascals: F64 = 0.0,  // This lasts for a tenth of a second after apogee.
  seed: u64 = 1,
}

pub data Flown { file: Text, rows: Int, apogee: F64, apogee_time: F64 }

// The log ends ten seconds after apogee.
pub fn fly(plan: Plan) -> Flown {
  var rng = random.new(plan.seed), file = "{header}", rows = 0
  var altitude = 0.0, velocity = 0.0, apogee = 0.0, apogee_time = 0.0, spike_time: F64? = none
  var tick = 0
  loop {
    time = F64(tick) / 1_000.0
    is_falling = apogee > altitude
    if is_falling and time > apogee_time + 10.0 { return Flown { file, rows, apogee, apogee_time } }
    if not is_falling { (apogee, apogee_time) = (altitude, time) }
    if velocity >= 300.0 and spike_time is none { spike_time = time }

    if tick % (1_000 / plan.samples_per_second) == 0 {
      var pressure = air_pressure(plan.pad_elevation + altitude) * plan.weather
      pressure += (rng.float() + rng.float() + rng.float() - 1.5) * 2.0 * plan.noise_pascals
      if plan.spike is some(spike) and spike_time is some(start) {
        pressure += spike.at(time - start)
      }

      if is_falling and time < apogee_time + 0.1 { pressure += plan.ejection_pascals }
      file.add("{time.to_fixed(3)},{pressure.to_fixed(1)}\n")
      rows += 1
    }

    if time >= plan.pad_seconds {
      thrust = if time < plan.pad_seconds + plan.rocket.burn_seconds {
        plan.rocket.thrust
      } else {
        0.0
      }

      drag = if is_falling { 0.1 } else { plan.rocket.drag }
      velocity += (thrust - 9.8 - drag * (-altitude / 8_000.0).exp() * velocity * velocity.abs())
        / 1_000.0
      altitude = max(altitude + velocity / 1_000.0, 0.0)
    }

    tick += 1
  }
}

fn Spike.at(self, elapsed: F64) -> F64 {
  part = elapsed / @seconds
  if part > 1.0 { return 0.0 }
  @pascals * match @shape {
    :square => 1.0
    :rounded => (part * pi).sin().powi(2)
    :sudden_then_fading => 1.0 - part
  }
}

// A rocket in air of one density, with no noise. The logger writes `rows` a second, from a
// barometer that takes `readings` a second.
pub fn clean_log(thrust: F64, burn_seconds: F64, drag: F64, rows: Int, readings: Int) -> Text {
  var file = "{header}", height = 0.0, velocity = 0.0, pressure = 0.0
  for tick in -5_000..=40_000 {
    time = F64(tick) / 1_000.0
    if tick % (1_000 / readings) == 0 { pressure = air_pressure(height) }
    if tick % (1_000 / rows) == 0 { file.add("{time},{pressure.to_fixed(0)}\n") }
    if tick >= 0 {
      push = if time < burn_seconds { thrust } else { 0.0 }
      resistance = if velocity > 0.0 { drag } else { -0.1 }
      velocity += (push - 9.8 - resistance * velocity * velocity) / 1_000.0
      height = max(height + velocity / 1_000.0, 0.0)
    }
  }

  file
}

// ## Exact flights

// Returns the height at a time after liftoff. Apogee is 550 m at 11 s.
pub fn usual_flight(time: F64) -> F64 {
  if time < 0.0 { return 0.0 }
  if time < 1.0 { return 50.0 * time * time }
  if time < 12.0 { 550.0 - 5.0 * (time - 11.0).powi(2) } else { 545.0 - 10.0 * (time - 12.0) }
}

pub fn usual_pressure(time: F64) -> F64 { air_pressure(usual_flight(time)) }

// Apogee is 20 m at 2 s.
pub fn low_flight(time: F64) -> F64 {
  max(0.0, if time < 2.5 { 20.0 - 5.0 * (time - 2.0).powi(2) } else { 18.75 - 5.0 * (time - 2.5) })
}

// When a log's rows are written. There's one at `from`, and one at `to`.
pub data Timing { per_second: Int = 10, from: F64 = -60.0, to: F64 = 60.0 }

// Every log of an exact flight is written by this. `row` returns the line for a time.
pub fn rows_of(row: fn(F64) -> Text, timing: Timing = Timing {}) -> Text {
  var rows = ""
  for tick in timing.tick_at(timing.from)..=timing.tick_at(timing.to) {
    rows.add("{row(F64(tick) / F64(timing.per_second))}\n")
  }

  rows
}

fn Timing.tick_at(self, time: F64) -> Int { whole(time * F64(@per_second)) }

fn whole(value: F64) -> Int {
  value.round().to_int() else panic("a flight's numbers are finite")
}

// A log with the default columns and units. Its pressures are rounded to whole pascals.
pub fn log_of(pascals: fn(F64) -> F64, timing: Timing = Timing {}) -> Text {
  header + rows_of(time => "{time},{pascals(time).to_fixed(0)}", timing)
}

pub fn usual_log(timing: Timing = Timing {}) -> Text { log_of(usual_pressure, timing) }

// A separation charge leaks into the altimeter's bay, so the pressure jumps up and then fades.
pub fn log_with_leak(per_second: Int, at: F64, pascals: F64 = 2_000.0) -> Text {
  log_of(
    time => usual_pressure(time) + if time < at { 0.0 } else { pascals * (at - time).exp() },
    Timing { per_second, from: -5.0, to: 40.0 },
  )
}

// One reading is `size` pascals low, or a bump of `size` meters lasts a second on each side of
// `at`, or the rocket is carried `size` meters uphill in the 15 s before `at`.
pub type Cause = low_reading | bump | carried
pub data Disturbance { cause: Cause, size: F64, at: F64 }

pub fn disturbed_log(flight: fn(F64) -> F64, disturbances: [Disturbance], to: F64 = 30.0) -> Text {
  log_of(time => disturbed_pressure(flight(time), disturbances, time), Timing { to })
}

fn disturbed_pressure(true_height: F64, disturbances: [Disturbance], time: F64) -> F64 {
  var height = true_height, error = 0.0
  for Disturbance { cause, size, at } in disturbances {
    match cause {
      :low_reading => if time == at { error += size }
      :bump => height += size * max(0.0, 1.0 - (time - at).abs())
      :carried => height += size * (1.0 + (time - at) / 15.0).clamp(0.0, 1.0)
    }
  }

  air_pressure(height) - error
}

// ## A logger that restarts

// The rows that a logger adds to its file, from when it's switched on.
pub fn bench_run(height: F64, to: F64) -> Text {
  log_of(_ => air_pressure(height), Timing { from: 0.0, to }).trim_prefix(header)
}

// The usual flight, and then the wait on the ground.
pub fn flight_run(liftoff: F64, to: F64) -> Text {
  log_of(time => air_pressure(max(usual_flight(time - liftoff), 0.0)), Timing { from: 0.0, to })
    .trim_prefix(header)
}

// ## An altimeter's own file

// The usual log in milliseconds and hectopascals, below a summary.
pub fn log_in_hpa() -> Text {
  "Flight 7\nSerial;1234\n\nZeit (ms);Temp;Druck\n" + rows_of(time => {
    hectopascals = (usual_pressure(time).round() / 100.0).to_fixed(2)
    "{whole(time * 1_000.0)};21,5;{hectopascals.replace(".", ",")};"
  })
}

pub fn log_in_meters(flight: fn(F64) -> F64, timing: Timing = Timing {}) -> Text {
  "t,h\n" + rows_of(time => "{time},{flight(time).to_fixed(2)}", timing)
}

fn usual_feet(time: F64) -> Int { whole(usual_flight(time) / 0.3048) }

pub fn log_in_feet(added: Int) -> Text {
  "T\tAlt\tEvent\n" + rows_of(time => {
    "{time.to_fixed(1)}\t{usual_feet(time) + added}\t{if time == 12.0 { "Drogue" } else { "" }}"
  })
}

// The row at 30 s is cut short.
pub fn untitled_log_in_feet() -> Text {
  "Apogee: 1804 ft\nData: (Time, Altitude, Temperature)\n" + rows_of(time => {
    "{time.to_fixed(1)}, {usual_feet(time)}{if time == 30.0 { "" } else { ", 74.1F" }}"
  })
}

// ## Damage to a log with the default columns

// Rewrites the rows at `from`, at `to` and between them. `row` is given each one's two cells.
fn with_rows(log: Str, from: F64, to: F64, row: fn(Str, Str) -> Text) -> Text {
  var file = "", is_damaged = false
  for line in log.lines() {
    if line.cut(',') is (time, some(pressure))
        and time.to_float() is some(at)
        and from <= at <= to {
      file.add("{row(time, pressure)}\n")
      is_damaged = true
    } else {
      file.add("{line}\n")
    }
  }

  if not is_damaged { panic("the log has no row at those times") }
  file
}

// The sensor is stuck at `pascals`.
pub fn with_fault(log: Str, from: F64, to: F64, pascals: Int) -> Text {
  with_rows(log, from, to, (time, _) => "{time},{pascals}")
}

pub fn with_reading(log: Str, at: F64, pascals: Int) -> Text { with_fault(log, at, at, pascals) }

// The clock is stuck at `time`.
pub fn with_time(log: Str, from: F64, to: F64, time: F64) -> Text {
  with_rows(log, from, to, (_, pressure) => "{time},{pressure}")
}

// The logger writes nothing after the first of these times and before the second.
pub fn with_gap(log: Str, from: F64, to: F64) -> Text {
  log.lines()
    .filter(line => not (line.cut(',').0.to_float() is some(time) and from < time < to))
    .join("\n")
}

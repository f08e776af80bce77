// Flies made-up rockets, so that tests know the true answer. It uses none of the program's code.
import math { pi }
import random

// Thrust is in m/s², and drag in m/s² at 1 m/s in the pad's air.
pub table Rocket | thrust: F64 | burn_seconds: F64 | drag: F64 {
  tiny           | 70.0        | 0.35              | 0.006
  model          | 90.0        | 1.0               | 0.003
  light_and_fast | 520.0       | 0.9               | 0.0015
  transonic      | 170.0       | 2.6               | 0.0004
  stratospheric  | 170.0       | 8.0               | 0.0001
}

pub type Shape = square | rounded | sudden_then_fading

// A pressure error that starts when the rocket reaches 300 m/s.
pub data Spike { shape: Shape, pascals: F64, seconds: F64 }

pub data Plan {
  rocket: Rocket = :model,
  samples_per_second: Int = 20,
  pad_seconds: F64 = 5.0,
  pad_elevation: F64 = 0.0,
  weather: F64 = 1.0,  // This scales every pressure.
  noise_pascals: F64 = 3.0,
  spike: Spike? = none,
  ejection_pascals: F64 = 0.0,  // This lasts for a tenth of a second after apogee.
  seed: u64 = 1,
}

pub data Flown { file: Text, rows: Int, apogee: F64, apogee_time: F64 }

// The log ends ten seconds after apogee.
pub fn fly(plan: Plan) -> Flown {
  var rng = random.new(plan.seed), file = "time_s,pressure_pa\n", rows = 0
  var altitude = 0.0, velocity = 0.0, apogee = 0.0, apogee_time = 0.0, spike_time: F64? = none
  var tick = 0
  loop {
    time = F64(tick) / 1_000.0
    is_falling = apogee > altitude
    if is_falling and time > apogee_time + 10.0 { return Flown { file, rows, apogee, apogee_time } }
    if not is_falling { (apogee, apogee_time) = (altitude, time) }
    if velocity >= 300.0 and spike_time is none { spike_time = time }

    if tick % (1_000 / plan.samples_per_second) == 0 {
      var pressure = air_pressure(plan.pad_elevation + altitude) * plan.weather
      pressure += (rng.float() + rng.float() + rng.float() - 1.5) * 2.0 * plan.noise_pascals
      if plan.spike is some(spike) and spike_time is some(start) {
        pressure += spike.at(time - start)
      }

      if is_falling and time < apogee_time + 0.1 { pressure += plan.ejection_pascals }
      file.add("{time.to_fixed(3)},{pressure.to_fixed(1)}\n")
      rows += 1
    }

    if time >= plan.pad_seconds {
      thrust = if time < plan.pad_seconds + plan.rocket.burn_seconds {
        plan.rocket.thrust
      } else {
        0.0
      }

      drag = if is_falling { 0.1 } else { plan.rocket.drag }
      velocity += (thrust - 9.8 - drag * (-altitude / 8_000.0).exp() * velocity * velocity.abs())
        / 1_000.0
      altitude = max(altitude + velocity / 1_000.0, 0.0)
    }

    tick += 1
  }
}

// The first row after the header is number 0.
pub fn with_reading(log: Str, row: Int, pascals: Int) -> Text {
  var lines = log.lines().map(line => "{line}")
  lines[row + 1] = "{lines[row + 1].cut(',').0},{pascals}"
  lines.join("\n")
}

// The logger writes nothing between these two times.
pub fn with_gap(log: Str, from: F64, to: F64) -> Text {
  log.lines()
    .filter(line => not (line.cut(',').0.to_float() is some(time) and from < time < to))
    .join("\n")
}

fn Spike.at(self, elapsed: F64) -> F64 {
  part = elapsed / @seconds
  if part > 1.0 { return 0.0 }
  @pascals * match @shape {
    :square => 1.0
    :rounded => (part * pi).sin().powi(2)
    :sudden_then_fading => 1.0 - part
  }
}

fn air_pressure(altitude: F64) -> F64 {
  if altitude < 11_000.0 {
    return 101_325.0 * (1.0 - altitude / 44_330.77).pow(5.255876)
  }

  if altitude < 20_000.0 { return 22_632.06 * ((11_000.0 - altitude) / 6_341.62).exp() }
  5_474.889 * (1.0 + (altitude - 20_000.0) / 216_650.0).pow(-34.1632)
}

// ## Exact flights, with disturbances

// Returns the height at a time after liftoff. Apogee is 550 m at 11 s.
pub fn high_flight(time: F64) -> F64 {
  if time < 0.0 { return 0.0 }
  if time < 1.0 { return 50.0 * time * time }
  if time < 12.0 { 550.0 - 5.0 * (time - 11.0).powi(2) } else { 545.0 - 10.0 * (time - 12.0) }
}

// Apogee is 20 m at 2 s.
pub fn low_flight(time: F64) -> F64 {
  max(0.0, if time < 2.5 { 20.0 - 5.0 * (time - 2.0).powi(2) } else { 18.75 - 5.0 * (time - 2.5) })
}

// One reading is `size` pascals low, or a bump of `size` meters lasts a second on each side of
// `at`, or the rocket is carried `size` meters uphill in the 15 s before `at`.
pub type Cause = low_reading | bump | carried
pub data Disturbance { cause: Cause, size: F64, at: Int }

// The log has ten samples a second, from a minute before liftoff to the second `end`.
pub fn disturbed_log(flight: fn(F64) -> F64, disturbances: [Disturbance], end: Int = 30) -> Text {
  var file = "time_s,pressure_pa\n"
  for tenths in -600..=end * 10 {
    time = F64(tenths) / 10.0
    var height = flight(time), error = 0.0
    for Disturbance { cause, size, at } in disturbances {
      match cause {
        :low_reading => if tenths == at * 10 { error += size }
        :bump => height += size * max(0.0, 1.0 - (time - F64(at)).abs())
        :carried => height += size * (1.0 + (time - F64(at)) / 15.0).clamp(0.0, 1.0)
      }
    }

    file.add("{time.to_fixed(1)},{(air_pressure(height) - error).to_fixed(0)}\n")
  }

  file
}

// The sensor is stuck at `pascals` for some readings of a `disturbed_log`. `from` is in tenths of a
// second after liftoff.
pub fn with_fault(log: Str, from: Int, readings: Int, pascals: Int) -> Text {
  var file = ""
  for i, line in log.lines() {
    is_stuck = from <= i - 601 < from + readings
    file.add(if is_stuck { "{line.cut(',').0},{pascals}\n" } else { "{line}\n" })
  }

  file
}

// `high_flight` at 100 samples a second, up to a minute after liftoff. The other rows are on the
// pad.
pub fn long_log(rows: Int) -> Text {
  var file = "time_s,pressure_pa\n"
  for hundredths in 6_001 - rows..=6_000 {
    time = F64(hundredths) / 100.0
    file.add("{time.to_fixed(2)},{air_pressure(high_flight(time)).to_fixed(0)}\n")
  }

  file
}

// ## Logs at any rate

// The rows are from `start` to the second `end`, and their pressures are rounded to whole pascals.
pub fn log_of(pascals: fn(F64) -> F64, per_second: Int, start: F64 = -5.0, end: Int = 40) -> Text {
  first = (start * F64(per_second)).round().to_int() else panic("a time is finite")
  var file = "time_s,pressure_pa\n"
  for row in first..=end * per_second {
    time = F64(row) / F64(per_second)
    file.add("{time},{pascals(time).to_fixed(0)}\n")
  }

  file
}

pub fn usual_pressure(time: F64) -> F64 { air_pressure(high_flight(time)) }

// Likewise, with heights in meters to two decimals, up to 60 s.
pub fn log_of_heights(meters: fn(F64) -> F64, per_second: Int, start: Int) -> Text {
  var file = "t,h\n"
  for row in start * per_second..=60 * per_second {
    time = F64(row) / F64(per_second)
    file.add("{time},{meters(time).to_fixed(2)}\n")
  }

  file
}

// A separation charge leaks into the altimeter's bay, so the pressure jumps up and then fades.
pub fn log_with_leak(per_second: Int, at: F64, pascals: F64 = 2_000.0) -> Text {
  log_of(
    time => usual_pressure(time) + if time < at { 0.0 } else { pascals * (at - time).exp() },
    per_second,
  )
}

// A rocket in air of one density, with no noise. The logger writes `rows` a second, from a
// barometer that takes `readings` a second.
pub fn clean_log(thrust: F64, burn_seconds: F64, drag: F64, rows: Int, readings: Int) -> Text {
  var file = "time_s,pressure_pa\n", height = 0.0, velocity = 0.0, pressure = 0.0
  for tick in -5_000..=40_000 {
    time = F64(tick) / 1_000.0
    if tick % (1_000 / readings) == 0 { pressure = air_pressure(height) }
    if tick % (1_000 / rows) == 0 { file.add("{time},{pressure.to_fixed(0)}\n") }
    if tick >= 0 {
      push = if time < burn_seconds { thrust } else { 0.0 }
      resistance = if velocity > 0.0 { drag } else { -0.1 }
      velocity += (push - 9.8 - resistance * velocity * velocity) / 1_000.0
      height = max(height + velocity / 1_000.0, 0.0)
    }
  }

  file
}

// ## A logger that restarts

// The rows that a logger adds to its file, ten a second, from when it's switched on until `end`.
fn run_until(end: Int, height: fn(F64) -> F64) -> Text {
  var rows = ""
  for tenths in 0..=end * 10 {
    time = F64(tenths) / 10.0
    rows.add("{time.to_fixed(1)},{air_pressure(height(time)).to_fixed(0)}\n")
  }

  rows
}

pub fn bench_run(height: F64, end: Int) -> Text { run_until(end, _ => height) }

// `high_flight`, and then the wait on the ground.
pub fn flight_run(liftoff: F64, end: Int) -> Text {
  run_until(end, time => max(high_flight(time - liftoff), 0.0))
}

// Some rows of a `disturbed_log` have a time of 0. `from` is in tenths of a second after liftoff.
pub fn with_zero_times(log: Str, from: Int, rows: Int) -> Text {
  var lines = log.lines().map(line => "{line}")
  for i in from + 601..from + 601 + rows {
    lines[i] = "0,{lines[i].cut(',').1 else panic("a row has two cells")}"
  }

  lines.join("\n")
}

// ## An altimeter's own file

// `high_flight` from -60 s to 60 s, in milliseconds and hectopascals, below a summary.
pub fn log_in_hpa() -> Text {
  var file = "Flight 7\nSerial;1234\n\nZeit (ms);Temp;Druck\n"
  for tenths in -600..=600 {
    pascals = air_pressure(high_flight(F64(tenths) / 10.0)).round()
    file.add("{tenths * 100};21,5;{(pascals / 100.0).to_fixed(2).replace(".", ",")};\n")
  }

  file
}

// The same flight's times, and its heights in whole feet.
fn rows_in_feet(row: fn(Str, Int) -> Text) -> Text {
  var rows = ""
  for tenths in -600..=600 {
    time = F64(tenths) / 10.0
    feet = (high_flight(time) / 0.3048).round().to_int() else panic("a height is finite")
    rows.add("{row(time.to_fixed(1), feet)}\n")
  }

  rows
}

pub fn log_in_feet(added: Int) -> Text {
  "T\tAlt\tEvent\n" + rows_in_feet((time, feet) => {
    "{time}\t{feet + added}\t{if time == "12.0" { "Drogue" } else { "" }}"
  })
}

// The row at 30 s is cut short.
pub fn untitled_log_in_feet() -> Text {
  "Apogee: 1804 ft\nData: (Time, Altitude, Temperature)\n" + rows_in_feet((time, feet) => {
    if time == "30.0" { "{time}, {feet}" } else { "{time}, {feet}, 74.1F" }
  })
}

// Turns a log's pressures into a flight: altitudes, velocities and an apogee.
import ./apogee { Apogee, DescentSamples, Meters, MetersPerSecond, Point }
import ./atmosphere
import ./flight_log { FlightLog, Sample, Seconds }
import ./kalman
import ./spikes { RateLimit }

// Of a launch site, above sea level.
pub type Elevation = Meters where -500 <= it <= 6_000

pub data Tuning {
  descent_samples: DescentSamples = 10,
  max_pressure_rate: RateLimit = 5_000,
  launch_altitude: Meters = 10,
}

pub data Reconstruction { points: List<Point>, apogee: Apogee? }

// No weather could give the pad this pressure. The log is probably in other units.
pub data WrongPadPressure { measured: Int, expected: Int }

pub fn reconstruct(log: FlightLog, elevation: Elevation, tuning: Tuning) -> Reconstruction {
  // There's exactly one point for each sample, in strictly increasing time order.
  claim if succeeds {
    result.points.size == log.samples.size
      and every i, point in result.points { point.time == log.samples[i].time }
      and every i in 1..result.points.size { result.points[i - 1].time < result.points[i].time }
  }

  claim if succeeds {
    result.apogee == apogee.find(result.points, tuning.descent_samples, tuning.launch_altitude)
  }

  // A sample whose pressure changed too fast is flagged, and isn't among those that confirm apogee.
  claim if succeeds {
    every i in 1..log.samples.size {
      if spikes.changes_faster_than(tuning.max_pressure_rate, log.samples[i - 1], log.samples[i]) {
        result.points[i].in_spike
      }
    }
  }

  claim if succeeds and result.apogee is some(found) {
    every i in found.confirmed - tuning.descent_samples + 1..found.confirmed + 1 {
      not spikes.changes_faster_than(tuning.max_pressure_rate, log.samples[i - 1], log.samples[i])
    }
  }

  raw = raw_altitudes(log.samples, elevation)
  flags = spikes.flag(log.samples, tuning.max_pressure_rate)
  measured = spikes.bridge(log.samples, flags, raw)

  var filter = kalman.Filter(measured[0], sensor_error(measured[0]))
  var points = List<Point>(), lockout = spikes.Lockout()
  for i, sample in log.samples {
    if i > 0 {
      filter.step(
        F64(sample.time - log.samples[i - 1].time),
        measured[i],
        sensor_error(measured[i]),
      )
    }

    points.push(Point {
      time: sample.time,
      raw_altitude: rounded<Meters>(raw[i]) - elevation,
      altitude: rounded<Meters>(filter.altitude()) - elevation,
      velocity: rounded<MetersPerSecond>(filter.velocity()),
      in_spike: flags[i],
      in_lockout: lockout.covers(sample.time, filter.velocity()),
    })
  }

  found = apogee.find(points, tuning.descent_samples, tuning.launch_altitude)
  Reconstruction { points, apogee: found }
}

// Returns altitudes above sea level. The day's weather is taken out, by scaling the pressures so
// that the pad reads as its known elevation.
fn raw_altitudes(samples: [Sample], elevation: Elevation) -> List<F64> {
  (measured, expected) = (pad_pressure(samples), atmosphere.pressure_at(F64(elevation)))
  if not 0.85 <= measured / expected <= 1.15 {
    fail WrongPadPressure { measured: whole_pascals(measured), expected: whole_pascals(expected) }
  }

  samples.map(sample => atmosphere.altitude_at(F64(sample.pressure) * expected / measured))
}

// This is short, because many altimeters keep only a moment from before the launch.
const pad_time: Seconds = 0.25

// It's a median, so that a sensor's bad first reading doesn't shift the whole flight.
fn pad_pressure(samples: [Sample]) -> F64 {
  on_pad = samples.filter(sample => sample.time - samples[0].time <= pad_time)
  F64(on_pad.map(sample => sample.pressure).sorted()[on_pad.size / 2])
}

// In meters. A sensor's noise is a fixed pressure, which stands for more height in thinner air.
fn sensor_error(altitude: F64) -> F64 { (altitude / 7_000.0).exp() }

fn whole_pascals(pressure: F64) -> Int {
  pressure.round().to_int() else panic("a pressure is in range")
}

fn rounded<D: Decimal>(value: F64) -> D {
  D.from_float(value, :half_even) else panic("the filter is stable, and its inputs are bounded")
}

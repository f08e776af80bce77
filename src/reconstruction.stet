// Turns a log's pressures into a flight: altitudes, velocities and an apogee.
import ./apogee { Apogee, DescentSamples, MetersPerSecond, Point }
import ./atmosphere
import ./flight_log { Elevation, FlightLog, Meters, Pressure, Sample }
import ./kalman
import ./pad
import ./spikes { RateLimit }

pub data Tuning {
  descent_samples: DescentSamples = 10,
  max_pressure_rate: RateLimit = 5_000,
  launch_altitude: Meters = 10,
}

pub data Reconstruction { points: List<Point>, apogee: Apogee? }

pub fn reconstruct(log: FlightLog, elevation: Elevation, tuning: Tuning) -> Reconstruction {
  // The readings on the pad decide whether a log is accepted, and nothing later can spoil it.
  claim if pad.find(log, elevation) fails refusal {
    fails same and same == refusal
  } else {
    succeeds
  }

  // There's exactly one point for each sample, in strictly increasing time order.
  claim if succeeds {
    result.points.size == log.samples.size
      and every i, point in result.points { point.time == log.samples[i].time }
      and every i in 1..result.points.size { result.points[i - 1].time < result.points[i].time }
  }

  claim if succeeds {
    result.apogee == apogee.find(result.points, tuning.descent_samples, tuning.launch_altitude)
  }

  // A sample whose pressure changed too fast is flagged, and isn't among those that confirm apogee.
  claim if succeeds {
    every i in 1..log.samples.size {
      if spikes.changes_faster_than(tuning.max_pressure_rate, log.samples[i - 1], log.samples[i]) {
        result.points[i].in_spike
      }
    }
  }

  claim if succeeds and result.apogee is some(found) {
    every i in found.confirmed - tuning.descent_samples + 1..found.confirmed + 1 {
      not spikes.changes_faster_than(tuning.max_pressure_rate, log.samples[i - 1], log.samples[i])
    }
  }

  // The samples in a spike or the lockout are marked as that, and no others are.
  claim if succeeds {
    is_marked_rightly(result.points, log.samples, tuning.max_pressure_rate)
  }

  // So a descent that the raw altitudes agree with, and that's clear of fast changes and fast
  // climbs, always gives an apogee.
  claim if succeeds {
    every last in 0..log.samples.size {
      if ends_calm_descent(result.points, log.samples, last, tuning) { result.apogee is not none }
    }
  }

  raw = raw_altitudes(log.samples, pad.find(log, elevation), elevation)
  points = track(log.samples, raw, elevation, tuning.max_pressure_rate)
  found = apogee.find(points, tuning.descent_samples, tuning.launch_altitude)
  prove every last in 0..points.size {
    if ends_calm_descent(points, log.samples, last, tuning) {
      apogee.confirms_descent(points, last, tuning.descent_samples, tuning.launch_altitude)
    }
  } by {
    calm_descent_counts(points, log.samples, last, tuning)
  }

  Reconstruction { points, apogee: found }
}

pub spec fn is_marked_rightly(points: [Point], samples: [Sample], limit: Int) -> Bool {
  every i, point in points {
    point.in_spike == spikes.is_in_spike(samples, limit, i)
      and point.in_lockout == spikes.is_locked_out(points, i)
  }
}

// Whether the N points that end at `last` descend after liftoff, with no too-fast change within
// half a second of them, and no velocity of 200 m/s in the 5 s before. Only liftoff and the raw
// altitudes' next change go by the points' own marks.
spec fn ends_calm_descent(points: [Point], samples: [Sample], last: Int, tuning: Tuning) -> Bool {
  first = last - tuning.descent_samples + 1
  1 <= first <= last < points.size
    and any i in 0..first {
      apogee.shows_liftoff(points, points[i], tuning.launch_altitude)
    }
    and every i in first..last + 1 { points[i].velocity < 0 }
    and not apogee.rises_from(points, last, points[first].raw_altitude)
    and every i, point in points {
      if spikes.is_sudden(samples, tuning.max_pressure_rate, i) {
        point.time < points[first].time - 0.5 or point.time > points[last].time + 0.5
      }
    }
    and every point in points[..first] {
      point.velocity < 200 or point.time < points[first].time - 5
    }
}

// Filters the raw altitudes, which are above sea level.
fn track(samples: [Sample], raw: [F64], elevation: Elevation, limit: RateLimit) -> List<Point> {
  proved require flight_log.is_in_time_order(samples) and raw.size == samples.size
  claim result.size == samples.size and every i, point in result { point.time == samples[i].time }
  claim is_marked_rightly(result, samples, limit)

  // The filter is given each sample once, in turn, and one that's outside every spike is as it was
  // read.
  claim before kalman.Filter.new(altitude, _, _) {
    kalman.Filter.new called or spikes.is_in_spike(samples, limit, 0) or identical(altitude, raw[0])
  }

  claim before kalman.Filter.step(_, _, altitude, _) {
    i = kalman.Filter.step.calls.size + 1
    i < raw.size and (spikes.is_in_spike(samples, limit, i) or identical(altitude, raw[i]))
  }

  claim kalman.Filter.step.calls.size == samples.size - 1

  flags = spikes.flag(samples, limit)
  measured = spikes.bridge(samples, flags, copy raw)

  var filter = kalman.Filter(measured[0], sensor_error(measured[0]))
  var points = List<Point>(), lockout = spikes.Lockout()
  for i, sample in samples {
    invariant points.size == i
      and every j, point in points { point.time == samples[j].time and point.in_spike == flags[j] }
    invariant every j, point in points { point.in_lockout == spikes.is_locked_out(points, j) }
    invariant every point in points {
      point.velocity < 200 or (lockout.until is some(until) and point.time + 5 <= until)
    }

    invariant if lockout.until is some(until) {
      any point in points { point.velocity >= 200 and point.time + 5 == until }
    }

    invariant kalman.Filter.step.calls.size == max(i - 1, 0)

    if i > 0 {
      filter.step(F64(sample.time - samples[i - 1].time), measured[i], sensor_error(measured[i]))
    }

    velocity = rounded<MetersPerSecond>(filter.velocity())
    points.push(Point {
      time: sample.time,
      raw_altitude: rounded<Meters>(raw[i]) - elevation,
      altitude: rounded<Meters>(filter.altitude()) - elevation,
      velocity,
      in_spike: flags[i],
      in_lockout: lockout.covers(sample.time, velocity),
    })
  }

  points
}

// Returns altitudes above sea level. The day's weather is taken out, by scaling the pressures so
// that the pad reads as its known elevation.
fn raw_altitudes(samples: [Sample], on_pad: Pressure, elevation: Elevation) -> List<F64> {
  expected = atmosphere.pressure_at(F64(elevation))
  samples.map(sample => atmosphere.altitude_at(F64(sample.pressure) * expected / F64(on_pad)))
}

// In meters. A sensor's noise is a fixed pressure, which stands for more height in thinner air.
fn sensor_error(altitude: F64) -> F64 { (altitude / 7_000.0).exp() }

fn rounded<D: Decimal>(value: F64) -> D {
  D.from_float(value, :half_even) else panic("the filter is stable, and its inputs are bounded")
}

proof fn calm_descent_counts(points: [Point], samples: [Sample], last: Int, tuning: Tuning) {
  require flight_log.is_in_time_order(samples), points.size == samples.size
  require every i, point in points { point.time == samples[i].time }
  require is_marked_rightly(points, samples, tuning.max_pressure_rate)
  require ends_calm_descent(points, samples, last, tuning)
  claim apogee.confirms_descent(points, last, tuning.descent_samples, tuning.launch_altitude)

  first = last - tuning.descent_samples + 1
  prove every i in first..last + 1 { points[first].time <= points[i].time <= points[last].time }
}

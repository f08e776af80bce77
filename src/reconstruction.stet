// Turns a log's pressures into a flight: altitudes, velocities and an apogee.
import ./apogee { Apogee, DescentSamples, MetersPerSecond, Point }
import ./atmosphere
import ./flight_log { Elevation, FlightLog, Meters, Pascals, Pressure, Sample, Seconds }
import ./kalman
import ./spikes { RateLimit }

pub data Tuning {
  descent_samples: DescentSamples = 10,
  max_pressure_rate: RateLimit = 5_000,
  launch_altitude: Meters = 10,
}

pub data Reconstruction { points: List<Point>, apogee: Apogee? }

// No weather could give the pad this pressure. The log is probably in other units.
pub data WrongPadPressure { measured: Int, expected: Int }

// The log's first two readings disagree, and no third shows which of them is the pad's.
pub data UnclearPad {}

// The log's heights aren't measured from the pad. They may be from sea level.
pub data WrongPadHeight { meters: Int }

// In meters, on either side of 0.
const max_pad_height = 30.0

// This is for a log of heights. It compares the pressures that they stand for, so that a pad at
// exactly the limit isn't put over it by rounding.
pub fn check_pad_height(log: FlightLog, elevation: Elevation) {
  claim succeeds
    == (standard_pressure(elevation, 30.0)
      <= pad_pressure(log.samples)
      <= standard_pressure(elevation, -30.0))

  pad = pad_pressure(log.samples)
  if pad < standard_pressure(elevation, max_pad_height)
      or pad > standard_pressure(elevation, -max_pad_height) {
    fail WrongPadHeight { meters: whole(atmosphere.altitude_at(F64(pad)) - F64(elevation)) }
  }
}

fn standard_pressure(elevation: Elevation, meters: F64) -> Pascals {
  flight_log.pressure_above(elevation, meters) catch _ { panic("there's air near any pad") }
}

pub fn reconstruct(log: FlightLog, elevation: Elevation, tuning: Tuning) -> Reconstruction {
  // The readings on the pad decide whether a log is accepted, and nothing later can spoil it.
  claim if every sample in pad_samples(log.samples) { suits(elevation, sample.pressure) } {
    succeeds or starts_unclear(log.samples)
  }

  claim if every sample in pad_samples(log.samples) { not suits(elevation, sample.pressure) } {
    fails
  }

  claim if not suits(elevation, pad_pressure(log.samples)) {
    fails WrongPadPressure
  } else if starts_unclear(log.samples) and not starts_at_zero_height(log, elevation) {
    fails UnclearPad
  } else {
    succeeds
  }

  // There's exactly one point for each sample, in strictly increasing time order.
  claim if succeeds {
    result.points.size == log.samples.size
      and every i, point in result.points { point.time == log.samples[i].time }
      and every i in 1..result.points.size { result.points[i - 1].time < result.points[i].time }
  }

  claim if succeeds {
    result.apogee == apogee.find(result.points, tuning.descent_samples, tuning.launch_altitude)
  }

  // A sample whose pressure changed too fast is flagged, and isn't among those that confirm apogee.
  claim if succeeds {
    every i in 1..log.samples.size {
      if spikes.changes_faster_than(tuning.max_pressure_rate, log.samples[i - 1], log.samples[i]) {
        result.points[i].in_spike
      }
    }
  }

  claim if succeeds and result.apogee is some(found) {
    every i in found.confirmed - tuning.descent_samples + 1..found.confirmed + 1 {
      not spikes.changes_faster_than(tuning.max_pressure_rate, log.samples[i - 1], log.samples[i])
    }
  }

  // The samples in a spike or the lockout are marked as that, and no others are.
  claim if succeeds {
    is_marked_rightly(result.points, log.samples, tuning.max_pressure_rate)
  }

  // So a descent that the raw altitudes agree with, and that's clear of fast changes and fast
  // climbs, always gives an apogee.
  claim if succeeds {
    every last in 0..log.samples.size {
      if ends_calm_descent(result.points, log.samples, last, tuning) { result.apogee is not none }
    }
  }

  raw = raw_altitudes(log.samples, find_pad(log, elevation), elevation)
  points = track(log.samples, raw, elevation, tuning.max_pressure_rate)
  found = apogee.find(points, tuning.descent_samples, tuning.launch_altitude)
  prove every last in 0..points.size {
    if ends_calm_descent(points, log.samples, last, tuning) {
      apogee.confirms_descent(points, last, tuning.descent_samples, tuning.launch_altitude)
    }
  } by {
    calm_descent_counts(points, log.samples, last, tuning)
  }

  Reconstruction { points, apogee: found }
}

// The first quarter second, and the first three samples if the third shows no climb.
spec fn pad_samples(samples: [Sample]) -> [Sample] {
  samples.filter(sample => {
    sample.time - samples[0].time <= 0.25
      or (starts_level(samples) and sample.time <= samples[2].time)
  })
}

spec fn starts_level(samples: [Sample]) -> Bool {
  samples.size >= 3 and any i in 0..2 { -25 <= samples[2].pressure - samples[i].pressure <= 25 }
}

spec fn starts_unclear(samples: [Sample]) -> Bool {
  samples.size >= 3
    and not -100 <= samples[1].pressure - samples[0].pressure <= 100
    and samples[2].time - samples[0].time > 0.25
    and not starts_level(samples)
}

// Among the first three samples and the first quarter second, two read at least as high as `pad`,
// and two at least as low, give or take 100 Pa.
spec fn is_borne_out(pad: Pressure, samples: [Sample]) -> Bool {
  require samples.size >= 3

  early = samples.filter(sample => sample.time <= max(samples[0].time + 0.25, samples[2].time))
  early.count(sample => sample.pressure >= pad - 100) >= 2
    and early.count(sample => sample.pressure <= pad + 100) >= 2
}

spec fn suits(elevation: Elevation, pressure: Pressure) -> Bool {
  0.85 <= F64(pressure) / atmosphere.pressure_at(F64(elevation)) <= 1.15
}

pub spec fn is_marked_rightly(points: [Point], samples: [Sample], limit: Int) -> Bool {
  every i, point in points {
    point.in_spike == spikes.is_in_spike(samples, limit, i)
      and point.in_lockout == spikes.is_locked_out(points, i)
  }
}

// Whether the N points that end at `last` descend after liftoff, with no too-fast change within
// half a second of them, and no velocity of 200 m/s in the 5 s before. Only liftoff and the raw
// altitudes' next change go by the points' own marks.
spec fn ends_calm_descent(points: [Point], samples: [Sample], last: Int, tuning: Tuning) -> Bool {
  first = last - tuning.descent_samples + 1
  1 <= first <= last < points.size
    and any i in 0..first {
      apogee.shows_liftoff(points, points[i], tuning.launch_altitude)
    }
    and every i in first..last + 1 { points[i].velocity < 0 }
    and not apogee.rises_from(points, last, points[first].raw_altitude)
    and every i, point in points {
      if spikes.is_sudden(samples, tuning.max_pressure_rate, i) {
        point.time < points[first].time - 0.5 or point.time > points[last].time + 0.5
      }
    }
    and every point in points[..first] {
      point.velocity < 200 or point.time < points[first].time - 5
    }
}

// Filters the raw altitudes, which are above sea level.
fn track(samples: [Sample], raw: [F64], elevation: Elevation, limit: RateLimit) -> List<Point> {
  proved require flight_log.is_in_time_order(samples) and raw.size == samples.size
  claim result.size == samples.size and every i, point in result { point.time == samples[i].time }
  claim is_marked_rightly(result, samples, limit)

  // The filter is given each sample once, in turn, and one that's outside every spike is as it was
  // read.
  claim before kalman.Filter.new(altitude, _, _) {
    kalman.Filter.new called or spikes.is_in_spike(samples, limit, 0) or identical(altitude, raw[0])
  }

  claim before kalman.Filter.step(_, _, altitude, _) {
    i = kalman.Filter.step.calls.size + 1
    i < raw.size and (spikes.is_in_spike(samples, limit, i) or identical(altitude, raw[i]))
  }

  claim kalman.Filter.step.calls.size == samples.size - 1

  flags = spikes.flag(samples, limit)
  measured = spikes.bridge(samples, flags, copy raw)

  var filter = kalman.Filter(measured[0], sensor_error(measured[0]))
  var points = List<Point>(), lockout = spikes.Lockout()
  for i, sample in samples {
    invariant points.size == i
      and every j, point in points { point.time == samples[j].time and point.in_spike == flags[j] }
    invariant every j, point in points { point.in_lockout == spikes.is_locked_out(points, j) }
    invariant every point in points {
      point.velocity < 200 or (lockout.until is some(until) and point.time + 5 <= until)
    }

    invariant if lockout.until is some(until) {
      any point in points { point.velocity >= 200 and point.time + 5 == until }
    }

    invariant kalman.Filter.step.calls.size == max(i - 1, 0)

    if i > 0 {
      filter.step(F64(sample.time - samples[i - 1].time), measured[i], sensor_error(measured[i]))
    }

    velocity = rounded<MetersPerSecond>(filter.velocity())
    points.push(Point {
      time: sample.time,
      raw_altitude: rounded<Meters>(raw[i]) - elevation,
      altitude: rounded<Meters>(filter.altitude()) - elevation,
      velocity,
      in_spike: flags[i],
      in_lockout: lockout.covers(sample.time, velocity),
    })
  }

  points
}

// Returns altitudes above sea level. The day's weather is taken out, by scaling the pressures so
// that the pad reads as its known elevation.
fn raw_altitudes(samples: [Sample], pad: Pressure, elevation: Elevation) -> List<F64> {
  expected = atmosphere.pressure_at(F64(elevation))
  samples.map(sample => atmosphere.altitude_at(F64(sample.pressure) * expected / F64(pad)))
}

// Returns the reading that every altitude is measured from.
fn find_pad(log: FlightLog, elevation: Elevation) -> Pressure {
  spec is_from_zero = starts_at_zero_height(log, elevation)
  claim if succeeds {
    result == if is_from_zero { log.samples[0].pressure } else { pad_pressure(log.samples) }
  }

  // Unless it's a height of 0, no one reading can put the pad over 100 Pa beyond all of the other
  // first readings.
  claim if succeeds and log.samples.size >= 3 and not is_from_zero {
    is_borne_out(result, log.samples)
  }

  median = pad_pressure(log.samples)
  (measured, expected) = (F64(median), atmosphere.pressure_at(F64(elevation)))
  if not 0.85 <= measured / expected <= 1.15 {
    fail WrongPadPressure { measured: whole(measured), expected: whole(expected) }
  }

  if starts_at_zero_height(log, elevation) { return log.samples[0].pressure }
  if is_pad_unclear(log.samples) { fail UnclearPad {} }
  prove if log.samples.size >= 3 { is_borne_out(median, log.samples) } by {
    median_is_borne_out(log.samples, median)
  }

  median
}

// Such an altimeter has found the pad for itself, and its next rows may already be in the air.
fn starts_at_zero_height(log: FlightLog, elevation: Elevation) -> Bool {
  log.is_of_heights and log.samples[0].pressure == standard_pressure(elevation, 0.0)
}

// This is short, because many altimeters keep only a moment from before the launch.
const pad_time: Seconds = 0.25

// Readings that are this close, about 2 m, are taken to be from the same height.
const level_pressure: Pascals = 25

// It takes three readings to outvote a bad one, and a slow log has fewer in `pad_time`. But it may
// have left the pad by its third, so that only counts if it's level with one of the first two.
fn last_time_on_pad(samples: [Sample]) -> Seconds {
  proved require samples.size > 0

  usual = samples[0].time + pad_time
  [first, second, third, ..] = samples else return usual
  is_level = (third.pressure - first.pressure).abs() <= level_pressure
    or (third.pressure - second.pressure).abs() <= level_pressure
  if is_level { max(usual, third.time) } else { usual }
}

// The first two readings may be this far apart, about 8 m, without a third to choose between them.
const max_pad_disagreement: Pascals = 100

fn is_pad_unclear(samples: [Sample]) -> Bool {
  [first, second, third, ..] = samples else return false
  (second.pressure - first.pressure).abs() > max_pad_disagreement
    and third.time > last_time_on_pad(samples)
}

// It's a median, so that a sensor's bad first reading doesn't shift the whole flight.
fn pad_pressure(samples: [Sample]) -> Pressure {
  proved require samples.size > 0
  spec first = pad_samples(samples)
  claim any sample in first { sample.pressure == result }
  claim 2 * first.count(sample => sample.pressure < result) <= first.size
  claim 2 * first.count(sample => sample.pressure > result) <= first.size

  until = last_time_on_pad(samples)
  on_pad = samples.filter(sample => sample.time <= until)
  pressures = on_pad.map(sample => sample.pressure).sorted()
  spec logged = on_pad.map(sample => sample.pressure)
  prove on_pad == first
  middle = pressures.size / 2
  spec median = pressures[middle]
  prove pressures[middle..].count(pressure => pressure < median) == 0
  prove pressures[..middle + 1].count(pressure => pressure > median) == 0
  prove pressures.count(pressure => pressure < median) <= middle
  prove pressures.count(pressure => pressure > median) < pressures.size - middle
  prove logged.count(pressure => pressure < median)
    == pressures.count(pressure => pressure < median)
  prove logged.count(pressure => pressure > median)
    == pressures.count(pressure => pressure > median)
  prove logged.count(pressure => pressure < median)
    == on_pad.count(sample => sample.pressure < median)
  prove logged.count(pressure => pressure > median)
    == on_pad.count(sample => sample.pressure > median)
  pressures[middle]
}

// In meters. A sensor's noise is a fixed pressure, which stands for more height in thinner air.
fn sensor_error(altitude: F64) -> F64 { (altitude / 7_000.0).exp() }

fn whole(value: F64) -> Int {
  value.round().to_int() else panic("a pressure is in range, and so is its altitude")
}

fn rounded<D: Decimal>(value: F64) -> D {
  D.from_float(value, :half_even) else panic("the filter is stable, and its inputs are bounded")
}

proof fn median_is_borne_out(samples: [Sample], pad: Pressure) {
  spec first = pad_samples(samples)

  require flight_log.is_in_time_order(samples), samples.size >= 3, not starts_unclear(samples)
  require any sample in first { sample.pressure == pad }
  require 2 * first.count(sample => sample.pressure < pad) <= first.size
  require 2 * first.count(sample => sample.pressure > pad) <= first.size

  claim is_borne_out(pad, samples)

  early = samples.filter(sample => sample.time <= max(samples[0].time + 0.25, samples[2].time))
  prove early[..3] == samples[..3]
  if starts_level(samples) or samples[2].time - samples[0].time <= 0.25 {
    prove early == first
    prove early.count(sample => sample.pressure >= pad - 100)
      >= early.size - early.count(sample => sample.pressure < pad)
    prove early.count(sample => sample.pressure <= pad + 100)
      >= early.size - early.count(sample => sample.pressure > pad)
  } else {
    prove pad == samples[0].pressure or pad == samples[1].pressure
    prove early[..2].count(sample => sample.pressure >= pad - 100) == 2
    prove early[..2].count(sample => sample.pressure <= pad + 100) == 2
  }
}

proof fn calm_descent_counts(points: [Point], samples: [Sample], last: Int, tuning: Tuning) {
  require flight_log.is_in_time_order(samples), points.size == samples.size
  require every i, point in points { point.time == samples[i].time }
  require is_marked_rightly(points, samples, tuning.max_pressure_rate)
  require ends_calm_descent(points, samples, last, tuning)
  claim apogee.confirms_descent(points, last, tuning.descent_samples, tuning.launch_altitude)

  first = last - tuning.descent_samples + 1
  prove every i in first..last + 1 { points[first].time <= points[i].time <= points[last].time }
}

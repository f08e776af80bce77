// Finds the pad's reading, which every altitude is measured from, or refuses a log whose first
// readings don't show it.
import ./atmosphere
import ./flight_log { Elevation, FlightLog, Pascals, Pressure, Refusal, Sample, Seconds }

// This is short, because many altimeters keep only a moment from before the launch.
const pad_time: Seconds = 0.25

// Readings that are this close, about 2 m, are taken to be from the same height.
const level_pressure: Pascals = 25

// The first two readings may be this far apart, about 8 m, without a third to choose between them.
const max_pad_disagreement: Pascals = 100

// In meters, on either side of 0.
const max_pad_height = 30.0

pub fn find(log: FlightLog, elevation: Elevation) -> Pressure {
  // Exactly which logs are refused, for which reason, and which reading is taken for the pad.
  spec middle = median_pressure(log.samples)
  spec is_from_zero = starts_at_zero_height(log, elevation)
  claim if log.is_of_heights
      and not standard_pressure(elevation, 30.0) <= middle <= standard_pressure(elevation, -30.0) {
    fails :wrong_pad_height(_)
  } else if not suits(elevation, middle) {
    fails :wrong_pad_pressure(_, _)
  } else if is_from_zero {
    succeeds and result == log.samples[0].pressure
  } else if starts_unclear(log.samples) {
    fails :unclear_pad
  } else {
    succeeds and result == middle
  }

  // Unless it's a height of 0, no one reading can put the pad over 100 Pa beyond all of the other
  // first readings.
  claim if succeeds and log.samples.size >= 3 and not is_from_zero {
    is_borne_out(result, log.samples)
  }

  median = median_pressure(log.samples)
  if log.is_of_heights and not is_near_zero_height(median, elevation) {
    fail Refusal.wrong_pad_height(whole(atmosphere.altitude_at(F64(median)) - F64(elevation)))
  }

  (measured, expected) = (F64(median), atmosphere.pressure_at(F64(elevation)))
  if not 0.85 <= measured / expected <= 1.15 {
    fail Refusal.wrong_pad_pressure(whole(measured), whole(expected))
  }

  if starts_at_zero_height(log, elevation) { return log.samples[0].pressure }
  if is_unclear(log.samples) { fail Refusal.unclear_pad }
  prove if log.samples.size >= 3 { is_borne_out(median, log.samples) } by {
    median_is_borne_out(log.samples, median)
  }

  median
}

// It's a median, so that a sensor's bad first reading doesn't shift the whole flight.
fn median_pressure(samples: [Sample]) -> Pressure {
  proved require samples.size > 0
  spec first = pad_samples(samples)
  claim any sample in first { sample.pressure == result }
  claim 2 * first.count(sample => sample.pressure < result) <= first.size
  claim 2 * first.count(sample => sample.pressure > result) <= first.size

  until = last_time_on_pad(samples)
  on_pad = samples.filter(sample => sample.time <= until)
  pressures = on_pad.map(sample => sample.pressure).sorted()
  spec logged = on_pad.map(sample => sample.pressure)
  prove on_pad == first
  middle = pressures.size / 2
  spec median = pressures[middle]
  prove pressures[middle..].count(pressure => pressure < median) == 0
  prove pressures[..middle + 1].count(pressure => pressure > median) == 0
  prove pressures.count(pressure => pressure < median) <= middle
  prove pressures.count(pressure => pressure > median) < pressures.size - middle
  prove logged.count(pressure => pressure < median)
    == pressures.count(pressure => pressure < median)
  prove logged.count(pressure => pressure > median)
    == pressures.count(pressure => pressure > median)
  prove logged.count(pressure => pressure < median)
    == on_pad.count(sample => sample.pressure < median)
  prove logged.count(pressure => pressure > median)
    == on_pad.count(sample => sample.pressure > median)
  pressures[middle]
}

// It takes three readings to outvote a bad one, and a slow log has fewer in `pad_time`. But it may
// have left the pad by its third, so that only counts if it's level with one of the first two.
fn last_time_on_pad(samples: [Sample]) -> Seconds {
  proved require samples.size > 0

  usual = samples[0].time + pad_time
  [first, second, third, ..] = samples else return usual
  is_level = (third.pressure - first.pressure).abs() <= level_pressure
    or (third.pressure - second.pressure).abs() <= level_pressure
  if is_level { max(usual, third.time) } else { usual }
}

fn is_unclear(samples: [Sample]) -> Bool {
  [first, second, third, ..] = samples else return false
  (second.pressure - first.pressure).abs() > max_pad_disagreement
    and third.time > last_time_on_pad(samples)
}

// It compares the pressures that the heights stand for, so that a pad at exactly the limit isn't
// put over it by rounding.
fn is_near_zero_height(pressure: Pressure, elevation: Elevation) -> Bool {
  standard_pressure(elevation, max_pad_height)
    <= pressure
    <= standard_pressure(elevation, -max_pad_height)
}

// Such an altimeter has found the pad for itself, and its next rows may already be in the air.
fn starts_at_zero_height(log: FlightLog, elevation: Elevation) -> Bool {
  log.is_of_heights and log.samples[0].pressure == standard_pressure(elevation, 0.0)
}

fn standard_pressure(elevation: Elevation, meters: F64) -> Pascals {
  flight_log.pressure_above(elevation, meters) catch _ { panic("there's air near any pad") }
}

fn whole(value: F64) -> Int {
  value.round().to_int() else panic("a pressure is in range, and so is its altitude")
}

// ## What the claims mean

// The first quarter second, and the first three samples if the third shows no climb.
spec fn pad_samples(samples: [Sample]) -> [Sample] {
  samples.filter(sample => {
    sample.time - samples[0].time <= 0.25
      or (starts_level(samples) and sample.time <= samples[2].time)
  })
}

spec fn starts_level(samples: [Sample]) -> Bool {
  samples.size >= 3 and any i in 0..2 { -25 <= samples[2].pressure - samples[i].pressure <= 25 }
}

spec fn starts_unclear(samples: [Sample]) -> Bool {
  samples.size >= 3
    and not -100 <= samples[1].pressure - samples[0].pressure <= 100
    and samples[2].time - samples[0].time > 0.25
    and not starts_level(samples)
}

spec fn suits(elevation: Elevation, pressure: Pressure) -> Bool {
  0.85 <= F64(pressure) / atmosphere.pressure_at(F64(elevation)) <= 1.15
}

// Among the first three samples and the first quarter second, two read at least as high as `pad`,
// and two at least as low, give or take 100 Pa.
spec fn is_borne_out(pad: Pressure, samples: [Sample]) -> Bool {
  require samples.size >= 3

  early = samples.filter(sample => sample.time <= max(samples[0].time + 0.25, samples[2].time))
  early.count(sample => sample.pressure >= pad - 100) >= 2
    and early.count(sample => sample.pressure <= pad + 100) >= 2
}

proof fn median_is_borne_out(samples: [Sample], pad: Pressure) {
  spec first = pad_samples(samples)

  require flight_log.is_in_time_order(samples), samples.size >= 3, not starts_unclear(samples)
  require any sample in first { sample.pressure == pad }
  require 2 * first.count(sample => sample.pressure < pad) <= first.size
  require 2 * first.count(sample => sample.pressure > pad) <= first.size

  claim is_borne_out(pad, samples)

  early = samples.filter(sample => sample.time <= max(samples[0].time + 0.25, samples[2].time))
  prove early[..3] == samples[..3]
  if starts_level(samples) or samples[2].time - samples[0].time <= 0.25 {
    prove early == first
    prove early.count(sample => sample.pressure >= pad - 100)
      >= early.size - early.count(sample => sample.pressure < pad)
    prove early.count(sample => sample.pressure <= pad + 100)
      >= early.size - early.count(sample => sample.pressure > pad)
  } else {
    prove pad == samples[0].pressure or pad == samples[1].pressure
    prove early[..2].count(sample => sample.pressure >= pad - 100) == 2
    prove early[..2].count(sample => sample.pressure <= pad + 100) == 2
  }
}

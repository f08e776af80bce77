// Flags the samples whose pressure can't be trusted. Near the speed of sound, shock waves cross the
// altimeter's vent holes, and a climbing rocket can seem to drop hundreds of meters.
import ./flight_log { Pascals, Sample, Seconds, Time }

// In pascals per second.
pub type RateLimit = Int where 1 <= it <= 1_000_000_000

// A run of too-fast changes that moves this far, about 8 m, is a surge. A fast logger's noise can
// pass the rate limit too, but it goes nowhere.
const surge_size: Pascals = 100

// The start, the top and the tail of a spike all change slowly, so a surge takes in its neighbors.
const surge_margin: Seconds = 0.5

// Returns whether each sample is inside a spike.
pub fn flag(samples: [Sample], limit: RateLimit) -> List<Bool> {
  claim result.size == samples.size
  claim every i in 1..samples.size {
    if changes_faster_than(limit, samples[i - 1], samples[i]) { result[i] }
  }

  surges = surge_times(samples, limit)
  var flags = List<Bool>()
  for i, sample in samples {
    // Nothing comes before the first sample, so it's judged along with the second.
    to = max(i, 1)
    is_sudden = to < samples.size and is_too_fast(samples[to - 1], samples[to], limit)
    flags.push(is_sudden or is_near_any(surges, sample.time))
  }

  flags
}

// The units are thousandths of a pascal and millionths of a second.
pub spec fn changes_faster_than(limit: Int, from: Sample, to: Sample) -> Bool {
  allowed = limit * (to.time.units - from.time.units)
  change = (to.pressure.units - from.pressure.units) * 1_000
  change > allowed or -change > allowed
}

fn is_too_fast(from: Sample, to: Sample, limit: RateLimit) -> Bool {
  micropascals = (to.pressure - from.pressure).units.abs() * 1_000
  i128(micropascals) > i128(limit) * i128((to.time - from.time).units)
}

// Returns the time of each change in a surge, including those that leave the pressure near where
// the surge began.
fn surge_times(samples: [Sample], limit: RateLimit) -> List<Time> {
  var times = List<Time>(), run_start = 0, is_surge = false
  for i in 1..samples.size {
    if not is_too_fast(samples[i - 1], samples[i], limit) {
      (run_start, is_surge) = (i, false)
    } else if is_surge {
      times.push(samples[i].time)
    } else if (samples[i].pressure - samples[run_start].pressure).abs() >= surge_size {
      is_surge = true
      for sample in samples[run_start + 1..=i] { times.push(sample.time) }
    }
  }

  times
}

fn is_near_any(surges: [Time], time: Time) -> Bool {
  first_in_reach = surges.partition_point(surge => time - surge > surge_margin)
  surges.get(first_in_reach) is some(surge) and surge - time <= surge_margin
}

// Near the speed of sound, an error can also build up or fade too slowly to be flagged. So, as in
// an altimeter's own "Mach lockout", no descent is believed for a while after a fast climb, in m/s.
// Even a light rocket takes longer to stop, and a late confirmation finds the same apogee.
const lockout_velocity = 200.0
const lockout_time: Seconds = 5

pub type Lockout { until: Seconds? }

pub fn Lockout.new() -> Lockout { Lockout { until: none } }

// Takes each sample's filtered velocity in turn, and returns whether the lockout covers it.
pub fn Lockout.covers(edit self, time: Time, velocity: F64) -> Bool {
  if velocity >= lockout_velocity { @until = time + lockout_time }
  @until is some(until) and time <= until
}

// Replaces the altitudes inside each spike with a straight line between the samples on either side.
// A filter that coasted on its own prediction instead could overshoot the real apogee, if the motor
// burned out during the spike. A spike at either end of the log is held level.
pub fn bridge(samples: [Sample], flags: [Bool], take altitudes: List<F64>) -> List<F64> {
  require flags.size == samples.size, altitudes.size == samples.size
  claim result.size == samples.size

  var before = flags.find(false) else return altitudes
  for i in 0..before { altitudes[i] = altitudes[before] }

  for after in before + 1..samples.size {
    if flags[after] { continue }
    start = samples[before].time
    slope = (altitudes[after] - altitudes[before]) / F64(samples[after].time - start)
    for i in before + 1..after {
      altitudes[i] = altitudes[before] + slope * F64(samples[i].time - start)
    }

    before = after
  }

  for i in before + 1..samples.size { altitudes[i] = altitudes[before] }
  altitudes
}

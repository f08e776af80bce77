// Flags the samples whose pressure can't be trusted. Near the speed of sound, shock waves cross the
// altimeter's vent holes, and a climbing rocket can seem to drop hundreds of meters.
import ./apogee { MetersPerSecond, Point }
import ./flight_log { Pascals, Sample, Seconds, Time }

// In pascals per second.
pub type RateLimit = Int where 1 <= it <= 1_000_000_000

// A run of too-fast changes that moves this far, about 8 m, is a surge. A fast logger's noise can
// pass the rate limit too, but it goes nowhere.
const surge_size: Pascals = 100

// The start, the top and the tail of a spike all change slowly, so a surge takes in its neighbors.
const surge_margin: Seconds = 0.5

// The units are thousandths of a pascal and millionths of a second.
pub spec fn changes_faster_than(limit: Int, from: Sample, to: Sample) -> Bool {
  allowed = limit * (to.time.units - from.time.units)
  change = (to.pressure.units - from.pressure.units) * 1_000
  change > allowed or -change > allowed
}

// Whether the change that leads to this sample is too fast.
pub spec fn is_sudden(samples: [Sample], limit: Int, at: Int) -> Bool {
  1 <= at < samples.size and changes_faster_than(limit, samples[at - 1], samples[at])
}

// The sample that a run of too-fast changes started from.
spec fn run_start(samples: [Sample], limit: Int, at: Int) -> Int {
  claim min(at, 0) <= result <= at

  if is_sudden(samples, limit, at) { run_start(samples, limit, at - 1) } else { at }
}

spec fn differ_by_100_pascals(from: Sample, to: Sample) -> Bool {
  not -100 < to.pressure - from.pressure < 100
}

// Whether the change that leads to this sample is in a run that moves the pressure by 100 Pa.
pub spec fn is_in_surge(samples: [Sample], limit: Int, at: Int) -> Bool {
  is_sudden(samples, limit, at) and any far in 1..samples.size {
    start = run_start(samples, limit, at)
    run_start(samples, limit, far) == start and differ_by_100_pascals(samples[start], samples[far])
  }
}

// A spike is the samples that changed too fast, and the half second on each side of a surge.
pub spec fn is_in_spike(samples: [Sample], limit: Int, at: Int) -> Bool {
  0 <= at < samples.size
    and (is_sudden(samples, limit, max(at, 1)) or any i, change in samples {
      is_in_surge(samples, limit, i) and -0.5 <= change.time - samples[at].time <= 0.5
    })
}

// Returns whether each sample is inside a spike. All of a spike is flagged, and nothing else is.
pub fn flag(samples: [Sample], limit: RateLimit) -> List<Bool> {
  proved require flight_log.is_in_time_order(samples)
  claim result.size == samples.size
  claim every i in 0..samples.size { result[i] == is_in_spike(samples, limit, i) }

  surges = find_surges(samples, limit).map(at => samples[at].time)
  var flags = List<Bool>()
  for i, sample in samples {
    // Nothing comes before the first sample, so it's judged along with the second.
    to = max(i, 1)
    has_jumped = to < samples.size and is_too_fast(samples[to - 1], samples[to], limit)
    flags.push(has_jumped or is_near_any(surges, sample.time))
  }

  flags
}

fn is_too_fast(from: Sample, to: Sample, limit: RateLimit) -> Bool {
  micropascals = (to.pressure - from.pressure).units.abs() * 1_000
  i128(micropascals) > i128(limit) * i128((to.time - from.time).units)
}

// Returns the sample that each change in a surge leads to, in order. That includes the changes that
// leave the pressure near where the surge began.
fn find_surges(samples: [Sample], limit: RateLimit) -> List<Int> {
  claim is_ascending(result)
  claim every at in result { is_in_surge(samples, limit, at) }
  claim every at in 0..samples.size {
    if is_in_surge(samples, limit, at) { result.has(at) }
  }

  var surges = List<Int>(), start = 0, is_surge = false
  for i in 1..samples.size {
    spec decided = if is_surge { i } else { start + 1 }

    invariant start == run_start(samples, limit, i - 1)
    invariant every j in start..i { run_start(samples, limit, j) == start }
    invariant every j in start + 1..i { is_sudden(samples, limit, j) }
    invariant is_surge
      == any far in start + 1..i { differ_by_100_pascals(samples[start], samples[far]) }

    invariant every at in surges { at < decided }
    invariant every at in surges { is_in_surge(samples, limit, at) }
    invariant every at in 0..decided {
      if is_in_surge(samples, limit, at) { surges.has(at) }
    }

    if not is_too_fast(samples[i - 1], samples[i], limit) {
      prove every later in i..samples.size { run_start(samples, limit, later) >= i }
      (start, is_surge) = (i, false)
    } else if is_surge {
      surges.push(i)
    } else if (samples[i].pressure - samples[start].pressure).abs() >= surge_size {
      is_surge = true
      for j in start + 1..i + 1 {
        invariant every at in 0..j {
          if is_in_surge(samples, limit, at) { surges.has(at) }
        }

        surges.push(j)
      }
    }
  }

  surges
}

spec fn is_ascending(indexes: [Int]) -> Bool {
  every j in 0..indexes.size {
    every i in 0..j { indexes[i] < indexes[j] }
  }
}

fn is_near_any(surges: [Time], time: Time) -> Bool {
  proved require every j in 0..surges.size {
    every i in 0..j { surges[i] < surges[j] }
  }

  claim result == any surge in surges { -0.5 <= surge - time <= 0.5 }

  first_in_reach = surges.partition_point(surge => time - surge > surge_margin)
  surges.get(first_in_reach) is some(surge) and surge - time <= surge_margin
}

// Near the speed of sound, an error can also build up or fade too slowly to be flagged. So, as in
// an altimeter's own "Mach lockout", no descent is believed for a while after a fast climb, in m/s.
// Even a light rocket takes longer to stop, and a late confirmation finds the same apogee.
const lockout_velocity: MetersPerSecond = 200
const lockout_time: Seconds = 5

pub spec fn is_locked_out(points: [Point], at: Int) -> Bool {
  0 <= at < points.size and any i in 0..at + 1 {
    points[i].velocity >= 200 and points[at].time - points[i].time <= 5
  }
}

pub type Lockout { pub readonly until: Seconds? }

pub fn Lockout.new() -> Lockout { Lockout { until: none } }

// Takes each sample's filtered velocity in turn, and returns whether the lockout covers it.
pub fn Lockout.covers(edit self, time: Time, velocity: MetersPerSecond) -> Bool {
  if velocity >= lockout_velocity { @until = time + lockout_time }
  @until is some(until) and time <= until
}

// Replaces the altitudes inside each spike with a straight line between the samples on either side.
// A filter that coasted on its own prediction instead could overshoot the real apogee, if the motor
// burned out during the spike. A spike at either end of the log is held level.
pub fn bridge(samples: [Sample], flags: [Bool], take altitudes: List<F64>) -> List<F64> {
  require flags.size == samples.size, altitudes.size == samples.size
  claim result.size == samples.size
  claim keeps_unflagged(flags, old altitudes, result)
  claim draws_lines(samples, flags, old altitudes, result, samples.size)

  var before = flags.find(false) else return altitudes
  for i in 0..before { altitudes[i] = altitudes[before] }

  for after in before + 1..samples.size {
    invariant 0 <= before < after and not flags[before]
    invariant keeps_unflagged(flags, old altitudes, altitudes)
    invariant every i in before + 1..after { flags[i] }
    invariant draws_lines(samples, flags, old altitudes, altitudes, before + 1)

    if flags[after] { continue }
    start = samples[before].time
    slope = (altitudes[after] - altitudes[before]) / F64(samples[after].time - start)
    for i in before + 1..after {
      altitudes[i] = altitudes[before] + slope * F64(samples[i].time - start)
    }

    before = after
  }

  for i in before + 1..samples.size { altitudes[i] = altitudes[before] }

  altitudes
}

// Whether each sample that's outside every spike has the altitude that it had.
pub spec fn keeps_unflagged(flags: [Bool], was: [F64], now: [F64]) -> Bool {
  was.size == flags.size
    and now.size == flags.size
    and every i, is_flagged in flags { is_flagged or identical(now[i], was[i]) }
}

// Whether each spike that ends before `end`, and has a sample on both sides, is a straight line.
spec fn draws_lines(samples: [Sample], flags: [Bool], was: [F64], now: [F64], end: Int) -> Bool {
  end <= samples.size
    and flags.size == samples.size
    and was.size == samples.size
    and now.size == samples.size
    and every to in 0..end {
      every from in 0..to {
        if not flags[from] and not flags[to] and every i in from + 1..to { flags[i] } {
          every i in from + 1..to { identical(now[i], on_line(samples, was, from, to, i)) }
        }
      }
    }
}

spec fn on_line(samples: [Sample], altitudes: [F64], from: Int, to: Int, at: Int) -> F64 {
  require 0 <= from < at < to < samples.size, altitudes.size == samples.size

  slope = (altitudes[to] - altitudes[from]) / F64(samples[to].time - samples[from].time)
  altitudes[from] + slope * F64(samples[at].time - samples[from].time)
}

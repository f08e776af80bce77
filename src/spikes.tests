// Each point is a time in milliseconds, and the pascals above 90,000.
fn samples_of(points: [(Int, Int)]) -> List<Sample> {
  points.map(((ms, pascals)) => Sample {
    time: Seconds.units(ms * 1_000),
    pressure: Pascals(90_000 + pascals),
  })
}

fn flagged(points: [(Int, Int)], limit: RateLimit = 5_000) -> List<Int> {
  flags = flag(samples_of(points), limit)
  var times = List<Int>()
  for i, (ms, _) in points {
    if flags[i] { times.push(ms) }
  }

  times
}

test "a change at the limit is allowed, and one over it is flagged, up or down" {
  sign = each(1, -1)
  expect flagged([(0, 0), (10, 50 * sign), (20, 50 * sign)]) == []
  expect flagged([(-10, 0), (0, 0), (10, 51 * sign), (20, 51 * sign)]) == [10]
  expect flagged([(0, 0), (10, 51 * sign), (20, 51 * sign)], limit: 5_100) == []
}

test "a surge takes in half a second on each side" {
  points = [(499, 0), (500, 0), (990, 0), (1_000, 100), (1_500, 100), (1_501, 100)]
  expect flagged(points) == [500, 990, 1_000, 1_500]
}

test "small fast steps add up to a surge, unless they go nowhere" {
  expect flagged([(0, 0), (10, 60), (20, 120), (30, 120)]) == [0, 10, 20, 30]
  expect flagged([(-10, 0), (0, 0), (10, 60), (20, 0), (30, 60), (40, 60)]) == [10, 20, 30]
}

test "the half second is measured from a surge's first change, and from its last" {
  // The first step is too small to be a surge by itself.
  expect flagged([(499, 0), (500, 0), (990, 0), (1_000, 60), (1_010, 120)])
    == [500, 990, 1_000, 1_010]

  // The last step takes the pressure back to where it was.
  expect flagged([(0, 0), (900, 0), (1_000, 4_000), (1_100, 0), (1_600, 0), (1_601, 0)])
    == [900, 1_000, 1_100, 1_600]
}

test "a bad first reading is flagged, even in a slow log" {
  expect flagged([(0, 20_000), (1_000, 0), (2_000, 0)]) == [0, 1_000]
}

test "the lockout lasts for five seconds after a fast climb" {
  var lockout = Lockout()
  expect not lockout.covers(0, 199.99) and not lockout.covers(1, -300.0)
  expect lockout.covers(3, 200.0) and lockout.covers(8, -10.0)
  expect not lockout.covers(8.01, -10.0)
}

test "the flat top of a spike is inside it" {
  points = List.filled_by(9, i => (i * 300, if 3 <= i <= 5 { 4_000 } else { 0 }))
  expect flagged(points) == [600, 900, 1_200, 1_500, 1_800, 2_100]
}

test "only samples within half a second of a too-fast change are flagged" (steps: List<(u8, i16)>) {
  var points: List<(Int, Int)> = [(0, 0)], sudden = List<Int>()
  for (wait, level) in steps {
    (last_ms, last_pascals) = points[points.size - 1]
    (ms, pascals) = (last_ms + 1 + wait, Int(level) / 32)
    if (pascals - last_pascals).abs() > 5 * (ms - last_ms) { sudden.push(ms) }
    points.push((ms, pascals))
  }

  expect flagged(points).all(ms => sudden.any(change => (change - ms).abs() <= 500))
}

test "a spike is bridged by time, and held level at either end" {
  samples = samples_of([(0, 0), (1_000, 0), (2_000, 0), (5_000, 0), (6_000, 0)])
  altitudes: List<F64> = [-900.0, 10.0, -900.0, 50.0, -900.0]
  expect bridge(samples, [true, false, true, false, true], altitudes)
    == [10.0, 10.0, 20.0, 50.0, 50.0]
  expect bridge(samples, [each(true, false); 5], altitudes) == altitudes
}

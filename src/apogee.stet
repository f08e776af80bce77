// Declares apogee. It goes by the rounded numbers that the spreadsheet shows, so that a contest
// judge can check the result from that alone.
import sql
import ./flight_log { Meters, Seconds }

pub type MetersPerSecond = Decimal(2)

// What's known of the rocket at one sample. Altitudes are above the pad.
pub data Point {
  time: Seconds,
  raw_altitude: Meters,
  altitude: Meters,
  velocity: MetersPerSecond,
  in_spike: Bool,
  in_lockout: Bool,
}

pub Point is sql.Row

// The spec's N.
pub type DescentSamples = Int where 1 <= it <= 100_000

// Both are indexes of points. `confirmed` is the last of the N that were descending.
pub data Apogee { peak: Size, confirmed: Size }

// Whether its row in the spreadsheet says `spike` or `mach lockout`.
spec fn is_noted(point: Point) -> Bool { point.in_spike or point.in_lockout }

spec fn counts_as_descent(point: Point) -> Bool { point.velocity < 0 and not is_noted(point) }

pub spec fn shows_liftoff(points: [Point], at: Point, launch: Meters) -> Bool {
  at.altitude >= launch
    and every point in points { is_noted(point) or at.altitude * 3 >= point.altitude }
}

// Whether the first trusted point from `from` on whose raw altitude isn't `level` is above that.
pub spec fn rises_from(points: [Point], from: Int, level: Meters) -> Bool {
  0 <= from and any at in from..points.size {
    not is_noted(points[at])
      and points[at].raw_altitude > level
      and is_level(points, from, at, level)
  }
}

spec fn is_level(points: [Point], from: Int, end: Int, level: Meters) -> Bool {
  0 <= from
    and end <= points.size
    and every i in from..end { is_noted(points[i]) or points[i].raw_altitude == level }
}

// Whether the `needed` points that end at `last` all count, come after the rocket left the pad, and
// agree with the raw altitudes.
pub spec fn confirms_descent(points: [Point], last: Int, needed: Int, launch: Meters) -> Bool {
  1 <= needed <= last < points.size
    and every i in last - needed + 1..last + 1 { counts_as_descent(points[i]) }
    and any i in 0..last - needed + 1 { shows_liftoff(points, points[i], launch) }
    and not rises_from(points, last, points[last - needed + 1].raw_altitude)
}

pub fn find(points: [Point], needed: DescentSamples, launch: Meters) -> Apogee? {
  // Apogee is declared at the first confirmed descent, and only then.
  claim if result is some(apogee) { confirms_descent(points, apogee.confirmed, needed, launch) }
  claim every last in 0..points.size {
    if confirms_descent(points, last, needed, launch) {
      result is some(apogee) and apogee.confirmed <= last
    }
  }

  // It's the highest point before the confirmation, and the earliest if several tie.
  claim if result is some(Apogee { peak, confirmed }) {
    peak < confirmed
      and every point in points[..confirmed] { point.altitude <= points[peak].altitude }
      and every point in points[..peak] { point.altitude < points[peak].altitude }
  }

  // Nothing that's too low to be a flight, or is small beside this one, is ever its apogee.
  claim if result is some(apogee) { points[apogee.peak].altitude >= launch }
  claim if result is some(apogee) {
    every point in points {
      is_noted(point) or point.altitude <= points[apogee.peak].altitude * 3
    }
  }

  // Whatever the filter says, points across which the raw altitude rose never confirm a descent.
  claim if result is some(Apogee { confirmed, .. }) {
    points[confirmed].raw_altitude <= points[confirmed - needed + 1].raw_altitude
  }

  confirmed = try first_confirmation(points, needed, launch)
  var peak = 0
  for i in 1..confirmed {
    if points[i].altitude > points[peak].altitude { peak = i }
  }

  Apogee { peak, confirmed }
}

fn first_confirmation(points: [Point], needed: DescentSamples, launch: Meters) -> Size? {
  // A gust or a walk uphill can pass the launch altitude, so the rocket also has to be a third of
  // the way to its highest trusted point. With a larger share, a bump could outdo a low flight.
  highest = (try points.filter(is_trusted).max_by(point => point.altitude)).altitude
  launched =
    try points.find_where(point => point.altitude >= launch and point.altitude * 3 >= highest)
  var count = 0, change = 0
  spec var level: Meters = 0
  for i in launched + 1..points.size {
    invariant 0 <= count < i - launched
    invariant every j in i - count..i { counts_as_descent(points[j]) }
    invariant i - count - 1 == launched or not counts_as_descent(points[i - count - 1])
    invariant every last in 0..i { not confirms_descent(points, last, needed, launch) }
    invariant change <= i or changes_at(points, i, change, level)

    count = if is_trusted(points[i]) and points[i].velocity < 0 { count + 1 } else { 0 }
    if count < needed { continue }

    // The filtered velocity can be negative in a climb, so the raw altitudes have to agree. A level
    // stretch is only searched once, or a long one would take quadratic time.
    if change <= i {
      change = next_change(points, i)
      spec level = points[i].raw_altitude
    }

    start = points[i - needed + 1].raw_altitude
    differing = if points[i].raw_altitude != start { i } else { change }
    if differing == points.size or points[differing].raw_altitude < start { return i }
  }

  none
}

// Returns the next trusted point with another raw altitude, or the size if there's none.
fn next_change(points: [Point], from: Size) -> Size {
  proved require from < points.size
  claim from < result and changes_at(points, from, result, points[from].raw_altitude)

  for i in from + 1..points.size {
    if is_trusted(points[i]) and points[i].raw_altitude != points[from].raw_altitude { return i }
  }

  points.size
}

spec fn changes_at(points: [Point], from: Int, at: Int, level: Meters) -> Bool {
  0 <= from <= at
    and is_level(points, from, at, level)
    and (at == points.size or (not is_noted(points[at]) and points[at].raw_altitude != level))
}

fn is_trusted(point: Point) -> Bool { not point.in_spike and not point.in_lockout }

// Once a descent is confirmed, no later point that's noted moves the apogee or takes it away,
// however high it is. The two logs are the same up to the confirmation. After it, either may have
// any noted points, and any others that don't climb above the other log's. But the next change in
// their trusted raw altitudes has to be a rise in both or in neither.
pub proof fn later_faults_are_ignored(
  points: [Point],
  faulty: [Point],
  needed: DescentSamples,
  launch: Meters,
  apogee: Apogee,
) {
  require find(points, needed, launch) == apogee
  require apogee.confirmed < min(points.size, faulty.size)
  require every i in 0..apogee.confirmed + 1 { faulty[i] == points[i] }
  require is_higher_only_where_noted(faulty, points), is_higher_only_where_noted(points, faulty)
  require rises_from(faulty, apogee.confirmed, points[apogee.confirmed].raw_altitude)
    == rises_from(points, apogee.confirmed, points[apogee.confirmed].raw_altitude)

  claim find(faulty, needed, launch) == apogee

  prove every last in 0..apogee.confirmed + 1 {
    confirms_descent(faulty, last, needed, launch) == confirms_descent(points, last, needed, launch)
  }
}

// So it doesn't matter what the later noted points read, if the others stay the same.
pub proof fn later_noted_readings_are_ignored(
  points: [Point],
  faulty: [Point],
  needed: DescentSamples,
  launch: Meters,
  apogee: Apogee,
) {
  require find(points, needed, launch) == apogee, faulty.size == points.size
  require every i, point in points {
    faulty[i] == point or (i > apogee.confirmed and is_noted(point) and is_noted(faulty[i]))
  }

  claim find(faulty, needed, launch) == apogee

  // It's a case of the lemma above, since both logs have the same trusted points.
  later_faults_are_ignored(points, faulty, needed, launch, apogee)
}

spec fn is_higher_only_where_noted(points: [Point], others: [Point]) -> Bool {
  every point in points {
    is_noted(point)
      or any other in others { not is_noted(other) and point.altitude <= other.altitude }
  }
}

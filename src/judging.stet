// What a judge can rely on in a flight's sheet, if the database gives back what it was given.
part of spreadsheet

// A flight's sheet isn't refused, and its mark and notes are on the right rows and no others.
pub proof fn sheet_matches_its_log(
  log: FlightLog,
  elevation: Elevation,
  tuning: Tuning,
  flight: Reconstruction,
  findings: Findings,
) {
  require reconstruction.reconstruct(log, elevation, tuning) returns made and made == flight
  require findings.describes(flight, tuning)

  claim is_whole(findings, flight.points)
  claim every i, point in flight.points {
    mark(findings, point)
      == if flight.apogee is some(found) and found.peak == i { "APOGEE" } else { "" }
  }

  claim every i, point in flight.points {
    noted = note(findings, point)
    is_spike = spikes.is_in_spike(log.samples, tuning.max_pressure_rate, i)
    (noted == "spike") == is_spike
      and (noted == "mach lockout") == (spikes.is_locked_out(flight.points, i) and not is_spike)
      and (noted == "descent confirmed") == (flight.apogee is some(found) and found.confirmed == i)
  }
}

// README.md's three steps lead to the row that's noted as confirming the descent, and to the one
// that's marked. If they lead nowhere, no row is.
pub proof fn three_steps_find_the_mark(
  log: FlightLog,
  elevation: Elevation,
  tuning: Tuning,
  flight: Reconstruction,
  findings: Findings,
) {
  require reconstruction.reconstruct(log, elevation, tuning) returns made and made == flight
  require findings.describes(flight, tuning)

  spec points = flight.points
  claim every i, point in points {
    (note(findings, point) == "descent confirmed") == is_first_descent(findings, points, i)
  }

  claim every i, point in points {
    (mark(findings, point) == "APOGEE") == any last in 0..points.size {
      is_first_descent(findings, points, last) and is_highest_before(points, last, i)
    }
  }

  sheet_matches_its_log(log, elevation, tuning, flight, findings)
  prove every last in 0..points.size {
    ends_descent(findings, points, last)
      == apogee.confirms_descent(points, last, tuning.descent_samples, tuning.launch_altitude)
  } by {
    notes_agree_with_flags(findings, points, last)
  }

  prove every last in 0..points.size {
    is_first_descent(findings, points, last)
      == (flight.apogee is some(found) and found.confirmed == last)
  }

  prove if flight.apogee is some(found) { is_highest_before(points, found.confirmed, found.peak) }
}

// The steps read the notes, and not the flags that the apogee was found from.
spec fn has_neither_note(findings: Findings, point: Point) -> Bool {
  noted = note(findings, point)
  noted != "spike" and noted != "mach lockout"
}

// Step 1.
spec fn is_liftoff_row(findings: Findings, points: [Point], at: Int) -> Bool {
  is_high_enough(findings, points, at)
    and every earlier in 0..at { not is_high_enough(findings, points, earlier) }
}

spec fn is_high_enough(findings: Findings, points: [Point], at: Int) -> Bool {
  0 <= at < points.size
    and points[at].altitude >= findings.launch_altitude_m
    and every point in points {
      if has_neither_note(findings, point) { points[at].altitude * 3 >= point.altitude }
    }
}

// Step 2.
spec fn is_first_descent(findings: Findings, points: [Point], last: Int) -> Bool {
  ends_descent(findings, points, last)
    and every earlier in 0..last { not ends_descent(findings, points, earlier) }
}

spec fn ends_descent(findings: Findings, points: [Point], last: Int) -> Bool {
  first = last - findings.descent_samples + 1
  1 <= first <= last < points.size
    and any liftoff in 0..first { is_liftoff_row(findings, points, liftoff) }
    and every i in first..last + 1 {
      points[i].velocity < 0 and has_neither_note(findings, points[i])
    }
    and not next_differing_is_higher(findings, points, last, points[first].raw_altitude)
}

spec fn next_differing_is_higher(
  findings: Findings,
  points: [Point],
  last: Int,
  raw: Meters,
) -> Bool {
  0 <= last and any at in last..points.size {
    has_neither_note(findings, points[at])
      and points[at].raw_altitude > raw
      and every i in last..at {
        if has_neither_note(findings, points[i]) { points[i].raw_altitude == raw }
      }
  }
}

// Step 3.
spec fn is_highest_before(points: [Point], last: Int, at: Int) -> Bool {
  0 <= at < last <= points.size
    and every i in 0..last { points[i].altitude <= points[at].altitude }
    and every i in 0..at { points[i].altitude < points[at].altitude }
}

proof fn notes_agree_with_flags(findings: Findings, points: [Point], last: Int) {
  claim ends_descent(findings, points, last)
    == apogee.confirms_descent(points, last, findings.descent_samples, findings.launch_altitude_m)

  liftoff_is_found(findings, points, last - findings.descent_samples + 1)
}

proof fn liftoff_is_found(findings: Findings, points: [Point], end: Int) {
  claim if any i in 0..end { is_high_enough(findings, points, i) } {
    any i in 0..end { is_liftoff_row(findings, points, i) }
  }

  decreases end

  if end > 0 { liftoff_is_found(findings, points, end - 1) }
}

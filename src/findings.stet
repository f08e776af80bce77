// What's saved about a flight's reconstruction, besides its points.
import sql
import ./flight_log { Meters, Seconds }
import ./reconstruction { Reconstruction, Tuning }

// Each field is a column of the flight's row.
pub data Findings {
  apogee_altitude_m: Meters?,
  apogee_time_s: Seconds?,
  confirmed_time_s: Seconds?,
  highest_altitude_m: Meters,
  accepted_samples: Int,
  descent_samples: Int,
  max_pressure_rate: Int,
  launch_altitude_m: Meters,
}

pub Findings is sql.Row

pub spec fn Findings.describes(self, flight: Reconstruction, tuning: Tuning) -> Bool {
  points = flight.points
  has_its_apogee = if flight.apogee is some(found) {
    found.peak < points.size
      and found.confirmed < points.size
      and @apogee_altitude_m == points[found.peak].altitude
      and @apogee_time_s == points[found.peak].time
      and @confirmed_time_s == points[found.confirmed].time
  } else {
    @apogee_altitude_m is none and @apogee_time_s is none and @confirmed_time_s is none
  }

  has_its_apogee
    and @accepted_samples == points.size
    and every point in points { point.altitude <= @highest_altitude_m }
    and any point in points { point.altitude == @highest_altitude_m }
    and @descent_samples == tuning.descent_samples
    and @max_pressure_rate == tuning.max_pressure_rate
    and @launch_altitude_m == tuning.launch_altitude
}

pub fn Findings.of(flight: Reconstruction, tuning: Tuning) -> Findings {
  claim result.describes(flight, tuning)

  peak = flight.apogee.map(found => flight.points[found.peak])
  confirmed = flight.apogee.map(found => flight.points[found.confirmed])
  highest = flight.points.max_by(point => point.altitude) else panic("a log has samples")
  Findings {
    apogee_altitude_m: peak?.altitude,
    apogee_time_s: peak?.time,
    confirmed_time_s: confirmed?.time,
    highest_altitude_m: highest.altitude,
    accepted_samples: flight.points.size,
    descent_samples: tuning.descent_samples,
    max_pressure_rate: tuning.max_pressure_rate,
    launch_altitude_m: tuning.launch_altitude,
  }
}

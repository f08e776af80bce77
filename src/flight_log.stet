// Reads an altimeter's log, and decides which of its rows are accepted as samples.
import csv
import json { Json }

// The range allows times since 1970, as well as since power-on or launch.
pub type Seconds = Decimal(6)
pub type Time = Seconds where -10_000_000_000 <= it <= 10_000_000_000

// From about 80 km up to below the Dead Sea. A sensor that drops out reads 0.
pub type Pascals = Decimal(3)
pub type Pressure = Pascals where 1 <= it <= 120_000

pub data Sample { time: Time, pressure: Pressure }

pub type SkipReason = unreadable | out_of_range | out_of_order
pub data Skipped { line: Int, reason: SkipReason }
pub Skipped is Json

// Each row after the header is in one of the two lists.
pub type FlightLog { pub readonly samples: List<Sample>, pub readonly skipped: List<Skipped> }
  claim @samples.size >= 2
  claim is_in_time_order(@samples)

pub spec fn is_in_time_order(samples: [Sample]) -> Bool {
  every j in 0..samples.size {
    every i in 0..j { samples[i].time < samples[j].time }
  }
}

pub type Refusal = no_header | too_many_rows | too_few_samples

// That's over 80 minutes at 100 samples a second.
pub const max_rows = 500_000

data Columns { time: Size, pressure: Size, count: Size }
data Reading { line: Int, sample: Sample }

pub fn read(file: [u8], row_limit: Int = max_rows) -> FlightLog {
  var rows = csv.line_reader_with(csv.Options { comment: '#', max_cells: 1_000 })
  var header: Columns? = none, readings = List<Reading>(), skipped = List<Skipped>(), line = 0
  for text in file.split('\n') {
    line += 1
    if text.trim().is_empty() { continue }

    // Each line is ended here, or a stray quote would swallow all of those after it.
    var outcome = rows.add_line(text.trim())
    if rows.is_mid_row() { outcome = rows.end() }
    if outcome is :need_input { continue }

    cells = if outcome is :row { rows.row[..] } else { [] }
    columns = header else {
      header = find_columns(cells) else fail Refusal.no_header
      continue
    }

    if readings.size + skipped.size >= row_limit { fail Refusal.too_many_rows }
    sample = parse_sample(cells, columns) catch reason {
      skipped.push(Skipped { line, reason })
      continue
    }

    readings.push(Reading { line, sample })
  }

  if header is none { fail Refusal.no_header }
  accept_in_order(readings, skipped)
}

fn find_columns(cells: [Text]) -> Columns? {
  names = cells.map(cell => cell.trim().lower_ascii())
  time = try names.find("time_s")
  pressure = try names.find("pressure_pa")
  Columns { time, pressure, count: names.size }
}

fn parse_sample(cells: [Text], columns: Columns) -> Sample {
  // In a row that was cut short or run into the next, the cells can't be trusted.
  if cells.size != columns.count { fail SkipReason.unreadable }

  time = Time.of(parse_number<Seconds>(cells[columns.time]))
  pressure = Pressure.of(parse_number<Pascals>(cells[columns.pressure]))
  Sample {
    time: time else fail SkipReason.out_of_range,
    pressure: pressure else fail SkipReason.out_of_range,
  }
}

// This goes by way of a float, because loggers print exponents and more places than are kept.
fn parse_number<D: Decimal>(cell: Str) -> D {
  number = cell.trim().to_float() else fail SkipReason.unreadable
  D.from_float(number, :half_even) else fail SkipReason.out_of_range
}

// Rows aren't sorted, since that would shuffle two flights together if the clock had restarted.
fn accept_in_order(readings: [Reading], take skipped: List<Skipped>) -> FlightLog {
  claim if succeeds {
    result.samples.size + result.skipped.size == readings.size + (old skipped).size
  }

  var samples = List<Sample>()
  for i, reading in readings {
    previous = samples.last()?.time
    if is_in_order(previous, reading.sample.time, readings.get(i + 1)?.sample.time) {
      samples.push(reading.sample)
    } else {
      skipped.push(Skipped { line: reading.line, reason: :out_of_order })
    }
  }

  if samples.size < 2 { fail Refusal.too_few_samples }
  skipped.sort_by_int(row => row.line)
  FlightLog { samples, skipped }
}

// A time that jumps ahead of the next row's is refused too, if the next row would fit without it.
// Otherwise one corrupt time would cost the rest of the flight.
fn is_in_order(previous: Time?, time: Time, next: Time?) -> Bool {
  jumps_ahead = next is some(later) and later < time and comes_after(previous, later)
  comes_after(previous, time) and not jumps_ahead
}

fn comes_after(previous: Time?, time: Time) -> Bool {
  if previous is some(earlier) { earlier < time } else { true }
}

// Reads an altimeter's log, and decides which of its rows are accepted as samples.
import csv
import json { Json }

// The range allows times since 1970, as well as since power-on or launch.
pub type Seconds = Decimal(6)
pub type Time = Seconds where -10_000_000_000 <= it <= 10_000_000_000

// From about 80 km up to below the Dead Sea. A sensor that drops out reads 0.
pub type Pascals = Decimal(3)
pub type Pressure = Pascals where 1 <= it <= 120_000

pub data Sample { time: Time, pressure: Pressure }

pub type SkipReason = unreadable | out_of_range | out_of_order
pub data Skipped { line: Int, reason: SkipReason }
pub Skipped is Json

// Each row after the header is in one of the two lists.
pub type FlightLog { pub readonly samples: List<Sample>, pub readonly skipped: List<Skipped> }
  claim @samples.size >= 2
  claim is_in_time_order(@samples)

pub spec fn is_in_time_order(samples: [Sample]) -> Bool {
  every j in 0..samples.size {
    every i in 0..j { samples[i].time < samples[j].time }
  }
}

pub type Refusal = no_header | too_many_rows | too_few_samples

// That's over 80 minutes at 100 samples a second.
pub const max_rows = 500_000

// Splitting a row into cells can take 45 times its size.
const max_row_bytes = 1 << 20

const byte_order_mark: Str = "\u{feff}"

data Columns { time: Size, pressure: Size, count: Size }
data Row { line: Int, text: [u8] }
data Reading { line: Int, sample: Sample }

pub fn read(file: [u8], row_limit: Size = max_rows) -> FlightLog {
  // That's the header, and one row more than is allowed.
  rows = first_rows(file, row_limit + 2)
  header = rows.first() else fail Refusal.no_header
  columns = find_columns(cells_of(header.text)) else fail Refusal.no_header
  if rows.size - 1 > row_limit { fail Refusal.too_many_rows }

  var readings = List<Reading>(), skipped = List<Skipped>()
  for row in rows[1..] {
    match parse_row(row.text, columns) {
      :sample(sample) => readings.push(Reading { line: row.line, sample })
      :skip(reason) => skipped.push(Skipped { line: row.line, reason })
    }
  }

  accept_in_order(readings, skipped)
}

// Blank lines and comments aren't rows.
fn first_rows(file: [u8], most: Int) -> List<Row> {
  var rows = List<Row>(), line = 0
  for part in (file.strip_prefix(byte_order_mark) else file).split('\n') {
    if rows.size >= most { break }
    line += 1
    text = part.trim()
    if text.size > 0 and text[0] != '#' { rows.push(Row { line, text }) }
  }

  rows
}

// Each row is split by itself, or a stray quote would swallow all of those after it. One that isn't
// CSV has no cells.
fn cells_of(row: [u8]) -> List<Text> {
  if row.size > max_row_bytes { return [] }
  text = row.utf8() else return []
  var table = csv.rows(text, ',') catch _ { return [] }
  table.pop() else []
}

fn find_columns(cells: [Text]) -> Columns? {
  names = cells.map(cell => cell.trim().lower_ascii())
  time = try names.find("time_s")
  pressure = try names.find("pressure_pa")
  Columns { time, pressure, count: names.size }
}

type Parsed = sample(Sample) | skip(SkipReason)

fn parse_row(row: [u8], columns: Columns) -> Parsed {
  :sample(parse_sample(cells_of(row), columns) catch reason { return :skip(reason) })
}

fn parse_sample(cells: [Text], columns: Columns) -> Sample {
  // In a row that was cut short or run into the next, the cells can't be trusted.
  if cells.size != columns.count { fail SkipReason.unreadable }

  time = Time.of(parse_number<Seconds>(cells[columns.time]))
  pressure = Pressure.of(parse_number<Pascals>(cells[columns.pressure]))
  Sample {
    time: time else fail SkipReason.out_of_range,
    pressure: pressure else fail SkipReason.out_of_range,
  }
}

// This goes by way of a float, because loggers print exponents and more places than are kept.
fn parse_number<D: Decimal>(cell: Str) -> D {
  number = cell.trim().to_float() else fail SkipReason.unreadable
  D.from_float(number, :half_even) else fail SkipReason.out_of_range
}

// Rows aren't sorted, since that would shuffle two flights together if the clock had restarted.
fn accept_in_order(readings: [Reading], take skipped: List<Skipped>) -> FlightLog {
  claim if succeeds {
    result.samples.size + result.skipped.size == readings.size + (old skipped).size
  }

  var samples = List<Sample>()
  for i, reading in readings {
    previous = samples.last()?.time
    if is_in_order(previous, reading.sample.time, readings.get(i + 1)?.sample.time) {
      samples.push(reading.sample)
    } else {
      skipped.push(Skipped { line: reading.line, reason: :out_of_order })
    }
  }

  if samples.size < 2 { fail Refusal.too_few_samples }
  skipped.sort_by_int(row => row.line)
  FlightLog { samples, skipped }
}

// A time that jumps ahead of the next row's is refused too, if the next row would fit without it.
// Otherwise one corrupt time would cost the rest of the flight.
fn is_in_order(previous: Time?, time: Time, next: Time?) -> Bool {
  jumps_ahead = next is some(later) and later < time and comes_after(previous, later)
  comes_after(previous, time) and not jumps_ahead
}

fn comes_after(previous: Time?, time: Time) -> Bool {
  if previous is some(earlier) { earlier < time } else { true }
}

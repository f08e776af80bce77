// Reads an altimeter's log, and decides which of its rows are accepted as samples.
import csv { Separator }
import json { Json }
import ./atmosphere
import ./layout { Layout, ReadingUnit, TimeUnit }
import ./log_table { Columns, Table }

// The range allows times since 1970, as well as since power-on or launch.
pub type Seconds = Decimal(6)
pub type Time = Seconds where -10_000_000_000 <= it <= 10_000_000_000

// From about 80 km up to below the Dead Sea. A sensor that drops out reads 0.
pub type Pascals = Decimal(3)
pub type Pressure = Pascals where 1 <= it <= 120_000

pub type Meters = Decimal(2)

// Of a launch site, above sea level.
pub type Elevation = Meters where -500 <= it <= 6_000

type Atmospheres = Decimal(18)
const one_atmosphere: Pascals = 101_325
const meters_per_foot = 0.3048

pub data Sample { time: Time, pressure: Pressure }

pub type SkipReason = unreadable | out_of_range | out_of_order
pub data Skipped { line: Int, reason: SkipReason }
pub Skipped is Json

// Each row of the table is in one of the two lists.
pub type FlightLog {
  pub readonly samples: List<Sample>,
  pub readonly skipped: List<Skipped>,
  pub readonly is_of_heights: Bool,
}
  claim @samples.size >= 2
  claim is_in_time_order(@samples)

pub spec fn is_in_time_order(samples: [Sample]) -> Bool {
  every j in 0..samples.size {
    every i in 0..j { samples[i].time < samples[j].time }
  }
}

// Why a log is refused. If several apply, the first of them is given. `read` finds the first four,
// and `pad.find` the rest.
pub type Refusal =
  | no_header
  | too_many_rows
  | clock_restarted(line: Int)
  | too_few_samples
  | wrong_pad_height(meters: Int)  // The heights may be from sea level.
  | wrong_pad_pressure(measured: Int, expected: Int)  // The log is probably in other units.
  | unclear_pad  // The first two readings disagree, and no third shows which is the pad's.

// That's over 80 minutes at 100 samples a second.
pub const max_rows = 500_000

// Fewer rows than this that go back in time are taken to be corrupt, and not another run.
const restart_rows = 10

// Heights are measured from the pad's elevation.
data Units { time: TimeUnit, reading: ReadingUnit, elevation: Elevation }

data Reading { line: Int, sample: Sample }

// The samples on the rows that can be read, whatever their order.
spec fn samples_on(rows: [[u8]], columns: Columns, units: Units) -> [Sample] {
  rows.filter_map(row => if row.size <= Size.max_items() {
    sample_on(row, columns, units)
  } else {
    none
  })
}

// Each sample is kept if it's later than the last one kept, unless the next one would fit between
// them. A repeat of the last one kept doesn't count as the next.
spec fn kept(samples: [Sample], count: Int) -> [Sample] {
  require count <= samples.size
  claim every sample in result { samples[..max(count, 0)].has(sample) }
  decreases count

  if count <= 0 { return [] }
  earlier = kept(samples, count - 1)
  sample = samples[count - 1]
  is_late = earlier.last() is some(last) and sample.time <= last.time
  is_ahead = samples[count..].first_where(later => later.time != earlier.last()?.time) is some(next)
    and next.time < sample.time
    and (earlier.size == 0 or earlier[earlier.size - 1].time < next.time)
  if is_late or is_ahead { earlier } else { earlier + [sample] }
}

// Whether it's later than all of those before it, and isn't later than the next.
spec fn is_in_place(samples: [Sample], at: Int) -> Bool {
  0 <= at < samples.size
    and every i in 0..at { samples[i].time < samples[at].time }
    and (at + 1 == samples.size or samples[at].time <= samples[at + 1].time)
}

spec fn is_kept(samples: [Sample], at: Int) -> Bool {
  0 <= at < samples.size and kept(samples, at + 1).size > kept(samples, at).size
}

// Whether these are one kept sample and the next, with ten or more between them that are earlier
// than the first.
spec fn restarts_between(samples: [Sample], from: Int, to: Int) -> Bool {
  from < to
    and is_kept(samples, from)
    and is_kept(samples, to)
    and every at in from + 1..to { not is_kept(samples, at) }
    and samples[from + 1..to].count(sample => sample.time < samples[from].time) >= 10
}

spec fn restarts_before(samples: [Sample], end: Int) -> Bool {
  any to in 0..end {
    any from in 0..to { restarts_between(samples, from, to) }
  }
}

pub fn read(
  file: [u8],
  layout: Layout = Layout {},
  elevation: Elevation = 0,
  row_limit: Size = max_rows,
) -> FlightLog {
  // Exactly which logs are refused, and which rows are kept.
  spec lines = log_table.rows_in(file)
  spec found = log_table.find(file, layout.choice())
  spec units = Units { time: layout.time_unit, reading: layout.reading_unit, elevation }
  claim if found is some(Table { columns, start }) {
    readable = samples_on(lines[start..], columns, units)
    accepted = kept(readable, readable.size)
    if lines.size - start > row_limit {
      fails :too_many_rows
    } else if restarts_before(readable, readable.size) {
      fails :clock_restarted(_)
    } else if accepted.size < 2 {
      fails :too_few_samples
    } else {
      succeeds
        and result.samples == accepted
        and result.skipped.size == lines.size - start - accepted.size
    }
  } else {
    fails :no_header
  }

  claim if succeeds { result.is_of_heights == layout.reading_unit.is_height }

  // A row whose time is in its place is never lost, however bad the other rows are.
  claim if succeeds and found is some(Table { columns, start }) {
    readable = samples_on(lines[start..], columns, units)
    every at in 0..readable.size {
      if is_in_place(readable, at) { result.samples.has(readable[at]) }
    }
  }

  // No log is accepted with rows from both sides of a restart of its clock.
  claim if succeeds and found is some(Table { columns, start }) {
    readable = samples_on(lines[start..], columns, units)
    not restarts_before(readable, readable.size)
  }

  // A log whose times never go back isn't refused for its clock, however often they repeat.
  claim if found is some(Table { columns, start }) {
    readable = samples_on(lines[start..], columns, units)
    if every i in 1..readable.size { readable[i - 1].time <= readable[i].time } {
      never fails :clock_restarted(_)
    }
  }

  // A good log is accepted whole.
  claim if found is some(Table { columns, start }) and lines.size - start <= row_limit {
    readable = samples_on(lines[start..], columns, units)
    if readable.size >= 2 and is_in_time_order(readable) { succeeds and result.samples == readable }
  }

  Table { columns, start } = log_table.find(file, layout.choice()) else fail Refusal.no_header

  // That's one row more than is allowed.
  rows = log_table.first_rows(file, start + row_limit + 1)
  if rows.size - start > row_limit { fail Refusal.too_many_rows }

  given_in = Units { time: layout.time_unit, reading: layout.reading_unit, elevation }
  var readings = List<Reading>(), skipped = List<Skipped>()
  for i, row in rows[start..] {
    invariant readings.map(reading => reading.sample)
      == samples_on(lines[start..start + i], columns, units)
    invariant readings.size + skipped.size == i

    match parse_row(row.text, columns, given_in) {
      :sample(sample) => readings.push(Reading { line: row.line, sample })
      :skip(reason) => skipped.push(Skipped { line: row.line, reason })
    }
  }

  spec given = samples_on(lines[start..], columns, units)
  prove if is_in_time_order(given) { kept(given, given.size) == given } by {
    keeps_all_in_order(given, given.size)
  }

  prove if every i in 1..given.size { given[i - 1].time <= given[i].time } {
    not restarts_before(given, given.size)
  } by {
    never_goes_back(given, given.size)
  }

  prove every at in 0..given.size {
    if is_in_place(given, at) { kept(given, given.size).has(given[at]) }
  } by {
    keeps_sample_in_place(given, at, given.size)
  }

  samples = accept_in_order(readings, edit skipped)
  if samples.size < 2 { fail Refusal.too_few_samples }
  skipped.sort_by_int(row => row.line)
  FlightLog { samples, skipped, is_of_heights: layout.reading_unit.is_height }
}

type Parsed = sample(Sample) | skip(SkipReason)

// This is for claims, which can't call `parse_row` on each item of a list.
fn sample_on(row: [u8], columns: Columns, units: Units) -> Sample? {
  if parse_row(row, columns, units) is :sample(sample) { sample } else { none }
}

fn parse_row(row: [u8], columns: Columns, units: Units) -> Parsed {
  // A row gives a sample just if it has the table's columns, with a time and a pressure in range.
  spec cells = log_table.cells_of(row, columns.separator)
  claim if (cells.size == columns.count
        or (cells.size == columns.count + 1 and cells[columns.count] == ""))
      and columns.time < cells.size
      and columns.reading < cells.size
      and parse_time(cells[columns.time], columns.separator, units) returns time
      and -10_000_000_000 <= time <= 10_000_000_000
      and parse_pressure(cells[columns.reading], columns.separator, units) returns pressure
      and 1 <= pressure <= 120_000 {
    result is :sample(sample) and sample.time == time and sample.pressure == pressure
  } else {
    result is :skip(_)
  }

  :sample(parse_sample(log_table.cells_of(row, columns.separator), columns, units) catch reason {
    return :skip(reason)
  })
}

fn parse_sample(cells: [Text], columns: Columns, units: Units) -> Sample {
  // In a row that was cut short or run into the next, the cells can't be trusted. But some loggers
  // end each row with a separator.
  has_spare_cell = cells.size == columns.count + 1 and cells[columns.count].is_empty()
  if cells.size != columns.count and not has_spare_cell { fail SkipReason.unreadable }

  time = Time.of(parse_time(cells[columns.time], columns.separator, units))
  pressure = Pressure.of(parse_pressure(cells[columns.reading], columns.separator, units))
  Sample {
    time: time else fail SkipReason.out_of_range,
    pressure: pressure else fail SkipReason.out_of_range,
  }
}

fn parse_time(cell: Str, separator: Separator, units: Units) -> Seconds {
  rounded<Seconds>(parse_number(cell, separator, units.time.power_of_ten))
}

fn parse_pressure(cell: Str, separator: Separator, units: Units) -> Pascals {
  match units.reading {
    :pa => rounded<Pascals>(parse_number(cell, separator))
    :hpa | :mbar => rounded<Pascals>(parse_number(cell, separator, power_of_ten: 2))
    :kpa => rounded<Pascals>(parse_number(cell, separator, power_of_ten: 3))
    :atm => {
      // The product is exact. A float's would round some ties the other way from a log in pascals.
      atmospheres = rounded<Atmospheres>(parse_number(cell, separator))
      one_atmosphere.mul(atmospheres, :half_even) else fail SkipReason.out_of_range
    }
    :m => pressure_above(units.elevation, parse_number(cell, separator))
    :ft => pressure_above(units.elevation, parse_number(cell, separator) * meters_per_foot)
  }
}

// The pressure that a height above the pad stands for.
pub fn pressure_above(elevation: Elevation, meters: F64) -> Pascals {
  rounded<Pascals>(atmosphere.pressure_at(F64(elevation) + meters))
}

fn parse_number(cell: Str, separator: Separator, power_of_ten: Int = 0) -> F64 {
  log_table.scaled_number_in(cell, separator, power_of_ten) else fail SkipReason.unreadable
}

fn rounded<D: Decimal>(number: F64) -> D {
  D.from_float(number, :half_even) else fail SkipReason.out_of_range
}

// Rows aren't sorted, since that would shuffle two flights together if the clock had restarted.
fn accept_in_order(readings: [Reading], edit skipped: List<Skipped>) -> List<Sample> {
  spec given = readings.map(reading => reading.sample)
  claim if restarts_before(given, given.size) {
    fails :clock_restarted(_)
  } else {
    succeeds and result == kept(given, given.size) and is_in_time_order(result)
  }

  claim if succeeds {
    result.size + skipped.size == readings.size + (old skipped).size
  }

  var samples = List<Sample>()

  // The lines since the last accepted row that have an earlier time than it.
  var behind = List<Int>()
  spec var last_at = -1
  for i, reading in readings {
    invariant samples == kept(given, i) and not restarts_before(given, i)
    invariant -1 <= last_at < i and every at in last_at + 1..i { not is_kept(given, at) }
    invariant if last_at < 0 {
      samples.is_empty() and behind.is_empty()
    } else {
      is_kept(given, last_at)
        and samples.last() == given[last_at]
        and behind.size == given[last_at + 1..i].count(sample => sample.time < given[last_at].time)
    }

    previous = samples.last()?.time
    if comes_after(previous, reading.sample.time)
        and not jumps_ahead(previous, reading.sample.time, readings[i + 1..]) {
      prove is_kept(given, i)
      if behind.size >= restart_rows { fail Refusal.clock_restarted(behind[0]) }
      behind.clear()
      spec last_at = i
      samples.push(reading.sample)
    } else {
      prove not is_kept(given, i)
      if previous is some(last) and reading.sample.time < last { behind.push(reading.line) }
      skipped.push(Skipped { line: reading.line, reason: :out_of_order })
    }
  }

  samples
}

// A time that jumps ahead of the next row's is refused too, if the next row would fit without it.
// Otherwise one corrupt time would cost the rest of the flight. A coarse clock repeats the previous
// time, which shows nothing, so those rows are passed over.
fn jumps_ahead(previous: Time?, time: Time, rest: [Reading]) -> Bool {
  next = rest.first_where(reading => reading.sample.time != previous) else return false
  next.sample.time < time and comes_after(previous, next.sample.time)
}

fn comes_after(previous: Time?, time: Time) -> Bool {
  if previous is some(earlier) { earlier < time } else { true }
}

proof fn keeps_sample_in_place(samples: [Sample], at: Int, count: Int) {
  require is_in_place(samples, at), at < count <= samples.size
  claim kept(samples, count).has(samples[at])
  decreases count

  if count > at + 1 { keeps_sample_in_place(samples, at, count - 1) }
}

proof fn keeps_all_in_order(samples: [Sample], count: Int) {
  require is_in_time_order(samples), 0 <= count <= samples.size
  claim kept(samples, count) == samples[..count]
  decreases count

  if count > 0 { keeps_all_in_order(samples, count - 1) }
}

proof fn never_goes_back(samples: [Sample], count: Int) {
  require 0 <= count <= samples.size
  require every i in 1..samples.size { samples[i - 1].time <= samples[i].time }
  claim every j in 0..count {
    every i in 0..j { samples[i].time <= samples[j].time }
  }

  decreases count

  if count > 0 { never_goes_back(samples, count - 1) }
}

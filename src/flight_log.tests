import ./layout { Column }
import ./log_table { Columns }

fn with_rows(rows: [Str]) -> FlightLog { read("time_s,pressure_pa\n{rows.join("\n")}") }

fn at_times(times: [Int]) -> FlightLog {
  read("time_s,pressure_pa\n{times.map(time => "{time},90000").join("\n")}")
}

fn FlightLog.whole_seconds(self) -> List<Int> { @samples.map(sample => sample.time.to_int(:down)) }

test "columns are found by name, in a file as Windows writes it" {
  log = read(
    "\u{feff}# a \"comment\r\n\r\ntemp, Pressure_Pa ,\"TIME_S\"\r\n21,101325,-0.05\r\n21, 1.013e5 ,0.30000000000000004\r\n"
  )
  expect log.samples
    == [Sample { time: -0.05, pressure: 101_325 }, Sample { time: 0.3, pressure: 101_300 }]
  expect log.skipped.is_empty()
}

test "a bad row is skipped, and costs only its own line" {
  (row, reason) = each(
    ("1,high", SkipReason.unreadable),
    ("1", :unreadable),
    ("1,90000,5", :unreadable),
    ("1,NaN", :unreadable),
    ("1,\"90000", :unreadable),
    ("1,90000\r1.5,90000", :unreadable),
    ("1,0", :out_of_range),
    ("1,120000.001", :out_of_range),
    ("1e300,90000", :out_of_range),
    ("0,80000", :out_of_order),
    ("0.0000001,80000", :out_of_order),
    ("-1,90000", :out_of_order),
    ("9999,90000", :out_of_order),
  )
  log = with_rows(["-1,90000", "0,90000", row, "2,90000", "3,90000"])
  expect log.whole_seconds() == [-1, 0, 2, 3]
  expect log.samples.all(sample => sample.pressure == 90_000)
  expect log.skipped == [Skipped { line: 4, reason }]
}

test "bytes that aren't text are skipped" {
  log = read(concat(["time_s,pressure_pa\n0,90000\n1,", [0xff, 0], "\n2,90000"]))
  expect log.whole_seconds() == [0, 2] and log.skipped.size == 1
}

// Without the byte, most of these rows would be samples, with or without one of their digits.
test "a byte that isn't text makes a time or a pressure unreadable, wherever it falls" {
  (start, cell, end) = each(
    ("", "12.25", ",101325"),
    ("12.25,", "101325", ""),
    ("\"", "12.25", "\",101325"),
    ("12.25,\"", "101325", "\""),
  )
  replaced = each(0, 1)
  for code in 0..256 {
    byte = u8(code)
    if byte is ' '..='~' or byte.is_space() { continue }

    for at in 0..=cell.size - replaced {
      row = concat([start, cell.bytes[..at], [byte], cell.bytes[at + replaced..], end])
      log = read(concat(["time_s,pressure_pa\n0,90000\n", row, "\n9999,90000"]))
      expect log.skipped == [Skipped { line: 3, reason: :unreadable }]
    }
  }
}

// These are é and ° as Excel saves them on Windows.
test "other columns are ignored, even if they aren't UTF-8" {
  (e_acute, degree): ([u8; 1], [u8; 1]) = ([0xe9], [0xb0])
  log = read(concat(["time_s,humidit", e_acute, ",pressure_pa\n0,,90000\n1,21", degree, ",90000"]))
  expect log.whole_seconds() == [0, 1] and log.skipped.is_empty()
}

test "a row may have 1 MiB" {
  (longest, too_long) = ("1,90000,".pad_end(1 << 20, 'x'), "2,90000,".pad_end((1 << 20) + 1, 'x'))
  log = read("time_s,pressure_pa,remark\n0,90000,\n{longest}\n{too_long}")
  expect log.whole_seconds() == [0, 1] and log.skipped == [Skipped { line: 4, reason: :unreadable }]
}

test "a clock that restarts doesn't mix two flights" {
  expect at_times([1, 3, 5, 7, 0, 2, 4]).whole_seconds() == [1, 3, 5, 7]
}

// A logger is switched on at 0 s, and writes a row each second, up to `end`.
type RunEnd = Int where 10 <= it <= 40
type Runs = List<RunEnd> where it.size >= 1

// What else may follow a row: a repeat of it, or a row that can't be used.
type Extra = nothing | repeat | header | dropout

// Each run has a pressure of its own, which shows where a sample came from.
test "no log is made of two runs" (ends: Runs, extras: [Extra; 7]) {
  var rows = List<Text>()
  for run, end in ends {
    for time in 0..=end {
      rows.push("{time},{90_000 + run}")
      match extras[time % 7] {
        :nothing => {}
        :repeat => rows.push("{time},{90_000 + run}")
        :header => rows.push("time_s,pressure_pa")
        :dropout => rows.push("{time},0")
      }
    }
  }

  log = read("time_s,pressure_pa\n{rows.join("\n")}") catch refusal {
    expect ends.any(end => end > ends[0])
    expect refusal is :clock_restarted(line) and rows.find("0,90001") == line - 2
    return
  }

  expect log.samples.size == ends[0] + 1 and log.samples.all(sample => sample.pressure == 90_000)
}

fn rows_at_zero(count: Size) -> Text { "0,90000\n".repeat(count) }

test "other skipped rows neither count toward a restart, nor start the count again" {
  other = each("50,90000", "junk", "0,0")
  start = "time_s,pressure_pa\n49,90000\n50,90000\n{rows_at_zero(5)}{other}\n"

  // A row only jumps ahead if the next would fit, so none can come in the middle.
  end = "9999,90000\n51,90000"
  expect read("{start}{rows_at_zero(5)}{end}") fails :clock_restarted(4)
  expect read("{start}{rows_at_zero(4)}{end}").whole_seconds() == [49, 50, 51]
}

test "a restart's line is that of its first earlier row, counting every line of the file" {
  file = "\u{feff}# a\r\ntime_s,pressure_pa\n4,90000\n5,90000\n\n5,90000\n# b\njunk\n0,0\n"
  expect read("{file}{rows_at_zero(10)}6,90000") fails :clock_restarted(10)
}

test "the first place that meets the rule is the one that's reported" {
  rows = "4,90000\n5,90000\n{rows_at_zero(9)}6,90000\n{rows_at_zero(10)}7,90000\n"
  expect read("time_s,pressure_pa\n{rows}{rows_at_zero(20)}8,90000") fails :clock_restarted(14)
}

test "a restart is reported after a missing header and too many rows" {
  rows = "4,90000\n5,90000\n{rows_at_zero(10)}6,90000\n7,90000"
  expect read("time,pressure\n{rows}") fails :no_header
  expect read("time_s,pressure_pa\n{rows}", row_limit: 13) fails :too_many_rows
  expect read("time_s,pressure_pa\n{rows}", row_limit: 14) fails :clock_restarted(4)
}

test "a corrupt first time doesn't cost the flight" {
  expect at_times([500, 1, 2]).whole_seconds() == [1, 2]
}

// How many rows have each time, as they do if a clock is coarser than the sampling.
type Repeats = Int where 1 <= it <= 4
type Ticks = List<Repeats> where it.size >= 2

test "one corrupt time that jumps ahead costs no other row" (ticks: Ticks, position: u16) {
  var times = List<Int>()
  for time, repeats in ticks { times.grow_by(repeats, time) }

  // After the last time has been logged, nothing shows that the clock didn't really jump.
  times.insert(Int(position) % (times.size - ticks[ticks.size - 1] + 1), 1_000_000)
  expect at_times(times).whole_seconds() == List.filled_by(ticks.size, time => time)
}

test "times since 1970 keep their microseconds" {
  log = with_rows(["1799307300.000001,90000", "1799307300.000002,90000"])
  expect log.samples[1].time - log.samples[0].time == 0.000001
}

test "a file that isn't a log is refused" {
  expect read(each("", "0,90000\n1,90000", "time,pressure\n0,90000\n1,90000")) fails :no_header
  expect with_rows(["0,90000", "0,90000", "junk"]) fails :too_few_samples
}

test "skipped rows count toward the limit" {
  file = "time_s,pressure_pa\n0,90000\njunk\n1,90000\n"
  expect read(file, row_limit: 3).samples.size == 2
  expect read(file, row_limit: 2) fails :too_many_rows
}

// The proofs stop at a cell's text, so this is what checks the numbers.
test "a time and a pressure are read as they're written" (time: Time, pressure: Pressure) {
  columns = Columns { separator: ',', time: 1, reading: 0, count: 2 }
  sample = sample_on("{pressure},{time}", columns, Units { time: :s, reading: :pa, elevation: 0 })
    else panic("the row was skipped")
  expect sample.pressure == pressure

  // They're read as floats, which can tell every microsecond apart up to 2^33 s, in the year 2242.
  expect sample.time == time
    or (time.abs() > 8_589_934_592 and (sample.time - time).abs() == 0.000001)
}

test "a log that's in order loses nothing" (steps: List<u8>) {
  var times: List<Int> = [-1, 0]
  for step in steps { times.push(times[times.size - 1] + 1 + step) }
  expect at_times(times).whole_seconds() == times
}

test "each row is accepted or skipped, whatever it holds" (rows: List<List<u8>>) {
  var file = copy "time_s,pressure_pa\n-2,90000\n-1,90000".bytes
  for row in rows {
    file.append(concat(["\n0", row.filter(byte => byte != '\n')]))
  }

  log = read(file)
  expect log.samples.size + log.skipped.size == rows.size + 2
}

// ## Finding the table

fn FlightLog.skipped_lines(self) -> List<Int> { @skipped.map(row => row.line) }

test "the header is the first line with both titles, and lines above it aren't rows" {
  separator = each("\t", ";", ",")
  table = "pressure_pa|time_s|TIME_S\n90000|0|7\njunk\n90000|1|8".replace("|", separator)
  file = "Flight \"7\n\n# a\ntime_s{separator}60\n5{separator}90000\n{table}"
  log = read(file, row_limit: 3)
  expect log.whole_seconds() == [0, 1] and log.skipped_lines() == [8]
  expect read(file, row_limit: 2) fails :too_many_rows
}

test "the header has to be among the first 1,000 lines that aren't blank or comments" {
  (above, table) = ("summary\n\n# a\n".repeat(999), "time_s,pressure_pa\n0,90000\n1,90000")
  expect read("{above}{table}").whole_seconds() == [0, 1]
  expect read("{above}summary\n{table}") fails :no_header
}

test "tabs are tried before semicolons and commas, and every row is split as the header is" {
  (first, later) = each(("\t", ";"), ("\t", ","), (";", ","))
  lines = ["time_s|pressure_pa|a/time_s/pressure_pa", "0|90000|", "a/1/90000", "2|90000|"]
  log = read("title\n{lines.join("\n").replace("|", first).replace("/", later)}")
  expect log.whole_seconds() == [0, 2] and log.skipped_lines() == [4]
}

test "a header that splits at tabs and at commas is split at commas, if rows have numbers that way" {
  expect read("time_s\t,\tpressure_pa\n0,90000\n1,90000").whole_seconds() == [0, 1]
  expect read("time_s\t,\tpressure_pa\n0\t\t90000\n1\t\t90000").whole_seconds() == [0, 1]
}

// An s and a long s are the same letter.
test "default titles in plain ASCII beat another spelling, if a row has numbers under them" {
  titles = "time_\u{17f},time_s,pressure_pa\n"
  expect read("{titles}0,5,90000\n1,6,90000").whole_seconds() == [5, 6]
  expect read("{titles}0,,90000\n1,,90000").whole_seconds() == [0, 1]
}

test "a header is only read plainly on the first line, between commas, and for the default titles" {
  file = "time_\u{17f},time_s,pressure_pa\n0,5,90000\n1,6,90000"
  expect read("# a\n\n{file}", in_columns("TIME_S", "Pressure_Pa")).whole_seconds() == [5, 6]
  expect read("summary\n{file}").whole_seconds() == [0, 1]
  expect read(file.replace(",", ";")).whole_seconds() == [0, 1]
  expect read(file.replace("pressure_pa", "p"), in_columns("time_s", "p")).whole_seconds() == [0, 1]
}

test "a tab at either end of a row marks an empty cell" {
  log = read("a\ttime_s\tpressure_pa\tb\r\n\t0\t90000\t\r\n\t\t\t\n\t1\t90000\r\n\t2\t90000\tx\r\n")
  expect log.whole_seconds() == [0, 2] and log.skipped_lines() == [4]
}

test "a row may have one cell too many, if its last is empty" {
  file = "time_s|pressure_pa\n0|90000|\n1|90000||\n2|90000|5\n3|90000| \r\n|4|90000\n5|\n6|90000"
  log = read(file.replace("|", each("\t", ";", ",")))
  expect log.whole_seconds() == [0, 3, 6] and log.skipped_lines() == [3, 4, 6, 7]
}

test "a decimal point may be a comma with semicolons alone, and thousands have no separator" {
  rows = "time_s|pressure_pa\n0|90000\n\"0,5\"|\"90000,25\"\n0.75|90.000,25\n1.5|90000.5"
  log = read(rows.replace("|", ";"))
  expect log.samples[1] == Sample { time: 0.5, pressure: 90_000.25 } and log.skipped_lines() == [4]
  expect read(rows.replace("|", each("\t", ","))).skipped_lines() == [3, 4]
}

// How a line was split when every log had commas, and its header first.
fn cells_as_before(line: Str) -> List<Text> {
  var rows = csv.rows(line.trim(), ',') catch _ { return [] }
  (rows.pop() else []).map(cell => cell.trim().lower_ascii())
}

table Margin      | text: Str {
  nothing         | ""
  space           | " "
  tab             | "\t"
  carriage_return | "\r"
}

table Remark            | text: Str {
  empty                 | ""
  quoted                | "\"a,b\""
  titles_in_tabs        | "\tpressure_pa\ttime_s\t"
  titles_in_semicolons  | ";pressure_pa;time_s;"
  numbers_in_semicolons | ";80000;5;"
  wide_title            | "\u{a0}time_s"
  long_s                | "time_\u{17f}"
}

data Line { remark: Remark, margins: [Margin; 5], is_quoted: Bool }

fn Line.text(self, time: Str, pressure: Str) -> Text {
  [a, b, c, d, e] = @margins.map(margin => margin.text) else panic("there are five")
  quote = if @is_quoted { "\"" } else { "" }
  "{a}{@remark.text},{b}{time}{c},{d}{quote}{pressure}{quote}{e}"
}

test "a log that begins with the usual header keeps the samples that it always had" (
  header: Line,
  lines: List<Line>,
) {
  var file = header.text("time_s", "pressure_pa"), times = List<Int>()
  titles = cells_as_before(file)
  if titles.size != 3 or titles[1..] != ["time_s", "pressure_pa"] { return }

  for time, line in lines {
    row = line.text("{time}", "90000")
    file.add("\n{row}")
    if cells_as_before(row) is [_, _, pressure] and pressure == "90000" { times.push(time) }
  }

  if times.size < 2 { return }
  log = read(file)
  expect log.whole_seconds() == times and log.samples.all(sample => sample.pressure == 90_000)
  expect log.skipped.size == lines.size - times.size
}

// ## Choosing the columns

fn in_columns(time_column: Column, reading_column: Column) -> Layout {
  Layout { time_column, reading_column }
}

test "titles match in any case and alphabet, and the first of two counts" {
  file = "time_s,pressure_pa\n5,90000\n\" LUFTDRÜCK \";Время;luftdrück\n90000;0;1\n90000;1;1"
  log = read(file, in_columns("ВРЕМЯ", "Luftdrück"))
  expect log.whole_seconds() == [0, 1] and log.samples.all(sample => sample.pressure == 90_000)
  expect read(file, in_columns("Время", "Luftdruck")) fails :no_header
}

test "with numbers, the table starts at the first line with a number in both cells" {
  rows = "Serial|7\n1|2|n/a\n0|a|0|x\n90000|a|1|x\n90000|a|2\n90000|a|3|x|\n90000|a|4|x|y"
  (file, columns) = (rows.replace("|", each("\t", ";", ",")), in_columns("03", "1"))
  log = read(file, columns, row_limit: 5)
  expect log.whole_seconds() == [1, 3] and log.skipped_lines() == [3, 5, 7]
  expect read(file, columns, row_limit: 4) fails :too_many_rows
}

test "a first row with decimal commas is split at its semicolons" {
  log = read("0,5;90000,5\n1,5;90000,5", in_columns("1", "2"))
  expect log.samples[0] == Sample { time: 0.5, pressure: 90_000.5 } and log.samples.size == 2
}

test "the first row has to be among the first 1,000 lines that aren't blank or comments" {
  (above, table) = ("summary\n\n# 1,2\n".repeat(999), "0,90000\n1,90000")
  expect read("{above}{table}", in_columns("1", "2")).whole_seconds() == [0, 1]
  expect read("{above}summary\n{table}", in_columns("1", "2")) fails :no_header
}

// ## Units

fn in_units(row: Str, time: TimeUnit, reading: ReadingUnit) -> Parsed {
  columns = Columns { separator: ';', time: 0, reading: 1, count: 2 }
  parse_row(row, columns, Units { time, reading, elevation: 0 })
}

test "a time and a pressure are converted before they're rounded or checked" {
  cases: List<(Text, TimeUnit, ReadingUnit, Sample)> = [
    ("-1500,5;1013,25678", :ms, :hpa, Sample { time: -1.5005, pressure: 101_325.678 }),
    ("1799307300000001;0.01", :us, :mbar, Sample { time: 1_799_307_300.000001, pressure: 1 }),
    ("2.5E+3;+1.2e000000000000000000000002", :us, :kpa, Sample { time: 0.0025, pressure: 120_000 }),
    ("1e-99999999999999999999;0,5", :ms, :atm, Sample { time: 0, pressure: 50_662.5 }),
    ("1e13;.99998", :ms, :atm, Sample { time: 10_000_000_000, pressure: 101_322.974 }),
  ]
  for (row, time, reading, sample) in cases {
    expect in_units(row, time, reading) == :sample(sample)
  }

  for row in ["1;120.000001", "1;0.0009", "1;1e308", "1.1e13;100"] {
    expect in_units(row, :ms, :kpa) == :skip(:out_of_range)
  }

  expect in_units(each("1;1.2", "1;10", "1;-1"), :s, :atm) == :skip(:out_of_range)
  expect in_units(each("1e;1", ";1", "1;1e1e1", "1;1hPa"), :ms, :hpa) == :skip(:unreadable)
}

// Writes `digits` over 10 to the power of `places`.
fn with_places(digits: Int, places: Size) -> Text {
  padded = digits.zero_pad(places + 1)
  "{padded[..padded.size - places]},{padded[padded.size - places..]}"
}

type Nanoseconds = Int where 0 <= it <= 2_000_000_000_000_000_000
type Millionths = Int where 10 <= it <= 1_184_000

// These have more places than are kept, and many are ties.
test "the same time and pressure give the same sample in every unit" (
  nanoseconds: Nanoseconds,
  of_an_atmosphere: Millionths,
) {
  for step in 0..100 {
    (ticks, millionths) = (nanoseconds + step * 50, of_an_atmosphere + step)
    micropascals = millionths * 101_325
    usual = in_units("{with_places(ticks, 9)};{with_places(micropascals, 6)}", :s, :pa)
    expect usual is :sample(_)
    expect in_units("{with_places(ticks, 6)};{with_places(micropascals, 8)}", :ms, :hpa) == usual
    expect in_units("{with_places(ticks, 3)};{with_places(micropascals, 8)}", :us, :mbar) == usual
    expect in_units("{ticks}e-3;{with_places(micropascals, 9)}", :us, :kpa) == usual
    expect in_units("{ticks}E-6;{with_places(millionths, 6)}", :ms, :atm) == usual
  }
}

test "a height is skipped if its pressure is out of range" {
  height = each("-1e308", "-99999", "-5000", "270000", "999999", "1e308")
  expect in_units("1;{height}", :s, each(ReadingUnit.m, :ft)) == :skip(:out_of_range)
}

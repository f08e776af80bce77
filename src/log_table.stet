// Finds the table in an altimeter's file, and splits its rows into cells.
import csv { Separator }
import ./flight_log
import ./layout { Choice, Layout }
import ./names

// Splitting a row into cells can take 45 times its size.
const max_row_bytes = 1 << 20

// The table has to begin within this many rows.
const rows_searched = 1_000

const default_titles = Layout {}.choice()

const byte_order_mark: Str = "\u{feff}"

// How a row is split, and which of its cells are read.
pub data Columns { separator: Separator, time: Size, reading: Size, count: Size }

// `start` is how many rows come before the first that may hold a sample.
pub data Table { columns: Columns, start: Size }

pub data Row { line: Int, text: [u8] }

// A file's lines, apart from blank ones and comments.
pub spec fn rows_in(file: [u8]) -> [[u8]] {
  lines = (file.strip_prefix(byte_order_mark) else file).parts('\n')
  lines.filter(line => line.trim().size > 0 and line.trim()[0] != '#')
}

// Blank lines and comments aren't rows.
pub fn first_rows(file: [u8], most: Int) -> List<Row> {
  proved require most >= 0
  claim result.size == min(rows_in(file).size, most)
  claim every i, row in result { row.text == rows_in(file)[i] }

  var rows = List<Row>(), line = 0
  for text in (file.strip_prefix(byte_order_mark) else file).split('\n') {
    invariant rows.map(row => row.text)
        + _rest.remaining().filter(each => each.trim().size > 0 and each.trim()[0] != '#')
      == rows_in(file)

    if rows.size >= most { break }
    line += 1
    trimmed = text.trim()
    if trimmed.size > 0 and trimmed[0] != '#' { rows.push(Row { line, text }) }
  }

  rows
}

pub fn find(file: [u8], choice: Choice) -> Table? {
  // It's at the first line that will do, among the first 1,000. A header isn't one of its rows.
  spec lines = rows_in(file)
  claim if result is some(Table { columns, start }) {
    at = if choice is :titles(_, _) { start - 1 } else { start }
    0 <= at < min(lines.size, 1_000)
      and preferred_columns(file, lines[at], choice, is_first: at == 0) == columns
      and every i in 0..at {
        preferred_columns(file, lines[i], choice, is_first: i == 0) is none
      }
  } else {
    every i in 0..min(lines.size, 1_000) {
      preferred_columns(file, lines[i], choice, is_first: i == 0) is none
    }
  }

  for i, row in first_rows(file, rows_searched) {
    if preferred_columns(file, row.text, choice, is_first: i == 0) is some(columns) {
      return Table { columns, start: if choice is :titles(_, _) { i + 1 } else { i } }
    }
  }

  none
}

// A line may fit in several ways. If it's the first, and has the default titles in plain ASCII
// between commas, that way wins, so long as a row has numbers in both of those columns. So it beats
// both another separator, as in "time_s\t,\tpressure_pa", and another spelling, as in
// "time_ſ,time_s,pressure_pa".
fn preferred_columns(file: [u8], row: [u8], choice: Choice, is_first: Bool) -> Columns? {
  spec lines = rows_in(file)
  claim if is_first
      and choice is :titles("time_s", "pressure_pa")
      and columns_at(',', row, choice, :plain_ascii) is some(columns)
      and any i in 0..min(lines.size, 500_001) { has_numbers(cells_of(lines[i], ','), columns) } {
    result == columns
  } else {
    result == columns_on(row, choice)
  }

  general = columns_on(row, choice)
  if not is_first or choice != default_titles { return general }

  // The rows are only searched if it makes a difference, since that can take as long as reading
  // them.
  plain = columns_at(',', row, choice, :plain_ascii) else return general
  if general == plain or has_data(file, plain) { plain } else { general }
}

fn columns_on(row: [u8], choice: Choice) -> Columns? {
  columns_at('\t', row, choice) else columns_at(';', row, choice) else columns_at(',', row, choice)
}

// Which cells count as a title.
type Spelling = any_alphabet | plain_ascii

fn Spelling.key(self, cell: Str) -> Text {
  match self {
    :any_alphabet => names.key(cell)
    :plain_ascii => cell.trim().lower_ascii()
  }
}

fn columns_at(
  separator: Separator,
  row: [u8],
  choice: Choice,
  spelling: Spelling = :any_alphabet,
) -> Columns? {
  spec given = cells_of(row, separator)
  claim if result is some(columns) {
    columns.separator == separator and columns.count == given.size
  }

  // A header has both titles, and the first of each counts.
  claim if choice is :titles(time, reading) {
    titles = given.map(cell => if spelling is :plain_ascii {
      cell.trim().lower_ascii()
    } else {
      names.key(cell)
    })

    if result is some(columns) {
      titles.get(columns.time) == time
        and titles.get(columns.reading) == reading
        and not titles[..columns.time].has(time)
        and not titles[..columns.reading].has(reading)
    } else {
      not titles.has(time) or not titles.has(reading)
    }
  }

  // A first row has a number in both cells.
  claim if choice is :positions(time, reading) {
    if max(time, reading) < given.size
        and number_in(given[time], separator) is not none
        and number_in(given[reading], separator) is not none {
      result is some(columns) and columns.time == time and columns.reading == reading
    } else {
      result is none
    }
  }

  cells = cells_of(row, separator)
  match choice {
    :titles(time, reading) => {
      keys = cells.map(cell => spelling.key(cell))
      Columns {
        separator,
        time: try keys.find(time),
        reading: try keys.find(reading),
        count: cells.size,
      }
    }
    :positions(time, reading) => {
      columns = Columns { separator, time, reading, count: cells.size }
      if has_numbers(cells, columns) { columns } else { none }
    }
  }
}

fn has_data(file: [u8], columns: Columns) -> Bool {
  first_rows(file, flight_log.max_rows + 1)
    .any(row => has_numbers(cells_of(row.text, columns.separator), columns))
}

fn has_numbers(cells: [Text], columns: Columns) -> Bool {
  [columns.time, columns.reading].all(at => {
    cells.get(at) is some(cell) and number_in(cell, columns.separator) is not none
  })
}

// This is a float, because loggers print exponents and more places than are kept.
pub fn number_in(cell: Str, separator: Separator) -> F64? {
  if separator == ';' { cell.trim().replace(",", ".").to_float() } else { cell.trim().to_float() }
}

const exponent_marks = ascii_set("eE")

// Returns a cell's number times a power of ten. That's done to its text, since multiplying a float
// would round it, and the same amount in another unit could then give another sample.
pub fn scaled_number_in(cell: Str, separator: Separator, power_of_ten: Int) -> F64? {
  number = try number_in(cell, separator)
  if power_of_ten == 0 or number == 0.0 { return number }

  (digits, written) = cell.trim().cut_in(exponent_marks)
  exponent = (written else "0").to_int() else panic("a cell's digits can't offset a huge exponent")

  // It's still a number if it has become too large for a float.
  number_in("{digits}e{exponent + power_of_ten}", separator) else number * F64.infinity()
}

spec fn is_plain(row: [u8]) -> Bool {
  1 <= row.size <= 1 << 20
    and every byte in row { byte < 128 and byte != '"' and byte != '\r' and byte != '\n' }
}

// Each row is split by itself, or a stray quote would swallow all of those after it. One that isn't
// CSV has no cells.
pub fn cells_of(row: [u8], separator: Separator) -> List<Text> {
  // A row with no quotes is split at its separators.
  spec bare = if separator == '\t' { row.trim_chars(spaces_but_tab) } else { row.trim() }
  claim if is_plain(bare) {
    result.size == bare.parts(separator).size
      and every i, cell in result { cell == bare.parts(separator)[i] }
  }

  text = without_margins(row, separator)
  if text.size > max_row_bytes { return [] }

  // The other columns may be in any encoding, as when a title has a degree sign.
  var table = csv.rows(text.utf8_lossy(), separator) catch _ { return [] }
  table.pop() else []
}

const spaces_but_tab = ascii_set(" \r\u{c}")

// Between tabs, one at either end of a row marks an empty cell.
fn without_margins(row: [u8], separator: Separator) -> [u8] {
  if separator == '\t' { row.trim_chars(spaces_but_tab) } else { row.trim() }
}

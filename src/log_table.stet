// Finds the table in an altimeter's file, and splits its rows into cells.
import csv

// Splitting a row into cells can take 45 times its size.
const max_row_bytes = 1 << 20

const byte_order_mark: Str = "\u{feff}"

pub data Columns { time: Size, pressure: Size, count: Size }
pub data Row { line: Int, text: [u8] }

// A file's header and rows, which are its lines apart from blank ones and comments.
pub spec fn rows_in(file: [u8]) -> [[u8]] {
  lines = (file.strip_prefix(byte_order_mark) else file).parts('\n').map(line => line.trim())
  lines.filter(line => line.size > 0 and line[0] != '#')
}

// Blank lines and comments aren't rows.
pub fn first_rows(file: [u8], most: Int) -> List<Row> {
  proved require most >= 0
  claim result.size == min(rows_in(file).size, most)
  claim every i, row in result { row.text == rows_in(file)[i] }

  var rows = List<Row>(), line = 0
  for part in (file.strip_prefix(byte_order_mark) else file).split('\n') {
    invariant rows.size <= most
    invariant rows.map(row => row.text) + _rest.remaining()
        .map(each => each.trim())
        .filter(each => each.size > 0 and each[0] != '#')
      == rows_in(file)

    if rows.size >= most { break }
    line += 1
    text = part.trim()
    if text.size > 0 and text[0] != '#' { rows.push(Row { line, text }) }
  }

  rows
}

spec fn is_plain(row: [u8]) -> Bool {
  1 <= row.size <= 1 << 20
    and every byte in row { byte < 128 and byte != '"' and byte != '\r' and byte != '\n' }
}

// Each row is split by itself, or a stray quote would swallow all of those after it. One that isn't
// CSV has no cells.
pub fn cells_of(row: [u8]) -> List<Text> {
  // A row with no quotes is split at its commas.
  claim if is_plain(row) {
    result.size == row.parts(',').size and every i, cell in result { cell == row.parts(',')[i] }
  }

  if row.size > max_row_bytes { return [] }

  // The other columns may be in any encoding, as when a title has a degree sign.
  var table = csv.rows(row.utf8_lossy(), ',') catch _ { return [] }
  table.pop() else []
}

pub fn header_on(row: [u8]) -> Columns? {
  spec titles = cells_of(row).map(cell => cell.trim().lower_ascii())
  claim (result is not none) == (titles.has("time_s") and titles.has("pressure_pa"))
  claim if result is some(Columns { time, pressure, count }) {
    count == titles.size and titles.get(time) == "time_s" and titles.get(pressure) == "pressure_pa"
  }

  names = cells_of(row).map(cell => cell.trim().lower_ascii())
  time = try names.find("time_s")
  pressure = try names.find("pressure_pa")
  Columns { time, pressure, count: names.size }
}

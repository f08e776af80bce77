// What a flier says about their altimeter's file: which columns to read, and their units.
import json { Json }
import sql
import ./names

// A title, or a number from 1, as it was typed.
pub type Column = Text
  where 1 <= it.char_count() <= 100
    and not it.char_list().any(c => c.is_unsafe_to_print())
    and it.parse_size_clamped() != 0

pub table TimeUnit | power_of_ten: Int {
  s                | 0
  ms               | -3
  us               | -6
}

pub table ReadingUnit | symbol: Str | is_height: Bool {
  pa                  | "Pa"        | false
  hpa                 | "hPa"       | false
  mbar                | "mbar"      | false
  kpa                 | "kPa"       | false
  atm                 | "atm"       | false
  m                   | "m"         | true
  ft                  | "ft"        | true
}

pub ReadingUnit is Shown {
  fn text(self) -> Text { @symbol }
}

// So it's saved and shown by its symbol.
pub ReadingUnit is FromText {
  fn read(text: Str) -> ReadingUnit? {
    ReadingUnit.all.first_where(unit => unit.symbol.equals_no_case_ascii(text))
  }
}

pub data Layout {
  time_column: Column = "time_s",
  time_unit: TimeUnit = :s,
  reading_column: Column = "pressure_pa",
  reading_unit: ReadingUnit = :pa,
}

pub Layout is Json
pub Layout is sql.Row

// Titles are given by their `names.key`, and positions count from 0.
pub type Choice = titles(time: Text, reading: Text) | positions(time: Size, reading: Size)

pub fn Layout.choice(self) -> Choice {
  if position(@time_column) is some(time) and position(@reading_column) is some(reading) {
    :positions(time, reading)
  } else {
    :titles(names.key(@time_column), names.key(@reading_column))
  }
}

// Whether they're two different titles, or two different numbers.
pub fn Layout.has_two_columns(self) -> Bool {
  match (position(@time_column), position(@reading_column)) {
    (none, none) => names.key(@time_column) != names.key(@reading_column)
    // Numbers that are too large for a Size have the same position, so this goes by their digits.
    (some(_), some(_)) =>
      @time_column.trim_start_chars("0") != @reading_column.trim_start_chars("0")
    else => false
  }
}

fn position(column: Column) -> Size? { Size.of(try column.parse_size_clamped() - 1) }

// How a time is shown to people. What's saved, and a flight's JSON, keep every microsecond.
import ./flight_log { Seconds }

pub type Hundredths = Decimal(2)

spec fn microseconds(time: Hundredths) -> Int { time.units * 10_000 }

pub fn rounded(time: Seconds) -> Hundredths {
  // It's the nearest hundredth, and a tie goes away from zero.
  spec added = microseconds(result) - time.units
  claim if time >= 0 { -5_000 < added <= 5_000 } else { -5_000 <= added < 5_000 }

  Hundredths.from_decimal(time, :half_up) else panic("a time fits with fewer places")
}

// The time for a spreadsheet's row, given those of the rows on either side. Rows' times have to
// strictly increase, so one that would be rounded to the same as a neighbor's is left as it is.
pub fn for_row(previous: Seconds?, time: Seconds, next: Seconds?) -> Text {
  shown = rounded(time)
  is_shared =
    previous.map(other => rounded(other)) == shown or next.map(other => rounded(other)) == shown
  if is_shared and time % 0.01 != 0 { time.text().without_trailing_zeros() } else { shown.text() }
}

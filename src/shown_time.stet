// How a time is shown to people. What's saved, and a flight's JSON, keep every microsecond.
import ./flight_log { Seconds }

pub type Hundredths = Decimal(2)

spec fn microseconds(time: Hundredths) -> Int { time.units * 10_000 }

pub fn rounded(time: Seconds) -> Hundredths {
  // It's the nearest hundredth, and a tie goes away from zero.
  spec added = microseconds(result) - time.units
  claim if time >= 0 { -5_000 < added <= 5_000 } else { -5_000 <= added < 5_000 }

  Hundredths.from_decimal(time, :half_up) else panic("a time fits with fewer places")
}

// The time for a spreadsheet's row, given those of the rows on either side. Rows' times have to
// strictly increase, so one that would be rounded to the same as a neighbor's is left as it is.
pub fn for_row(previous: Seconds?, time: Seconds, next: Seconds?) -> Text {
  spec value = row_microseconds(previous, time, next)
  claim if value % 10_000 == 0 {
    any hundredths: Hundredths {
      result == hundredths.text() and microseconds(hundredths) == value
    }
  } else {
    result == time.text().without_trailing_zeros() and time.units == value
  }

  shown = rounded(time)
  is_shared =
    previous.map(other => rounded(other)) == shown or next.map(other => rounded(other)) == shown
  if is_shared and time % 0.01 != 0 { time.text().without_trailing_zeros() } else { shown.text() }
}

spec fn row_microseconds(previous: Seconds?, time: Seconds, next: Seconds?) -> Int {
  if rounds_alike(time, previous) or rounds_alike(time, next) {
    time.units
  } else {
    microseconds(rounded(time))
  }
}

spec fn rounds_alike(time: Seconds, neighbor: Seconds?) -> Bool {
  neighbor is some(other) and rounded(other) == rounded(time)
}

// No row repeats the time of the one before it or goes back, however close their samples are.
pub proof fn rows_strictly_increase(
  previous: Seconds?,
  first: Seconds,
  second: Seconds,
  next: Seconds?,
) {
  require first < second

  claim row_microseconds(previous, first, second) < row_microseconds(first, second, next)
}

// No row's time is more than 0.005 s from its sample's.
pub proof fn row_is_near_its_sample(previous: Seconds?, time: Seconds, next: Seconds?) {
  claim -5_000 <= row_microseconds(previous, time, next) - time.units <= 5_000
}

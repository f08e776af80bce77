// How a time is shown to people. What's saved, and a flight's JSON, keep every microsecond.
import ./flight_log { Seconds }

pub type Hundredths = Decimal(2)

spec fn microseconds(time: Hundredths) -> Int { time.units * 10_000 }

pub fn rounded(time: Seconds) -> Hundredths {
  // It's the nearest hundredth, and a tie goes away from zero.
  spec added = microseconds(result) - time.units
  claim if time >= 0 { -5_000 < added <= 5_000 } else { -5_000 <= added < 5_000 }

  Hundredths.from_decimal(time, :half_up) else panic("a time fits with fewer places")
}

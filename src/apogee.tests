// `motion` has a character for each altitude: + for climbing, 0 for level, - for descending, ! for
// descending inside a spike, and L for descending in the lockout. The raw altitudes are level,
// unless given.
fn find_in(altitudes: [Int], motion: Str, needed: DescentSamples = 3, raw: [Int] = []) -> Apogee? {
  points = List.filled_by(altitudes.size, i => Point {
    time: Seconds(i),
    raw_altitude: Meters(if raw.is_empty() { 9_999 } else { raw[i] }),
    altitude: Meters(altitudes[i]),
    velocity: match motion[i] {
      '+' => 0.01
      '0' => 0
      else => -0.01
    },
    in_spike: motion[i] == '!',
    in_lockout: motion[i] == 'L',
  })

  find(points, needed, 10)
}

test "the Nth descending sample confirms the highest point before it" {
  expect find_in([0, 50, 90, 80, 70], "+++--") is none
  expect find_in([0, 50, 90, 80, 70, 60], "+++---") == Apogee { peak: 2, confirmed: 5 }
  expect find_in([0, 50, 90, 80], "+++-", needed: 1) == Apogee { peak: 2, confirmed: 3 }
}

test "a climbing, level, spiking or locked-out sample ends the count" {
  motion = "+--{each("+", "0", "!", "L")}---"
  expect find_in([50, 49, 48, 60, 59, 58, 57], motion) == Apogee { peak: 3, confirmed: 6 }
}

test "a spike can't start a count, however long it is" {
  expect find_in([50, 40, 30, 20, 19, 18], "+!!!--") is none
}

test "noise on the pad isn't a descent" {
  expect find_in([1, 0, 0, -1, 9, 8, 7, 6], "----+---") is none
  expect find_in([1, 0, 0, -1, 10, 8, 7, 6], "----+---") == Apogee { peak: 4, confirmed: 7 }
}

test "a rise under a third of the highest trusted altitude isn't the flight" {
  expect find_in([30, 20, 10, 0, 91, 80, 70, 60], "+---+---") == Apogee { peak: 4, confirmed: 7 }
  expect find_in([30, 20, 10, 0, 91], "+---+") is none
}

test "a rise of a third of the highest trusted altitude is the flight, whatever follows" {
  expect find_in([30, 20, 10, 0, 90, 80, 70, 60], "+---+---") == Apogee { peak: 0, confirmed: 3 }
}

test "a spike or the lockout doesn't raise the height that a flight has to reach" {
  motion = "+---{each("!", "L")}"
  expect find_in([30, 20, 10, 0, 9_000], motion) == Apogee { peak: 0, confirmed: 3 }
}

test "a point in a spike or the lockout can still reach that height, and be the apogee" {
  motion = "+{each("!", "L")}---"
  expect find_in([0, 900, 80, 70, 60], motion) == Apogee { peak: 1, confirmed: 4 }
}

test "there's no apogee if every point is in a spike or the lockout" {
  expect find_in([50, 90, 80, 70, 60], "!!LLL") is none
}

test "the first of equal heights is the apogee, and nothing from the confirmation on counts" {
  expect find_in([50, 90, 90, 80, 95, 200], "++---+") == Apogee { peak: 1, confirmed: 4 }
}

fn confirmed_in(raw: [Int], motion: Str, needed: DescentSamples = 3) -> Size? {
  find_in(List.filled(raw.size, 50), motion, needed, raw)?.confirmed
}

test "if the raw altitude rose across N points, those that end one later are tried" {
  expect confirmed_in([0, 5, 6, 7, 8, 6, 9], "+------") == 5
  expect confirmed_in([0, 5, 9, 4, 9], "+----") == 3
  expect confirmed_in([0, 5, 1, 6], "+---") is none
}

test "if it ends where it began, the next trusted point that differs decides" {
  expect confirmed_in([0, 5, 9, 5, 5, 4], "+---++") == 3
  expect confirmed_in([0, 5, 5, 5, 5, 6, 4], "+---+++") is none
  expect confirmed_in([0, 5, 5, 5, 5, 5], "+-----") == 3

  motion = "+---{each("!", "L")}+"
  expect confirmed_in([0, 5, 5, 5, 9, 4], motion) == 3
  expect confirmed_in([0, 5, 5, 5, 1, 6], motion) is none
}

test "points can confirm a descent into a level stretch that barred earlier ones" {
  expect confirmed_in([0, 5, 9, 5, 5, 6], "+----+") == 4
}

test "one point alone is judged by the next that differs" {
  expect confirmed_in([0, 5, 6, 6, 4], "+----", needed: 1) == 2
}

test "no points have no apogee" { expect find_in([], "") is none }

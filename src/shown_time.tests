test "a time is rounded to the nearest hundredth, and away from zero if it's halfway" {
  cases: List<(Seconds, Text)> = [
    (11, "11.00"),
    (11.1, "11.10"),
    (11.204999, "11.20"),
    (0.005, "0.01"),
    (1.005, "1.01"),
    (-0.005, "-0.01"),
    (-0.095, "-0.10"),
    (-0.004999, "0.00"),
    (9_999_999_999.995, "10000000000.00"),
    (-10_000_000_000, "-10000000000.00"),
  ]
  for (time, shown) in cases { expect rounded(time).text() == shown }
}

fn column(times: [Seconds]) -> List<Text> {
  List.filled_by(times.size, i => for_row(times.get(i - 1), times[i], times.get(i + 1)))
}

test "only the rows that would share a hundredth keep their own times" {
  expect column([0.899, 0.996, 1, 1.004999, 1.005, 1.1])
    == ["0.90", "0.996", "1.00", "1.004999", "1.01", "1.10"]
  expect column([-0.005, -0.004, 0.004, 0.005]) == ["-0.01", "-0.004", "0.004", "0.01"]
  expect column([0.005, 0.014999]) == ["0.005", "0.014999"]
  expect column([-0.000001, 0, 0.000001]) == ["-0.000001", "0.00", "0.000001"]
}

type Step = Int where 1 <= it <= 12_000

test "shown times strictly increase, and each is within 0.005 s" (start: i16, steps: List<Step>) {
  var times: List<Seconds> = [
    Seconds(each(0, 1_799_336_400, -9_999_999_000)) + Seconds.units(start),
  ]
  for i, step in steps { times.push(times[i] + Seconds.units(step)) }

  shown = column(times).map(text => Seconds.read(text) else panic("{text} isn't a time"))
  for i in 0..times.size { expect (shown[i] - times[i]).abs() <= 0.005 }
  for i in 1..times.size { expect shown[i - 1] < shown[i] }
}

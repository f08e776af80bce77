test "a time is rounded to the nearest hundredth, and away from zero if it's halfway" {
  cases: List<(Seconds, Text)> = [
    (11, "11.00"),
    (11.1, "11.10"),
    (11.204999, "11.20"),
    (0.005, "0.01"),
    (1.005, "1.01"),
    (-0.005, "-0.01"),
    (-0.095, "-0.10"),
    (-0.004999, "0.00"),
    (9_999_999_999.995, "10000000000.00"),
    (-10_000_000_000, "-10000000000.00"),
  ]
  for (time, shown) in cases { expect rounded(time).text() == shown }
}

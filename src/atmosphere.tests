test "altitudes match the standard's published table" {
  (altitude, pressure) = each(
    (-500.0, 107_478.0),
    (0.0, 101_325.0),
    (1_000.0, 89_874.6),
    (5_000.0, 54_019.9),
    (10_000.0, 26_436.3),
    (15_000.0, 12_044.6),
    (25_000.0, 2_511.02),
    (40_000.0, 277.522),
    (50_000.0, 75.9448),
    (60_000.0, 20.3143),
  )
  expect (altitude_at(pressure) - altitude).abs() < 0.1
}

test "the layers join up, and each conversion undoes the other" {
  for meters in -1_000..=85_000 by 10 {
    altitude = F64(meters)
    expect (altitude_at(pressure_at(altitude)) - altitude).abs() < 0.01
    expect (altitude_at(pressure_at(altitude - 0.001) * 0.999999) - altitude).abs() < 0.02
  }
}

import random

test "a coast under gravity is followed without lag, even at an uneven rate" {
  var filter = Filter(0.0, 1.0), time = 0.0
  for i in 0..300 {
    elapsed = [0.01, 0.05, 0.09][i % 3]
    time += elapsed
    filter.step(elapsed, 100.0 * time - 4.9 * time * time, 1.0)
    if time < 6.0 { continue }
    expect (filter.altitude() - (100.0 * time - 4.9 * time * time)).abs() < 0.01
    expect (filter.velocity() - (100.0 - 9.8 * time)).abs() < 0.05
  }
}

test "noise is smoothed" {
  var rng = random.new(1), filter = Filter(50.0, 1.0), measured = 0.0, filtered = 0.0
  for _ in 0..2_000 {
    noise = rng.float() * 3.0 - 1.5
    filter.step(0.01, 50.0 + noise, 1.0)
    measured += noise * noise
    filtered += (filter.altitude() - 50.0).powi(2)
  }

  expect filtered < measured / 9.0
}

// The steady state of this model has a closed form, in which ω⁶ = jerk density / (error² × dt).
test "the variances settle where the theory says" {
  var filter = Filter(0.0, 1.0)
  for _ in 0..100_000 { filter.step(0.0001, 0.0, 1.0) }
  omega = 10.0
  expect (filter.covariance[0][0] / (2.0 * omega * 0.0001) - 1.0).abs() < 0.01
  expect (filter.covariance[1][1] / (3.0 * omega.powi(3) * 0.0001) - 1.0).abs() < 0.01
  expect (filter.covariance[2][2] / (2.0 * omega.powi(5) * 0.0001) - 1.0).abs() < 0.01
}

test "after a long gap, the velocity is the average across it" {
  var filter = Filter(1_000.0, 1.0)
  filter.step(100.0, 400.0, 1.0)
  expect filter.altitude() == 400.0 and filter.velocity() == -6.0
}

test "a second is a gap in a fast log, but not in a slow one, or where the readings are rough" {
  (usual_step, error, is_gap) = each((0.01, 1.0, true), (1.0, 1.0, false), (0.01, 100.0, false))
  var filter = Filter(0.0, error)
  filter.step(usual_step, 0.0, error)
  filter.step(1.0, 30.0, error)
  expect (filter.altitude() == 30.0 and filter.velocity() == 30.0) == is_gap
}

test "variances stay positive, however the gaps and the errors vary" (steps: List<(u8, u8, u16)>) {
  var filter = Filter(0.0, 1.0)
  for (gap, error, altitude) in steps {
    filter.step(10.0.powi(Int(gap) % 9 - 6), F64(altitude), 10.0.powi(Int(error) % 6))
    for i in 0..3 { expect filter.covariance[i][i] > 0.0 }
  }
}

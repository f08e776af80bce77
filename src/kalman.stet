// A Kalman filter for vertical motion. Its state is altitude, velocity and acceleration, in meters
// and seconds. Without the acceleration, its velocity would lag all through the coast to apogee.

type Vector = [F64; 3]
type Matrix = [Vector; 3]

pub type Filter { state: Vector, covariance: Matrix, shortest_step: F64 = F64.infinity() }

// The spectral density of the random jerk, in m²/s⁵. With more, the filter follows ignition and
// burnout more closely, and its velocity is noisier. With this, it settles in about a second.
const jerk_density = 100.0

// After a longer gap the old state says nothing, and its variance would swamp a float's precision.
const longest_prediction = 10.0

// `error` is the standard deviation of the measured altitude.
pub fn Filter.new(altitude: F64, error: F64, velocity: F64 = 0.0) -> Filter {
  // A log may begin after launch, so the velocity and the acceleration are only guesses.
  (velocity_error, acceleration_error) = (20.0, 20.0)
  Filter {
    state: [altitude, velocity, 0.0],
    covariance: [
      [error * error, 0.0, 0.0],
      [0.0, velocity_error * velocity_error, 0.0],
      [0.0, 0.0, acceleration_error * acceleration_error],
    ],
  }
}

pub fn Filter.altitude(self) -> F64 { @state[0] }
pub fn Filter.velocity(self) -> F64 { @state[1] }

// Takes in an altitude that was measured `elapsed` seconds after the last.
pub fn Filter.step(edit self, elapsed: F64, altitude: F64, error: F64) {
  require elapsed > 0.0, error > 0.0

  @shortest_step = min(@shortest_step, elapsed)
  if @is_gap(elapsed, error) {
    restarted = Filter(altitude, error, velocity: (altitude - @altitude()) / elapsed)
    self = Filter { ..restarted, shortest_step: @shortest_step }
    return
  }

  @predict(elapsed)
  @correct(altitude, error)
}

// Thrust and drag change so fast that a prediction across missing rows can make a climbing rocket
// seem to fall. A slow logger's own steps aren't gaps. Where the readings are rougher, it takes
// longer for the average velocity to be the better guess.
fn Filter.is_gap(self, elapsed: F64, error: F64) -> Bool {
  elapsed > longest_prediction or (elapsed > 4.0 * @shortest_step and elapsed > 0.5 * error.sqrt())
}

fn Filter.predict(edit self, dt: F64) {
  motion: Matrix = [[1.0, dt, dt * dt / 2.0], [0.0, 1.0, dt], [0.0, 0.0, 1.0]]
  jerk: Matrix = [
    [dt.powi(5) / 20.0, dt.powi(4) / 8.0, dt.powi(3) / 6.0],
    [dt.powi(4) / 8.0, dt.powi(3) / 3.0, dt * dt / 2.0],
    [dt.powi(3) / 6.0, dt * dt / 2.0, dt],
  ]

  // The covariance is symmetric, so only half is worked out, and rounding can't make it lopsided.
  @state = times(motion, @state)
  moved = [
    times(@covariance, motion[0]),
    times(@covariance, motion[1]),
    times(@covariance, motion[2]),
  ]
  for i in 0..3 {
    for j in i..3 {
      @covariance[i][j] = dot(motion[i], moved[j]) + jerk_density * jerk[i][j]
      @covariance[j][i] = @covariance[i][j]
    }
  }
}

fn Filter.correct(edit self, altitude: F64, error: F64) {
  with_altitude = @covariance[0]
  innovation = altitude - @state[0]
  innovation_variance = with_altitude[0] + error * error
  for i in 0..3 {
    @state[i] += with_altitude[i] / innovation_variance * innovation
    for j in 0..3 {
      @covariance[i][j] -= with_altitude[i] * with_altitude[j] / innovation_variance
    }
  }
}

fn dot(a: Vector, b: Vector) -> F64 { a[0] * b[0] + a[1] * b[1] + a[2] * b[2] }

fn times(matrix: Matrix, vector: Vector) -> Vector {
  [dot(matrix[0], vector), dot(matrix[1], vector), dot(matrix[2], vector)]
}

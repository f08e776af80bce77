// The tests that run the whole server are in scenes/, with a file for each subject.

// To a request, a 25th of the CPU time is the same as a machine that's 25 times slower.
pub fn main_on_slow_machine() -> u8 {
  serve(cpu: 10ms) catch e { panic("the server didn't start: {e}") }
  0
}

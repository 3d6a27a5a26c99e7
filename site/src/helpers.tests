import ./suite { Run }

// A run whose times are given in seconds.
pub fn run_of(name: Str, seconds: [(Str, Int)]) -> Run {
  var run = Run { name }
  for (test, time) in seconds { run.times[test] = time * 1000 }
  run
}

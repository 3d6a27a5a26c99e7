// Says how long each test is likely to take, and how far that can be trusted.
import ./durations { Millis }
import ./suite { Run }

// The estimate for a test in a suite where nothing at all has been timed.
const default_estimate: Millis = 30_000

// Where a forecast comes from. All but the first are estimates.
pub table Basis | explanation: Str {
  measured      | "the average of its runs"
  guess         | "your own guess"
  neighbors     | "the median of the timed tests in its folder or file"
  whole_suite   | "the median of all the timed tests"
  default       | "a default, since nothing has been timed"
}

// `spread` is a standard deviation, in milliseconds.
pub data Forecast { expected: Millis, spread: F64, basis: Basis }

pub fn Forecast.is_estimate(self) -> Bool { @basis != :measured }

// A test is erratic if its time typically strays by a quarter, and by enough to notice.
pub fn Forecast.is_erratic(self) -> Bool {
  not @is_estimate() and @spread >= max(1000.0, F64(@expected) / 4.0)
}

// The typical times that estimates are taken from.
pub type Medians { by_folder: Map<Text, Millis>, overall: Millis? }

pub fn Medians.new(runs: [Run]) -> Medians {
  var samples = Map<Text, List<Millis>>()
  for run in runs {
    for name, time in run.times {
      if time is some(millis) { samples.get_or_insert(name, []).push(millis) }
    }
  }

  var averages = Map<Text, List<Millis>>()
  for name, times in samples {
    averages.get_or_insert(folder_of(name), []).push(average(times))
  }

  Medians {
    by_folder: Map.of_pairs(averages.filter_map((folder, times) => (folder, try median(times)))),
    overall: median(averages.values().flatten()),
  }
}

// The part of a name before its last "::", or else before its last "/".
fn folder_of(name: Str) -> Text {
  separator = if name.contains("::") { "::" } else { "/" }
  var parts: List<Text> = name.split_text(separator).map(part => "{part}")
  _ = parts.pop()
  parts.join(separator)
}

// Of two in the middle this takes the slower, since too low an estimate does more harm.
fn median(times: [Millis]) -> Millis? { times.sorted().get(times.size / 2) }

fn average(times: [Millis]) -> Millis {
  require not times.is_empty()

  times.sum(time => Int(time)) / times.size
}

fn standard_deviation(times: [Millis]) -> F64 {
  if times.size < 2 { return 0.0 }
  middle = F64(average(times))
  (times.sum(time => (F64(time) - middle).pow(2.0)) / F64(times.size - 1)).sqrt()
}

// `history` has the test's time in each run, or none where it wasn't timed.
pub fn forecast(name: Str, history: [Millis?], guess: Millis?, medians: Medians) -> Forecast {
  claim (result.basis != :measured) == (every time in history { time is none })

  times = history.filter_map(time => time)
  if not times.is_empty() {
    return Forecast {
      expected: average(times),
      spread: standard_deviation(times),
      basis: :measured,
    }
  }

  if guess is some(time) { return estimate(time, :guess) }
  if medians.by_folder.get(folder_of(name)) is some(time) { return estimate(time, :neighbors) }
  if medians.overall is some(time) { return estimate(time, :whole_suite) }
  estimate(default_estimate, :default)
}

// An estimate could easily be off by half, so a split leaves room for that.
fn estimate(expected: Millis, basis: Basis) -> Forecast {
  Forecast { expected, spread: F64(expected) / 2.0, basis }
}

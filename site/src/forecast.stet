// Says how long each test is likely to take, and how far that can be trusted.
import ./durations { Millis }
import ./suite { Run }

// The estimate for a test in a suite where nothing at all has been timed.
const default_estimate: Millis = 30_000

// Many tests take next to no time, so a median can be as good as free. It's raised to this, or to
// the suite's average test if that's less.
const highest_floor: Millis = 1000

// Where a forecast comes from. All but the first are estimates.
pub table Basis | explanation: Str {
  measured      | "the average of its runs"
  guess         | "your own guess"
  neighbors     | "the median of the timed tests in its folder or file"
  whole_suite   | "the median of all the timed tests"
  floor         | "the least that this suite allows, since the median is lower"
  default       | "a default, since nothing has been timed"
}

// `spread` is a standard deviation, in milliseconds.
pub data Forecast { expected: Millis, spread: F64, basis: Basis }

pub fn Forecast.is_estimate(self) -> Bool { @basis != :measured }

// A test is erratic if its time typically strays by a quarter, and by enough to notice.
pub fn Forecast.is_erratic(self) -> Bool {
  not @is_estimate() and @spread >= max(1000.0, F64(@expected) / 4.0)
}

// A test that some run has timed.
pub data Timed { name: Text, folder: Text, average: Millis }

pub fn timed_tests(runs: [Run]) -> List<Timed> {
  claim are_the_timed_tests(runs, result)

  var timed = List<Timed>()
  names = Set.of(runs.flat_map(run => run.times.keys()))
  prove every run in runs {
    every name, _ in run.times { names.has(name) }
  }

  for name in names {
    invariant timed.all_distinct(test => test.name)
      and every test in timed { not _rest.has(test.name) and test.is_from(runs) }
    invariant every done in names {
      _rest.has(done)
        or (every run in runs { run.time_of(done) is none })
        or any test in timed { test.name == done }
    }

    times = runs.filter_map(run => run.time_of(name))
    if not times.is_empty() {
      timed.push(Timed { name, folder: folder_of(name), average: average(times) })
    }
  }

  timed
}

// Each timed test is there once, with its own average, however many runs timed it.
pub spec fn are_the_timed_tests(runs: [Run], timed: [Timed]) -> Bool {
  has_them_all = every run in runs {
    every name, time in run.times {
      time is none or any test in timed { test.name == name }
    }
  }

  has_them_all
    and timed.all_distinct(test => test.name)
    and every test in timed { test.is_from(runs) }
}

pub spec fn Timed.is_from(self, runs: [Run]) -> Bool {
  @folder == folder_of(@name) and is_average(runs.filter_map(run => run.time_of(@name)), @average)
}

// The typical times that estimates are taken from.
pub type Medians {
  pub readonly timed: List<Timed>,
  by_folder: Map<Text, Millis>,
  overall: Millis?,
  floor: Millis,
}
  claim every test in @timed { @by_folder.has(test.folder) }
  claim every folder, time in @by_folder {
    is_median(@timed.filter(test => test.folder == folder), time)
  }
  claim if @overall is some(time) { is_median(@timed, time) } else { @timed.is_empty() }
  claim @timed.is_empty() or @floor == floor_for(@timed)

pub fn Medians.new(runs: [Run]) -> Medians {
  claim are_the_timed_tests(runs, result.timed)

  timed = timed_tests(runs)
  var by_folder = Map<Text, Millis>()
  for folder, tests in timed.group_by(test => test.folder) { by_folder[folder] = median(tests) }
  if timed.is_empty() {
    return Medians { timed, by_folder, overall: none, floor: highest_floor }
  }

  floor = min(Int(highest_floor), timed.sum(test => Int(test.average)) / timed.size)
  Medians { timed, by_folder, overall: median(timed), floor }
}

pub spec fn floor_for(timed: [Timed]) -> Int {
  min(1000, timed.sum(test => Int(test.average)) / max(1, timed.size))
}

// The part of a name before its last "::", or else before its last "/".
pub fn folder_of(name: Str) -> Str {
  claim if name.contains("::") {
    name.starts_with(result + "::") and not name.bytes[result.size + 2..].contains("::")
  } else if name.contains("/") {
    name.starts_with(result + "/") and not name.bytes[result.size + 1..].contains("/")
  } else {
    result == ""
  }

  (folder, rest) = name.cut_last_text(if name.contains("::") { "::" } else { "/" })
  if rest is none { "" } else { folder }
}

// At most half of the tests are quicker, and fewer than half are slower. So of two in the middle
// it's the slower, since too low an estimate does more harm.
pub spec fn is_median(tests: [Timed], time: Int) -> Bool {
  tests.count(test => test.average < time) * 2 <= tests.size
    and tests.count(test => test.average > time) * 2 < tests.size
}

fn median(tests: [Timed]) -> Millis {
  require not tests.is_empty()
  claim is_median(tests, result)

  tests.sorted_by(test => test.average)[tests.size / 2].average
}

// An average is rounded down to a whole millisecond.
pub spec fn is_average(times: [Millis], average: Int) -> Bool {
  times.size > 0 and average == times.sum(time => Int(time)) / times.size
}

fn average(times: [Millis]) -> Millis {
  require not times.is_empty()
  claim is_average(times, result)

  times.sum(time => Int(time)) / times.size
}

fn standard_deviation(times: [Millis]) -> F64 {
  if times.size < 2 { return 0.0 }
  middle = F64(average(times))
  (times.sum(time => (F64(time) - middle).pow(2.0)) / F64(times.size - 1)).sqrt()
}

// A forecast comes from the closest thing that's known, and its basis says which that was.
pub spec fn Forecast.follows_from(
  self,
  history: [Millis?],
  guess: Millis?,
  folder: Str,
  timed: [Timed],
) -> Bool {
  if any time in history { time is not none } {
    return @basis == :measured and is_average(history.filter_map(time => time), @expected)
  }

  if guess is some(time) { return @basis == :guess and @expected == time }
  neighbors = timed.filter(test => test.folder == folder)
  if not neighbors.is_empty() {
    return @is_typical_of(neighbors, :neighbors, floor_for(timed))
  }

  if not timed.is_empty() { return @is_typical_of(timed, :whole_suite, floor_for(timed)) }
  @basis == :default and @expected == 30_000
}

// It's these tests' median, unless that's below the floor.
pub spec fn Forecast.is_typical_of(self, tests: [Timed], source: Basis, floor: Int) -> Bool {
  if @basis == :floor {
    @expected == floor and any median in 0..floor { is_median(tests, median) }
  } else {
    @basis == source and @expected >= floor and is_median(tests, @expected)
  }
}

// `history` has the test's time in each run, or none where it wasn't timed.
pub fn forecast(name: Str, history: [Millis?], guess: Millis?, medians: Medians) -> Forecast {
  claim (result.basis != :measured) == (every time in history { time is none })
  claim result.follows_from(history, guess, folder_of(name), medians.timed)

  // The page never supposes that a new test is quicker than every test that has been timed.
  claim if result.is_estimate() and guess is none {
    medians.timed.is_empty() or any test in medians.timed { test.average <= result.expected }
  }

  // Nor is it as good as free. It counts for a second, or else for its share of the suite's time.
  claim if result.is_estimate() and guess is none and result.expected < 1000 {
    (result.expected + 1) * medians.timed.size > medians.timed.sum(test => Int(test.average))
  }

  times = history.filter_map(time => time)
  if not times.is_empty() {
    return Forecast {
      expected: average(times),
      spread: standard_deviation(times),
      basis: :measured,
    }
  }

  if guess is some(time) { return estimate(time, :guess) }
  if medians.by_folder.get(folder_of(name)) is some(time) {
    return medians.floored(time, :neighbors)
  }

  if medians.overall is some(time) { return medians.floored(time, :whole_suite) }
  estimate(default_estimate, :default)
}

fn Medians.floored(self, time: Millis, basis: Basis) -> Forecast {
  if time < @floor { estimate(@floor, :floor) } else { estimate(time, basis) }
}

// An estimate could easily be off by half, so a split leaves room for that.
fn estimate(expected: Millis, basis: Basis) -> Forecast {
  Forecast { expected, spread: F64(expected) / 2.0, basis }
}

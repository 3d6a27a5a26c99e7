// Says how long each test is likely to take, and how far that can be trusted.
import ./durations { Millis }
import ./suite { Suite }

// The estimate for a test in a suite where nothing at all has been timed.
const default_estimate: Millis = 30_000

// Many tests take next to no time, so a median can be as good as free. It's raised to this, or to
// the suite's average test if that's less.
const highest_floor: Millis = 1000

// Where a forecast comes from. All but the first are estimates.
pub table Basis | explanation: Str {
  measured      | "the average of its runs"
  guess         | "your own guess"
  neighbors     | "the median of the timed tests in its folder or file"
  whole_suite   | "the median of all the timed tests"
  floor         | "the least that this suite allows, since the median is lower"
  default       | "a default, since nothing has been timed"
}

// `spread` is a standard deviation, in milliseconds.
pub data Forecast { expected: Millis, spread: F64, basis: Basis }

pub fn Forecast.is_estimate(self) -> Bool { @basis != :measured }

// A test is erratic if its time typically strays by a quarter, and by enough to notice.
pub fn Forecast.is_erratic(self) -> Bool {
  not @is_estimate() and @spread >= max(1000.0, F64(@expected) / 4.0)
}

// The groups that a test is in, from the nearest to the widest. Its class is its name up to the
// last "::", if it has one. Files with no "/" share the folder `none`.
pub data Place { class: Text?, file: Text, folder: Text? }

pub fn place_of(name: Str, file: Str) -> Place {
  claim result.file == file
  claim is_before_last(result.class, name, "::") and is_before_last(result.folder, file, "/")

  Place { class: before_last(name, "::"), file, folder: before_last(file, "/") }
}

pub spec fn is_before_last(start: Text?, text: Str, mark: Str) -> Bool {
  found = start else return not text.contains(mark)
  text.starts_with(found + mark) and not text.bytes[found.size + mark.size..].contains(mark)
}

fn before_last(text: Str, mark: Str) -> Text? {
  (start, rest) = text.cut_last_text(mark)
  if rest is none { none } else { start }
}

// A test that some run has timed.
pub data Timed { name: Text, place: Place, average: Millis }

pub fn timed_tests(suite: Suite) -> List<Timed> {
  claim are_the_timed_tests(suite, result)

  runs = suite.runs
  var timed = List<Timed>()
  names = Set.of(runs.flat_map(run => run.times.keys()))
  prove every run in runs {
    every name, _ in run.times { names.has(name) }
  }

  for name in names {
    invariant timed.all_distinct(test => test.name)
      and every test in timed { not _rest.has(test.name) and test.is_from(suite) }
    invariant every done in names {
      _rest.has(done)
        or (every run in runs { run.time_of(done) is none })
        or any test in timed { test.name == done }
    }

    times = runs.filter_map(run => run.time_of(name))
    if not times.is_empty() {
      timed.push(Timed {
        name,
        place: place_of(name, suite.file_of(name)),
        average: average(times),
      })
    }
  }

  timed
}

// Each timed test is there once, with its own average, however many runs timed it.
pub spec fn are_the_timed_tests(suite: Suite, timed: [Timed]) -> Bool {
  has_them_all = every run in suite.runs {
    every name, time in run.times {
      time is none or any test in timed { test.name == name }
    }
  }

  has_them_all
    and timed.all_distinct(test => test.name)
    and every test in timed { test.is_from(suite) }
}

pub spec fn Timed.is_from(self, suite: Suite) -> Bool {
  @place == place_of(@name, suite.file_of(@name))
    and is_average(suite.runs.filter_map(run => run.time_of(@name)), @average)
}

// The typical times that estimates are taken from.
pub type Medians {
  pub readonly timed: List<Timed>,
  by_class: Map<Text?, Millis> = Map(),
  by_file: Map<Text, Millis> = Map(),
  by_folder: Map<Text?, Millis> = Map(),
  overall: Millis? = none,
  floor: Millis = highest_floor,
}
  claim every test in @timed {
    @by_class.has(test.place.class)
      and @by_file.has(test.place.file)
      and @by_folder.has(test.place.folder)
  }
  claim every class, time in @by_class {
    is_median(@timed.filter(test => test.place.class == class), time)
  }
  claim every file, time in @by_file {
    is_median(@timed.filter(test => test.place.file == file), time)
  }
  claim every folder, time in @by_folder {
    is_median(@timed.filter(test => test.place.folder == folder), time)
  }
  claim if @overall is some(time) { is_median(@timed, time) } else { @timed.is_empty() }
  claim @timed.is_empty() or @floor == floor_for(@timed)

pub fn Medians.new(suite: Suite) -> Medians {
  claim are_the_timed_tests(suite, result.timed)

  timed = timed_tests(suite)
  if timed.is_empty() { return Medians { timed } }
  Medians {
    timed,
    by_class: medians_by(timed, test => test.place.class),
    by_file: medians_by(timed, test => test.place.file),
    by_folder: medians_by(timed, test => test.place.folder),
    overall: median(timed),
    floor: min(Int(highest_floor), timed.sum(test => Int(test.average)) / timed.size),
  }
}

fn medians_by<K: Key + Copy>(timed: [Timed], group_of: fn(Timed) -> K) -> Map<K, Millis> {
  claim every test in timed { result.has(group_of(test)) }
  claim every group, time in result {
    is_median(timed.filter(test => group_of(test) == group), time)
  }

  var medians = Map<K, Millis>()
  for group, tests in timed.group_by(group_of) { medians[group] = median(tests) }
  medians
}

fn Medians.nearest(self, place: Place) -> Millis? {
  spec tests = nearest_to(place, @timed)
  claim if result is some(time) { is_median(tests, time) } else { tests.is_empty() }
  claim if result is some(time) {
    any test in tests { test.average <= time }
  }

  in_class = if place.class is none { none } else { @by_class.get(place.class) }
  in_class else @by_file.get(place.file) else @by_folder.get(place.folder)
}

pub spec fn floor_for(timed: [Timed]) -> Int {
  min(1000, timed.sum(test => Int(test.average)) / max(1, timed.size))
}

// At most half of the tests are quicker, and fewer than half are slower. So of two in the middle
// it's the slower, since too low an estimate does more harm.
pub spec fn is_median(tests: [Timed], time: Int) -> Bool {
  tests.count(test => test.average < time) * 2 <= tests.size
    and tests.count(test => test.average > time) * 2 < tests.size
}

fn median(tests: [Timed]) -> Millis {
  require not tests.is_empty()
  claim is_median(tests, result)

  tests.sorted_by(test => test.average)[tests.size / 2].average
}

// An average is rounded down to a whole millisecond.
pub spec fn is_average(times: [Millis], average: Int) -> Bool {
  times.size > 0 and average == times.sum(time => Int(time)) / times.size
}

fn average(times: [Millis]) -> Millis {
  require not times.is_empty()
  claim is_average(times, result)

  times.sum(time => Int(time)) / times.size
}

fn standard_deviation(times: [Millis]) -> F64 {
  if times.size < 2 { return 0.0 }
  middle = F64(average(times))
  (times.sum(time => (F64(time) - middle).pow(2.0)) / F64(times.size - 1)).sqrt()
}

// A forecast comes from the closest thing that's known, and its basis says which that was.
pub spec fn Forecast.follows_from(
  self,
  history: [Millis?],
  guess: Millis?,
  place: Place,
  timed: [Timed],
) -> Bool {
  if any time in history { time is not none } {
    return @basis == :measured and is_average(history.filter_map(time => time), @expected)
  }

  if guess is some(time) { return @basis == :guess and @expected == time }
  neighbors = nearest_to(place, timed)
  if not neighbors.is_empty() {
    return @is_typical_of(neighbors, :neighbors, floor_for(timed))
  }

  if not timed.is_empty() { return @is_typical_of(timed, :whole_suite, floor_for(timed)) }
  @basis == :default and @expected == 30_000
}

// The timed tests in its class, or else in its file, or else in its folder.
pub spec fn nearest_to(place: Place, timed: [Timed]) -> [Timed] {
  in_class = timed.filter(test => test.place.class == place.class)
  if place.class is not none and not in_class.is_empty() { return in_class }
  in_file = timed.filter(test => test.place.file == place.file)
  if in_file.is_empty() { timed.filter(test => test.place.folder == place.folder) } else { in_file }
}

// It's these tests' median, unless that's below the floor.
pub spec fn Forecast.is_typical_of(self, tests: [Timed], source: Basis, floor: Int) -> Bool {
  if @basis == :floor {
    @expected == floor and any median in 0..floor { is_median(tests, median) }
  } else {
    @basis == source and @expected >= floor and is_median(tests, @expected)
  }
}

// `history` has the test's time in each run, or none where it wasn't timed.
pub fn forecast(place: Place, history: [Millis?], guess: Millis?, medians: Medians) -> Forecast {
  claim (result.basis != :measured) == (every time in history { time is none })
  claim result.follows_from(history, guess, place, medians.timed)

  // The page never supposes that a new test is quicker than every test that has been timed.
  claim if result.is_estimate() and guess is none {
    medians.timed.is_empty() or any test in medians.timed { test.average <= result.expected }
  }

  // If its file has timed tests, quick ones that are in neither that nor its class can't drag it
  // down.
  claim if result.is_estimate()
      and guess is none
      and medians.timed.any(test => test.place.file == place.file) {
    any test in medians.timed {
      test.average <= result.expected
        and (test.place.file == place.file
          or (place.class is not none and test.place.class == place.class))
    }
  }

  // It's never as good as free. It counts for a second, or else for its share of the suite's time.
  claim if result.is_estimate() and guess is none and result.expected < 1000 {
    (result.expected + 1) * medians.timed.size > medians.timed.sum(test => Int(test.average))
  }

  times = history.filter_map(time => time)
  if not times.is_empty() {
    return Forecast {
      expected: average(times),
      spread: standard_deviation(times),
      basis: :measured,
    }
  }

  if guess is some(time) { return estimate(time, :guess) }
  if medians.nearest(place) is some(time) { return medians.floored(time, :neighbors) }

  if medians.overall is some(time) { return medians.floored(time, :whole_suite) }
  estimate(default_estimate, :default)
}

fn Medians.floored(self, time: Millis, basis: Basis) -> Forecast {
  if time < @floor { estimate(@floor, :floor) } else { estimate(time, basis) }
}

// An estimate could easily be off by half, so a split leaves room for that.
fn estimate(expected: Millis, basis: Basis) -> Forecast {
  Forecast { expected, spread: F64(expected) / 2.0, basis }
}

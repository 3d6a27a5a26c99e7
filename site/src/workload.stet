// Gathers all that's known about each test into one list, which is what gets split.
import ./durations { Millis }
import ./forecast { Forecast, Medians, Timed, are_the_timed_tests, place_of }
import ./ordering { Knots, Leaders, Link, are_linked }
import ./suite { RunnerIndex, Setup, SplitBy, Suite, links_of }

pub data Test {
  name: Text,
  file: Text,
  // What it's dealt out as, which is its file or just itself.
  unit: Text,
  // Its time in each past run, or none where it wasn't timed.
  history: List<Millis?>,
  forecast: Forecast,
  // The positions of the setups that it needs.
  setups: List<Int>,
  // Tests with the same leader have to share a runner.
  leader: Text,
  // Whether orders lead from its unit back to that unit, as they only can from a file.
  is_tangled: Bool,
  // Files that lead to each other share a knot, and any other unit is a knot by itself.
  knot: Text,
  pin: RunnerIndex?,
}

// The telling part of a name, as "checkout" is of "e2e/checkout.spec.ts", for where room is short.
pub fn Test.short_name(self) -> Text {
  if @name.contains("::") { return @name.split_text("::").list().last() else @name }
  file = @name.cut_last('/').1 else return @name
  stem = file.cut('.').0
  if stem.is_empty() { @name } else { stem }
}

// The tests are in an order in which they can be run.
pub type Workload {
  pub readonly tests: List<Test>,
  pub readonly setups: List<Setup>,
  pub readonly links: List<Link>,
  pub readonly split_by: SplitBy,
  pub readonly unit_links: List<Link>,
  pub readonly run_names: List<Text>,
  timed_counts: List<Int>,
  ordered_names: Set<Text>,
}
  claim @timed_counts.size == @run_names.size
  claim every run, count in @timed_counts {
    count == @tests.count(test => test.history.get(run) is some(some(_)))
  }
  claim every test in @tests { test.history.size == @run_names.size }
  claim every i, one in @tests {
    every j, other in @tests { i == j or one.name != other.name }
  }
  claim every i, one in @tests {
    every j, other in @tests {
      if @links.has(Link { earlier: one.name, later: other.name }) {
        i < j and one.leader == other.leader
      }
    }
  }
  // A unit that isn't tangled comes, all of it, after whatever any of its tests depends on.
  claim every i, one in @tests {
    every other in @tests {
      if @links.has(Link { earlier: one.name, later: other.name }) and not other.is_tangled {
        every k, mate in @tests { mate.unit != other.unit or i < k }
      }
    }
  }
  claim every test in @tests {
    test.unit == if @split_by == :file { test.file } else { test.name }
  }
  claim every test in @tests { @split_by == :file or test.knot == test.name }
  claim every one in @tests {
    every other in @tests {
      if one.unit == other.unit {
        one.leader == other.leader and one.is_tangled == other.is_tangled and one.knot == other.knot
      }
    }
  }
  claim every one in @tests {
    every other in @tests {
      if one.leader == other.leader { are_linked(@unit_links, one.unit, other.unit) }
    }
  }

pub fn Workload.new(suite: Suite) -> Workload {
  claim every name in suite.test_names() {
    any test in result.tests { test.name == name }
  }

  claim every test in result.tests { suite.test_names().has(test.name) }
  claim every test in result.tests { is_true_to(suite, test) }
  claim any timed: List<Timed> {
    are_the_timed_tests(suite, timed)
      and every test in result.tests { is_forecast_from(suite, timed, test) }
  }

  claim result.run_names == suite.runs.map(run => run.name)
  claim result.setups == suite.setups and result.links == links_of(suite.chains)
  claim result.split_by == suite.split_by and result.unit_links == suite.unit_links()

  (links, unit_links) = (links_of(suite.chains), suite.unit_links())
  (leaders, knots) = (ordering.leaders(unit_links), ordering.knots(unit_links))
  medians = Medians(suite)
  described = suite.test_names().keys().map(name => describe(suite, name, leaders, knots, medians))
  tests = in_running_order(described, links, knots)
  run_names = suite.runs.map(run => run.name)
  timed_counts =
    List.filled_by(run_names.size, run => tests.count(test => test.history[run] is not none))
  Workload {
    tests,
    setups: suite.setups,
    links,
    split_by: suite.split_by,
    unit_links,
    run_names,
    timed_counts,
    ordered_names: Set.of(links.flat_map(link => [link.earlier, link.later])),
  }
}

// A partial run, such as a retry, timed fewer than half as many tests as the run that timed the
// most.
pub fn Workload.is_partial(self, run: Int) -> Bool {
  claim result == @timed_under_half(run)

  @timed_counts.any(count => @timed_counts[run] * 2 < count)
}

pub spec fn Workload.timed_under_half(self, run: Int) -> Bool {
  any other in 0..@run_names.size { @timed_in(run) * 2 < @timed_in(other) }
}

pub spec fn Workload.timed_in(self, run: Int) -> Int {
  @tests.count(test => test.history.get(run) is some(some(_)))
}

pub spec fn Workload.fullest_run(self) -> Int? { @timed_counts.find_max_by(count => count) }

// Whether any required order names this test.
pub fn Workload.is_ordered(self, name: Str) -> Bool { @ordered_names.has(name) }

// A test has the file, the history, the pin and the setups that the suite gives it, and is labeled
// as an estimate just when no run has timed it.
pub spec fn is_true_to(suite: Suite, test: Test) -> Bool {
  is_untimed = every run in suite.runs { run.time_of(test.name) is none }
  has_its_setups = every at, setup in suite.setups {
    test.setups.has(at) == setup.covers(test.name)
  }

  test.file == suite.file_of(test.name)
    and test.unit == suite.unit_of(test.name)
    and test.pin == suite.pins.get(test.name)
    and test.history == suite.runs.map(run => run.time_of(test.name))
    and has_its_setups
    and test.forecast.is_estimate() == is_untimed
}

pub spec fn is_forecast_from(suite: Suite, timed: [Timed], test: Test) -> Bool {
  guess = suite.added.get(test.name) else none
  test.forecast.follows_from(test.history, guess, place_of(test.name, test.file), timed)
}

// Tests are in the order of their names, except that those in a group follow one another, as do
// those in a knot. A file's own name has no say, so a file with one test goes where that test
// would.
fn in_running_order(take tests: List<Test>, links: [Link], knots: Knots) -> List<Test> {
  claim is_permutation(result, old tests)
  claim every i, one in result {
    every j, other in result {
      is_shallower = knots.depth_of(one.unit) < knots.depth_of(other.unit)
      is_next_in_knot = knots.of(one.unit) == knots.of(other.unit)
        and links.has(Link { earlier: one.name, later: other.name })
      if one.leader == other.leader and (is_shallower or is_next_in_knot) { i < j }
    }
  }

  depths = ordering.depths(links) else panic("a suite's chains never make a circle")
  var first_names = Map<Text, Text>(), arrivals = Map<Text, Int>()
  for at, test in tests {
    first_names[test.leader] = min(test.name, first_names.get(test.leader) else test.name)
    _ = arrivals.get_or_insert(knots.of(test.unit), at)
  }

  tests.sorted_by(
    test => (
      first_names[test.leader],
      knots.depth_of(test.unit),
      arrivals[knots.of(test.unit)],
      depths.of(test.name),
      test.name,
    )
  )
}

fn describe(suite: Suite, name: Str, leaders: Leaders, knots: Knots, medians: Medians) -> Test {
  claim result.name == name and is_true_to(suite, result)
  claim result.leader == leaders.of(result.unit)
    and result.is_tangled == knots.is_tangled(result.unit)
  claim result.knot == if suite.split_by == :file { knots.of(result.unit) } else { name }
  claim is_forecast_from(suite, medians.timed, result)

  (file, unit) = (suite.file_of(name), suite.unit_of(name))
  guess = suite.added.get(name) else none
  history = suite.runs.map(run => run.time_of(name))
  var setups = List<Int>()
  for at, setup in suite.setups {
    if setup.is_needed_by(name) { setups.push(at) }
  }

  Test {
    name,
    file,
    unit,
    history,
    forecast: forecast.forecast(place_of(name, file), history, guess, medians),
    setups,
    leader: leaders.of(unit),
    is_tangled: knots.is_tangled(unit),
    // By Test there are no circles, so `knots` would give the name too. But nothing is proved about
    // which names share a knot, and the claims on Slowest first need each test to be its own.
    knot: if suite.split_by == :file { knots.of(unit) } else { name },
    pin: suite.pins.get(name),
  }
}

import ./helpers { Few, Letter, Step, run_of, suite_after }
import ./plan { runner_with }
import ./suite { Run, Setup, Suite }

fn loads(suite: Suite) -> List<Int> {
  plan = split(Workload(suite), suite.runner_count, suite.caution)
  plan.runners.map(runner => runner.load / 1000).sorted()
}

// A suite of `size` tests with two setups, which some tests need both of.
fn random_suite(seed: Int, size: Int) -> Suite {
  var rng = random.new(u64(seed)), run = Run { name: "one" }
  var setups = ["Database", "Browser"].map(name => Setup { name, cost: 1 + rng.below(60_000) })
  for number in 0..size {
    run.times["test {number}"] = 1 + rng.below(60_000)
    for edit setup in setups {
      if rng.below(3) == 0 { setup.tests.push("test {number}") }
    }
  }

  Suite { runs: [run], setups }
}

// The least that the slowest of three runners can take, found by trying every split.
fn best_possible(workload: Workload) -> Int {
  var best = Int.max_value()
  for code in 0..Int(3).pow(workload.tests.size - 1) {
    var shares = List.filled(3, List<Int>())
    for test in 0..workload.tests.size { shares[code / Int(3).pow(test) % 3].push(test) }
    best = min(best, shares.map(share => runner_with(workload, share).load).max() else 0)
  }

  best
}

test "it finds the even split that dealing the longest test first would miss" {
  run = run_of("one", [("a", 30), ("b", 30), ("c", 20), ("d", 20), ("e", 20)])
  expect loads(Suite { runs: [run], runner_count: 2 }) == [60, 60]
}

test "a costly setup is kept on one runner, and a cheap one is repeated" {
  runs = [run_of("one", [("db/a", 40), ("db/b", 40), ("c", 30), ("d", 30)])]
  database = Setup { name: "Database", cost: 1000, patterns: ["db/*"] }
  expect loads(Suite { runs, setups: [database], runner_count: 2 }) == [71, 71]

  browser = Setup { name: "Browser", cost: 50_000, tests: ["c", "d"] }
  setups = [Setup { ..database, cost: 50_000 }, browser]
  expect loads(Suite { runs, setups, runner_count: 2 }) == [110, 130]
}

test "caution leaves room beside an erratic test" {
  steady = [("a", 20), ("b", 20), ("c", 20), ("d", 20)]
  runs = [10, 40, 70].map(time => run_of("{time}", steady + [("erratic", time)]))
  expect loads(Suite { runs, runner_count: 2, caution: :off }) == [60, 60]
  expect loads(Suite { runs, runner_count: 2, caution: :normal }) == [40, 80]
}

test "new tests aren't heaped on one runner because most old ones took no time" {
  var suite = Suite { runs: [run_of("one", [("e2e/a", 60), ("e2e/b", 61)])] }
  for number in 0..20 {
    suite.runs[0].times["unit/{number}"] = 1
    suite.added["new/{number}"] = none
  }

  workload = Workload(suite)
  for runner in split(workload, 2, :off).runners {
    expect 9 <= runner.tests.count(at => workload.tests[at].forecast.is_estimate()) <= 11
  }
}

test "the other tests are balanced around the pinned ones" {
  run = run_of("one", [("a", 40), ("b", 30), ("c", 20), ("d", 20), ("e", 10)])
  suite = Suite { runs: [run], runner_count: 2, pins: Map.of_pairs([("a", 1), ("b", 1)]) }
  expect loads(suite) == [50, 70]
}

test "pinning a test where it already is changes nothing" {
  var suite = random_suite(each(0..5), 20)
  before = split(Workload(suite), 4, :normal)
  suite.pin(Workload(suite).tests[before.runners[2].tests[0]].name, 2)
  expect split(Workload(suite), 4, :normal) == before
}

test "there may be more runners than tests, or no tests at all" {
  expect loads(Suite { runs: [run_of("one", [("a", 5)])], runner_count: 3 }) == [0, 0, 5]
  expect loads(Suite { runner_count: 2 }) == [0, 0]
}

test "on small suites it comes within 3% of the best split that there is" {
  workload = Workload(random_suite(each(0..100), 8))
  slowest = split(workload, 3, :off).runners.map(runner => runner.load).max() else 0
  expect slowest * 100 <= best_possible(workload) * 103
}

test "thousands of tests on the most runners beat an even split that repeats every setup" {
  set_time_limit(120s)  // It splits 3,000 tests.
  workload = Workload(random_suite(1, 3000))
  testing = workload.tests.sum(test => Int(test.forecast.expected))
  even_share = testing / 64 + workload.setups.sum(setup => Int(setup.cost))
  expect split(workload, 64, :off).runners.all(runner => runner.load <= even_share)
}

test "if every test is its own file, whatever that's called, the split is the same as by Test" (
  steps: List<Step>,
  count: Few,
) {
  // These files sort the other way from their tests.
  files = Map.of(Letter.all, test => ("{test.name}", "{9 - Int(test)}.rb"))
  var suite = suite_after(steps)
  suite.add_run(Run { name: "filed", files })
  (by_test, by_file) = (Workload(suite), Workload(Suite { ..suite, split_by: :file }))
  expect by_file.tests.map(test => test.name) == by_test.tests.map(test => test.name)
  expect split(by_file, count, :normal) == split(by_test, count, :normal)
}

import random
import ./helpers { Few, Step, run_of, suite_after }
import ./suite { Setup, Suite }

fn propose(suite: Suite, runner_count: RunnerCount) -> Proposal {
  Proposal(Workload(suite), runner_count, suite.caution, suite.tolerance)
}

test "the typical wait averages each run's last finish" {
  runs = [
    run_of("one", [("a", 10), ("b", 30)]),
    run_of("two", [("a", 40), ("b", 20)]),
    run_of("three", [("a", 20), ("b", 20)]),
  ]
  proposal = propose(Suite { runs }, 2)
  expect proposal.typical_wait() == 30_000 and proposal.lag_count() == 2
  expect proposal.worst_replay()?.run_name == "two"
}

test "with no runs, the wait comes from the estimates" {
  proposal = propose(Suite { added: Map.of_pairs([("a", 5000), ("b", none)]) }, 2)
  expect proposal.typical_wait() == 30_000 and proposal.machine_time() == 35_000
}

test "tests that slow down together aren't gathered on the same runners" {
  var suite = Suite {}
  for factor in [3, 1, 1, 1] {
    var run = run_of("", [])
    for at in 0..60 { run.times["e2e/{at}"] = (8000 + at * 7919 % 9000) * factor }
    for at in 0..400 { run.times["unit/{at}"] = 500 + at * 7919 % 6000 }
    suite.add_run(run)
  }

  expect propose(suite, 4).lag_count() == 0
}

// Each folder's tests are quicker than the last's, and they share their bad days.
fn suite_with_bad_days(seed: Int) -> Suite {
  var rng = random.new(u64(seed)), runs = List.filled_by(5, at => run_of("{at}", []))
  for folder, usual in [20_000, 5000, 1000] {
    factors = List.filled_by(runs.size, _ => if rng.below(4) == 0 { 2 + rng.below(3) } else { 1 })
    for number in 0..(20 + rng.below(40)) * (folder + 1) {
      time = usual + rng.below(usual)
      for at in 0..runs.size { runs[at].times["{folder}/{number}"] = time * factors[at] }
    }
  }

  Suite { runs }
}

test "a split's typical wait is within 5% of dealing the tests out in turn, or better" {
  set_time_limit(120s)  // It splits up to 350 tests, with five runs of each.
  workload = Workload(suite_with_bad_days(each(0..20)))
  count: RunnerCount = each(2, 4, 7)
  by_time = workload.tests.sorted_by(test => test.forecast.expected)
  turns = List.filled_by(by_time.size, at => (by_time[at].name, at % count))
  plan = Plan(workload, count, Map.of_pairs(turns))
  dealt = Proposal { plan, replays: List.filled_by(5, run => Replay(workload, plan, run, 20)) }
  found = Proposal(workload, count, each(Caution.normal, Caution.high), 20)
  expect found.typical_wait() * 100 <= dealt.typical_wait() * 105
}

test "the compared counts always include the chosen one" (chosen: RunnerCount) {
  expect counts_around(chosen).has(chosen)
}

test "runners past the sweet spot save little" {
  suite = Suite { runs: [run_of("one", [("a", 100), ("b", 55), ("c", 54)])] }
  expect sweet_spot(counts_around(1).map(count => propose(suite, count))) == 2
}

test "the bottleneck counts a whole chain and its setup" {
  suite = Suite {
    runs: [run_of("one", [("a", 10), ("b", 20), ("c", 40)])],
    setups: [Setup { name: "Database", cost: 15_000, tests: ["a", "b"] }],
    chains: [["b", "a"]],
  }

  expect bottleneck(Workload(suite)) == Bottleneck {
    first_test: "b",
    test_count: 2,
    files: ["b", "a"],
    setups: ["Database"],
    time: 45_000,
  }
}

test "whatever is done to a suite, each replay adds up to what its run recorded" (
  steps: List<Step>,
  count: Few,
) {
  suite = suite_after(steps)
  workload = Workload(suite)
  proposal = propose(suite, count)
  for index, runner in proposal.plan.runners {
    tests = runner.tests.map(at => workload.tests[at])
    needed = suite.setups.filter(setup => tests.any(test => setup.tests.has(test.name)))
    for at, run in suite.runs {
      testing = tests.sum(test => Int(run.time_of(test.name) else test.forecast.expected))
      expect proposal.replays[at].times[index] == testing + needed.sum(setup => Int(setup.cost))
    }
  }

  floor = bottleneck(workload)?.time else 0
  expect proposal.plan.runners.any(runner => runner.load >= floor)
}

test "whatever is done to a suite, its figures come from the runs that timed half as many as any" (
  steps: List<Step>,
  count: Few,
) {
  suite = suite_after(steps + [Step.add_run([(:a, none)])])
  proposal = propose(suite, count)
  expect proposal.replays.size == suite.runs.size

  timed = suite.runs.map(run => run.times.count((_, time) => time is not none))
  var waits = List<Int>(), lags = 0
  for at, replay in proposal.replays {
    expect replay.is_partial == timed.any(other => timed[at] * 2 < other)
    if replay.is_partial { continue }
    waits.push(replay.times.sorted()[count - 1])
    if replay.lag is not none { lags += 1 }
  }

  expect proposal.typical_wait() == waits.sum() / waits.size
  expect proposal.worst_replay()?.finish() == waits.max()
  expect proposal.lag_count() == lags and proposal.counted_replays().size == waits.size
}

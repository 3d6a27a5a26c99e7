import ./helpers { Few, Letter, Step, run_of, suite_after }
import ./suite { RunnerIndex, Setup, Suite }

fn shop() -> Suite {
  Suite {
    runs: [run_of("one", [("db/a", 10), ("db/b", 20), ("db/c", 40), ("lint", 5)])],
    setups: [Setup { name: "Database", cost: 100_000, patterns: ["db/*"] }],
  }
}

fn loads(suite: Suite, assignment: List<(Text, Int)>) -> List<Int> {
  Plan(Workload(suite), 3, Map.of_pairs(assignment)).runners.map(runner => runner.load / 1000)
}

test "a setup is paid for once on each runner that needs it" {
  expect loads(shop(), [("db/a", 0), ("db/b", 0), ("db/c", 1), ("lint", 2)]) == [130, 140, 5]
}

test "a pin overrules the assignment, unless its runner isn't there" {
  var suite = shop()
  suite.pin("db/a", 2)
  suite.pin("db/c", 3)
  expect loads(suite, [("db/a", 0), ("db/b", 0), ("db/c", 1), ("lint", 2)]) == [120, 140, 115]
}

test "a senseless assignment still runs every test" {
  expect loads(shop(), [("db/a", -1), ("lint", 9)]) == [170, 0, 5]
}

test "of linked tests that are pinned apart, the last whose runner is there has its way" {
  pins: Map<Text, RunnerIndex> = Map.of_pairs([("db/c", 0), ("db/b", 1), ("db/a", 3), ("lint", 2)])
  suite = Suite { ..shop(), chains: [["db/c", "db/b", "db/a"]], pins }
  expect loads(suite, []) == [0, 170, 5]
}

test "the newest pin always holds" (steps: List<Step>, pinned: Letter, runner: Few) {
  workload = Workload(suite_after(steps + [Step.add_test(pinned), :pin(pinned, runner)]))
  tests = Plan(workload, 5, Map()).runners[runner - 1].tests
  expect tests.any(at => workload.tests[at].name == pinned.name)
}

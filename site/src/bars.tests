import ./helpers { Few, Letter, Source, Step, filed_suite, run_of, suite_after }
import ./search
import ./suite { Setup, Suite }

test "a bar has its setups and then its tests, with the short ones together" {
  workload = Workload(Suite {
    runs: [run_of("one", [("a", 1), ("b", 2), ("c", 30), ("d", 1), ("e", 1)])],
    setups: [Setup { name: "Database", cost: 10_000, tests: ["c"] }],
    pins: Map.of_pairs([("e", 0)]),
  })

  found = blocks(workload, Plan(workload, 1, Map()), none, 5000)
  expect found.map(block => block.content)
    == [:setup(0), :short_tests([0, 1]), :test(2), :test(3), :test(4)]
  expect found.map(block => block.start / 1000) == [0, 10, 13, 43, 44]
}

test "an axis has a few round ticks, however long it is" (longest: u32) {
  expect Axis(130_000).ticks == [0, 30_000, 60_000, 90_000, 120_000]
  expect 1 <= Axis(longest).ticks.size <= max_ticks
}

test "a bar has each of its tests once, and never draws an estimate with a timed test" (
  steps: List<Step>,
  count: Few,
) {
  suite = suite_after(steps)
  workload = Workload(suite)
  plan = search.split(workload, count, :off)
  shortest = each(0, 100, Int.max_value())
  run: Int? = if each(true, false) and not suite.runs.is_empty() { 0 } else { none }
  shown_runs = if run is none { suite.runs[..] } else { suite.runs[..1] }

  var drawn = List.filled(count, List<Int>())
  for block in blocks(workload, plan, run, shortest) {
    tests: List<Int> = match block.content {
      :setup(_) => continue
      :test(at) => [at]
      :short_tests(several) | :file(several) => several
    }

    timed = tests.count(at => shown_runs.any(it => it.time_of(workload.tests[at].name) is not none))
    expect timed == 0 or timed == tests.size
    drawn[block.runner].extend(tests)
  }

  expect drawn == plan.runners.map(runner => runner.tests)
}

test "by File, each file is one block with all of its tests, however short or tangled it is" (
  files: List<(Letter, Source)>,
  steps: List<Step>,
  count: Few,
) {
  workload = Workload(filed_suite(files, steps))
  plan = search.split(workload, count, :off)
  var drawn = List<Text>()
  for block in blocks(workload, plan, none, Int.max_value()) {
    if block.content is :setup(_) { continue }
    :file(tests) = block.content else panic("a test is drawn by itself")
    file = workload.tests[tests[0]].file
    own = workload.tests.filter(test => test.file == file)
    expect tests.map(at => workload.tests[at]) == own
    expect block.time == own.sum(test => Int(test.forecast.expected))
    expect plan.runners[block.runner].tests.has(tests[0])
    drawn.push(file)
  }

  expect drawn.sorted() == Set.of(workload.tests.map(test => test.file)).keys().sorted()
}

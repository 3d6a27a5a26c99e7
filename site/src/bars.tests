import ./helpers { run_of }
import ./suite { Setup, Suite }

test "a bar has its setups and then its tests, with the short ones together" {
  workload = Workload(Suite {
    runs: [run_of("one", [("a", 1), ("b", 2), ("c", 30), ("d", 1), ("e", 1)])],
    setups: [Setup { name: "Database", cost: 10_000, tests: ["c"] }],
    pins: Map.of_pairs([("e", 0)]),
  })

  found = blocks(workload, Plan(workload, 1, Map()), none, 5000)
  expect found.map(block => block.content)
    == [:setup(0), :short_tests([0, 1]), :test(2), :test(3), :test(4)]
  expect found.map(block => block.start / 1000) == [0, 10, 13, 43, 44]
}

test "an axis has a few round ticks, however long it is" (longest: u32) {
  expect Axis(130_000).ticks == [0, 30_000, 60_000, 90_000, 120_000]
  expect 1 <= Axis(longest).ticks.size <= max_ticks
}

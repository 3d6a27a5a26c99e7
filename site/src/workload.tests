import ./helpers { run_of }

test "tests are in the order of their names, but a chain keeps its own" {
  workload = Workload(Suite {
    runs: [run_of("one", [("d", 1), ("c", 1), ("b", 1), ("a", 1)])],
    chains: [["e", "d", "b"]],
  })

  expect workload.tests.map(test => test.name) == ["a", "e", "d", "b", "c"]
  expect workload.tests.map(test => test.leader) == ["a", "b", "b", "b", "c"]
}

test "a test gets its history, its setups and its pin" {
  workload = Workload(Suite {
    runs: [run_of("one", [("db/a", 4)]), run_of("two", [("unit/b", 1)])],
    setups: [
      Setup { name: "Browser", cost: 1000, patterns: ["e2e/*"] },
      Setup { name: "Database", cost: 1000, tests: ["db/a"], patterns: ["db/*"] },
    ],
    pins: Map.of_pairs([("db/a", 2)]),
  })

  found = workload.tests[0]
  expect found.history == [4000, none] and found.setups == [1] and found.pin == 2
}

test "a short name drops the folder, the class and the extension" {
  names = ["Cart::adds", "GET /", "e2e/pay.spec.ts", "version 1.2"]
  workload = Workload(Suite { runs: [run_of("one", names.map(name => (name, 1)))] })
  expect workload.tests.map(test => test.short_name()) == ["adds", "GET /", "pay", "version 1.2"]
}

import ./helpers { run_of }
import ./suite { Setup, Suite }

// The bundles are the chain of db/a and db/b, then db/c, and then lint.
fn shop() -> Problem {
  suite = Suite {
    runs: [
      run_of("one", [("db/a", 27), ("db/b", 16), ("db/c", 10), ("lint", 5)]),
      run_of("two", [("db/a", 30), ("db/b", 20)]),
      run_of("three", [("db/a", 33), ("db/b", 24)]),
    ],
    setups: [Setup { name: "Database", cost: 100_000, patterns: ["db/*"] }],
    chains: [["db/a", "db/b"]],
  }

  Problem(Workload(suite), :high)
}

test "a bin's height has its tests, each setup once, and a margin" {
  problem = shop()
  var bin = Bin(problem)
  bin.add(problem, 0)
  bin.add(problem, 1)

  // Deviations of 3s and 4s make one of 5s, and plenty of caution allows for two of those.
  expect bin.height(problem) == 60_000.0 + 100_000.0 + 10_000.0
}

test "a trade comes out as it was foreseen" {
  problem = shop()
  (lost, gained) = (each(0..3), each(0..3))
  var bin = Bin(problem), fresh = Bin(problem)
  bin.add(problem, lost)
  foreseen = bin.height_after(problem, gained: gained, lost: lost)
  _ = bin.remove(problem, 0)
  bin.add(problem, gained)
  fresh.add(problem, gained)
  expect bin == fresh and bin.height(problem) == foreseen
}

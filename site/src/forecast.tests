import ./helpers { run_of }
import ./suite { Run }

fn medians() -> Medians {
  runs = [
    run_of("one", [("e2e/a", 50), ("e2e/b", 10), ("unit/a.py::x", 1), ("unit/a.py::y", 2)]),
    run_of("two", [("e2e/a", 70), ("e2e/c", 200), ("unit/a.py::z", 3), ("unit/b.py::x", 7)]),
  ]
  Medians(Suite { runs })
}

fn named(name: Str) -> Place { place_of(name, Suite {}.file_of(name)) }

test "a run that missed a test doesn't lower its average, and a guess doesn't replace it" {
  found = forecast(named("a"), [10_000, none, 20_000, 30_000], 5000, medians())
  expect found == Forecast { expected: 20_000, spread: 10_000.0, basis: :measured }
}

test "an estimate comes from the closest thing that's known" {
  expect forecast(named("e2e/new"), [none], 5000, medians()) == estimate(5000, :guess)
  expect forecast(named("e2e/new"), [none], none, medians()) == estimate(60_000, :neighbors)
  expect forecast(named("unit/a.py::new[a/b]"), [], none, medians()) == estimate(2000, :neighbors)
  expect forecast(named("api/new"), [none], none, medians()) == estimate(7000, :whole_suite)
  expect forecast(named("api/new"), [], none, Medians(Suite {})) == estimate(30_000, :default)
}

test "a median counts each test once, and takes the slower of two in the middle" {
  runs = [run_of("one", [("quick", 1), ("slow", 9)]), run_of("two", [("quick", 1)])]
  expect forecast(named("new"), [], none, Medians(Suite { runs })) == estimate(9000, :neighbors)
}

test "a low median is raised to a second, or to the average test if that's less" {
  (slow, floor) = each((60_000, 1000), (298, 100))
  run = Run { name: "one", times: Map.of_pairs([("a", 1), ("b", 1), ("c", slow)]) }
  expect forecast(named(each("new", "api/new")), [], none, Medians(Suite { runs: [run] }))
    == estimate(floor, :floor)
  expect forecast(named("new"), [], 5, Medians(Suite { runs: [run] })) == estimate(5, :guess)
}

test "a test is erratic only if its swings are large and noticeable" {
  expect forecast(named("a"), [10_000, 20_000], none, medians()).is_erratic()
  expect not forecast(named("a"), [100_000, 110_000], none, medians()).is_erratic()
  expect not forecast(named("a"), [10, 200], none, medians()).is_erratic()
  expect not forecast(named("a"), [none], 60_000, medians()).is_erratic()
}

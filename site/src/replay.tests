import ./helpers { Few, Step, run_of, suite_after }
import ./suite { Setup, Suite }

// Runner 0 has a, b and a setup of 10s. Runner 1 has c.
fn replay_of(run: Int) -> Replay {
  workload = Workload(Suite {
    runs: [
      run_of("calm", [("a", 10), ("b", 20), ("c", 40)]),
      run_of("stormy", [("a", 12), ("b", 80), ("c", 50)]),
      run_of("patchy", [("a", 8), ("c", 30)]),
    ],
    setups: [Setup { name: "Database", cost: 10_000, tests: ["a", "b"] }],
  })

  Replay(workload, Plan(workload, 2, Map.of_pairs([("c", 1)])), run, 20)
}

test "a replay uses that run's own times, and pays for the setup once" {
  expect replay_of(0) == Replay {
    run_name: "calm",
    times: [40_000, 40_000],
    lag: none,
    untimed: 0,
    is_partial: false,
  }
}

test "a lag is traced to the test that overran" {
  culprit = Culprit { name: "b", excess: 30_000 }
  expect replay_of(1).lag == Lag { runner: 0, delay: 52_000, culprit }
  expect replay_of(1).finish() == 102_000
}

test "a test that the run missed takes its usual time, and isn't blamed" {
  replay = replay_of(2)
  expect replay.times == [68_000, 30_000] and replay.untimed == 1
  expect replay.lag == Lag { runner: 0, delay: 38_000, culprit: none }
}

test "a runner lags only beyond the tolerance" {
  expect lagging_runner([90, 120, 110], 20) is none
  expect lagging_runner([90, 121, 110], 20) == 1
  expect lagging_runner([90, 0, 120, 110], 20) is none
  expect lagging_runner([90, 0, 121, 110], 20) == 2
  expect lagging_runner([2, 5], 100) == 1
  expect lagging_runner([0, 5], 100) is none
  expect lagging_runner([500], 20) is none
  expect lagging_runner([0, 0], 20) is none
}

test "whatever is done to a suite, more idle runners change no lag" (
  steps: List<Step>,
  extra: Few,
  tolerance: Tolerance,
) {
  workload = Workload(suite_after(steps))
  places: Map<Text, Int> = Map.of_pairs([("b", 1), ("c", 2), ("d", 4)])
  (plan, roomier) = (Plan(workload, 5, places), Plan(workload, 5 + extra, places))
  for run in 0..workload.run_names.size {
    expect Replay(workload, roomier, run, tolerance).lag
      == Replay(workload, plan, run, tolerance).lag
  }
}

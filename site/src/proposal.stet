// Sums up a split, and compares the splits for different numbers of runners.
import ./plan { Plan, keeps_the_rules, runner_with }
import ./replay { Replay, only_idle_is_free, would_take }
import ./search
import ./suite { Caution, RunnerCount, Tolerance, max_runners }
import ./workload { Workload }

// How many runner counts are compared at once.
const compared = 12

// A plan, with its replay against each past run.
pub data Proposal { plan: Plan, replays: List<Replay> }

pub fn Proposal.new(
  workload: Workload,
  runner_count: RunnerCount,
  caution: Caution,
  tolerance: Tolerance,
) -> Proposal {
  claim result.plan.runners.size == runner_count and keeps_the_rules(workload, result.plan.runners)
  claim result.replays.size == workload.run_names.size
  claim every run, replay in result.replays {
    replay.is_of(workload, result.plan, run) and replay.is_judged_by(tolerance)
  }

  // The runners that a lag leaves out are just those with no tests.
  claim every replay in result.replays {
    every at, runner in result.plan.runners { (replay.times[at] > 0) != runner.tests.is_empty() }
  }

  // No runner lags when all those that have tests finish together.
  claim every replay in result.replays {
    if replay.is_even(result.plan) { replay.lag is none }
  }

  // There's always something to count.
  claim result.replays.is_empty() or any replay in result.replays { not replay.is_partial }

  plan = search.split(workload, runner_count, caution)
  replays = List.filled_by(workload.run_names.size, run => Replay(workload, plan, run, tolerance))
  prove every run in 0..replays.size {
    every runner in plan.runners {
      (would_take(workload, runner, run) > 0) != runner.tests.is_empty()
    }
  } by {
    only_idle_is_free(workload, runner, run)
  }

  prove if workload.fullest_run() is some(run) { not replays[run].is_partial }
  Proposal { plan, replays }
}

pub fn Proposal.runner_count(self) -> Int { @plan.runners.size }

// A partial run's replay is mostly filled in from averages, which would flatter any split.
pub fn Proposal.counted_replays(self) -> List<Replay> {
  claim result.size == @replays.count(replay => not replay.is_partial)

  @replays.filter(replay => not replay.is_partial)
}

// How long the developer waits for the last runner, on average over the counted replays. That's
// more than the longest load, since in most runs some runner has bad luck.
pub fn Proposal.typical_wait(self) -> Int {
  spec full = @replays.filter(replay => not replay.is_partial)
  claim full.is_empty() or result == full.sum(replay => replay.finish()) / full.size

  if @replays.is_empty() { return @plan.runners.map(runner => runner.load).max() else 0 }
  counted = @counted_replays()
  counted.sum(replay => replay.finish()) / counted.size
}

pub fn Proposal.worst_replay(self) -> Replay? {
  claim if result is some(worst) { @replays.has(worst) and not worst.is_partial }
  claim every replay in @replays {
    replay.is_partial or (result is some(worst) and replay.finish() <= worst.finish())
  }

  @counted_replays().max_by(replay => replay.finish())
}

pub fn Proposal.lag_count(self) -> Int {
  claim result == @replays.count(replay => not replay.is_partial and replay.lag is not none)

  @counted_replays().count(replay => replay.lag is not none)
}

// The time of all the runners together, which is what a CI service charges for.
pub fn Proposal.machine_time(self) -> Int { @plan.runners.sum(runner => runner.load) }

// The runner counts to compare. They go a little past the chosen one, to show what more would save.
pub fn counts_around(chosen: RunnerCount) -> List<RunnerCount> {
  // The session finds the split to draw and to export at this position.
  claim result.first() is some(first) and result.get(chosen - first) == chosen

  last = (chosen + 2).clamp(compared, max_runners)
  List.filled_by(compared, at => last - compared + 1 + at)
}

// An extra runner pays off if it saves at least a tenth of the wait.
pub fn pays_off(wait_before: Int, wait_after: Int) -> Bool { wait_after * 10 <= wait_before * 9 }

// The last runner count that pays off, or else the first of those compared.
pub fn sweet_spot(proposals: [Proposal]) -> Int {
  for at in reverse 1..proposals.size {
    (fewer, more) = (proposals[at - 1], proposals[at])
    if pays_off(fewer.typical_wait(), more.typical_wait()) { return more.runner_count() }
  }

  proposals[0].runner_count()
}

// The group of tests that takes longest, with its setups. No number of runners can beat its time.
pub data Bottleneck {
  first_test: Text,
  test_count: Int,
  files: List<Text>,
  setups: List<Text>,
  time: Int,
}

pub fn bottleneck(workload: Workload) -> Bottleneck? {
  var groups = Map<Text, List<Int>>()
  for at, test in workload.tests { groups.get_or_insert(test.leader, []).push(at) }
  alone = groups.map((_, tests) => runner_with(workload, tests))
  longest = try alone.max_by(runner => runner.load)
  Bottleneck {
    first_test: workload.tests[longest.tests[0]].name,
    test_count: longest.tests.size,
    files: Set.of(longest.tests.map(at => workload.tests[at].file)).into_list(),
    setups: longest.setups.map(at => workload.setups[at].name),
    time: longest.load,
  }
}

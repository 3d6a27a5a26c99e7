// Plays a past run again, as if it had been split by a plan.
part proofs/replay

import ./durations { Millis }
import ./plan { Plan, Runner, is_counted_rightly }
import ./suite { Tolerance }
import ./workload { Test, Workload }

// What a test took in a past run. If that run didn't time it, or there's no run, its forecast
// stands in.
pub fn time_in(test: Test, run: Int?) -> Millis {
  past_run = run else return test.forecast.expected
  test.history[past_run] else test.forecast.expected
}

pub fn is_estimated_in(test: Test, run: Int?) -> Bool {
  past_run = run else return test.forecast.is_estimate()
  test.history[past_run] is none
}

pub fn setup_time(workload: Workload, runner: Runner) -> Int {
  claim result == setup_costs(workload, runner)

  runner.setups.sum(setup => Int(workload.setups[setup].cost))
}

pub fn runner_time(workload: Workload, runner: Runner, run: Int?) -> Int {
  claim if run is some(past_run) { result == would_take(workload, runner, past_run) }

  // A test that the run missed doesn't ride for free.
  claim result >= setup_costs(workload, runner) + runner.tests.size

  setup_time(workload, runner) + runner.tests.sum(test => Int(time_in(workload.tests[test], run)))
}

// A runner takes its setups' costs and its tests' times in that run.
pub spec fn would_take(workload: Workload, runner: Runner, run: Int) -> Int {
  setup_costs(workload, runner) + runner.tests.sum(at => recorded_time(workload, at, run))
}

pub spec fn setup_costs(workload: Workload, runner: Runner) -> Int {
  runner.setups.sum(at => Int(workload.setups.get(at)?.cost else 0))
}

// A forecast stands in only for a time that the run lacks.
pub spec fn recorded_time(workload: Workload, at: Int, run: Int) -> Int {
  test = workload.tests.get(at) else return 0
  if test.history.get(run) is some(some(time)) { time } else { test.forecast.expected }
}

// A runner is busy if it has tests, which is just when its time isn't zero.
fn busy_count(times: [Int]) -> Int { times.count(time => time > 0) }

// The last runner lags if it takes longer than the other busy ones' average by more than the
// tolerance.
pub fn lagging_runner(times: [Int], tolerance: Tolerance) -> Int? {
  require every time in times { time >= 0 }

  claim (result is not none) == has_lag(times, tolerance)

  // Only the runner that everyone waits for is blamed, and nobody is if the busy ones finish
  // together.
  claim if result is some(runner) {
    (every time in times { time <= times[runner] })
      and any time in times { 0 < time < times[runner] }
  }

  last = try times.find_max_by(time => time)
  others = times.sum() - times[last]
  is_late = times[last] * (busy_count(times) - 1) * 100 > others * (100 + tolerance)
  if is_late { last } else { none }
}

pub spec fn has_lag(times: [Int], tolerance: Tolerance) -> Bool {
  others = times.count(time => time > 0) - 1
  any time in times {
    time * others * 100 > (times.sum() - time) * (100 + tolerance)
  }
}

// A test that took `excess` longer than it usually does.
pub data Culprit { name: Text, excess: Int }

// `delay` is how long the runner went on after the other busy ones' average.
pub data Lag { runner: Int, delay: Int, culprit: Culprit? }

// `times` has each runner's, and `untimed` counts the tests whose forecasts stood in.
pub data Replay { run_name: Text, times: List<Int>, lag: Lag?, untimed: Int, is_partial: Bool }

// A replay has its own run's name and times, and owns up to each time that it filled in.
pub spec fn Replay.is_of(self, workload: Workload, plan: Plan, run: Int) -> Bool {
  @run_name == workload.run_names[run]
    and @untimed == workload.tests.count(test => test.history[run] is none)
    and @is_partial == workload.timed_under_half(run)
    and @times.size == plan.runners.size
    and every at, runner in plan.runners { @times[at] == would_take(workload, runner, run) }
}

// It has a lag just when a runner is over the other busy ones' average by more than the tolerance,
// and then blames the last.
pub spec fn Replay.is_judged_by(self, tolerance: Tolerance) -> Bool {
  lag = @lag else return not has_lag(@times, tolerance)
  last = @times.get(lag.runner) else return false
  has_lag(@times, tolerance)
    and (every time in @times { time <= last })
    and any time in @times { 0 < time < last }
}

pub spec fn Replay.is_even(self, plan: Plan) -> Bool {
  every i, one in plan.runners {
    every j, other in plan.runners {
      one.tests.is_empty() or other.tests.is_empty() or @times[i] == @times[j]
    }
  }
}

pub fn Replay.new(workload: Workload, plan: Plan, run: Int, tolerance: Tolerance) -> Replay {
  claim result.is_of(workload, plan, run) and result.is_judged_by(tolerance)

  times = plan.runners.map(runner => runner_time(workload, runner, run))
  lag = lagging_runner(times, tolerance).map(runner => {
    delay = times[runner] - (times.sum() - times[runner]) / (busy_count(times) - 1)
    Lag { runner, delay, culprit: culprit(workload, plan.runners[runner], run, delay) }
  })

  untimed = workload.tests.count(test => test.history[run] is none)
  is_partial = workload.is_partial(run)
  Replay { run_name: workload.run_names[run], times, lag, untimed, is_partial }
}

pub fn Replay.finish(self) -> Int {
  claim @times.is_empty() or (@times.has(result) and every time in @times { time <= result })

  @times.max() else 0
}

// The test that overran most, as long as that explains a quarter of the delay.
fn culprit(workload: Workload, runner: Runner, run: Int, delay: Int) -> Culprit? {
  overruns = runner.tests.map(at => {
    test = workload.tests[at]
    Culprit { name: test.name, excess: time_in(test, run) - test.forecast.expected }
  })

  worst = try overruns.max_by(overrun => overrun.excess)
  if worst.excess * 4 > delay { worst } else { none }
}

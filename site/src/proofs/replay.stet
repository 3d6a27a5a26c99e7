part of replay

pub proof fn only_idle_is_free(workload: Workload, runner: Runner, run: Int) {
  require is_counted_rightly(workload, runner)
  require every at in runner.tests { 0 <= at < workload.tests.size }

  claim (would_take(workload, runner, run) > 0) != runner.tests.is_empty()

  prove if runner.setups.first() is some(setup) { runner.setups.has(setup) }
}

// A split in progress, which can say quickly what moving a group of tests would do.
import ./replay { time_in }
import ./suite { Caution }
import ./workload { Workload }

// A group of tests, which is only ever moved as a whole. Most are a single test. `history` has its
// time in each past run.
pub data Bundle { leader: Text, time: F64, variance: F64, history: List<F64>, setups: List<Int> }

// What has to be packed. Bundles and setups are known by their positions here.
pub data Problem { bundles: List<Bundle>, setup_costs: List<F64>, deviations: F64, run_count: Int }

pub fn Problem.new(workload: Workload, caution: Caution) -> Problem {
  run_count = workload.run_names.size
  var bundles = Map<Text, Bundle>()
  for test in workload.tests {
    edit bundle = bundles.get_or_insert(test.leader, Bundle {
      leader: test.leader,
      time: 0.0,
      variance: 0.0,
      history: List.filled(run_count, 0.0),
      setups: [],
    })

    bundle.time += F64(test.forecast.expected)
    bundle.variance += test.forecast.spread.pow(2.0)
    for run in 0..run_count { bundle.history[run] += F64(time_in(test, run)) }
    for setup in test.setups {
      if not bundle.setups.has(setup) { bundle.setups.push(setup) }
    }
  }

  Problem {
    bundles: bundles.values().sorted_by(bundle => -bundle.time),
    setup_costs: workload.setups.map(setup => F64(setup.cost)),
    deviations: caution.deviations,
    run_count,
  }
}

pub fn Problem.setup_time(self, bundle: Int) -> F64 {
  @bundles[bundle].setups.sum(setup => @setup_costs[setup])
}

// One runner's bundles, with their totals. `users` counts the bundles that need each setup.
pub type Bin {
  pub readonly members: List<Int> = [],
  time: F64 = 0.0,
  variance: F64 = 0.0,
  users: List<Int>,
}

pub fn Bin.new(problem: Problem) -> Bin { Bin { users: List.filled(problem.setup_costs.size, 0) } }

// What the bin would have to spend on setups that it doesn't have yet.
pub fn Bin.new_setup_time(self, problem: Problem, bundle: Int) -> F64 {
  problem.bundles[bundle].setups.sum(setup => if @users[setup] == 0 {
    problem.setup_costs[setup]
  } else {
    0.0
  })
}

pub fn Bin.add(edit self, problem: Problem, bundle: Int) {
  added = problem.bundles[bundle]
  @time += added.time + @new_setup_time(problem, bundle)
  @variance += added.variance
  for setup in added.setups { @users[setup] += 1 }
  @members.push(bundle)
}

// Takes out the member at this position, and moves the last one into its place.
pub fn Bin.remove(edit self, problem: Problem, position: Int) -> Int {
  bundle = @members.swap_remove(position)
  removed = problem.bundles[bundle]
  @time -= removed.time
  @variance -= removed.variance
  for setup in removed.setups { @users[setup] -= 1 }
  @time -= @new_setup_time(problem, bundle)
  bundle
}

// The bin's expected time, with a margin for its erratic tests. This is what a search evens out.
pub fn Bin.height(self, problem: Problem) -> F64 { problem.with_margin(@time, @variance) }

// The height that the bin would have if it gained one bundle and lost another.
pub fn Bin.height_after(self, problem: Problem, gained: Int? = none, lost: Int? = none) -> F64 {
  var time = @time, variance = @variance
  if gained is some(bundle) {
    time += problem.bundles[bundle].time + @new_setup_time(problem, bundle)
    variance += problem.bundles[bundle].variance
  }

  if lost is some(bundle) {
    time -= problem.bundles[bundle].time
    variance -= problem.bundles[bundle].variance
    for setup in problem.bundles[bundle].setups {
      is_kept =
        @users[setup] > 1 or (gained is some(other) and problem.bundles[other].setups.has(setup))
      if not is_kept { time -= problem.setup_costs[setup] }
    }
  }

  problem.with_margin(time, variance)
}

// Rounding can leave a variance just below zero once its bundles have been taken out.
fn Problem.with_margin(self, time: F64, variance: F64) -> F64 {
  time + @deviations * max(variance, 0.0).sqrt()
}

pub fn tallest(problem: Problem, bins: [Bin]) -> F64 {
  bins.map(bin => bin.height(problem)).max() else 0.0
}

// The waits for the last bin in all the past runs, added up.
pub fn past_waits(problem: Problem, bins: [Bin]) -> F64 {
  var waits = List.filled(problem.run_count, 0.0)
  for bin in bins {
    for run in 0..waits.size {
      overrun = bin.members.sum(at => problem.bundles[at].history[run] - problem.bundles[at].time)
      waits[run] = max(waits[run], bin.time + overrun)
    }
  }

  waits.sum()
}

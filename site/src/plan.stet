// Turns an assignment of tests to runners into a plan. The rules are kept here, whatever was
// assigned, so the search for a good split is free to be as clever as it likes.
part proofs/plan

import ./ordering { Link, are_linked }
import ./suite { RunnerCount }
import ./workload { Test, Workload }

// `tests` and `setups` are positions in the workload, in the order that they run. `load` is how
// long all of them are expected to take.
pub data Runner { tests: List<Int>, setups: List<Int>, load: Int }

pub type Plan { pub readonly runners: List<Runner> }

// `assignment` has a runner for each group, by its leader's name.
pub fn Plan.new(workload: Workload, runner_count: RunnerCount, assignment: Map<Text, Int>) -> Plan {
  claim result.runners.size == runner_count and keeps_the_rules(workload, result.runners)

  pins = group_pins(workload.tests, runner_count)
  places = workload.tests.map(test => runner_for(test.leader, pins, assignment, runner_count))
  runners = List.filled_by(runner_count, index => runner_with(workload, placed_on(index, places)))
  prove every test, place in places { runners[place].tests.has(test) }
  Plan { runners }
}

// Each test's runner.
pub fn Plan.places(self) -> Map<Int, Int> {
  claim every runner in @runners {
    every test in runner.tests { result.has(test) }
  }

  claim every test, index in result {
    0 <= index < @runners.size and @runners[index].tests.has(test)
  }

  var places = Map<Int, Int>()
  for index, runner in @runners {
    for test in runner.tests { places[test] = index }
  }

  places
}

pub spec fn keeps_the_rules(workload: Workload, runners: [Runner]) -> Bool {
  runs_every_test(workload, runners)
    and runs_nothing_else(workload, runners)
    and runs_nothing_twice(runners)
    and keeps_running_order(runners)
    and keeps_files_whole(workload, runners)
    and keeps_links(workload, runners)
    and keeps_pins(workload, runners)
    and every runner in runners { is_counted_rightly(workload, runner) }
}

// What CI relies on, in whichever order an export has each runner's tests.
pub spec fn can_be_followed(workload: Workload, runners: [Runner]) -> Bool {
  runs_every_test(workload, runners)
    and runs_nothing_else(workload, runners)
    and runs_nothing_twice(runners)
    and keeps_files_whole(workload, runners)
    and keeps_links(workload, runners)
    and keeps_unit_links(workload, runners)
}

pub spec fn runs_every_test(workload: Workload, runners: [Runner]) -> Bool {
  every test in 0..workload.tests.size {
    any runner in runners { runner.tests.has(test) }
  }
}

pub spec fn runs_nothing_else(workload: Workload, runners: [Runner]) -> Bool {
  every runner in runners {
    every test in runner.tests { 0 <= test < workload.tests.size }
  }
}

pub spec fn runs_nothing_twice(runners: [Runner]) -> Bool {
  every i, one in runners {
    has_no_repeats(one.tests) and every j, other in runners {
      i == j or every test in one.tests { not other.tests.has(test) }
    }
  }
}

pub spec fn keeps_running_order(runners: [Runner]) -> Bool {
  every runner in runners {
    every later in 0..runner.tests.size {
      every earlier in 0..later { runner.tests[earlier] < runner.tests[later] }
    }
  }
}

// Split by File, whichever runner has a test has all the others in its file.
pub spec fn keeps_files_whole(workload: Workload, runners: [Runner]) -> Bool {
  workload.split_by == :test or every runner in runners {
    every at in runner.tests {
      every other, test in workload.tests {
        if test.file == workload.tests[at].file { runner.tests.has(other) }
      }
    }
  }
}

// Whichever runner has a test has all that it depends on, and runs those first.
pub spec fn keeps_links(workload: Workload, runners: [Runner]) -> Bool {
  every runner in runners {
    every turn, later in runner.tests {
      every earlier, test in workload.tests {
        if workload.links.has(Link { earlier: test.name, later: workload.tests[later].name }) {
          runner.tests[..turn].has(earlier)
        }
      }
    }
  }
}

// A unit that isn't tangled comes, all of it, after whatever any of its tests depends on.
pub spec fn keeps_unit_links(workload: Workload, runners: [Runner]) -> Bool {
  every runner in runners {
    every turn, at in runner.tests {
      every earlier, test in workload.tests {
        every mate in workload.tests {
          if mate.unit == workload.tests[at].unit
              and not mate.is_tangled
              and workload.links.has(Link { earlier: test.name, later: mate.name }) {
            runner.tests[..turn].has(earlier)
          }
        }
      }
    }
  }
}

// A pin to a runner that's there gives way only to the pin of a later test in the same unit, or in
// one that it's linked with.
pub spec fn keeps_pins(workload: Workload, runners: [Runner]) -> Bool {
  every at, test in workload.tests {
    if test.pin is some(pin) and pin < runners.size {
      runners[pin].tests.has(at) or follows_later_pin(workload, runners, at)
    }
  }
}

pub spec fn follows_later_pin(workload: Workload, runners: [Runner], at: Int) -> Bool {
  any later, other in workload.tests {
    0 <= at < later
      and are_linked(workload.unit_links, workload.tests[at].unit, other.unit)
      and other.pin is some(pin)
      and pin < runners.size
      and runners[pin].tests.has(at)
  }
}

// A runner pays once for each setup that any of its tests needs, and for no other.
pub spec fn is_counted_rightly(workload: Workload, runner: Runner) -> Bool {
  if runner.setups.any(setup => workload.setups.get(setup) is none) { return false }
  has_what_it_needs = every setup in 0..workload.setups.size {
    runner.setups.has(setup)
      == (any test in runner.tests { workload.tests[test].setups.has(setup) })
  }

  test_time = runner.tests.sum(test => Int(workload.tests[test].forecast.expected))
  setup_time = runner.setups.sum(setup => Int(workload.setups[setup].cost))
  has_what_it_needs and has_no_repeats(runner.setups) and runner.load == test_time + setup_time
}

pub spec fn has_no_repeats(items: [Int]) -> Bool {
  every later in 0..items.size {
    every earlier in 0..later { items[earlier] != items[later] }
  }
}

// The runner that each pinned group goes on. If its pins disagree, the last test's holds.
pub fn group_pins(tests: [Test], runner_count: RunnerCount) -> Map<Text, Int> {
  claim every at, test in tests {
    if test.pin is some(pin) and pin < runner_count {
      any last in at..tests.size {
        tests[last].leader == test.leader
          and tests[last].pin is some(held)
          and held < runner_count
          and result.get(test.leader) == held
      }
    }
  }

  var pins = Map<Text, Int>()
  for test in tests {
    if test.pin is some(pin) and pin < runner_count { pins[test.leader] = pin }
  }

  pins
}

// A group that the assignment forgot, or put on a runner that isn't there, still has to be run.
fn runner_for(
  leader: Str,
  pins: Map<Text, Int>,
  assignment: Map<Text, Int>,
  count: RunnerCount,
) -> Int {
  (pins.get(leader) else assignment.get(leader) else 0).clamp(0, count - 1)
}

fn placed_on(runner: Int, places: [Int]) -> List<Int> {
  claim every test in result { 0 <= test < places.size and places[test] == runner }
  claim every test, place in places {
    if place == runner { result.has(test) }
  }

  claim every later in 0..result.size {
    every earlier in 0..later { result[earlier] < result[later] }
  }

  var tests = List<Int>()
  for test, place in places {
    if place == runner { tests.push(test) }
  }

  tests
}

pub fn runner_with(workload: Workload, take tests: List<Int>) -> Runner {
  claim result.tests == old tests and is_counted_rightly(workload, result)

  // However the load is worked out, no test may ride for free.
  claim result.load >= result.tests.size

  var setups = List<Int>()
  for setup in 0..workload.setups.size {
    invariant has_no_repeats(setups) and every found in setups { 0 <= found < setup }

    if tests.any(test => workload.tests[test].setups.has(setup)) { setups.push(setup) }
  }

  test_time = tests.sum(test => Int(workload.tests[test].forecast.expected))
  setup_time = setups.sum(setup => Int(workload.setups[setup].cost))
  Runner { tests, setups, load: test_time + setup_time }
}

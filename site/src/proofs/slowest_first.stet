part of slowest_first

// If the plan's runner has `earlier` before a test that depends on it, the moved one has it before
// that test, and before all of its unit unless that's tangled.
pub proof fn stays_before(
  workload: Workload,
  tests: [Int],
  moved: [Int],
  earlier: Int,
  later: Int,
  turn: Int,
) {
  require are_in(workload, tests), is_safely_moved(workload, tests, moved)
  require tests.has(earlier), tests.has(later), depends_on(workload, later, earlier)
  require 0 <= turn < moved.size, tests.has(moved[turn])
  require moved[turn] == later
    or (workload.tests[moved[turn]].unit == workload.tests[later].unit
      and not workload.tests[later].is_tangled)
  claim moved[..turn].has(earlier)
}

// What has_slowest_first comes to by Test: a test that nothing depends on is never before a slower
// one, nor before an equal that it used to follow.
pub proof fn free_tests_go_by_time(workload: Workload, tests: [Int], moved: [Int], i: Int, j: Int) {
  require workload.split_by == :test, are_in(workload, tests), tests.all_distinct(at => at)
  require is_permutation(moved, tests), has_slowest_first(workload, tests, moved)
  require 0 <= i < j < moved.size
  require every later in tests { not depends_on(workload, later, moved[i]) }

  spec first = workload.tests[moved[i]].forecast.expected
  spec second = workload.tests[moved[j]].forecast.expected
  claim first > second or (first == second and moved[i] < moved[j])

  times_just_itself(workload, tests, moved[i])
  times_just_itself(workload, tests, moved[j])
}

proof fn times_just_itself(workload: Workload, tests: [Int], at: Int) {
  require workload.split_by == :test, are_in(workload, tests), tests.all_distinct(it => it)
  require 0 <= at < workload.tests.size
  claim unit_time(workload, tests, workload.tests[at].unit)
    == if tests.has(at) { Int(workload.tests[at].forecast.expected) } else { 0 }

  if tests.size > 0 { times_just_itself(workload, tests[..tests.size - 1], at) }
}

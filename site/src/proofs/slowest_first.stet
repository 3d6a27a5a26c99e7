part of slowest_first

// If the plan's runner has `earlier` before a test that depends on it, the moved one has it before
// that test, and before all of its unit unless that's tangled.
pub proof fn stays_before(
  workload: Workload,
  tests: [Int],
  moved: [Int],
  earlier: Int,
  later: Int,
  turn: Int,
) {
  require are_in(workload, tests), is_safely_moved(workload, tests, moved)
  require tests.has(earlier), tests.has(later), depends_on(workload, later, earlier)
  require 0 <= turn < moved.size, tests.has(moved[turn])
  require moved[turn] == later
    or (workload.tests[moved[turn]].unit == workload.tests[later].unit
      and not workload.tests[later].is_tangled)
  claim moved[..turn].has(earlier)

  prove earlier < moved[turn] and share_a_knot(workload, later, moved[turn])
  prove moved.has(earlier)
}

// Puts a runner's slowest tests or files first, as far as the required orders allow.
import ./ordering { Link }
import ./workload { Test, Workload }

// `tests` are one runner's, as positions in the workload. A knot moves as one, and goes by its
// slowest unit.
pub fn sorted(workload: Workload, tests: [Int]) -> List<Int> {
  times = unit_times(workload, tests)
  by_time = tests.sorted_by(at => (-times[workload.tests[at].unit], at))
  wanted = Set.of(by_time.map(at => workload.tests[at].knot)).into_list()
  turns = turns_for(wanted, knot_links(workload, tests))
  tests.sorted_by(at => (turns[workload.tests[at].knot], at))
}

fn unit_times(workload: Workload, tests: [Int]) -> Map<Text, Int> {
  var times = Map<Text, Int>()
  for at in tests {
    test = workload.tests[at]
    times.get_or_insert(test.unit, 0) += test.forecast.expected
  }

  times
}

// The orders that lead from one of these tests' knots to another.
fn knot_links(workload: Workload, tests: [Int]) -> List<Link> {
  knots = Map.of(tests, at => (workload.tests[at].name, workload.tests[at].knot))
  workload.links
    .filter(link => knots.has(link.earlier) and knots.has(link.later))
    .map(link => Link { earlier: knots[link.earlier], later: knots[link.later] })
    .filter(link => link.earlier != link.later)
}

// Each knot's turn, as near to the order of `wanted` as the links allow. The turns are given out
// from the last, so what a slow knot depends on is moved up, and the slow one isn't held back.
fn turns_for(wanted: [Text], links: [Link]) -> Map<Text, Int> {
  var followers = Map<Text, List<Text>>()
  for link in links { followers.get_or_insert(link.earlier, []).push(link.later) }

  var waiting: List<Text> = wanted, turns = Map<Text, Int>()
  while not waiting.is_empty() {
    last = waiting.find_last_where(knot => {
      followers.get(knot) is not some(later) or later.all(follower => turns.has(follower))
    }) else panic("every circle is inside one knot")

    knot = waiting.remove(last)
    turns[knot] = waiting.size
  }

  turns
}

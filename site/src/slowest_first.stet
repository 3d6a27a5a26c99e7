// Puts a runner's slowest tests or files first, as far as the required orders allow.
part proofs/slowest_first

import ./ordering { Link }
import ./workload { Test, Workload }

// `tests` are one runner's, as positions in the workload. A knot moves as one, and goes by its
// slowest unit.
pub fn sorted(workload: Workload, tests: [Int]) -> List<Int> {
  require are_in(workload, tests)
  claim is_safely_moved(workload, tests, result)

  turns = turns_for(knots_by_time(workload, tests), knot_links(workload, tests))
  prove every one in tests {
    every other in tests {
      if depends_on(workload, other, one) and not share_a_knot(workload, one, other) {
        turns[workload.tests[one].knot] < turns[workload.tests[other].knot]
      }
    }
  }

  tests.sorted_by(at => (turns[workload.tests[at].knot], at))
}

fn are_in(workload: Workload, tests: [Int]) -> Bool {
  tests.all(at => 0 <= at < workload.tests.size)
}

// The same tests are there. A knot's are in running order, and come after all that they depend on.
pub spec fn is_safely_moved(workload: Workload, tests: [Int], moved: [Int]) -> Bool {
  is_permutation(moved, tests) and every i, one in moved {
    every j, other in moved {
      if share_a_knot(workload, one, other) {
        if one < other { i < j }
      } else if any mate in tests {
        share_a_knot(workload, mate, other) and depends_on(workload, mate, one)
      } {
        i < j
      }
    }
  }
}

pub spec fn share_a_knot(workload: Workload, one: Int, other: Int) -> Bool {
  workload.tests[one].knot == workload.tests[other].knot
}

pub spec fn depends_on(workload: Workload, later: Int, earlier: Int) -> Bool {
  workload.links.has(Link {
    earlier: workload.tests[earlier].name,
    later: workload.tests[later].name,
  })
}

fn knots_by_time(workload: Workload, tests: [Int]) -> List<Text> {
  proved require are_in(workload, tests)
  claim result.all_distinct(knot => knot)
  claim every at in tests { result.has(workload.tests[at].knot) }

  times = unit_times(workload, tests)
  by_time = tests.sorted_by(at => (-times[workload.tests[at].unit], at))
  Set.of(by_time.map(at => workload.tests[at].knot)).into_list()
}

fn unit_times(workload: Workload, tests: [Int]) -> Map<Text, Int> {
  var times = Map<Text, Int>()
  for at in tests {
    test = workload.tests[at]
    times.get_or_insert(test.unit, 0) += test.forecast.expected
  }

  times
}

// The orders that lead from one of these tests' knots to another.
fn knot_links(workload: Workload, tests: [Int]) -> List<Link> {
  proved require are_in(workload, tests)
  claim every one in tests {
    every other in tests {
      if depends_on(workload, other, one) and not share_a_knot(workload, one, other) {
        result.has(Link { earlier: workload.tests[one].knot, later: workload.tests[other].knot })
      }
    }
  }

  knots = Map.of(tests, at => (workload.tests[at].name, workload.tests[at].knot))
  workload.links
    .filter(link => knots.has(link.earlier) and knots.has(link.later))
    .map(link => Link { earlier: knots[link.earlier], later: knots[link.later] })
    .filter(link => link.earlier != link.later)
}

// Each knot's turn, as near to the order of `wanted` as the links allow. The turns are given out
// from the last, so what a slow knot depends on is moved up, and the slow one isn't held back.
fn turns_for(wanted: [Text], links: [Link]) -> Map<Text, Int> {
  proved require wanted.all_distinct(knot => knot)
  claim every knot in wanted { result.has(knot) }
  claim every link in links {
    if wanted.has(link.earlier) {
      result.has(link.later) and result[link.earlier] < result[link.later]
    }
  }

  var followers = Map<Text, List<Text>>()
  for at, link in links {
    invariant every done in links[..at] {
      followers.get(done.earlier) is some(later) and later.has(done.later)
    }

    followers.get_or_insert(link.earlier, []).push(link.later)
  }

  var waiting: List<Text> = wanted, turns = Map<Text, Int>()
  while not waiting.is_empty() {
    invariant waiting.all_distinct(knot => knot) and every knot in waiting { not turns.has(knot) }
    invariant every knot in wanted { waiting.has(knot) or turns.has(knot) }
    invariant every _, turn in turns { turn >= waiting.size }
    invariant every link in links {
      if turns.has(link.earlier) {
        turns.has(link.later) and turns[link.earlier] < turns[link.later]
      }
    }

    last = waiting.find_last_where(knot => {
      followers.get(knot) is not some(later) or later.all(follower => turns.has(follower))
    }) else panic("every circle is inside one knot")

    knot = waiting.remove(last)
    turns[knot] = waiting.size
  }

  turns
}

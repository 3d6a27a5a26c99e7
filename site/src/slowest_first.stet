// Puts a runner's slowest tests or files first, as far as the required orders allow.
part proofs/slowest_first

import ./ordering { Link }
import ./workload { Workload }

// `tests` are one runner's, as positions in the workload. A knot moves as one, and goes by its
// slowest unit.
pub fn sorted(workload: Workload, tests: [Int]) -> List<Int> {
  require are_in(workload, tests)
  claim is_safely_moved(workload, tests, result)
  claim keeps_knots_whole(workload, result)
  claim has_slowest_first(workload, tests, result)

  turns = turns_for(knots_by_time(workload, tests), knot_links(workload, tests))
  prove every one in tests {
    every other in tests {
      if depends_on(workload, other, one) and not share_a_knot(workload, one, other) {
        turns[workload.tests[one].knot] < turns[workload.tests[other].knot]
      }
    }
  }

  prove every one in tests {
    every other in tests {
      if turns[workload.tests[one].knot] < turns[workload.tests[other].knot] {
        knot_outranks(workload, tests, one, other) or any later in tests {
          turns[workload.tests[later].knot] <= turns[workload.tests[other].knot]
            and leads_to(workload, tests, one, later)
        }
      }
    }
  }

  moved = tests.sorted_by(at => (turns[workload.tests[at].knot], at))
  prove every at in tests { moved.has(at) }
  moved
}

fn are_in(workload: Workload, tests: [Int]) -> Bool {
  tests.all(at => 0 <= at < workload.tests.size)
}

// The same tests are there. A knot's are in running order, and come after all that they depend on.
pub spec fn is_safely_moved(workload: Workload, tests: [Int], moved: [Int]) -> Bool {
  is_permutation(moved, tests) and every i, one in moved {
    every j, other in moved {
      if share_a_knot(workload, one, other) {
        if one < other { i < j }
      } else if any mate in tests {
        share_a_knot(workload, mate, other) and depends_on(workload, mate, one)
      } {
        i < j
      }
    }
  }
}

pub spec fn keeps_knots_whole(workload: Workload, moved: [Int]) -> Bool {
  every first, one in moved {
    every last, other in moved {
      every between in first..last {
        if share_a_knot(workload, one, other) { share_a_knot(workload, one, moved[between]) }
      }
    }
  }
}

// A knot comes before a slower one only if that, or one between them, depends on it.
pub spec fn has_slowest_first(workload: Workload, tests: [Int], moved: [Int]) -> Bool {
  every i, one in moved {
    every j, other in moved {
      if i < j and not share_a_knot(workload, one, other) {
        knot_outranks(workload, tests, one, other) or any k, later in moved {
          (k <= j or share_a_knot(workload, later, other)) and leads_to(workload, tests, one, later)
        }
      }
    }
  }
}

// An order leads from `one`'s knot to `later`, which is in another.
pub spec fn leads_to(workload: Workload, tests: [Int], one: Int, later: Int) -> Bool {
  not share_a_knot(workload, one, later) and any mate in tests {
    share_a_knot(workload, mate, one) and depends_on(workload, later, mate)
  }
}

// Some unit in `one`'s knot is slower than `other`'s, or as slow and earlier in running order.
pub spec fn knot_outranks(workload: Workload, tests: [Int], one: Int, other: Int) -> Bool {
  other_time = unit_time(workload, tests, workload.tests[other].unit)
  any mate in tests {
    time = unit_time(workload, tests, workload.tests[mate].unit)
    share_a_knot(workload, mate, one)
      and (time > other_time or (time == other_time and mate < other))
  }
}

pub spec fn unit_time(workload: Workload, tests: [Int], unit: Str) -> Int {
  tests.sum(at => if workload.tests[at].unit == unit {
    Int(workload.tests[at].forecast.expected)
  } else {
    0
  })
}

pub spec fn share_a_knot(workload: Workload, one: Int, other: Int) -> Bool {
  workload.tests[one].knot == workload.tests[other].knot
}

pub spec fn depends_on(workload: Workload, later: Int, earlier: Int) -> Bool {
  workload.links.has(Link {
    earlier: workload.tests[earlier].name,
    later: workload.tests[later].name,
  })
}

// The knots as they'd go if there were no orders.
fn knots_by_time(workload: Workload, tests: [Int]) -> List<Text> {
  proved require are_in(workload, tests)
  claim result.all_distinct(knot => knot)
  claim every at in tests { result.has(workload.tests[at].knot) }
  claim every one in tests {
    every other in tests {
      every i, first in result {
        every j, second in result {
          if i < j and first == workload.tests[one].knot and second == workload.tests[other].knot {
            knot_outranks(workload, tests, one, other)
          }
        }
      }
    }
  }

  ranked = tests_by_time(workload, tests)
  knots = ranked.map(at => workload.tests[at].knot)
  wanted = without_repeats(knots)
  prove every turn, other in ranked {
    every j, second in wanted {
      every i in 0..j {
        every one in tests {
          if workload.tests[one].knot == wanted[i] and workload.tests[other].knot == second {
            knot_outranks(workload, tests, one, other)
          }
        }
      }
    }
  } by {
    prove knots[turn] == second and not share_a_knot(workload, one, other)
    prove any before in 0..turn {
      knots[before] == wanted[i] and share_a_knot(workload, one, ranked[before])
    }
  }

  wanted
}

fn without_repeats(knots: [Text]) -> List<Text> {
  claim result.all_distinct(knot => knot) and every knot in knots { result.has(knot) }
  claim every j, second in result {
    every i in 0..j {
      every turn, knot in knots {
        if knot == second {
          any before in 0..turn { knots[before] == result[i] }
        }
      }
    }
  }

  Set.of(knots).into_list()
}

fn tests_by_time(workload: Workload, tests: [Int]) -> List<Int> {
  proved require are_in(workload, tests)
  claim are_in(workload, result) and every at in tests { result.has(at) }
  claim every turn, other in result {
    every before in 0..turn {
      every one in tests {
        if share_a_knot(workload, one, result[before]) and not share_a_knot(workload, one, other) {
          knot_outranks(workload, tests, one, other)
        }
      }
    }
  }

  times = unit_times(workload, tests)
  tests.sorted_by(at => (-times[workload.tests[at].unit], at))
}

fn unit_times(workload: Workload, tests: [Int]) -> Map<Text, Int> {
  proved require are_in(workload, tests)
  claim every unit: Text {
    (result.get(unit) else 0) == unit_time(workload, tests, unit)
  }

  var times = Map<Text, Int>()
  for turn, at in tests {
    invariant every unit: Text {
      (times.get(unit) else 0) == unit_time(workload, tests[..turn], unit)
    }

    test = workload.tests[at]
    times.get_or_insert(test.unit, 0) += test.forecast.expected
  }

  times
}

// The orders that lead from one of these tests' knots to another.
fn knot_links(workload: Workload, tests: [Int]) -> List<Link> {
  proved require are_in(workload, tests)
  claim every one in tests {
    every other in tests {
      if depends_on(workload, other, one) and not share_a_knot(workload, one, other) {
        result.has(Link { earlier: workload.tests[one].knot, later: workload.tests[other].knot })
      }
    }
  }

  claim every link in result {
    any one in tests {
      any other in tests {
        depends_on(workload, other, one)
          and not share_a_knot(workload, one, other)
          and link == Link { earlier: workload.tests[one].knot, later: workload.tests[other].knot }
      }
    }
  }

  knots = Map.of(tests, at => (workload.tests[at].name, workload.tests[at].knot))
  workload.links
    .filter(link => knots.has(link.earlier) and knots.has(link.later))
    .map(link => Link { earlier: knots[link.earlier], later: knots[link.later] })
    .filter(link => link.earlier != link.later)
}

// Each knot's turn, as near to the order of `wanted` as the links allow. The turns are given out
// from the last, so what a slow knot depends on is moved up, and the slow one isn't held back.
fn turns_for(wanted: [Text], links: [Link]) -> Map<Text, Int> {
  proved require wanted.all_distinct(knot => knot)
  claim every knot in wanted { result.has(knot) }
  claim every link in links {
    if wanted.has(link.earlier) {
      result.has(link.later) and result[link.earlier] < result[link.later]
    }
  }

  claim every one, turn in result {
    every other, other_turn in result { one == other or turn != other_turn }
  }

  claim every i, first in wanted {
    every j, second in wanted {
      if i < j and result[second] < result[first] {
        any link in links {
          link.earlier == second and result.get(link.later) is some(turn) and turn <= result[first]
        }
      }
    }
  }

  var followers = Map<Text, List<Text>>()
  for at, link in links {
    invariant every done in links[..at] {
      followers.get(done.earlier) is some(later) and later.has(done.later)
    }

    invariant every earlier, laters in followers {
      every later in laters { links.has(Link { earlier, later }) }
    }

    followers.get_or_insert(link.earlier, []).push(link.later)
  }

  var waiting: List<Text> = wanted, turns = Map<Text, Int>()
  while not waiting.is_empty() {
    invariant waiting.all_distinct(knot => knot) and every knot in waiting { not turns.has(knot) }
    invariant every knot in wanted { waiting.has(knot) or turns.has(knot) }
    invariant every _, turn in turns { turn >= waiting.size }
    invariant every link in links {
      if turns.has(link.earlier) {
        turns.has(link.later) and turns[link.earlier] < turns[link.later]
      }
    }

    invariant every one, turn in turns {
      every other, other_turn in turns { one == other or turn != other_turn }
    }

    // Those that wait are in the order that's wanted.
    invariant every a, first in waiting {
      every b, second in waiting {
        every i in 0..wanted.size {
          every j in 0..wanted.size {
            if wanted[i] == first and wanted[j] == second and i < j { a < b }
          }
        }
      }
    }

    // A knot is only passed over while something that depends on it is still waiting.
    invariant every i, first in wanted {
      every j, second in wanted {
        if i < j and turns.has(first) and (not turns.has(second) or turns[second] < turns[first]) {
          any link in links {
            link.earlier == second
              and (not turns.has(link.later) or turns[link.later] <= turns[first])
          }
        }
      }
    }

    last = waiting.find_last_where(knot => {
      followers.get(knot) is not some(later) or later.all(follower => turns.has(follower))
    }) else panic("every circle is inside one knot")

    knot = waiting.remove(last)
    turns[knot] = waiting.size
  }

  turns
}

part of slowest_first

// If the plan's runner has `earlier` before a test that depends on it, the moved one has it before
// that test, and before all of its unit unless that's tangled.
pub proof fn stays_before(
  workload: Workload,
  tests: [Int],
  moved: [Int],
  earlier: Int,
  later: Int,
  turn: Int,
) {
  require are_in(workload, tests), is_safely_moved(workload, tests, moved)
  require tests.has(earlier), tests.has(later), depends_on(workload, later, earlier)
  require 0 <= turn < moved.size, tests.has(moved[turn])
  require moved[turn] == later
    or (workload.tests[moved[turn]].unit == workload.tests[later].unit
      and not workload.tests[later].is_tangled)
  claim moved[..turn].has(earlier)
}

// What has_slowest_first comes to by Test: a test that nothing depends on is never before a slower
// one, nor before an equal that it used to follow.
pub proof fn free_tests_go_by_time(workload: Workload, tests: [Int], moved: [Int], i: Int, j: Int) {
  require workload.split_by == :test, are_in(workload, tests), tests.all_distinct(at => at)
  require is_permutation(moved, tests), has_slowest_first(workload, tests, moved)
  require 0 <= i < j < moved.size
  require every later in tests { not depends_on(workload, later, moved[i]) }

  spec first = workload.tests[moved[i]].forecast.expected
  spec second = workload.tests[moved[j]].forecast.expected
  claim first > second or (first == second and moved[i] < moved[j])

  times_just_itself(workload, tests, moved[i])
  times_just_itself(workload, tests, moved[j])
}

proof fn times_just_itself(workload: Workload, tests: [Int], at: Int) {
  require workload.split_by == :test, are_in(workload, tests), tests.all_distinct(it => it)
  require 0 <= at < workload.tests.size
  claim unit_time(workload, tests, workload.tests[at].unit)
    == if tests.has(at) { Int(workload.tests[at].forecast.expected) } else { 0 }

  if tests.size > 0 { times_just_itself(workload, tests[..tests.size - 1], at) }
}

// The rest is what the steps of `sorted` promise one another, in the order of those steps.

spec fn are_unit_times(workload: Workload, tests: [Int], times: Map<Text, Int>) -> Bool {
  every unit: Text { (times.get(unit) else 0) == unit_time(workload, tests, unit) }
}

// The knot of each test in `ranked` outranks the later tests that aren't in it.
spec fn are_tests_ranked(workload: Workload, tests: [Int], ranked: [Int]) -> Bool {
  every turn, other in ranked {
    every before in 0..turn {
      every one in tests {
        if share_a_knot(workload, one, ranked[before]) and not share_a_knot(workload, one, other) {
          knot_outranks(workload, tests, one, other)
        }
      }
    }
  }
}

// `distinct` has the knots in the order that they first come in `knots`.
spec fn goes_by_first_places(knots: [Text], distinct: [Text]) -> Bool {
  every j, second in distinct {
    every i in 0..j {
      every turn, knot in knots {
        if knot == second {
          any before in 0..turn { knots[before] == distinct[i] }
        }
      }
    }
  }
}

// Each of the knots outranks all the tests in those after it.
spec fn are_knots_ranked(workload: Workload, tests: [Int], knots: [Text]) -> Bool {
  every one in tests {
    every other in tests {
      every i, first in knots {
        every j, second in knots {
          if i < j and first == workload.tests[one].knot and second == workload.tests[other].knot {
            knot_outranks(workload, tests, one, other)
          }
        }
      }
    }
  }
}

proof fn first_tests_rank_knots(
  workload: Workload,
  tests: [Int],
  ranked: [Int],
  knots: [Text],
  wanted: [Text],
) {
  require are_in(workload, tests), are_in(workload, ranked), every at in tests { ranked.has(at) }
  require are_tests_ranked(workload, tests, ranked)
  require knots.size == ranked.size,
    every turn, at in ranked { knots[turn] == workload.tests[at].knot }
  require wanted.all_distinct(knot => knot), goes_by_first_places(knots, wanted)
  claim are_knots_ranked(workload, tests, wanted)

  prove every turn, other in ranked {
    every j, second in wanted {
      every i in 0..j {
        every one in tests {
          if workload.tests[one].knot == wanted[i] and workload.tests[other].knot == second {
            knot_outranks(workload, tests, one, other)
          }
        }
      }
    }
  } by {
    prove knots[turn] == second and not share_a_knot(workload, one, other)
    prove any before in 0..turn {
      knots[before] == wanted[i] and share_a_knot(workload, one, ranked[before])
    }
  }
}

spec fn has_every_knot_link(workload: Workload, tests: [Int], links: [Link]) -> Bool {
  every one in tests {
    every other in tests {
      if depends_on(workload, other, one) and not share_a_knot(workload, one, other) {
        links.has(Link { earlier: workload.tests[one].knot, later: workload.tests[other].knot })
      }
    }
  }
}

spec fn has_only_knot_links(workload: Workload, tests: [Int], links: [Link]) -> Bool {
  every link in links {
    any one in tests {
      any other in tests {
        depends_on(workload, other, one)
          and not share_a_knot(workload, one, other)
          and link == Link { earlier: workload.tests[one].knot, later: workload.tests[other].knot }
      }
    }
  }
}

// `followers` has the first `count` of the links, and nothing that isn't a link.
spec fn are_followers_so_far(links: [Link], count: Int, followers: Map<Text, List<Text>>) -> Bool {
  has_them_all = every done in links[..count] {
    followers.get(done.earlier) is some(later) and later.has(done.later)
  }

  has_them_all and every earlier, laters in followers {
    every later in laters { links.has(Link { earlier, later }) }
  }
}

// Each wanted knot either has a turn or is waiting, once.
spec fn are_the_rest(wanted: [Text], turns: Map<Text, Int>, waiting: [Text]) -> Bool {
  waiting.all_distinct(knot => knot)
    and (every knot in waiting { not turns.has(knot) })
    and every knot in wanted { waiting.has(knot) or turns.has(knot) }
}

spec fn keeps_wanted_order(wanted: [Text], waiting: [Text]) -> Bool {
  every a, first in waiting {
    every b, second in waiting {
      every i in 0..wanted.size {
        every j in 0..wanted.size {
          if wanted[i] == first and wanted[j] == second and i < j { a < b }
        }
      }
    }
  }
}

// The turns so far leave room for the knots that wait, and none of those depends on one with a
// turn.
spec fn are_the_last_turns(links: [Link], waiting: [Text], turns: Map<Text, Int>) -> Bool {
  (every _, turn in turns { turn >= waiting.size }) and every link in links {
    if turns.has(link.earlier) {
      turns.has(link.later) and turns[link.earlier] < turns[link.later]
    }
  }
}

// A knot is only passed over while something that depends on it is still waiting.
spec fn passes_over_only_for_links(wanted: [Text], links: [Link], turns: Map<Text, Int>) -> Bool {
  every i, first in wanted {
    every j, second in wanted {
      if i < j and turns.has(first) and (not turns.has(second) or turns[second] < turns[first]) {
        any link in links {
          link.earlier == second
            and (not turns.has(link.later) or turns[link.later] <= turns[first])
        }
      }
    }
  }
}

spec fn follows_links(wanted: [Text], links: [Link], turns: Map<Text, Int>) -> Bool {
  every link in links {
    if wanted.has(link.earlier) {
      turns.has(link.later) and turns[link.earlier] < turns[link.later]
    }
  }
}

spec fn shares_no_turn(turns: Map<Text, Int>) -> Bool {
  every one, turn in turns {
    every other, other_turn in turns { one == other or turn != other_turn }
  }
}

// A knot overtakes another only if that, or one between them, depends on it.
spec fn overtakes_only_for_links(wanted: [Text], links: [Link], turns: Map<Text, Int>) -> Bool {
  every i, first in wanted {
    every j, second in wanted {
      if i < j and turns[second] < turns[first] {
        any link in links {
          link.earlier == second and turns.get(link.later) is some(turn) and turn <= turns[first]
        }
      }
    }
  }
}

// These two say of the knots' turns what is_safely_moved and has_slowest_first say of the tests.
spec fn turns_keep_orders(workload: Workload, tests: [Int], turns: Map<Text, Int>) -> Bool {
  every one in tests {
    every other in tests {
      if depends_on(workload, other, one) and not share_a_knot(workload, one, other) {
        turns[workload.tests[one].knot] < turns[workload.tests[other].knot]
      }
    }
  }
}

spec fn turns_go_by_time(workload: Workload, tests: [Int], turns: Map<Text, Int>) -> Bool {
  every one in tests {
    every other in tests {
      if turns[workload.tests[one].knot] < turns[workload.tests[other].knot] {
        knot_outranks(workload, tests, one, other) or any later in tests {
          turns[workload.tests[later].knot] <= turns[workload.tests[other].knot]
            and leads_to(workload, tests, one, later)
        }
      }
    }
  }
}

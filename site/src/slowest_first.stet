// Puts a runner's slowest tests or files first, as far as the required orders allow. What that
// promises is at the end of this file, and what each step promises is in proofs/slowest_first.
part proofs/slowest_first

import ./ordering { Link }
import ./workload { Workload }

// `tests` are one runner's, as positions in the workload. A knot moves as one, and goes by its
// slowest unit.
pub fn sorted(workload: Workload, tests: [Int]) -> List<Int> {
  require are_in(workload, tests)
  claim is_safely_moved(workload, tests, result)
  claim keeps_knots_whole(workload, result)
  claim has_slowest_first(workload, tests, result)

  turns = turns_for(knots_by_time(workload, tests), knot_links(workload, tests))
  prove turns_keep_orders(workload, tests, turns)
  prove turns_go_by_time(workload, tests, turns)
  moved = tests.sorted_by(at => (turns[workload.tests[at].knot], at))
  prove every at in tests { moved.has(at) }
  moved
}

fn are_in(workload: Workload, tests: [Int]) -> Bool {
  tests.all(at => 0 <= at < workload.tests.size)
}

// The knots as they'd go if there were no orders.
fn knots_by_time(workload: Workload, tests: [Int]) -> List<Text> {
  proved require are_in(workload, tests)
  claim result.all_distinct(knot => knot)
  claim every at in tests { result.has(workload.tests[at].knot) }
  claim are_knots_ranked(workload, tests, result)

  ranked = tests_by_time(workload, tests)
  knots = ranked.map(at => workload.tests[at].knot)
  wanted = without_repeats(knots)
  proof first_tests_rank_knots(workload, tests, ranked, knots, wanted)
  wanted
}

fn without_repeats(knots: [Text]) -> List<Text> {
  claim result.all_distinct(knot => knot) and every knot in knots { result.has(knot) }
  claim goes_by_first_places(knots, result)

  Set.of(knots).into_list()
}

fn tests_by_time(workload: Workload, tests: [Int]) -> List<Int> {
  proved require are_in(workload, tests)
  claim are_in(workload, result) and every at in tests { result.has(at) }
  claim are_tests_ranked(workload, tests, result)

  times = unit_times(workload, tests)
  tests.sorted_by(at => (-times[workload.tests[at].unit], at))
}

fn unit_times(workload: Workload, tests: [Int]) -> Map<Text, Int> {
  proved require are_in(workload, tests)
  claim are_unit_times(workload, tests, result)

  var times = Map<Text, Int>()
  for turn, at in tests {
    invariant are_unit_times(workload, tests[..turn], times)

    test = workload.tests[at]
    times.get_or_insert(test.unit, 0) += test.forecast.expected
  }

  times
}

// The orders that lead from one of these tests' knots to another.
fn knot_links(workload: Workload, tests: [Int]) -> List<Link> {
  proved require are_in(workload, tests)
  claim has_every_knot_link(workload, tests, result)
  claim has_only_knot_links(workload, tests, result)

  knots = Map.of(tests, at => (workload.tests[at].name, workload.tests[at].knot))
  workload.links
    .filter(link => knots.has(link.earlier) and knots.has(link.later))
    .map(link => Link { earlier: knots[link.earlier], later: knots[link.later] })
    .filter(link => link.earlier != link.later)
}

// Each knot's turn, as near to the order of `wanted` as the links allow. The turns are given out
// from the last, so what a slow knot depends on is moved up, and the slow one isn't held back.
fn turns_for(wanted: [Text], links: [Link]) -> Map<Text, Int> {
  proved require wanted.all_distinct(knot => knot)
  claim every knot in wanted { result.has(knot) }
  claim follows_links(wanted, links, result)
  claim shares_no_turn(result)
  claim overtakes_only_for_links(wanted, links, result)

  var followers = Map<Text, List<Text>>()
  for at, link in links {
    invariant are_followers_so_far(links, at, followers)

    followers.get_or_insert(link.earlier, []).push(link.later)
  }

  var waiting: List<Text> = wanted, turns = Map<Text, Int>()
  while not waiting.is_empty() {
    invariant are_the_rest(wanted, turns, waiting) and keeps_wanted_order(wanted, waiting)
    invariant are_the_last_turns(links, waiting, turns) and shares_no_turn(turns)
    invariant passes_over_only_for_links(wanted, links, turns)

    last = waiting.find_last_where(knot => {
      followers.get(knot) is not some(later) or later.all(follower => turns.has(follower))
    }) else panic("every circle is inside one knot")

    knot = waiting.remove(last)
    turns[knot] = waiting.size
  }

  turns
}

// The same tests are there. A knot's are in running order, and come after all that they depend on.
pub spec fn is_safely_moved(workload: Workload, tests: [Int], moved: [Int]) -> Bool {
  is_permutation(moved, tests) and every i, one in moved {
    every j, other in moved {
      if share_a_knot(workload, one, other) {
        if one < other { i < j }
      } else if any mate in tests {
        share_a_knot(workload, mate, other) and depends_on(workload, mate, one)
      } {
        i < j
      }
    }
  }
}

pub spec fn keeps_knots_whole(workload: Workload, moved: [Int]) -> Bool {
  every first, one in moved {
    every last, other in moved {
      every between in first..last {
        if share_a_knot(workload, one, other) { share_a_knot(workload, one, moved[between]) }
      }
    }
  }
}

// A knot comes before a slower one only if that, or one between them, depends on it.
pub spec fn has_slowest_first(workload: Workload, tests: [Int], moved: [Int]) -> Bool {
  every i, one in moved {
    every j, other in moved {
      if i < j and not share_a_knot(workload, one, other) {
        knot_outranks(workload, tests, one, other) or any k, later in moved {
          (k <= j or share_a_knot(workload, later, other)) and leads_to(workload, tests, one, later)
        }
      }
    }
  }
}

// An order leads from `one`'s knot to `later`, which is in another.
pub spec fn leads_to(workload: Workload, tests: [Int], one: Int, later: Int) -> Bool {
  not share_a_knot(workload, one, later) and any mate in tests {
    share_a_knot(workload, mate, one) and depends_on(workload, later, mate)
  }
}

// Some unit in `one`'s knot is slower than `other`'s, or as slow and earlier in running order.
pub spec fn knot_outranks(workload: Workload, tests: [Int], one: Int, other: Int) -> Bool {
  other_time = unit_time(workload, tests, workload.tests[other].unit)
  any mate in tests {
    time = unit_time(workload, tests, workload.tests[mate].unit)
    share_a_knot(workload, mate, one)
      and (time > other_time or (time == other_time and mate < other))
  }
}

pub spec fn unit_time(workload: Workload, tests: [Int], unit: Str) -> Int {
  tests.sum(at => if workload.tests[at].unit == unit {
    Int(workload.tests[at].forecast.expected)
  } else {
    0
  })
}

pub spec fn share_a_knot(workload: Workload, one: Int, other: Int) -> Bool {
  workload.tests[one].knot == workload.tests[other].knot
}

pub spec fn depends_on(workload: Workload, later: Int, earlier: Int) -> Bool {
  workload.links.has(Link {
    earlier: workload.tests[earlier].name,
    later: workload.tests[later].name,
  })
}

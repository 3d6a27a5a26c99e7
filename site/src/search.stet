// Looks for the split whose slowest runner is quickest. Finding the very best is NP-hard, so this
// starts from greedy packings and improves on them. The same suite always gets the same answer.
import random
import ./packing { Bin, Problem, past_waits, tallest }
import ./plan { Plan, group_pins }
import ./suite { Caution, RunnerCount }
import ./workload { Workload }

// These limit the work, since the page splits a dozen times after every change. Large suites get
// less searching, and need less, since their many small tests are easy to even out.
const max_passes = 6
const max_swaps_tried = 400
const max_repacks = 40
const bundles_to_repack = 1600

// A split that leaves most tests where they were is kept even if it's slower by this much.
const price_of_steadiness = 1.02

// A few runs say little, so they overrule the search only if its split was slower by this much.
const clearly_slower = 1.02

pub fn split(workload: Workload, runner_count: RunnerCount, caution: Caution) -> Plan {
  problem = Problem(workload, caution)
  pins = group_pins(workload.tests, runner_count)
  bins = pack(problem, runner_count, problem.bundles.map(bundle => pins.get(bundle.leader)))

  var assignment = Map<Text, Int>()
  for runner, bin in bins {
    for bundle in bin.members { assignment[problem.bundles[bundle].leader] = runner }
  }

  Plan(workload, runner_count, assignment)
}

// This begins as if nothing were pinned, so that a pin disturbs that split no more than it has to.
fn pack(problem: Problem, runner_count: RunnerCount, pins: [Int?]) -> List<Bin> {
  var bins = Search { problem, pins: List.filled(pins.size, none) }.solve(runner_count)
  pinned = Search { problem, pins }
  if not pinned.move_to_pins(edit bins) { return bins }

  pinned.even_out(edit bins)
  afresh = pinned.solve(runner_count)
  if tallest(problem, bins) <= tallest(problem, afresh) * price_of_steadiness {
    bins
  } else {
    afresh
  }
}

// `pins` has the runner that each bundle is held to, if any.
type Search { problem: read Problem, pins: [Int?] }

// Starts from the better of dealing the bundles out, longest first, and of keeping each setup's
// tests together.
fn Search.solve(self, runner_count: RunnerCount) -> List<Bin> {
  var dealt = List.filled(runner_count, Bin(@problem)), loose = List<Int>()
  for bundle, pin in @pins {
    if pin is some(runner) { dealt[runner].add(@problem, bundle) } else { loose.push(bundle) }
  }

  only_pinned = copy dealt
  @fill(edit dealt, loose, 0.0)
  loose.sort_by(bundle => (-@problem.setup_time(bundle), @problem.bundles[bundle].setups[..]))
  var gathered = @fill_tightly(only_pinned, loose, tallest(@problem, dealt))

  @even_out(edit dealt)
  @even_out(edit gathered)
  best = @improved(if @heights(dealt) < @heights(gathered) { dealt } else { gathered })

  // Heights suppose that tests vary independently. But like tests often slow down together, and
  // dealing spreads those out.
  is_cautious = @problem.deviations > 0.0
  is_beaten = past_waits(@problem, best) > past_waits(@problem, dealt) * clearly_slower
  if is_cautious and is_beaten { dealt } else { best }
}

fn Search.improved(self, take start: List<Bin>) -> List<Bin> {
  var best = start
  var rng = random.new(1)
  for _ in 0..min(max_repacks, bundles_to_repack / max(1, @pins.size)) {
    // Moving one test at a time can't free a runner of a setup, but repacking a few runners can.
    var bins = best
    slowest = bins.find_max_by(bin => bin.height(@problem)) else panic("there's always a runner")
    var loose = @empty_out(edit bins, [slowest, rng.below(bins.size), rng.below(bins.size)])
    rng.shuffle(edit loose)
    if rng.below(2) == 0 { loose.sort_by(bundle => -@problem.setup_time(bundle)) }
    @fill(edit bins, loose, tallest(@problem, best) * (0.9 + 0.1 * rng.float()))
    @even_out(edit bins)
    if @heights(bins) < @heights(best) { best = bins }
  }

  best
}

// Fills the bins up to the lowest limit at which everything fits, which it finds by bisection.
fn Search.fill_tightly(self, start: List<Bin>, loose: [Int], highest_limit: F64) -> List<Bin> {
  var low = 0.0, high = highest_limit
  for _ in 0..8 {
    limit = (low + high) / 2.0
    var trial = copy start
    @fill(edit trial, loose, limit)
    if tallest(@problem, trial) <= limit { high = limit } else { low = limit }
  }

  var bins = start
  @fill(edit bins, loose, high)
  bins
}

fn Search.fill(self, edit bins: List<Bin>, loose: [Int], limit: F64) {
  for bundle in loose { bins[@best_bin(bins, bundle, limit)].add(@problem, bundle) }
}

// Of the bins with room under the limit, the first that needs the least new setup. If none has
// room, the one that would end up lowest.
fn Search.best_bin(self, bins: [Bin], bundle: Int, limit: F64) -> Int {
  found = bins.find_min_by(bin => {
    overflow = max(0.0, bin.height_after(@problem, gained: bundle) - limit)
    (overflow, bin.new_setup_time(@problem, bundle))
  })

  found else panic("there's always a runner")
}

// Takes all that isn't pinned out of these runners' bins.
fn Search.empty_out(self, edit bins: List<Bin>, runners: [Int]) -> List<Int> {
  var loose = List<Int>()
  for runner in runners {
    edit bin = bins[runner]
    for at in reverse 0..bin.members.size {
      if @pins[bin.members[at]] is none { loose.push(bin.remove(@problem, at)) }
    }
  }

  loose
}

// Returns whether any bundle had to move.
fn Search.move_to_pins(self, edit bins: List<Bin>) -> Bool {
  var has_moved = false
  for runner in 0..bins.size {
    for at in reverse 0..bins[runner].members.size {
      if @pins[bins[runner].members[at]] is some(pin) and pin != runner {
        bundle = bins[runner].remove(@problem, at)
        bins[pin].add(@problem, bundle)
        has_moved = true
      }
    }
  }

  has_moved
}

// Trades bundles between each two bins for as long as that lowers the taller one.
fn Search.even_out(self, edit bins: List<Bin>) {
  for _ in 0..max_passes {
    by_height = bins.sorted_indexes((a, b) => a.height(@problem) > b.height(@problem))
    var has_improved = false
    for rank, first in by_height {
      for second in reverse by_height[rank + 1..] {
        if bins.edit_two(first, second, (tall, short) => @trade(edit tall, edit short)) {
          has_improved = true
        }
      }
    }

    if not has_improved { return }
  }
}

fn Search.trade(self, edit tall: Bin, edit short: Bin) -> Bool {
  if tall.height(@problem) <= short.height(@problem) * 1.001 { return false }
  @move_bundles(edit tall, edit short) or @swap_bundles(edit tall, edit short)
}

fn Search.move_bundles(self, edit tall: Bin, edit short: Bin) -> Bool {
  size_before = tall.members.size
  for at in reverse 0..size_before {
    bundle = tall.members[at]
    if @pins[bundle] is none
        and short.height_after(@problem, gained: bundle) < tall.height(@problem) {
      short.add(@problem, tall.remove(@problem, at))
    }
  }

  tall.members.size < size_before
}

// Makes the one swap that helps most, if any does.
fn Search.swap_bundles(self, edit tall: Bin, edit short: Bin) -> Bool {
  if tall.members.size * short.members.size > max_swaps_tried { return false }
  var lowest = tall.height(@problem), best: (Int, Int)? = none
  for i, given in tall.members {
    for j, taken in short.members {
      if @pins[given] is not none or @pins[taken] is not none { continue }
      height = max(
        tall.height_after(@problem, gained: taken, lost: given),
        short.height_after(@problem, gained: given, lost: taken),
      )
      if height < lowest { (lowest, best) = (height, (i, j)) }
    }
  }

  (i, j) = best else return false
  given = tall.remove(@problem, i)
  tall.add(@problem, short.remove(@problem, j))
  short.add(@problem, given)
  true
}

// Packings are compared by their tallest bins, and then by their next tallest.
fn Search.heights(self, bins: [Bin]) -> List<F64> {
  bins.map(bin => bin.height(@problem).round()).sorted().reversed()
}

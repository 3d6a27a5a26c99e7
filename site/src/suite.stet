// All that the developer has told the page. Every figure that it shows is derived from a Suite.
import json { Json }
import ./durations { Millis }
import ./ordering { Link, are_linked }
import ./patterns { fits, is_match }

pub const max_runners = 64

pub type RunnerCount = Int where 1 <= it <= max_runners, "Choose from 1 to 64 runners."

// Runners are counted from 0 in the code, and from 1 on the page.
pub type RunnerIndex = Int where 0 <= it < max_runners

// How much later than the others a runner may finish before it counts as lagging, in percent.
pub type Tolerance = Int where 1 <= it <= 100

// How much room a split leaves for erratic tests, in standard deviations of each runner's time.
pub table Caution | label: Str | deviations: F64 {
  off             | "None"     | 0.0
  normal          | "Some"     | 1.0
  high            | "Plenty"   | 2.0
}

// What's dealt out to the runners whole, which the code calls a unit.
pub table SplitBy | label: Str {
  test            | "Test"
  file            | "File"
}

// A test that the run skipped is listed with no time. `files` has the file of each test for which
// the run's report gave one.
pub data Run {
  name: Text,
  times: Map<Text, Millis?> = Map(),
  files: Map<Text, Text> = Map(),
  // For a test with a file that also had cases with none, how much of its time was theirs. It's
  // kept for namesakes.stet.
  unfiled: Map<Text, Int> = Map(),
}

pub fn Run.time_of(self, test: Str) -> Millis? {
  claim if @times.has(test) { result == @times[test] } else { result is none }

  try @times.get(test)
}

// What became of a time that was added to a run. If the test had one already, the two are added up,
// or else the new one is left out, since their sum would be over a day.
pub type Addition = first | added_up(test: Text) | too_long

// A test's times in one run are added up, since its phases and its retries all take time.
pub fn Run.add_time(edit self, test: Str, time: Millis?) -> Addition {
  earlier = @time_of(test)
  (some(first), some(second)) = (earlier, time) else {
    @times[test] = time else earlier
    return :first
  }

  total = Millis.of(first + second) else return :too_long
  @times[test] = total
  :added_up(test)
}

// A setup is needed by the tests that it names, and by those that fit one of its patterns.
pub data Setup { name: Text, cost: Millis, tests: List<Text> = [], patterns: List<Text> = [] }

pub spec fn Setup.covers(self, test: Str) -> Bool {
  (any name in @tests { name == test }) or any pattern in @patterns { is_match(test, pattern) }
}

pub fn Setup.is_needed_by(self, test: Str) -> Bool {
  claim result == @covers(test)

  @tests.has(test) or @patterns.any(pattern => fits(test, pattern))
}

// Tests that have to run in this order. Chains may share tests.
pub type Chain = List<Text>
pub type Chains = List<Chain> where ordering.depths(links_of(it)) is not none

pub fn links_of(chains: [Chain]) -> List<Link> {
  claim every chain in chains {
    every at in 1..chain.size {
      result.has(Link { earlier: chain[at - 1], later: chain[at] })
    }
  }

  claim every link in result {
    any chain in chains {
      any at in 1..chain.size { link == Link { earlier: chain[at - 1], later: chain[at] } }
    }
  }

  chains.flat_map(links_in)
}

fn links_in(chain: Chain) -> List<Link> {
  List.filled_by(max(0, chain.size - 1), at => Link { earlier: chain[at], later: chain[at + 1] })
}

pub data Suite {
  runs: List<Run> = [],
  // The tests that were added by hand, each with the developer's guess if she made one.
  added: Map<Text, Millis?> = Map(),
  setups: List<Setup> = [],
  chains: Chains = [],
  pins: Map<Text, RunnerIndex> = Map(),
  runner_count: RunnerCount = 4,
  split_by: SplitBy = :test,
  caution: Caution = :normal,
  tolerance: Tolerance = 20,
  // This only orders the export, and has no say in the split.
  is_slowest_first: Bool = false,
  is_example: Bool = false,
  // The names that any run has told apart by their files, even one that has since been removed.
  // If they weren't saved, namesakes.read_saved works them out.
  told_apart: Set<Text>? = none,
}

Suite is Json

// A test that a chain names stays in the suite after its runs have gone, since others depend on it.
pub fn Suite.test_names(self) -> Set<Text> {
  claim every run in @runs {
    every name, _ in run.times { result.has(name) }
  }

  claim every name, _ in @added { result.has(name) }
  claim every chain in @chains {
    every name in chain { result.has(name) }
  }

  claim every name in result {
    (any run in @runs { run.times.has(name) })
      or @added.has(name)
      or any chain in @chains { chain.has(name) }
  }

  Set.of(@runs.flat_map(run => run.times.keys()) + @added.keys() + @chains.flatten())
}

pub fn Suite.file_of(self, test: Str) -> Text {
  claim every at, run in @runs {
    if run.gives_file(test)
        and every later in at + 1..@runs.size { not @runs[later].gives_file(test) } {
      run.files.get(test) == result
    }
  }

  claim (any run in @runs { run.gives_file(test) }) or result == file_by_name(test)

  run = @runs.last_where(run => run.gives_file(test)) else return file_by_name(test)
  run.files[test]
}

pub fn Run.gives_file(self, test: Str) -> Bool {
  @files.get(test) is some(file) and not file.is_empty()
}

fn file_by_name(test: Str) -> Str {
  start = test.cut_text("::").0
  if start.is_empty() { test } else { start }
}

pub fn Suite.unit_of(self, test: Str) -> Text {
  if @split_by == :file { @file_of(test) } else { test }
}

// An order between two tests links their units.
pub fn Suite.unit_links(self) -> List<Link> {
  claim every link in links_of(@chains) {
    result.has(Link { earlier: @unit_of(link.earlier), later: @unit_of(link.later) })
  }

  claim every found in result {
    any link in links_of(@chains) {
      found == Link { earlier: @unit_of(link.earlier), later: @unit_of(link.later) }
    }
  }

  links_of(@chains)
    .map(link => Link { earlier: @unit_of(link.earlier), later: @unit_of(link.later) })
}

// A run is known by its name, so one that has none, or another run's, is numbered.
pub fn Suite.add_run(edit self, run: Run) {
  is_unnamed = run.name.is_blank()
  stem = if is_unnamed { "Run" } else { run.name.trim() }
  var number = if is_unnamed { @runs.size + 1 } else { 1 }
  var name = if is_unnamed { "{stem} {number}" } else { "{stem}" }
  while @runs.any(other => other.name == name) {
    number += 1
    name = "{stem} {number}"
  }

  @runs.push(Run { ..run, name })
}

// Puts `setup` in the place of the one that's named `replacing`, or else at the end.
pub fn Suite.save_setup(edit self, setup: Setup, replacing: Str?) {
  match @setups.find_where(other => other.name == replacing) {
    some(at) => @setups[at] = setup
    none => @setups.push(setup)
  }
}

// The chains with `chain` in the place of `replacing`, or none if they'd contradict each other.
pub fn Suite.chains_with(self, chain: Chain, replacing: Chain?) -> Chains? {
  var chains: List<Chain> = @chains.map(other => if other == replacing { chain } else { other })
  chains.push(chain)
  Chains.of(Set.of(chains).into_list())
}

// A zero is read as a millisecond, so a guess has to be longer than that not to be free.
const least_guess = 2

pub data BadGuess {}

// A blank field is no guess.
pub fn read_guess(typed: Str) -> Millis? {
  if typed.is_blank() { return none }
  guess = durations.read(typed) else fail BadGuess {}
  if guess < least_guess { fail BadGuess {} }
  guess
}

// A guess makes a test an added one, which outlasts its runs. Erasing the guess takes that back,
// unless the test `was_added` before its details were opened.
pub fn Suite.set_guess(edit self, test: Str, guess: Millis?, was_added: Bool) {
  if was_added or guess is not none { @added[test] = guess } else { @added.swap_remove(test) }
}

// Linked units share a runner, so this pin takes the place of any other in the test's group.
pub fn Suite.pin(edit self, test: Str, runner: RunnerIndex) {
  claim @pins.get(test) == runner
  claim every other, pin in old @pins {
    are_linked(@unit_links(), @unit_of(other), @unit_of(test)) or @pins.get(other) == pin
  }

  // It pins nothing else, and no test that's in its unit or next to it in a chain keeps a pin.
  claim every other, pin in @pins { other == test or (old @pins).get(other) == pin }
  claim every other, _ in @pins { other == test or @unit_of(other) != @unit_of(test) }
  claim every link in links_of(@chains) {
    if link.earlier != link.later and (link.earlier == test or link.later == test) {
      not (@pins.has(link.earlier) and @pins.has(link.later))
    }
  }

  leaders = ordering.leaders(@unit_links())
  var pins = copy @pins
  pins.retain((other, _) => leaders.of(@unit_of(other)) != leaders.of(@unit_of(test)))
  @pins = pins
  @pins[test] = runner
}

// Forgets a test altogether, as when it has been deleted since those runs.
pub fn Suite.remove_test(edit self, test: Str) {
  others = @test_names().keys().filter(other => other != test)
  for edit run in @runs {
    run.times.swap_remove(test)
    run.files.swap_remove(test)
    run.unfiled.swap_remove(test)
  }

  for edit setup in @setups { setup.tests.retain(other => other != test) }
  @added.swap_remove(test)
  @pins.swap_remove(test)
  @chains = chains_without(@chains, test)

  // A chain that has gone may have been all that named another test.
  still_named = @test_names()
  for other in others {
    if not still_named.has(other) { @added[other] = none }
  }
}

// What ran before `test` still runs before what ran after it, even if that's in another chain.
fn chains_without(chains: [Chain], test: Str) -> List<Chain> {
  var kept = chains.map(chain => chain.filter(other => other != test))
  links = links_of(chains)
  for before in links.filter(link => link.later == test) {
    for after in links.filter(link => link.earlier == test) {
      bridge = Link { earlier: before.earlier, later: after.later }
      if not links_of(kept).has(bridge) { kept.push([bridge.earlier, bridge.later]) }
    }
  }

  Set.of(kept.filter(chain => chain.size > 1)).into_list()
}

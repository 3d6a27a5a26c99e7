// Once any run has told same-named cases apart by their files, they're told apart in every run.
import json
import ./durations { Millis }
import ./suite { Chain, Chains, Run, Setup, Suite, links_of }

pub fn long_name(file: Str, name: Str) -> Text { "{file}::{name}" }

pub fn short_name(file: Str, name: Str) -> Str? { name.strip_prefix("{file}::") }

// The suite's names that have been told apart, together with `more`.
pub fn shared_names(suite: Suite, more: Set<Text>) -> Set<Text> {
  (suite.told_apart else Set()).union(more)
}

// A suite that was saved before `told_apart` was kept shows those names only by its tests' own.
pub fn read_saved(text: Str) -> Suite? {
  var suite = try json.try_decode<Suite>(text)
  if suite.told_apart is none {
    suite.told_apart = Set.of(suite.runs.flat_map(seemingly_shared))
  }

  suite
}

fn seemingly_shared(run: Run) -> List<Text> {
  names = run.files.filter_map((name, file) => "{try short_name(file, name)}")
  names.group_by(name => name).filter((_, cases) => cases.size > 1).keys()
}

// The orders had one of these tests under two names, and would now have it run before itself.
pub data Contradiction { tests: List<Text> }

// `told_apart` has the names that `runs` told apart. They're added all at once, so that a renamed
// test goes by the file that the table showed, and not by one of theirs.
pub fn with_runs(suite: Suite, runs: [Run], told_apart: Set<Text>) -> Suite {
  shared = shared_names(suite, told_apart)
  filed = shared.keys().filter(name => suite.runs.any(run => run.gives_file(name)))
  new_names = Map.of(filed, name => (name, name_in(suite.file_of(name), name, shared)))
  var grown = with_new_names(suite, new_names)
  grown.told_apart = shared
  grown.runs = suite.runs.map(run => tell_apart(run, shared))
  for run in runs { grown.add_run(tell_apart(run, shared)) }
  grown
}

// What a case in this file goes by. Its longer name may itself have been told apart.
fn name_in(file: Str, name: Str, shared: Set<Text>) -> Text {
  var found = "{name}"
  while shared.has(found) { found = long_name(file, found) }
  found
}

// Gives the longer name to each case that has a file and one of these names.
pub fn tell_apart(run: Run, shared: Set<Text>) -> Run {
  var told = copy run
  for name, file in run.files {
    if not shared.has(name) { continue }
    told.times.swap_remove(name)
    told.files.swap_remove(name)
    if told.unfiled.swap_remove(name) is some(time) { told.times[name] = Millis.of(time) }

    // Like any two times in a run, these are added up unless that would be over a day.
    long = name_in(file, name, shared)
    earlier = told.time_of(long)
    told.times[long] = Millis.of((earlier else 0) + (run.filed_time(name) else 0)) else earlier
    told.files[long] = file
  }

  told
}

fn renamed(test: Str, new_names: Map<Text, Text>) -> Text { new_names.get(test) else test }

// Moves what the developer has said of each test to its new name, which she may have used already.
// Then the test keeps the orders and setups of both names, and the moved pin or guess wins.
fn with_new_names(suite: Suite, new_names: Map<Text, Text>) -> Suite {
  chains = Chains.of(renamed_chains(suite.chains, new_names)) else fail Contradiction {
    tests: new_names.values().filter(test => suite.chains.any(chain => chain.has(test))),
  }

  var pins = suite.pins.filter((test, _) => not new_names.has(test))
  var added = suite.added.filter((test, _) => not new_names.has(test))
  for test, name in new_names {
    if suite.pins.get(test) is some(runner) { pins[name] = runner }
    if suite.added.get(test) is some(guess) { added[name] = guess else (added.get(name) else none) }
  }

  setups = suite.setups.map(setup => Setup {
    ..setup,
    tests: Set.of(setup.tests.map(test => renamed(test, new_names))).into_list(),
  })

  Suite { ..suite, chains, pins, added, setups }
}

// A test that came straight after itself, under its other name, is only there once.
fn renamed_chains(chains: [Chain], new_names: Map<Text, Text>) -> List<Chain> {
  var found = chains.map(chain => chain.map(test => renamed(test, new_names)))
  for edit chain in found { chain.dedup() }
  Set.of(found.filter(chain => chain.size > 1)).into_list()
}

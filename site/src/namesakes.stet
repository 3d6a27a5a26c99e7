// Once any run has told same-named cases apart by their files, they're told apart in every run.
import json
import ./durations { Millis }
import ./renaming { loses_nothing, with_new_names }
import ./suite { Run, Suite }

pub fn long_name(file: Str, name: Str) -> Text { "{file}::{name}" }

pub fn short_name(file: Str, name: Str) -> Str? { name.strip_prefix("{file}::") }

// The suite's names that have been told apart, together with `more`.
pub fn shared_names(suite: Suite, more: Set<Text>) -> Set<Text> {
  (suite.told_apart else Set()).union(more)
}

// A suite that was saved before `told_apart` was kept shows those names only by its tests' own.
pub fn read_saved(text: Str) -> Suite? {
  var suite = try json.try_decode<Suite>(text)
  if suite.told_apart is none {
    suite.told_apart = Set.of(suite.runs.flat_map(seemingly_shared))
  }

  suite
}

fn seemingly_shared(run: Run) -> List<Text> {
  names = run.files.filter_map((name, file) => "{try short_name(file, name)}")
  names.group_by(name => name).filter((_, cases) => cases.size > 1).keys()
}

// `told_apart` has the names that `runs` told apart. They're added all at once, so that a renamed
// test goes by the file that the table showed, and not by one of theirs.
pub fn with_runs(suite: Suite, runs: [Run], told_apart: Set<Text>) -> Suite {
  claim if succeeds {
    loses_nothing(suite, result, new_names_in(suite, shared_names(suite, told_apart)))
  }

  shared = shared_names(suite, told_apart)
  var grown = with_new_names(suite, new_names_in(suite, shared))
  grown.told_apart = shared
  grown.runs = suite.runs.map(run => tell_apart(run, shared))
  for run in runs { grown.add_run(tell_apart(run, shared)) }
  grown
}

fn new_names_in(suite: Suite, shared: Set<Text>) -> Map<Text, Text> {
  filed = shared.keys().filter(name => suite.runs.any(run => run.gives_file(name)))
  Map.of(filed, name => (name, name_in(suite.file_of(name), name, shared)))
}

// What a case in this file goes by. Its longer name may itself have been told apart.
fn name_in(file: Str, name: Str, shared: Set<Text>) -> Text {
  var found = "{name}"
  while shared.has(found) { found = long_name(file, found) }
  found
}

// Gives the longer name to each case that has a file and one of these names.
pub fn tell_apart(run: Run, shared: Set<Text>) -> Run {
  var told = copy run
  for name, file in run.files {
    if not shared.has(name) { continue }
    told.times.swap_remove(name)
    told.files.swap_remove(name)
    if told.unfiled.swap_remove(name) is some(time) { told.times[name] = Millis.of(time) }

    // Like any two times in a run, these are added up unless that would be over a day.
    long = name_in(file, name, shared)
    earlier = told.time_of(long)
    told.times[long] = Millis.of((earlier else 0) + (run.filed_time(name) else 0)) else earlier
    told.files[long] = file
  }

  told
}

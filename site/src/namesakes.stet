// If one run has same-named cases in different files, their name is told apart: each case that has
// a file goes by that file, "::" and the name. From then on, that holds in every run of the suite.
// A case with no file always keeps its name.
import json
import ./durations { Millis }
import ./reading { Case, Finding }
import ./renaming { loses_nothing, with_new_names }
import ./suite { Addition, Run, Suite }

fn with_file(file: Str, name: Str) -> Text { "{file}::{name}" }

fn without_file(file: Str, name: Str) -> Str? { name.strip_prefix("{file}::") }

// The files that each name has among one run's cases.
pub type Namesakes { files: Map<Text, Set<Text>> = Map() }

pub fn Namesakes.new(findings: [Finding]) -> Namesakes {
  var found = Namesakes {}
  for finding in findings {
    case = finding.case
    if case.file is some(file) { found.files.get_or_insert(case.name, Set()).add(file) }
  }

  found
}

pub fn Namesakes.told_apart(self) -> List<Text> {
  @files.filter((_, files) => files.size > 1).keys()
}

// Counts one of those cases toward its test.
pub fn Namesakes.add_to(self, edit run: Run, case: Case) -> Addition {
  file_count = @files.get(case.name)?.size else 0
  if case.file is some(file) {
    test = if file_count > 1 { with_file(file, case.name) } else { case.name }
    run.files[test] = file
    return run.add_time(test, case.time)
  }

  // It shares a test with the cases in that one file, until some run tells their name apart.
  addition = run.add_time(case.name, case.time)
  if file_count == 1 {
    counted = if addition == :too_long { none } else { case.time }
    run.unfiled.get_or_insert(case.name, 0) += counted else 0
  }

  addition
}

// The part of a test's time that came from cases with a file. The rest is in `run.unfiled`.
fn filed_time(run: Run, test: Str) -> Millis? {
  Millis.of((try run.time_of(test)) - (run.unfiled.get(test) else 0))
}

// Takes a run apart, so that it can be read again as part of a larger one. Its cases get back the
// names that they were read with, since those are what another part's may share.
pub fn cases_in(run: Run, told_apart: Set<Text>) -> List<Case> {
  var cases = List<Case>()
  for test, time in run.times {
    if run.files.get(test) is some(file) {
      name = if without_file(file, test) is some(own) and told_apart.has(own) { own } else { test }
      cases.push(Case { name, time: filed_time(run, test), file })
      if run.unfiled.get(test) is some(rest) {
        cases.push(Case { name: test, time: Millis.of(rest) })
      }
    } else {
      cases.push(Case { name: test, time })
    }
  }

  cases
}

// The names that the suite has told apart, together with `more`.
pub fn all_told_apart(suite: Suite, more: Set<Text>) -> Set<Text> {
  (suite.told_apart else Set()).union(more)
}

// `newly_told_apart` has the names that `runs` told apart. The runs are added all at once, so that
// a renamed test goes by the file that the table showed, and not by one of theirs.
pub fn with_runs(suite: Suite, runs: [Run], newly_told_apart: Set<Text>) -> Suite {
  claim if succeeds {
    loses_nothing(suite, result, new_names_in(suite, all_told_apart(suite, newly_told_apart)))
  }

  told_apart = all_told_apart(suite, newly_told_apart)
  var grown = with_new_names(suite, new_names_in(suite, told_apart))
  grown.told_apart = told_apart
  grown.runs = suite.runs.map(run => tell_apart(run, told_apart))
  for run in runs { grown.add_run(tell_apart(run, told_apart)) }
  grown
}

fn new_names_in(suite: Suite, told_apart: Set<Text>) -> Map<Text, Text> {
  filed = told_apart.keys().filter(name => suite.runs.any(run => run.gives_file(name)))
  Map.of(filed, name => (name, name_in(suite.file_of(name), name, told_apart)))
}

// What a case in this file goes by. Its longer name may itself have been told apart.
fn name_in(file: Str, name: Str, told_apart: Set<Text>) -> Text {
  var found = "{name}"
  while told_apart.has(found) { found = with_file(file, found) }
  found
}

// Brings a run into line with the names that other runs have told apart.
pub fn tell_apart(run: Run, told_apart: Set<Text>) -> Run {
  var renamed = copy run
  for name, file in run.files {
    if not told_apart.has(name) { continue }
    renamed.times.swap_remove(name)
    renamed.files.swap_remove(name)
    if renamed.unfiled.swap_remove(name) is some(time) { renamed.times[name] = Millis.of(time) }

    test = name_in(file, name, told_apart)
    renamed.files[test] = file
    _ = renamed.add_time(test, filed_time(run, name))
  }

  renamed
}

// A suite that was saved before `told_apart` was kept shows those names only by its tests' own.
pub fn read_saved(text: Str) -> Suite? {
  var suite = try json.try_decode<Suite>(text)
  if suite.told_apart is none {
    suite.told_apart = Set.of(suite.runs.flat_map(seemingly_told_apart))
  }

  suite
}

fn seemingly_told_apart(run: Run) -> List<Text> {
  names = run.files.filter_map((name, file) => "{try without_file(file, name)}")
  names.group_by(name => name).filter((_, cases) => cases.size > 1).keys()
}

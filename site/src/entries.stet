// The names that CI is handed when a suite is split by file.
part proofs/entries

import ./ordering { Link }
import ./plan { Runner, can_be_followed }
import ./workload { Test, Workload }

// A test is run by way of its file, unless the file's name alone couldn't keep its orders.
pub fn entry_for(test: Test) -> Str {
  if test.is_tangled { test.name } else { test.file }
}

pub fn entries_of(workload: Workload, runner: Runner) -> List<Text> {
  claim are_entries_of(workload, runner, result)

  var entries = Set<Text>()
  for turn, at in runner.tests {
    invariant are_entries_for(workload, runner.tests[..turn], entries.keys())

    entries.add(entry_for(workload.tests[at]))
  }

  entries.keys()
}

pub spec fn are_entries_of(workload: Workload, runner: Runner, entries: [Text]) -> Bool {
  are_entries_for(workload, runner.tests, entries)
}

// Each test's entry is there once, at the turn of the first test that has it.
pub spec fn are_entries_for(workload: Workload, tests: [Int], entries: [Text]) -> Bool {
  has_them_all = every at in tests { entries.has(entry_for(workload.tests[at])) }
  has_them_all and every place, entry in entries {
    not entries[..place].has(entry) and any turn, at in tests {
      entry_for(workload.tests[at]) == entry and every before in tests[..turn] {
        entries[..place].has(entry_for(workload.tests[before]))
      }
    }
  }
}

// How CI is to read an entry. A file's name runs all of its tests, in any order, and any other name
// runs the test that has it.
pub spec fn runs(workload: Workload, entry: Str, test: Test) -> Bool {
  if any other in workload.tests { other.file == entry } {
    test.file == entry
  } else {
    test.name == entry
  }
}

pub spec fn is_unambiguous(workload: Workload) -> Bool {
  every test in workload.tests {
    every other in workload.tests {
      if test.is_tangled and other.file == test.name { other.name == test.name }
    }
  }
}

// The files that are listed as all of their tests.
pub fn tangled_files(workload: Workload) -> List<Text> {
  Set.of(workload.tests.filter(test => test.is_tangled).map(test => test.file)).into_list()
}

// The tests that are listed by a name which is also another test's file. CI can't tell which is
// meant.
pub fn ambiguous_tests(workload: Workload) -> List<Text> {
  claim result.is_empty() == is_unambiguous(workload)

  files = Set.of(workload.tests.filter(test => test.file != test.name).map(test => test.file))
  workload.tests.filter(test => test.is_tangled and files.has(test.name)).map(test => test.name)
}

// The names that CI is handed when a suite is split by file.
import ./plan { Runner }
import ./workload { Test, Workload }

// A test is run by way of its file, unless the file's name alone couldn't keep its orders.
pub fn entry_for(test: Test) -> Str { if test.is_tangled { test.name } else { test.file } }

pub fn entries_of(workload: Workload, runner: Runner) -> List<Text> {
  Set.of(runner.tests.map(at => "{entry_for(workload.tests[at])}")).into_list()
}

// The files that are listed as all of their tests.
pub fn tangled_files(workload: Workload) -> List<Text> {
  Set.of(workload.tests.filter(test => test.is_tangled).map(test => test.file)).into_list()
}

// The tests that are listed by a name which is also another test's file. CI can't tell which is meant.
pub fn ambiguous_tests(workload: Workload) -> List<Text> {
  files = Set.of(workload.tests.filter(test => test.file != test.name).map(test => test.file))
  workload.tests.filter(test => test.is_tangled and files.has(test.name)).map(test => test.name)
}

// What the developer is looking at. It's kept by name, so it lapses if that thing is removed.
import ../session

var run_name: Text? = none

// The past run that the bars show. With none, they show average times.
pub live run = session.workload.run_names.find_where(name => name == @run_name)
pub live replay = session.chosen.replays.first_where(replay => replay.run_name == @run_name)

pub fn show_run(name: Str?) { @run_name = name }

var test_name: Text? = none

// The test whose details are open, by its position in the workload.
pub live test = session.workload.tests.find_where(it => it.name == @test_name)

pub fn show_test(name: Str?) { (@test_name, @file_name) = (name, none) }

var file_name: Text? = none

// The tests of the file that's open, in running order.
pub live file_tests = session.workload.tests.filter(it => it.file == @file_name)

pub fn show_file(name: Str?) { @file_name = name }

import ./helpers { run_of }
import ./pasted { Pasted }

test "a JUnit report can be found beside other runs" {
  runs =
    pasted.read("a 1s\n# Nightly\n<testsuite>\n<testcase name='a' time='2'/>\n</testsuite>").runs
  expect runs == [run_of("", [("a", 1)]), run_of("Nightly", [("a", 2)])]
}

test "a report joins the lines before it, but not a table's column" {
  report = "<testcase name='b' time='3'/>"
  expect pasted.read("a 1s\n{report}") == Pasted { runs: [run_of("", [("a", 1), ("b", 3)])] }
  expect pasted.read("test,Mon,Tue\na,1,2\n{report}").runs
    == [run_of("", [("b", 3)]), run_of("Mon", [("a", 1)]), run_of("Tue", [("a", 2)])]
}

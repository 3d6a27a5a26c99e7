import ./helpers { run_of }
import ./pasted { Pasted }

test "a first line that's taken for a header is marked, if it may have been a test" {
  first = each("a,oops", "a,25h", "adds[1,2] 5s", "test,5s", "spec,5", "name, age are saved 5s")
  expect pasted.read("{first}\nb,2")
    == Pasted { runs: [run_of("", [("b", 2)])], skipped_lines: [1] }
  expect pasted.read(
    "# Mon\n{each("a,1,n/a", "tests,1.5,2.5", "tests,1s,2s")}\nb,2,3"
  ).skipped_lines == [2]
}

test "a header that can only be a header isn't marked" {
  header = each("test,seconds", ",Mon,Tue", "File,4811,4812", "name,run 1,run 2")
  expect pasted.read("{header}\nb,2").skipped_lines.is_empty()
}

import ./helpers { run_of }
import ./pasted

table Color | code: Str {
  reset     | "\u{1B}[m"
  green     | "\u{1B}[32m"
  long      | "\u{1B}[38;5;196;m"
}

// Each code goes anywhere in the text so far, even inside a time, a tag or another code.
test "a paste of any form is read just as it would be without its color codes" (
  codes: List<(u8, Color)>,
) {
  plain = each(
    "# Mon\nPASS a.js (10 s)\n\nwhat?\r\n5s retries 3\n#\na[1m 2s\nTime: 5 s",
    "test;Mon (ms);Tue\na;1;2\nb;3;",
    "=== durations ===\n1.00s call a\n0.00s setup b",
    "=== RUN TestA\n--- PASS: TestA (1.00s)\n    --- PASS: TestA/x (2.00s)",
    "<testsuite file='a.rb'>\n<testcase name='a' time='1'><skipped/></testcase>\n</testsuite>",
  )
  var colored = "{plain}"
  for (place, color) in codes {
    at = Int(place) % (colored.size + 1)
    colored = "{colored[..at]}{color.code}{colored[at..]}"
  }

  expect pasted.read(colored) == pasted.read(plain)
}

test "what only looks like a color code stays in a name" {
  name = each("a[32m", "a\u{1B}32m", "a\u{1B}[2Km", "a\u{1B}[3:2m", "a\u{1B}[32", "é\u{1B}[ém")
  expect pasted.read("1.00s call {name}").runs == [run_of("", [(name, 1)])]
  expect pasted.read("<testcase name='a&#27;[1m' time='1'/>").runs
    == [run_of("", [("a\u{1B}[1m", 1)])]
}

import ./helpers { run_of }
import ./pasted { Pasted }
import ./suite { Run }

table Verdict | text: Str {
  passed      | "PASS"
  failed      | "FAIL"
  skipped     | "SKIP"
}

// Among plain lines, most of these would mean something.
table Stray | text: Str {
  start     | "=== RUN   TestA/3"
  message   | "    a_test.go:4: want 3, got 500"
  package   | "ok  \tshop\t35.008s"
  timing    | "ghost 5s"
  row       | "ghost,1,2"
  case      | `<testcase name="ghost" time="5"/>`
  orphan    | "    --- PASS: TestGhost/x (900.00s)"
  indented  | "    --- PASS: TestA (900.00s)"
  timeless  | "--- FAIL: TestA/f(3)"
  nameless  | "--- FAIL: (3.00s)"
}

table Name | text: Str {
  short    | "TestA"
  longer   | "TestAB"
  example  | "Example_é"
}

table Subtest | indent: Str | path: Str {
  plain       | "    "      | "x"
  nested      | "        "  | "x/y"
  punctuated  | "\t"        | "f_(1,2s)"
}

type Seconds = Int where 0 <= it <= 99
type Subtests = List<(Subtest, Verdict, Seconds)> where it.size <= 4
type Strays = List<Stray> where it.size <= 3
data Drawn { name: Name, verdict: Verdict, seconds: Seconds, subtests: Subtests, strays: Strays }
type Tests = List<Drawn> where 1 <= it.size <= 12

test "a verbose run has just its tests, each time as slow as its slowest subtest" (tests: Tests) {
  var lines: List<Text> = ["=== RUN   TestA"], run = Run { name: "" }
  var expected = Pasted { lossy_lines: [1] }
  for test in tests {
    name = test.name.text
    lines.push("--- {test.verdict.text}: {name} ({test.seconds}.00s)")
    for stray in test.strays {
      lines.push(stray.text)
      expected.lossy_lines.push(lines.size)
    }

    var time = max(1, test.seconds * 1000)
    for (subtest, verdict, seconds) in test.subtests {
      lines.push("{subtest.indent}--- {verdict.text}: {name}/{subtest.path} ({seconds}.00s)")
      time = max(time, seconds * 1000)
    }

    earlier = run.time_of(name)
    run.times[name] = earlier
    if test.verdict == :skipped { continue }
    run.times[name] = time + Int(earlier else 0)
    if earlier is not none { expected.repeated.add(name) }
  }

  expect pasted.read(lines.join(each("\n", " \r\n"))) == Pasted { ..expected, runs: [run] }
}

test "among plain lines, a result line is left out, wherever it is" {
  result = each(
    "--- FAIL: TestA (2.00s)",
    "--- SKIP: TestA (0.00 seconds)",
    "    --- FAIL: TestA/a,b (2.00s)",
    "\t--- PASS: TestA/x (2.00s)",
  )
  var lines: List<Text> = ["ok  \tshop\t12.0s", "a 5s"]
  without = pasted.read(lines.join("\n"))
  at = each(0..=2)
  lines.insert(at, result)
  expect pasted.read(lines.join("\n")) == Pasted { ..without, lossy_lines: [at + 1] }
}

test "go test without -v gives its packages, and not its failed tests too" {
  expect pasted.read("ok shop/cart 12.0s\n--- FAIL: TestPay (20.00s)\nFAIL shop/pay 21.0s")
    == Pasted { runs: [run_of("", [("shop/cart", 12), ("shop/pay", 21)])], lossy_lines: [2] }
}

test "a passed test is enough to make a run verbose, and that ends with the run" {
  expect pasted.read("# Mon\n--- PASS: TestA (1.00s)\nok shop 1s\n# Tue\nok shop 2s") == Pasted {
    runs: [run_of("Mon", [("TestA", 1)]), run_of("Tue", [("shop", 2)])],
    lossy_lines: [3],
  }
}

test "a subtest may come before its test" {
  expect pasted.read("    --- PASS: TestA/x (5.00s)\n--- PASS: TestA (0.00s)")
    == Pasted { runs: [run_of("", [("TestA", 5)])] }
}

test "pytest's rule wins over Go's" {
  expect pasted.read("--- PASS: TestA (1.00s)\n2.00s call b")
    == Pasted { runs: [run_of("", [("b", 2)])], lossy_lines: [1] }
}

test "of a report and Go's lines under one heading, the first is read and the other is marked" {
  (report, result) = ("<testcase name='a' time='1'/>", "--- PASS: TestB (2.00s)")
  expect pasted.read("{report}\n{result}")
    == Pasted { runs: [run_of("", [("a", 1)])], lossy_lines: [2] }
  expect pasted.read("{result}\n{report}")
    == Pasted { runs: [run_of("", [("TestB", 2)])], lossy_lines: [2] }
}

test "tags that Go's tests print don't hide the result lines between them" {
  expect pasted.read("$ go test -v\n<testsuite>\n--- PASS: TestB (2.00s)\n</testsuite>")
    == Pasted { runs: [run_of("", [("TestB", 2)])], lossy_lines: [1, 2, 4] }
}

import ./helpers { Quote, run_of }
import ./pasted { Pasted }
import ./suite { Suite }
import ./workload { Workload }

test "a failed pytest run gives no tests or headings from the source that it quotes" {
  found = pasted.read("""
    # Mon
        # check the status
    >       assert response.status == 200
    E       assert 500 == 200
    20.00s call     t.py::a
    2.00s teardown t.py::a
    FAILED t.py::a - assert 500 == 200
    """)
  expect found.runs == [run_of("Mon", [("t.py::a", 22)])]
  expect found.lossy_lines == [2, 3, 4, 7]
}

test "pytest's rule ends with its run, and an indented comment is left out of any" {
  found = pasted.read("""
    # Mon
    5.00s call t.py::a
    1 passed in 5.01s
    # Tue
    t.py::a 7
      # wait 5
    passed in review 3s
    """)
  expect found.runs
    == [run_of("Mon", [("t.py::a", 5)]), run_of("Tue", [("t.py::a", 7), ("passed in review", 3)])]
  expect found.lossy_lines == [3, 6]
}

test "of a report and pytest's lines under one heading, the first is read and the other is marked" {
  (report, duration) = ("<testcase name='a' time='1'/>", "2.00s call b")
  expect pasted.read("{report}\n{duration}")
    == Pasted { runs: [run_of("", [("a", 1)])], lossy_lines: [2] }
  expect pasted.read("{duration}\n{report}")
    == Pasted { runs: [run_of("", [("b", 2)])], lossy_lines: [2] }
}

test "tags that pytest prints don't hide the duration lines between them" {
  found =
    pasted.read("--- Captured stdout ---\n<testsuite>\n2.00s call b\nFAILED b - '</testsuite>'")
  expect found == Pasted { runs: [run_of("", [("b", 2)])], lossy_lines: [1, 2, 4] }
  expect pasted.read("1s call b\n<testsuite>\n1s setup b\nE </testsuite>").runs == found.runs
}

type Seconds = Int where 1 <= it <= 999
type Phase = setup | call | teardown
type Name = a | b | c
type Output = duration(Name, Phase, Seconds) | other(Text) | quoted(Quote)

test "a pytest run has just the tests and times of its duration lines" (outputs: List<Output>) {
  opening = each("=== test session starts ===", "<tests.Cart object>", "test,Mon,Tue")
  var lines: List<Text> = [opening], left_out: List<Int> = [1], seconds = Map<Text, Int>()
  for output in outputs + [Output.duration(:a, :call, 1), :other("3 passed in")] {
    match output {
      :duration(name, phase, time) => {
        lines.push("{time}.00s {phase.name}  t.py::{name.name}[1,2]")
        edit total = seconds.get_or_insert("t.py::{name.name}[1,2]", 0)
        if total + time <= 24 * 3600 {  // A line that takes a test past a day is left out.
          total += time
          continue
        }
      }
      :other(text) => lines.push("E {text.replace("\n", " ")} 200")
      :quoted(:heading | :bare_heading | :duration | :blank) => continue  // These aren't strays.
      :quoted(quote) => lines.push(quote.text)
    }

    left_out.push(lines.size)
  }

  found = pasted.read(lines.join("\n"))
  expect found.runs.size == 1 and found.runs[0].times.size == seconds.size
  for name, time in seconds { expect found.runs[0].time_of(name) == time * 1000 }
  expect found.lossy_lines == left_out
}

test "a pytest test with no call isn't timed, unless its other lines come to a second" {
  found = pasted.read("""
    30.00s setup t.py::a
    0.60s setup t.py::b
    0.40s teardown t.py::b
    0.99s setup t.py::c
    0.00s call t.py::d
    """)
  tests = Workload(Suite { runs: found.runs }).tests
  expect tests.map(test => test.history[0]) == [30_000, 1000, none, 1]
  expect tests[2].forecast.is_estimate() and tests[2].forecast.expected == 1000
}

table Brief | text: Str | millis: Int {
  nothing   | "0.00s"   | 0
  trace     | "0.01s"   | 10
  lesser    | "0.29s"   | 290
  greater   | "0.71s"   | 710
  most      | "0.99s"   | 990
  nearly    | "0.999s"  | 999
  second    | "1.00s"   | 1000
}

type BriefLines = List<(Name, Phase, Brief)> where 1 <= it.size <= 8

test "each pytest run lists all of its tests, and times those that it called or spent a second on" (
  runs: List<BriefLines>,
) {
  var text = ""
  for lines in runs {
    text.add("#\n")
    for (name, phase, time) in lines { text.add("{time.text} {phase.name} {name.name}\n") }
  }

  found = pasted.read(text)
  expect found.runs.size == runs.size and found.marked_lines().is_empty()
  for name in Name.all {
    var was_added_up = false
    for at, run in found.runs {
      own = runs[at].filter(line => line.0 == name)
      has_run = own.any(line => line.1 == :call) or own.sum(line => line.2.millis) >= 1000
      expect run.times.has(name.name) == not own.is_empty()
      expect (run.time_of(name.name) is not none) == has_run
      if has_run and own.size > 1 { was_added_up = true }
    }

    expect found.repeated.has(name.name) == was_added_up
  }
}

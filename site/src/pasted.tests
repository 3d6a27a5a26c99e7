import ./helpers { run_of }
import ./suite { Suite }
import ./workload { Workload }

test "a line may be spelled in many ways" {
  line = each(
    "log in 90",
    "log in: 1m 30s",
    "log in, 1:30",
    "log in,90",
    "log in\t90000ms\r\n",
    "\u{FEFF}90s log in",
    "90.00s call     log in",
    "PASS log in (90 s)",
    "ok  \tlog in\t90.0s",
  )
  expect read(line) == Pasted { runs: [run_of("", [("log in", 90)])] }
}

test "numbers and commas in a name stay in it" {
  name =
    each("adds[1,2]", "retries 3", "expires after 1 hour", "404 page", "#save works", "waits 5s")
  expect read("{name} 2s\nother {name} 3s").runs == [run_of("", [(name, 2), ("other {name}", 3)])]
}

test "a heading starts a run" {
  runs = read("# Monday\na 1s\n\n# Empty\n# Tuesday\ntest,seconds\na,2").runs
  expect runs == [run_of("Monday", [("a", 1)]), run_of("Tuesday", [("a", 2)])]
}

test "lines that aren't timings are reported by their numbers" {
  pasted = read("=== slowest ===\na 1s\n\nb -4s\n12 passed\nTime: 5.2 s")
  expect pasted == Pasted { runs: [run_of("", [("a", 1)])], lossy_lines: [1, 4, 5, 6] }
}

test "a test's times in one run are added up, and that's reported" {
  pasted = read("3s call a\n1s teardown a\n# Tue\nb 20h\nb 20h")
  expect pasted.runs == [run_of("", [("a", 4)]), run_of("Tue", [("b", 72_000)])]
  expect pasted.repeated.keys() == ["a"] and pasted.lossy_lines == [5]
}

test "a table has a run in each column, and a blank cell isn't a zero" {
  pasted = read("test,4811,4812\n\"a, b\",1,2\nc,,3\nd,oops,4")
  expect pasted.runs[0].name == "4811" and pasted.runs[0].times.values() == [1000, none]
  expect pasted.runs[1] == run_of("4812", [("a, b", 2), ("c", 3)])
  expect pasted.lossy_lines == [4]
}

test "a column whose title says milliseconds is read in those" {
  expect read("name,{each("ms", "duration_ms", "Time (ms)")}\na,2000").runs
    == [run_of("", [("a", 2)])]
  expect read("name,forms\na,2").runs == [run_of("", [("a", 2)])]
}

test "a JUnit report can be pasted beside other runs" {
  runs = read("a 1s\n# Nightly\n<testsuite>\n<testcase name='a' time='2'/>\n</testsuite>").runs
  expect runs == [run_of("", [("a", 1)]), run_of("Nightly", [("a", 2)])]
}

test "any text can be pasted" (text: Text) {
  expect read(text).runs.all(run => not run.times.is_empty())
}

test "a # in a report's output isn't a heading, and one after the report is" {
  output = each("\n# seeding\n", "<![CDATA[\n# seeding\n]]>")
  text = """
    # Mon
    <testsuite><testcase name="a" time="10"><system-out>{output}</system-out></testcase><testcase name="b" time="20"/></testsuite>
    # Tue
    a 12s
    b 22s
    """
  expect read(text) == Pasted {
    runs: [run_of("Mon", [("a", 10), ("b", 20)]), run_of("Tue", [("a", 12), ("b", 22)])],
  }
}

// Outside a report, each of these would mean something.
table Quote    | text: Str {
  heading      | "# seeding"
  bare_heading | "#"
  comment      | "    # wait 5"
  timing       | "ghost 5s"
  row          | "ghost,1,2"
  duration     | "5.00s call t.py::ghost"
  go_start     | "=== RUN   TestGhost"
  go_result    | "--- PASS: TestGhost (5.00s)"
  summary      | "Time: 5 s"
  blank        | ""
  html         | "<p><!-- cut"
  suite_start  | "<testsuite>"
  case         | `<testcase name="ghost" time="5"/>`
  skipped      | "<skipped/>"
  suite_end    | "</testcase></testsuite></testsuites>"
}

type Quoting = in_text | in_attribute | in_cdata | in_comment

table Frame | opening: Str                         | closing: Str {
  bare      | ""                                   | ""
  suite     | "<testsuite name='a/>b'>"            | "</testsuite>"
  nested    | "<testsuite><testsuite/><testsuite>" | "</testsuite></testsuite >"
  declared  | "<?xml version='1.0'?>\n<testsuites><testsuite>" | "</testsuite></testsuites>"
  commented | "<!--\n# generated\n-->\n<testsuite\n name='s'>" | "</testsuite>"
  second    | "<testsuite/><?xml version='1.0'?><testsuite>" | "</testsuite>"
}

type Seconds = Int where 1 <= it <= 999
data DrawnCase { seconds: Seconds, quoting: Quoting, quotes: List<Quote> }
data DrawnReport { frame: Frame, is_indented: Bool, cases: List<DrawnCase> }

fn DrawnCase.xml(self, name: Str) -> Text {
  quoted = @quotes.map(quote => "\n{quote.text}").join("")
  escaped = quoted.replace("<", "&lt;")
  inside = match @quoting {
    :in_text => "<failure>{escaped}</failure>"
    :in_attribute => "<failure message='{escaped}'/>"
    :in_cdata => "<system-out><![CDATA[{quoted}]]></system-out>"
    :in_comment => "<!--{quoted.replace("--", "")}-->"
  }

  "<testcase name='{name}' time='{@seconds}'>{inside}</testcase>"
}

test "a whole report gives just its cases, in one run, whatever it quotes" (
  reports: List<(DrawnReport, Bool)>,
  has_returns: Bool,
) {
  var text = "", expected = Pasted {}
  for number, (report, has_command) in reports {
    text.add("# Run {number}\n")
    if has_command {
      text.add("$ cat report.xml\n")
      expected.lossy_lines.push(text.count("\n"))
    }

    var run = Run { name: "Run {number}" }, parts: List<Text> = [report.frame.opening]
    for at, case in report.cases {
      parts.push(case.xml("t{at}"))
      run.times["t{at}"] = case.seconds * 1000
    }

    parts.push("{report.frame.closing}\n")
    text.add(parts.join(if report.is_indented { "\n  " } else { "" }))
    if not report.cases.is_empty() { expected.runs.push(run) }
  }

  expect read(if has_returns { text.replace("\n", "\r\n") } else { text }) == expected
}

test "wherever a report is cut short, what follows it is read or else marked" {
  report = """
    <?xml version="1.0"?><!-- ours -->
    <testsuite name="s"><testcase name="a" time="1"><failure>no</failure>
    <system-out><![CDATA[<p>hi]]></system-out><!-- ok --></testcase>
    <testcase name="b" time="2"/>
    </testsuite>
    """
  cut = report.first_bytes(each(1..report.size))
  heading = each("", "# Tue\n")
  more = each(
    "z 7s",
    "7.00s call z",
    `<testcase name="z" time="7"/>`,
    `<?xml version="1.0"?><!-- c --><testsuite><testcase name="z" time="7"/></testsuite>`,
    `<testsuite><testcase name="z" time="7"><![CDATA[x]]><!-- c --></testcase></testsuite>`,
  )

  text = "# Mon\n{cut}\n{heading}{more}"
  pasted = read(text)
  if cut.contains(`time="1">`) { expect pasted.runs[0].time_of("a") == 1000 }
  title = if heading.is_empty() { "Mon" } else { "Tue" }
  expect pasted.runs.any(run => run.name == title and run.time_of("z") == 7000)
    or pasted.lossy_lines.has(text.lines().size)
}

test "a report that's cut short ends at a heading, and its lines of text are marked" {
  text = """
    <testsuite>
    <testcase name="a" time="1"/>
    <testcase name="b" time="2"><failure>it broke
    c 3s
    # Tue
    a 4s
    """
  expect read(text) == Pasted {
    runs: [run_of("", [("a", 1), ("b", 2)]), run_of("Tue", [("a", 4)])],
    lossy_lines: [3, 4],
  }
}

test "text after a whole report needs a heading, and is marked without one" {
  gap = each(" ", "\n")
  expect read("<testsuite><testcase name='a' time='1'/></testsuite>{gap}Done in 5s")
    == Pasted { runs: [run_of("", [("a", 1)])], lossy_lines: [1 + gap.count("\n")] }
}

test "a report joins the lines before it, but not a table's column" {
  report = "<testcase name='b' time='3'/>"
  expect read("a 1s\n{report}") == Pasted { runs: [run_of("", [("a", 1), ("b", 3)])] }
  expect read("test,Mon,Tue\na,1,2\n{report}").runs
    == [run_of("", [("b", 3)]), run_of("Mon", [("a", 1)]), run_of("Tue", [("a", 2)])]
}

test "a failed pytest run gives no tests or headings from the source that it quotes" {
  pasted = read("""
    # Mon
        # check the status
    >       assert response.status == 200
    E       assert 500 == 200
    20.00s call     t.py::a
    2.00s teardown t.py::a
    FAILED t.py::a - assert 500 == 200
    """)
  expect pasted.runs == [run_of("Mon", [("t.py::a", 22)])]
  expect pasted.lossy_lines == [2, 3, 4, 7]
}

test "pytest's rule ends with its run, and an indented comment is left out of any" {
  pasted = read("""
    # Mon
    5.00s call t.py::a
    1 passed in 5.01s
    # Tue
    t.py::a 7
      # wait 5
    passed in review 3s
    """)
  expect pasted.runs
    == [run_of("Mon", [("t.py::a", 5)]), run_of("Tue", [("t.py::a", 7), ("passed in review", 3)])]
  expect pasted.lossy_lines == [3, 6]
}

type Phase = setup | call | teardown
type Name = a | b | c
type Output = duration(Name, Phase, Seconds) | other(Text) | quoted(Quote)

test "a pytest run has just the tests and times of its duration lines" (outputs: List<Output>) {
  opening = each("=== test session starts ===", "<tests.Cart object>", "test,Mon,Tue")
  var lines: List<Text> = [opening], left_out: List<Int> = [1], seconds = Map<Text, Int>()
  for output in outputs + [Output.duration(:a, :call, 1), :other("3 passed in")] {
    match output {
      :duration(name, phase, time) => {
        lines.push("{time}.00s {phase.name}  t.py::{name.name}[1,2]")
        edit total = seconds.get_or_insert("t.py::{name.name}[1,2]", 0)
        if total + time <= 24 * 3600 {  // A line that takes a test past a day is left out.
          total += time
          continue
        }
      }
      :other(text) => lines.push("E {text.replace("\n", " ")} 200")
      :quoted(:heading | :bare_heading | :duration | :blank) => continue  // These aren't strays.
      :quoted(quote) => lines.push(quote.text)
    }

    left_out.push(lines.size)
  }

  pasted = read(lines.join("\n"))
  expect pasted.runs.size == 1 and pasted.runs[0].times.size == seconds.size
  for name, time in seconds { expect pasted.runs[0].time_of(name) == time * 1000 }
  expect pasted.lossy_lines == left_out
}

// Puts `stray` at each place in a paste of each form, which has to read as if it were a blank line,
// but for its mark.
fn expect_left_out(stray: Str) {
  lines = each(
    "# Mon\na 1s\nb 2s",
    "test,Mon,Tue\na,1,2",
    "a\t1\nb\t2",
    "1.00s call a\n2.00s call b",
    "# Mon\n<testsuite><testcase name='a' time='1'/></testsuite>",
  ).lines()
  at = each(0..=lines.size)
  (above, below) = (lines[..at].map(line => "{line}\n").join(""), lines[at..].join("\n"))
  expect read("{above}{stray}\n{below}")
    == Pasted { ..read("{above}\n{below}"), lossy_lines: [at + 1] }
}

table Word    | text: Str {
  name        | "wait"
  number      | "5"
  time        | "18.2 s"
  cell        | "x,5"
  tabbed_cell | "x\t5"
}

type Words = List<Word> where it.size <= 4

test "an indented comment is left out, wherever it is" (has_tab: Bool, words: Words) {
  indent = if has_tab { "\t" } else { " " }
  expect_left_out("{indent}#{words.map(word => " {word.text}").join("")}")
}

test "a Time: line is left out, wherever it is and whatever follows" (
  is_indented: Bool,
  words: Words,
) {
  indent = if is_indented { "  " } else { "" }
  expect_left_out("{indent}Time:{words.map(word => " {word.text}").join("")}")
}

test "of a report and pytest's lines under one heading, the first is read and the other is marked" {
  (report, duration) = ("<testcase name='a' time='1'/>", "2.00s call b")
  expect read("{report}\n{duration}") == Pasted { runs: [run_of("", [("a", 1)])], lossy_lines: [2] }
  expect read("{duration}\n{report}") == Pasted { runs: [run_of("", [("b", 2)])], lossy_lines: [2] }
}

test "tags that pytest prints don't hide the duration lines between them" {
  pasted = read("--- Captured stdout ---\n<testsuite>\n2.00s call b\nFAILED b - '</testsuite>'")
  expect pasted == Pasted { runs: [run_of("", [("b", 2)])], lossy_lines: [1, 2, 4] }
  expect read("1s call b\n<testsuite>\n1s setup b\nE </testsuite>").runs == pasted.runs
}

test "two tests whose names differ only in their spaces are two tests, under their own names" {
  text = each(
    "<testcase name='trims[ ]' time='1'/><testcase name='trims[  ]' time='2'/>",
    "1.00s call     trims[ ]\n2.00s call     trims[  ]",
    "test,seconds\ntrims[ ],1\ntrims[  ],2",
  )
  expect read(text) == Pasted { runs: [run_of("", [("trims[ ]", 1), ("trims[  ]", 2)])] }
}

table Piece | text: Str {
  letter    | "é"
  space     | " "
  tab       | "\t"
  verdict   | "ok"
  comma     | ","
  colon     | ":"
}

test "a report, a pytest run and a table give each name just as it's spelled" (
  drawn: List<List<Piece>>,
) {
  spelled = drawn.map(pieces => "{pieces.map(piece => "{piece.text}").join("").trim()}")
  names = Set.of(spelled.filter(name => not name.is_empty()) + ["plain"]).keys()
  lines = each(
    names.map(name => "<testcase name='{name.replace("\t", "&#9;")}' time='1'/>"),
    names.map(name => "1.00s call     {name} "),
    ["test;seconds"] + names.map(name => " {name} ;1"),
  )
  expect read(lines.join("\n")).runs.map(run => run.times.keys()) == [names]
}

test "a pytest test with no call isn't timed, unless its other lines come to a second" {
  pasted = read("""
    30.00s setup t.py::a
    0.60s setup t.py::b
    0.40s teardown t.py::b
    0.99s setup t.py::c
    0.00s call t.py::d
    """)
  tests = Workload(Suite { runs: pasted.runs }).tests
  expect tests.map(test => test.history[0]) == [30_000, 1000, none, 1]
  expect tests[2].forecast.is_estimate() and tests[2].forecast.expected == 1000
}

table Brief | text: Str | millis: Int {
  nothing   | "0.00s"   | 0
  trace     | "0.01s"   | 10
  lesser    | "0.29s"   | 290
  greater   | "0.71s"   | 710
  most      | "0.99s"   | 990
  nearly    | "0.999s"  | 999
  second    | "1.00s"   | 1000
}

type BriefLines = List<(Name, Phase, Brief)> where 1 <= it.size <= 8

test "each pytest run lists all of its tests, and times those that it called or spent a second on" (
  runs: List<BriefLines>,
) {
  var text = ""
  for lines in runs {
    text.add("#\n")
    for (name, phase, time) in lines { text.add("{time.text} {phase.name} {name.name}\n") }
  }

  pasted = read(text)
  expect pasted.runs.size == runs.size and pasted.marked_lines().is_empty()
  for name in Name.all {
    var was_added_up = false
    for at, run in pasted.runs {
      own = runs[at].filter(line => line.0 == name)
      has_run = own.any(line => line.1 == :call) or own.sum(line => line.2.millis) >= 1000
      expect run.times.has(name.name) == not own.is_empty()
      expect (run.time_of(name.name) is not none) == has_run
      if has_run and own.size > 1 { was_added_up = true }
    }

    expect pasted.repeated.has(name.name) == was_added_up
  }
}

test "go test without -v gives its packages, and not its failed tests too" {
  expect read("ok shop/cart 12.0s\n--- FAIL: TestPay (20.00s)\nFAIL shop/pay 21.0s")
    == Pasted { runs: [run_of("", [("shop/cart", 12), ("shop/pay", 21)])], lossy_lines: [2] }
}

test "a report that's cut short gives its suite's file to its own cases, and not to the next report's" {
  next = each(
    "<?xml version='1.0'?><testsuite><testcase name='c'/></testsuite>",
    "<testsuites><testsuite><testcase name='c'/></testsuite></testsuites>",
  )
  run = read("<testsuite file='a.rb'>\n<testcase name='a'/>\n<testcase name='b'/>\n{next}").runs[0]
  expect run.times.keys() == ["a", "b", "c"]
  expect run.files == Map.of_pairs([("a", "a.rb"), ("b", "a.rb")])
}

test "the parts of one run keep their files" {
  parts = read("<testcase name='a' file='a.rb'/>\n#\n<testcase name='b' file='b.rb'/>")
  expect parts.as_one_run().runs[0].files == Map.of_pairs([("a", "a.rb"), ("b", "b.rb")])
}

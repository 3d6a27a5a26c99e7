import ./helpers { run_of }
import ./pasted { Pasted }
import ./timing_tables

test "a line may be spelled in many ways" {
  line = each(
    "log in 90",
    "log in: 1m 30s",
    "log in, 1:30",
    "log in,90",
    "log in\t90000ms\r\n",
    "\u{FEFF}90s log in",
    "90.00s call     log in",
    "PASS log in (90 s)",
    "ok  \tlog in\t90.0s",
  )
  expect pasted.read(line) == Pasted { runs: [run_of("", [("log in", 90)])] }
}

test "numbers and commas in a name stay in it" {
  name =
    each("adds[1,2]", "retries 3", "expires after 1 hour", "404 page", "#save works", "waits 5s")
  expect pasted.read("{name} 2s\nother {name} 3s").runs
    == [run_of("", [(name, 2), ("other {name}", 3)])]
}

test "lines that aren't timings are reported by their numbers" {
  found = pasted.read("=== slowest ===\na 1s\n\nb -4s\n12 passed\nTime: 5.2 s")
  expect found == Pasted { runs: [run_of("", [("a", 1)])], lossy_lines: [1, 4, 5, 6] }
}

test "a line that could be about another test is marked" {
  line = each(
    "5s retries 3",
    "1m 30s login",
    "5 s retries 3",
    "login 1 min 30 s",
    "login 1m 30 s",
    "a 1s\rb 2s",
    "1s call a\r2s call b",
  )
  expect pasted.read(line).doubtful_lines == [1]
}

test "a time that comes first may have several parts" {
  expect read_line("1m 30s login") == ("login", 90_000)
  expect read_line("1h 2m 3s log in") == ("log in", 3_723_000)
  expect read_line("5s 10s timeout") == ("10s timeout", 5000)
}

test "one comma or colon after a name isn't part of it" {
  expect read_line(each("a, 1s", "a: 1s", "PASS a, (1s)", "1s a,")) == ("a", 1000)
  expect read_line("a,: 1s") == ("a,", 1000)
}

test "numbers and punctuation in a name are no cause for doubt" {
  line = each(
    "sorts [1, 2, 3] (5 ms)",
    "retries 3 1m 30s",
    "404 page 5s",
    "ok  \tshop/cart\t0.5s",
    "log   in   5s",
    "1s call t.py::a[1,2,3]",
  )
  expect pasted.read("1s\n{line}").marked_lines() == [1]
}

table Word | text: Str {
  plain    | "login"
  title    | "tests"
  number   | "3"
  time     | "5ms"
  unit     | "hour"
  listed   | "a, b"
  numbered | "a, 3"
  cells    | "[1,2,3]"
  bar      | "a|b"
  hash     | "#save"
  quoted   | `"é"`
  tag      | "<Cart>"
}

type Name = List<Word> where 1 <= it.size <= 4
type Seconds = Int where 1 <= it <= 999
type Spelling = bare | seconds | spaced | millis | clock | in_parts | in_spaced_parts
type Layout = space | colon | comma | tab | jest | go | time_first
data Drawn { name: Name, seconds: Seconds, spelling: Spelling, layout: Layout }

fn Drawn.line(self, name: Str) -> Text {
  (minutes, rest) = (@seconds / 60, @seconds % 60)
  time = match @spelling {
    :bare if @layout != :time_first => "{@seconds}.0"  // A time that comes first needs its unit.
    :bare | :seconds => "{@seconds}s"
    :spaced => "{@seconds} s"
    :millis => "{@seconds * 1000}ms"
    :clock => "{minutes}:{rest.zero_pad(2)}"
    :in_parts => "{minutes}m {rest}s"
    :in_spaced_parts => "{minutes} min {rest} s"
  }

  match @layout {
    :space => "{name} {time}"
    :colon => "{name}: {time}"
    :comma => "{name}, {time}"
    :tab => "{name}\t{time}"
    :jest => "PASS {name} ({time})"
    :go => "ok  \t{name}\t{time}"
    :time_first => "{time} {name}"
  }
}

test "each plain line gives its test with its time, or else is marked" (drawn: List<Drawn>) {
  tests = Map.of(drawn, test => (test.name.map(word => "{word.text}").join(" "), test))
  lines = tests.map((name, test) => test.line(name))
  found = pasted.read(lines.join("\n"))
  table = timing_tables.table_in(lines)
  for at, name in tests.keys() {
    if found.marked_lines().has(at + 1) { continue }

    // Nothing tells "a, 3, 5s" or "5s a, 3" from a table's row, which is about its first cell.
    found_row = table?.rows.reversed().get(lines.size - 1 - at)
    if found_row is some(some(row)) and (row.times.size > 1 or row.name.ends_with("a")) {
      expect found.runs[0].times.has(row.name)
      continue
    }

    // Lines with commas or tabs can make a table, which takes the quotes off a cell.
    is_quoted_cell = table is not none and name == Word.quoted.text
    time = found.runs[0].time_of(if is_quoted_cell { "é" } else { name })

    // A doubtful line may have been read as this test too, and then the dialog says so.
    expect time == tests[name].seconds * 1000
      or (found.repeated.has(name) and not found.doubtful_lines.is_empty())
  }
}

test "a run with ordinary names and one layout is read whole" (runs: List<(Layout, List<Drawn>)>) {
  var lines = List<Text>(), expected = Pasted {}
  for number, (layout, drawn) in runs {
    lines.push("# Run {number}")
    var run = run_of("Run {number}", [])
    for at, test in drawn.filter(test => test.spelling is not :spaced | :in_spaced_parts) {
      lines.push(Drawn { ..test, layout }.line("api/t{at}.ts"))
      run.times["api/t{at}.ts"] = test.seconds * 1000
      if layout == :time_first and test.spelling == :in_parts {
        expected.doubtful_lines.push(lines.size)
      }
    }

    if not run.times.is_empty() { expected.runs.push(run) }
  }

  expect pasted.read(lines.join(each("\n", "\r\n"))) == expected
}

test "a line gives its test or is marked, whatever its verdict, gap and commas" (
  drawn: List<Seconds>,
) {
  (verdict, gap) = (each("", "PASS ", "FAIL ", "ok "), each(" ", ": ", "\t", ", "))
  ending = each("s", ",000 ms", ",0s", ",00")
  lines = List.filled_by(drawn.size, at => "{verdict}t{at}{gap}{drawn[at]}{ending}")
  found = pasted.read(lines.join("\n"))
  for at, seconds in drawn {
    expect found.marked_lines().has(at + 1)
      or found.runs.map(run => run.time_of("t{at}")) == [seconds * 1000]
  }
}

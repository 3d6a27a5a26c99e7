import ./helpers { run_of }
import ./junit
import ./pasted { Pasted }

test "a table has a run in each column, and a blank cell isn't a zero" {
  found = pasted.read("test,4811,4812\n\"a, b\",1,2\nc,,3\nd,oops,4")
  expect found.runs[0].name == "4811" and found.runs[0].times.values() == [1000, none]
  expect found.runs[1] == run_of("4812", [("a, b", 2), ("c", 3)])
  expect found.lossy_lines == [4]
}

test "a first line that's taken for a header is marked, if it may have been a test" {
  first = each("a,oops", "a,25h", "adds[1,2] 5s", "test,5s", "spec,5", "name, age are saved 5s")
  expect pasted.read("{first}\nb,2") == Pasted { runs: [run_of("", [("b", 2)])], lossy_lines: [1] }
  expect pasted.read("# Mon\n{each("a,1,n/a", "tests,1.5,2.5", "tests,1s,2s")}\nb,2,3").lossy_lines
    == [2]
}

test "a row that's taken for the header doesn't set a column's unit" {
  expect pasted.read("a,850 ms,n/a\nb,2").runs[0].time_of("b") == 2000
}

test "a header that can only be a header isn't marked" {
  header = each("test,seconds", ",Mon,Tue", "File,4811,4812", "name,run 1,run 2")
  expect pasted.read("{header}\nb,2").lossy_lines.is_empty()
}

test "the rows of a table that's read as plain lines are marked" {
  gap = each("\t", ", ", " | ")
  found = pasted.read("Results\na{gap}1{gap}2\nb{gap}3{gap}4")
  expect found.lossy_lines == [1] and found.doubtful_lines == [2, 3]
  expect pasted.read("Results\n\"a\"{gap}1").doubtful_lines == [2]
  expect pasted.read("Results\nok\t1\t2").doubtful_lines == [2]
}

test "a table's total isn't a test" {
  expect pasted.read("a\t10\nb\t20\nTotal\t30")
    == Pasted { runs: [run_of("", [("a", 10), ("b", 20)])], lossy_lines: [3] }
}

test "a first line that could be a header or a test is marked, whichever it's taken for" {
  first = each("Suite,4811,4812", "spec,12,13", "spec,,")
  expect pasted.read("{first}\nb,2,3").doubtful_lines == [1]
}

test "a separator at the end of each line doesn't add a run" {
  expect pasted.read("test,Mon,Tue,\na,1,2,")
    == Pasted { runs: [run_of("Mon", [("a", 1)]), run_of("Tue", [("a", 2)])] }
}

test "plain lines that end in tabs aren't a table" {
  expect pasted.read("a 5s\t\nb 6s\t") == Pasted { runs: [run_of("", [("a", 5), ("b", 6)])] }
}

test "plain lines that make a table are marked, if that changes their names" {
  text =
    each("login 1,204 ms\nlogout 2,350 ms", "login 1,5s\nlogout 2,25s", "PASS a\t5s\nFAIL b\t6s")
  expect pasted.read(text).doubtful_lines == [1, 2]
}

table Word  | text: Str {
  plain     | "login"
  title     | "tests"
  number    | "3"
  time      | "5s"
  verdict   | "ok"
  comma     | "a,b"
  semicolon | "a;b"
  bar       | "a|b"
  quoted    | `"é"`
  tag       | "<test>"
}

table Separator | text: Str {
  comma         | ","
  semicolon     | ";"
  tab           | "\t"
  bar           | "|"
}

type Name = List<Word> where 1 <= it.size <= 3
type Seconds = Int where 1 <= it <= 999
type Cell = decimal(Seconds) | with_unit(Seconds) | clock(Seconds) | blank | dash | unreadable
type Cells = List<Cell> where it.size <= 4
type Width = Int where 1 <= it <= 3
type Header = absent | named | numbered | unknown

fn Cell.text(self) -> Text {
  match self {
    :decimal(seconds) => "{seconds}.0"
    :with_unit(seconds) => "{seconds * 1000} ms"
    :clock(seconds) => "{seconds / 60}:{(seconds % 60).zero_pad(2)}"
    :blank => ""
    :dash => "-"
    :unreadable => "n/a"
  }
}

fn Cell.time(self) -> Millis? {
  match self {
    :decimal(seconds) | :with_unit(seconds) | :clock(seconds) => seconds * 1000
    else => none
  }
}

fn named(rows: [(Name, Cells)]) -> Map<Text, Cells> {
  Map.of(rows, ((name, cells)) => (name.map(word => "{word.text}").join(" "), cells))
}

// A name is quoted only where it has to be, as a spreadsheet would do it.
fn line_for(name: Str, cells: [Cell], separator: Separator) -> Text {
  is_plain = not name.contains(separator.text) and not name.has('"')
  first: Text = if is_plain { name } else { `"` + name.replace(`"`, `""`) + `"` }
  first + cells.map(cell => "{separator.text}{cell.text()}").join("")
}

fn Header.lines(self, width: Width, separator: Separator) -> List<Text> {
  titles: List<Text> = match self {
    :absent => return []
    :named => ["Test", "Mon", "Tue", "Wed"]
    :numbered => ["name", "4811", "run 2", "#3"]
    :unknown => ["Suite", "Mon", "Tue", "Wed"]
  }

  [titles[..width + 1].join(separator.text)]
}

test "each row of a table gives its test with its times, or else is marked" (
  rows: List<(Name, Cells)>,
  header: Header,
  width: Width,
  separator: Separator,
) {
  var lines = header.lines(width, separator)
  first_row = lines.size + 1
  for name, cells in named(rows) { lines.push(line_for(name, cells, separator)) }
  found = pasted.read(lines.join("\n"))
  is_table = table_in(lines) is not none and not junit.is_report(lines.join("\n"))
  columns = run_columns(named(rows), header, width, found)
  for at, row in named(rows).entry_list() {
    (number, name, cells) = (first_row + at, row.key, row.value)
    if found.marked_lines().has(number) { continue }
    times = cells.filter_map(cell => cell.time())
    if not is_table {
      expect_plain_line(found, lines[number - 1], name, times)
      continue
    }

    // Nothing tells "tests,n/a" on the first line from a header such as "tests,Mon".
    if number == 1 and name == "tests" and times.is_empty() { continue }
    expect found.runs[0].times.has(name)
    expect found.runs.map(run => run.time_of(name)) == columns.map(column => time_in(cells, column))
  }
}

fn time_in(cells: [Cell], column: Int) -> Millis? { (try cells.get(column)).time() }

// The columns that have a title, or a time in a row that was read.
fn run_columns(rows: Map<Text, Cells>, header: Header, width: Width, found: Pasted) -> List<Int> {
  if header != :absent { return List.filled_by(width, column => column) }
  cells = rows.values()
  top = cells.first() else return []
  is_titled = rows.key_at(0) == "tests" or top.has(:unreadable)
  kept = List.filled_by(cells.size, at => at).filter(at => not found.lossy_lines.has(at + 1))
  List.filled_by(top.size, column => column).filter(column => {
    (is_titled and top[column] != :blank) or kept.any(at => time_in(cells[at], column) is not none)
  })
}

// With too many bad rows there's no table. Then "ok" is a verdict, "login 3" with no time in its
// cells is about login, and a lone "<test>" is a scrap of a report.
fn expect_plain_line(found: Pasted, line: Str, name: Str, times: [Millis]) {
  if junit.is_only_tags(line) { return }
  (test, time) = timing_lines.read_line(line) else panic("it should have been marked")
  expect found.runs[0].time_of(test) == time or found.repeated.has(test)

  var bare = name
  while bare.strip_prefix("ok ") is some(rest) { bare = rest }
  if bare != "ok" and not times.is_empty() { expect test == bare and times == [time] }
}

test "a table with a header and no bad cell loses no row" (
  rows: List<(Name, Cells)>,
  width: Width,
  separator: Separator,
) {
  var lines = Header.named.lines(width, separator)
  var runs =
    ["Mon", "Tue", "Wed"][..width].map(title => run_of(if width > 1 { title } else { "" }, []))
  for name, drawn in named(rows) {
    cells =
      (drawn.filter(cell => cell != :unreadable) + List.filled(width, Cell.blank))[..width].list()
    lines.push(line_for(name, cells, separator))
    for column, cell in cells { runs[column].times[name] = cell.time() }
  }

  if not rows.is_empty() {
    expect pasted.read(lines.join(each("\n", "\r\n"))) == Pasted { runs }
  }
}

type Extra = repeated_header | total

test "a table gives no test but those of its rows, unless that line is marked" (
  rows: List<(Seconds, Extra?)>,
  width: Width,
  separator: Separator,
) {
  title = each("Test", "Suite")
  runs = each(["Mon", "Tue", "Wed", "Thu"], ["1", "2", "3", "4"], ["#1", "#2", "#3", "#4"])
  header = title + runs[..width + 1].map(run => "{separator.text}{run}").join("")
  var lines: List<Text> = [header], tests = List<Text>()
  for (seconds, extra) in rows {
    cells = List.filled(width + 1, Cell.decimal(seconds))
    name = "t{tests.size}"
    tests.push(name)
    lines.push(line_for(name, cells, separator))
    if extra == :repeated_header { lines.push(header) }
    if extra == :total { lines.push(line_for("Total", cells, separator)) }
  }

  found = pasted.read(lines.join("\n"))
  doubted = found.doubtful_lines.map(number => "{lines[number - 1].cut_text(separator.text).0}")
  names = Set.of(found.runs.flat_map(run => run.times.keys())).keys()
  if not rows.is_empty() { expect names.filter(name => not doubted.has(name)) == tests }
}

test "a column with no title and no time changes nothing, wherever it is" (
  drawn: List<(Seconds, Seconds)>,
  has_header: Bool,
  separator: Separator,
) {
  var rows: List<List<Text>> = if has_header { [["Test", "Mon", "Tue"]] } else { [] }
  for at, (monday, tuesday) in drawn + [(1, 2)] { rows.push(["t{at}", "{monday}s", "{tuesday}s"]) }
  expected = pasted.read(rows.map(cells => cells.join(separator.text)).join("\n"))
  expect expected.runs.size == 2

  column = each(1..=3)
  for edit cells in rows { cells.insert(column, "") }
  expect pasted.read(rows.map(cells => cells.join(separator.text)).join("\n")) == expected
}

test "a column whose title says milliseconds is read in those" {
  expect pasted.read("name,{each("ms", "duration_ms", "Time (ms)")}\na,2000").runs
    == [run_of("", [("a", 2)])]
  expect pasted.read("name,forms\na,2").runs == [run_of("", [("a", 2)])]
}

test "columns may be titled in milliseconds or minutes" {
  found = pasted.read("""
    test,Milliseconds,Time [ms],Time (min),wall_minutes,min
    a,1500,800,1.5,30s,2
    b,2000,900,2,3,4
    """)
  expect found.runs.map(run => run.time_of("a")) == [1500, 800, 90_000, 30_000, 2000]
  expect found.runs.map(run => run.time_of("b")) == [2000, 900, 120_000, 180_000, 4000]
  expect found.marked_lines().is_empty()
}

table Ending   | text: Str      | unit: Int {
  ms           | "ms"           | 1
  round_ms     | "(ms)"         | 1
  square_ms    | "[ms]"         | 1
  millis       | "millis"       | 1
  milliseconds | "Milliseconds" | 1
  mins         | "mins"         | 60_000
  minutes      | "minutes"      | 60_000
  round_min    | "(min)"        | 60_000
  square_min   | "[ min ]"      | 60_000
  minimum      | "min"          | 1000
  unclosed     | "(min"         | 1000
  extremes     | "(max/min)"    | 1000
  earlier_min  | "(min) min"    | 1000
  earlier_ms   | "ms on Monday" | 1000
  forms        | "forms"        | 1000
  admins       | "admins"       | 1000
  accented     | "problèms"     | 1000
}

test "a bare number is in the unit of its title's last word, and a cell's own unit wins" {
  ending = Ending.all[each(0..Ending.all.size)]
  title =
    "{each("", "Time ", "wall_", "run2", "minutes/", "time–")}{ending.text}{each("", " #2", ".")}"
  header = "test,Mon,{each(title, title.upper_ascii())}"
  runs = pasted.read("{header}\na,3,3\nb,4s,4s\nc,0:05,0:05").runs
  expect runs[0].times.values() == [3000, 4000, 5000]
  expect runs[1].times.values() == [3 * ending.unit, 4000, 5000]
}

test "a title that's itself a time names no unit" {
  title = each("850ms", "850 ms", "5 mins", "1h 5 Minutes")
  expect pasted.read("test,{title}\na,2").runs == [run_of("", [("a", 2)])]
}

test "a row is marked if its unit comes from a header that may be a plain line" {
  found = pasted.read("{each("adds[1,2] 5ms", "PASS a, 3 (1000 ms)")}\nb, 2000\nc, 3s")
  expect found
    == Pasted { runs: [run_of("", [("b", 2), ("c", 3)])], lossy_lines: [1], doubtful_lines: [2] }
  expect pasted.read("{each("Suite,Time (ms)", "test,run2_ms")}\nb,2000").doubtful_lines.is_empty()
}

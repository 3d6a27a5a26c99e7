// Reads the result lines of `go test -v`, such as "--- PASS: TestCart (10.00s)".
import ./durations { Millis }
import ./reading { Case, Line, Reading }

data ResultLine { name: Text, time: Millis, is_skipped: Bool, is_indented: Bool }

// Without -v, Go prints a result line only for a failure.
pub fn is_verbose(line: Str) -> Bool {
  line.starts_with("=== RUN") or line.starts_with("--- PASS:")
}

pub fn is_result(line: Str) -> Bool { read_result(line) is not none }

pub fn read(lines: [Line]) -> Reading {
  results = lines.map(line => read_result(line.text))

  // A test may be listed several times. A subtest belongs to the last above it, or else the first.
  // Both `tests` and `parents` go by the lines' positions.
  var tests = Map<Int, Case>(), parents = Map<Text, Int>()
  for at, found in results {
    if found is some(line) and not line.is_indented {
      tests[at] = Case { name: line.name, time: if line.is_skipped { none } else { line.time } }
      if not parents.has(line.name) { parents[line.name] = at }
    }
  }

  var reading = Reading {}
  for at, found in results {
    if tests.get(at) is some(test) {
      parents[test.name] = at
    } else if found is some(subtest) and subtest.parent_in(parents) is some(parent_at) {
      // Go leaves parallel subtests out of their parent's time.
      edit parent = tests[parent_at]
      parent.time = parent.time.map(time => max(time, subtest.time))
    } else {
      reading.lossy_lines.push(lines[at].number)
    }
  }

  for at, test in tests { reading.add(test, lines[at]) }
  reading
}

fn ResultLine.parent_in(self, parents: Map<Text, Int>) -> Int? {
  (parent, some(_)) = @name.cut('/') else return none
  parents.get(parent)
}

fn read_result(line: Str) -> ResultLine? {
  (verdict, some(rest)) = (try line.trim().strip_prefix("--- ")).cut(':') else return none
  if verdict is not "PASS" | "FAIL" | "SKIP" { return none }

  // A subtest's name may have parentheses too, but Go puts no space in it.
  (name, some(time)) = rest.cut_last('(') else return none
  if name.is_blank() or name == name.trim_end() { return none }
  ResultLine {
    name: name.trim(),
    time: try durations.read(try time.strip_suffix(")")),
    is_skipped: verdict == "SKIP",
    is_indented: not line.starts_with("---"),
  }
}

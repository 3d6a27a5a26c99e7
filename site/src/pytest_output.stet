// Reads the lines of pytest's --durations, such as "1.20s call test_cart.py::test_total".
import ./durations { Millis }
import ./reading { Case, Line, Reading }
import ./timing_lines { is_doubtful_name }

// A test that spends this long outside its call wasn't merely skipped.
const slow_setup: Millis = 1000

pub fn is_duration(line: Str) -> Bool { time_on(line) is not none }

// Any other line is left out, since a failure quotes source code and output that look like timings.
pub fn read(lines: [Line]) -> Reading {
  var reading = Reading {}, called = Set<Text>(), overheads = Map<Text, Int>()
  for line in lines {
    time = time_on(line.text) else {
      reading.lossy_lines.push(line.number)
      continue
    }

    [spelled, phase, name] = line.text.words_n(3) else panic("a duration line has three parts")
    reading.add(Case { name, time }, line)
    if is_doubtful_name(line.text, name) { reading.doubtful_lines.push(line.number) }
    if phase == "call" {
      called.add(name)
    } else {
      millis = durations.read_unbounded(spelled) else panic("a duration line starts with a time")
      overheads.get_or_insert(name, 0) += millis
    }
  }

  // A test that pytest skipped is set up and torn down in next to no time, and is never called. One
  // whose slow setup failed isn't called either, but that time was really spent.
  for edit finding in reading.findings {
    edit case = finding.case
    if not called.has(case.name) and overheads[case.name] < slow_setup { case.time = none }
  }

  reading
}

fn time_on(line: Str) -> Millis? {
  [time, "setup" | "call" | "teardown", _, ..] = line.words().list() else return none
  durations.read(time)
}

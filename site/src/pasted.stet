// Reads the timings that a developer pastes in, in whichever form her tools gave them.
import ./colors { without_colors }
import ./forms { readings_of }
import ./namesakes { Namesakes, cases_in }
import ./reading { Finding, Reading }
import ./sections { Section, is_aside, lines_of, sections_of }
import ./suite { Run }

pub data Pasted {
  runs: List<Run> = [],
  // The numbers of the lines that were left out, and of a broken report's that were read but may
  // have lost something.
  lossy_lines: List<Int> = [],
  // The numbers of the lines that were read, but could have been read in another way.
  doubtful_lines: List<Int> = [],
  // The tests that one run timed more than once, whose times were added up.
  repeated: Set<Text> = Set(),
  // The names that one run had in several files, whose cases have had their files put in front.
  told_apart: Set<Text> = Set(),
}

pub fn Pasted.marked_lines(self) -> List<Int> {
  Set.of(@lossy_lines + @doubtful_lines).into_list().sorted()
}

// `title` names a run that has no heading.
pub fn read(text: Str, title: Str = "") -> Pasted {
  var lines = lines_of(without_colors(text.replace("\u{FEFF}", "")))
  var pasted = Pasted { lossy_lines: lines.filter(is_aside).map(line => line.number) }
  lines.retain(line => not is_aside(line))
  for section in sections_of(lines, title) { pasted.add_section(section) }
  pasted.lossy_lines = Set.of(pasted.lossy_lines).into_list().sorted()
  pasted.runs.retain(run => not run.times.is_empty())
  pasted
}

pub fn joined(parts: [Pasted]) -> Pasted {
  Pasted {
    runs: parts.flat_map(part => part.runs),
    lossy_lines: parts.flat_map(part => part.lossy_lines),
    doubtful_lines: parts.flat_map(part => part.doubtful_lines),
    repeated: Set.of(parts.flat_map(part => part.repeated.keys())),
    told_apart: Set.of(parts.flat_map(part => part.told_apart.keys())),
  }
}

// A suite that's already split leaves a report from each runner, which together make one run.
pub fn Pasted.as_one_run(self) -> Pasted {
  if @runs.size < 2 { return self }

  // A run doesn't keep its cases' lines, so one that takes a test over a day is marked as line 1.
  cases = @runs.flat_map(run => cases_in(run, @told_apart))
  var whole = Pasted { ..self, runs: [Run { name: "" }] }
  whole.record(Reading { findings: cases.map(case => Finding { case, line_number: 1 }) }, 0)
  whole
}

fn Pasted.add_section(edit self, section: Section) {
  own_run = @runs.size
  @runs.push(Run { name: section.title })
  for reading in readings_of(section.lines) {
    for title in reading.column_titles {
      @runs.push(Run { name: if title.is_empty() { section.title } else { title } })
    }

    @record(reading, own_run)
  }
}

// The runs of a table's columns come straight after `own_run`.
fn Pasted.record(edit self, reading: Reading, own_run: Int) {
  @lossy_lines.extend(reading.lossy_lines)
  @doubtful_lines.extend(reading.doubtful_lines)
  found = Namesakes(reading.findings)
  for name in found.told_apart() { @told_apart.add(name) }
  for finding in reading.findings {
    run = if finding.column is some(column) { own_run + 1 + column } else { own_run }
    addition = found.add_to(edit @runs[run], finding.case)
    match addition {
      :first => {}
      :added_up(test) => @repeated.add(test)
      :too_long => @lossy_lines.push(finding.line_number)
    }
  }
}

// Reads the timings that a developer pastes in, in whichever form her tools gave them.
import ./colors { without_colors }
import ./durations { Millis }
import ./go_output
import ./junit { Case }
import ./namesakes { Namesakes, cases_in }
import ./sections { Line, Section, lines_of, sections_of, texts_of }
import ./suite { Addition, Run }
import ./timing_lines
import ./timing_tables

pub data Pasted {
  runs: List<Run> = [],
  // The numbers of the lines that were left out, and of a broken report's that were read but may
  // have lost something.
  lossy_lines: List<Int> = [],
  // The numbers of the lines that were read, but could have been read in another way.
  doubtful_lines: List<Int> = [],
  // The tests that one run timed more than once, whose times were added up.
  repeated: Set<Text> = Set(),
  // The names that one run had in several files, whose cases have had their files put in front.
  told_apart: Set<Text> = Set(),
}

pub fn Pasted.marked_lines(self) -> List<Int> {
  Set.of(@lossy_lines + @doubtful_lines).into_list().sorted()
}

fn is_pytest_duration(line: Line) -> Bool { timing_lines.pytest_time(line.text) is not none }

// `title` names a run that has no heading.
pub fn read(text: Str, title: Str = "") -> Pasted {
  var pasted = Pasted {}
  var lines = lines_of(without_colors(text.replace("\u{FEFF}", "")))
  pasted.leave_out(edit lines, line => line.is_aside())
  for section in sections_of(lines, title) { pasted.add_section(section) }
  pasted.lossy_lines = Set.of(pasted.lossy_lines).into_list().sorted()
  pasted.runs.retain(run => not run.times.is_empty())
  pasted
}

pub fn joined(parts: [Pasted]) -> Pasted {
  Pasted {
    runs: parts.flat_map(part => part.runs),
    lossy_lines: parts.flat_map(part => part.lossy_lines),
    doubtful_lines: parts.flat_map(part => part.doubtful_lines),
    repeated: Set.of(parts.flat_map(part => part.repeated.keys())),
    told_apart: Set.of(parts.flat_map(part => part.told_apart.keys())),
  }
}

// A suite that's already split leaves a report from each runner, which together make one run.
pub fn Pasted.as_one_run(self) -> Pasted {
  if @runs.size < 2 { return self }
  var whole = Pasted { ..self, runs: [Run { name: "" }] }
  whole.record_cases(0, @runs.flat_map(run => cases_in(run, @told_apart)).map(case => (case, 1)))
  whole
}

fn Pasted.add_section(edit self, section: Section) {
  run = @runs.size
  @runs.push(Run { name: section.title })
  text = texts_of(section.lines).join("\n")
  if is_from_tool(section.lines, text, line => is_pytest_duration(line)) {
    return @add_pytest(run, section.lines)
  }

  if is_from_tool(section.lines, text, line => go_output.is_verbose(line.text)) {
    return @add_go(run, section.lines)
  }

  if junit.is_report(text) { return @add_reports(run, section.lines) }
  others = section.lines.filter(line => not line.is_in_report())
  match timing_tables.read(texts_of(others)) {
    some(table) => @add_table(Section { title: section.title, lines: others }, table)
    none => @add_lines(run, others)
  }

  @add_reports(run, section.lines.filter(line => line.is_in_report()))
}

// A report may quote a tool's telltale lines, and the tool may print tags on both sides of them.
fn is_from_tool(lines: [Line], text: Str, is_telltale: fn(Line) -> Bool) -> Bool {
  found = lines.filter(is_telltale)
  if found.is_empty() or junit.opens_report(text) { return false }
  found.any(line => not line.is_in_report()) or junit.read(text).is_empty()
}

fn Pasted.leave_out(edit self, edit lines: List<Line>, is_unwanted: fn(Line) -> Bool) {
  @lossy_lines.append(lines.filter(is_unwanted).map(line => line.number))
  lines.retain(line => not is_unwanted(line))
}

fn Pasted.add_pytest(edit self, run: Int, take lines: List<Line>) {
  @leave_out(edit lines, line => not is_pytest_duration(line))
  @add_lines(run, lines, untimed: timing_lines.skipped_by_pytest(texts_of(lines)))
}

fn Pasted.add_go(edit self, run: Int, lines: [Line]) {
  output = go_output.read(texts_of(lines))
  for at, test in output.tests { @record(run, test.name, test.time, lines[at].number) }
  @lossy_lines.append(output.left_out.map(at => lines[at].number))
}

fn Pasted.add_lines(edit self, run: Int, lines: [Line], untimed: Set<Text> = Set()) {
  for line in lines {
    match timing_lines.read(line.text) {
      some((name, time)) => {
        @record(run, name, if untimed.has(name) { none } else { time }, line.number)
        if timing_lines.is_doubtful(line.text, name) { @doubtful_lines.push(line.number) }
      }
      none => @lossy_lines.push(line.number)
    }
  }
}

// Nothing shows where a report that's cut short ends, so any text that's outside a whole one may
// have been meant as a timing, and is marked.
fn Pasted.add_reports(edit self, run: Int, lines: [Line]) {
  var reader = junit.Reader(), cases = List<(Case, Int)>()
  for part in lines.chunks_by(line => line.is_in_report()) {
    report = texts_of(part).join("\n")
    for case in reader.read(report) { cases.push((case, part[0].number)) }
    is_doubtful = junit.may_hide_another(report)
    for line in part {
      outside = line.text[line.report_size..]
      if is_doubtful or not junit.is_only_tags(outside) { @lossy_lines.push(line.number) }
    }
  }

  @record_cases(run, cases)
}

fn Pasted.add_table(edit self, section: Section, table: timing_tables.Table) {
  if table.header == :unfamiliar { @lossy_lines.push(section.lines[0].number) }
  if table.header == :ambiguous { @doubtful_lines.push(section.lines[0].number) }
  first_run = @runs.size
  for title in table.titles {
    // A lone column's title is something like "seconds", which is no name for a run.
    is_named = table.titles.size > 1 and not title.is_empty()
    @runs.push(Run { name: if is_named { title } else { section.title } })
  }

  for at, line in section.lines.last_items(table.rows.size) {
    match table.rows[at] {
      some(row) => {
        for column, time in row.times { @record(first_run + column, row.name, time, line.number) }
        if row.is_doubtful { @doubtful_lines.push(line.number) }
      }
      none => @lossy_lines.push(line.number)
    }
  }
}

// Takes all of a run's cases, each with its line's number.
fn Pasted.record_cases(edit self, run: Int, cases: [(Case, Int)]) {
  found = Namesakes(cases.map(((case, _)) => case))
  for name in found.told_apart() { @told_apart.add(name) }
  for (case, line_number) in cases { @report(found.add_to(edit @runs[run], case), line_number) }
}

fn Pasted.record(edit self, run: Int, name: Str, time: Millis?, line_number: Int) {
  @report(@runs[run].add_time(name, time), line_number)
}

fn Pasted.report(edit self, addition: Addition, line_number: Int) {
  match addition {
    :first => {}
    :added_up(test) => @repeated.add(test)
    :too_long => @lossy_lines.push(line_number)
  }
}

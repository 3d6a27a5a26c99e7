// Reads the timings that a developer pastes in, in whichever form her tools gave them.
import ./durations { Millis }
import ./junit
import ./suite { Run }
import ./timing_lines
import ./timing_tables

pub data Pasted {
  runs: List<Run> = [],
  // The numbers of the lines that weren't understood.
  skipped_lines: List<Int> = [],
  // The tests that one run timed more than once, whose times were added up.
  repeated: Set<Text> = Set(),
}

// Lines are numbered from 1.
data Line { number: Int, text: Text }

// The lines under one heading, such as "# Monday", apart from the blank ones.
data Section { title: Text, lines: List<Line> = [] }

// `title` names a run that has no heading.
pub fn read(text: Str, title: Str = "") -> Pasted {
  var pasted = Pasted {}
  for section in sections(text.replace("\u{FEFF}", ""), title) {
    lines = section.lines.map(line => line.text)
    if junit.is_report(lines.join("\n")) {
      pasted.add_report(section, junit.read(lines.join("\n")))
    } else if timing_tables.read(lines) is some(table) {
      pasted.add_table(section, table)
    } else {
      pasted.add_lines(section)
    }
  }

  pasted.runs.retain(run => not run.times.is_empty())
  pasted
}

pub fn joined(parts: [Pasted]) -> Pasted {
  Pasted {
    runs: parts.flat_map(part => part.runs),
    skipped_lines: parts.flat_map(part => part.skipped_lines),
    repeated: Set.of(parts.flat_map(part => part.repeated.keys())),
  }
}

// A suite that's already split leaves a report from each runner, which together make one run.
pub fn Pasted.as_one_run(self) -> Pasted {
  if @runs.size < 2 { return self }
  var whole = Pasted { ..self, runs: [Run { name: "" }] }
  for run in @runs {
    for name, time in run.times { whole.record(0, name, time, 1) }
  }

  whole
}

fn sections(text: Str, title: Str) -> List<Section> {
  var found = List<Section>(), section = Section { title }
  for index, line in text.lines() {
    (first_word, rest) = line.trim().cut(' ')
    if first_word == "#" {
      found.push(replace(edit section, Section { title: (rest else "").trim() }))
    } else if not line.is_blank() {
      section.lines.push(Line { number: index + 1, text: line })
    }
  }

  found + [section]
}

fn Pasted.add_lines(edit self, section: Section) {
  @runs.push(Run { name: section.title })
  for line in section.lines {
    match timing_lines.read(line.text) {
      some((name, time)) => @record(@runs.size - 1, name, time, line.number)
      none => @skipped_lines.push(line.number)
    }
  }
}

fn Pasted.add_report(edit self, section: Section, cases: [junit.Case]) {
  @runs.push(Run { name: section.title })
  for case in cases {
    @record(@runs.size - 1, case.name, case.time, section.lines[0].number)
  }
}

fn Pasted.add_table(edit self, section: Section, table: timing_tables.Table) {
  first_run = @runs.size
  for title in table.titles {
    // A lone column's title is something like "seconds", which is no name for a run.
    is_named = table.titles.size > 1 and not title.is_empty()
    @runs.push(Run { name: if is_named { title } else { section.title } })
  }

  for at, line in section.lines.last_items(table.rows.size) {
    match table.rows[at] {
      some(row) => for column, time in row.times {
        @record(first_run + column, row.name, time, line.number)
      }
      none => @skipped_lines.push(line.number)
    }
  }
}

// A test's times in one run are added up, since its phases and its retries all take time.
fn Pasted.record(edit self, run: Int, name: Str, time: Millis?, line_number: Int) {
  earlier = @runs[run].time_of(name)
  (some(first), some(second)) = (earlier, time) else {
    @runs[run].times[name] = time else earlier
    return
  }

  total = Millis.of(first + second) else return @skipped_lines.push(line_number)
  @runs[run].times[name] = total
  @repeated.add(name)
}

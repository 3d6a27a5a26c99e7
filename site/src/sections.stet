// Cuts a paste into lines, and those into a section for each heading.
import ./junit
import ./reading { Line }

// An indented comment or a closing "Time:" is never a test, and has no say in a run's form.
pub fn is_aside(line: Line) -> Bool {
  if line.is_in_report() { return false }
  words = line.text.words_n(2)
  words is ["Time:", ..] or (words is ["#", ..] and not line.text.starts_with("#"))
}

// The lines under one heading, such as "# Monday", apart from the blank ones.
pub data Section { title: Text, lines: List<Line> = [] }

// Leaves out the blank lines.
pub fn lines_of(text: Str) -> List<Line> {
  var lines = List<Line>(), start = 0, report_end = 0
  for index, ended in text.split_inclusive('\n') {
    line = ended.trim_suffix("\n").trim_suffix("\r")
    if not line.is_blank() {
      if start >= report_end { report_end = start + junit.whole_size(text[start..]) }
      report_size = min(line.size, report_end - start)
      lines.push(Line { number: index + 1, text: line, report_size })
    }

    start += ended.size
  }

  lines
}

// The asides have gone from `lines`, so a # that starts one outside a report is at the left edge.
// `title` is for the lines above the first heading.
pub fn sections_of(lines: [Line], title: Str) -> List<Section> {
  var found = List<Section>(), section = Section { title }
  for line in lines {
    (first_word, rest) = line.text.trim().cut(' ')
    if first_word == "#" and not line.is_in_report() {
      found.push(replace(edit section, Section { title: (rest else "").trim() }))
    } else {
      section.lines.push(line)
    }
  }

  found + [section]
}

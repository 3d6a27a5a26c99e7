// What every reader of a paste is given, and what it gives back. Each form has a module, whose
// `read` turns some Lines into a Reading.
import ./durations { Millis }

// Lines are numbered from 1. The first `report_size` bytes of one are part of a whole JUnit report.
pub data Line { number: Int, text: Text, report_size: Int }

pub fn Line.is_in_report(self) -> Bool { @report_size > 0 }

pub fn texts_of(lines: [Line]) -> List<Text> { lines.map(line => line.text) }

// One mention of a test. It has no time if it didn't run, and only a report gives it a file.
pub data Case { name: Text, time: Millis?, file: Text? = none }

// A case is in its section's own run, unless it's in one of a table's columns.
pub data Finding { case: Case, line_number: Int, column: Int? = none }

pub data Reading {
  findings: List<Finding> = [],
  // Each of a table's columns is a run. One with an empty title is named by its section.
  column_titles: List<Text> = [],
  // These are as in a Pasted.
  lossy_lines: List<Int> = [],
  doubtful_lines: List<Int> = [],
}

pub fn Reading.add(edit self, take case: Case, line: Line, column: Int? = none) {
  @findings.push(Finding { case, line_number: line.number, column })
}

// Tells which form a section of a paste is in, and has it read by that form's module.
import ./go_output
import ./junit
import ./pytest_output
import ./reading { Line, Reading, texts_of }
import ./timing_lines
import ./timing_tables

// There are two readings if the form is a table or plain lines, since reports may be among those.
pub fn readings_of(lines: [Line]) -> List<Reading> {
  text = texts_of(lines).join("\n")
  if is_from_tool(lines, text, pytest_output.is_duration) { return [pytest_output.read(lines)] }
  if is_from_tool(lines, text, go_output.is_verbose) { return [go_output.read(lines)] }
  if junit.is_report(text) { return [junit.read(lines)] }

  others = lines.filter(line => not line.is_in_report())
  reports = lines.filter(line => line.is_in_report())
  [timing_tables.read(others) else timing_lines.read(others), junit.read(reports)]
}

// A report may quote a tool's telltale lines, and the tool may print tags on both sides of them.
fn is_from_tool(lines: [Line], text: Str, is_telltale: fn(Str) -> Bool) -> Bool {
  found = lines.filter(line => is_telltale(line.text))
  if found.is_empty() or junit.opens_report(text) { return false }
  found.any(line => not line.is_in_report()) or junit.read_cases(text).is_empty()
}

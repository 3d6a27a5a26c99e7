// Reads a CSV file, or cells from a spreadsheet, with a test on each row and a run in each column.
import csv
import ./durations { Millis }
import ./timing_lines

// A row is doubtful if it could have been read in another way.
pub data Row { name: Text, times: List<Millis?>, is_doubtful: Bool = false }

// A header is unfamiliar if it may be a row with a bad cell, and ambiguous if it's as good a row as
// any.
pub type HeaderKind = absent | clear | unfamiliar | ambiguous

// There's a title for each run, which is empty if there's no header. A row that gives no test is
// none.
pub data Table { titles: List<Text>, rows: List<Row?>, header: HeaderKind }

const name_titles: List<Text> = ["", "test", "tests", "test name", "name", "file", "spec"]
const total_titles: List<Text> = ["total", "total:", "totals", "grand total"]

// Returns none unless at least half of the lines are rows of such a table.
pub fn read(lines: [Text]) -> Table? {
  separator = csv.guess_separator(lines.first_items(20).join("\n"))
  top = cells_of(try lines.first(), separator)
  if top.size < 2 { return none }

  // Runs are often titled by their numbers, so a header can look like a row of times.
  has_header = name_titles.has(top[0].lower_ascii()) or not reads_as_row(top)
  titles: List<Text> = top[1..].map(title => if has_header { title } else { "" })
  body = if has_header { lines[1..] } else { lines }
  var rows = body.map(line => read_row(cells_of(line, separator), titles))
  if rows.is_empty() or rows.count(row => row is none) * 2 > rows.size { return none }

  for at, line in body {
    row = copy (rows[at] else continue)
    if total_titles.has(row.name.lower_ascii()) or (has_header and line == lines[0]) {
      rows[at] = none
    } else if not has_header {
      is_doubtful = (at == 0 and may_number_runs(top)) or timing_lines.is_doubtful_as_row(line)
      rows[at] = Row { ..row, is_doubtful }
    }
  }

  header: HeaderKind = if has_header { header_kind(top) } else { :absent }
  Table { titles, rows, header }.without_empty_columns()
}

// A column with no title and no time is no run, and with no run there's no table.
fn Table.without_empty_columns(self) -> Table? {
  var columns = List<Int>()
  for column, title in @titles {
    if not title.is_empty()
        or @rows.any(row => row is some(it) and it.time_in(column) is not none) {
      columns.push(column)
    }
  }

  if columns.is_empty() { return none }
  rows = @rows.map(row => row.map(it => Row { ..it, times: columns.map(at => it.time_in(at)) }))
  Table { titles: columns.map(at => @titles[at]), rows, header: @header }
}

// A row may leave off its last cells.
fn Row.time_in(self, column: Int) -> Millis? { try @times.get(column) }

fn may_number_runs(cells: [Text]) -> Bool {
  cells.size > 2 and cells[1..].all(cell => cell.to_int() is not none)
}

fn reads_as_row(cells: [Text]) -> Bool {
  read_row(cells, List.filled(cells.size - 1, "")) is not none
}

fn header_kind(cells: [Text]) -> HeaderKind {
  if not is_familiar_header(cells) { return :unfamiliar }
  if reads_as_row(cells) { :ambiguous } else { :clear }
}

// A title that ends in a time may be a test's time, unless it's the number of one of several runs.
fn is_familiar_header(cells: [Text]) -> Bool {
  name_titles.has(cells[0].lower_ascii()) and cells[1..].all(title => {
    is_numbered = cells.size > 2 and title.words().list().last()?.to_int() is not none
    is_numbered or timing_lines.read("test {title}") is none
  })
}

fn cells_of(line: Str, separator: csv.Separator) -> List<Text> {
  rows = csv.rows(line, separator) catch _ { return [] }
  rows.flatten().map(cell => "{cell.trim()}")
}

fn read_row(cells: [Text], titles: [Text]) -> Row? {
  if not (2 <= cells.size <= titles.size + 1) or cells[0].is_empty() { return none }
  var times = List<Millis?>()
  for column, cell in cells[1..] {
    times.push(if cell is "" | "-" { none } else { try read_time(cell, titles[column]) })
  }

  Row { name: cells[0], times }
}

// A bare number is in seconds, unless its column has a title such as "duration_ms". A title such as
// "850 ms" is from a row that was taken for the header, and says nothing about the others.
fn read_time(cell: Str, title: Str) -> Millis? {
  is_in_millis = [" ms", "_ms", "(ms)"].any(ending => " {title}".lower_ascii().ends_with(ending))
    and durations.read(title) is none
  durations.read(if is_in_millis and cell.to_float() is not none { "{cell}ms" } else { cell })
}

// Reads a CSV file, or cells from a spreadsheet, with a test on each row and a run in each column.
import csv
import unicode
import ./durations { Millis }
import ./reading { Case, Line, Reading, texts_of }
import ./timing_lines

// A row is doubtful if it could have been read in another way.
pub data Row { name: Text, times: List<Millis?>, is_doubtful: Bool = false }

// A header is unfamiliar if it may be a row with a bad cell, and ambiguous if it's as good a row as
// any.
pub type HeaderKind = absent | clear | unfamiliar | ambiguous

// There's a title for each run, which is empty if there's no header. A row that gives no test is
// none.
pub data Table { titles: List<Text>, rows: List<Row?>, header: HeaderKind }

// What a column's bare numbers count.
table Unit | suffix: Str {
  millis   | "ms"
  seconds  | "s"
  minutes  | "min"
}

const name_titles: List<Text> = ["", "test", "tests", "test name", "name", "file", "spec"]
const total_titles: List<Text> = ["total", "total:", "totals", "grand total"]

// Returns none unless at least half of the lines are rows of such a table.
pub fn read(lines: [Line]) -> Reading? {
  table = try table_in(texts_of(lines))

  // A lone column's title is something like "seconds", which is no name for a run.
  var reading = Reading { column_titles: if table.titles.size > 1 { table.titles } else { [""] } }
  if table.header == :unfamiliar { reading.lossy_lines.push(lines[0].number) }
  if table.header == :ambiguous { reading.doubtful_lines.push(lines[0].number) }
  for at, line in lines.last_items(table.rows.size) {
    match table.rows[at] {
      some(row) => {
        for column, time in row.times {
          reading.add(Case { name: row.name, time }, line, column: column)
        }

        if row.is_doubtful { reading.doubtful_lines.push(line.number) }
      }
      none => reading.lossy_lines.push(line.number)
    }
  }

  reading
}

pub fn table_in(lines: [Text]) -> Table? {
  separator = csv.guess_separator(lines.first_items(20).join("\n"))
  top = cells_of(try lines.first(), separator)
  if top.size < 2 { return none }

  // Runs are often titled by their numbers, so a header can look like a row of times.
  has_header = name_titles.has(top[0].lower_ascii()) or not reads_as_row(top)
  titles: List<Text> = top[1..].map(title => if has_header { title } else { "" })
  body = if has_header { lines[1..] } else { lines }
  units = titles.map(title => unit_of(title))
  var rows = body.map(line => read_row(cells_of(line, separator), units))
  if rows.is_empty() or rows.count(row => row is none) * 2 > rows.size { return none }

  header: HeaderKind = if has_header { header_kind(top) } else { :absent }
  may_be_in_seconds = header == :unfamiliar and titles.any(title => has_unit_after_number(title))
  for at, line in body {
    row = copy (rows[at] else continue)
    if total_titles.has(row.name.lower_ascii()) or (has_header and line == lines[0]) {
      rows[at] = none
    } else if not has_header {
      is_doubtful = (at == 0 and may_number_runs(top)) or timing_lines.is_doubtful_as_row(line)
      rows[at] = Row { ..row, is_doubtful }
    } else if may_be_in_seconds {
      rows[at] = Row { ..row, is_doubtful: read_in_seconds(cells_of(line, separator)) != row }
    }
  }

  Table { titles, rows, header }.without_empty_columns()
}

// A column with no title and no time is no run, and with no run there's no table.
fn Table.without_empty_columns(self) -> Table? {
  var columns = List<Int>()
  for column, title in @titles {
    if not title.is_empty()
        or @rows.any(row => row is some(it) and it.time_in(column) is not none) {
      columns.push(column)
    }
  }

  if columns.is_empty() { return none }
  rows = @rows.map(row => row.map(it => Row { ..it, times: columns.map(at => it.time_in(at)) }))
  Table { titles: columns.map(at => @titles[at]), rows, header: @header }
}

// A row may leave off its last cells.
fn Row.time_in(self, column: Int) -> Millis? { try @times.get(column) }

fn may_number_runs(cells: [Text]) -> Bool {
  cells.size > 2 and cells[1..].all(cell => cell.to_int() is not none)
}

fn read_in_seconds(cells: [Text]) -> Row? {
  read_row(cells, List.filled(cells.size - 1, Unit.seconds))
}

fn reads_as_row(cells: [Text]) -> Bool { read_in_seconds(cells) is not none }

fn header_kind(cells: [Text]) -> HeaderKind {
  if not is_familiar_header(cells) { return :unfamiliar }
  if reads_as_row(cells) { :ambiguous } else { :clear }
}

// A title that ends in a time may be a test's time, unless it's the number of one of several runs.
fn is_familiar_header(cells: [Text]) -> Bool {
  name_titles.has(cells[0].lower_ascii()) and cells[1..].all(title => {
    is_numbered = cells.size > 2 and title.words().list().last()?.to_int() is not none
    is_numbered or not timing_lines.ends_in_time(title)
  })
}

fn cells_of(line: Str, separator: csv.Separator) -> List<Text> {
  rows = csv.rows(line, separator) catch _ { return [] }
  rows.flatten().map(cell => "{cell.trim()}")
}

fn read_row(cells: [Text], units: [Unit]) -> Row? {
  if not (2 <= cells.size <= units.size + 1) or cells[0].is_empty() { return none }
  var times = List<Millis?>()
  for column, cell in cells[1..] {
    times.push(if cell is "" | "-" { none } else { try read_time(cell, units[column]) })
  }

  Row { name: cells[0], times }
}

fn read_time(cell: Str, unit: Unit) -> Millis? {
  durations.read(if cell.to_float() is none { cell } else { "{cell}{unit.suffix}" })
}

// A column's unit is named by its title's last word, as in "duration_ms".
fn unit_of(title: Str) -> Unit {
  // A title such as "850 ms" is from a row that was taken for the header, and says nothing about
  // the others.
  if durations.read(title) is not none { return :seconds }

  (before, last_word, after) = around_last_word(title)
  brackets = "{before.last_bytes(1)}{after.first_bytes(1)}"
  match last_word.lower_ascii() {
    "ms" | "millis" | "milliseconds" => :millis
    "mins" | "minutes" => :minutes
    "min" if brackets is "()" | "[]" => :minutes  // Without them, it may be a minimum.
    else => :seconds
  }
}

// Such a title may be the end of a plain line that was taken for the header, as in "adds[1,2] 5ms".
fn has_unit_after_number(title: Str) -> Bool {
  unit_of(title) != :seconds and around_last_word(title).0.bytes.last() is some('0'..='9')
}

// A word is a stretch of letters. The spaces on each side of it are dropped.
fn around_last_word(text: Str) -> (Str, Str, Str) {
  (worded, after) = unicode.split_suffix_where(text, char => not unicode.is_letter(char))
  (before, word) = unicode.split_suffix_where(worded, unicode.is_letter)
  (before.trim_end(), word, after.trim_start())
}

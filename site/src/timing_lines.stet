// Reads plain lines, each with one test and its time, such as "PASS login.test.js (5.1 s)".
import ./durations { Millis }
import ./go_output
import ./reading { Case, Line, Reading }

// Test tools print these before a test's name.
const verdicts: List<Text> = ["PASS", "FAIL", "ok"]

// These begin the line that sums up a whole run, which would otherwise pass for a very slow test.
const summaries: List<Text> = ["time", "total", "duration"]

// "1h 2m 30s" is as many words as a time can have.
const max_time_words = 3

// A tab parts a table's cells, and a lone carriage return parts lines in some files.
const gaps = ascii_set("\t\r")
const separators = ascii_set(",;|")

pub fn read(lines: [Line]) -> Reading {
  var reading = Reading {}
  for line in lines {
    match read_line(line.text) {
      some((name, time)) => {
        if is_doubtful(line.text, name) { reading.doubtful_lines.push(line.number) }
        reading.add(Case { name, time }, line)
      }
      none => reading.lossy_lines.push(line.number)
    }
  }

  reading
}

pub fn read_line(line: Str) -> (Text, Millis)? {
  // This time is part of its package's, which has a line of its own.
  if go_output.is_result(line) { return none }

  // Other lines are often padded into columns, so their spacing isn't part of a name.
  words = line.words().map(word => "{word}")
  read_time_last(words) else read_time_first(words)
}

// Whether a line that was read as a time for `name` may have been about some other test.
fn is_doubtful(line: Str, name: Str) -> Bool {
  is_doubtful_name(line, name) or starts_doubtfully(line, name) or ends_doubtfully(line, name)
}

// Whether `name` looks like a piece of a table, or of several lines, and not like a test's name.
pub fn is_doubtful_name(line: Str, name: Str) -> Bool {
  spans_a_gap(line, name) or is_raw_cell(name) or is_time(name)
}

// Whether `text` could be the end of a plain line, as "5s" or "2] (5 ms)" could.
pub fn ends_in_time(text: Str) -> Bool {
  words = text.words().map(word => "{word}")
  last_time(words) is not none
}

// As a table's row, such a line keeps its verdict, or has a number such as 1,204 cut in two.
pub fn is_doubtful_as_row(line: Str) -> Bool {
  words = line.words().map(word => "{word}")
  words.first_items(1).any(word => verdicts.has(word)) or words.any(has_comma_in_number)
}

fn has_comma_in_number(word: Str) -> Bool {
  (whole, some(rest)) = word.cut(',') else return false
  whole.to_int() is not none and starts_with_number(rest)
}

fn spans_a_gap(line: Str, name: Str) -> Bool {
  if line.contains(name) { return name.bytes.find_in(gaps) is not none }
  not line.split_in(gaps).list().any(part => part.words().list().join(" ").contains(name))
}

// This spares most lines a second reading.
fn starts_with_number(text: Str) -> Bool { text.trim().bytes.first() is some('0'..='9' | '.') }

fn is_time(text: Str) -> Bool {
  starts_with_number(text) and durations.read(text) is not none
}

// A table would have dropped these quotes, or this separator.
fn is_raw_cell(name: Str) -> Bool {
  (name.starts_with(`"`) and name.ends_with(`"`)) or name.ends_with(";") or name.ends_with("|")
}

// This is what's left of a row such as "login, 4, 5" when its last cell is taken for its time.
fn has_timed_cell(name: Str) -> Bool { name.split_in(separators).list()[1..].any(is_time) }

// In "1m 30s timeout" the 30s may belong to the name, and "5s retries 3" has a time at each end.
fn starts_doubtfully(line: Str, name: Str) -> Bool {
  if not starts_with_number(line) { return false }
  words = line.words().map(word => "{word}")
  if is_time(words.first_items(2).join(" ")) { return true }
  read_time_first(words) is not none and (read_time_last(words) is not none or has_timed_cell(name))
}

// Of "login, 4, 5" and of "login 1 min 30 s", only the last part is read as the time.
fn ends_doubtfully(line: Str, name: Str) -> Bool {
  if has_timed_cell(name) and line.split_in(separators).list().last_items(1).all(is_time) {
    return true
  }

  unit = name.cut_last(' ').1 else return false
  if not is_time("1{unit}") { return false }
  words = line.words().map(word => "{word}")
  [3, 4].any(count => {
    ending = words.last_items(count)
    words.size > count and read_time(ending) is none and is_time(ending.join(" "))
  })
}

fn read_time_last(words: [Text]) -> (Text, Millis)? {
  (start, time) = try last_time(words, earliest_start: 1)
  (try read_name(words[..start]), time)
}

// The longest time that `words` end with, and where it starts.
fn last_time(words: [Text], earliest_start: Int = 0) -> (Int, Millis)? {
  for start in max(earliest_start, words.size - max_time_words)..words.size {
    if read_time(words[start..]) is some(time) { return (start, time) }
  }

  none
}

// Here a time needs its unit, or "12 passed" would be a test.
fn read_time_first(words: [Text]) -> (Text, Millis)? {
  first = try words.first()
  if first.to_float() is not none { return none }
  var time = try durations.read(first), end = 1
  while end < min(max_time_words, words.size - 1) and read_time(words[..end + 1]) is some(longer) {
    (time, end) = (longer, end + 1)
  }

  (try read_name(words[end..]), time)
}

fn read_time(words: [Text]) -> Millis? {
  // In "expires after 1 hour 2s", the hour belongs to the name.
  if words.size > 2 and not words[1..].all(word => word[0].is_digit()) { return none }
  text = words.join(" ")
  durations.read(text.strip_prefix("(")?.strip_suffix(")") else text)
}

fn read_name(words: [Text]) -> Text? {
  start = try words.find_where(word => not verdicts.has(word))
  text = words[start..].join(" ")
  name = (text.strip_suffix(",") else text.strip_suffix(":") else text).trim()
  if name.is_empty() or summaries.has(name.lower_ascii()) { none } else { name }
}

// Reads a line that has one test and its time, such as "PASS login.test.js (5.1 s)".
import ./durations { Millis }

// Test tools print these before a test's name.
const verdicts: List<Text> = ["PASS", "FAIL", "ok"]

// These begin the line that sums up a whole run, which would otherwise pass for a very slow test.
const summaries: List<Text> = ["time", "total", "duration"]

// "1h 2m 30s" is as many words as a time can have.
const max_time_words = 3

pub fn read(line: Str) -> (Text, Millis)? {
  words = line.words().map(word => "{word}")
  if pytest_time(line) is some(time) { return (try read_name(words[2..]), time) }
  read_time_last(words) else read_time_first(words)
}

// The time on a line of pytest's --durations, such as "1.20s call test_cart.py::test_total".
pub fn pytest_time(line: Str) -> Millis? {
  [time, "setup" | "call" | "teardown", _, ..] = line.words().list() else return none
  durations.read(time)
}

fn read_time_last(words: [Text]) -> (Text, Millis)? {
  for start in max(1, words.size - max_time_words)..words.size {
    if read_time(words[start..]) is some(time) { return (try read_name(words[..start]), time) }
  }

  none
}

// Here a time needs its unit, or "12 passed" would be a test.
fn read_time_first(words: [Text]) -> (Text, Millis)? {
  first = try words.first()
  if first.to_float() is not none { return none }
  (try read_name(words[1..]), try durations.read(first))
}

fn read_time(words: [Text]) -> Millis? {
  // In "expires after 1 hour 2s", the hour belongs to the name.
  if words.size > 2 and not words[1..].all(word => word[0].is_digit()) { return none }
  text = words.join(" ")
  durations.read(text.strip_prefix("(")?.strip_suffix(")") else text)
}

fn read_name(words: [Text]) -> Text? {
  start = try words.find_where(word => not verdicts.has(word))
  text = words[start..].join(" ")
  name = (text.strip_suffix(",") else text.strip_suffix(":") else text).trim()
  if name.is_empty() or summaries.has(name.lower_ascii()) { none } else { name }
}

// Reads and writes lengths of time, which the whole page counts in milliseconds.

const second = 1000
const minute = 60 * second
const hour = 60 * minute

// How long one test or one setup takes. It can't be zero, so nothing ever counts as free. A figure
// of over a day is taken for something else, such as a timestamp.
pub type Millis = Int where 1 <= it <= 24 * hour

table unit_size(unit: Str) -> Int? {
  "ms"                     => 1
  "s" or "sec" or "secs" or "second" or "seconds" => second
  "m" or "min" or "mins" or "minute" or "minutes" => minute
  "h" or "hour" or "hours" => hour
  else                     => none
}

const number_bytes = ascii_set("0123456789.")
const unit_bytes = ascii_set_where(c => c is 'a'..='z' | ' ')

// Reads "850ms", "12.5s", "1m 30s", "1:30", or a bare number of seconds.
pub fn read(text: Str) -> Millis? {
  // Test tools print 0.00 for a very quick test, which still has to be run.
  Millis.of(max(1, try read_unbounded(text)))
}

// Like `read`, but the time may be zero, or over a day.
pub fn read_unbounded(text: Str) -> Int? {
  spelled = text.trim().lower_ascii()
  exact = try (read_clock(spelled) else read_units(spelled))
  exact.round().to_int()
}

fn read_number(text: [u8]) -> F64? {
  if text.skip(0, number_bytes) < text.size { return none }
  (try text.utf8()).to_float()
}

// Reads seconds, which may have minutes and hours before them, as in "1:02:03.5".
fn read_clock(text: Str) -> F64? {
  var seconds = 0.0
  for index, part in text.split(':').list() {
    number = try read_number(part)
    if index > 2 or (index > 0 and number >= 60.0) { return none }
    seconds = seconds * 60.0 + number
  }

  seconds * F64(second)
}

// The units have to get smaller, so "5s 2s" isn't one time.
fn read_units(text: [u8]) -> F64? {
  if text.is_empty() { return none }
  var total = 0.0, at = 0, last_unit = Int.max_value()
  while at < text.size {
    number_end = text.skip(at, number_bytes)
    unit_end = text.skip(number_end, unit_bytes)
    number = try read_number(text[at..number_end])
    unit = try unit_size(try text[number_end..unit_end].trim().utf8())
    if unit >= last_unit { return none }
    total += number * F64(unit)
    (at, last_unit) = (unit_end, unit)
  }

  total
}

fn rounded(millis: Int, unit: Int) -> Int { (millis + unit / 2) / unit }

// Writes a time as precisely as a reader cares about: "850ms", "4.2s", "42s", "3m 05s" or "1h 02m".
pub fn show(millis: Int) -> Text {
  tenths = rounded(millis, 100)
  seconds = rounded(millis, second)
  minutes = rounded(millis, minute)
  if 0 < millis < second { return "{millis}ms" }
  if tenths < 100 and tenths % 10 != 0 { return "{tenths / 10}.{tenths % 10}s" }
  if seconds < 60 { return "{seconds}s" }
  if seconds < 3600 { return "{seconds / 60}m {(seconds % 60).zero_pad(2)}s" }
  "{minutes / 60}h {(minutes % 60).zero_pad(2)}m"
}

// Writes a time with nothing rounded off, for a field that will be read again, or for an axis.
pub fn show_exactly(millis: Int) -> Text {
  (hours, minutes, rest) = (millis / hour, millis % hour / minute, millis % minute)
  var parts = List<Text>()
  if hours > 0 { parts.push("{hours}h") }
  if minutes > 0 { parts.push("{minutes}m") }
  if rest >= second or millis == 0 { parts.push("{rest / second}s") }
  if rest % second > 0 { parts.push("{rest % second}ms") }
  parts.join(" ")
}

// Finds the test cases in a JUnit report, which nearly every test tool can write. This reads only
// as much of XML as that takes.
import ./durations { Millis }
import ./suite { tidy_name }

// A case that was skipped has no time, though reports give it one of zero.
pub data Case { name: Text, time: Millis? }

pub fn is_report(text: Str) -> Bool { text.trim().starts_with("<") and text.contains("<test") }

pub fn read(report: Str) -> List<Case> {
  var cases = List<Case>(), rest = report
  while rest.cut('<').1 is some(markup) {
    // A test's captured output may look like tags.
    if markup.starts_with("![CDATA[") or markup.starts_with("!--") {
      rest = markup.cut_text(if markup.starts_with("!--") { "-->" } else { "]]>" }).1 else ""
      continue
    }

    if markup.strip_prefix("testcase") is some(tag) and read_case(tag) is some(case) {
      cases.push(case)
    } else if markup.starts_with("skipped") and edit cases.last() is some(case) {
      case.time = none
    }

    rest = markup
  }

  cases
}

fn read_case(tag: Str) -> Case? {
  found = attributes(tag)
  (name, class) = (try found.get("name"), found.get("classname") else "")
  is_whole = class.is_empty() or class == name
  Case {
    name: if is_whole { name } else { "{class}::{name}" },
    time: read_seconds(found.get("time") else ""),
  }
}

// Some tools write "1,204.5", and some "1.2e-05".
fn read_seconds(text: Str) -> Millis? {
  seconds = try text.replace(",", if text.has('.') { "" } else { "." }).to_float()
  durations.read(seconds.to_fixed(3))
}

// Reads attributes as far as the end of the tag, which may not be the first > that follows.
fn attributes(tag: Str) -> Map<Text, Text> {
  var found = Map<Text, Text>(), rest = tag
  while rest.cut('=') is (name, some(after)) and not name.has('>') {
    quote = if after.first_bytes(8).trim().starts_with("'") { "'" } else { "\"" }
    (_, some(inside)) = after.cut_text(quote) else break
    (value, some(following)) = inside.cut_text(quote) else break
    found[name.trim()] = tidy_name(unescape(value))
    rest = following
  }

  found
}

fn unescape(value: Str) -> Text {
  pieces = value.split('&').list()
  var text = "{pieces[0]}"
  for piece in pieces[1..] {
    if piece.cut(';') is (entity, some(rest)) and character(entity) is some(found) {
      text.add("{found}{rest}")
    } else {
      text.add("&{piece}")
    }
  }

  text
}

fn character(entity: Str) -> Char? {
  if entity.strip_prefix("#x") is some(digits) { return Char.of(try digits.parse_digits(16)) }
  if entity.strip_prefix("#") is some(digits) { return Char.of(try digits.parse_digits(10)) }
  match entity {
    "amp" => '&'
    "lt" => '<'
    "gt" => '>'
    "quot" => '"'
    "apos" => '\''
    else => none
  }
}

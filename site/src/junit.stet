// Finds the test cases in a JUnit report, which nearly every test tool can write. This reads only
// as much of XML as that takes.
import ./durations { Millis }
import ./reading { Case, Line, Reading, texts_of }

const name_ends = ascii_set(" \t\r\n/>")

pub fn is_report(text: Str) -> Bool { text.trim().starts_with("<") and text.contains("<test") }

// Unlike is_report, this is false of a scrap from the middle of one, or of "<tests.Cart object>".
pub fn opens_report(text: Str) -> Bool {
  var rest = text.trim_start()
  while after_remark(rest) is some(after) { rest = after.trim_start() }
  root_name(rest) is not none
}

// Nothing shows where a report that's cut short ends, so any text that's outside a whole one may
// have been meant as a timing, and is marked.
pub fn read(lines: [Line]) -> Reading {
  var reader = Reader {}, reading = Reading {}
  for part in lines.chunks_by(line => line.is_in_report()) {
    report = texts_of(part).join("\n")
    for case in take reader.read(report) { reading.add(case, part[0]) }
    may_have_lost_some = may_hide_another(report)
    for line in part {
      outside = line.text[line.report_size..]
      if may_have_lost_some or not is_only_tags(outside) { reading.lossy_lines.push(line.number) }
    }
  }

  reading
}

// A case that didn't run has no time, though reports give it one of zero.
pub fn read_cases(report: Str) -> List<Case> {
  var reader = Reader {}
  reader.read(report)
}

// A report that's cut short is read in parts, and a suite may stay open from one to the next.
// `open_suites` has the file that each of those gives its cases, from the outermost in.
type Reader { open_suites: List<Text?> = [] }

fn Reader.read(edit self, part: Str) -> List<Case> {
  var cases = List<Case>(), rest = part
  var open_case: Str? = none
  while next_tag(rest) is some(markup) {
    rest = markup
    match markup.cut_in(name_ends).0 {
      "testcase" => {
        tag = markup.trim_prefix("testcase")
        open_case = none
        cases.push(read_case(tag, @suite_file()) else continue)
        if stays_open(markup) { open_case = tag }
      }
      "skipped" | "error" if open_case is some(tag) => {
        if is_plain_skip(markup) or not has_started(tag) { cases[cases.size - 1].time = none }
      }
      "testsuite" if stays_open(markup) =>
        @open_suites.push(file_in(attributes(markup.trim_prefix("testsuite"))) else @suite_file())

      // These two begin a report, which takes no file from one that was cut short before it.
      "testsuites" if stays_open(markup) =>
        @open_suites.push(file_in(attributes(markup.trim_prefix("testsuites"))))
      "?xml" => @open_suites.clear()
      else => {
        if markup.starts_with("/testcase") { open_case = none }
        if markup.starts_with("/testsuite") { _ = @open_suites.pop() }
      }
    }
  }

  cases
}

fn Reader.suite_file(self) -> Text? { try @open_suites.last() }

fn stays_open(markup: Str) -> Bool { not markup[..(tag_size(markup) else 0)].ends_with("/>") }

fn file_in(found: Map<Text, Text>) -> Text? {
  file = try found.get("file")
  if file.is_empty() { none } else { file }
}

// How many bytes at the start of `text` are whole reports, with their declarations and comments.
pub fn whole_size(text: Str) -> Int {
  var rest = text, has_report = false
  loop {
    if after_report(rest.trim_start()) is some(after) {
      (rest, has_report) = (after, true)
    } else {
      rest = after_remark(rest.trim_start()) else break
    }
  }

  if has_report { text.size - rest.size } else { 0 }
}

// A report that's cut short inside a quote looks whole if a later report closes that quote for it.
fn may_hide_another(report: Str) -> Bool {
  var rest = report
  while rest.find('<') is some(at) {
    markup = rest[at..]
    rest = markup[1..]
    (opening, closing) = quote_marks(markup) else continue
    (quoted, after) = rest.cut_text(closing)
    if quoted.contains(opening) and quoted.contains("<test") { return true }
    rest = after else ""
  }

  false
}

pub fn is_only_tags(line: Str) -> Bool {
  pieces = line.split('<').list()
  pieces[0].is_blank() and pieces[1..].all(tag => tag.trim().ends_with(">"))
}

// A test's captured output may look like tags, so it's quoted, as CDATA or in a comment.
fn quote_marks(markup: Str) -> (Text, Text)? {
  if markup.starts_with("<![CDATA[") { return ("<![CDATA[", "]]>") }
  if markup.starts_with("<!--") { ("<!--", "-->") } else { none }
}

// The text after the next < that isn't in a quote.
fn next_tag(text: Str) -> Str? {
  var rest = text
  loop {
    markup = rest[(try rest.find('<'))..]
    (_, closing) = quote_marks(markup) else return markup[1..]
    rest = try markup.cut_text(closing).1
  }
}

fn root_name(text: Str) -> Str? {
  name = (try text.strip_prefix("<")).cut_in(name_ends).0
  if name is "testsuites" | "testsuite" | "testcase" { name } else { none }
}

// The text after the suites, suite or case that `text` opens with, if that's ever closed.
fn after_report(text: Str) -> Str? {
  root = try root_name(text)
  var rest = text, depth = 0
  loop {
    rest = try next_tag(rest)
    if rest.trim_prefix("/").cut_in(name_ends).0 != root { continue }
    tag = rest[..(try tag_size(rest))]
    depth += if tag.starts_with("/") { -1 } else if tag.ends_with("/>") { 0 } else { 1 }
    if depth == 0 { return rest[tag.size..] }
    if depth > 1 and root == "testcase" { return none }  // Only suites nest.
  }
}

// The text after the declaration or comment that `text` opens with, unless that's cut short.
fn after_remark(text: Str) -> Str? {
  if not (text.starts_with("<?") or text.starts_with("<!")) { return none }
  (opening, closing) = quote_marks(text) else ("<", ">")
  (inside, after) = text[1..].cut_text(closing)
  if inside.contains(opening) { none } else { after }
}

// A tag ends at the first > outside its values. If a < comes first, it was cut short.
fn tag_size(markup: Str) -> Int? {
  var quote: u8? = none
  for at, byte in markup.bytes {
    match byte {
      '<' => break
      '>' if quote is none => return at + 1
      '"' | '\'' if quote is none => quote = byte
      else => if quote == byte { quote = none }
    }
  }

  none
}

fn read_case(tag: Str, suite_file: Text?) -> Case? {
  found = attributes(tag)

  // A class stands in for a missing name, unless that's only missing because the tag was cut short.
  if not found.has("name") and tag_size(tag) is none { return none }
  name = try (found.get("name") else found.get("classname"))
  class = found.get("classname") else ""
  is_skipped = (found.get("status") else "") is "notrun" | "disabled" | "skipped"
  is_whole = class.is_empty() or class == name
  Case {
    name: if is_whole { name } else { "{class}::{name}" },
    time: if is_skipped { none } else { time_in(found) },
    file: file_in(found) else suite_file,
  }
}

// pytest and Node report a test that's expected to fail as skipped, though they run it.
fn is_plain_skip(markup: Str) -> Bool {
  tag = markup.strip_prefix("skipped") else return false
  (attributes(tag).get("type") else "") is not "pytest.xfail" | "todo"
}

// A case that has an error, or is expected to fail, may never have got going. Only its time tells.
fn has_started(tag: Str) -> Bool {
  seconds_in(attributes(tag)) is some(seconds) and seconds >= 0.001
}

fn time_in(found: Map<Text, Text>) -> Millis? {
  durations.read((try seconds_in(found)).to_fixed(3))
}

// Some tools write "1,204.5", and some "1.2e-05".
fn seconds_in(found: Map<Text, Text>) -> F64? {
  text = try found.get("time")
  text.replace(",", if text.has('.') { "" } else { "." }).to_float()
}

// Reads attributes as far as the end of the tag, which may not be the first > that follows.
fn attributes(tag: Str) -> Map<Text, Text> {
  var found = Map<Text, Text>(), rest = tag
  while rest.cut('=') is (name, some(after)) and not name.has('>') {
    quote = if after.first_bytes(8).trim().starts_with("'") { "'" } else { "\"" }
    (_, some(inside)) = after.cut_text(quote) else break
    (value, some(following)) = inside.cut_text(quote) else break
    found[name.trim()] = unescape(value).trim()
    rest = following
  }

  found
}

// In XML, a line break or a tab in a value is a space, unless it's escaped.
fn unescape(value: Str) -> Text {
  spaced = value.replace("\n", " ").replace("\t", " ")
  pieces = spaced.split('&').list()
  var text = "{pieces[0]}"
  for piece in pieces[1..] {
    if piece.cut(';') is (entity, some(rest)) and character(entity) is some(found) {
      text.add("{found}{rest}")
    } else {
      text.add("&{piece}")
    }
  }

  text
}

fn character(entity: Str) -> Char? {
  if entity.strip_prefix("#x") is some(digits) { return Char.of(try digits.parse_digits(16)) }
  if entity.strip_prefix("#") is some(digits) { return Char.of(try digits.parse_digits(10)) }
  match entity {
    "amp" => '&'
    "lt" => '<'
    "gt" => '>'
    "quot" => '"'
    "apos" => '\''
    else => none
  }
}

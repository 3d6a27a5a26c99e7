// Drops the codes with which a test tool colors its output.

const color_start = "\u{1B}["

// A code is dropped when its "m" is reached, so one that another was printed inside goes too.
pub fn without_colors(text: Str) -> Text {
  if not text.contains(color_start) { return text }
  var kept = List<u8>()
  for byte in text.bytes {
    if byte == 'm' and open_color(kept) is some(start) {
      kept.truncate(start)
    } else {
      kept.push(byte)
    }
  }

  kept.into_text() else panic("only ASCII was dropped")
}

// Where the code starts, if `bytes` end with all of one but its "m".
fn open_color(bytes: [u8]) -> Int? {
  last = try bytes.find_last_where(byte => byte is not '0'..='9' | ';')
  (try bytes[..last + 1].strip_suffix(color_start)).size
}

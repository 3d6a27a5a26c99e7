part of patterns

// What comes before the first star has to begin the name.
proof fn plain_start(name: [u8], pattern: [u8], size: Int) {
  require 0 <= size <= pattern.size, every at in 0..size { pattern[at] != '*' }
  claim is_match(name, pattern)
    == (name.starts_with(pattern[..size]) and is_match(name[size..], pattern[size..]))

  if size > 0 and name.size > 0 { plain_start(name[1..], pattern[1..], size - 1) }
}

// If a pattern starts with a star, more text in front of a match does no harm.
proof fn star_takes_more(name: [u8], pattern: [u8], from: Int) {
  require pattern.size > 0, pattern[0] == '*', 0 <= from <= name.size
  decreases name.size - from
  claim every at in from..=name.size {
    if is_match(name[at..], pattern) { is_match(name[from..], pattern) }
  }

  if from < name.size { star_takes_more(name, pattern, from + 1) }
}

// The piece after a star has to appear somewhere, with a match for the rest after it.
proof fn star_then_piece(name: [u8], pattern: [u8], size: Int) {
  require 0 <= size < pattern.size,
    pattern[0] == '*',
    every at in 0..size { pattern[1..][at] != '*' }
  claim is_match(name, pattern) == (any at in 0..=name.size {
    appears_at(name, pattern[1..size + 1], at) and is_match(name[at + size..], pattern[size + 1..])
  })

  prove every at in 0..=name.size {
    is_match(name[at..], pattern[1..])
      == (appears_at(name, pattern[1..size + 1], at)
        and is_match(name[at + size..], pattern[size + 1..]))
  } by {
    plain_start(name[at..], pattern[1..], size)
  }
}

// Says which tests a pattern such as "api/*" stands for.
part proofs/patterns

// In a pattern, * stands for any text. Nothing else is special, since names are full of
// punctuation.
pub spec fn is_match(name: [u8], pattern: [u8]) -> Bool {
  decreases name.size + pattern.size

  if pattern.size == 0 { return name.size == 0 }
  if pattern[0] == '*' {
    return is_match(name, pattern[1..]) or (name.size > 0 and is_match(name[1..], pattern))
  }

  name.size > 0 and name[0] == pattern[0] and is_match(name[1..], pattern[1..])
}

// Each piece between two stars is taken where it first appears, which leaves most for the others.
pub fn fits(name: [u8], pattern: [u8]) -> Bool {
  claim result == is_match(name, pattern)

  proof plain_start(name, pattern, pattern.find('*') else pattern.size)
  star = pattern.find('*') else return name == pattern
  if not name.starts_with(pattern[..star]) { return false }

  var text = name[star..], rest = pattern[star..]
  while rest[1..].find('*') is some(size) {
    invariant rest.size > 0 and rest[0] == '*' and is_match(name, pattern) == is_match(text, rest)

    proof star_then_piece(text, rest, size)
    at = text.find_bytes(rest[1..size + 1]) else return false
    proof star_takes_more(text, rest[size + 1..], at + size)
    (text, rest) = (text[at + size..], rest[size + 1..])
  }

  proof star_then_piece(text, rest, rest.size - 1)
  prove if text.ends_with(rest[1..]) { appears_at(text, rest[1..], text.size - (rest.size - 1)) }
  text.ends_with(rest[1..])
}

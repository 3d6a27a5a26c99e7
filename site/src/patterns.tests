import glob

test fits {
  "api/v1/orders", "api/*"         => true
  "api/", "api/*"                  => true
  "old/api/orders", "api/*"        => false
  "API/orders", "api/*"            => false
  "a.spec.ts.spec.ts", "*.spec.ts" => true
  "aba", "ab*ba"                   => false
  "cart::db", "*db*cart*"          => false
  "¿qué? [1]", "*é? [1]"           => true
  "¿qués [1]", "*é? [1]"           => false
}

table Piece | text: Str {
  a         | "a"
  accent    | "é"
  star      | "*"
  question  | "?"
  backslash | `\`
}

fn spelled(pieces: [Piece]) -> Text { pieces.map(piece => "{piece.text}").join("") }

test "a pattern fits the names that glob says it does" (
  parts: List<(Piece, List<Piece>)>,
  other: List<Piece>,
) {
  pattern = spelled(parts.map(part => part.0))
  filled =
    spelled(parts.flat_map(((piece, filling)) => if piece == :star { filling } else { [piece] }))
  expect fits(filled, pattern)

  name = each(spelled(other), filled + spelled(other), spelled(other) + filled)
  escaped = pattern.replace(`\`, `\\`).replace("?", `\?`)
  expect fits(name, pattern) == glob.matches_wildcard(escaped, name)
}

import ./helpers { Letter }

fn links_of(pairs: [(Letter, Letter)]) -> List<Link> {
  pairs.map(((earlier, later)) => Link { earlier: earlier.name, later: later.name })
}

// The letters that one link or more lead to from `start`, found the slow way.
fn reached(pairs: [(Letter, Letter)], start: Letter) -> Set<Letter> {
  var found = Set<Letter>()
  for _ in Letter.all {
    for (from, to) in pairs {
      if from == start or found.has(from) { found.add(to) }
    }
  }

  found
}

test "a chain that's given backward is still put in order" {
  found = depths(links_of([(:c, :d), (:b, :c), (:a, :b)])) else panic("there's no circle")
  expect Letter.all.map(letter => found.of(letter.name)) == [0, 1, 2, 3, 0, 0]
}

test "links are refused only when they make a circle" (pairs: List<(Letter, Letter)>) {
  has_circle = Letter.all.any(letter => reached(pairs, letter).has(letter))
  expect (depths(links_of(pairs)) is none) == has_circle
}

test "only linked names are grouped" (pairs: List<(Letter, Letter)>, one: Letter, other: Letter) {
  both_ways = pairs + pairs.map(((from, to)) => (to, from))
  are_linked = one == other or reached(both_ways, one).has(other)
  found = leaders(links_of(pairs))
  expect (found.of(one.name) == found.of(other.name)) == are_linked
}

// Works out which tests have to share a runner, and in what order.

// `later` depends on `earlier`, so it has to run after it on the same runner.
pub data Link { earlier: Text, later: Text }

// A test's depth is the length of the longest chain of links that leads to it.
pub type Depths { by_name: Map<Text, Int> = Map() }

pub fn Depths.of(self, name: Str) -> Int { @by_name.get(name) else 0 }

// Returns none if the links go round in a circle, which no order could satisfy.
pub fn depths(links: [Link]) -> Depths? {
  claim if result is some(found) {
    every link in links { found.of(link.earlier) < found.of(link.later) }
  }

  // Each pass settles one more step of every chain, and no chain is longer than all the links.
  var depths = Depths {}
  for _ in 0..=links.size {
    if links.all(link => depths.of(link.earlier) < depths.of(link.later)) { return depths }
    for link in links {
      depths.by_name[link.later] = max(depths.of(link.later), depths.of(link.earlier) + 1)
    }
  }

  none
}

// Tests that are linked, directly or through others, make a group. Its leader is the one whose name
// sorts first.
pub type Leaders { by_name: Map<Text, Text> = Map() }

pub fn Leaders.of(self, name: Str) -> Text { @by_name.get(name) else name }

pub fn leaders(links: [Link]) -> Leaders {
  claim every link in links { result.of(link.earlier) == result.of(link.later) }

  var leaders = Leaders {}
  while not links.all(link => leaders.of(link.earlier) == leaders.of(link.later)) {
    for link in links {
      leader = min(leaders.of(link.earlier), leaders.of(link.later))
      leaders.by_name[link.earlier] = leader
      leaders.by_name[link.later] = leader
    }
  }

  leaders
}

// Works out what has to share a runner, and in what order. It goes by names alone, which may be
// those of tests, of files or of knots.
import graph

// `later` depends on `earlier`, so it has to run after it on the same runner.
pub data Link { earlier: Text, later: Text }

// A name's depth is the length of the longest chain of links that leads to it.
pub type Depths { by_name: Map<Text, Int> = Map() }

pub fn Depths.of(self, name: Str) -> Int { @by_name.get(name) else 0 }

// Returns none if the links go round in a circle, which no order could satisfy.
pub fn depths(links: [Link]) -> Depths? {
  claim if result is some(found) {
    every link in links { found.of(link.earlier) < found.of(link.later) }
  }

  // Each pass settles one more step of every chain, and no chain is longer than all the links.
  var depths = Depths {}
  for _ in 0..=links.size {
    if links.all(link => depths.of(link.earlier) < depths.of(link.later)) { return depths }
    for link in links {
      depths.by_name[link.later] = max(depths.of(link.later), depths.of(link.earlier) + 1)
    }
  }

  none
}

// Links between files may go round in a circle. The files that lead to each other make a knot, and
// any other is a knot by itself. A file is tangled if it leads back to itself.
pub type Knots {
  by_name: Map<Text, Text> = Map(),
  depths: Depths = Depths {},
  tangled: Set<Text> = Set(),
}

// A knot goes by the name of one of its files.
pub fn Knots.of(self, name: Str) -> Text { @by_name.get(name) else name }

pub fn Knots.depth_of(self, name: Str) -> Int { @depths.of(@of(name)) }

pub fn Knots.is_tangled(self, name: Str) -> Bool { @tangled.has(name) }

pub fn knots(links: [Link]) -> Knots {
  claim every link in links {
    if result.of(link.earlier) == result.of(link.later) {
      result.is_tangled(link.earlier) and result.is_tangled(link.later)
    } else {
      result.depth_of(link.earlier) < result.depth_of(link.later)
    }
  }

  var knots = Knots {}
  edges = links.map(link => (link.earlier, link.later))
  for names in graph.strongly_connected_components(links.map(link => link.earlier), edges) {
    for name in names { knots.by_name[name] = names[0] }
  }

  inside = links.filter(link => knots.of(link.earlier) == knots.of(link.later))
  between = links
    .filter(link => knots.of(link.earlier) != knots.of(link.later))
    .map(link => Link { earlier: knots.of(link.earlier), later: knots.of(link.later) })
  knots.tangled = Set.of(inside.map(link => link.earlier) + inside.map(link => link.later))
  knots.depths = depths(between) else panic("every circle is inside one knot")
  knots
}

// Two names are linked, directly or through others, if they can't be parted without cutting a link.
pub spec fn are_linked(links: [Link], one: Str, other: Str) -> Bool {
  every side: List<Text> {
    if cuts_no_link(links, side) { side.has(one) == side.has(other) }
  }
}

pub spec fn cuts_no_link(links: [Link], side: [Text]) -> Bool {
  every link in links { side.has(link.earlier) == side.has(link.later) }
}

// Names that are linked make a group. Its leader is the one that sorts first.
pub type Leaders { by_name: Map<Text, Text> = Map() }

pub fn Leaders.of(self, name: Str) -> Text { @by_name.get(name) else name }

pub fn leaders(links: [Link]) -> Leaders {
  claim every link in links { result.of(link.earlier) == result.of(link.later) }
  claim every name: Text { are_linked(links, name, result.of(name)) }

  var leaders = Leaders {}
  while not links.all(link => leaders.of(link.earlier) == leaders.of(link.later)) {
    invariant every name: Text { are_linked(links, name, leaders.of(name)) }

    for link in links {
      leader = min(leaders.of(link.earlier), leaders.of(link.later))
      leaders.by_name[link.earlier] = leader
      leaders.by_name[link.later] = leader
    }
  }

  leaders
}

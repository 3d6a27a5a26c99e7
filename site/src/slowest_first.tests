import ./helpers { Letter, Source, Step, filed_suite, files_after, run_of }
import ./suite { SplitBy, Suite, links_of }

// The tests of a lone runner, by name.
fn names_of(suite: Suite) -> List<Text> {
  workload = Workload(suite)
  sorted(workload, List.filled_by(workload.tests.size, at => at)).map(at => workload.tests[at].name)
}

fn listed(seconds: [(Str, Int)], chains: List<List<Text>>, split_by: SplitBy = :test) -> Text {
  names_of(Suite { runs: [run_of("one", seconds)], chains, split_by }).join(" ")
}

expect listed([], []) == ""

test "what a slow test depends on is moved up ahead of it" {
  chains: List<List<Text>> = [["login", "pay"]]
  expect listed([("login", 1), ("pay", 60), ("search", 30)], chains) == "login pay search"
  expect listed([("login", 1), ("pay", 60), ("search", 90)], chains) == "search login pay"
}

test "an order that the times already keep changes nothing" {
  expect listed([("login", 60), ("pay", 1), ("search", 30)], [["login", "pay"]])
    == "login search pay"
}

test "the tests that are moved up go slowest first too, and what follows isn't moved up" {
  seconds = [("a", 1), ("b", 2), ("c", 60), ("d", 3), ("e", 30)]
  expect listed(seconds, [["a", "c", "d"], ["b", "c"]]) == "b a c e d"
}

test "ties stay in running order, which isn't always by name" {
  expect listed([("a", 5), ("b", 5), ("c", 5), ("d", 9)], [["c", "a"]]) == "d c a b"
}

test "a file comes after all of a file that it depends on" {
  seconds = [("a::x", 1), ("a::y", 2), ("b::x", 30), ("b::y", 30), ("c", 40)]
  expect listed(seconds, [["a::x", "b::y"]], split_by: :file) == "a::x a::y b::x b::y c"
}

test "a file that's listed as its tests goes by its sum, and stays together" {
  seconds = [("a", 40), ("b::x", 30), ("b::y", 20), ("c", 1)]
  expect listed(seconds, [["b::y", "b::x"]], split_by: :file) == "b::y b::x a c"
  expect listed(seconds, [["b::y", "b::x"], ["c", "b::x"]], split_by: :file) == "c b::y b::x a"
}

test "files that lead to each other move as one, and go by the slowest of them" {
  seconds = [("a::x", 10), ("a::y", 10), ("b::x", 40), ("c", 30), ("d", 50)]
  expect listed(seconds, [["a::x", "b::x", "a::y"]], split_by: :file) == "d a::x b::x a::y c"
}

// So few that there are many ties.
type Seconds = Int where 1 <= it <= 4

// The tests that move as one, with the time that they go by, found the slow way.
fn pieces_of(suite: Suite) -> List<(List<Text>, Int)> {
  tests = Workload(suite).tests
  if suite.split_by == :test {
    return tests.map(test => (List<Text>() + [test.name], Int(test.forecast.expected)))
  }

  pieces = tests.map(test => {
    mates = tests.filter(other => {
      other.file == test.file
        or (files_after(suite, test.file).has(other.file)
          and files_after(suite, other.file).has(test.file))
    })

    sums = mates.map(
      mate => tests.filter(it => it.file == mate.file).sum(it => Int(it.forecast.expected))
    )
    (mates.map(mate => mate.name), sums.max() else 0)
  })

  Set.of(pieces).into_list()
}

fn arrangements(items: List<Int>) -> List<List<Int>> {
  if items.is_empty() { return [[]] }
  items.flat_map(
    last => arrangements(items.filter(item => item != last)).map(rest => rest + [last])
  )
}

test "of all the lists that keep the orders, it's the one with the slowest soonest, and so on down" (
  files: List<(Letter, Source)>,
  seconds: List<(Letter, Seconds)>,
  orders: List<(Letter, Letter)>,
  split_by: SplitBy,
) {
  set_time_limit(120s)  // It tries every arrangement of up to six tests.
  var suite = filed_suite(files, orders.map(((earlier, later)) => Step.link(earlier, later)))
  suite.split_by = split_by
  for (test, time) in seconds { suite.runs[0].times[test.name] = time * 1000 }

  pieces = pieces_of(suite).sorted_by(((_, time)) => -time)
  links = links_of(suite.chains)
  var best: (List<Int>, List<Text>)? = none
  for order in arrangements(List.filled_by(pieces.size, at => at)) {
    names = order.flat_map(at => pieces[at].0)
    places = Map.of_pairs(List.filled_by(names.size, at => (names[at], at)))
    if links.any(link => places[link.earlier] > places[link.later]) { continue }
    turns = pieces.map(((tests, _)) => places[tests[0]])
    if best is not some((best_turns, _)) or turns < best_turns { best = (turns, names) }
  }

  expect best?.1 == names_of(suite)
}

import ./helpers { Letter, Step, run_of, suite_after }

test "a test is listed once, wherever it was named" {
  suite = Suite {
    runs: [run_of("one", [("a", 1), ("b", 1)]), run_of("two", [("b", 1)])],
    added: Map.of_pairs([("c", none)]),
    chains: [["a", "d"]],
  }

  expect suite.test_names().keys() == ["a", "b", "c", "d"]
}

test "no two runs get the same name" {
  var suite = Suite {}
  for name in ["Run 2", "", "main", "main", " "] { suite.add_run(Run { name }) }
  expect suite.runs.map(run => run.name) == ["Run 2", "Run 3", "main", "main 2", "Run 5"]
}

test "only a star is special in a pattern, and nothing is in a name" {
  setup = Setup { name: "Database", cost: 1, tests: ["2 * 3"], patterns: [`db\*`, "why?*"] }
  expect setup.is_needed_by(each(`db\users`, "why? because", "2 * 3"))
  expect not setup.is_needed_by(each(`api\db\users`, "whys", "2 + 3"))
}

test "a chain that contradicts another is refused, unless it replaces that one" {
  suite = Suite { chains: [["a", "b"], ["b", "c"]] }
  expect suite.chains_with(["c", "a"], none) is none
  expect suite.chains_with(["c", "a"], ["a", "b"]) == [["c", "a"], ["b", "c"]]
  expect suite.chains_with(["a", "b"], none) == suite.chains
}

test "a pin replaces the others in its group, and no more" {
  var suite = Suite { chains: [["a", "b"], ["c", "b"]] }
  suite.pin("a", 0)
  suite.pin("z", 1)
  suite.pin("c", 2)
  expect suite.pins.keys() == ["z", "c"]
}

test "a guess is a time of over a millisecond, or else blank" {
  expect read_guess("2ms") == 2 and read_guess("1m 30s") == 90_000 and read_guess(" ") is none
  expect read_guess(each("0s", "1ms", "1.4ms", "soon", "25h")) fails BadGuess {}
}

test "erasing a guess leaves a test added only if it already was" {
  was_added = each(false, true)
  var suite = Suite {}
  suite.set_guess("new", 5000, was_added)
  expect suite.added == Map.of_pairs([("new", 5000)])
  suite.set_guess("new", none, was_added)
  expect suite.added.values() == if was_added { [none] } else { [] }
}

test "removing a test closes up its chains" {
  var suite = Suite { runs: [run_of("one", [("b", 1)])], chains: [["a", "b", "c"], ["b", "c"]] }
  suite.pin("b", 0)
  suite.remove_test("b")
  expect suite.chains == [["a", "c"]]
  expect suite.pins.is_empty() and not suite.test_names().has("b")
}

test "removing a test keeps the order that ran through it from one chain to another" {
  var suite = Suite { chains: [["create", "rename"], ["rename", "delete"]] }
  suite.remove_test("rename")
  expect suite.chains == [["create", "delete"]]
}

test "removing a test keeps the other in its chain, even if no run has that one" {
  var suite = Suite { chains: [["a", "b"]] }
  suite.remove_test("a")
  expect suite.test_names().keys() == ["b"]
}

// Each two tests of which one has to run before the other, directly or through others.
fn required_orders(suite: Suite) -> Set<Link> {
  var found = Set.of(links_of(suite.chains))
  for middle in suite.test_names() {
    links = found.keys()
    for first in links.filter(link => link.later == middle) {
      for second in links.filter(link => link.earlier == middle) {
        found.add(Link { earlier: first.earlier, later: second.later })
      }
    }
  }

  found
}

test "removing a test leaves the others, and what has to run before what, as they were" (
  steps: List<Step>,
  chains: List<List<Letter>>,
  removed: Letter,
) {
  var suite = suite_after(steps)
  for chain in chains {
    suite.chains = suite.chains_with(Set.of(chain).keys().map(it => it.name), none) else continue
  }

  others = suite.test_names().keys().filter(name => name != removed.name)
  orders =
    required_orders(suite).keys().filter(it => others.has(it.earlier) and others.has(it.later))
  suite.remove_test(removed.name)
  expect suite.test_names() == Set.of(others)
  expect required_orders(suite) == Set.of(orders)
}

test "a skipped test is still there after saving" {
  suite = Suite { runs: [Run { name: "one", times: Map.of_pairs([("skipped", none)]) }] }
  expect json.try_decode<Suite>(json.encode(suite)) == suite
}

test "saved text that breaks a rule isn't read" {
  text = each(`{"chains":[["a","b","a"]]}`, `{"runner_count":0}`, `{"added":{"free":0}}`)
  expect json.try_decode<Suite>(text) is none
}

test "with no report to go by, a test's file is its name up to the first ::, or else all of it" {
  names = ["b.py::K::y", "e2e/pay.ts", "a:b", "::main", "a.py::", ""]
  expect names.map(name => Suite {}.file_of(name))
    == ["b.py", "e2e/pay.ts", "a:b", "::main", "a.py", ""]
}

test "a removed test's file is forgotten with it" {
  run = Run { ..run_of("one", [("Cart::adds", 1)]), files: Map.of_pairs([("Cart::adds", "a.rb")]) }
  var suite = Suite { runs: [run] }
  expect suite.file_of("Cart::adds") == "a.rb"
  suite.remove_test("Cart::adds")
  expect suite.file_of("Cart::adds") == "Cart"
}

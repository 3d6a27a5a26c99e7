// Moves a test's pin, its guess and its place in orders and setups to its new name.
import ./durations { Millis }
import ./suite { Chain, Chains, RunnerIndex, Setup, Suite }

// The orders had one of these tests under two names, and would now have it run before itself.
pub data Contradiction { tests: List<Text> }

fn renamed(test: Str, new_names: Map<Text, Text>) -> Text { new_names.get(test) else test }

// Every order, setup, pin and guess is still there, under the new names. Two tests that have become
// one need no order between them, and can only keep one pin and one guess.
pub spec fn loses_nothing(before: Suite, after: Suite, new_names: Map<Text, Text>) -> Bool {
  has_setups = after.setups.size == before.setups.size and every at, setup in before.setups {
    after.setups[at] == Setup { ..setup, tests: after.setups[at].tests }
      and every test in setup.tests { after.setups[at].tests.has(renamed(test, new_names)) }
  }

  has_pins = every test, _ in before.pins { after.pins.has(renamed(test, new_names)) }
  has_guesses = every test, guess in before.added {
    after.added.get(renamed(test, new_names)) is some(kept) and (guess is none or kept is not none)
  }

  has_orders(after.chains, before.chains, new_names)
    and has_setups
    and has_pins
    and come_from(after.pins, before.pins, new_names)
    and has_guesses
    and come_from(after.added, before.added, new_names)
}

spec fn has_orders(after: [Chain], before: [Chain], new_names: Map<Text, Text>) -> Bool {
  every chain in before {
    every at in 1..chain.size {
      (earlier, later) = (renamed(chain[at - 1], new_names), renamed(chain[at], new_names))
      earlier == later or any other in after { comes_next(other, earlier, later) }
    }
  }
}

// Each entry is that of a test which now has its name.
spec fn come_from<V: Equal>(
  after: Map<Text, V>,
  before: Map<Text, V>,
  new_names: Map<Text, Text>,
) -> Bool {
  every name, value in after {
    any test, given in before { renamed(test, new_names) == name and given == value }
  }
}

// The suite may already have a new name. Then the test keeps the orders and setups of both names,
// and the moved pin or guess wins. The runs are left as they are.
pub fn with_new_names(suite: Suite, new_names: Map<Text, Text>) -> Suite {
  claim if succeeds { loses_nothing(suite, result, new_names) }

  chains = Chains.of(renamed_chains(suite.chains, new_names)) else fail Contradiction {
    tests: new_names.values().filter(test => suite.chains.any(chain => chain.has(test))),
  }

  setups = suite.setups.map(setup => Setup {
    ..setup,
    tests: Set.of(setup.tests.map(test => renamed(test, new_names))).into_list(),
  })

  pins = moved_pins(suite.pins, new_names)
  Suite { ..suite, chains, setups, pins, added: moved_guesses(suite.added, new_names) }
}

fn renamed_chains(chains: [Chain], new_names: Map<Text, Text>) -> List<Chain> {
  claim has_orders(result, chains, new_names)

  found = chains.map(chain => renamed_chain(chain, new_names)).filter(chain => chain.size > 1)
  Set.of(found).into_list()
}

// A test that came straight after itself, under its other name, is only there once.
fn renamed_chain(chain: Chain, new_names: Map<Text, Text>) -> Chain {
  claim every at in 1..chain.size {
    comes_next(result, renamed(chain[at - 1], new_names), renamed(chain[at], new_names))
  }

  var found = List<Text>()
  for done, test in chain {
    invariant done == 0 or found.last() == renamed(chain[done - 1], new_names)

    name = renamed(test, new_names)
    if found.last() != name { found.push(name) }
  }

  found
}

spec fn comes_next(chain: [Text], earlier: Str, later: Str) -> Bool {
  earlier == later or any at in 1..chain.size { chain[at - 1] == earlier and chain[at] == later }
}

fn moved_pins(pins: Map<Text, RunnerIndex>, new_names: Map<Text, Text>) -> Map<Text, RunnerIndex> {
  claim come_from(result, pins, new_names)
  claim every test, _ in pins { result.has(renamed(test, new_names)) }

  var moved = Map<Text, RunnerIndex>()
  for test, runner in pins {
    name = renamed(test, new_names)
    if name != test or not moved.has(name) { moved[name] = runner }
  }

  moved
}

fn moved_guesses(added: Map<Text, Millis?>, new_names: Map<Text, Text>) -> Map<Text, Millis?> {
  claim come_from(result, added, new_names)
  claim every test, guess in added {
    result.get(renamed(test, new_names)) is some(kept) and (guess is none or kept is not none)
  }

  var moved = Map<Text, Millis?>()
  for test, guess in added {
    name = renamed(test, new_names)
    has_none = (moved.get(name) else none) is none
    if has_none or (name != test and guess is not none) { moved[name] = guess }
  }

  moved
}

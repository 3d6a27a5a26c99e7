import ./entries { ambiguous_tests, tangled_files }
import ./helpers { Few, Job, Letter, Source, Step, after_paste, filed_suite, files_after }
import ./search
import ./suite { Setup, SplitBy, Suite, links_of }

// Each of these means something in one form or the other.
table Odd     | text: Str {
  heading     | "# Runner 2"
  hash        | "#"
  quote       | `"`
  backslash   | `\`
  space       | " "
  newline     | "\n"
  line_return | "\r"
  list_end    | `"],`
  accent      | "é"
}

type Piece = odd(Odd) | other(Text)
type Name = List<Piece> where it.size <= 3
data Drawn { name: Name, is_chained: Bool, needs_setup: Bool }

fn spelled(name: Name) -> Text {
  name
    .map(piece => match piece {
      :odd(odd) => "{odd.text}"
      :other(text) => text
    })
    .join("")
}

fn suite_of(drawn: [Drawn], setup_name: Name) -> Suite {
  tests = Map.of(drawn, test => (spelled(test.name), test))
  names = tests.keys()
  Suite {
    added: Map.of(names, name => (name, none)),
    chains: [names.filter(name => tests[name].is_chained)],
    setups: [
      Setup {
        name: spelled(setup_name),
        cost: 1000,
        tests: names.filter(name => tests[name].needs_setup),
      },
    ],
  }
}

// `found` has the names that CI would run on each runner.
fn expect_whole(suite: Suite, plan: Plan, found: [List<Text>]) {
  expect found.flatten().sorted() == suite.added.keys().sorted()
  chain = suite.chains[0]
  expect found.any(names => names.filter(name => chain.has(name)) == chain)
  workload = Workload(suite)
  expect found == plan.runners.map(runner => runner.tests.map(at => workload.tests[at].name))
}

test "the JSON has every test once, on its runner and in order, whatever it's called" (
  drawn: List<Drawn>,
  setup_name: Name,
  count: Few,
) {
  suite = suite_of(drawn, setup_name)
  plan = search.split(Workload(suite), count, :off)
  jobs = json.decode<List<Job>>(write(Workload(suite), plan, :json))
  expect_whole(suite, plan, jobs.map(job => job.tests))
  for index, job in jobs {
    needed = suite.setups.filter(setup => job.tests.any(test => setup.tests.has(test)))
    expect job.runner == index + 1 and job.setups == needed.map(setup => setup.name)
  }
}

// Reads a plain list as a CI script would.
fn names_in(list: Str) -> List<List<Text>> {
  var found = List<List<Text>>()
  for line in list.lines() {
    if line.starts_with("#") {
      expect line.cut(',').0 == "# Runner {found.size + 1}"
      found.push([])
    } else if not line.is_empty() {
      is_quoted = line.starts_with(`"`) and line.ends_with(`"`)
      name: Text = if is_quoted { json.unquote(line) else panic("it isn't JSON") } else { line }
      found[found.size - 1].push(name)
    }
  }

  found
}

test "the list has every test once, on its runner and in order, whatever it's called" (
  drawn: List<Drawn>,
  setup_name: Name,
  count: Few,
) {
  suite = suite_of(drawn, setup_name)
  plan = search.split(Workload(suite), count, :off)
  expect_whole(suite, plan, names_in(write(Workload(suite), plan, :text)))
}

test "a pasted test that's named like a heading doesn't hand the rest to another runner" {
  report = ["# Runner 2", "#save works", `"a" is "b"`, `"a" is kept`, ""].map(
    name => "<testcase name='{name}' time='1'/>"
  )
  workload = Workload(after_paste(Suite {}, report.join("")))
  expect write(workload, Plan(workload, 2, Map()), :text).lines() == [
    "# Runner 1",
    `""`,
    `"\"a\" is \"b\""`,
    `"a" is kept`,
    `"# Runner 2"`,
    `"#save works"`,
    "",
    "# Runner 2",
  ]
}

test "a script that takes every # line for a comment skips no test" {
  workload = Workload(Suite { added: Map.of_pairs([("#save works", none)]) })
  lines = write(workload, Plan(workload, 1, Map()), :text).lines()
  expect lines.filter(line => not line.starts_with("#")) == [`"#save works"`]
}

test "following an export by File runs each test once and in order, and a file is whole if it can be" (
  files: List<(Letter, Source)>,
  steps: List<Step>,
  orders: List<(Letter, Letter)>,
  count: Few,
  is_slowest_first: Bool,
) {
  suite = filed_suite(files, steps + orders.map(((earlier, later)) => Step.link(earlier, later)))
  workload = Workload(suite)
  plan = search.split(workload, count, :off)
  lists = names_in(write(workload, plan, :text, is_slowest_first: is_slowest_first))
  jobs = json.decode<List<Job>>(write(workload, plan, :json, is_slowest_first: is_slowest_first))
  expect jobs.map(job => job.entries) == lists.map(list => some(list))
  expect ambiguous_tests(workload).is_empty()

  // Each test's runner, and the turn of the name that runs it. A file's tests share one turn.
  var turns = Map<Text, (Int, Int)>()
  names = suite.test_names().keys()
  for runner, list in lists {
    var followed = List<Text>()
    for turn, entry in list {
      tests = names.filter(name => name == entry or suite.file_of(name) == entry)
      expect not tests.is_empty() and not tests.any(name => turns.has(name))
      for name in tests { turns[name] = (runner, turn) }
      followed.append(jobs[runner].tests.filter(name => tests.has(name)))
    }

    expect followed == jobs[runner].tests
  }

  expect turns.size == names.size
  for link in links_of(suite.chains) {
    (earlier, later) = (turns[link.earlier], turns[link.later])
    expect earlier.0 == later.0 and earlier.1 < later.1
  }

  for name in names {
    file = suite.file_of(name)
    leads_back = files_after(suite, file).has(file)
    expect lists[turns[name].0][turns[name].1] == if leads_back { name } else { file }
    expect tangled_files(workload).has(file) == leads_back
    expect names.all(other => suite.file_of(other) != file or turns[other].0 == turns[name].0)
  }
}

test "a file that only lies between two circles is listed whole" {
  chains: List<List<Text>> = [["z::2", "z::1", "m::1"], ["m::2", "b::1", "a::1", "b::2"]]
  workload = Workload(Suite { chains, split_by: :file })
  expect names_in(write(workload, Plan(workload, 1, Map()), :text))
    == [["z::2", "z::1", "m", "b::1", "a::1", "b::2"]]
}

test "slowest first, each runner has the names and the heading that it had, and keeps every order" (
  files: List<(Letter, Source)>,
  steps: List<Step>,
  orders: List<(Letter, Letter)>,
  count: Few,
  split_by: SplitBy,
) {
  filed = filed_suite(files, steps + orders.map(((earlier, later)) => Step.link(earlier, later)))
  workload = Workload(Suite { ..filed, split_by })
  plan = search.split(workload, count, :off)
  (before, after) =
    (write(workload, plan, :text), write(workload, plan, :text, is_slowest_first: true))
  expect after.lines().filter(line => line.starts_with("#"))
    == before.lines().filter(line => line.starts_with("#"))
  expect names_in(after).map(names => names.sorted())
    == names_in(before).map(names => names.sorted())

  shares = json.decode<List<Share>>(write(workload, plan, :json, is_slowest_first: true))
  for index, share in json.decode<List<Share>>(write(workload, plan, :json)) {
    expect shares[index].listed() == names_in(after)[index]
    expect shares[index].tests.sorted() == share.tests.sorted()
      and shares[index].setups == share.setups
  }

  for link in links_of(filed.chains) {
    expect shares.any(
      share => share.tests.find(link.later) is some(turn) and share.tests[..turn].has(link.earlier)
    )
  }
}

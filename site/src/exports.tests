import ./helpers { Few }
import ./pasted
import ./search
import ./suite { Setup, Suite }

// Each of these means something in one form or the other.
table Odd     | text: Str {
  heading     | "# Runner 2"
  hash        | "#"
  quote       | `"`
  backslash   | `\`
  space       | " "
  newline     | "\n"
  line_return | "\r"
  list_end    | `"],`
  accent      | "é"
}

type Piece = odd(Odd) | other(Text)
type Name = List<Piece> where it.size <= 3
data Drawn { name: Name, is_chained: Bool, needs_setup: Bool }

fn spelled(name: Name) -> Text {
  name
    .map(piece => match piece {
      :odd(odd) => "{odd.text}"
      :other(text) => text
    })
    .join("")
}

fn suite_of(drawn: [Drawn], setup_name: Name) -> Suite {
  tests = Map.of(drawn, test => (spelled(test.name), test))
  names = tests.keys()
  Suite {
    added: Map.of(names, name => (name, none)),
    chains: [names.filter(name => tests[name].is_chained)],
    setups: [
      Setup {
        name: spelled(setup_name),
        cost: 1000,
        tests: names.filter(name => tests[name].needs_setup),
      },
    ],
  }
}

// `found` has the names that CI would run on each runner.
fn expect_whole(suite: Suite, plan: Plan, found: [List<Text>]) {
  expect found.flatten().sorted() == suite.added.keys().sorted()
  chain = suite.chains[0]
  expect found.any(names => names.filter(name => chain.has(name)) == chain)
  workload = Workload(suite)
  expect found == plan.runners.map(runner => runner.tests.map(at => workload.tests[at].name))
}

data Job is Json { runner: Int, setups: List<Text>, tests: List<Text> }

test "the JSON has every test once, on its runner and in order, whatever it's called" (
  drawn: List<Drawn>,
  setup_name: Name,
  count: Few,
) {
  suite = suite_of(drawn, setup_name)
  plan = search.split(Workload(suite), count, :off)
  jobs = json.decode<List<Job>>(write(Workload(suite), plan, :json))
  expect_whole(suite, plan, jobs.map(job => job.tests))
  for index, job in jobs {
    needed = suite.setups.filter(setup => job.tests.any(test => setup.tests.has(test)))
    expect job.runner == index + 1 and job.setups == needed.map(setup => setup.name)
  }
}

// Reads a plain list as a CI script would.
fn names_in(list: Str) -> List<List<Text>> {
  var found = List<List<Text>>()
  for line in list.lines() {
    if line.starts_with("#") {
      expect line.cut(',').0 == "# Runner {found.size + 1}"
      found.push([])
    } else if not line.is_empty() {
      is_quoted = line.starts_with(`"`) and line.ends_with(`"`)
      name: Text = if is_quoted { json.unquote(line) else panic("it isn't JSON") } else { line }
      found[found.size - 1].push(name)
    }
  }

  found
}

test "the list has every test once, on its runner and in order, whatever it's called" (
  drawn: List<Drawn>,
  setup_name: Name,
  count: Few,
) {
  suite = suite_of(drawn, setup_name)
  plan = search.split(Workload(suite), count, :off)
  expect_whole(suite, plan, names_in(write(Workload(suite), plan, :text)))
}

test "a pasted test that's named like a heading doesn't hand the rest to another runner" {
  report = ["# Runner 2", "#save works", `"a" is "b"`, `"a" is kept`, ""].map(
    name => "<testcase name='{name}' time='1'/>"
  )
  workload = Workload(Suite { runs: pasted.read(report.join("")).runs })
  expect write(workload, Plan(workload, 2, Map()), :text).lines() == [
    "# Runner 1",
    `""`,
    `"\"a\" is \"b\""`,
    `"a" is kept`,
    `"# Runner 2"`,
    `"#save works"`,
    "",
    "# Runner 2",
  ]
}

test "a script that takes every # line for a comment skips no test" {
  workload = Workload(Suite { added: Map.of_pairs([("#save works", none)]) })
  lines = write(workload, Plan(workload, 1, Map()), :text).lines()
  expect lines.filter(line => not line.starts_with("#")) == [`"#save works"`]
}

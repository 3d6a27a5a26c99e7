import ./helpers { Letter, Source, Step, after_paste, filed_suite, files_after, run_of }
import ./suite { Run }

test "tests are in the order of their names, but a chain keeps its own" {
  workload = Workload(Suite {
    runs: [run_of("one", [("d", 1), ("c", 1), ("b", 1), ("a", 1)])],
    chains: [["e", "d", "b"]],
  })

  expect workload.tests.map(test => test.name) == ["a", "e", "d", "b", "c"]
  expect workload.tests.map(test => test.leader) == ["a", "b", "b", "b", "c"]
}

test "a test gets its history, its setups and its pin" {
  workload = Workload(Suite {
    runs: [run_of("one", [("db/a", 4)]), run_of("two", [("unit/b", 1)])],
    setups: [
      Setup { name: "Browser", cost: 1000, patterns: ["e2e/*"] },
      Setup { name: "Database", cost: 1000, tests: ["db/a"], patterns: ["db/*"] },
    ],
    pins: Map.of_pairs([("db/a", 2)]),
  })

  found = workload.tests[0]
  expect found.history == [4000, none] and found.setups == [1] and found.pin == 2
}

test "a short name drops the folder, the class and the extension" {
  names = ["Cart::adds", "GET /", "e2e/pay.spec.ts", "version 1.2"]
  workload = Workload(Suite { runs: [run_of("one", names.map(name => (name, 1)))] })
  expect workload.tests.map(test => test.short_name()) == ["adds", "GET /", "pay", "version 1.2"]
}

test "by File, a file's tests follow one another, after the files that it depends on" {
  workload = Workload(Suite {
    runs: [run_of("one", ["b::y", "c::y", "a::y", "b::x", "c::x"].map(name => (name, 1)))],
    chains: [["c::y", "b::y"]],
    split_by: :file,
  })

  expect workload.tests.map(test => test.name) == ["a::y", "c::x", "c::y", "b::x", "b::y"]
}

test "by File, just the tests of one file or of linked files are grouped, and a pin replaces just theirs" (
  files: List<(Letter, Source)>,
  steps: List<Step>,
) {
  suite = filed_suite(files, steps)
  tests = Workload(suite).tests
  for one in tests {
    linked = files_after(suite, one.file, both_ways: true)
    var pinned = copy suite
    pinned.pin(one.name, 9)
    for other in tests.filter(test => test.name != one.name) {
      is_grouped = other.file == one.file or linked.has(other.file)
      expect (one.leader == other.leader) == is_grouped
      expect pinned.pins.get(other.name) == if is_grouped { none } else { other.pin }
    }
  }
}

test "a new test is estimated from its class, or else its file, its folder or the whole suite" {
  timed = after_paste(Suite {}, """
    e2e/pay.py::TestCard::ok 60s
    e2e/pay.py::TestBank::ok 40s
    e2e/pay.py::TestBank::bad 50s
    e2e/cart.py::adds 20s
    e2e/cart.py::empties 30s
    unit/m.py::a 2s
    unit/m.py::b 2s
    unit/m.py::c 2s
    unit/m.py::d 2s
    unit/m.py::e 2s
    unit/m.py::f 2s
    """)
  (name, seconds) = each(
    ("e2e/pay.py::TestCard::new", 60),
    ("e2e/pay.py::TestCash::new", 50),
    ("e2e/pay.py::test_new", 50),
    ("e2e/pay.py::TestCard::ip[::1]", 50),
    ("e2e/refund.py", 40),
    ("e2e/ship.py::new", 40),
    ("e2e/admin/x.py", 2),
  )
  suite = Suite {
    ..timed,
    added: Map.of_pairs([(name, none)]),
    split_by: each(SplitBy.test, :file),
  }

  [found] = Workload(suite).tests.filter(test => test.name == name) else panic("it's there once")
  expect found.forecast.expected == seconds * 1000
  expect found.forecast.basis == if seconds == 2 { :whole_suite } else { :neighbors }
}

table Folder | prefix: Str {
  bare       | ""
  root       | "/"
  e2e        | "e2e/"
  admin      | "e2e/admin/"
}

// How a test is named. Only those that are `reported` have their file from a report.
type Style = whole_file | in_file | in_class | with_address | reported_bare | reported_in_class

data Drawn { folder: Folder, is_second_file: Bool, style: Style, is_timed: Bool }

fn Drawn.file(self, number: Int) -> Text {
  stem = if @style == :whole_file { "t{number}" } else if @is_second_file { "b" } else { "a" }
  "{@folder.prefix}{stem}.py"
}

// What's before the last :: of its name.
fn Drawn.class(self, number: Int) -> Text? {
  match @style {
    :whole_file | :reported_bare => none
    :in_file => @file(number)
    :in_class => "{@file(number)}::K"
    :with_address => "{@file(number)}::K::ip[a/b"
    :reported_in_class => "e2e"
  }
}

fn Drawn.name(self, number: Int) -> Text {
  if @class(number) is some(class) { return "{class}::t{number}" }
  if @style == :whole_file { @file(number) } else { "gets e2e/t{number}" }
}

test "an estimate is the median of the nearest timed tests, however they're named and filed" (
  drawn: List<Drawn>,
  split_by: SplitBy,
) {
  var run = Run { name: "one" }
  for at, it in drawn {
    run.times[it.name(at)] = if it.is_timed { (at + 1) * 1000 } else { none }
    if it.style is :reported_bare | :reported_in_class { run.files[it.name(at)] = it.file(at) }
  }

  tests = Workload(Suite { runs: [run], split_by }).tests
  timed = List.filled_by(drawn.size, at => at).filter(at => drawn[at].is_timed)
  for at, it in drawn {
    if it.is_timed { continue }
    near = [
      timed.filter(other => it.class(at) is not none and drawn[other].class(other) == it.class(at)),
      timed.filter(other => drawn[other].file(other) == it.file(at)),
      timed.filter(other => drawn[other].folder == it.folder),
    ].first_where(group => not group.is_empty())
    from = near else timed
    found = tests.first_where(test => test.name == it.name(at)) else panic("every test is there")
    expect found.forecast.expected
      == (from.get(from.size / 2).map(middle => (middle + 1) * 1000) else 30_000)
    expect (found.forecast.basis == :neighbors) == (near is not none)
      and found.forecast.is_estimate()
  }
}

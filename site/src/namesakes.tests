import ./helpers { after_paste, both_namesakes, one_namesake, run_of }
import ./pasted
import ./suite { Setup }

fn reloaded(suite: Suite) -> Suite {
  read_saved(json.encode(suite)) else panic("what's saved can be read")
}

test "a name that's in another file in another run stays as it is" {
  runs = pasted.read("<testcase name='t' file='a.js'/>\n#\n<testcase name='t' file='b.js'/>").runs
  expect runs.map(run => run.times.keys()) == [["t"], ["t"]]
}

test "a case that's repeated in one file is still added up, with a warning" {
  found =
    pasted.read(["a", "b", "a"].map(file => "<testcase name='t' file='{file}' time='1'/>").join(""))
  expect found.runs[0].times == run_of("", [("a::t", 2), ("b::t", 1)]).times
  expect found.repeated.keys() == ["a::t"]
}

test "parts are compared by the names that they were read with, and not by their longer ones" {
  (one, other) = (both_namesakes, "<testcase classname='a.js::test' name='works' file='c.js'/>")
  parts = pasted.read("{one}\n#\n{other}").as_one_run()
  expect parts.told_apart.keys() == ["test::works"]
  expect parts.runs[0].times == pasted.read("{one}\n{other}").runs[0].times
}

test "a test that merely moved between files is still one" {
  suite = after_paste(Suite {}, "{one_namesake.replace("b.js", "a.js")}\n{one_namesake}")
  expect suite.test_names().keys() == ["test::works"] and suite.file_of("test::works") == "b.js"
}

test "cases whose classes are their files weren't told apart, though they're named as if they were" {
  report = ["a.js", "b.js"].map(file => "<testcase classname='{file}' name='t' file='{file}'/>")
  suite = reloaded(after_paste(Suite {}, report.join("")))
  expect after_paste(suite, "<testcase name='t' file='c.js'/>").test_names().keys()
    == ["a.js::t", "b.js::t", "t"]
}

test "removing the run that told cases apart, or one of them, changes no name then or later" {
  var suite = after_paste(Suite {}, "{both_namesakes}\n{one_namesake}")
  if each(true, false) { suite.runs.remove(0) } else { suite.remove_test("a.js::test::works") }
  expect after_paste(reloaded(suite), one_namesake).test_names().keys() == ["b.js::test::works"]
}

test "a test that already had both names keeps the orders and setups of both" {
  (short, long) = ("test::works", "b.js::test::works")
  before = Suite {
    ..after_paste(Suite {}, one_namesake),
    added: Map.of_pairs([(short, none), (long, 7000)]),
    setups: [Setup { name: "Login", cost: 1, tests: [short, "in", long], patterns: ["test::*"] }],
    chains: [["in", short, long], ["in", long], [short, long], [long, "out"]],
    pins: Map.of_pairs([(short, 1), (long, 2)]),
  }

  suite = after_paste(before, both_namesakes)
  expect suite.added == Map.of_pairs([(long, 7000)]) and suite.pins == Map.of_pairs([(long, 1)])
  expect suite.setups == [Setup { ..before.setups[0], tests: [long, "in"] }]
  expect suite.chains == [["in", long], [long, "out"]]
}

test "a run that had a test under both names adds them up, as far as a day" {
  (other, total) = each((5, 25), (86_400, 86_400))
  retry = "b.js::test::works {other}s\n{one_namesake.lines()[1]}"
  expect after_paste(Suite {}, "{retry}\n{both_namesakes}").runs[0].times
    == run_of("", [("b.js::test::works", total)]).times
}

test "a case counts once even if its longer name has been told apart too" {
  other = both_namesakes.replace(`classname="test"`, `classname="b.js::test"`)
  suite = after_paste(after_paste(Suite {}, "{both_namesakes}\n{other}"), one_namesake)
  expect suite.runs[0].times.has(suite.runs[2].times.key_at(0))
}

test "an old suite's name counts as told apart only if one run has it in two files" {
  report = "<testcase classname='a.js' name='t' file='a.js'/>"
  runs = pasted.read("{report}\n#\n{report.replace("a.js", "b.js")}\n{both_namesakes}").runs
  expect reloaded(Suite { runs }).told_apart == Set.of(["test::works"])
}

// There are so few of these that cases often share a name, a file or both.
type Name = x | y | z
type FileAttribute = blank | one | two | three

fn FileAttribute.text(self) -> Str {
  if self == :blank { "" } else { @name }
}

type Cases = List<(Name, FileAttribute)> where it.size <= 5

test "a run's same-named cases are told apart by their files, however many reports they're in" (
  reports: List<Cases>,
  are_parts: Bool,
) {
  var text = ""
  for cases in reports {
    if are_parts { text.add("#\n") }
    for (name, file) in cases {
      text.add("<testcase name='{name.name}' file='{file.text()}' time='1'/>\n")
    }
  }

  cases = reports.flatten()
  var expected = Run { name: "" }
  for (name, file) in cases {
    is_told_apart = file != :blank
      and cases.any(other => other.0 == name and other.1 != file and other.1 != :blank)
    test = if is_told_apart { "{file.name}::{name.name}" } else { "{name.name}" }
    expected.times[test] = (expected.time_of(test) else 0) + 1000
    if file != :blank { expected.files[test] = file.name }
  }

  for (name, file) in cases {
    if file == :blank and expected.files.has(name.name) {
      expected.unfiled.get_or_insert(name.name, 0) += 1000
    }
  }

  expect pasted.joined([pasted.read(text)]).as_one_run().runs
    == if cases.is_empty() { [] } else { [expected] }
}

type Seconds = Int where 0 <= it <= 9

// One that takes 0s is skipped.
data Drawn { name: Name, file: FileAttribute, seconds: Seconds }
type Report = List<Drawn> where 1 <= it.size <= 4
type Reports = List<Report> where 1 <= it.size <= 3

// A number picks one of the tests or runs that there are by then.
type Event =
  | paste(Reports)
  | remove_run(u8)
  | reload
  | pin(u8)
  | guess(u8)
  | setup(u8)
  | order(u8, u8)

fn Drawn.xml(self) -> Text {
  inside = if @seconds == 0 { "<skipped/>" } else { "" }
  "<testcase name='{@name.name}' file='{@file.text()}' time='{@seconds}'>{inside}</testcase>\n"
}

// The cases as their reports gave them, from which the tests' names are worked out afresh.
data Model { reports: List<Report> = [], told_apart: Set<Name> = Set() }

fn Model.add(edit self, report: Report) {
  @reports.push(report)
  filed = report.filter(case => case.file != :blank)
  for case in filed {
    if filed.any(other => other.name == case.name and other.file != case.file) {
      @told_apart.add(case.name)
    }
  }
}

fn Model.name_of(self, case: Drawn) -> Text {
  if case.file == :blank or not @told_apart.has(case.name) { return case.name.name }
  "{case.file.name}::{case.name.name}"
}

// A test goes where the last of its cases that had a file has gone.
fn Model.name_since(self, before: Model, test: Str) -> Text {
  cases = before.reports.flat_map(report => report.filter(case => before.name_of(case) == test))
  @name_of(cases.last_where(case => case.file != :blank) else return test)
}

test "each case counts once, under its test's name, and what's said of a test follows it" (
  first: Report,
  events: List<Event>,
  last: Reports,
) {
  var suite = Suite {}, model = Model {}
  for at, event in [Event.paste([first])] + events + [Event.paste(last)] {
    names = suite.test_names().keys() + ["by hand"]
    match event {
      :paste(reports) => {
        (before, known) = (copy suite, copy model)
        for report in reports { model.add(report) }
        text = reports.map(report => "#\n{report.map(case => case.xml()).join("")}").join("")
        suite = after_paste(suite, text)
        now = Map.of(names, test => (test, model.name_since(known, test)))
        expect suite.chains == before.chains.map(chain => chain.map(test => now[test]))
        expect suite.added == Map.of_pairs(before.added.map((test, guess) => (now[test], guess)))
        expect suite.pins
          == Map.of_pairs(before.pins.map((test, pin) => (now.get(test) else test, pin)))
        expect suite.setups.map(setup => setup.tests)
          == before.setups.map(setup => setup.tests.map(test => now.get(test) else test))
      }
      :remove_run(run) => if run < suite.runs.size {
        suite.runs.remove(run)
        model.reports.remove(run)
      }
      :reload => suite = reloaded(suite)
      :pin(test) => suite.pin(names[Int(test) % names.size], at % 64)
      :guess(test) => suite.added[names[Int(test) % names.size]] = (at + 1) * 1000
      :setup(test) =>
        suite.setups.push(Setup { name: "{at}", cost: 1, tests: [names[Int(test) % names.size]] })
      :order(earlier, later) => {
        chain = [earlier, later].map(test => names[Int(test) % names.size])
        suite.chains = suite.chains_with(chain, none) else continue
      }
    }

    expect suite.runs.size == model.reports.size
    for run, report in model.reports {
      expect Set.of(suite.runs[run].times.keys()) == Set.of(report.map(case => model.name_of(case)))
      for test, time in suite.runs[run].times {
        own = report.filter(case => model.name_of(case) == test)
        expect (time else 0) == own.sum(case => case.seconds * 1000)
        expect suite.runs[run].files.get(test)
          == own.first_where(case => case.file != :blank).map(case => "{case.file.name}")
      }
    }
  }
}

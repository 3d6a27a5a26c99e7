import ./helpers { Quote, run_of }
import ./pasted { Pasted }
import ./suite { Run }

test "cases are named by their class, and a skipped one has no time" {
  report = """
    <?xml version="1.0"?>
    <testsuite name="shop" time="99">
      <testcase classname="Cart" name="adds" time="1.5"/>
      <testcase time='1,204.5' name = 'a > b &amp; c&#33;'></testcase>
      <testcase classname="Cart" name="later" time="0"><skipped message="soon"/></testcase>
      <testcase classname="quick" name="quick" time="1.2e-05"/>
    </testsuite>
    """
  expect is_report(report)
  expect read_cases(report) == [
    Case { name: "Cart::adds", time: 1500 },
    Case { name: "a > b & c!", time: 1_204_500 },
    Case { name: "Cart::later", time: none },
    Case { name: "quick", time: 1 },
  ]
}

test "comments and captured output aren't taken for tags" {
  report = """
    <!-- <testcase name="old" time="1"/> -->
    <testcase name="a" time="2"><system-out><![CDATA[<skipped/>]]></system-out></testcase>
    """
  expect read_cases(report) == [Case { name: "a", time: 2000 }]
}

test "a report that's cut short gives what it has" {
  report = `<testcase name="a" time="2"/><testcase name="b" time="35"/>`
  cases = read_cases(report.first_bytes(each(29..57)))
  expect cases.filter(case => case.time is not none) == [Case { name: "a", time: 2000 }]
}

test "a line break in a name is a space, unless it's escaped" {
  expect read_cases("<testcase name='a\nb&#10;c' time='1'/>")
    == [Case { name: "a b\nc", time: 1000 }]
}

test "a case that GoogleTest or CTest didn't run has no time" {
  status = each("notrun", "disabled")
  expect read_cases("<testcase name='a' status='{status}' time='0'/>")
    == [Case { name: "a", time: none }]
}

test "a skip takes no time from the case before it" {
  after = each("<testsuite><skipped/></testsuite>", "<testcase classname='B'><skipped/></testcase>")
  expect read_cases("<testcase name='a' time='5'/>{after}")[0] == Case { name: "a", time: 5000 }
}

test "a case that has only a class is named by that" {
  expect read_cases("<testcase classname='Cart' time='5'/>") == [Case { name: "Cart", time: 5000 }]
  expect read_cases("<testcase classname='Cart' name='ad").is_empty()
}

table Outcome | ending: Str                           | has_run: Bool {
  passed      | "/>"                                  | true
  failed      | " status='run'><failure/></testcase>" | true
  skipped     | "><skipped/></testcase>"              | false
  explained   | "><properties/><skipped>soon</skipped></testcase >" | false
  not_run     | " status='notrun'/>"                  | false
}

// Each of these may come between two cases.
table Stray | text: Str {
  skip      | "<testsuite><skipped/></testsuite>"
  list      | "<testcases name='all' time='9'/>"
  nameless  | "<testcase><skipped/></testcase>"
}

test "each case has its own time, or none if it wasn't run, whatever is around it" (
  drawn: List<(Outcome, Bool, List<Stray>)>,
) {
  var report = "", expected = List<Case>()
  for at, (outcome, has_name, strays) in drawn {
    attribute = if has_name { "name" } else { "classname" }
    report.add("<testcase {attribute}='t{at}' time='{at + 1}'{outcome.ending}")
    expected.push(Case {
      name: "t{at}",
      time: if outcome.has_run { (at + 1) * 1000 } else { none },
    })

    for stray in strays { report.add(stray.text) }
  }

  expect read_cases(report) == expected
}

table Status | attribute: Str      | has_run: Bool {
  unsaid     | ""                  | true
  run        | "status='run'"      | true
  skipped    | "status='skipped'"  | false
  not_run    | "status='notrun'"   | false
  disabled   | "status='disabled'" | false
}

// `is_real` says whether it's a millisecond or more, before it's rounded.
table Clocked | attribute: Str   | millis: Millis? | is_real: Bool {
  missing     | ""               | none            | false
  zero        | "time='0'"       | 1               | false
  tiny        | "time='4e-04'"   | 1               | false
  nearly      | "time='0,00099'" | 1               | false
  least       | "time='0.001'"   | 1               | true
  long        | "time='600'"     | 600_000         | true
}

type Sign = nothing | did_not_run | may_have_run

table Child  | xml: Str                                         | sign: Sign {
  failure    | "<failure type='todo'/>"                         | :nothing
  lookalike  | "<errors/><rerunError/>"                         | :nothing
  quoted     | "<![CDATA[<error/><skipped/>]]>"                 | :nothing
  skip       | "<skipped/><failure type='todo'/>"               | :did_not_run
  typed_skip | "<skipped type='pytest.skip' message='todo'/>"   | :did_not_run
  xfail      | "<skipped message='a > b' type='pytest.xfail'/>" | :may_have_run
  todo       | "<skipped\ntype='todo'>soon</skipped>"           | :may_have_run
  error      | "<error message='no database'>trace</error>"     | :may_have_run
}

test "a case is timed just when it ran, which takes a millisecond if it may never have started" (
  drawn: List<(Status, Clocked, List<Child>)>,
) {
  var report = "", expected = List<Case>()
  for at, (status, clocked, children) in drawn {
    inside = children.map(child => child.xml).join("")
    report.add("<testcase name='t{at}' {status.attribute} {clocked.attribute}>{inside}</testcase>")
    report.add("<error/>")  // This one is the suite's.

    signs = children.map(child => child.sign)
    has_run = status.has_run
      and not signs.has(:did_not_run)
      and (clocked.is_real or not signs.has(:may_have_run))
    expected.push(Case { name: "t{at}", time: if has_run { clocked.millis } else { none } })
  }

  expect read_cases(report) == expected
}

type Named = missing | empty | one | two
type Tag = open(Named) | empty_suite(Named) | close | case(Named) | quoted_suite

fn Named.attribute(self) -> Text {
  match self {
    :missing => ""
    :empty => " file=' '"
    else => " file='{@name}'"
  }
}

test "a case's file is its own, or else that of the nearest suite around it with one" (
  outermost: Named,
  tags: List<Tag>,
) {
  var report = "<testsuites{outermost.attribute()}>", expected = List<Text?>()
  var around: List<Named> = [outermost]
  for tag in tags {
    match tag {
      :open(file) => {
        report.add("<testsuite{file.attribute()} name='s'>")
        around.push(file)
      }
      :empty_suite(file) => report.add("<testsuite{file.attribute()}/>")
      :close => if around.size > 1 {
        report.add("</testsuite>")
        _ = around.pop()
      }
      :case(file) => {
        report.add("<testcase name='t'{file.attribute()}/>")
        expected.push((around + [file]).last_where(it => it is :one | :two).map(it => "{it.name}"))
      }
      :quoted_suite => report.add("<![CDATA[</testsuite><testsuite file='ghost'>]]>")
    }
  }

  expect read_cases(report).map(case => case.file) == expected
}

// The rest read a report as it's pasted, among other text.

type Quoting = in_text | in_attribute | in_cdata | in_comment

table Frame | opening: Str                         | closing: Str {
  bare      | ""                                   | ""
  suite     | "<testsuite name='a/>b'>"            | "</testsuite>"
  nested    | "<testsuite><testsuite/><testsuite>" | "</testsuite></testsuite >"
  declared  | "<?xml version='1.0'?>\n<testsuites><testsuite>" | "</testsuite></testsuites>"
  commented | "<!--\n# generated\n-->\n<testsuite\n name='s'>" | "</testsuite>"
  second    | "<testsuite/><?xml version='1.0'?><testsuite>" | "</testsuite>"
}

type Seconds = Int where 1 <= it <= 999
data DrawnCase { seconds: Seconds, quoting: Quoting, quotes: List<Quote> }
data DrawnReport { frame: Frame, is_indented: Bool, cases: List<DrawnCase> }

fn DrawnCase.xml(self, name: Str) -> Text {
  quoted = @quotes.map(quote => "\n{quote.text}").join("")
  escaped = quoted.replace("<", "&lt;")
  inside = match @quoting {
    :in_text => "<failure>{escaped}</failure>"
    :in_attribute => "<failure message='{escaped}'/>"
    :in_cdata => "<system-out><![CDATA[{quoted}]]></system-out>"
    :in_comment => "<!--{quoted.replace("--", "")}-->"
  }

  "<testcase name='{name}' time='{@seconds}'>{inside}</testcase>"
}

test "a whole report gives just its cases, in one run, whatever it quotes" (
  reports: List<(DrawnReport, Bool)>,
  has_returns: Bool,
) {
  var text = "", expected = Pasted {}
  for number, (report, has_command) in reports {
    text.add("# Run {number}\n")
    if has_command {
      text.add("$ cat report.xml\n")
      expected.lossy_lines.push(text.count("\n"))
    }

    var run = Run { name: "Run {number}" }, parts: List<Text> = [report.frame.opening]
    for at, case in report.cases {
      parts.push(case.xml("t{at}"))
      run.times["t{at}"] = case.seconds * 1000
    }

    parts.push("{report.frame.closing}\n")
    text.add(parts.join(if report.is_indented { "\n  " } else { "" }))
    if not report.cases.is_empty() { expected.runs.push(run) }
  }

  expect pasted.read(if has_returns { text.replace("\n", "\r\n") } else { text }) == expected
}

test "text after a whole report needs a heading, and is marked without one" {
  gap = each(" ", "\n")
  expect pasted.read("<testsuite><testcase name='a' time='1'/></testsuite>{gap}Done in 5s")
    == Pasted { runs: [run_of("", [("a", 1)])], lossy_lines: [1 + gap.count("\n")] }
}

test "wherever a report is cut short, what follows it is read or else marked" {
  report = """
    <?xml version="1.0"?><!-- ours -->
    <testsuite name="s"><testcase name="a" time="1"><failure>no</failure>
    <system-out><![CDATA[<p>hi]]></system-out><!-- ok --></testcase>
    <testcase name="b" time="2"/>
    </testsuite>
    """
  cut = report.first_bytes(each(1..report.size))
  heading = each("", "# Tue\n")
  more = each(
    "z 7s",
    "7.00s call z",
    `<testcase name="z" time="7"/>`,
    `<?xml version="1.0"?><!-- c --><testsuite><testcase name="z" time="7"/></testsuite>`,
    `<testsuite><testcase name="z" time="7"><![CDATA[x]]><!-- c --></testcase></testsuite>`,
  )

  text = "# Mon\n{cut}\n{heading}{more}"
  found = pasted.read(text)
  if cut.contains(`time="1">`) { expect found.runs[0].time_of("a") == 1000 }
  title = if heading.is_empty() { "Mon" } else { "Tue" }
  expect found.runs.any(run => run.name == title and run.time_of("z") == 7000)
    or found.lossy_lines.has(text.lines().size)
}

test "a report that's cut short ends at a heading, and its lines of text are marked" {
  text = """
    <testsuite>
    <testcase name="a" time="1"/>
    <testcase name="b" time="2"><failure>it broke
    c 3s
    # Tue
    a 4s
    """
  expect pasted.read(text) == Pasted {
    runs: [run_of("", [("a", 1), ("b", 2)]), run_of("Tue", [("a", 4)])],
    lossy_lines: [3, 4],
  }
}

test "a report that's cut short gives its suite's file to its own cases, and not to the next report's" {
  next = each(
    "<?xml version='1.0'?><testsuite><testcase name='c'/></testsuite>",
    "<testsuites><testsuite><testcase name='c'/></testsuite></testsuites>",
  )
  run = pasted.read(
    "<testsuite file='a.rb'>\n<testcase name='a'/>\n<testcase name='b'/>\n{next}"
  ).runs[0]
  expect run.times.keys() == ["a", "b", "c"]
  expect run.files == Map.of_pairs([("a", "a.rb"), ("b", "a.rb")])
}

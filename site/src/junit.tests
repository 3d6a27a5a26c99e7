test "cases are named by their class, and a skipped one has no time" {
  report = """
    <?xml version="1.0"?>
    <testsuite name="shop" time="99">
      <testcase classname="Cart" name="adds" time="1.5"/>
      <testcase time='1,204.5' name = 'a > b &amp; c&#33;'></testcase>
      <testcase classname="Cart" name="later" time="0"><skipped message="soon"/></testcase>
      <testcase classname="quick" name="quick" time="1.2e-05"/>
    </testsuite>
    """
  expect is_report(report)
  expect read(report) == [
    Case { name: "Cart::adds", time: 1500 },
    Case { name: "a > b & c!", time: 1_204_500 },
    Case { name: "Cart::later", time: none },
    Case { name: "quick", time: 1 },
  ]
}

test "comments and captured output aren't taken for tags" {
  report = """
    <!-- <testcase name="old" time="1"/> -->
    <testcase name="a" time="2"><system-out><![CDATA[<skipped/>]]></system-out></testcase>
    """
  expect read(report) == [Case { name: "a", time: 2000 }]
}

test "a report that's cut short gives what it has" {
  report = `<testcase name="a" time="2"/><testcase name="b" time="35"/>`
  cases = read(report.first_bytes(each(29..57)))
  expect cases.filter(case => case.time is not none) == [Case { name: "a", time: 2000 }]
}

test "a line break in a name is a space, unless it's escaped" {
  expect read("<testcase name='a\nb&#10;c' time='1'/>") == [Case { name: "a b\nc", time: 1000 }]
}

test "a case that GoogleTest or CTest didn't run has no time" {
  status = each("notrun", "disabled")
  expect read("<testcase name='a' status='{status}' time='0'/>") == [Case { name: "a", time: none }]
}

test "a skip takes no time from the case before it" {
  after = each("<testsuite><skipped/></testsuite>", "<testcase classname='B'><skipped/></testcase>")
  expect read("<testcase name='a' time='5'/>{after}")[0] == Case { name: "a", time: 5000 }
}

test "a case that has only a class is named by that" {
  expect read("<testcase classname='Cart' time='5'/>") == [Case { name: "Cart", time: 5000 }]
  expect read("<testcase classname='Cart' name='ad").is_empty()
}

table Outcome | ending: Str                           | has_run: Bool {
  passed      | "/>"                                  | true
  failed      | " status='run'><failure/></testcase>" | true
  skipped     | "><skipped/></testcase>"              | false
  explained   | "><properties/><skipped>soon</skipped></testcase >" | false
  not_run     | " status='notrun'/>"                  | false
}

// Each of these may come between two cases.
table Stray | text: Str {
  skip      | "<testsuite><skipped/></testsuite>"
  list      | "<testcases name='all' time='9'/>"
  nameless  | "<testcase><skipped/></testcase>"
}

test "each case has its own time, or none if it wasn't run, whatever is around it" (
  drawn: List<(Outcome, Bool, List<Stray>)>,
) {
  var report = "", expected = List<Case>()
  for at, (outcome, has_name, strays) in drawn {
    attribute = if has_name { "name" } else { "classname" }
    report.add("<testcase {attribute}='t{at}' time='{at + 1}'{outcome.ending}")
    expected.push(Case {
      name: "t{at}",
      time: if outcome.has_run { (at + 1) * 1000 } else { none },
    })

    for stray in strays { report.add(stray.text) }
  }

  expect read(report) == expected
}

type Named = missing | empty | one | two
type Tag = open(Named) | empty_suite(Named) | close | case(Named) | quoted_suite

fn Named.attribute(self) -> Text {
  match self {
    :missing => ""
    :empty => " file=' '"
    else => " file='{@name}'"
  }
}

test "a case's file is its own, or else that of the nearest suite around it with one" (
  outermost: Named,
  tags: List<Tag>,
) {
  var report = "<testsuites{outermost.attribute()}>", expected = List<Text?>()
  var around: List<Named> = [outermost]
  for tag in tags {
    match tag {
      :open(file) => {
        report.add("<testsuite{file.attribute()} name='s'>")
        around.push(file)
      }
      :empty_suite(file) => report.add("<testsuite{file.attribute()}/>")
      :close => if around.size > 1 {
        report.add("</testsuite>")
        _ = around.pop()
      }
      :case(file) => {
        report.add("<testcase name='t'{file.attribute()}/>")
        expected.push((around + [file]).last_where(it => it is :one | :two).map(it => "{it.name}"))
      }
      :quoted_suite => report.add("<![CDATA[</testsuite><testsuite file='ghost'>]]>")
    }
  }

  expect read(report).map(case => case.file) == expected
}

import ./helpers { run_of }
import ./pasted { Pasted }

test "a heading starts a run" {
  runs = pasted.read("# Monday\na 1s\n\n# Empty\n# Tuesday\ntest,seconds\na,2").runs
  expect runs == [run_of("Monday", [("a", 1)]), run_of("Tuesday", [("a", 2)])]
}

test "a # in a report's output isn't a heading, and one after the report is" {
  output = each("\n# seeding\n", "<![CDATA[\n# seeding\n]]>")
  text = """
    # Mon
    <testsuite><testcase name="a" time="10"><system-out>{output}</system-out></testcase><testcase name="b" time="20"/></testsuite>
    # Tue
    a 12s
    b 22s
    """
  expect pasted.read(text) == Pasted {
    runs: [run_of("Mon", [("a", 10), ("b", 20)]), run_of("Tue", [("a", 12), ("b", 22)])],
  }
}

// Puts `stray` at each place in a paste of each form, which has to read as if it were a blank line,
// but for its mark.
fn expect_left_out(stray: Str) {
  lines = each(
    "# Mon\na 1s\nb 2s",
    "test,Mon,Tue\na,1,2",
    "a\t1\nb\t2",
    "1.00s call a\n2.00s call b",
    "# Mon\n<testsuite><testcase name='a' time='1'/></testsuite>",
  ).lines()
  at = each(0..=lines.size)
  (above, below) = (lines[..at].map(line => "{line}\n").join(""), lines[at..].join("\n"))
  expect pasted.read("{above}{stray}\n{below}")
    == Pasted { ..pasted.read("{above}\n{below}"), lossy_lines: [at + 1] }
}

table Word    | text: Str {
  name        | "wait"
  number      | "5"
  time        | "18.2 s"
  cell        | "x,5"
  tabbed_cell | "x\t5"
}

type Words = List<Word> where it.size <= 4

test "an indented comment is left out, wherever it is" (has_tab: Bool, words: Words) {
  indent = if has_tab { "\t" } else { " " }
  expect_left_out("{indent}#{words.map(word => " {word.text}").join("")}")
}

test "a Time: line is left out, wherever it is and whatever follows" (
  is_indented: Bool,
  words: Words,
) {
  indent = if is_indented { "  " } else { "" }
  expect_left_out("{indent}Time:{words.map(word => " {word.text}").join("")}")
}

import ./helpers { run_of }

test "any text can be pasted" (text: Text) {
  expect read(text).runs.all(run => not run.times.is_empty())
}

test "a test's times in one run are added up, and that's reported" {
  pasted = read("3s call a\n1s teardown a\n# Tue\nb 20h\nb 20h")
  expect pasted.runs == [run_of("", [("a", 4)]), run_of("Tue", [("b", 72_000)])]
  expect pasted.repeated.keys() == ["a"] and pasted.lossy_lines == [5]
}

test "the parts of one run keep their files" {
  parts = read("<testcase name='a' file='a.rb'/>\n#\n<testcase name='b' file='b.rb'/>")
  expect parts.as_one_run().runs[0].files == Map.of_pairs([("a", "a.rb"), ("b", "b.rb")])
}

test "two tests whose names differ only in their spaces are two tests, under their own names" {
  text = each(
    "<testcase name='trims[ ]' time='1'/><testcase name='trims[  ]' time='2'/>",
    "1.00s call     trims[ ]\n2.00s call     trims[  ]",
    "test,seconds\ntrims[ ],1\ntrims[  ],2",
  )
  expect read(text) == Pasted { runs: [run_of("", [("trims[ ]", 1), ("trims[  ]", 2)])] }
}

table Piece | text: Str {
  letter    | "é"
  space     | " "
  tab       | "\t"
  verdict   | "ok"
  comma     | ","
  colon     | ":"
}

test "a report, a pytest run and a table give each name just as it's spelled" (
  drawn: List<List<Piece>>,
) {
  spelled = drawn.map(pieces => "{pieces.map(piece => "{piece.text}").join("").trim()}")
  names = Set.of(spelled.filter(name => not name.is_empty()) + ["plain"]).keys()
  lines = each(
    names.map(name => "<testcase name='{name.replace("\t", "&#9;")}' time='1'/>"),
    names.map(name => "1.00s call     {name} "),
    ["test;seconds"] + names.map(name => " {name} ;1"),
  )
  expect read(lines.join("\n")).runs.map(run => run.times.keys()) == [names]
}

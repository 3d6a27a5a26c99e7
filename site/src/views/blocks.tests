import test_tabs { BrowserTab, css }
import ../helpers { bar, block, marked_suite, open_with, run_of }
import ../suite { SplitBy, Suite }

with test_tabs

// What the legend calls each of a block's marks, in their order. An icon is known by its outline.
fn marks(tab: BrowserTab, name: Str) -> List<Text> {
  legend = Map.of(["Pinned", "Erratic", "Runs in order"], label => {
    at = tab.texts(css(".legend li")).find(label) else panic("the legend has every mark")
    (outline(tab, ".legend li:nth-child({at + 1}) svg"), label)
  })

  icons = "[data-tip^='{name} ·'] svg"
  List.filled_by(tab.count(css(icons)), at => legend[outline(tab, "{icons}:nth-of-type({at + 1})")])
}

fn outline(tab: BrowserTab, icon: Str) -> Text {
  tab.attribute(css("{icon} path:first-child"), "d") else panic("an icon has a path")
}

test "a test's block and a file's have the same marks, but their own titles and labels" {
  (split_by, ending, label) =
    each((SplitBy.test, "", "estimate"), (SplitBy.file, ".spec.ts", "holds an estimate"))
  tab = open_with(Suite { ..marked_suite(), split_by })
  expect bar(tab, 1) == ["login{ending}", "new{ending}", "pay{ending}"]
  expect marks(tab, "e2e/pay.spec.ts") == ["Pinned", "Erratic", "Runs in order"]
  expect marks(tab, "e2e/login.spec.ts") == ["Runs in order"]
  expect marks(tab, "e2e/new.spec.ts").is_empty()
  expect tab.attribute(block("e2e/new.spec.ts"), "data-tip") == "e2e/new.spec.ts · 1m 00s ({label})"
}

test "in a crowd of files, each still has a block with its name, time, marks and label" {
  var suite = Suite { runs: [run_of("one", [("long::a", 600)])], runner_count: 1, split_by: :file }
  for number in 0..300 { suite.runs[0].times["f{number}::a"] = 1000 }
  suite.added["f7::new"] = none
  suite.pin("f8::a", 0)
  tab = open_with(suite)
  expect tab.count(css(".block")) == 301 and bar(tab, 1) == ["long"]
  expect tab.attribute(css(".block.estimate"), "aria-label") == "f7 · 2s (holds an estimate)"
  expect tab.attribute(css(".block.pinned:has(svg)"), "aria-label") == "f8 · 1s"
}

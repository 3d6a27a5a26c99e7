import ./helpers { Few, Step, suite_after }
import ./suite { Caution, Tolerance }

test "an untouched example leaves nothing behind" { expect without_example(web_shop()) == Suite {} }

test "work that's done beside the example is left as if there had been no example" (
  drawn: List<Step>,
  runner_count: Few,
  caution: Caution,
  tolerance: Tolerance,
) {
  steps = drawn.filter(step => step is not :add_run(_))  // With a run of hers, it's no example.
  beside = suite_after(steps, start: Suite { ..web_shop(), runner_count, caution, tolerance })
  alone = suite_after(steps, start: Suite { runner_count, caution, tolerance })
  expect without_example(beside) == alone
}

// Lays a plan out as a bar of blocks for each runner, along an axis of time.
import ./plan { Plan, Runner }
import ./replay { is_estimated_in, time_in }
import ./workload { Workload }

// A block is a setup or a test, by its position in the workload, or several tests that are each too
// short to see, or all the tests of a file.
pub type Content = setup(Int) | test(Int) | short_tests(List<Int>) | file(List<Int>)

// `id` stays the same from one plan to the next, so that a block can glide to its new place.
pub data Block { key id: Text, content: Content, runner: Int, start: Int, time: Int }

// By Test, those that take less than `shortest` are drawn together where they follow one another.
pub fn blocks(workload: Workload, plan: Plan, run: Int?, shortest: Int) -> List<Block> {
  var blocks = List<Block>()
  for index, runner in plan.runners {
    var start = 0
    for content in contents(workload, runner, run, shortest) {
      time = content.time(workload, run)
      blocks.push(Block { id: content.id(workload, index), content, runner: index, start, time })
      start += time
    }
  }

  blocks
}

fn contents(workload: Workload, runner: Runner, run: Int?, shortest: Int) -> List<Content> {
  setups = runner.setups.map(setup => Content.setup(setup))
  if workload.split_by == :file {
    files = runner.tests.group_by(at => workload.tests[at].file)
    return setups + files.map((_, tests) => Content.file(tests))
  }

  stretches = runner.tests.chunks_by(at => {
    test = workload.tests[at]
    stands_alone = time_in(test, run) >= shortest or test.pin is not none
    (if stands_alone { at } else { -1 }, is_estimated_in(test, run), copy test.setups)
  })

  tests = stretches.map(stretch => {
    if stretch is [only] { Content.test(only) } else { Content.short_tests(stretch.list()) }
  })

  setups + tests
}

fn Content.time(self, workload: Workload, run: Int?) -> Int {
  match self {
    :setup(at) => workload.setups[at].cost
    :test(at) => time_in(workload.tests[at], run)
    :short_tests(tests) | :file(tests) => tests.sum(at => Int(time_in(workload.tests[at], run)))
  }
}

fn Content.id(self, workload: Workload, runner: Int) -> Text {
  match self {
    :setup(at) => "setup {at} on {runner}"
    :test(at) => "test {workload.tests[at].name}"
    :short_tests(tests) => "tests from {workload.tests[tests[0]].name}"
    :file(tests) => "tests in {workload.tests[tests[0]].file}"
  }
}

// How far a runner's time typically strays, if its tests stray independently.
pub fn swing(workload: Workload, runner: Runner) -> Int {
  variance = runner.tests.sum(at => workload.tests[at].forecast.spread.pow(2.0))
  variance.sqrt().round().to_int() else panic("a spread is always finite")
}

// An axis from zero to `end`, with a tick at each round time.
pub data Axis { end: Int, ticks: List<Int> }

const max_ticks = 7
const round_seconds = [1, 2, 5, 10, 15, 30, 60, 120, 300, 600, 900, 1800]
const hour = 3_600_000

pub fn Axis.new(longest: Int) -> Axis {
  end = max(longest, 1)
  least = end.ceil_div(max_ticks - 1)
  steps = round_seconds.map(seconds => seconds * 1000)
  step = steps.first_where(it => it >= least) else (least.ceil_div(hour) * hour)
  Axis { end, ticks: List.filled_by(end / step + 1, at => at * step) }
}

pub fn Axis.percent(self, time: Int) -> F64 { F64(time) * 100.0 / F64(@end) }

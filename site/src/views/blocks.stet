// The pieces of a runner's bar.
import icons { Icon }
import ../bars { Axis, Block }
import ../durations { show }
import ../replay { is_estimated_in }
import ../session
import ../workload { Test }
import ./drag_to_pin
import ./focus
import ./tones { tone }

// Thousands of files are slow to draw. So with more blocks than `crowd`, a file that takes less of
// the axis than `sliver_percent` is a sliver, which has no words and doesn't glide.
const crowd = 300
const sliver_percent = 1.5

pub view Blocks(blocks: [Block], axis: Axis) {
  live is_crowded = blocks.size > crowd

  // An element that changes its place among the others would jump instead of gliding.
  for block in blocks.sorted_by(block => block.id) {
    <BlockView block={block} axis={axis} is_crowded={@is_crowded}/>
  }
}

view BlockView(block: Block, axis: Axis, is_crowded: Bool) {
  width = axis.percent(block.time)
  is_sliver = is_crowded and block.content is :file(_) and width < sliver_percent

  // The key keeps a file from gliding out of being a sliver.
  <div
    key={is_sliver}
    class="slot"
    class.worded={not is_sliver}
    data-runner={block.runner + 1}
    style.--lane={block.runner}
    style.left="{axis.percent(block.start)}%"
    style.width="{width}%"
  >
    match block.content {
      :setup(at) => <SetupBlock at={at} time={block.time}/>
      :test(at) => <TestsBlock positions={[at]} time={block.time} look={:test}/>
      :short_tests(tests) => <ShortTests positions={tests} time={block.time}/>
      :file(tests) => <TestsBlock
        positions={tests}
        time={block.time}
        look={if is_sliver { :sliver } else { :file }}
      />
    }
  </div>
}

view SetupBlock(at: Int, time: Int) {
  live name = session.workload.setups[at].name
  live summary = "Setup: {@name} · {show(time)}"

  <div
    class="block setup {tone(at)}"
    role="img"
    tabindex="0"
    aria-label={@summary}
    data-tip={@summary}
  >
    <span class="title">{@name}</span>
    <span class="detail time">{show(time)}</span>
  </div>
}

type Look = test | file | sliver

// The button for one test, or for all of a file's tests. Dragging it pins the first of them.
view TestsBlock(positions: [Int], time: Int, look: Look) {
  tests = positions.map(at => session.workload.tests[at])
  first = tests[0]
  is_file = look != :test
  has_estimate = tests.any(test => is_estimated_in(test, focus.run))
  summary = if is_file {
    summary_of(first.file, time, has_estimate, label: "holds an estimate")
  } else {
    summary_of(first.name, time, has_estimate)
  }

  <button
    class="plain block {tone(tests.filter_map(test => test.setups.first()).min())}"
    class.sliver={look == :sliver}
    class.estimate={has_estimate}
    class.pinned={tests.any(test => test.pin is not none)}
    aria-label={summary}
    data-tip={summary}
    class.held={drag_to_pin.held == first.name}
    on.pointerdown={drag_to_pin.begin(first.name, event.handle)}
    on.click={if is_file { focus.show_file(first.file) } else { focus.show_test(first.name) }}
  >
    if look == :sliver {
      <Marks tests={tests}/>
    } else {
      <span class="title">
        {if is_file { without_folder(first.file) } else { first.short_name() }}
      </span>
      <span class="detail">
        <Marks tests={tests}/>
        <span class="time">{time_label(time, has_estimate)}</span>
      </span>
    }
  </button>
}

view Marks(tests: [Test]) {
  if tests.any(test => test.pin is not none) { <Icon name={icons.pin}/> }
  if tests.any(test => test.forecast.is_erratic()) { <Icon name={icons.activity}/> }
  if tests.any(test => session.workload.is_ordered(test.name)) { <Icon name={icons.link}/> }
}

fn without_folder(file: Str) -> Str {
  if file.cut_last('/').1 is some(name) and not name.is_empty() { name } else { file }
}

expect ["spec/cart.rb", "Mail", "GET /"].map(file => without_folder(file))
  == ["cart.rb", "Mail", "GET /"]

// These tests all have the same setups, and either all or none of them are estimates.
view ShortTests(positions: [Int], time: Int) {
  first = session.workload.tests[positions[0]]
  is_estimate = is_estimated_in(first, focus.run)
  summary = summary_of("{positions.size} short tests", time, is_estimate)

  <div
    class="block many {tone(first.setups.first())}"
    class.estimate={is_estimate}
    role="img"
    tabindex="0"
    aria-label={summary}
    data-tip={summary}
  >
    <span class="title">"{positions.size} tests"</span>
    <span class="detail time">{time_label(time, is_estimate)}</span>
  </div>
}

// A block's tooltip, which is also what a screen reader says.
fn summary_of(name: Str, time: Int, is_estimate: Bool, label: Str = "estimate") -> Text {
  "{name} · {show(time)}{if is_estimate { " ({label})" } else { "" }}"
}

fn time_label(time: Int, is_estimate: Bool) -> Text {
  if is_estimate { "est. {show(time)}" } else { show(time) }
}

// The pieces of a runner's bar.
import icons { Icon }
import ../bars { Axis, Block }
import ../durations { show }
import ../replay { is_estimated_in }
import ../session
import ../workload { Test }
import ./drag_to_pin
import ./focus
import ./tones { tone }

pub view BlockView(block: Block, axis: Axis, is_crowded: Bool) {
  // Thousands of files are slow to draw, so one that has no room for words does without a slot.
  if is_crowded and block.content is :file(tests) and axis.percent(block.time) < 1.5 {
    <FileBlock
      positions={tests}
      time={block.time}
      is_sliver={true}
      data-runner={block.runner + 1}
      style.--lane={block.runner}
      style.left="{axis.percent(block.start)}%"
      style.width="{axis.percent(block.time)}%"
    />
    return
  }

  <div
    class="slot"
    data-runner={block.runner + 1}
    style.--lane={block.runner}
    style.left="{axis.percent(block.start)}%"
    style.width="{axis.percent(block.time)}%"
  >
    match block.content {
      :setup(at) => <SetupBlock at={at} time={block.time}/>
      :test(at) => <TestBlock test={session.workload.tests[at]} time={block.time}/>
      :short_tests(tests) => <ShortTests
        first={session.workload.tests[tests[0]]}
        count={tests.size}
        time={block.time}
      />
      :file(tests) => <FileBlock positions={tests} time={block.time} is_sliver={false}/>
    }
  </div>
}

view SetupBlock(at: Int, time: Int) {
  live name = session.workload.setups[at].name
  live summary = "Setup: {@name} · {show(time)}"

  <div
    class="block setup {tone(at)}"
    role="img"
    tabindex="0"
    aria-label={@summary}
    data-tip={@summary}
  >
    <span class="title">{@name}</span>
    <span class="detail time">{show(time)}</span>
  </div>
}

view TestBlock(test: Test, time: Int) {
  live is_estimate = is_estimated_in(test, focus.run)
  live summary = "{test.name} · {show(time)}{if @is_estimate { " (estimate)" } else { "" }}"

  <button
    class="plain block {tone(test.setups.first())}"
    class.estimate={@is_estimate}
    class.pinned={test.pin is not none}
    aria-label={@summary}
    data-tip={@summary}
    class.held={drag_to_pin.held == test.name}
    on.pointerdown={drag_to_pin.begin(test.name, event.handle)}
    on.click={focus.show_test(test.name)}
  >
    <span class="title">{test.short_name()}</span>
    <span class="detail">
      if test.pin is not none { <Icon name={icons.pin}/> }
      if test.forecast.is_erratic() { <Icon name={icons.activity}/> }
      if session.workload.is_ordered(test.name) { <Icon name={icons.link}/> }
      <span class="time">
        if @is_estimate { "est. " } {show(time)}
      </span>
    </span>
  </button>
}

view FileBlock(positions: [Int], time: Int, is_sliver: Bool, ...button) {
  tests = positions.map(at => session.workload.tests[at])
  first = tests[0]
  has_estimate = tests.any(test => is_estimated_in(test, focus.run))
  is_pinned = tests.any(test => test.pin is not none)
  summary = "{first.file} · {show(time)}{if has_estimate { " (holds an estimate)" } else { "" }}"

  <button
    class="plain block {tone(tests.filter_map(test => test.setups.first()).min())}"
    class.sliver={is_sliver}
    class.estimate={has_estimate}
    class.pinned={is_pinned}
    aria-label={summary}
    data-tip={summary}
    class.held={drag_to_pin.held == first.name}
    on.pointerdown={drag_to_pin.begin(first.name, event.handle)}
    on.click={focus.show_file(first.file)}
    ...
  >
    if is_sliver {
      <Marks tests={tests}/>
    } else {
      <span class="title">{without_folder(first.file)}</span>
      <span class="detail">
        <Marks tests={tests}/>
        <span class="time">
          if has_estimate { "est. " } {show(time)}
        </span>
      </span>
    }
  </button>
}

view Marks(tests: [Test]) {
  if tests.any(test => test.pin is not none) { <Icon name={icons.pin}/> }
  if tests.any(test => test.forecast.is_erratic()) { <Icon name={icons.activity}/> }
  if tests.any(test => session.workload.is_ordered(test.name)) { <Icon name={icons.link}/> }
}

fn without_folder(file: Str) -> Str {
  if file.cut_last('/').1 is some(name) and not name.is_empty() { name } else { file }
}

expect ["spec/cart.rb", "Mail", "GET /"].map(file => without_folder(file))
  == ["cart.rb", "Mail", "GET /"]

// These tests all have the same setups, and either all or none of them are estimates.
view ShortTests(first: Test, count: Int, time: Int) {
  live is_estimate = is_estimated_in(first, focus.run)
  live summary = "{count} short tests · {show(time)}{if @is_estimate { " (estimate)" } else { "" }}"

  <div
    class="block many {tone(first.setups.first())}"
    class.estimate={@is_estimate}
    role="img"
    tabindex="0"
    aria-label={@summary}
    data-tip={@summary}
  >
    <span class="title">"{count} tests"</span>
    <span class="detail time">
      if @is_estimate { "est. " } {show(time)}
    </span>
  </div>
}

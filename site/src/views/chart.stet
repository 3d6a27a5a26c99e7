// Draws each runner's load as a bar.
import ../bars { Axis }
import ../durations { show, show_exactly }
import ../plan { Runner }
import ../session
import ./blocks { Blocks }
import ./drag_to_pin
import ./focus

pub view Chart() {
  live runners = session.chosen.plan.runners

  // The axis has room for every replay, so that it holds still from one to the next.
  live reaches = @runners.map(runner => runner.load + bars.swing(session.workload, runner))
  live finishes = session.chosen.replays.map(replay => replay.finish())
  live axis = Axis((@reaches + @finishes).max() else 0)

  // A test gets a block of its own if that would be a few pixels wide, and there aren't too many.
  live shortest = max(@axis.end / 150, session.chosen.machine_time() / 600)
  live blocks = bars.blocks(session.workload, session.chosen.plan, focus.run, @shortest)

  <div
    id="chart"
    class="chart"
    class.dense={@runners.size > 10}
    on.touchmove={if drag_to_pin.held is not none { event.prevent_default() }}
  >
    for index, runner in @runners key index { <Lane index={index} runner={runner} axis={@axis}/> }
    <div class="plot">
      for tick in @axis.ticks {
        <div class="tick" style.left="{@axis.percent(tick)}%">
          <span>{show_exactly(tick)}</span>
        </div>
      }
      <Blocks blocks={@blocks} axis={@axis}/>
    </div>
  </div>
}

view Lane(index: Int, runner: Runner, axis: Axis) {
  live swing = bars.swing(session.workload, runner)
  live total = focus.replay?.times[index] else runner.load

  <div
    class="lane"
    class.aimed={drag_to_pin.target == index}
    class.lagging={focus.replay?.lag?.runner == index}
  >
    <div class="lane-name">
      <b><span class="wide-only">"Runner "</span>"{index + 1}"</b>
      <small class="wide-only">{runner.tests.size.with_noun("test", "tests")}</small>
    </div>
    <div class="track">
      if @swing > 0 and focus.run is none {
        <div
          class="swing"
          style.left="{axis.percent(runner.load)}%"
          style.width="{axis.percent(@swing)}%"
          role="img"
          tabindex="0"
          aria-label="Runner {index + 1} typically swings by {show(@swing)}"
          data-tip="This runner typically swings by {show(@swing)}"
        ></div>
      }
    </div>
    <div class="lane-total">
      if runner.tests.is_empty() { "idle" } else { {show(@total)} }
    </div>
  </div>
}

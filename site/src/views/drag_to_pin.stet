// Dragging a test's block onto a runner's lane, which pins it there.
import page
import extra/sortable/dragging
import ../session
import ./pins { set_pin }

// The test that's being dragged, and the runner that it's over.
pub var held: Text? = none
pub var target: Int? = none
var is_called_off = false

live drag = dragging.drag<Text>(
  on.lift: lift(value),
  on.follow: aim(),
  on.drop: put_down(),
  on.cancel: let_go(),
)

pub fn begin(test: Str, handle: EventHandle) { @drag.begin(test, handle) }

// The drag goes on until the button is let go, but it's no longer over any runner.
pub fn call_off() { (@is_called_off, @target) = (true, none) }

fn lift(test: Str) {
  @held = test
  @is_called_off = false
  aim()
}

// The lanes are all as tall as each other, and fill the chart.
fn aim() {
  if @is_called_off { return }
  chart = page.rect("#chart") else return
  (x, y) = (@drag.pointer.x - chart.x, @drag.pointer.y - chart.y)
  lane = (y / chart.height * F64(session.suite.runner_count)).floor().to_int()
  @target = if 0.0 <= x < chart.width and 0.0 <= y < chart.height { lane } else { none }
}

fn put_down() {
  if @held is some(test) and @target is some(runner) { set_pin(test, runner) }
  let_go()
}

fn let_go() { (@held, @target) = (none, none) }

// This covers the window, so that letting go doesn't also click the block.
pub view DragLayer() {
  test = @held else return

  <div class="layer">
    <div class="carried" style.left="{@drag.pointer.x}px" style.top="{@drag.pointer.y}px">
      if @target is some(runner) { "Pin {test} to runner {runner + 1}" } else { "Let go to cancel" }
    </div>
  </div>
}

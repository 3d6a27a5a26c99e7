// The suite that's being worked on, and all that follows from it. No split is stored, so what the
// page shows can't be out of date.
import storage
import extra/undo
import ./example
import ./namesakes
import ./proposal { Proposal, counts_around }
import ./suite { RunnerCount, Suite }
import ./workload { Workload }

// Each step holds a whole suite, which may be megabytes.
const max_undo_steps = 50

var history = undo.History<Suite>.new(max_undo_steps)

// Undo mustn't erase what another tab has saved.
live saved = storage.slot(
  "suite",
  example.web_shop(),
  from_text: namesakes.read_saved,
  on.outside_change: @history.clear(),
)

pub live can_undo = @history.can_undo()
pub live can_redo = @history.can_redo()
pub live is_unreadable = @saved.is_unreadable

pub live suite = @saved.value
pub live workload = Workload(@suite)

// These are named so that the splits are only made again when one of them changes.
live counts = counts_around(@suite.runner_count)
live caution = @suite.caution
live tolerance = @suite.tolerance

pub live proposals = @counts.map(count => Proposal(@workload, count, @caution, @tolerance))

// The proposal for the chosen number of runners.
pub live chosen = @proposals[@suite.runner_count - @counts[0]]

// Each test's runner in that proposal, by the test's position in the workload.
pub live places = @chosen.plan.places()

pub fn change(make_change: fn(edit Suite)) {
  var changed = copy @suite
  make_change(edit changed)
  if changed == @suite { return }
  @history.record(@suite)
  @saved.set(changed)
}

pub fn undo_change() {
  var earlier = copy @suite
  if @history.undo(edit earlier) { @saved.set(earlier) }
}

pub fn redo_change() {
  var later = copy @suite
  if @history.redo(edit later) { @saved.set(later) }
}

pub fn set_runner_count(count: RunnerCount) { change(it => it.runner_count = count) }

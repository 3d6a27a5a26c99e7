// The dialog that takes in past runs, and shows how it read them before they're added.
import charset
import fields
import uploads
import extra/code_view
import extra/data_table
import widgets/dialog
import widgets/toasts
import ../durations { show }
import ../example { without_example }
import ../namesakes { all_told_apart, tell_apart, with_runs }
import ../pasted { Pasted }
import ../session
import ../suite { Run, Suite }

const placeholder = """
  # Monday
  api/orders.test.ts 58s
  e2e/checkout.spec.ts 1m 02s

  # Tuesday
  api/orders.test.ts 61s
  e2e/checkout.spec.ts 2m 51s
  """

var is_open = false

// The draft outlasts the dialog, so that a stray click outside it loses nothing.
var text = ""
var files = Map<Text, Pasted>()
var is_one_run = false
var replaces_example = true

live typed = pasted.read(@text)
live all_parts = pasted.joined([@typed] + @files.values())
live found = if @is_one_run { @all_parts.as_one_run() } else { @all_parts }

pub fn open() { @is_open = true }

action read_file(file: File) {
  queue if running

  name = Files.name(file)
  bytes =
    await Files.read_bytes(file) else return toasts.show("Couldn't read {name}.", kind: :error)

  // A test's captured output can put stray bytes in a file that's otherwise UTF-8.
  contents = charset.decode_text_file(bytes).map(decoded => decoded.0) else bytes.utf8_lossy()
  timings = pasted.read(contents, title: name.cut_last('.').0)
  if timings.runs.is_empty() {
    return toasts.show("There are no timings in {name}.", kind: :error)
  }

  // Reports from different runs often have the same name.
  if @files.any((_, other) => other == timings) { return }
  var label = name, number = 1
  while @files.has(label) {
    number += 1
    label = "{name} ({number})"
  }

  @files[label] = timings
}

fn add() {
  runs = copy @found.runs
  if runs.is_empty() { return }
  starts_over = session.suite.is_example and @replaces_example
  start = if starts_over { without_example(session.suite) } else { session.suite }
  grown = with_runs(start, runs, @found.told_apart) catch circle {
    return toasts.show(
      "These runs rename a test to {circle.tests.join(" or ")}, and your orders would then have it run before itself. Change those first.",
      kind: :error,
    )
  }

  session.change(it => it = Suite { ..grown, is_example: false })
  toasts.show("Added {runs.size.with_noun("run", "runs")}.", kind: :success)
  discard()
}

fn discard() {
  read_file.stop()
  @text = ""
  @files.clear()
  (@is_open, @is_one_run, @replaces_example) = (false, false, true)
}

pub view AddRuns() {
  if not @is_open { return }
  <dialog.Dialog class="roomy" aria-label="Add past runs" on.close={@is_open = false}>
    <form on.submit={add()}>
      <hgroup>
        <h2>"Add past runs"</h2>
        <p>
          "Paste a test and its time on each line, a table with a column for each run, a JUnit report, pytest's --durations, or go test -v. A bare number is in seconds, unless its column's title says ms or minutes. A line like “# Monday” starts a run."
        </p>
      </hgroup>
      <Sources/>
      <Warnings/>
      if not @found.runs.is_empty() { <Preview runs={@found.runs}/> }
      if @all_parts.runs.size > 1 {
        <label>
          <input type="checkbox" checked={edit @is_one_run}/>"These are all parts of one run"
        </label>
      }
      if session.suite.is_example {
        <label>
          <input type="checkbox" checked={edit @replaces_example}/>"Replace the example"
        </label>
      }
      <footer>
        <button type="button" on.click={discard()}>"Cancel"</button>
        <button class="primary" disabled={@found.runs.is_empty() or read_file.running}>
          "Add {@found.runs.size.with_noun("run", "runs")}"
        </button>
      </footer>
    </form>
  </dialog.Dialog>
}

view Sources() {
  live line_sizes = @text.lines().map(line => line.size)
  live marks =
    @typed.marked_lines().map(line => code_view.Mark { line, start: 0, end: @line_sizes[line - 1] })

  <uploads.DropZone class="stack" on.files={for file in value { read_file(file) }}>
    <code_view.CodeField
      aria-label="Timings"
      placeholder={placeholder}
      autofocus
      value={edit @text}
      marks={@marks}
    />
    <div class="row">
      <uploads.FileButton class="small" on.files={for file in value { read_file(file) }}>
        "Choose or drop files"
      </uploads.FileButton>
      for name in @files.keys() {
        <button
          type="button"
          class="small ghost"
          aria-label="Remove {name}"
          on.click={@files.retain((other, _) => other != name)}
        >
          "{name} ×"
        </button>
      }
    </div>
  </uploads.DropZone>
}

fn first_place(first_line: fn(Pasted) -> Int?) -> Text? {
  if first_line(@typed) is some(line) { return "line {line}" }
  for name, part in @files {
    if first_line(part) is some(line) { return "line {line} of {name}" }
  }

  none
}

view Warnings() {
  if not @found.lossy_lines.is_empty() {
    <p class="alert warning">
      "{@found.lossy_lines.size.with_noun("line", "lines")} with no test and time will be left out."
      if first_place(part => part.lossy_lines.first()) is some(place) { " The first is {place}." }
    </p>
  }
  if not @found.doubtful_lines.is_empty() {
    <p class="alert warning">
      "{@found.doubtful_lines.size.with_noun("line", "lines")} could be read in more than one way, so check the names below."
      if first_place(part => part.doubtful_lines.first()) is some(place) {
        " The first is {place}."
      }
    </p>
  }
  if not @found.repeated.is_empty() {
    <p class="alert warning">
      "A run has several times for {@found.repeated.size.with_noun("test", "tests")}, such as {@found.repeated.key_at(0)}, so they're added up. If those are different runs, put a line with # between them."
    </p>
  }
}

data Timing { id: Text, test: Text, run: Text, time: Int? }
Timing is fields.Fields

fn timings_in(runs: [Run]) -> List<Timing> {
  var timings = List<Timing>()
  for at, run in runs {
    title = if run.name.is_empty() { "Unnamed" } else { run.name }
    for test, time in run.times {
      timings.push(Timing { id: "{at} {test}", test, run: title, time })
    }
  }

  timings
}

// The slowest come first, where a misread line is likely to show.
view Preview(runs: [Run]) {
  live told_apart = all_told_apart(session.suite, @found.told_apart)
  live rows = timings_in(runs.map(run => tell_apart(run, @told_apart)))
  live columns = [
    data_table.column("test", "Test", cell_class: "wrap"),
    data_table.column("run", "Run"),
    data_table.column("time", "Read as"),
  ]
  live table =
    data_table.table(@rows, row => row.id, @columns, default_sort: "-time", is_paged: false)

  <data_table.Table
    table={@table}
    label="Timings that were found"
    cards={false}
    style.max-height="11rem"
  >
    view cell(row, field) {
      match field {
        "time" => "{row.time.map(show) else "not timed"}"
        else => "{@table.cell_text(row, field)}"
      }
    }
  </data_table.Table>
}

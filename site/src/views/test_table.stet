// Every test, with its forecast, its runner and its pin.
import fields
import extra/data_table { DataTable }
import widgets/toasts
import ../durations { show }
import ../session
import ../suite { RunnerIndex }
import ../workload { Test }
import ./focus
import ./pins { PinSelect }

data Row {
  name: Text,
  time: Int,
  history: List<Int>,
  timing: Timing,
  setups: Text,
  runner: Int,
  pin: RunnerIndex?,
  file: Text,
}

Row is fields.Fields

fn row_for(test: Test, runner: Int) -> Row {
  Row {
    name: test.name,
    time: test.forecast.expected,
    history: test.history.map(time => Int(time else 0)),
    timing: timing_of(test),
    setups: test.setups.map(at => session.workload.setups[at].name).join(", "),
    runner: runner + 1,
    pin: test.pin,
    file: test.file,
  }
}

table Timing | label: Str   | tone: Literal {
  erratic    | "Erratic"    | "badge warning"
  estimate   | "Estimate"   | "badge primary"
  once       | "Timed once" | "muted"
  steady     | "Steady"     | "muted"
}

fn timing_of(test: Test) -> Timing {
  if test.forecast.is_estimate() { return :estimate }
  if test.forecast.is_erratic() { return :erratic }
  if test.history.count(time => time is not none) == 1 { :once } else { :steady }
}

pub view TestTable() {
  live tests = session.workload.tests
  live rows = List.filled_by(@tests.size, at => row_for(@tests[at], session.places[at]))
  live timings = Timing.all.map(it => data_table.FilterOption { value: it.name, label: it.label })
  live columns = [
    data_table.column("name", "Test", cell_class: "wrap"),
    data_table.column("time", "Expected", searchable: false),
    data_table.column("past", "Past runs", cell_class: "wide-only", has_data: false),
    data_table.column("timing", "Timing", options: @timings),
    data_table.column("setups", "Setups", filter: true),
    data_table.column("runner", "Runner", filter: true, searchable: false),
    data_table.column("pin", "Pin", searchable: false),
    data_table.column("file", "File", cell_class: "wrap"),
  ]
  live table = data_table.table(@rows, row => row.name, @columns, default_sort: "-time")

  <DataTable table={@table} label="Tests" empty="There are no tests yet.">
    view buttons() { <AddTest/> }
    view cell(row, field) {
      match field {
        "name" => <button class="link test-name" on.click={focus.show_test(row.name)}>
          {row.name}
        </button>
        "time" if row.timing == :estimate => "est. {show(row.time)}"
        "time" => "{show(row.time)}"
        "past" => <Sparkline times={row.history.last_items(20)}/>
        "timing" => <span class={row.timing.tone}>{row.timing.label}</span>
        "pin" => <PinSelect name={row.name} pin={row.pin}/>
        else => "{@table.cell_text(row, field)}"
      }
    }
  </DataTable>
}

// A run that didn't time the test has a zero here, which leaves a gap.
view Sparkline(times: [Int]) {
  live longest = max(1, times.max() else 0)

  <span class="sparkline" aria-hidden="true">
    for run, time in times key run { <span style.height="{time * 100 / @longest}%"></span> }
  </span>
}

view AddTest() {
  var typed = ""

  fn add() {
    name: Text = @typed.trim()
    if session.suite.test_names().has(name) {
      return toasts.show("{name} is already in the suite.")
    }

    session.change(it => it.added[name] = none)
    @typed = ""
    focus.show_test(name)
  }

  <form class="add-test" on.submit={add()}>
    <input
      aria-label="A test with no history"
      placeholder="A test with no history"
      value={edit @typed}
    />
    <button disabled={@typed.is_blank()}>"Add test"</button>
  </form>
}
